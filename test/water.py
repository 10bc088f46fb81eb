#!/usr/bin/env python3
"""Runs the built program, $PROGRAM, against the demo's gateway, with real sockets and signals."""
import json
import os
import shutil
import signal
import subprocess
import sys
import time
from pathlib import Path

sys.dont_write_bytecode = True
sys.path.insert(0, str(Path(__file__).resolve().parent.parent / "demo"))
from gateway import Gateway

workers = []


def set_up(name, budget, zones, **more):
    farm = {"round": "test", "budget": budget, "zones": zones, **more}
    Path(f"{name}.json").write_text(json.dumps(farm))
    return Gateway(farm, 0)


def start(name, gateway, log=subprocess.DEVNULL, in_state_folder=False):
    address = f"127.0.0.1:{gateway.listener.getsockname()[1]}"
    farm = os.path.abspath(f"{name}.json")
    cwd, state = (name, ".") if in_state_folder else (".", name)
    command = [os.environ["PROGRAM"], farm, "--gateway", address, "--state", state]
    workers.append(subprocess.Popen(command, stdout=log, cwd=cwd))
    return workers[-1]


def wait_until_open(gateway, *zones):
    deadline = time.monotonic() + 20
    while set(gateway.opened_at.copy()) != set(zones):
        assert time.monotonic() < deadline, f"expected {zones}, but {gateway.opened_at} are open"
        time.sleep(0.02)


def zone(name, volume, flow, priority):
    return {"name": name, "volume": volume, "flow": flow, "priority": priority, "alarms": [name]}


def a_leak_a_kill_and_a_shutdown():
    gateway = set_up("small", 600, [zone("hay", 9000, 600, 1), zone("vines", 9000, 600, 2)])
    worker = start("small", gateway)
    wait_until_open(gateway, "vines")
    gateway.alarms["vines"] = "leak"
    wait_until_open(gateway, "hay")

    worker.kill()
    worker.wait()
    gateway.alarms["vines"] = "clear"
    worker = start("small", gateway)
    wait_until_open(gateway, "vines")

    worker.send_signal(signal.SIGTERM)
    assert worker.wait(40) == 0 and not gateway.opened_at and gateway.peak_flow == 600
    for name, saved in json.loads(Path("small/progress.json").read_text())["zones"].items():
        assert saved["meter"] == {"first": 0, "latest": int(gateway.total(name))}


def a_state_folder_that_is_swapped(name, is_working_folder):
    gateway = set_up(name, 600, [zone("hay", 9000, 600, 1), zone("vines", 9000, 600, 2)])
    os.mkdir(name)
    worker = start(name, gateway, in_state_folder=is_working_folder)
    wait_until_open(gateway, "vines")
    os.rename(name, f"{name}.old")
    shutil.copytree(f"{name}.old", name)
    copied = Path(name, "progress.json").read_text()

    gateway.alarms["vines"] = "leak"  # The hay would open next.
    assert worker.wait(40) == 1 and not gateway.opened_at and gateway.total("hay") == 0
    assert os.listdir(name) == ["progress.json"]
    assert Path(name, "progress.json").read_text() == copied


def a_log_that_nobody_reads_leaves_no_valve_open(name, is_closed):
    # These zones log more than a pipe holds before any of them is done.
    gateway = set_up(name, 600_000, [zone(f"z{n}", 10, 600, 1) for n in range(2000)])
    worker = start(name, gateway, subprocess.PIPE)
    if is_closed:
        worker.stdout.close()
    assert worker.wait(40) == 0 and not gateway.opened_at
    assert all(gateway.total(name) >= 10 for name in gateway.flows)


def a_farm_of_5000_zones():
    gateway = set_up("large", 600_000, [zone(f"z{n}", 5, 600, n % 7) for n in range(5000)])
    assert start("large", gateway).wait(50) == 0 and not gateway.opened_at
    assert gateway.peak_flow == 600_000
    assert all(gateway.total(name) >= 5 for name in gateway.flows)


def a_farm_of_5000_zones_starts_over_and_keeps_running():
    begins, ends = time.gmtime(time.time() - 3600), time.gmtime(time.time() + 3600)
    hours = {"from": time.strftime("%R", begins), "to": time.strftime("%R", ends), "time_zone": "UTC"}
    zones = [zone(f"z{n}", 5, 600, n % 7) for n in range(5000)]
    gateway = set_up("season", 600_000, zones, hours=hours)
    done = {"turn": 0, "is_closed": True, "meter": {"first": 0, "latest": 5}}
    saved = dict.fromkeys(gateway.flows, {**done, "started_over": "2000-01-01"})
    file = Path("season/progress.json")
    file.parent.mkdir()
    file.write_text(json.dumps({"round": "test", "zones": saved}))

    worker = start("season", gateway)
    deadline = time.monotonic() + 50
    while gateway.opened_at or min(gateway.totals.values()) < 5:
        assert time.monotonic() < deadline
        time.sleep(0.1)
    time.sleep(2)
    assert worker.poll() is None
    worker.send_signal(signal.SIGTERM)
    assert worker.wait(40) == 0 and gateway.peak_flow == 600_000
    dates = {saved["started_over"] for saved in json.loads(file.read_text())["zones"].values()}
    assert dates == {time.strftime("%F", begins)}


def a_calendar_of_100_000_zones():
    hours = {"from": "22:00", "to": "06:00", "time_zone": "Europe/Madrid"}
    set_up("ahead", 99_999, [zone(f"z{n}", 240, 1, 0) for n in range(100_000)], hours=hours)
    command = [os.environ["PROGRAM"], "ahead.json", "--calendar", "2027-03-26", "--state", "ahead"]
    assert subprocess.check_output(command, text=True, timeout=40).splitlines()[:2] == [
        "2027-03-26 fri: has 480 min, needs 480",
        "2027-03-27 sat: has 420 min, needs 480, short: z99999",
    ]
    assert not Path("ahead").exists()


def a_farm_of_5000_zones_with_1400_start_times():
    def clock(minutes):
        return time.strftime("%R", time.gmtime(now + 60 * minutes))

    now = time.time()
    hours = {"from": clock(-700), "to": clock(710), "time_zone": "UTC"}
    due = [{**zone(f"due{n}", 5, 600, 1), "start": clock(-(n % 700))} for n in range(2500)]
    held = [{**zone(f"held{n}", 5, 600, 2), "start": clock(10 + n % 700)} for n in range(2500)]
    gateway = set_up("dawn", 600_000, held + due, hours=hours)
    worker = start("dawn", gateway)
    deadline = time.monotonic() + 50
    while gateway.opened_at or min(gateway.totals[each["name"]] for each in due) < 5:
        assert time.monotonic() < deadline
        time.sleep(0.1)
    worker.send_signal(signal.SIGTERM)
    assert worker.wait(40) == 0 and gateway.peak_flow == 600_000
    assert all(gateway.total(each["name"]) == 0 for each in held)


def a_calendar_of_100_000_start_times():
    hours = {"from": "22:00", "to": "06:00", "time_zone": "Europe/Madrid"}
    zones = [{**zone(f"z{n}", 60, 1, 0), "start": f"04:{n % 59 + 1:02}"} for n in range(100_000)]
    set_up("starts", 100_000, zones + [{**zone("late", 60, 1, 9), "start": "05:00"}], hours=hours)
    command = [os.environ["PROGRAM"], "starts.json", "--calendar", "2027-03-26"]
    assert subprocess.check_output(command, text=True, timeout=40).splitlines()[:2] == [
        "2027-03-26 fri: has 480 min, needs 481, short: late",
        "2027-03-27 sat: has 420 min, needs 421, short: late",
    ]


try:
    a_leak_a_kill_and_a_shutdown()
    a_state_folder_that_is_swapped("swapped", False)
    a_state_folder_that_is_swapped("working", True)
    a_log_that_nobody_reads_leaves_no_valve_open("closed", True)
    a_log_that_nobody_reads_leaves_no_valve_open("stalled", False)
    a_farm_of_5000_zones()
    a_farm_of_5000_zones_starts_over_and_keeps_running()
    a_calendar_of_100_000_zones()
    a_farm_of_5000_zones_with_1400_start_times()
    a_calendar_of_100_000_start_times()
finally:
    for worker in workers:
        worker.kill()
