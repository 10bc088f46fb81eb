// Valves that don't answer, and a gateway that's silent or away.
import fake_net
import server/scenarios { becomes_true, start_command, wait }
import ../farms { three_crops, usual_volume, vines_alone }
import ../gateway { Ground, Land }
import ../main {
  arguments, expect_all_watered, on_the_farm, opens, start_watering, stays_open, story_of,
}

with scenarios, Land = Ground {}

test "a valve that doesn't confirm closing keeps its flow until it does" {
  on_the_farm(three_crops(), () => {
    _ = start_watering()
    Land.set_deaf("vines", true)
    expect opens("vines", 1m) and stays_open("vines", 2m)
    Land.set_deaf("vines", false)
    expect opens("hay", 12s)
  })
}

test "a valve that's silent from the start is reported, and holds back only its own flow" {
  on_the_farm(three_crops(), () => {
    Land.set_deaf("beans", true)
    process = start_command(arguments)
    expect opens("vines") and opens("hay", 35s) and opens("", 35s)
    expect story_of("beans", process)
      == ["its valve hasn't confirmed closing, so it counts as open"]

    Land.set_deaf("beans", false)
    expect_all_watered(process)
  })
}

test "a valve that doesn't confirm opening gets three timeouts, and its water after a rest" {
  (options, timeout) = each(("", 10s), (" --valve-timeout 3s", 3s))
  on_the_farm(vines_alone, () => {
    Land.set_leak("main", true)
    process = start_command(arguments + options)
    wait(2500ms)
    Land.set_deaf("vines", true)
    Land.set_leak("main", false)
    wait(timeout * 3)
    expect story_of("vines", process).last() == "opening"
    expect becomes_true(2s, () => story_of("vines", process).last() == "closing")

    Land.set_deaf("vines", false)
    wait(timeout + 1s)
    expect story_of("vines", process).last() == "resting, since its valve didn't confirm opening"
    expect process.wait_for_exit(2m) == 0 and Land.look().delivered("vines") >= usual_volume
  })
}

test "a valve that doesn't confirm opening gets no more tries because the connection drops" {
  on_the_farm(three_crops(), () => {
    Land.jam("vines")
    process = start_command(arguments)
    expect opens("beans") and stays_open("beans", 15s)
    fake_net.reset_connections()
    expect opens("hay beans", 15s)
    expect story_of("vines", process).last() == "resting, since its valve didn't confirm opening"
  })
}

test "a lost connection doesn't keep a stuck valve from being passed" {
  on_the_farm(three_crops(), () => {
    // The vines are first in line, but only the beans fit beside the hay.
    Land.set_deaf("hay", true)
    _ = start_command(arguments)
    expect stays_open("", 25s)
    fake_net.reset_connections()
    expect opens("beans", 13s)
  })
}

test "a connection that goes silent is replaced" {
  on_the_farm(three_crops(), () => {
    process = start_watering()
    expect fake_net.silence_connections(gateway.port) == 1
    Land.set_leak("main", true)
    expect opens("", 13s)
    Land.set_leak("main", false)
    expect_all_watered(process)
  })
}

test "a gateway that's down is reported once, and its valves count as open" {
  on_the_farm(three_crops(), () => {
    process = start_command("farm.json --gateway 127.0.0.1:7401 --state state")
    wait(1m)
    process.signal(:term)
    expect process.wait_for_exit(32s) == 1
    expect process.stdout().count("gateway lost") == 1
    expect process.stderr().count("MAY STILL BE OPEN") == 3
  })
}
