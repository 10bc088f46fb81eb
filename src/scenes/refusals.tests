// When the worker won't start, and what it does about the valves first.
import fake_net
import json
import server/scenarios { read_file, run_command, start_command, wait, write_file }
import ../farms {
  Crop, FarmFile, FarmHours, lettuce, lettuce_and_vines, nights, season, three_crops, vines_alone,
}
import ../gateway { Ground, Land }
import ../main { arguments, on_the_farm, start_watering, write_farm }
import ../progress { Progress, SavedZone }
import ../zone { Turn }

with scenarios, Land = Ground {}

test "a mistake in the arguments or the farm file is reported before anything opens" {
  on_the_farm(three_crops(), () => {
    expect run_command("farm.json").exit_code == 2
    expect run_command("{arguments} --valve-timeout 1s").stderr.contains("at least 2s")
    expect run_command("{arguments} --alarm-timeout 1s").stderr.contains("at least 2s")
    expect run_command("no-{arguments}").stderr
      == "irrigate: \"no-farm.json\": no such file or folder\n"

    write_farm(FarmFile { ..three_crops(), budget: 100 })
    result = run_command(arguments)
    expect result.exit_code == 2 and result.stderr.contains("zone hay could never open")
    expect Land.look().openings == []
  })
}

test "wrong hours, a bad start or date, or a missing option is refused, and nothing is sent" {
  atlantis = FarmHours { ..nights, time_zone: "Europe/Atlantis" }
  on_the_farm(season, () => {
    refusals: List<(FarmFile, Str, Str)> = [
      (FarmFile { ..season, hours: atlantis }, arguments, "time zone"),
      (lettuce_and_vines(start: "4:30"), arguments, "start"),
      (lettuce_and_vines(start: "06:00"), arguments, "start that's outside"),
      (FarmFile { zones: [lettuce] }, arguments, "start, but the farm has no hours"),
      (season, "farm.json --calendar 2027-02-29", "--calendar"),
      (season, "farm.json --calendar 2027-3-1", "--calendar"),
      (season, "farm.json --calendar 9999-12-25", "9999"),
      (three_crops(), "farm.json --calendar 2027-03-26", "hours"),
      (season, "farm.json --state state", "irrigate: --gateway is needed (see --help)"),
      (season, "farm.json --gateway 127.0.0.1:7400", "irrigate: --state is needed (see --help)"),
    ]
    for (farm_file, command, reason) in refusals {
      write_farm(farm_file)
      result = run_command(command)
      expect result.exit_code == 2 and result.stdout == "" and result.stderr.contains(reason)
    }

    expect Land.look().orders == []
  })
}

fn farm_of(names: [Str]) -> FarmFile {
  FarmFile { zones: names.map(name => Crop { name, volume: 600, flow: 120, priority: 1 }) }
}

// Runs a worker that has to refuse this progress, and returns its standard error.
fn expect_refusal(command: Str, saved: Str, exit_code: Int) -> Text {
  write_file("state/progress.json", saved)
  result = run_command(command)
  expect result.exit_code == exit_code and result.stdout == ""
  expect read_file("state/progress.json") == saved
  expect Land.look().orders.all(order => order.starts_with("close"))
  result.stderr
}

const vines_left_open = """
  \{"round": "r", "zones": \{
    "vines": \{"turn": 7, "is_closed": false, "meter": \{"first": 1000, "latest": 1100}}
  }}
  """

test "other refusals send nothing" {
  on_the_farm(FarmFile { ..farm_of(["vines"]), budget: 100 }, () => {
    expect expect_refusal("{arguments} --alarm-timeout 2s", vines_left_open, 2).contains("vines")
    write_farm(farm_of(["vines", "beans"]))
    expect expect_refusal("{arguments} --alarm-timeout 1s", vines_left_open, 2).contains("least")
    expect Land.look().orders == []
  })
}

test "a state folder that's a file is refused by name" {
  on_the_farm(farm_of(["vines"]), () => {
    write_file("notes", "x")
    result = run_command("farm.json --gateway 127.0.0.1:1 --state notes")
    expect result.exit_code == 2 and result.stdout == "" and result.stderr.contains("notes")
  })
}

test "the worker doesn't start on damaged progress, or without a zone that may be open" {
  is_damaged = each(true, false)
  reason = if is_damaged { "progress.json" } else { "zone beans may be open" }
  on_the_farm(three_crops(), () => {
    start_watering().signal(:kill)
    if is_damaged {
      // The vines' first reading is above their latest.
      write_file(
        "state/progress.json",
        `{"round": "monday", "zones": {"vines": `
          + `{"turn": 1, "is_closed": false, "meter": {"first": 9000, "latest": 5000}}}}`,
      )
    } else {
      write_farm(vines_alone)
    }

    before = read_file("state/progress.json")
    result = run_command(arguments)
    expect result.exit_code == 2 and result.stderr.contains(reason)
    expect Land.look().open_zones() == ""
    expect read_file("state/progress.json") == before and Land.look().openings.size == 2
  })
}

test "a worker that finds its progress damaged closes the valves before it refuses to start" {
  on_the_farm(three_crops(), () => {
    Land.set_valve("vines", 7, true)
    Land.set_valve("beans", 3, true)
    stderr = expect_refusal(arguments, `{`, exit_code: 2)
    expect Land.look().open_zones() == ""
    expect stderr == "irrigate: state/progress.json: must be JSON, but ends too soon\n"
  })
}

test "progress that's there but can't be read counts as damaged" {
  on_the_farm(farm_of(["vines"]), () => {
    Land.set_valve("vines", 7, true)
    write_file("state/progress.json/stray", "x")
    away = run_command("farm.json --gateway 127.0.0.1:1 --state state --valve-timeout 2s")
    expect away.exit_code == 1 and away.stdout == ""
    expect away.stderr.contains("zone vines MAY STILL BE OPEN")

    result = run_command(arguments)
    expect result.exit_code == 2 and result.stderr.contains("progress.json")
    expect Land.look().open_zones() == "" and Land.look().openings == []
    expect read_file("state/progress.json/stray") == "x"
  })
}

test "a worker that refuses to start, with the gateway away, names each zone that may be open" {
  command = "farm.json --gateway 127.0.0.1:1 --state state --valve-timeout 2s"
  on_the_farm(farm_of(["vines", "beans"]), () => {
    damaged = expect_refusal(command, `{`, exit_code: 1)
    expect damaged.contains("progress.json") and damaged.contains("zone vines MAY STILL BE OPEN")
    expect damaged.contains("zone beans MAY STILL BE OPEN")

    write_farm(farm_of([]))
    removed = expect_refusal(command, vines_left_open, exit_code: 1)
    expect removed.contains("put it back") and removed.contains("zone vines MAY STILL BE OPEN")
  })
}

test "a refusal keeps trying for 30 s, through a signal and a lost connection" {
  recovers = each(true, false)
  on_the_farm(three_crops(), () => {
    Land.set_valve("vines", 7, true)
    Land.set_deaf("vines", true)
    write_file("state/progress.json", `{`)
    process = start_command(arguments)
    wait(5s)
    process.signal(:term)
    fake_net.reset_connections()
    expect run_command(arguments).stderr.contains("another worker")
    expect process.wait_for_exit(23s) is none

    Land.set_deaf("vines", not recovers)
    expect process.wait_for_exit(3100ms) == if recovers { 2 } else { 1 }
    expect Land.look().patches["vines"].is_open != recovers and process.stdout() == ""
  })
}

test "a saved name that isn't one word is reported, and never sent" {
  on_the_farm(three_crops(), () => {
    saved = `{"round": "r", "zones": {"hay 0\nopen vines": {"turn": 7, "is_closed": false}}}`
    expect expect_refusal(arguments, saved, exit_code: 1).count("MAY STILL BE OPEN") == 1
  })
}

test "a saved date that doesn't exist counts as damage, even in a zone that has left the farm" {
  saved = """
    \{"round": "r", "zones": \{"vines": \{
      "turn": 7, "is_closed": true, "meter": \{"first": 1000, "latest": 1100},
      "started_over": "2027-02-29"
    }}}
    """

  on_the_farm(farm_of([]), () => {
    command = "farm.json --gateway 127.0.0.1:1 --state state"
    expect expect_refusal(command, saved, exit_code: 2).contains("started_over")
  })
}

// How an earlier run left a zone, and what has happened to it since.
data Leftover { turn: Turn, saved_turn: Turn, is_open: Bool, is_deaf: Bool, is_removed: Bool }

test "a refusal closes each valve that may be open, or names it, however it was left" (
  beans: Leftover,
  vines: Leftover,
  is_damaged: Bool,
) {
  leftovers = [("beans", beans), ("vines", vines)]
  is_missing_a_zone = leftovers.any(((_, left)) => left.is_removed and left.is_open)
  is_readable = is_missing_a_zone and not is_damaged
  var listed: List<Str> = ["hay"]
  for (name, left) in leftovers {
    if not left.is_removed { listed.push(name) }
  }

  on_the_farm(farm_of(listed), () => {
    var saved = Progress { round: "r", zones: Map() }
    for (name, left) in leftovers {
      Land.set_valve(name, left.turn, left.is_open)
      Land.set_deaf(name, left.is_deaf)
      saved.zones[name] = SavedZone {
        turn: left.saved_turn,
        is_closed: not left.is_open,
        meter: none,
      }
    }

    known = leftovers.filter(((_, left)) => not left.is_removed or (left.is_open and is_readable))
    deaf_count = known.count(((_, left)) => left.is_deaf)
    source = json.encode(saved) + (if is_readable { "" } else { "}" })
    stderr = expect_refusal(arguments, source, exit_code: if deaf_count == 0 { 2 } else { 1 })

    expect stderr.contains("progress.json") and stderr.count("MAY STILL BE OPEN") == deaf_count
    land = Land.look()
    for (name, left) in leftovers {
      is_known = known.has((name, left))
      if not is_known { expect not land.orders.any(order => order.contains(name)) }
      expect stderr.contains("zone {name} MAY STILL BE OPEN") == (is_known and left.is_deaf)
      if is_known and not left.is_deaf { expect not land.patches[name].is_open }
    }
  })
}
