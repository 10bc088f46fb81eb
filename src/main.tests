// What the scenes in scenes/ share. Each runs the real main against the fake field, with a
// simulated network, disk and clock. The field itself checks the flow budget at every command.
import json
import server/scenarios {
  HostProcess, becomes_true, consistently, main_host, move_clock, read_file, start_command, wait,
  write_file,
}
import ./farms { FarmFile, usual_volume }
import ./gateway { Land }

pub const arguments = "farm.json --gateway 127.0.0.1:7400 --state state"

// Plays a scene on a machine that has this farm file, beside a field that has all of its zones.
pub fn on_the_farm(farm_file: FarmFile, scene: fn()) {
  source = json.encode(farm_file)
  files: [(Str, [u8])] = [("farm.json", source)]
  scenarios.run(main, autostart: false, files: files, beside: gateway.serve, () => {
    for crop in farm_file.zones {
      if not Land.look().patches.has(crop.name) { Land.plant(crop.name, crop.flow) }
    }

    scene()
  })
}

pub fn write_farm(farm_file: FarmFile) { write_file("farm.json", json.encode(farm_file)) }

pub fn opens(zones: Str, within: Duration = 5s) -> Bool {
  becomes_true(within, () => Land.look().open_zones() == zones)
}

pub fn stays_open(zones: Str, time: Duration) -> Bool {
  consistently(time, () => Land.look().open_zones() == zones)
}

// Starts the worker, and returns once its first zones have watered for a few seconds.
pub fn start_watering() -> HostProcess {
  process = start_command(arguments)
  expect opens("beans vines")
  wait(5s)
  process
}

// A zone may get two seconds' more than its volume, as its meter is read once a second.
pub fn expect_all_watered(process: HostProcess) {
  expect process.wait_for_exit(5m) == 0
  land = Land.look()
  expect land.open_zones() == ""
  for name, patch in land.patches {
    expect usual_volume <= land.delivered(name) <= usual_volume + 2 * patch.flow / 60
  }
}

// Times in the tests of hours are Madrid's, in 2027, when summer time begins on March 28.
pub fn time_until(local: Str) -> Duration {
  offset = if local < "03-28 02:00" { "+01:00" } else { "+02:00" }
  moment = time.parse("2027-{local}:00{offset}") else panic("not a time: {local}")
  moment - main_host().run_function(() => Clock.now())
}

pub fn set_clock(local: Str) { move_clock(time_until(local)) }

// Hurries the clock and the water along, giving the worker 3 s of each 5 minutes.
pub fn hurry_to(local: Str) {
  while time_until(local) > 3s {
    wait(3s)
    step = min(time_until(local), 297s)
    Land.run_for(step)
    move_clock(step)
  }

  set_clock(local)
}

pub fn start_at(local: Str) -> HostProcess {
  set_clock(local)
  start_command(arguments)
}

// On `one_zone_nightly(40)`, returns once the zone has had its water, at the beginning of a window.
pub fn start_and_finish_a() -> HostProcess {
  process = start_at("03-29 22:00")
  expect opens("a") and opens("", 23s)
  wait(3s)
  expect story_of("a", process).last() == "done"
  process
}

// Returns the log's lines that have this text, without their times.
pub fn lines_with(text: Str, process: HostProcess) -> List<Text> {
  process.stdout()
    .lines()
    .filter(line => line.contains(text))
    .filter_map(line => copy try line.cut(' ').1)
}

// Returns what the log says about a zone, without the volumes.
pub fn story_of(zone: Str, process: HostProcess) -> List<Text> {
  process.stdout()
    .lines()
    .filter_map(line => copy (try line.cut_text(" {zone}: ").1).cut_text(" (").0)
}

pub fn owed_at_opening(zone: Str, process: HostProcess) -> Int? {
  line = try lines_with("{zone}: opening", process).last()
  (try line.cut('(').1).cut(' ').0.to_int()
}

pub fn saved_progress() -> Progress {
  source = read_file("state/progress.json") else panic("nothing was saved")
  json.decode_saved<Progress>(source) catch e { panic("{e}") }
}

pub fn saved_liters(zone: Str) -> Int {
  readings = saved_progress().zones[zone].meter else panic("no reading was saved")
  readings.latest - readings.first
}

pub fn on_the_host(change: fn() fails io.Error) {
  main_host().run_function(() => change() catch e { panic("{e}") })
}
