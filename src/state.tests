import system { Disks, FakeDisk }
import time { Date }
import ./farm { Name, ZonePlan }
import ./meter { Readings }
import ./progress { RemovedWhileOpen, SavedZone }
import ./zone { Timing, max_turn }

with Fs, Disk, Disks, FileInfo, FileControl = FakeDisk.new()

fn farm_of(round: Str, names: [Name]) -> Farm {
  zones = names.map(name => ZonePlan { name, volume: 100, flow: 60, priority: 1, alarms: [] })
  Farm { round, budget: 60, zones }
}

fn load(farm: Farm) -> Progress { lock(".").load(farm) }

fn save(progress: Progress) { lock(".").write(progress) }

// Saves a Monday on which the vines got 30 L in their first turn.
fn save_monday(is_closed: Bool) {
  monday = farm_of("monday", ["vines"])
  var progress = load(monday)
  var zones = progress.restore(monday)
  zones[0].hear_meter(5000, 0s, Timing {})
  zones[0].hear_opened(1, 0s, Timing {})
  zones[0].hear_meter(5030, 0s, Timing {})
  if is_closed { zones[0].hear_closed(1, 0s, Timing {}) }
  expect progress.update(zones)
  expect not progress.update(zones)
  save(progress)
}

fn turns_and_owed(farm: Farm) -> List<(Int, Int)> {
  load(farm).restore(farm).map(zone => (Int(zone.turn), Int(zone.owed())))
}

test "the next run carries on, and a zone that's new starts from nothing" {
  save_monday(each(true, false))
  expect turns_and_owed(farm_of("monday", ["hay", "vines"])) == [(0, 100), (1, 70)]
}

test "a new round owes the whole volume again, and keeps counting turns" {
  save_monday(true)
  expect turns_and_owed(farm_of("tuesday", ["vines"])) == [(1, 100)]
}

test "a zone that's removed and put back is still owed the same" {
  save_monday(true)
  without = farm_of("monday", ["hay"])
  var progress = load(without)
  expect progress.update(progress.restore(without))
  save(progress)
  expect turns_and_owed(farm_of("monday", ["vines", "hay"])) == [(1, 70), (0, 100)]
}

test "a zone that may be open can't be removed" {
  save_monday(false)
  expect load(farm_of(each("monday", "tuesday"), ["hay"])) fails RemovedWhileOpen {
    zone: "vines",
    ..,
  }
}

test "a damaged file isn't taken for a fresh start" {
  save_monday(true)
  text = io.read_text("progress.json")
  io.save("progress.json", each("", text.first_bytes(40), text.replace("5030", "4000")))
  expect load(farm_of("monday", ["vines"])) fails json.Error { .. }
}

test "whatever is saved is what the next run loads" (round: Text, zones: Map<Name, SavedZone>) {
  progress = Progress {
    round,
    zones: Map.of_pairs(zones.map((name, saved) => (Text(name), saved))),
  }

  save(progress)
  expect load(farm_of(round, zones.keys())) == progress
}

test "the largest turn and total are saved exactly" {
  meter = Readings { first: Int.max_value() - 1, latest: Int.max_value() }
  var progress = Progress { round: "monday", zones: Map() }
  progress.zones["vines"] = SavedZone { turn: max_turn, is_closed: false, meter }
  save(progress)
  expect load(farm_of("monday", ["vines"])) == progress
}

test "a file that can't be read isn't taken for a fresh start" {
  io.make_folders("progress.json")
  expect load(farm_of("monday", ["vines"])) fails io.Error { .. }
}

test "an older file has no dates, and a new round forgets them" {
  older =
    `{"round":"r","zones":{"vines":{"turn":7,"is_closed":true,"meter":{"first":0,"latest":30}}}}`
  (plan, date) = (farm_of("r", ["vines"]), Date { year: 2027, month: 3, day: 27 })
  io.save("progress.json", older)
  var progress = load(plan)
  var zones = progress.restore(plan)
  expect zones[0].start_over_if_due(date, 0s, Timing {}) == 0 and zones[0].owed() == 70
  expect progress.update(zones)
  save(progress)

  expect load(plan).restore(plan)[0].started_over == date
  expect load(farm_of("next", ["vines"])).zones["vines"].started_over is none
}
