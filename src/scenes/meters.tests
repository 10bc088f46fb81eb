// Meters that stick, go back or jump.
import fake_net
import server/scenarios { set_disk_fault, start_command, wait }
import ../farms { Crop, FarmFile, one_zone_nightly, season, three_crops, vines_alone }
import ../gateway { Ground, Land }
import ../main {
  arguments, lines_with, on_the_farm, opens, set_clock, start_at, stays_open, story_of,
}

with scenarios, Land = Ground {}

test "a zone whose meter sticks or goes back is closed, and the log says why" {
  (total, within, reason) = each(
    (5020, 13s, "resting, since its meter recorded no flow"),
    (0, 2s, "on hold, since its meter reads less than it did"),
  )
  on_the_farm(three_crops(), () => {
    process = start_command("{arguments} --meter-timeout 10s")
    expect opens("beans vines")
    Land.stick_meter_at("vines", total)
    expect opens("hay beans", within)
    wait(2s)
    expect story_of("vines", process).last() == reason
  })
}

test "a meter that never moves gets its timeout, and then rests that double" {
  (options, meter_timeout, rest) = each(("", 2m, 1m), (" --meter-timeout 20s --rest 7s", 20s, 7s))
  on_the_farm(vines_alone, () => {
    Land.stick_meter_at("vines", 5000)
    _ = start_command(arguments + options)
    expect opens("vines")
    for factor in [1, 2] {
      expect stays_open("vines", meter_timeout - 1s) and opens("", 2100ms)
      expect stays_open("", rest * factor - 1s) and opens("vines", 2100ms)
    }
  })
}

test "a meter that never moves gets no more time because the connection keeps dropping" {
  on_the_farm(vines_alone, () => {
    Land.stick_meter_at("vines", 5000)
    process = start_command(arguments)
    expect opens("vines") and stays_open("vines", 90s)
    fake_net.reset_connections()
    wait(5s)
    expect stays_open("vines", 25s) and opens("", 5s) and stays_open("", 55s)
    expect story_of("vines", process).last() == "resting, since its meter recorded no flow"
  })
}

test "a zone that's finished by one step of its meter gets the shortest rest the next night" {
  on_the_farm(one_zone_nightly(100), () => {
    Land.stick_meter_at("a", 0)
    process = start_at("03-29 21:00")
    for night, date in ["03-29", "03-30", "03-31"] {
      set_clock("{date} 22:00")
      expect opens("a") and stays_open("a", 10s)
      Land.set_valve("a", Land.look().patches["a"].turn, false)
      expect stays_open("", 1m) and opens("a", 2100ms) and stays_open("a", 50s)
      Land.stick_meter_at("a", 100 * (night + 1))
      wait(3s)
      expect story_of("a", process).last() == "done"
    }
  })
}

test "a meter that dips holds its zone and then rests it, and water between faults ends their row" {
  on_the_farm(FarmFile { zones: [Crop { name: "a", volume: 600, flow: 120, priority: 1 }] }, () => {
    process = start_command(arguments)
    expect opens("a") and stays_open("a", 5s)
    Land.set_valve("a", 1, false)
    expect stays_open("", 1m)
    expect story_of("a", process).last() == "resting, since its valve closed by itself"
    expect opens("a", 2100ms) and stays_open("a", 5s)

    total = Land.look().patches["a"].total
    Land.stick_meter_at("a", 0)
    expect opens("", 1100ms) and stays_open("", 3s)
    expect story_of("a", process).last() == "on hold, since its meter reads less than it did"
    Land.stick_meter_at("a", total)
    expect stays_open("", 56s)
    expect story_of("a", process).last() == "resting, since its meter's total went down"
    expect opens("a", 2100ms)
  })
}

test "a meter that jumps finishes its zone, and the grower is told" {
  on_the_farm(three_crops(volume: 600), () => {
    Land.stick_meter_at("vines", 0)
    Land.stick_meter_at("beans", 5000)
    process = start_command(arguments)
    expect opens("beans vines")
    Land.stick_meter_at("vines", 48001)
    Land.stick_meter_at("beans", 6000)
    expect opens("hay", 2s)

    warning = "vines: check its meter, which jumped from 0 to 48001\n"
    expect process.stdout().contains(warning) and process.stderr() == ""
    Land.stick_meter_at("vines", 99000)
    expect process.wait_for_exit(6m) == 0 and process.stderr() == "irrigate: {warning}"
    expect process.stdout().count("check its meter") == 1
    for name in ["vines", "beans"] { expect story_of(name, process).last() == "done" }
  })
}

// A meter's next report: the seconds since its last, and its total, as against the most that's
// no jump.
type Gap = Int where 1 <= it <= 20
type Reading = lower | same | just_within | just_over
type Reports = List<(Gap, Reading)> where it.size <= 5

test "just the first report that the flow can't explain is a jump, even behind a slow save" (
  reports: Reports,
  is_save_slow: Bool,
) {
  on_the_farm(three_crops(volume: 600), () => {
    Land.stick_meter_at("vines", 5000)
    process = start_command("{arguments} --valve-timeout 2m")
    wait(500ms)
    if is_save_slow { set_disk_fault(:stalled("state")) }
    Land.set_leak("east", true)  // The hay's opening needs a save.

    var highest = 5000, warning = ""
    for (seconds, reading) in reports {
      most = highest + 1000 + 2 * 2 * seconds  // The vines draw 2 L a second.
      total = match reading {
        :lower => 0
        :same => highest
        :just_within => most - 1  // The network can bring two reports a millisecond closer.
        :just_over => most + 1
      }

      Land.set_meter_silent("vines", true)
      wait(1s * (seconds - 1))
      Land.set_meter_silent("vines", false)
      Land.stick_meter_at("vines", total)
      wait(1s)
      if total > most and warning == "" {
        warning = "vines: check its meter, which jumped from {highest} to {total}\n"
      }

      highest = max(highest, total)
    }

    set_disk_fault(:ok)
    process.signal(:term)
    expect process.wait_for_exit(5s) == 0 and process.stderr().trim_prefix("irrigate: ") == warning
    expect process.stdout().contains(warning)
    expect process.stdout().count("check its meter") == warning.count("check its meter")
  })
}

test "starting over allows another jump warning, and the latest is repeated at the end" {
  on_the_farm(season, () => {
    process = start_at("03-27 21:00")
    jumps = [("03-27", 90000), ("03-28", 90000), ("03-29", 70000), ("03-30", 5000)]
    for (date, total) in jumps {
      for zone in ["beans", "hay"] { Land.stick_meter_at(zone, 5000) }
      set_clock("{date} 22:00")
      for reading in [total, total + (total - 5000)] {
        wait(3s)
        for zone in ["beans", "hay"] { Land.stick_meter_at(zone, reading) }
      }

      wait(3s)
    }

    expect lines_with("beans: check", process).size == 3
    expect lines_with("hay: check", process).size == 2
    process.signal(:term)
    expect process.wait_for_exit(2s) == 0
    expect process.stderr().lines() == [
      "irrigate: beans: check its meter, which jumped from 5000 to 70000",
      "irrigate: hay: check its meter, which jumped from 5000 to 70000",
    ]
  })
}
