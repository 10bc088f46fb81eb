// Leaks and silent alarms: what they stop, and what the log says of them.
import fake_net
import server/scenarios {
  HostProcess, becomes_true, set_disk_fault, start_command, wait, write_file,
}
import ../farms { one_zone_nightly, season, three_crops, usual_volume }
import ../gateway { Ground, Land }
import ../main {
  arguments, expect_all_watered, lines_with, on_the_farm, opens, set_clock, start_and_finish_a,
  start_watering, stays_open, story_of,
}

with scenarios, Land = Ground {}

test "a leak gives a zone's flow to the next, and it resumes for just what it's owed" {
  on_the_farm(three_crops(), () => {
    process = start_watering()
    Land.set_leak("east", true)
    expect opens("hay beans", 2s)
    Land.set_leak("east", false)
    expect stays_open("hay beans", 20s) and opens("beans vines", 15s)
    expect_all_watered(process)
  })
}

test "a leak on the main stops everything, and the most urgent zones resume" {
  on_the_farm(three_crops(), () => {
    process = start_watering()
    Land.set_leak("main", true)
    expect opens("", 2s) and stays_open("", 2m)
    Land.set_leak("main", false)
    expect opens("beans vines", 2s)
    expect_all_watered(process)
  })
}

test "a gateway that takes 4 s over each poll still shuts a leaking zone within 10 s" {
  leak_at = each(100s, 101s, 102s, 103s)
  on_the_farm(three_crops(volume: 600), () => {
    Land.end_polls_after(4s)
    process = start_command(arguments)
    wait(leak_at)
    expect Land.look().open_zones() == "beans vines"

    Land.set_leak("east", true)
    expect becomes_true(10s, () => not Land.look().patches["vines"].is_open)
    expect opens("hay beans", 10s) and Land.look().openings == ["beans", "vines", "hay"]
    expect not process.stdout().contains("gateway lost")
  })
}

test "an alarm that's silent for a minute stops its zones, until it says that it's clear" {
  on_the_farm(three_crops(volume: 600), () => {
    process = start_command(arguments)
    wait(20500ms)
    Land.set_dead("east", true)
    expect stays_open("beans vines", 59s) and opens("hay beans", 2s)
    expect stays_open("hay beans", 19s)
    expect process.stdout().count("alarm east is silent") == 1

    Land.set_dead("east", false)
    expect stays_open("hay beans", 275s) and opens("beans vines", 10s)
    expect process.wait_for_exit(5m) == 0 and 600 <= Land.look().delivered("vines") <= 604
    expect story_of("vines", process)
      .join(", ")
      .ends_with(
        "watering, closing for a silent alarm, stopped until the silent alarm says it's clear, "
          + "waiting for its turn, opening, watering, closing, done"
      )
  })
}

test "an alarm's last word is no fresher for having waited behind a slow save" {
  on_the_farm(three_crops(volume: 600), () => {
    _ = start_command("{arguments} --valve-timeout 90s")
    expect opens("beans vines")
    set_disk_fault(:stalled("state"))
    Land.set_leak("east", true)
    wait(5s)  // The order to open the hay is now waiting for its save.

    Land.set_dead("main", true)
    wait(61s)
    set_disk_fault(:ok)
    expect opens("", 100ms) and Land.look().openings == ["beans", "vines"]
  })
}

test "the alarm timeout can be set, and also covers an alarm that has never spoken" {
  on_the_farm(three_crops(), () => {
    Land.set_dead("east", true)
    process = start_command("{arguments} --alarm-timeout 2s")
    expect opens("hay beans", 3100ms) and stays_open("hay beans", 10s)
    expect process.stdout().count("is silent") == 1 and process.stdout().contains("alarm east is")

    Land.set_dead("main", true)
    expect opens("", 3100ms) and process.stdout().contains("alarm main is silent")
  })
}

test "the log follows a zone through a leak" {
  on_the_farm(three_crops(), () => {
    process = start_watering()
    Land.set_leak("east", true)
    wait(5s)
    owed = usual_volume - Land.look().delivered("vines")
    expect process.stdout().contains("vines: stopped until the leak alarm clears ({owed} L owed)")

    Land.set_leak("east", false)
    expect_all_watered(process)
    expect story_of("vines", process)
      .join(", ")
      .ends_with(
        "opening, watering, closing for a leak alarm, stopped until the leak alarm clears, "
          + "waiting for its turn, opening, watering, closing, done"
      )
  })
}

const one_leak: List<Text> = ["alarm main reports a leak", "alarm main is clear again"]

test "a leak is logged once, however long or brief, even if its zones are done" {
  on_the_farm(one_zone_nightly(40), () => {
    process = start_and_finish_a()
    Land.set_leak("main", true)
    wait(35s)
    fake_net.reset_connections()
    wait(35s)
    expect lines_with("alarm", process) == one_leak[..1]
    Land.set_leak("main", false)
    wait(2s)
    expect lines_with("alarm", process) == one_leak

    for line in ["leak main", "clear main", "leak east"] { Land.report(line) }
    wait(2s)
    expect lines_with("alarm", process) == one_leak + one_leak
  })
}

test "a new run logs a standing leak again" {
  on_the_farm(three_crops(), () => {
    Land.set_leak("main", true)
    for _ in 0..2 {
      process = start_command(arguments)
      wait(3s)
      process.signal(:term)
      expect process.wait_for_exit(2s) == 0 and lines_with("alarm main", process) == one_leak[..1]
    }
  })
}

// What the worker is doing while the alarms report.
type Activity = watering | idle | slow_save | shutdown | last_save | refusal

// The west alarm isn't in the farm file.
type AlarmName = main | east | west
type AlarmStep = leak(AlarmName) | clear(AlarmName) | poll | silence | new_connection
type AlarmSteps = List<AlarmStep> where it.size <= 12

// Returns a worker that keeps at it until the disk and the vines' valve answer again.
fn start_activity(activity: Activity) -> HostProcess {
  if activity is :idle { set_clock("03-29 12:00") }
  if activity is :refusal {
    write_file("state/progress.json", `{`)
    Land.set_deaf("vines", true)
  }

  process = start_command("{arguments} --valve-timeout 2m --alarm-timeout 5s")
  wait(2500ms)
  if activity is :slow_save | :last_save { set_disk_fault(:stalled("state")) }
  if activity is :slow_save { Land.stick_meter_at("vines", 5600) }  // The hay is to open next.
  if activity is :shutdown { Land.set_deaf("vines", true) }
  if activity is :shutdown | :last_save { process.signal(:term) }
  wait(3s)
  process
}

test "the log has each leak and its end just once, whatever the worker is doing" (
  activity: Activity,
  steps: AlarmSteps,
) {
  farm_file = if activity is :idle {
    season.changing("hay", hay => hay.alarms = ["east"])
  } else {
    three_crops(volume: 600)
  }

  on_the_farm(farm_file, () => {
    process = start_activity(activity)
    for alarm in ["main", "east"] { Land.set_dead(alarm, true) }  // So they say just what's drawn.

    var leaking = Set<AlarmName>(), expected = List<Text>()
    for step in steps {
      match step {
        :leak(alarm) => {
          Land.report("leak {alarm.name}")
          if alarm is not :west and leaking.add(alarm) {
            expected.push("alarm {alarm.name} reports a leak")
          }
        }
        :clear(alarm) => {
          Land.report("clear {alarm.name}")
          if leaking.swap_remove(alarm) { expected.push("alarm {alarm.name} is clear again") }
        }
        :poll => wait(1s)
        :silence => wait(6s)
        :new_connection => {
          wait(1s)
          fake_net.reset_connections()
          wait(2s)
        }
      }
    }

    wait(1s)
    set_disk_fault(:ok)
    Land.set_deaf("vines", false)
    process.signal(:term)
    expect process.wait_for_exit(3m) == if activity is :refusal { 2 } else { 0 }
    expect lines_with("Z alarm ", process).filter(line => not line.ends_with("silent")) == expected
  })
}
