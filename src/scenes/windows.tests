// A farm with hours: its windows, and how its zones start over.
import time { Date }
import server/scenarios { HostProcess, move_clock, power_loss, set_disk_fault, start_command, wait }
import ../farms { Crop, FarmFile, FarmHours, nights, season }
import ../gateway { Ground, Land }
import ../main {
  arguments, hurry_to, lines_with, on_the_farm, opens, owed_at_opening, saved_liters,
  saved_progress, set_clock, start_at, stays_open, story_of, time_until,
}

with scenarios, Land = Ground {}

// Returns with the vines watering and the beans done, at 01:00 on Sunday.
fn start_saturday_night() -> HostProcess {
  process = start_at("03-27 21:00")
  hurry_to("03-27 21:59")
  expect stays_open("", 59s) and Land.look().openings == [] and opens("beans vines", 3100ms)
  hurry_to("03-28 01:00")
  expect opens("vines")
  process
}

// Returns 1 s before the window ends, with the hay watering and 3600 L short.
fn water_saturday_night() -> HostProcess {
  process = start_saturday_night()
  hurry_to("03-28 05:59")
  Land.stick_meter_at("hay", 5000 + 14400)
  expect stays_open("hay", 59s) and Land.look().openings == ["vines", "beans", "hay"]
  process
}

test "a window's end closes its zones, and the next gives them what they're still owed" {
  on_the_farm(season, () => {
    process = water_saturday_night()
    expect opens("", 2100ms)
    hurry_to("03-28 22:00")
    expect Land.look().openings.size == 3 and opens("hay beans", 2100ms)
    expect owed_at_opening("hay", process) == 3600 and owed_at_opening("beans", process) == 6001
    expect story_of("hay", process).count(line => line == "waiting for the next window") == 2
    expect lines_with("resting", process) == []
    expect lines_with("window 2027", process) == [
      "window 2027-03-27 began",
      "window 2027-03-27 ended; zones still owed water: 1",
      "window 2027-03-28 began",
    ]
  })
}

test "an opening is dropped if the window ends while it waits for its save" {
  on_the_farm(season, () => {
    Land.set_leak("main", true)
    _ = start_at("03-28 05:59")
    wait(55s)
    set_disk_fault(:stalled("state"))
    Land.set_leak("main", false)
    wait(6s)
    set_disk_fault(:ok)
    expect stays_open("", 20s) and Land.look().openings == []
  })
}

test "a leak between windows carries into the next" {
  on_the_farm(season, () => {
    _ = start_at("03-27 21:59")
    wait(5s)
    Land.set_leak("main", true)
    expect stays_open("", 2m)
    Land.set_leak("main", false)
    expect opens("beans vines", 2s)
  })
}

test "a farm with hours runs until it's shut down, even with nothing to water" {
  on_the_farm(FarmFile { hours: nights, zones: [] }, () => {
    process = start_at("03-27 22:00")
    expect process.wait_for_exit(1m) is none
    process.signal(:term)
    expect process.wait_for_exit(2s) == 0
  })
}

test "a window that summer time skips is logged, and opens nothing" {
  on_the_farm(FarmFile { ..season, hours: FarmHours { from: "02:10", to: "02:50" } }, () => {
    process = start_at("03-28 01:59")
    wait(2m)
    expect Land.look().openings == []
    expect lines_with("window 2027", process)
      == ["window 2027-03-28 began", "window 2027-03-28 ended; zones still owed water: 3"]
  })
}

test "a zone only starts over on its own days" {
  on_the_farm(season, () => {
    process = water_saturday_night()
    hurry_to("03-29 22:00")
    expect Land.look().openings.count(name => name == "vines") == 1
    expect opens("beans vines", 2100ms) and owed_at_opening("vines", process) == 36000
  })
}

test "neither a kill nor a clock that's set back starts a zone over, and missed days count once" {
  on_the_farm(season, () => {
    start_saturday_night().signal(:kill)
    second = start_command(arguments)
    wait(3s)
    expect Land.look().open_zones() == "vines"

    set_clock("03-27 21:58")
    expect opens("", 1100ms) and stays_open("", time_until("03-27 22:00"))
    owed = 36000 - Land.look().delivered("vines")
    expect opens("vines", 1100ms) and owed_at_opening("vines", second) == owed
    expect stays_open("vines", 20s) and story_of("beans", second).last() == "done"
    second.signal(:term)
    expect second.wait_for_exit(2s) == 0 and lines_with("starts over", second) == []

    third = start_at("04-06 23:00")
    expect opens("beans vines") and lines_with("starts over", third).size == 2
    expect owed_at_opening("vines", third) == 36000 and owed_at_opening("beans", third) == 6001
    expect lines_with("hay", third).last() == "hay: waiting for its turn (18000 L owed)"
  })
}

// Gives each zone its water on Monday 2027-03-01, and stops the worker.
fn water_on_the_first_monday() {
  process = start_at("03-01 22:00")
  wait(2m)
  process.signal(:term)
  expect process.wait_for_exit(2s) == 0 and process.stdout().contains("still owed water: 0")
}

test "a zone that missed its day starts over for that day, and not for the night that it waters" {
  a = Crop { name: "a", volume: 100, flow: 120, priority: 1, days: ["mon"] }
  on_the_farm(FarmFile { hours: nights, zones: [a] }, () => {
    water_on_the_first_monday()
    process = start_at("03-14 23:00")
    expect opens("a") and lines_with("opening", process) == ["a: opening (100 L owed)"]
    expect saved_progress().zones["a"].started_over == Date { year: 2027, month: 3, day: 8 }
  })
}

test "a kill just after a window begins keeps who started over, and from which reading" {
  a = Crop { name: "a", volume: 100, flow: 120, priority: 1 }
  b = Crop { ..a, name: "b", days: ["mon"] }
  on_the_farm(FarmFile { hours: nights, zones: [a, b] }, () => {
    water_on_the_first_monday()
    Land.set_leak("main", true)
    move_clock(time_until("03-02 22:00") - 5s)
    first = start_command(arguments)
    wait(8s)
    first.signal(:kill)

    Land.stick_meter_at("a", Land.look().patches["a"].total + 30)
    Land.set_leak("main", false)
    second = start_command(arguments)
    expect opens("a") and lines_with("opening", second) == ["a: opening (70 L owed)"]
    expect lines_with(" b: ", second) == ["b: done (0 L owed)"]
  })
}

test "a valve that never confirmed closing still counts as open when its zone starts over" {
  on_the_farm(season, () => {
    process = water_saturday_night()
    Land.set_deaf("hay", true)
    hurry_to("03-28 15:00")
    asked = Land.look().orders.size
    wait(35s)
    expect Land.look().orders[asked..].first_items(3) == List.filled(3, "close hay 1")

    hurry_to("03-28 22:00")
    expect opens("hay beans")
    hurry_to("03-29 22:00")
    expect opens("hay beans")
    expect lines_with("starts over", process).last() == "hay: starts over, 3600 L short"
    hurry_to("03-29 22:30")
    expect Land.look().openings[3..] == ["beans", "beans"]
    Land.set_deaf("hay", false)
    expect opens("beans vines", 12s)
  })
}

test "starting over is saved at once, with its first reading, even if nothing opens" {
  on_the_farm(season, () => {
    Land.set_leak("main", true)
    _ = start_at("03-27 21:00")
    wait(5s)
    set_clock("03-27 22:00")
    wait(2500ms)
    power_loss()

    Land.stick_meter_at("beans", 5100)
    Land.set_leak("main", false)
    process = start_command(arguments)
    expect opens("beans vines") and owed_at_opening("beans", process) == 5901
    expect lines_with("starts over", process) == []
  })
}

test "whatever fails as a window begins, no zone starts over twice" {
  on_the_farm(season, () => {
    var log = ""
    move_clock(time_until("03-27 22:00") - 2s)
    simulate(() => {
      process = start_command(arguments)
      wait(6s)
      process.signal(:term)
      _ = process.wait_for_exit(15m)
      log = process.stdout()
    })

    set_clock("03-27 23:00")
    second = start_command(arguments)
    wait(5s)
    second.signal(:term)
    expect second.wait_for_exit(2s) == 0
    for zone in ["hay", "beans", "vines"] {
      expect (log + second.stdout()).count("{zone}: starts over") <= 1
      expect saved_liters(zone) == Land.look().delivered(zone)
    }
  })
}
