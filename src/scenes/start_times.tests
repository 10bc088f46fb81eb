// Zones that are held until their start times.
import server/scenarios { HostProcess, becomes_true, set_disk_fault, start_command, wait }
import ../farms { lettuce_and_vines }
import ../gateway { Ground, Land }
import ../main {
  arguments, hurry_to, lines_with, on_the_farm, opens, owed_at_opening, set_clock, start_at,
  stays_open, story_of, time_until,
}

with scenarios, Land = Ground {}

fn lettuce_opens_at(local: Str) -> Bool {
  stays_open("", time_until(local) - 1ms) and opens("lettuce", 1100ms)
}

// Returns as the lettuce opens, at 04:30 on Tuesday.
fn water_until_dawn() -> HostProcess {
  process = start_at("03-29 21:00")
  hurry_to("03-29 22:00")
  expect opens("vines", 2100ms)
  hurry_to("03-30 03:00")
  expect opens("") and becomes_true(1s, () => story_of("vines", process).last() == "done")
  hurry_to("03-30 04:29")
  expect lines_with("lettuce", process).last() == "lettuce: held until its start time (7200 L owed)"
  expect lettuce_opens_at("03-30 04:30") and Land.look().openings == ["vines", "lettuce"]
  process
}

test "a zone is held until its start time each night, but not by a restart after it" {
  on_the_farm(lettuce_and_vines(), () => {
    first = water_until_dawn()
    hurry_to("03-30 05:00")
    first.signal(:kill)
    Land.stick_meter_at("lettuce", 5000 + 3600)
    second = start_command(arguments)
    wait(3s)
    expect Land.look().open_zones() == "lettuce" and owed_at_opening("lettuce", second) == 3600

    Land.stick_meter_at("lettuce", 5000 + 7200)
    hurry_to("03-31 04:29")
    expect Land.look().openings.size == 3 and lettuce_opens_at("03-31 04:30")
    expect owed_at_opening("lettuce", second) == 7200
  })
}

test "a clock that's set back to before a zone's start time closes it until then" {
  on_the_farm(lettuce_and_vines(), () => {
    process = water_until_dawn()
    hurry_to("03-30 04:40")
    Land.stick_meter_at("lettuce", 5000 + 1200)
    set_clock("03-30 04:20")
    expect opens("", 1100ms) and lettuce_opens_at("03-30 04:30")
    expect owed_at_opening("lettuce", process) == 6000 and lines_with("resting", process) == []
  })
}

test "leftovers wait for the start time too" {
  farm_file = lettuce_and_vines()
    .changing("lettuce", crop => crop.days = ["mon"])
    .changing("vines", vines => vines.volume = 0)

  on_the_farm(farm_file, () => {
    process = start_at("03-30 05:59")
    expect opens("lettuce")
    Land.stick_meter_at("lettuce", 5000 + 100)
    hurry_to("03-31 04:29")
    expect Land.look().openings.size == 1 and lettuce_opens_at("03-31 04:30")
    expect owed_at_opening("lettuce", process) == 7100
  })
}

test "a held zone starts over as the window begins, and its log gives any other reason first" {
  on_the_farm(lettuce_and_vines(), () => {
    process = start_at("03-30 21:59")
    wait(65s)
    for is_leaking in [true, false] {
      Land.set_leak("main", is_leaking)
      wait(3s)
    }

    expect story_of("lettuce", process) == [
      "waiting for the next window",
      "starts over, 7200 L short",
      "held until its start time",
      "stopped until the leak alarm clears",
      "held until its start time",
    ]
  })
}

test "an opening is dropped if the clock goes back past its start time during its save" {
  on_the_farm(lettuce_and_vines().changing("vines", vines => vines.volume = 0), () => {
    _ = start_at("03-30 04:29")
    wait(5s)
    set_disk_fault(:stalled("state"))
    set_clock("03-30 04:30")
    wait(3s)
    set_clock("03-30 04:29")
    set_disk_fault(:ok)
    expect lettuce_opens_at("03-30 04:30")
    expect Land.look().orders.filter(order => order.starts_with("open")) == ["open lettuce 2"]
  })
}
