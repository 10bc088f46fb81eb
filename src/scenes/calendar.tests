// What `--calendar` prints.
import server/scenarios { read_file, run_command, write_file }
import ../farms { Crop, FarmFile, FarmHours, lettuce, lettuce_and_vines, nights, season }
import ../gateway { Ground, Land }
import ../main { arguments, on_the_farm }

with scenarios, Land = Ground {}

fn expect_calendar(farm_file: FarmFile, first: Str, lines: [Str]) {
  on_the_farm(farm_file, () => {
    for command in ["farm.json", arguments] {
      result = run_command("{command} --calendar {first}")
      expect result.exit_code == 0 and result.stdout == lines.join("\n") + "\n"
    }

    expect Land.look().orders == [] and read_file("state/progress.json") is none
  })
}

test "the calendar shows the night that summer time makes too short" {
  expect_calendar(season, "2027-03-26", [
    "2027-03-26 fri: has 480 min, needs 101",
    "2027-03-27 sat: has 420 min, needs 450, short: hay",
    "2027-03-28 sun: has 480 min, needs 101",
    "2027-03-29 mon: has 480 min, needs 450",
    "2027-03-30 tue: has 480 min, needs 101",
    "2027-03-31 wed: has 480 min, needs 150",
    "2027-04-01 thu: has 480 min, needs 101",
  ])
}

test "the calendar starts a window when the clock passes a skipped time" {
  farm_file = FarmFile {
    hours: FarmHours { from: "02:30", to: "05:00" },
    zones: [
      Crop { name: "herbs", volume: 1500, flow: 30, priority: 1 },
      Crop { name: "vines", volume: 12000, flow: 120, priority: 3 },
      Crop { name: "hay", volume: 3600, flow: 120, priority: 2 },
    ],
  }

  expect_calendar(farm_file, "2027-03-27", [
    "2027-03-27 sat: has 150 min, needs 150",
    "2027-03-28 sun: has 120 min, needs 150, short: herbs hay",
    "2027-03-29 mon: has 150 min, needs 150",
    "2027-03-30 tue: has 150 min, needs 150",
    "2027-03-31 wed: has 150 min, needs 150",
    "2027-04-01 thu: has 150 min, needs 150",
    "2027-04-02 fri: has 150 min, needs 150",
  ])
}

test "the calendar gives no time to a window that summer time skips" {
  farm_file = FarmFile {
    hours: FarmHours { from: "02:10", to: "02:50" },
    zones: [
      Crop { name: "cress", volume: 900, flow: 60, priority: 2, start: "02:30" },
      Crop { name: "fallow", volume: 0, flow: 60, priority: 3 },
      Crop { name: "vines", volume: 3600, flow: 120, priority: 1 },
    ],
  }

  expect_calendar(farm_file, "2027-03-27", [
    "2027-03-27 sat: has 40 min, needs 35",
    "2027-03-28 sun: has 0 min, needs 30, short: cress vines",
    "2027-03-29 mon: has 40 min, needs 35",
    "2027-03-30 tue: has 40 min, needs 35",
    "2027-03-31 wed: has 40 min, needs 35",
    "2027-04-01 thu: has 40 min, needs 35",
    "2027-04-02 fri: has 40 min, needs 35",
  ])
}

test "the calendar starts a window at the first of a repeated time" {
  farm_file = FarmFile {
    hours: FarmHours { from: "01:30", to: "03:00", time_zone: "America/New_York" },
    zones: [
      Crop { name: "vines", volume: 18000, flow: 120, priority: 3, days: ["sat", "sun"] },
      Crop { name: "fallow", volume: 0, flow: 180, priority: 2 },
      Crop { name: "beans", volume: 5400, flow: 60, priority: 1, days: ["sun", "mon"] },
    ],
  }

  expect_calendar(farm_file, "2027-11-05", [
    "2027-11-05 fri: has 90 min, needs 0",
    "2027-11-06 sat: has 90 min, needs 150, short: vines",
    "2027-11-07 sun: has 150 min, needs 150",
    "2027-11-08 mon: has 90 min, needs 90",
    "2027-11-09 tue: has 90 min, needs 0",
    "2027-11-10 wed: has 90 min, needs 0",
    "2027-11-11 thu: has 90 min, needs 0",
  ])
}

test "the calendar includes the wait for a start time" {
  expect_calendar(lettuce_and_vines(), "2027-03-26", [
    "2027-03-26 fri: has 480 min, needs 450",
    "2027-03-27 sat: has 420 min, needs 390",
    "2027-03-28 sun: has 480 min, needs 450",
    "2027-03-29 mon: has 480 min, needs 450",
    "2027-03-30 tue: has 480 min, needs 450",
    "2027-03-31 wed: has 480 min, needs 450",
    "2027-04-01 thu: has 480 min, needs 450",
  ])
}

test "the calendar doesn't wait for a zone that takes no water that night" {
  farm_file = FarmFile {
    hours: nights,
    zones: [
      Crop { name: "herbs", volume: 1500, flow: 30, priority: 1, start: "22:00" },
      Crop {
        name: "beans",
        volume: 6001,
        flow: 60,
        priority: 2,
        days: ["tue", "thu"],
        start: "23:15",
      },
      Crop { name: "lettuce", volume: 3600, flow: 60, priority: 5, days: ["wed"], start: "05:00" },
      Crop { name: "cress", volume: 3601, flow: 60, priority: 4, days: ["thu"], start: "05:00" },
      Crop { name: "fallow", volume: 0, flow: 30, priority: 3, start: "05:59" },
    ],
  }

  expect_calendar(farm_file, "2027-06-07", [
    "2027-06-07 mon: has 480 min, needs 50",
    "2027-06-08 tue: has 480 min, needs 176",
    "2027-06-09 wed: has 480 min, needs 480",
    "2027-06-10 thu: has 480 min, needs 481, short: cress",
    "2027-06-11 fri: has 480 min, needs 50",
    "2027-06-12 sat: has 480 min, needs 50",
    "2027-06-13 sun: has 480 min, needs 50",
  ])
}

const lettuce_as_clocks_change = FarmFile {
  hours: nights,
  zones: [Crop { ..lettuce, start: "02:30" }],
}

test "the calendar starts a zone when the clock passes a skipped time" {
  expect_calendar(lettuce_as_clocks_change, "2027-03-26", [
    "2027-03-26 fri: has 480 min, needs 330",
    "2027-03-27 sat: has 420 min, needs 300",
    "2027-03-28 sun: has 480 min, needs 330",
    "2027-03-29 mon: has 480 min, needs 330",
    "2027-03-30 tue: has 480 min, needs 330",
    "2027-03-31 wed: has 480 min, needs 330",
    "2027-04-01 thu: has 480 min, needs 330",
  ])
}

test "the calendar starts a zone at the first of a repeated time" {
  expect_calendar(lettuce_as_clocks_change, "2027-10-29", [
    "2027-10-29 fri: has 480 min, needs 330",
    "2027-10-30 sat: has 540 min, needs 330",
    "2027-10-31 sun: has 480 min, needs 330",
    "2027-11-01 mon: has 480 min, needs 330",
    "2027-11-02 tue: has 480 min, needs 330",
    "2027-11-03 wed: has 480 min, needs 330",
    "2027-11-04 thu: has 480 min, needs 330",
  ])
}

test "the calendar sees that other zones take the flow just before a start time" {
  farm_file = FarmFile {
    hours: nights,
    zones: [
      Crop { name: "lettuce", volume: 4800, flow: 60, priority: 5, start: "04:30" },
      Crop { name: "vines", volume: 70100, flow: 180, priority: 3 },
      Crop { name: "beans", volume: 4800, flow: 120, priority: 2 },
      Crop { name: "hay", volume: 2400, flow: 60, priority: 1 },
    ],
  }

  expect_calendar(farm_file, "2027-03-26", [
    "2027-03-26 fri: has 480 min, needs 510, short: lettuce",
    "2027-03-27 sat: has 420 min, needs 470, short: lettuce beans hay",
    "2027-03-28 sun: has 480 min, needs 510, short: lettuce",
    "2027-03-29 mon: has 480 min, needs 510, short: lettuce",
    "2027-03-30 tue: has 480 min, needs 510, short: lettuce",
    "2027-03-31 wed: has 480 min, needs 510, short: lettuce",
    "2027-04-01 thu: has 480 min, needs 510, short: lettuce",
  ])
}

test "the calendar names a zone that never gets its turn" {
  farm_file = FarmFile {
    hours: FarmHours { from: "22:00", to: "22:05" },
    zones: [
      Crop { name: "lettuce", volume: 120, flow: 120, priority: 5, start: "22:01" },
      Crop { name: "vines", volume: 60, flow: 120, priority: 3 },
      Crop { name: "hay", volume: 1200, flow: 120, priority: 1 },
    ],
  }

  expect_calendar(farm_file, "2027-06-07", [
    "2027-06-07 mon: has 5 min, needs 12, short: lettuce hay",
    "2027-06-08 tue: has 5 min, needs 12, short: lettuce hay",
    "2027-06-09 wed: has 5 min, needs 12, short: lettuce hay",
    "2027-06-10 thu: has 5 min, needs 12, short: lettuce hay",
    "2027-06-11 fri: has 5 min, needs 12, short: lettuce hay",
    "2027-06-12 sat: has 5 min, needs 12, short: lettuce hay",
    "2027-06-13 sun: has 5 min, needs 12, short: lettuce hay",
  ])
}

test "the calendar rounds each zone's time up to a whole second" {
  // The vines finish 1 s before the lettuce's start time, and the olives a third of a second later.
  farm_file = FarmFile {
    hours: nights,
    zones: [
      Crop { name: "lettuce", volume: 4800, flow: 60, priority: 5, start: "04:30" },
      Crop { name: "vines", volume: 70197, flow: 180, priority: 3, days: ["mon"] },
      Crop { name: "olives", volume: 70198, flow: 180, priority: 3, days: ["tue"] },
      Crop { name: "beans", volume: 4800, flow: 120, priority: 2 },
      Crop { name: "hay", volume: 2400, flow: 60, priority: 1 },
    ],
  }

  expect_calendar(farm_file, "2027-06-07", [
    "2027-06-07 mon: has 480 min, needs 510, short: lettuce",
    "2027-06-08 tue: has 480 min, needs 470",
    "2027-06-09 wed: has 480 min, needs 470",
    "2027-06-10 thu: has 480 min, needs 470",
    "2027-06-11 fri: has 480 min, needs 470",
    "2027-06-12 sat: has 480 min, needs 470",
    "2027-06-13 sun: has 480 min, needs 470",
  ])
}

test "the calendar fits zones into parts of a minute, and one that's a second late is short" {
  beds = List.filled_by(6, at => Crop { name: "bed{at + 1}", volume: 60, flow: 120, priority: 2 })
  farm_file = FarmFile {
    budget: 120,
    hours: FarmHours { from: "22:00", to: "22:03" },
    zones: beds + [Crop { name: "pot", volume: 1, flow: 120, priority: 1, days: ["sun"] }],
  }

  expect_calendar(farm_file, "2027-06-07", [
    "2027-06-07 mon: has 3 min, needs 3",
    "2027-06-08 tue: has 3 min, needs 3",
    "2027-06-09 wed: has 3 min, needs 3",
    "2027-06-10 thu: has 3 min, needs 3",
    "2027-06-11 fri: has 3 min, needs 3",
    "2027-06-12 sat: has 3 min, needs 3",
    "2027-06-13 sun: has 3 min, needs 4, short: pot",
  ])
}

test "the calendar shows the last week whose windows end in the year 9999" {
  farm_file = FarmFile {
    hours: FarmHours { ..nights, time_zone: "UTC" },
    zones: [Crop { ..lettuce, days: ["thu"], start: "05:30" }],
  }

  expect_calendar(farm_file, "9999-12-24", [
    "9999-12-24 fri: has 480 min, needs 0",
    "9999-12-25 sat: has 480 min, needs 0",
    "9999-12-26 sun: has 480 min, needs 0",
    "9999-12-27 mon: has 480 min, needs 0",
    "9999-12-28 tue: has 480 min, needs 0",
    "9999-12-29 wed: has 480 min, needs 0",
    "9999-12-30 thu: has 480 min, needs 510, short: lettuce",
  ])
}

test "the calendar ignores the gateway, the progress, a repeated day and a null start" {
  source = """
    \{"round": "r", "budget": 120,
    "hours": \{"from": "05:00", "to": "06:00", "time_zone": "Europe/Madrid"},
    "zones": [
      \{"name": "vines", "volume": 4800, "flow": 120, "priority": 2, "alarms": ["main"],
        "days": ["tue", "tue"], "start": null},
      \{"name": "hay", "volume": 3000, "flow": 120, "priority": 1, "alarms": ["main"]}
    ]}
    """

  on_the_farm(FarmFile { zones: [] }, () => {
    write_file("farm.json", source)  // A FarmFile can't write a null.
    write_file("state/progress.json", `{`)
    result = run_command("farm.json --calendar 2027-06-07 --gateway 127.0.0.1:1 --state state")
    expect result.exit_code == 0
      and result.stdout.lines() == [
        "2027-06-07 mon: has 60 min, needs 25",
        "2027-06-08 tue: has 60 min, needs 65, short: hay",
        "2027-06-09 wed: has 60 min, needs 25",
        "2027-06-10 thu: has 60 min, needs 25",
        "2027-06-11 fri: has 60 min, needs 25",
        "2027-06-12 sat: has 60 min, needs 25",
        "2027-06-13 sun: has 60 min, needs 25",
      ]
  })
}
