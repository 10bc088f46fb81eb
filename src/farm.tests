const vines = `{"name":"vines","volume":600,"flow":60,"priority":2,"alarms":["main"]}`

fn with_zones(zones: Str) -> Text { `{"round":"monday","budget":100,"zones":[` + zones + "]}" }

test "a farm file is read" {
  zone = ZonePlan { name: "vines", volume: 600, flow: 60, priority: 2, alarms: ["main"] }
  expect parse(with_zones(vines)) == Farm { round: "monday", budget: 100, zones: [zone] }
}

test "two zones can't share a name" {
  expect parse(with_zones("{vines},{vines}")) fails FarmError.repeated_zone("vines")
}

test "a zone may take the whole budget, but no more" {
  expect parse(with_zones(vines.replace(":60,", ":100,"))).zones[0].flow == 100
  expect parse(with_zones(vines.replace(":60,", ":101,"))) fails FarmError.over_budget("vines")
}

test "a value out of range, or a misspelled or missing field, is refused" {
  (right, wrong) = each(
    (":600,", ":-1,"),
    (":60,", ":0,"),
    (":60,", ":1.5,"),
    ("vines", "old vines"),
    ("main", ""),
    ("priority", "priorty"),
    (`,"alarms":["main"]`, ""),
  )
  expect parse(with_zones(vines.replace(right, wrong))) fails json.Error { .. }
}

const nights = `"hours":{"from":"22:00","to":"06:00","time_zone":"Europe/Madrid"},`

fn with_hours() -> Text {
  with_zones(vines.replace("}", `,"days":["mon","sun"]}`)).replace(`"zones"`, nights + `"zones"`)
}

test "hours and days are read" {
  farm = parse(with_hours())
  expect farm.hours == Hours { from: "22:00", to: "06:00", time_zone: "Europe/Madrid" }
  expect farm.zones[0].days is some([:mon, :sun])
}

test "a wrong time, time zone or day is refused, with the reason" {
  (right, wrong, reason) = each(
    ("22:00", "24:00", "HH:MM"),
    ("22:00", "22:60", "HH:MM"),
    ("22:00", "22:00:00", "HH:MM"),
    ("06:00", "6:00", "HH:MM"),
    ("06:00", "+6:00", "HH:MM"),
    ("06:00", "22:00", "equal"),
    ("Madrid", "Atlantis", "time zone"),
    ("Europe/Madrid", "", "time zone"),
    (`"sun"`, `"Sunday"`, "days"),
    (`"mon","sun"`, "", "empty"),
  )
  _ = parse(with_hours().replace(right, wrong)) catch e {
    expect "{e}".contains(reason)
    return
  }

  panic("{wrong} was accepted")
}

test "days need hours" {
  expect parse(with_hours().replace(nights, "")) fails FarmError.days_without_hours("vines")
}
