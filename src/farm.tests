const vines = `{"name":"vines","volume":600,"flow":60,"priority":2,"alarms":["main"]}`

fn with_zones(zones: Str) -> Text { `{"round":"monday","budget":100,"zones":[` + zones + "]}" }

test "a farm file is read" {
  zone = ZonePlan { name: "vines", volume: 600, flow: 60, priority: 2, alarms: ["main"] }
  expect parse(with_zones(vines)) == Farm { round: "monday", budget: 100, zones: [zone] }
}

test "two zones can't share a name" {
  expect parse(with_zones("{vines},{vines}")) fails FarmError.repeated_zone("vines")
}

test "a zone may take the whole budget, but no more" {
  expect parse(with_zones(vines.replace(":60,", ":100,"))).zones[0].flow == 100
  expect parse(with_zones(vines.replace(":60,", ":101,"))) fails FarmError.over_budget("vines")
}

test "a value out of range, or a misspelled or missing field, is refused" {
  (right, wrong) = each(
    (":600,", ":-1,"),
    (":60,", ":0,"),
    (":60,", ":1.5,"),
    ("vines", "old vines"),
    ("main", ""),
    ("priority", "priorty"),
    (`,"alarms":["main"]`, ""),
  )
  expect parse(with_zones(vines.replace(right, wrong))) fails json.Error { .. }
}

const nights = `"hours":{"from":"22:00","to":"06:00","time_zone":"Europe/Madrid"},`

fn with_hours() -> Text {
  with_zones(vines.replace("}", `,"days":["mon","sun"]}`)).replace(`"zones"`, nights + `"zones"`)
}

test "hours and days are read" {
  farm = parse(with_hours())
  expect farm.hours == Hours { from: "22:00", to: "06:00", time_zone: "Europe/Madrid" }
  expect farm.zones[0].days is some([:mon, :sun])
}

test "a wrong time, time zone or day is refused, with the reason" {
  (right, wrong, reason) = each(
    ("22:00", "24:00", "HH:MM"),
    ("22:00", "22:60", "HH:MM"),
    ("22:00", "22:00:00", "HH:MM"),
    ("06:00", "6:00", "HH:MM"),
    ("06:00", "+6:00", "HH:MM"),
    ("06:00", "22:00", "equal"),
    ("Madrid", "Atlantis", "time zone"),
    ("Europe/Madrid", "", "time zone"),
    (`"sun"`, `"Sunday"`, "days"),
    (`"mon","sun"`, "", "empty"),
  )
  _ = parse(with_hours().replace(right, wrong)) catch e {
    expect "{e}".contains(reason)
    return
  }

  panic("{wrong} was accepted")
}

test "days need hours" {
  expect parse(with_hours().replace(nights, "")) fails FarmError.days_without_hours("vines")
}

fn with_start(start: Str) -> Text {
  with_hours().replace(`"days"`, `"start":` + start + `,"days"`)
}

test "a start that isn't HH:MM is refused, with the field's name" {
  start = each(`"24:00"`, `"04:60"`, `"4:30"`, `"04:30:00"`, `"04.30"`, `"T0430"`, `""`, "430")
  _ = parse(with_start(start)) catch e {
    expect e is json.Error(_) and "{e}".contains("start")
    return
  }

  panic("{start} was accepted")
}

test "a start that's null is the same as none" {
  expect parse(with_start("null")) == parse(with_hours())
}

test "a start has to be within the hours, which include from but not to" {
  (to, inside, outside) = each(
    ("06:00", "22:00 23:59 00:00 05:59", "06:00 12:00 21:59"),
    ("23:00", "22:00 22:59", "23:00 23:59 00:00 21:59"),
    ("00:00", "22:00 23:59", "00:00 21:59"),
  )
  source = with_start(`"?"`).replace("06:00", to)
  for start in inside.words() {
    expect parse(source.replace("?", start)).zones[0].start == start
  }

  for start in outside.words() {
    expect parse(source.replace("?", start)) fails FarmError.start_outside_hours("vines")
  }
}
