const vines = `{"name":"vines","volume":600,"flow":60,"priority":2,"alarms":["main"]}`

fn with_zones(zones: Str) -> Text { `{"round":"monday","budget":100,"zones":[` + zones + "]}" }

test "a farm file is read" {
  zone = ZonePlan { name: "vines", volume: 600, flow: 60, priority: 2, alarms: ["main"] }
  expect parse(with_zones(vines)) == Farm { round: "monday", budget: 100, zones: [zone] }
}

test "two zones can't share a name" {
  expect parse(with_zones("{vines},{vines}")) fails FarmError.repeated_zone("vines")
}

test "a zone may take the whole budget, but no more" {
  expect parse(with_zones(vines.replace(":60,", ":100,"))).zones[0].flow == 100
  expect parse(with_zones(vines.replace(":60,", ":101,"))) fails FarmError.over_budget("vines")
}

test "a value out of range, or a misspelled or missing field, is refused" {
  (right, wrong) = each(
    (":600,", ":-1,"),
    (":60,", ":0,"),
    (":60,", ":1.5,"),
    ("vines", "old vines"),
    ("main", ""),
    ("priority", "priorty"),
    (`,"alarms":["main"]`, ""),
  )
  expect parse(with_zones(vines.replace(right, wrong))) fails json.Error { .. }
}
