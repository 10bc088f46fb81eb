import ./farm { ZonePlan }

fn plan(name: Name, flow: Flow, priority: Int, alarms: [Name] = []) -> ZonePlan {
  ZonePlan { name, volume: 100, flow, priority, alarms }
}

// Returns a scheduler with a budget of 100, which has yet to hear from any device.
fn starting(plans: [ZonePlan]) -> Scheduler {
  var scheduler = Scheduler.new(100, Timing {}, plans.map(each_plan => Zone.new(each_plan)))
  scheduler.hear(:connected, 0s)
  scheduler
}

fn all_closed(plans: [ZonePlan]) -> Scheduler {
  var scheduler = starting(plans)
  for each_plan in plans {
    scheduler.hear(:closed(each_plan.name, 0), 0s)
    scheduler.hear(:meter(each_plan.name, 0), 0s)
    for alarm in each_plan.alarms { scheduler.hear(:alarm(alarm, :clear), 0s) }
  }

  scheduler
}

// Hears the events, and returns the orders that follow, as in "open a, close b".
fn Scheduler.step(edit self, now: Duration, events: [Event] = []) -> Text {
  for event in events { @hear(event, now) }
  @advance(now)
    .map(order => match order.command {
      :open(_) => "open {order.zone}"
      :close(_) => "close {order.zone}"
    })
    .join(", ")
}

test "zones open together, by priority, up to exactly the budget" {
  var scheduler = all_closed([plan("low", 1, -1), plan("middle", 40, 2), plan("high", 60, 3)])
  expect scheduler.step(0s) == "open middle, open high"
}

test "a tie goes to the zone that's listed first" {
  var scheduler = all_closed([plan("b", 60, 1), plan("a", 60, 1)])
  expect scheduler.step(0s) == "open b"
}

test "a small zone doesn't pass a more urgent one that's waiting for room" {
  var scheduler = all_closed([plan("a", 60, 3), plan("b", 60, 2), plan("small", 10, 1)])
  expect scheduler.step(0s) == "open a"
  expect scheduler.step(1s, [:opened("a", 1), :meter("a", 100)]) == "close a"
  expect scheduler.step(2s, [:closed("a", 1)]) == "open b, open small"
}

test "flow isn't freed until the valve confirms closing this turn" {
  var scheduler = all_closed([plan("a", 60, 2), plan("b", 60, 1)])
  expect scheduler.step(0s) == "open a"
  expect scheduler.step(1s, [:meter("a", 100)]) == "close a"
  expect scheduler.step(24h, [:closed("a", 0), :closed("other", 1)]) == "close a"
  expect scheduler.step(24h, [:closed("a", 1)]) == "open b"
}

test "at the start, every valve counts as open" {
  var scheduler = starting([plan("a", 60, 1), plan("b", 60, 2)])
  expect scheduler.step(0s, [:closed("b", 0), :meter("b", 0)]) == "close a"
  expect scheduler.step(1s, [:closed("a", 0)]) == "open b"
}

test "a zone keeps its place until its meter's report is overdue" {
  var scheduler = starting([plan("high", 60, 2), plan("low", 60, 1)])
  expect scheduler.step(0s, [:closed("high", 0), :closed("low", 0), :meter("low", 0)]) == ""
  if each(true, false) {
    expect scheduler.step(9s, [:meter("high", 0)]) == "open high"
  } else {
    expect scheduler.step(10s) == "open low"
  }
}

test "a stuck valve keeps its flow, and the zones that fit beside it go on" {
  var scheduler = starting([plan("stuck", 60, 1), plan("large", 41, 3), plan("small", 40, 2)])
  reports: List<Event> = [
    :closed("large", 0),
    :meter("large", 0),
    :closed("small", 0),
    :meter("small", 0),
  ]
  expect scheduler.step(0s, reports) == "close stuck"
  expect scheduler.step(10s) == "close stuck" and scheduler.step(20s) == "close stuck"
  expect scheduler.step(30s) == "close stuck, open small"
}

test "a valve that seemed stuck gets one more try on a new connection before it's passed" {
  var scheduler = starting([plan("stuck", 60, 1), plan("large", 41, 3), plan("small", 40, 2)])
  for second in [0, 10, 20, 30] { _ = scheduler.step(1s * second) }
  expect scheduler.zones[0].is_stuck()

  _ = scheduler.step(35s, [:disconnected, :connected])
  for name in ["large", "small"] {
    expect scheduler.step(35s, [:closed(name, 0), :meter(name, 0)]) == ""
  }

  expect scheduler.step(44s) == "" and scheduler.step(45s) == "close stuck, open small"
}

test "a valve that's opened by hand is closed, along with the rest if it breaks the budget" {
  (flow, orders) = each((40, "close by-hand"), (41, "close a, close by-hand"))
  var scheduler = all_closed([plan("a", 60, 3), plan("b", 60, 2), plan("by-hand", flow, 1)])
  expect scheduler.step(0s) == "open a"
  expect scheduler.step(1s, [:opened("by-hand", 1)]) == orders
}

test "a leak closes just the zones that list its alarm, until all of theirs are clear" {
  var scheduler =
    all_closed([plan("a", 30, 1, ["main", "east"]), plan("b", 30, 1, ["east"]), plan("c", 30, 1)])
  expect scheduler.step(0s) == "open a, open b, open c"
  expect scheduler.step(1s, [:opened("c", 1), :alarm("east", :leak)]) == "close a, close b"
  expect scheduler.step(2s, [:closed("a", 1), :meter("a", 5), :closed("b", 1), :meter("b", 5)])
    == ""
  expect scheduler.step(3s, [:alarm("main", :leak), :alarm("east", :clear)]) == "open b"
  expect scheduler.step(4s, [:alarm("main", :clear)]) == "open a"
}

test "a leak that clears at once still ends the turn, and the zone keeps its place" {
  var scheduler = all_closed([plan("high", 60, 2, ["east"]), plan("low", 60, 1)])
  expect scheduler.step(1m, [:alarm("east", :clear)]) == "open high"
  expect scheduler.step(1m, [:alarm("east", :leak), :alarm("east", :clear)]) == "close high"
  expect scheduler.step(1m, [:closed("high", 1)]) == ""
  expect scheduler.step(1m, [:meter("high", 10)]) == "open high"
}

test "a month of waiting earns a zone neither water nor priority" {
  var scheduler = all_closed([
    plan("patient", 60, 1, ["west"]),
    plan("urgent", 60, 3, ["east"]),
    plan("filler", 60, 2),
  ])
  month = 24h * 30
  expect scheduler.step(0s, [:alarm("east", :leak)]) == "open filler"
  expect scheduler.step(1s, [:opened("filler", 1), :meter("patient", 30)]) == ""

  scheduler.hear(:alarm("west", :clear), month)

  // The urgent zone has only just come back, and it doesn't take the flow from one that's watering.
  expect scheduler.step(month, [:meter("filler", 99), :alarm("east", :clear)]) == ""
  expect scheduler.step(month, [:meter("filler", 100), :closed("filler", 1)]) == "open urgent"
  expect scheduler.zones.map(zone => zone.owed()) == [70, 100, 0]
}

test "a zone whose alarm has never spoken stays closed" {
  var scheduler = starting([plan("a", 60, 2, ["misspelled"]), plan("b", 60, 1)])
  expect scheduler.step(0s, [:closed("a", 0), :meter("a", 0), :closed("b", 0), :meter("b", 0)])
    == ""
  expect scheduler.step(10s) == "open b"
}

test "a silent alarm takes its zone out of the line with no rest, and a leak remains a leak" {
  var scheduler = all_closed([plan("high", 60, 2, ["east"]), plan("low", 60, 1)])
  expect scheduler.step(0s, [:alarm("west", :leak)]) == "open high"
  expect scheduler.step(1m - 1us, [:opened("high", 1)]) == "" and scheduler.step(1m) == "close high"
  expect scheduler.step(1m, [:closed("high", 1)]) == "open low" and scheduler.zones[0].rest is none
  expect scheduler.is_silent("east", 1m) and not scheduler.is_silent("west", 1m)
}

test "after an outage longer than the alarm timeout, priority still decides" {
  var scheduler = all_closed([plan("high", 60, 2, ["east"]), plan("low", 60, 1, ["west"])])
  expect scheduler.step(0s, [:disconnected]) == ""
  expect scheduler.step(1h, [:connected, :alarm("west", :clear)]) == ""
  if each(true, false) {
    expect scheduler.step(1h + 9s, [:alarm("east", :clear)]) == "open high"
  } else {
    expect scheduler.step(1h + 10s) == "open low" and scheduler.is_silent("east", 1h + 10s)
  }
}

test "after a lost connection, valves are closed and alarms are heard again" {
  var scheduler = all_closed([plan("a", 60, 2, ["east"]), plan("b", 60, 1)])
  expect scheduler.step(0s) == "open a"
  expect scheduler.step(1s, [:disconnected]) == "close a"
  expect scheduler.step(2s, [:connected]) == "close a"
  expect scheduler.step(3s, [:closed("a", 1), :meter("a", 10)]) == ""
  expect scheduler.step(4s, [:alarm("east", :clear)]) == "open a"
}

test "shutting down closes every valve, opens none, and waits for the last readings" {
  var scheduler = all_closed([plan("a", 50, 3), plan("b", 50, 2), plan("c", 50, 1)])
  expect scheduler.step(0s) == "open a, open b"
  expect scheduler.step(1s, [:opened("a", 1), :shutdown]) == "close a, close b"
  expect scheduler.step(2s, [:closed("a", 1), :meter("a", 10)]) == ""
  expect not scheduler.is_finished(24h)
  expect scheduler.step(3s, [:closed("b", 1)]) == ""
  expect not scheduler.is_finished(12s) and scheduler.is_finished(13s)
}

test "the run is finished once every zone has its volume and is closed" {
  var scheduler = all_closed([plan("a", 50, 1)])
  expect not scheduler.is_finished(24h) and scheduler.step(0s) == "open a"
  expect scheduler.step(1s, [:meter("a", 100)]) == "close a" and not scheduler.is_finished(1s)
  expect scheduler.step(2s, [:closed("a", 1), :meter("a", 101)]) == "" and scheduler.is_finished(2s)
}

test "a zone whose meter went back is on hold until the meter has caught up" {
  var scheduler = all_closed([plan("a", 60, 2)])
  expect scheduler.step(0s, [:meter("a", 30)]) == "open a"
  expect scheduler.step(1s, [:opened("a", 1), :meter("a", 0)]) == "close a"
  expect scheduler.step(2s, [:closed("a", 1), :meter("a", 1)]) == ""
  expect scheduler.step(24h, [:meter("a", 29)]) == ""
  expect scheduler.step(24h, [:meter("a", 30)]) == "open a"
}

test "a meter that flickers between two totals can't keep its valve open" {
  var scheduler = all_closed([plan("a", 60, 1)]), opened_at = List<Int>()
  scheduler.hear(:meter("a", 30), 0s)
  for second in 0..600 {
    now = 1s * second
    turn = scheduler.zones[0].turn
    if scheduler.step(now, [:meter("a", 30)]) != "open a" { continue }
    opened_at.push(second)
    expect scheduler.step(now, [:opened("a", turn + 1), :meter("a", 0)]) == "close a"
    scheduler.hear(:closed("a", turn + 1), now)
  }

  expect opened_at == [0, 60, 180, 420]
}

test "a zone that starts over keeps its place until its meter's next report is overdue" {
  var scheduler = all_closed([plan("high", 60, 2), ZonePlan { ..plan("low", 60, 1), days: [:sat] }])
  (saturday, sunday) =
    (Date { year: 2027, month: 3, day: 27 }, Date { year: 2027, month: 3, day: 28 })
  expect scheduler.enter(Period { date: saturday, is_in_window: false }, 0s) == []
  expect scheduler.step(0s) == ""
  expect scheduler.enter(Period { date: sunday, is_in_window: true }, 1h)
    == [Shortfall { zone: "high", liters: 100 }]
  expect scheduler.step(1h) == ""
  if each(true, false) {
    expect scheduler.step(1h + 9s, [:meter("high", 0)]) == "open high"
  } else {
    expect scheduler.step(1h + 10s) == "open low"
  }
}

fn at_dawn(name: Name, flow: Flow, priority: Int) -> ZonePlan {
  ZonePlan { ..plan(name, flow, priority, ["east"]), start: "04:30" }
}

const dawn: Set<Text> = Set.of(["04:30"])

test "a held zone holds up no other, and at its start time it waits for room" {
  var scheduler = all_closed([at_dawn("lettuce", 60, 3), plan("a", 60, 2), plan("b", 60, 1)])
  expect scheduler.step(0s) == "open a"
  scheduler.set_starts_reached(dawn, 1s)
  expect scheduler.step(1s) == ""
  expect scheduler.step(2s, [:meter("a", 100), :closed("a", 1)]) == "open lettuce"
}

test "at its start time, a zone only passes one that's waiting for room if it's more urgent" {
  (priority, orders) = each((1, ""), (3, "open lettuce"))
  var scheduler = all_closed([plan("a", 60, 2), plan("b", 60, 2), at_dawn("lettuce", 10, priority)])
  expect scheduler.step(0s) == "open a"
  scheduler.set_starts_reached(dawn, 1s)
  expect scheduler.step(1s) == orders
}

test "a start time opens no zone under a leak" {
  var scheduler = all_closed([at_dawn("lettuce", 60, 1)])
  scheduler.set_starts_reached(dawn, 0s)
  expect scheduler.step(0s, [:alarm("east", :leak)]) == ""
  expect scheduler.step(1s, [:alarm("east", :clear)]) == "open lettuce"
}

test "a clock that's set back closes just the zones whose start times it's now before" {
  early = ZonePlan { ..plan("early", 10, 1), start: "23:00" }
  var scheduler = all_closed([at_dawn("lettuce", 10, 1), early, plan("a", 10, 1)])
  scheduler.set_starts_reached(Set.of(["23:00", "04:30"]), 0s)
  expect scheduler.step(0s) == "open lettuce, open early, open a"
  scheduler.set_starts_reached(Set.of(["23:00"]), 1s)
  expect scheduler.step(1s) == "close lettuce" and scheduler.zones[0].rest is none
}
