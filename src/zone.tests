import ./farm { Liters }
import ./meter { Jump }

const timing = Timing {}

fn new_zone() -> Zone {
  Zone.new(ZonePlan { name: "vines", volume: 100, flow: 60, priority: 1, alarms: [] })
}

fn opening_zone() -> Zone {
  var zone = new_zone()
  zone.hear_closed(0, 0s, timing)
  zone.hear_meter(5000, 0s, timing)
  zone.open()
  zone
}

fn open_zone() -> Zone {
  var zone = opening_zone()
  zone.hear_opened(1, 0s, timing)
  zone
}

// Lets each of these seconds pass, and returns the commands that were sent, with their times.
fn Zone.run(edit self, from: Int, to: Int) -> List<(Int, Command)> {
  var sent = List<(Int, Command)>()
  for second in from..=to {
    @check_timeouts(1s * second, timing, is_connected: true)
    if @next_command(1s * second, timing) is some(command) { sent.push((second, command)) }
  }

  sent
}

test "a silent valve is told to close for as long as it takes, and counts as open" {
  var zone = new_zone()
  expect zone.run(0, 29) == [(0, :close(0)), (10, :close(0)), (20, :close(0))]
  expect not zone.is_stuck()
  expect zone.run(30, 999).size == 97 and zone.is_stuck() and zone.counts_as_open()
  zone.hear_closed(0, 1000s, timing)
  expect zone.wants_water() and zone.run(1000, 1100) == []
}

test "a silent valve is told to open three times, and then to close" {
  var zone = opening_zone()
  expect zone.run(0, 30) == [(0, :open(1)), (10, :open(1)), (20, :open(1)), (30, :close(1))]
  zone.hear_opened(1, 31s, timing)
  expect zone.counts_as_open() and not zone.is_watering()

  zone.hear_closed(1, 32s, timing)
  expect zone.run(32, 89) == [] and zone.rest == Rest { fault: :silent_valve, until: 90s }
  expect zone.run(90, 90) == [] and zone.wants_water()
}

test "a zone whose openings keep being interrupted rests, unless its meter shows that they work" {
  (confirms_late, liters_a_turn) = (each(true, false), each(0, 1))
  var zone = opening_zone()
  for turn in 1..=3 {
    if turn > 1 { zone.open() }
    expect zone.run(0, 0) == [(0, :open(turn))]
    zone.close(0s)
    if confirms_late { zone.hear_opened(turn, 0s, timing) }
    zone.hear_closed(turn, 0s, timing)
    zone.hear_meter(5000 + turn * liters_a_turn, 0s, timing)
    expect zone.run(0, 0) == []
  }

  expect zone.rest
    == if liters_a_turn > 0 { none } else { Rest { fault: :silent_valve, until: 1m } }
}

test "a confirmation from an earlier turn is ignored" {
  var zone = opening_zone()
  zone.hear_closed(0, 0s, timing)
  zone.hear_opened(0, 0s, timing)
  expect zone.valve is :opening(_)
}

test "a valve that was opened by someone else is closed" {
  var zone = new_zone()
  zone.hear_closed(0, 0s, timing)
  zone.hear_opened(7, 0s, timing)
  expect zone.counts_as_open() and zone.run(0, 0) == [(0, :close(7))]
}

test "a closed valve that says it's open is believed, whatever turn it gives" {
  var zone = open_zone()
  zone.close(0s)
  zone.hear_closed(1, 0s, timing)
  zone.hear_opened(each(0, 1), 0s, timing)
  expect zone.counts_as_open() and zone.run(0, 0) == [(0, :close(1))]
}

test "the valve is closed when the meter has recorded the volume" {
  var zone = open_zone()
  zone.hear_meter(5099, 1s, timing)
  expect zone.run(1, 1) == [] and zone.owed() == 1
  zone.hear_meter(5100, 2s, timing)
  expect zone.run(2, 2) == [(2, :close(1))]
  zone.hear_closed(1, 3s, timing)
  expect not zone.wants_water()
}

test "a zone is closed when its meter stops moving" {
  var zone = open_zone()
  zone.hear_meter(5010, 100s, timing)
  zone.hear_meter(5010, 200s, timing)
  zone.hear_opened(1, 200s, timing)
  expect zone.run(200, 220) == [(220, :close(1))]
  expect zone.owed() == 90 and zone.rest?.fault == :no_flow
}

test "a meter's timeout carries on in the next turn, unless its last reading moved" {
  (last_reading, closes_at) = each((5000, 1020), (5001, 1120))
  var zone = open_zone()
  zone.close(100s)
  zone.hear_closed(1, 100s, timing)
  zone.hear_meter(last_reading, 101s, timing)
  zone.open()
  zone.hear_opened(2, 1000s, timing)
  expect zone.run(1000, closes_at) == [(closes_at, :close(2))]
}

test "a zone that's interrupted just as its meter times out still rests" {
  var zone = open_zone()
  zone.close(2m)
  zone.hear_closed(1, 2m, timing)
  expect zone.run(120, 121) == [] and zone.rest == Rest { fault: :no_flow, until: 3m }
}

test "a zone is closed as soon as its meter goes back, and is owed the same" {
  var zone = each(opening_zone(), open_zone())
  zone.hear_meter(5010, 1s, timing)
  zone.hear_meter(each(5009, 3), 2s, timing)
  expect zone.run(2, 2) == [(2, :close(1))]
  expect zone.owed() == 90 and zone.rest == Rest { fault: :meter_dipped, until: 62s }
}

test "rests double with each fault in a row, and start over once water flows" {
  var zone = open_zone(), now = 0s, minutes = List<Int>()
  for fault_number in 0..9 {
    if fault_number == 8 { zone.hear_meter(5001, now, timing) }
    zone.hear_closed(zone.turn, now, timing)
    until = zone.rest?.until else panic("a valve that closes itself is rested")
    minutes.push((until - now) / 1m)
    now = until
    zone.check_timeouts(now, timing, is_connected: true)
    zone.open()
    zone.hear_opened(zone.turn, now, timing)
  }

  expect minutes == [1, 2, 4, 8, 16, 32, 64, 64, 1]
}

test "a run's first report is never a jump, and later ones are measured from the highest total" {
  (first_report, highest) = each((48001, 48001), (0, 100))
  var zone = Zone.new(new_zone().plan, 7, Readings { first: 90, latest: 100 })
  for total in [first_report, 99000] {
    expect zone.jumps.latest_warning is none
    zone.hear_meter(total, 1s, timing)
  }

  expect zone.jumps.latest_warning == Jump { from: highest, to: 99000 }
}

test "starting over ends no rest, and gives a stuck meter no more time" {
  var zone = open_zone()
  zone.close(100s)
  zone.hear_closed(1, 100s, timing)
  expect zone.start_over_if_due(Date { year: 2027, month: 3, day: 1 }, 100s, timing) == 0
  expect zone.start_over_if_due(Date { year: 2027, month: 3, day: 2 }, 999s, timing) == 100
  zone.hear_meter(5000, 1000s, timing)
  zone.open()
  zone.hear_opened(2, 1000s, timing)
  expect zone.run(1000, 1020) == [(1020, :close(2))]

  expect zone.start_over_if_due(Date { year: 2027, month: 3, day: 3 }, 1021s, timing) == 100
  expect zone.rest == Rest { fault: :no_flow, until: 1080s } and zone.counts_as_open()
}

// Where the valve stands when the report comes that finishes the zone.
type Stage = opening | open | closing | resting

// How a turn ends, and whether the zone then starts over.
type Ending = fault(Fault) | fault_after_a_liter | finished(Stage)
type Turns = List<(Ending, Bool)> where it.size <= 20

fn Zone.have_fault(edit self, fault: Fault, total: Liters, edit now: Duration) {
  if fault is not :silent_valve { @hear_opened(@turn, now, timing) }
  if fault is :valve_closed_itself { @hear_closed(@turn, now, timing) }
  if fault is :meter_dipped { @hear_meter(total - 1, now, timing) }
  while @is_watering() {
    _ = @next_command(now, timing)
    now += timing.valve_timeout
    @check_timeouts(now, timing, is_connected: true)
  }

  @hear_closed(@turn, now, timing)
}

test "a rest goes by the faults since the zone was last seen to water, or had its volume" (
  turns: Turns,
) {
  var zone = new_zone(), now = 0s, total = 5000, faults_in_a_row = 0
  var date = Date { year: 2027, month: 3, day: 1 }
  _ = zone.start_over_if_due(date, now, timing)
  for (ending, starts_over) in turns {
    zone.hear_closed(zone.turn, now, timing)
    zone.hear_meter(total, now, timing)
    zone.open()
    if ending is :fault_after_a_liter | :finished(:open | :closing) {
      zone.hear_opened(zone.turn, now, timing)
    }

    if ending is :finished(:closing) { zone.close(now) }
    if ending is :fault_after_a_liter {
      total += 1
      zone.hear_meter(total, now, timing)
      faults_in_a_row = 0
    }

    var rest: Rest? = none
    if ending is not :finished(:opening | :open | :closing) {
      fault = if ending is :fault(drawn) { drawn } else { :valve_closed_itself }
      zone.have_fault(fault, total, edit now)
      rest = Rest { fault, until: now + 1m * min(2.pow(faults_in_a_row), 64) }
      faults_in_a_row += 1
    }

    if ending is :finished(_) {
      total += zone.owed()
      zone.hear_meter(total, now, timing)
      faults_in_a_row = 0
    }

    if starts_over or zone.owed() == 0 {
      date = date.plus_days(1) else panic("it's 2027")
      _ = zone.start_over_if_due(date, now, timing)
    }

    expect zone.rest == rest
    now = rest?.until else now
    zone.check_timeouts(now, timing, is_connected: true)
  }
}
