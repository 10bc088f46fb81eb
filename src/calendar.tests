import ./farm { ZonePlan }
import ./hours { ClockTime, Hours }
import ./scheduler { Scheduler }
import ./zone { Timing, Zone }

const monday = Date { year: 2027, month: 3, day: 29 }

fn on_monday(plan: Farm) -> List<i128>? {
  timetable = Timetable.new(Hours { from: "23:50", to: "23:00", time_zone: "UTC" })
  finish_seconds(plan, timetable, monday, try timetable.window(monday))
}

// What the clock shows this far into that window, in its first hour.
fn clock_at(minute: Int) -> ClockTime {
  if minute < 10 { "23:{50 + minute}" } else { "00:{(minute - 10).zero_pad(2)}" }
}

// Runs the real scheduler on perfect devices, a second at a time, as the worker does.
fn watered_at(plan: Farm) -> List<i128> {
  var real = Scheduler.new(plan.budget, Timing {}, plan.zones.map(listed => Zone.new(listed)))
  var open_for = List.filled(plan.zones.size, 0), seconds = List.filled(plan.zones.size, i128(0))
  real.hear(:connected, 0s)
  for second in 0..60_000 {
    now = 1s * second
    for at, listed in plan.zones {
      if not real.zones[at].counts_as_open() { continue }
      if real.zones[at].is_watering() {
        open_for[at] += 1
        seconds[at] = second
        real.hear(:opened(listed.name, 1), now)
        real.hear(:meter(listed.name, listed.flow * open_for[at] / 60), now)
      }

      if not real.zones[at].is_watering() {
        real.hear(:closed(listed.name, real.zones[at].turn), now)
        real.hear(:meter(listed.name, listed.flow * open_for[at] / 60), now)
      }
    }

    if second % 60 == 0 and Wait.of(second / 60) is some(wait) {
      real.set_starts_reached(Set.of(List.filled_by(wait + 1, past => Text(clock_at(past)))), now)
    }

    if real.is_finished(now) { return seconds }
    _ = real.advance(now)
  }

  panic("the watering never finished")
}

type SmallVolume = Int where 0 <= it <= 30
type SmallFlow = Int where 1 <= it <= 6
type Rank = Int where -1 <= it <= 1
type Wait = Int where 0 <= it <= 30
type SmallZones = List<(SmallVolume, SmallFlow, Rank, Wait?)> where it.size <= 12

test "each zone finishes just when the scheduler would finish it" (drawn: SmallZones) {
  unit = each(1, 7)  // A liter takes whole seconds at flows of 1 to 6, but not at 7 times those.
  var plan = Farm { round: "r", budget: 6 * unit, zones: [] }
  for at, (volume, units, priority, wait) in drawn {
    flow = units * unit
    start = wait.map(minute => clock_at(minute))
    plan.zones.push(ZonePlan { name: "z{at}", volume, flow, priority, alarms: [], start })
  }

  expect on_monday(plan) == watered_at(plan)
  for edit listed in plan.zones { listed.start = none }
  expect on_monday(plan) == watered_at(plan)
}

test "a zone is in line for the flow that's freed at its start time, but not a minute before" {
  (wait, finishes) = each((9, 20), (10, 20), (11, 30), (25, 35))
  first = ZonePlan { name: "first", volume: 10, flow: 1, priority: 1, alarms: [] }
  second = ZonePlan { ..first, name: "second" }
  urgent = ZonePlan { ..first, name: "urgent", priority: 2, start: clock_at(wait) }
  expect on_monday(Farm { round: "r", budget: 1, zones: [first, second, urgent] })?.last()
    == i128(finishes * 60)
}

test "the largest volumes and priorities are exact" {
  most = Int.max_value()
  low = ZonePlan { name: "low", volume: most, flow: 1, priority: Int.min_value(), alarms: [] }
  high = ZonePlan { ..low, name: "high", flow: 2, priority: most }
  (whole, half) = (i128(most) * 60, i128(most) * 30)
  expect on_monday(Farm { round: "r", budget: 2, zones: [low, high] }) == [half + whole, half]
}
