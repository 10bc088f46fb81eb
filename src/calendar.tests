import ./farm { ZonePlan }
import ./scheduler { Scheduler }
import ./zone { Timing, Zone }

const monday = Date { year: 2027, month: 3, day: 29 }

// Runs the real scheduler on perfect devices, a minute at a time.
fn watered_at(plan: Farm) -> List<i128> {
  var real = Scheduler.new(plan.budget, Timing {}, plan.zones.map(listed => Zone.new(listed)))
  var totals = List.filled(plan.zones.size, 0), minutes = List.filled(plan.zones.size, i128(0))
  real.hear(:connected, 0s)
  for minute in 0..1000 {
    now = 1m * minute
    for at, listed in plan.zones {
      if real.zones[at].is_watering() {
        totals[at] += listed.flow
        minutes[at] = minute
        real.hear(:opened(listed.name, 1), now)
        real.hear(:meter(listed.name, totals[at]), now)
      }

      if not real.zones[at].is_watering() {
        real.hear(:closed(listed.name, real.zones[at].turn), now)
        real.hear(:meter(listed.name, totals[at]), now)
      }
    }

    if real.is_finished(now) { return minutes }
    _ = real.advance(now)
  }

  panic("the watering never finished")
}

type SmallVolume = Int where 0 <= it <= 30
type SmallFlow = Int where 1 <= it <= 6
type Rank = Int where -1 <= it <= 1
type SmallZones = List<(SmallVolume, SmallFlow, Rank)> where it.size <= 12

test "each zone finishes just when the scheduler would finish it" (drawn: SmallZones) {
  var plan = Farm { round: "r", budget: 6, zones: [] }
  for at, (volume, flow, priority) in drawn {
    plan.zones.push(ZonePlan { name: "z{at}", volume, flow, priority, alarms: [] })
  }

  expect finish_minutes(plan, monday) == watered_at(plan)
}

test "the largest volumes and priorities are exact" {
  most = Int.max_value()
  low = ZonePlan { name: "low", volume: most, flow: 1, priority: Int.min_value(), alarms: [] }
  high = ZonePlan { ..low, name: "high", flow: 2, priority: most }
  half = i128(most / 2 + 1)
  expect finish_minutes(Farm { round: "r", budget: 2, zones: [low, high] }, monday)
    == [half + most, half]
}
