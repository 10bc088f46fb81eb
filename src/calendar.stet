// Looks ahead at whether each window is long enough for its zones.
import time { Date }
import ./farm { Farm, Flow, weekday_of }
import ./hours { Timetable, Window }

// The minute at which a zone would be done. The largest volumes add up to more than an Int holds.
data Finish { minute: i128, flow: Flow }

// Returns how many minutes into the window each zone would finish, in the file's order. It's 0 for
// one that takes no water on this date.
fn finish_minutes(plan: Farm, date: Date) -> List<i128> {
  var line = List.filled_by(plan.zones.size, at => at)
  line.retain(at => plan.zones[at].volume > 0 and plan.zones[at].has_day(date))
  line.sort_with((a, b) => plan.zones[a].priority > plan.zones[b].priority)

  var minutes = List.filled(plan.zones.size, i128(0))
  var watering = Heap<Finish>(), now = i128(0), free_flow = Int(plan.budget)
  for at in line {
    zone = plan.zones[at]
    while free_flow < zone.flow {
      next = watering.pop(is_sooner) else panic("each zone's flow is within the budget")
      now = next.minute
      free_flow += next.flow
    }

    minutes[at] = now + zone.volume.ceil_div(zone.flow)
    free_flow -= zone.flow
    watering.push(Finish { minute: minutes[at], flow: zone.flow }, is_sooner)
  }

  minutes
}

fn is_sooner(a: Finish, b: Finish) -> Bool { a.minute < b.minute }

fn describe(plan: Farm, date: Date, window: Window) -> Text {
  has = (window.end - window.start) / 1m
  var needs = i128(0), short = ""
  for at, minute in finish_minutes(plan, date) {
    needs = max(needs, minute)
    if minute > has { short.add(" {plan.zones[at].name}") }
  }

  line = "{date} {weekday_of(date).name}: has {has} min, needs {needs}"
  if short.is_empty() { line } else { "{line}, short:{short}" }
}

// Returns a line for each of seven dates, or none if their windows pass the year 9999.
pub fn week(plan: Farm, timetable: Timetable, first: Date) -> List<Text>? {
  var lines = List<Text>()
  for days in 0..7 {
    date = try first.plus_days(days)
    lines.push(describe(plan, date, try timetable.window(date)))
  }

  lines
}
