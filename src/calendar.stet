// Looks ahead at whether each window is long enough for its zones.
import time { Date }
import ./farm { Farm, Flow, weekday_of }
import ./hours { Timetable, Window }

// The second at which a zone would be done. The largest volumes add up to more than an Int holds.
data Finish { second: i128, flow: Flow }

// The second at which the zone at this position joins the line.
data Entry { second: Int, priority: Int, at: Size }

// Returns the zones that take water on this date, with the one that's ahead of all the others last.
fn entries(plan: Farm, timetable: Timetable, date: Date, window: Window) -> List<Entry> {
  var found = List<Entry>()
  for at, zone in reverse plan.zones {
    if zone.volume == 0 or not zone.has_day(date) { continue }
    joins = zone.start.map(start => timetable.start_time(date, start)) else window.start
    found.push(Entry { second: (joins - window.start) / 1s, priority: zone.priority, at })
  }

  found.sort_by_int(entry => entry.priority)
  found
}

// Returns how many seconds into the window each zone would finish, in the file's order. It's 0 for
// one that takes no water on this date.
fn finish_seconds(plan: Farm, timetable: Timetable, date: Date, window: Window) -> List<i128> {
  var seconds = List.filled(plan.zones.size, i128(0))
  var behind = entries(plan, timetable, date, window), held = Heap<Entry>(), line = Heap<Entry>()
  var watering = Heap<Finish>(), now = i128(0), free_flow = Int(plan.budget)
  while not (behind.is_empty() and held.is_empty() and line.is_empty()) {
    if held.peek() is some(entry) and entry.second <= now {
      // This comes first, so a zone is in line for the flow that's freed at its start time.
      line.push(entry, is_ahead)
      held.pop(joins_sooner)
    } else if line.is_empty() and behind.pop() is some(entry) {
      // A zone can't matter while one that's ahead of it is in line, so the heaps stay small.
      held.push(entry, joins_sooner)
    } else if line.peek()?.at is some(at) and plan.zones[at].flow <= free_flow {
      zone = plan.zones[at]
      line.pop(is_ahead)
      seconds[at] = now + ceil_div(i128(zone.volume) * 60, zone.flow)
      free_flow -= zone.flow
      watering.push(Finish { second: seconds[at], flow: zone.flow }, is_sooner)
    } else if held.peek() is some(entry)
        and not (watering.peek() is some(next) and next.second < entry.second) {
      now = entry.second
    } else {
      next = watering.pop(is_sooner) else panic("each zone's flow is within the budget")
      now = next.second
      free_flow += next.flow
    }
  }

  seconds
}

fn ceil_div(amount: i128, unit: i128) -> i128 { (amount + unit - 1).floor_div(unit) }

fn is_ahead(a: Entry, b: Entry) -> Bool {
  a.priority > b.priority or (a.priority == b.priority and a.at < b.at)
}

fn joins_sooner(a: Entry, b: Entry) -> Bool { a.second < b.second }

fn is_sooner(a: Finish, b: Finish) -> Bool { a.second < b.second }

fn describe(plan: Farm, timetable: Timetable, date: Date, window: Window) -> Text {
  has = (window.end - window.start) / 1s
  var needs = i128(0), short = ""
  for at, second in finish_seconds(plan, timetable, date, window) {
    needs = max(needs, second)
    if second > has { short.add(" {plan.zones[at].name}") }
  }

  line = "{date} {weekday_of(date).name}: has {has / 60} min, needs {ceil_div(needs, 60)}"
  if short.is_empty() { line } else { "{line}, short:{short}" }
}

// Returns a line for each of seven dates, or none if their windows pass the year 9999.
pub fn week(plan: Farm, timetable: Timetable, first: Date) -> List<Text>? {
  var lines = List<Text>()
  for days in 0..7 {
    date = try first.plus_days(days)
    lines.push(describe(plan, timetable, date, try timetable.window(date)))
  }

  lines
}
