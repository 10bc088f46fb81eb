// Looks ahead at whether each window is long enough for its zones.
import time { Date }
import ./farm { Farm, Flow, weekday_of }
import ./hours { Timetable, Window }

// The minute at which a zone would be done. The largest volumes add up to more than an Int holds.
data Finish { minute: i128, flow: Flow }

// The minute at which the zone at this position joins the line.
data Entry { minute: Int, priority: Int, at: Size }

// Returns the zones that take water on this date, with the one that's ahead of all the others last.
fn entries(plan: Farm, timetable: Timetable, date: Date, window: Window) -> List<Entry> {
  var found = List<Entry>()
  for at, zone in reverse plan.zones {
    if zone.volume == 0 or not zone.has_day(date) { continue }
    joins = zone.start.map(start => timetable.start_time(date, start)) else window.start
    found.push(Entry { minute: (joins - window.start) / 1m, priority: zone.priority, at })
  }

  found.sort_by_int(entry => entry.priority)
  found
}

// Returns how many minutes into the window each zone would finish, in the file's order. It's 0 for
// one that takes no water on this date.
fn finish_minutes(plan: Farm, timetable: Timetable, date: Date, window: Window) -> List<i128> {
  var minutes = List.filled(plan.zones.size, i128(0))
  var behind = entries(plan, timetable, date, window), held = Heap<Entry>(), line = Heap<Entry>()
  var watering = Heap<Finish>(), now = i128(0), free_flow = Int(plan.budget)
  while not (behind.is_empty() and held.is_empty() and line.is_empty()) {
    if held.peek() is some(entry) and entry.minute <= now {
      // This comes first, so a zone is in line for the flow that's freed at its start time.
      line.push(entry, is_ahead)
      held.pop(joins_sooner)
    } else if line.is_empty() and behind.pop() is some(entry) {
      // A zone can't matter while one that's ahead of it is in line, so the heaps stay small.
      held.push(entry, joins_sooner)
    } else if line.peek()?.at is some(at) and plan.zones[at].flow <= free_flow {
      zone = plan.zones[at]
      line.pop(is_ahead)
      minutes[at] = now + zone.volume.ceil_div(zone.flow)
      free_flow -= zone.flow
      watering.push(Finish { minute: minutes[at], flow: zone.flow }, is_sooner)
    } else if held.peek() is some(entry)
        and not (watering.peek() is some(next) and next.minute < entry.minute) {
      now = entry.minute
    } else {
      next = watering.pop(is_sooner) else panic("each zone's flow is within the budget")
      now = next.minute
      free_flow += next.flow
    }
  }

  minutes
}

fn is_ahead(a: Entry, b: Entry) -> Bool {
  a.priority > b.priority or (a.priority == b.priority and a.at < b.at)
}

fn joins_sooner(a: Entry, b: Entry) -> Bool { a.minute < b.minute }

fn is_sooner(a: Finish, b: Finish) -> Bool { a.minute < b.minute }

fn describe(plan: Farm, timetable: Timetable, date: Date, window: Window) -> Text {
  has = (window.end - window.start) / 1m
  var needs = i128(0), short = ""
  for at, minute in finish_minutes(plan, timetable, date, window) {
    needs = max(needs, minute)
    if minute > has { short.add(" {plan.zones[at].name}") }
  }

  line = "{date} {weekday_of(date).name}: has {has} min, needs {needs}"
  if short.is_empty() { line } else { "{line}, short:{short}" }
}

// Returns a line for each of seven dates, or none if their windows pass the year 9999.
pub fn week(plan: Farm, timetable: Timetable, first: Date) -> List<Text>? {
  var lines = List<Text>()
  for days in 0..7 {
    date = try first.plus_days(days)
    lines.push(describe(plan, timetable, date, try timetable.window(date)))
  }

  lines
}
