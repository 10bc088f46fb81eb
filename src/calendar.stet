// Looks ahead at whether each window is long enough for its zones.
import time { Date }
import ./farm { Farm, Flow, weekday_of }
import ./hours { Timetable, Window }

// The second at which a zone would be done. The largest volumes add up to more than an Int holds.
data Finish { second: i128, flow: Flow }

// The second at which the zone at this position joins the line.
data Entry { second: Int, priority: Int, at: Size }

// The zones that have yet to open. Each is in just one of these, and only moves down them.
type Line {
  // Each of these is behind all of the others, and the next is last. A zone can't matter while one
  // that's ahead of it is waiting, so it's left here, which keeps the heaps small.
  unexamined: List<Entry>,
  before_start: Heap<Entry> = Heap(),      // by `joins_sooner`
  waiting_for_flow: Heap<Entry> = Heap(),  // by `is_ahead`
}

// Lines up the zones that take water on this date.
fn Line.new(plan: Farm, timetable: Timetable, date: Date, window: Window) -> Line {
  // A tie goes to the zone that's listed first, so that has to end up later in the list. It's added
  // later, and the sort keeps the order of equals.
  var entries = List<Entry>()
  for at, zone in reverse plan.zones {
    if zone.volume == 0 or not zone.has_day(date) { continue }
    joins = zone.start.map(start => timetable.start_time(date, start)) else window.start
    entries.push(Entry { second: (joins - window.start) / 1s, priority: zone.priority, at })
  }

  entries.sort_by_int(entry => entry.priority)
  Line { unexamined: entries }
}

// Returns the position of the zone that's first in line at this second, if any is.
fn Line.first_at(edit self, now: i128) -> Size? {
  while @before_start.peek() is some(entry) and entry.second <= now {
    @waiting_for_flow.push(entry, is_ahead)
    @before_start.pop(joins_sooner)
  }

  while @waiting_for_flow.is_empty() and @unexamined.pop() is some(entry) {
    if entry.second <= now {
      @waiting_for_flow.push(entry, is_ahead)
    } else {
      @before_start.push(entry, joins_sooner)
    }
  }

  @waiting_for_flow.peek()?.at
}

fn Line.remove_first(edit self) { @waiting_for_flow.pop(is_ahead) }

// The next second at which a start time could change who's first.
fn Line.next_start(self) -> Int? { @before_start.peek()?.second }

fn Line.is_empty(self) -> Bool {
  @unexamined.is_empty() and @before_start.is_empty() and @waiting_for_flow.is_empty()
}

// Returns how many seconds into the window each zone would finish, in the file's order. It's 0 for
// one that takes no water on this date.
fn finish_seconds(plan: Farm, timetable: Timetable, date: Date, window: Window) -> List<i128> {
  var seconds = List.filled(plan.zones.size, i128(0))
  var line = Line.new(plan, timetable, date, window)
  var watering = Heap<Finish>(), now = i128(0), free_flow = Int(plan.budget)
  loop {
    // Zones open for as long as the first in line fits.
    while line.first_at(now) is some(at) and plan.zones[at].flow <= free_flow {
      zone = plan.zones[at]
      line.remove_first()
      seconds[at] = now + ceil_div(i128(zone.volume) * 60, zone.flow)
      free_flow -= zone.flow
      watering.push(Finish { second: seconds[at], flow: zone.flow }, is_sooner)
    }

    if line.is_empty() { return seconds }

    // Then time passes, until a start time comes or a zone finishes.
    if line.next_start() is some(start)
        and not (watering.peek() is some(next) and next.second < start) {
      now = start
    } else {
      next = watering.pop(is_sooner) else panic("each zone's flow is within the budget")
      now = next.second
      free_flow += next.flow
    }
  }
}

fn ceil_div(amount: i128, unit: i128) -> i128 { (amount + unit - 1).floor_div(unit) }

fn is_ahead(a: Entry, b: Entry) -> Bool {
  a.priority > b.priority or (a.priority == b.priority and a.at < b.at)
}

fn joins_sooner(a: Entry, b: Entry) -> Bool { a.second < b.second }

fn is_sooner(a: Finish, b: Finish) -> Bool { a.second < b.second }

fn describe(plan: Farm, timetable: Timetable, date: Date, window: Window) -> Text {
  has = (window.end - window.start) / 1s
  var needs = i128(0), short = ""
  for at, second in finish_seconds(plan, timetable, date, window) {
    needs = max(needs, second)
    if second > has { short.add(" {plan.zones[at].name}") }
  }

  line = "{date} {weekday_of(date).name}: has {has / 60} min, needs {ceil_div(needs, 60)}"
  if short.is_empty() { line } else { "{line}, short:{short}" }
}

// Returns a line for each of seven dates, or none if their windows pass the year 9999.
pub fn week(plan: Farm, timetable: Timetable, first: Date) -> List<Text>? {
  var lines = List<Text>()
  for days in 0..7 {
    date = try first.plus_days(days)
    lines.push(describe(plan, timetable, date, try timetable.window(date)))
  }

  lines
}
