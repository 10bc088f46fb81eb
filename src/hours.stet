// The hours in which the farm may water, and the window that they give each date.
import time { Date, TimeOfDay }
import tzdata
import zone { LocalTime }

pub type ClockTime = Text where is_clock_time(it), "must be a time as HH:MM, from 00:00 to 23:59"

pub type TimeZoneName = Text
  where is_time_zone(it), "must be a known time zone, as Europe/Madrid is"

// As the farm file has them.
pub data Hours { from: ClockTime, to: ClockTime, time_zone: TimeZoneName }
  where from != to, "from and to can't be equal"

pub fn Hours.has(self, clock: ClockTime) -> Bool {
  if @from < @to { @from <= clock < @to } else { clock >= @from or clock < @to }
}

fn is_clock_time(text: Str) -> Bool { text.size == 5 and TimeOfDay.parse(text) is not none }

fn time_of_day(clock: ClockTime) -> TimeOfDay {
  TimeOfDay.parse(clock) else panic("a ClockTime parses")
}

fn is_time_zone(name: Str) -> Bool { tzdata.load(name) is not none }

// It includes its start but not its end, and is empty if the clocks skip all of it.
pub data Window { start: Moment, end: Moment }

// The latest date whose window has begun, and whether that window is still going on.
pub data Period { date: Date, is_in_window: Bool }

pub type Timetable { from: TimeOfDay, to: TimeOfDay, time_zone: zone.Zone }

pub fn Timetable.new(hours: Hours) -> Timetable {
  Timetable {
    from: time_of_day(hours.from),
    to: time_of_day(hours.to),
    time_zone: tzdata.load(hours.time_zone) else panic("a TimeZoneName loads"),
  }
}

// Returns none if the window would end after the year 9999.
pub fn Timetable.window(self, date: Date) -> Window? {
  Window { start: try @moment_of(date, @from), end: try @moment_of(date, @to) }
}

// When a zone's start time comes in this date's window.
pub fn Timetable.start_time(self, date: Date, start: ClockTime) -> Moment {
  @moment_of(date, time_of_day(start)) else panic("the date has a window, and the start is in it")
}

// Returns those of the start times that have come in this date's window.
pub fn Timetable.starts_reached(
  self,
  date: Date,
  starts: Set<ClockTime>,
  now: Moment,
) -> Set<Text> {
  claim every start in starts { result.has(start) == (@start_time(date, start) <= now) }

  var reached = Set<Text>()
  for start in starts {
    if @start_time(date, start) <= now { reached.add(start) }
  }

  reached
}

// A time that's earlier than `from` is on the next date.
fn Timetable.moment_of(self, window_date: Date, clock: TimeOfDay) -> Moment? {
  date = if clock < @from { try window_date.plus_days(1) } else { window_date }
  @first_reaches(LocalTime { date, time: clock })
}

pub fn Timetable.period_at(self, now: Moment) -> Period {
  // Tomorrow's window may have begun, if the clocks have just gone back over midnight.
  today = @time_zone.to_local(now).date
  var date = today.plus_days(1) else today
  loop {
    if @window(date) is some(window) and window.start <= now {
      return Period { date, is_in_window: now < window.end }
    }

    date = date.plus_days(-1) else panic("the clock is past the first day of the year 0")
  }
}

pub fn Timetable.has_empty_window(self, date: Date) -> Bool {
  @window(date) is some(window) and window.start == window.end
}

// When the time zone's clock first reaches or passes this time.
fn Timetable.first_reaches(self, local: LocalTime) -> Moment {
  match @time_zone.to_moment(local) {
    :unique(first) | :ambiguous(first, _) => first
    :skipped(before, _) => @time_zone.next_change(before) else panic("a change skipped this time")
  }
}
