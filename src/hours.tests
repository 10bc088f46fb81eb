fn timetable(from: ClockTime, to: ClockTime, time_zone: TimeZoneName) -> Timetable {
  Timetable.new(Hours { from, to, time_zone })
}

// Returns when the window starts, in UTC, and its minutes.
fn window_of(date: Str, from: Str, to: Str, time_zone: Str) -> (Text, Int)? {
  window = try timetable(from, to, time_zone).window(try Date.parse(date))
  (zone.format("%F %R", window.start), (window.end - window.start) / 1m)
}

test window_of {
  "2027-03-26", "22:00", "06:00", "Europe/Madrid"    => ("2027-03-26 21:00", 480)
  "2027-03-27", "22:00", "06:00", "Europe/Madrid"    => ("2027-03-27 21:00", 420)
  "2027-03-27", "22:00", "02:30", "Europe/Madrid"    => ("2027-03-27 21:00", 240)
  "2027-03-28", "02:30", "05:00", "Europe/Madrid"    => ("2027-03-28 01:00", 120)
  "2027-03-28", "02:10", "02:50", "Europe/Madrid"    => ("2027-03-28 01:00", 0)
  "2027-11-07", "01:30", "03:00", "America/New_York" => ("2027-11-07 05:30", 150)
  "2027-11-07", "00:00", "01:30", "America/New_York" => ("2027-11-07 04:00", 90)
  "2011-12-30", "22:00", "06:00", "Pacific/Apia"     => ("2011-12-30 10:00", 360)
  "9999-12-31", "00:00", "23:59", "UTC"              => ("9999-12-31 00:00", 1439)
  "9999-12-31", "23:59", "00:00", "UTC"              => none
}

// Each is two days before the clocks change.
table Change   | time_zone: Str        | begins: Str {
  spring       | "Europe/Madrid"       | "2027-03-26T00:00:00Z"
  autumn       | "America/New_York"    | "2027-11-05T00:00:00Z"
  half_an_hour | "Australia/Lord_Howe" | "2027-10-01T00:00:00Z"
  at_midnight  | "America/Santiago"    | "2027-09-03T00:00:00Z"
  to_yesterday | "America/St_Johns"    | "2006-10-27T00:00:00Z"
  a_whole_day  | "Pacific/Apia"        | "2011-12-28T00:00:00Z"
}

test "a window's beginning, start times and end each come when the clock first gets to them" {
  change = each(Change.all)
  from = each("00:00", "01:30", "02:00", "02:15", "23:30")
  to = each("00:30", "01:00", "02:20", "03:00")
  real = timetable(from, to, change.time_zone)
  begins = time.parse(change.begins) else panic("not a time")
  hours = Hours { from, to, time_zone: change.time_zone }
  times: List<ClockTime> = [from, "23:45", "00:00", "01:45", "02:10", "02:30"]
  starts = Set.of(times.filter(start => hours.has(start)))

  // The model just watches the clock, and remembers the furthest that it has got.
  var furthest = ""
  for step in 0..4 * 24 * 12 {
    now = begins + 5m * step
    shown = real.time_zone.format("%F %R", now)
    if shown > furthest { furthest = shown }
    today = Date.parse(furthest[..10]) else panic("not a date")
    clock = furthest[11..]
    date = if clock >= from { today } else { today.plus_days(-1) else panic("too early") }
    is_in_window = if from < to { from <= clock < to } else { clock >= from or clock < to }
    expect real.period_at(now) == Period { date, is_in_window }

    reached = real.starts_reached(date, starts, now)
    for start in starts {
      // A window's times are in order once those past midnight are put last.
      expect reached.has(start) == ((start < from, start[..]) <= (clock < from, clock))
    }
  }
}
