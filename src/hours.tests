fn timetable(from: ClockTime, to: ClockTime, time_zone: TimeZoneName) -> Timetable {
  Timetable.new(Hours { from, to, time_zone })
}

// Returns when the window starts, in UTC, and its minutes.
fn window_of(date: Str, from: Str, to: Str, time_zone: Str) -> (Text, Int)? {
  window = try timetable(from, to, time_zone).window(try Date.parse(date))
  (zone.format("%F %R", window.start), (window.end - window.start) / 1m)
}

test window_of {
  "2027-03-26", "22:00", "06:00", "Europe/Madrid"    => ("2027-03-26 21:00", 480)
  "2027-03-27", "22:00", "06:00", "Europe/Madrid"    => ("2027-03-27 21:00", 420)
  "2027-03-27", "22:00", "02:30", "Europe/Madrid"    => ("2027-03-27 21:00", 240)
  "2027-03-28", "02:30", "05:00", "Europe/Madrid"    => ("2027-03-28 01:00", 120)
  "2027-03-28", "02:10", "02:50", "Europe/Madrid"    => ("2027-03-28 01:00", 0)
  "2027-11-07", "01:30", "03:00", "America/New_York" => ("2027-11-07 05:30", 150)
  "2027-11-07", "00:00", "01:30", "America/New_York" => ("2027-11-07 04:00", 90)
  "2011-12-30", "22:00", "06:00", "Pacific/Apia"     => ("2011-12-30 10:00", 360)
  "9999-12-31", "00:00", "23:59", "UTC"              => ("9999-12-31 00:00", 1439)
  "9999-12-31", "23:59", "00:00", "UTC"              => none
}
