// The farm file, in which the grower says what to water.
import json { Json }
import time { Date }
import ./hours { ClockTime, Hours }

// Names travel as single words in the gateway's lines.
pub type Name = Text where is_name(it), "must be ASCII letters, digits, '-', '_' or '.'"
pub type Liters = Int where it >= 0

// In liters a minute. The upper end is far beyond any pipe, and keeps a farm's total in range.
pub type Flow = Int where 1 <= it <= 1_000_000_000

pub type Weekday = mon | tue | wed | thu | fri | sat | sun
pub type Days = List<Weekday> where not it.is_empty(), "can't be empty"

pub data ZonePlan {
  name: Name,
  volume: Liters,
  flow: Flow,
  priority: Int,             // The highest goes first.
  alarms: List<Name>,        // A leak at any of these stops the zone.
  days: Days? = none,        // The zone starts over on these, or else on every day.
  start: ClockTime? = none,  // In each window, the zone is held until this time.
}

pub fn weekday_of(date: Date) -> Weekday { Weekday.all[date.weekday() - 1] }

pub fn ZonePlan.has_day(self, date: Date) -> Bool {
  days = @days else return true
  days.has(weekday_of(date))
}

// Returns the latest of the zone's days, up to and including this date.
pub fn ZonePlan.latest_day(self, date: Date) -> Date? {
  for days_back in 0..7 {
    day = try date.plus_days(-days_back)
    if @has_day(day) { return day }
  }

  none
}

pub fn ZonePlan.is_held(self, starts_reached: Set<Text>) -> Bool {
  @start is some(start) and not starts_reached.has(start)
}

pub data Farm {
  round: Text,  // A new name starts every zone's volume over.
  budget: Flow,
  hours: Hours? = none,
  zones: List<ZonePlan>,
}

pub Farm is Json

pub type FarmError =
  | repeated_zone(Name)
  | over_budget(Name)
  | days_without_hours(Name)
  | start_without_hours(Name)
  | start_outside_hours(Name)

pub FarmError is Shown {
  fn text(self) -> LogLine {
    match self {
      :repeated_zone(name) => "there are two zones named {name}"
      :over_budget(name) => "zone {name} could never open, since its flow is over the budget"
      :days_without_hours(name) => "zone {name} has days, but the farm has no hours"
      :start_without_hours(name) => "zone {name} has a start, but the farm has no hours"
      :start_outside_hours(name) => "zone {name} has a start that's outside the farm's hours"
    }
  }
}

fn is_name(text: Str) -> Bool {
  not text.is_empty() and text.bytes.all(b => b.is_letter() or b.is_digit() or b is '-' | '_' | '.')
}

pub spec fn has_distinct_names(zones: [ZonePlan]) -> Bool {
  every a in 0..zones.size, b in 0..a { zones[a].name != zones[b].name }
}

pub fn parse(source: [u8]) -> Farm {
  claim if succeeds { has_distinct_names(result.zones) }
  claim if succeeds {
    every zone in result.zones { zone.flow <= result.budget }
  }

  farm = json.decode_strict<Farm>(source)
  var names = Set<Text>()
  for zone in farm.zones {
    if not names.add(zone.name) { fail FarmError.repeated_zone(zone.name) }
    if zone.flow > farm.budget { fail FarmError.over_budget(zone.name) }
    if zone.days is not none and farm.hours is none { fail FarmError.days_without_hours(zone.name) }
    if zone.start is some(start) {
      farm_hours = farm.hours else fail FarmError.start_without_hours(zone.name)
      if not farm_hours.has(start) { fail FarmError.start_outside_hours(zone.name) }
    }
  }

  farm
}
