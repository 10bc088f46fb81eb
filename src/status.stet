// Tells the grower what the zones and alarms are doing, in the journal.
import system
import ./farm { Name }
import ./journal
import ./link { Arrival }
import ./scheduler { Alarm, Scheduler, Shortfall }
import ./zone { Zone }

table Status          | message: LogLine {
  waiting             | "waiting for its turn"
  held                | "held until its start time"
  between_windows     | "waiting for the next window"
  opening             | "opening"
  watering            | "watering"
  closing             | "closing"
  closing_for_leak    | "closing for a leak alarm"
  closing_for_silence | "closing for a silent alarm"
  stuck               | "its valve hasn't confirmed closing, so it counts as open"
  leak                | "stopped until the leak alarm clears"
  silent_alarm        | "stopped until the silent alarm says it's clear"
  silent_valve        | "resting, since its valve didn't confirm opening"
  valve_closed_itself | "resting, since its valve closed by itself"
  no_flow             | "resting, since its meter recorded no flow"
  meter_dipped        | "resting, since its meter's total went down"
  meter_went_back     | "on hold, since its meter reads less than it did"
  unheard             | "on hold until its meter and alarms report"
  stopped             | "closed"
  done                | "done"
}

fn status_of(scheduler: Scheduler, zone: Zone, now: Duration) -> Status {
  match zone.valve {
    :opening(_) => :opening
    :open(_) => :watering
    :closing(_) if zone.is_stuck() => :stuck
    :closing(_) if scheduler.has_leak(zone) => :closing_for_leak
    :closing(_) if scheduler.has_silent_alarm(zone, now) => :closing_for_silence
    :closing(_) => :closing
    :closed => reason_for_being_closed(scheduler, zone, now)
  }
}

fn reason_for_being_closed(scheduler: Scheduler, zone: Zone, now: Duration) -> Status {
  if zone.owed() == 0 { return :done }
  if scheduler.is_stopping { return :stopped }
  if scheduler.has_leak(zone) { return :leak }
  if scheduler.has_silent_alarm(zone, now) { return :silent_alarm }
  if zone.meter_state is :went_back { return :meter_went_back }
  if zone.rest is some(rest) {
    return match rest.fault {
      :silent_valve => :silent_valve
      :valve_closed_itself => :valve_closed_itself
      :no_flow => :no_flow
      :meter_went_back => :meter_dipped
    }
  }

  if scheduler.is_between_windows() { return :between_windows }
  if not (scheduler.is_ready(zone) or scheduler.is_expected(zone, now)) { return :unheard }
  if zone.plan.is_held(scheduler.starts_reached) { :held } else { :waiting }
}

// What the log has said so far.
pub type Board {
  shown: List<Status>,         // each zone's last status, by position
  warning_counts: List<Int>,   // of each zone's jumps, by position
  is_silent: Map<Name, Bool>,  // for each alarm in the farm file
}

// Every valve is closing at the start, which isn't news.
pub fn Board.new(zones: [Zone]) -> Board {
  Board {
    shown: List.filled(zones.size, Status.closing),
    warning_counts: List.filled(zones.size, 0),
    is_silent: Map.of(zones.flat_map(zone => zone.plan.alarms), alarm => (alarm, false)),
  }
}

pub fn Board.log_changes(edit self, scheduler: Scheduler, now: Duration) {
  for alarm, edit was_silent in @is_silent {
    is_silent = scheduler.is_silent(alarm, now)
    if is_silent and not was_silent {
      journal.note("alarm {system.unquoted_line(alarm)} is silent")
    }

    was_silent = is_silent
  }

  for at, zone in scheduler.zones {
    if @warning_counts[at] < zone.warning_count and jump_warning(zone) is some(warning) {
      journal.note(warning)
      @warning_counts[at] = zone.warning_count
    }

    status = status_of(scheduler, zone, now)
    if replace(edit @shown[at], status) != status { log(zone, status.message) }
  }
}

// What each alarm in the farm file last said, on any connection.
pub type LeakLog { last_word: Map<Name, Alarm> }

pub fn LeakLog.new(zones: [Zone]) -> LeakLog {
  alarms = zones.flat_map(zone => zone.plan.alarms)
  LeakLog { last_word: Map.of(alarms, alarm => (alarm, Alarm.clear)) }
}

// This goes by the reports themselves, since a leak can be over before the scheduler next acts.
pub fn LeakLog.hear(edit self, arrivals: [Arrival]) {
  for arrival in arrivals {
    :alarm(name, word) = arrival.event else continue
    edit last_word = @last_word.get(name) else continue
    if replace(edit last_word, word) == word { continue }
    match word {
      :leak => journal.note("alarm {system.unquoted_line(name)} reports a leak")
      :clear => journal.note("alarm {system.unquoted_line(name)} is clear again")
    }
  }
}

// A zone's name is one plain word, so it needs none of the quotes that the log gives other text.
fn log(zone: Zone, message: LogLine) {
  journal.note("{system.unquoted_line(zone.plan.name)}: {message} ({zone.owed()} L owed)")
}

pub fn log_shortfall(shortfall: Shortfall) {
  journal.note("{system.unquoted_line(shortfall.zone)}: starts over, {shortfall.liters} L short")
}

pub fn jump_warning(zone: Zone) -> LogLine? {
  jump = try zone.latest_warning
  name = system.unquoted_line(zone.plan.name)
  "{name}: check its meter, which jumped from {jump.from} to {jump.to}"
}
