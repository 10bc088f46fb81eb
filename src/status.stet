// Tells the grower what the zones, alarms and windows are doing, in the journal.
import system
import time { Date }
import ./farm { Name }
import ./hours { Period, Timetable }
import ./journal
import ./link { Arrival }
import ./scheduler { AlarmWord, Scheduler, Shortfall }
import ./zone { Zone }

table Status          | message: LogLine {
  waiting             | "waiting for its turn"
  held                | "held until its start time"
  between_windows     | "waiting for the next window"
  opening             | "opening"
  watering            | "watering"
  closing             | "closing"
  closing_for_leak    | "closing for a leak alarm"
  closing_for_silence | "closing for a silent alarm"
  stuck               | "its valve hasn't confirmed closing, so it counts as open"
  leak                | "stopped until the leak alarm clears"
  silent_alarm        | "stopped until the silent alarm says it's clear"
  silent_valve        | "resting, since its valve didn't confirm opening"
  valve_closed_itself | "resting, since its valve closed by itself"
  no_flow             | "resting, since its meter recorded no flow"
  meter_dipped        | "resting, since its meter's total went down"
  meter_went_back     | "on hold, since its meter reads less than it did"
  unheard             | "on hold until its meter and alarms report"
  stopped             | "closed"
  done                | "done"
}

fn status_of(scheduler: Scheduler, zone: Zone, now: Duration) -> Status {
  match zone.valve {
    :opening(_) => :opening
    :open(_) => :watering
    :closing(_) if zone.is_stuck() => :stuck
    :closing(_) if scheduler.has_leak(zone) => :closing_for_leak
    :closing(_) if scheduler.has_silent_alarm(zone, now) => :closing_for_silence
    :closing(_) => :closing
    :closed => reason_for_being_closed(scheduler, zone, now)
  }
}

fn reason_for_being_closed(scheduler: Scheduler, zone: Zone, now: Duration) -> Status {
  if zone.owed() == 0 { return :done }
  if scheduler.is_stopping { return :stopped }
  if scheduler.has_leak(zone) { return :leak }
  if scheduler.has_silent_alarm(zone, now) { return :silent_alarm }
  if zone.meter_state is :went_back { return :meter_went_back }
  if zone.rest is some(rest) {
    return match rest.fault {
      :silent_valve => :silent_valve
      :valve_closed_itself => :valve_closed_itself
      :no_flow => :no_flow
      :meter_dipped => :meter_dipped
    }
  }

  if scheduler.is_between_windows() { return :between_windows }
  if not (scheduler.is_ready(zone) or scheduler.is_expected(zone, now)) { return :unheard }
  if zone.plan.is_held(scheduler.starts_reached) { :held } else { :waiting }
}

// What the log has said so far.
pub type Board {
  zones: List<ShownZone>,         // in the farm file's order
  alarms: Map<Name, ShownAlarm>,  // just those in the farm file
}

// Every valve is closing at the start, which isn't news.
data ShownZone { status: Status = :closing, warning_count: Size = 0 }

// Its last word may have come on an earlier connection.
data ShownAlarm { last_word: AlarmWord = :clear, is_silent: Bool = false }

pub fn Board.new(zones: [Zone]) -> Board {
  Board {
    zones: List.filled(zones.size, ShownZone {}),
    alarms: Map.of(zones.flat_map(zone => zone.plan.alarms), alarm => (alarm, ShownAlarm {})),
  }
}

// This goes by the reports themselves, since a leak can be over before the scheduler next acts.
pub fn Board.log_leaks(edit self, arrivals: [Arrival]) {
  for arrival in arrivals {
    :alarm(alarm, word) = arrival.event else continue
    edit shown = @alarms.get(alarm) else continue
    if replace(edit shown.last_word, word) == word { continue }
    match word {
      :leak => journal.note("alarm {system.unquoted_line(alarm)} reports a leak")
      :clear => journal.note("alarm {system.unquoted_line(alarm)} is clear again")
    }
  }
}

pub fn Board.log_changes(edit self, scheduler: Scheduler, now: Duration) {
  for alarm, edit shown in @alarms {
    is_silent = scheduler.is_silent(alarm, now)
    if is_silent and not shown.is_silent {
      journal.note("alarm {system.unquoted_line(alarm)} is silent")
    }

    shown.is_silent = is_silent
  }

  for at, zone in scheduler.zones {
    edit shown = @zones[at]
    if shown.warning_count < zone.jumps.warning_count and jump_warning(zone) is some(warning) {
      journal.note(warning)
      shown.warning_count = zone.jumps.warning_count
    }

    status = status_of(scheduler, zone, now)
    if replace(edit shown.status, status) != status { log(zone, status.message) }
  }
}

// A zone's name is one plain word, so it needs none of the quotes that the log gives other text.
fn log(zone: Zone, message: LogLine) {
  journal.note("{system.unquoted_line(zone.plan.name)}: {message} ({zone.owed()} L owed)")
}

pub fn log_shortfall(shortfall: Shortfall) {
  journal.note("{system.unquoted_line(shortfall.zone)}: starts over, {shortfall.liters} L short")
}

pub fn jump_warning(zone: Zone) -> LogLine? {
  jump = try zone.jumps.latest_warning
  name = system.unquoted_line(zone.plan.name)
  "{name}: check its meter, which jumped from {jump.from} to {jump.to}"
}

// The scheduler is about to leave its period, so no zone has started over for the next yet.
pub fn log_leaving_period(scheduler: Scheduler) {
  if scheduler.period is some(period) and period.is_in_window {
    log_window_end(period.date, scheduler)
  }
}

// The scheduler has just entered its period. `previous` is none at the start of a run.
pub fn log_entering_period(scheduler: Scheduler, previous: Period?, timetable: Timetable) {
  period = scheduler.period else panic("the scheduler has entered a period")

  // The clock is never in a window that summer time skips, so it begins and ends as it's passed.
  // One that was passed before the run began isn't news.
  has_passed_empty_window = previous is not none and timetable.has_empty_window(period.date)
  if period.is_in_window or has_passed_empty_window { journal.note("window {period.date} began") }
  if has_passed_empty_window { log_window_end(period.date, scheduler) }
}

fn log_window_end(date: Date, scheduler: Scheduler) {
  journal.note("window {date} ended; zones still owed water: {count_unfinished(scheduler)}")
}

pub fn log_shutdown() { journal.note("shutting down") }

pub fn log_all_closed(scheduler: Scheduler) {
  journal.note("every valve is closed; zones still owed water: {count_unfinished(scheduler)}")
}

fn count_unfinished(scheduler: Scheduler) -> Int { scheduler.zones.count(zone => zone.owed() > 0) }
