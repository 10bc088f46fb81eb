// The terms that the scheduler's claims use. None of this runs, and it's kept apart from the code
// that it checks, so that one slip can't change both.
part of scheduler

// The budget

spec fn counted_flow(zones: [Zone]) -> Int {
  zones.sum(zone => if zone.valve is :closed { 0 } else { Int(zone.plan.flow) })
}

spec fn stuck_flow(zones: [Zone]) -> Int {
  zones.sum(zone => if zone.is_stuck() { Int(zone.plan.flow) } else { 0 })
}

spec fn none_watering(zones: [Zone]) -> Bool {
  every zone in zones { not zone.is_watering() }
}

// What a zone needs before it may water

spec fn are_clear(alarms: [Name], last_words: Map<Text, AlarmWord>) -> Bool {
  every alarm in alarms { last_words.get(alarm) == :clear }
}

// Whether each of the zone's alarms has spoken within the alarm timeout.
spec fn is_watched(zone: Zone, scheduler: Scheduler, now: Duration) -> Bool {
  every alarm in zone.plan.alarms {
    scheduler.spoke_at.get(alarm) is some(time) and now < time + scheduler.timing.alarm_timeout
  }
}

spec fn has_start_come(zone: Zone, starts_reached: Set<Text>) -> Bool {
  start = zone.plan.start else return true
  starts_reached.has(start)
}

spec fn has_reported(zone: Zone, scheduler: Scheduler) -> Bool {
  zone.meter_state is :reported and are_clear(zone.plan.alarms, scheduler.last_words)
}

// The line for flow

// Whether the alarm's timeout is still running, or a new connection is waiting to hear from it.
spec fn has_time_to_speak(alarm: Name, scheduler: Scheduler, now: Duration) -> Bool {
  since = scheduler.connected_at else return true
  timing = scheduler.timing
  now < (scheduler.spoke_at.get(alarm) else 0s) + timing.alarm_timeout
    or (not scheduler.last_words.has(alarm)
      and now < since + timing.valve_timeout
      and now < since + timing.alarm_timeout)
}

// Whether the zone is in the line for flow, by the rules in NOTES.md.
spec fn has_a_place(zone: Zone, scheduler: Scheduler, now: Duration) -> Bool {
  has_time_to_report = (zone.meter_state is :awaited(deadline) and now < deadline)
    or (scheduler.connected_at is some(since) and now < since + scheduler.timing.valve_timeout)

  zone.valve is :closed
    and zone.owed() > 0
    and zone.rest is none
    and zone.turn < max_turn
    and has_start_come(zone, scheduler.starts_reached)
    and zone.plan.flow + stuck_flow(scheduler.zones) <= scheduler.budget
    and (has_reported(zone, scheduler) or has_time_to_report)
    and every alarm in zone.plan.alarms { scheduler.last_words.get(alarm) != :leak }
    and every alarm in zone.plan.alarms { has_time_to_speak(alarm, scheduler, now) }
}

// Whether no zone in the line has a higher priority than this one, or the same and is listed first.
spec fn nobody_is_ahead(at: Int, scheduler: Scheduler, now: Duration) -> Bool {
  0 <= at < scheduler.zones.size and every other_at, other in scheduler.zones {
    if has_a_place(other, scheduler, now) {
      priority = scheduler.zones[at].plan.priority
      other.plan.priority < priority or (other.plan.priority == priority and other_at >= at)
    }
  }
}

// Whether each zone that was opened had reported, and was ahead of all those that are still in
// line.
spec fn opens_in_order(was: [Zone], scheduler: Scheduler, now: Duration) -> Bool {
  scheduler.zones.size == was.size and every at, zone in scheduler.zones {
    if zone.is_watering() and not was[at].is_watering() {
      has_reported(zone, scheduler) and nobody_is_ahead(at, scheduler, now)
    }
  }
}

// Whether the first zone in line has a reason to wait.
spec fn leaves_no_flow_idle(scheduler: Scheduler, now: Duration) -> Bool {
  is_halted = scheduler.is_stopping
    or scheduler.connected_at is none
    or (scheduler.period is some(period) and not period.is_in_window)

  is_halted or every at, zone in scheduler.zones {
    if has_a_place(zone, scheduler, now) and nobody_is_ahead(at, scheduler, now) {
      not has_reported(zone, scheduler)
        or counted_flow(scheduler.zones) + zone.plan.flow > scheduler.budget
    }
  }
}

// What a step may change

// Whether each zone is owed the same as it was, and none has stopped counting as open.
spec fn nothing_is_forgotten(was: [Zone], zones: [Zone]) -> Bool {
  zones.size == was.size and every at in 0..zones.size {
    zones[at].plan == was[at].plan
      and zones[at].readings == was[at].readings
      and zones[at].started_over == was[at].started_over
      and (zones[at].counts_as_open() or not was[at].counts_as_open())
  }
}

spec fn has_same_valve(was: Zone, zone: Zone) -> Bool {
  zone.valve == was.valve and zone.turn == was.turn
}

spec fn has_same_standing(was: Zone, zone: Zone) -> Bool {
  zone.rest == was.rest and zone.meter_state == was.meter_state
}

// Whether the event is one that ends a zone's turn. `scheduler` has already heard it.
spec fn is_reason_to_stop(event: Event, zone: Zone, scheduler: Scheduler) -> Bool {
  match event {
    :opened(name, turn) => (name == zone.plan.name and turn > zone.turn)
      or counted_flow(scheduler.zones) > scheduler.budget
    :closed(name, turn) => name == zone.plan.name and turn >= zone.turn
    :meter(name, total) => name == zone.plan.name
      and zone.readings is some(readings)
      and (total < readings.latest or total - readings.first >= zone.plan.volume)
    :alarm(alarm, word) => word is :leak and zone.plan.alarms.has(alarm)
    :connected => false
    :disconnected | :shutdown => true
  }
}

// Orders and their timeouts

// When the valve is due to confirm the command that it was last sent, if one is unconfirmed.
spec fn reply_due(zone: Zone) -> Duration? {
  match zone.valve {
    :opening(pending) | :closing(pending) => pending.deadline
    :open(_) | :closed => none
  }
}

spec fn has_timed_out(zone: Zone, now: Duration) -> Bool {
  (zone.valve is :open(dry_at) and now >= dry_at) or (reply_due(zone) is some(due) and now >= due)
}

// Whether no valve has been taken for asked, without an order to go with that.
spec fn starts_no_timeout(was: [Zone], zones: [Zone]) -> Bool {
  zones.size == was.size
    and every at, zone in zones { reply_due(zone) is none or has_same_valve(was[at], zone) }
}

spec fn is_ordered(zone: Zone, command: Command, orders: [Order]) -> Bool {
  any order in orders { order.zone == zone.plan.name and order.command == command }
}

// Whether the valve still has time to confirm a command that it was sent earlier.
spec fn is_still_awaited(was: Zone, zone: Zone, now: Duration) -> Bool {
  has_same_valve(was, zone) and reply_due(zone) is some(due) and now < due
}

// Whether a valve that has a command to confirm is sent it now, and has until `due` to do so.
spec fn is_asked(zone: Zone, orders: [Order], due: Duration) -> Bool {
  match zone.valve {
    :opening(_) => is_ordered(zone, :open(zone.turn), orders) and reply_due(zone) == due
    :closing(_) => is_ordered(zone, :close(zone.turn), orders) and reply_due(zone) == due
    :open(_) | :closed => true
  }
}
