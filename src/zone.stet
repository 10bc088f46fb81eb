// One zone: what's known of its valve and its meter, and what to ask of the valve next.
//
// Times here are how long the worker has been running, so setting the date changes nothing.
import time { Date }
import ./farm { Liters, ZonePlan }
import ./meter { JumpWatch, Readings }

pub data Timing {
  valve_timeout: Duration = 10s,
  meter_timeout: Duration = 2m,
  alarm_timeout: Duration = 60s,
  rest: Duration = 1m,
}

// Each opening of a valve is a turn, with a higher number than the last. Commands and confirmations
// name their turn, so that one which arrives late can't be taken for a later turn's.
pub const max_turn = (1 << 53) - 1  // The largest integer that any JSON reader keeps exactly.
pub type Turn = Int where 0 <= it <= max_turn
pub type Command = open(Turn) | close(Turn)

pub const max_attempts = 3
const max_rest_doublings = 6

// A command that the valve hasn't confirmed. It has no deadline while it's waiting to be sent.
pub data Pending { timeouts: Timeouts = 0, deadline: Duration? = none }
pub type Timeouts = Int where 0 <= it <= max_attempts

pub type Valve = closed | opening(Pending) | open(dry_at: Duration) | closing(Pending)
pub type Fault = silent_valve | valve_closed_itself | no_flow | meter_dipped

// What the meter has said since the valve last confirmed closing. It's due to report by a deadline.
// While it `went_back`, the zone is on hold. If it was watering, it also rests for `meter_dipped`.
pub type MeterState = awaited(deadline: Duration) | reported | went_back

// A zone that has had a fault gives up its place for a while, so that others can use the flow.
pub data Rest { fault: Fault, until: Duration }

// What's held against a zone from one turn to the next.
data Strikes {
  // One for each fault in a row.
  rest_doublings: Doublings = 0,
  // The tries to open that earlier turns used up, since the zone last watered or rested.
  tries_used: Timeouts = 0,
  // What the last turn left of the meter's timeout, unless it has since moved or the zone rested.
  meter_time_left: Duration? = none,
}

type Doublings = Int where 0 <= it <= max_rest_doublings

pub type Zone {
  pub readonly plan: ZonePlan,
  pub readonly turn: Turn,
  pub readonly readings: Readings?,
  pub readonly started_over: Date?,  // the last date for which it did
  pub readonly valve: Valve,
  pub readonly meter_state: MeterState = :awaited(0s),
  pub readonly rest: Rest? = none,
  pub readonly jumps: JumpWatch = JumpWatch.new(),
  strikes: Strikes = Strikes {},
}
  // A zone that has had its volume is never left watering.
  claim if @is_watering() { @owed() > 0 }
  // Nor is anything from before that held against it, so its next fault is the first in a row.
  claim if @owed() == 0 {
    @strikes.rest_doublings == 0 and @strikes.tries_used == 0 and @strikes.meter_time_left is none
  }
  claim if @meter_state is :reported { @readings is not none }
  // Nothing but the valve's own confirmation makes it count as closed.
  claim every method except [hear_closed] {
    if (old self).counts_as_open() { @counts_as_open() }
  }
  // A turn is never used twice, so an old confirmation can't become current again.
  claim every method { @turn >= old @turn }

  // The date never goes back, so the zone can't start over for the same one again.
  claim every method {
    if old @started_over is some(last) { @started_over is some(date) and date >= last }
  }

  // Until it starts over, nothing but the meter changes what's owed.
  claim every method except [hear_meter, start_over_if_due] { @owed() == (old self).owed() }
  // Nor does anything else end a wait for the meter.
  claim every method except [hear_meter] {
    if @meter_state is :reported { old @meter_state is :reported }
  }

pub spec fn has_distinct_names(zones: [Zone]) -> Bool {
  every a in 0..zones.size, b in 0..a { zones[a].plan.name != zones[b].plan.name }
}

// An earlier run may have left the valve open, so a zone starts by closing it.
pub fn Zone.new(
  take plan: ZonePlan,
  turn: Turn = 0,
  readings: Readings? = none,
  started_over: Date? = none,
) -> Zone {
  claim result.plan == plan and result.turn == turn and result.readings == readings
  claim result.started_over == started_over
  claim result.valve is :closing(pending) and pending.deadline is none

  Zone { plan, turn, readings, started_over, valve: :closing(Pending {}) }
}

pub fn Zone.owed(self) -> Liters { meter.owed(@plan.volume, @readings) }

pub fn Zone.counts_as_open(self) -> Bool { @valve is not :closed }

// Whether the worker wants the valve open.
pub fn Zone.is_watering(self) -> Bool { @valve is :opening(_) | :open(_) }

// Whether the valve has ignored so many commands to close that its flow may never be freed.
pub fn Zone.is_stuck(self) -> Bool {
  @valve is :closing(pending) and pending.timeouts == max_attempts
}

// Whether turns that were interrupted have used up the tries to open, or the meter's timeout.
pub spec fn Zone.is_out_of_chances(self) -> Bool {
  @strikes.tries_used == max_attempts or (@strikes.meter_time_left is some(left) and left <= 0s)
}

// Whether the zone would take a turn, as far as its own valve and meter go.
pub fn Zone.wants_water(self) -> Bool {
  @valve is :closed and @owed() > 0 and @rest is none and @turn < max_turn
}

pub fn Zone.open(edit self) {
  require @wants_water()
  claim @turn == old @turn + 1

  @turn += 1
  @valve = :opening(Pending { timeouts: @strikes.tries_used })
}

pub fn Zone.close(edit self, now: Duration) {
  if @is_watering() { @start_closing(now) }
}

// The tries to open and the meter's timeout only pause. If they began again at each turn, a zone
// that kept being interrupted could keep its flow for ever, with a silent valve or a stuck meter.
fn Zone.start_closing(edit self, now: Duration) {
  if @valve is :opening(pending) { @strikes.tries_used = pending.retry().timeouts }
  if @valve is :open(dry_at) { @strikes.meter_time_left = dry_at - now }
  @valve = :closing(Pending {})
}

// Asks again on a new connection. The tries so far still count, but the old connection may have
// been at fault, so the valve gets at least one more before it's taken for stuck.
pub fn Zone.resume_closing(edit self) {
  if @valve is :closing(pending) {
    @valve = :closing(Pending { timeouts: min(pending.timeouts, max_attempts - 1) })
  }
}

// Closes the valve and rests the zone, for twice as long at each fault in a row. Otherwise a meter
// that's stuck would let a field flood.
fn Zone.give_up(edit self, fault: Fault, now: Duration, timing: Timing) {
  proved require @owed() > 0

  @rest = Rest { fault, until: now + timing.rest * (1 << @strikes.rest_doublings) }
  @close(now)
  @strikes = Strikes { rest_doublings: min(@strikes.rest_doublings + 1, max_rest_doublings) }
}

pub fn Zone.hear_opened(edit self, turn: Turn, now: Duration, timing: Timing) {
  claim @counts_as_open() and @turn == max(old @turn, turn)

  if turn > @turn or @valve is :closed {
    // Someone opened it by hand, or a record of its turns was lost. It may only be a late report,
    // but closing it again is the safe way to find out.
    @turn = max(@turn, turn)
    @start_closing(now)
  } else if turn == @turn and @valve is :opening(_) {
    @valve = :open(now + (@strikes.meter_time_left else timing.meter_timeout))
    @strikes.tries_used = 0
  }
}

pub fn Zone.hear_closed(edit self, turn: Turn, now: Duration, timing: Timing) {
  // A late confirmation from an earlier turn frees nothing.
  claim if turn < old @turn { identical(self, old self) } else { not @counts_as_open() }
  claim @owed() == (old self).owed()

  // A valve ignores an order to open for a turn that it has already had.
  claim @turn == max(old @turn, turn)

  if turn < @turn or (turn == @turn and @valve is :closed) { return }
  if @is_watering() { @give_up(:valve_closed_itself, now, timing) }
  @turn = turn
  @valve = :closed
  @meter_state = :awaited(now + timing.valve_timeout)  // Water may have flowed since it reported.
}

// `age` is how long ago the report arrived.
pub fn Zone.hear_meter(
  edit self,
  total: Liters,
  now: Duration,
  timing: Timing,
  age: Duration = 0s,
) {
  claim @readings == meter.record(old @readings, total) and @plan == old @plan
  claim if old @readings is some(earlier) and total < earlier.latest {
    not @is_watering() and @meter_state is :went_back
  } else {
    @meter_state is :reported
  }

  @jumps.hear(@readings, total, @plan.flow, arrived_at: now - age)
  if @readings is some(earlier) and total < earlier.latest {
    // Water would go unrecorded. Without a rest, a meter that flickers would keep reopening it.
    if @is_watering() { @give_up(:meter_dipped, now, timing) }
    @meter_state = :went_back
    return
  }

  has_moved = @readings is some(earlier) and total > earlier.latest
  readings = meter.record(@readings, total)
  is_done = meter.owed(@plan.volume, readings) == 0
  if is_done { @close(now) }
  @readings = readings
  @meter_state = :reported
  if not has_moved { return }

  // Any water clears the tries and the meter's timeout. It only ends a row of faults if the valve
  // is known to be open, or the zone has had its volume.
  ends_row = is_done or @valve is :open(_)
  @strikes = Strikes { rest_doublings: if ends_row { 0 } else { @strikes.rest_doublings } }
  if @valve is :open(_) { @valve = :open(now + timing.meter_timeout) }
}

// Whether one of its days has come since the zone last started over.
pub spec fn Zone.is_due(self, date: Date) -> Bool {
  @started_over is some(last) and @plan.latest_day(date) is some(day) and last < day
}

// `date` is the latest whose window has begun. Returns the shortfall that's written off, if any.
pub fn Zone.start_over_if_due(edit self, date: Date, now: Duration, timing: Timing) -> Liters {
  require not @is_watering()
  claim if (old self).is_due(date) {
    @started_over == @plan.latest_day(date)
      and @readings is none
      and @owed() == @plan.volume
      and @meter_state == :awaited(now + timing.valve_timeout)
      and result == (old self).owed()
  } else {
    @started_over == (old @started_over else @plan.latest_day(date))
      and identical(self, Zone { ..old self, started_over: @started_over })
      and result == 0
  }

  claim @plan == old @plan and @valve == old @valve and @turn == old @turn and @rest == old @rest

  day = @plan.latest_day(date) else return 0
  last = @started_over else {
    @started_over = day
    return 0
  }

  if day <= last { return 0 }
  shortfall = @owed()
  @started_over = day
  @meter_state = :awaited(now + timing.valve_timeout)  // It keeps its place in line meanwhile.
  @readings = none
  @jumps.start_over()
  shortfall
}

fn Pending.is_overdue(self, now: Duration) -> Bool { @deadline is some(due) and now >= due }

fn Pending.retry(self) -> Pending { Pending { timeouts: min(@timeouts + 1, max_attempts) } }

pub fn Zone.check_timeouts(edit self, now: Duration, timing: Timing, is_connected: Bool) {
  if @rest is some(rest) and now >= rest.until { @rest = none }
  match @valve {
    :closed if @strikes.tries_used == max_attempts => @give_up(:silent_valve, now, timing)
    :closed => if @strikes.meter_time_left is some(left) and left <= 0s {
      @give_up(:no_flow, now, timing)
    }
    :opening(pending) => if pending.is_overdue(now) {
      retry = pending.retry()

      // The valve may have opened without saying so, so giving up means closing it.
      if retry.timeouts == max_attempts {
        @give_up(:silent_valve, now, timing)
      } else {
        @valve = :opening(retry)
      }
    }
    :open(dry_at) => if now >= dry_at { @give_up(:no_flow, now, timing) }
    :closing(pending) => if pending.is_overdue(now) {
      // A try that had no way to reach the valve says nothing about it.
      retry = if is_connected { pending.retry() } else { Pending { timeouts: pending.timeouts } }
      @valve = :closing(retry)
    }
  }
}

// Returns the command that's waiting to be sent, if any, and starts its timeout.
pub fn Zone.next_command(edit self, now: Duration, timing: Timing) -> Command? {
  claim if result is some(:open(turn)) { @is_watering() and turn == @turn }
  claim (result == :close(@turn)) == (old @valve is :closing(pending) and pending.deadline is none)

  deadline = now + timing.valve_timeout
  match @valve {
    :opening(pending) if pending.deadline is none => {
      @valve = :opening(Pending { ..pending, deadline })
      :open(@turn)
    }
    :closing(pending) if pending.deadline is none => {
      @valve = :closing(Pending { ..pending, deadline })
      :close(@turn)
    }
    else => none
  }
}
