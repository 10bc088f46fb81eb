// Decides which zones water. It's given what the devices report and the time, and returns the
// commands to send, so it uses no ports. The terms that its claims use are in scheduler_terms.stet.
part scheduler_terms

import time { Date }
import ./farm { Flow, Liters, Name }
import ./hours { ClockTime, Period }
import ./meter
import ./zone { Command, Timing, Turn, Zone, has_distinct_names, max_turn }

pub type Event =
  | opened(Name, Turn)
  | closed(Name, Turn)
  | meter(Name, Liters)
  | alarm(Name, AlarmWord)
  | connected
  | disconnected
  | shutdown

// What an alarm says. An `alarm` is always its name.
pub type AlarmWord = leak | clear

pub data Order { zone: Name, command: Command }

pub data Shortfall { zone: Name, liters: Liters }

pub type Scheduler {
  pub readonly budget: Flow,
  pub readonly timing: Timing,
  pub readonly zones: List<Zone>,  // in the farm file's order
  pub readonly is_stopping: Bool = false,
  pub readonly connected_at: Duration? = none,
  pub readonly period: Period? = none,             // A farm without hours has none.
  pub readonly starts_reached: Set<Text> = Set(),  // the start times that have come in this period
  positions: Map<Text, Size>,
  // What each alarm last said on this connection. One that hasn't spoken can't be taken as clear.
  last_words: Map<Text, AlarmWord> = Map(),
  spoke_at: Map<Text, Duration> = Map(),  // when each alarm last spoke, on any connection
}
  // The valves that count as open are within the budget, or else all of them are being closed.
  // That's only needed for valves that this run didn't open, as when it starts.
  claim counted_flow(@zones) <= @budget or none_watering(@zones)
  // No zone waters unless each of its alarms last said that it's clear.
  claim every zone in @zones {
    if zone.is_watering() { are_clear(zone.plan.alarms, @last_words) }
  }
  claim every alarm, _ in @last_words { @spoke_at.has(alarm) }
  claim if @is_stopping or @connected_at is none { none_watering(@zones) }
  claim if @period is some(period) and not period.is_in_window { none_watering(@zones) }
  claim every zone in @zones {
    if zone.is_watering() { has_start_come(zone, @starts_reached) }
  }
  // Nor does one water without a reading to count from, or while its meter reads less than it did.
  claim every zone in @zones {
    if zone.is_watering() { zone.meter_state is :reported and zone.readings is not none }
  }
  claim every name, at in @positions { at < @zones.size and @zones[at].plan.name == name }
  // Every zone can be found by its name, so none of its reports is ignored.
  claim every at, zone in @zones { @positions.get(zone.plan.name) == at }

fn flow_in_use(zones: [Zone]) -> Int {
  claim result == counted_flow(zones)

  zones.sum(zone => if zone.counts_as_open() { Int(zone.plan.flow) } else { 0 })
}

pub fn Scheduler.new(budget: Flow, timing: Timing, take zones: List<Zone>) -> Scheduler {
  require zones.all(zone => not zone.is_watering())
  proved require has_distinct_names(zones)
  claim result.budget == budget and result.timing == timing and result.zones == old zones

  // Nothing can open until there's a connection, and the alarms have spoken.
  claim result.connected_at is none and result.last_words.is_empty() and not result.is_stopping
  claim result.period is none and result.starts_reached.is_empty()

  var positions = Map<Text, Size>()
  for at, zone in zones { positions[zone.plan.name] = at }
  Scheduler { budget, timing, zones, positions }
}

// The gateway may serve zones that aren't in the farm file, and their reports are ignored. `age` is
// how long ago the event arrived.
pub fn Scheduler.hear(edit self, event: Event, now: Duration, age: Duration = 0s) {
  claim @zones.size == (old @zones).size and @budget == old @budget and @timing == old @timing
  claim every at, was in old @zones {
    @zones[at].plan == was.plan and @zones[at].started_over == was.started_over
  }

  // Only `advance` opens zones, so its claims about priority cover every opening.
  claim every at, was in old @zones { was.is_watering() or not @zones[at].is_watering() }

  // Nor can a report put off an order that `advance` would give.
  claim starts_no_timeout(old @zones, @zones)

  claim every at, was in old @zones {
    if was.is_watering() and not @zones[at].is_watering() { is_reason_to_stop(event, was, self) }
  }

  // The claims about priority leave out a zone that rests or waits for its meter. Only a report
  // from its own valve or meter can cause that, so a leak or a lost connection doesn't.
  claim every at, was in old @zones {
    if not has_same_standing(was, @zones[at]) {
      (event is :closed(name, _) | :meter(name, _)) and name == was.plan.name
    }
  }

  // Flow is only freed by that valve's confirmation, for its latest turn.
  claim every at, was in old @zones {
    if was.counts_as_open() and not @zones[at].counts_as_open() {
      event is :closed(name, turn) and name == was.plan.name and turn >= was.turn
    }
  }

  // What a zone is owed is only changed by a report from its own meter.
  claim every at, was in old @zones {
    if @zones[at].readings != was.readings {
      event is :meter(name, total)
        and name == was.plan.name
        and @zones[at].readings == meter.record(was.readings, total)
    }
  }

  // Every report that names a zone reaches it.
  claim every at, was in old @zones {
    if event is :meter(name, total) and name == was.plan.name {
      @zones[at].readings == meter.record(was.readings, total)
    }
  }

  claim every at, was in old @zones {
    if event is :closed(name, turn) and name == was.plan.name and turn >= was.turn {
      @zones[at].valve is :closed
    }
  }

  claim every at, was in old @zones {
    if event is :opened(name, _) and name == was.plan.name { @zones[at].valve is not :closed }
  }

  claim if event is :alarm(alarm, word) { @last_words.get(alarm) == word }
  claim every alarm: Text {
    if @last_words.get(alarm) == :clear and (old @last_words).get(alarm) != :clear {
      event is :alarm(cleared, :clear) and cleared == alarm
    }
  }

  // An alarm's silence is timed from when its own last report arrived.
  claim every alarm: Text {
    has_spoken = event is :alarm(speaker, _) and speaker == alarm
    @spoke_at.get(alarm) == if has_spoken { now - age } else { (old @spoke_at).get(alarm) }
  }

  claim if event is :disconnected { @connected_at is none and @last_words.is_empty() }
  claim if event is :connected { @connected_at == now }
  claim @is_stopping == (old @is_stopping or event is :shutdown)
  claim @period == old @period and identical(@starts_reached, old @starts_reached)

  match event {
    :opened(name, turn) => if @positions.get(name) is some(at) {
      was_closed = not @zones[at].counts_as_open()
      @zones[at].hear_opened(turn, now, @timing)
      if was_closed and flow_in_use(@zones) > @budget { close_all(edit @zones, now) }
    }
    :closed(name, turn) => if @positions.get(name) is some(at) {
      @zones[at].hear_closed(turn, now, @timing)
    }
    :meter(name, total) => if @positions.get(name) is some(at) {
      @zones[at].hear_meter(total, now, @timing, age)
    }
    :alarm(alarm, word) => @hear_alarm(alarm, word, now, age)
    :connected => {
      @connected_at = now
      for edit zone in @zones { zone.resume_closing() }
    }
    :disconnected => {
      // A leak could now go unheard. The valves are closed as soon as they can be reached.
      close_all(edit @zones, now)
      @connected_at = none
      @last_words.clear()
    }
    :shutdown => {
      close_all(edit @zones, now)
      @is_stopping = true
    }
  }
}

fn Scheduler.hear_alarm(edit self, alarm: Name, word: AlarmWord, now: Duration, age: Duration) {
  @spoke_at[alarm] = now - age
  if @last_words.get(alarm) == word { return }  // Every poll repeats it.
  if word is :leak { close_under_alarm(edit @zones, alarm, now) }
  @last_words[alarm] = word
}

fn close_under_alarm(edit zones: List<Zone>, alarm: Name, now: Duration) {
  claim nothing_is_forgotten(old zones, zones) and counted_flow(zones) == counted_flow(old zones)
  claim starts_no_timeout(old zones, zones)
  claim every at, was in old zones {
    zones[at].is_watering() == (was.is_watering() and not was.plan.alarms.has(alarm))
  }

  for edit zone in zones {
    if zone.plan.alarms.has(alarm) { zone.close(now) }
  }
}

fn close_all(edit zones: List<Zone>, now: Duration) {
  claim nothing_is_forgotten(old zones, zones) and none_watering(zones)
  claim counted_flow(zones) == counted_flow(old zones)
  claim starts_no_timeout(old zones, zones)

  for edit zone in zones { zone.close(now) }
}

// Moves to another period, which may be an earlier one. No zone's turn outlasts its window. Returns
// what the zones that start over were still owed.
pub fn Scheduler.enter(edit self, period: Period, now: Duration) -> List<Shortfall> {
  claim identical(self, Scheduler {
    ..old self,
    zones: @zones,
    period,
    starts_reached: @starts_reached,
  })

  claim @starts_reached.is_empty()
  claim starts_no_timeout(old @zones, @zones) and none_watering(@zones)

  // Rests and unconfirmed valves carry across.
  claim every at, was in old @zones {
    @zones[at].plan == was.plan
      and @zones[at].rest == was.rest
      and @zones[at].counts_as_open() == was.counts_as_open()
  }

  claim every at, was in old @zones {
    if was.is_due(period.date) {
      @zones[at].readings is none and @zones[at].started_over == was.plan.latest_day(period.date)
    } else {
      @zones[at].readings == was.readings
    }
  }

  // No water is forgotten without a later date to show for it, so never twice for the same one.
  claim every at, was in old @zones {
    if @zones[at].readings != was.readings {
      was.started_over is some(last) and @zones[at].started_over is some(date) and last < date
    }
  }

  close_all(edit @zones, now)
  @period = period
  @starts_reached.clear()
  start_over_due_zones(edit @zones, period.date, now, @timing)
}

fn start_over_due_zones(
  edit zones: List<Zone>,
  date: Date,
  now: Duration,
  timing: Timing,
) -> List<Shortfall> {
  var shortfalls = List<Shortfall>()
  for edit zone in zones {
    liters = zone.start_over_if_due(date, now, timing)
    if liters > 0 { shortfalls.push(Shortfall { zone: zone.plan.name, liters }) }
  }

  shortfalls
}

// Takes all the start times that have come in this period. There are fewer than before if the clock
// has been set back.
pub fn Scheduler.set_starts_reached(edit self, starts: Set<Text>, now: Duration) {
  claim identical(self, Scheduler { ..old self, zones: @zones, starts_reached: starts })
  claim nothing_is_forgotten(old @zones, @zones) and starts_no_timeout(old @zones, @zones)

  // A zone that's watering before its start time is closed, with no rest, and no other is touched.
  claim every at, was in old @zones {
    if was.is_watering() and not has_start_come(was, starts) {
      @zones[at].valve is :closing(_) and has_same_standing(was, @zones[at])
    } else {
      @zones[at] == was
    }
  }

  for edit zone in @zones {
    if zone.plan.is_held(starts) { zone.close(now) }
  }

  @starts_reached = starts
}

pub fn Scheduler.is_between_windows(self) -> Bool {
  @period is some(period) and not period.is_in_window
}

pub fn Scheduler.has_leak(self, zone: Zone) -> Bool {
  zone.plan.alarms.any(alarm => @last_words.get(alarm) == :leak)
}

// Whether the alarm has said nothing for the alarm timeout. One that last said `leak` remains a
// leak.
pub fn Scheduler.is_silent(self, alarm: Name, now: Duration) -> Bool {
  connected_at = @connected_at else return false
  if now < (@spoke_at.get(alarm) else 0s) + @timing.alarm_timeout { return false }
  if @last_words.get(alarm) is some(last_word) { return last_word is :clear }

  // After an outage every alarm is overdue, and the order of their reports mustn't choose a zone.
  now >= connected_at + min(@timing.valve_timeout, @timing.alarm_timeout)
}

pub fn Scheduler.has_silent_alarm(self, zone: Zone, now: Duration) -> Bool {
  zone.plan.alarms.any(alarm => @is_silent(alarm, now))
}

fn Scheduler.close_under_silent_alarms(edit self, now: Duration) {
  claim identical(self, Scheduler { ..old self, zones: @zones })
  claim nothing_is_forgotten(old @zones, @zones) and starts_no_timeout(old @zones, @zones)
  claim every at, was in old @zones {
    if was.is_watering() and not is_watched(was, self, now) {
      @zones[at].valve is :closing(_) and has_same_standing(was, @zones[at])
    } else {
      @zones[at] == was
    }
  }

  for at in 0..@zones.size {
    if @zones[at].is_watering() and @has_silent_alarm(@zones[at], now) { @zones[at].close(now) }
  }
}

// Whether the zone's devices have said all that's needed to open it.
pub fn Scheduler.is_ready(self, zone: Zone) -> Bool {
  zone.meter_state is :reported and zone.plan.alarms.all(alarm => @last_words.get(alarm) == :clear)
}

// A zone keeps its place while its devices still have time to report. Otherwise the order of their
// reports would choose the next zone, and not its priority.
pub fn Scheduler.is_expected(self, zone: Zone, now: Duration) -> Bool {
  (zone.meter_state is :awaited(deadline) and now < deadline)
    or (@connected_at is some(since) and now < since + @timing.valve_timeout)
}

// The flow that would be free if every valve that still answers were closed.
fn Scheduler.reachable_flow(self) -> Int {
  claim result == @budget - stuck_flow(@zones)

  @budget - @zones.sum(zone => if zone.is_stuck() { Int(zone.plan.flow) } else { 0 })
}

fn Scheduler.is_in_line(self, zone: Zone, reachable_flow: Int, now: Duration) -> Bool {
  zone.wants_water()
    and not zone.plan.is_held(@starts_reached)
    and not @has_leak(zone)
    and not @has_silent_alarm(zone, now)
    and zone.plan.flow <= reachable_flow
    and (@is_ready(zone) or @is_expected(zone, now))
}

// Returns the position of the zone that gets the next flow to free up.
fn Scheduler.first_in_line(self, now: Duration) -> Size? {
  claim (result is none) == every zone in @zones { not @is_in_line(zone, @reachable_flow(), now) }
  claim if result is some(first) {
    first < @zones.size
      and @is_in_line(@zones[first], @reachable_flow(), now)
      and every at, zone in @zones {
        if @is_in_line(zone, @reachable_flow(), now) {
          zone.plan.priority < @zones[first].plan.priority
            or (zone.plan.priority == @zones[first].plan.priority and first <= at)
        }
      }
  }

  reachable_flow = @reachable_flow()
  var first: Size? = none
  for at, zone in @zones {
    if first is some(best) and @zones[best].plan.priority >= zone.plan.priority { continue }
    if @is_in_line(zone, reachable_flow, now) { first = at }
  }

  first
}

// Opens the first zone in line if it can. No smaller zone fills in while that one waits for room,
// since a string of them could keep it waiting all day.
fn Scheduler.open_next(edit self, now: Duration) -> Bool {
  claim every at, was in old @zones { @zones[at] == was or is_watched(was, self, now) }
  claim nothing_is_forgotten(old @zones, @zones)
  claim identical(self, Scheduler { ..old self, zones: @zones })
  claim stuck_flow(@zones) == stuck_flow(old @zones)
  claim opens_in_order(old @zones, self, now) and (result or leaves_no_flow_idle(self, now))
  claim every at, was in old @zones {
    if @zones[at] != was {
      result and (old self).first_in_line(now) == at and @zones[at].is_watering()
    }
  }

  // Flow isn't left idle when the first in line could use it.
  claim if (old self).first_in_line(now) is some(at)
      and not @is_stopping
      and not @is_between_windows()
      and @connected_at is not none {
    spec first = (old @zones)[at]
    if @is_ready(first) and counted_flow(old @zones) + first.plan.flow <= @budget {
      result and @zones[at].is_watering()
    }
  }

  if @is_stopping or @connected_at is none or @is_between_windows() { return false }
  at = @first_in_line(now) else return false
  if not @is_ready(@zones[at]) { return false }
  if flow_in_use(@zones) + @zones[at].plan.flow > @budget { return false }
  @zones[at].open()
  true
}

fn Scheduler.open_zones(edit self, now: Duration) {
  claim every at, was in old @zones { @zones[at] == was or is_watched(was, self, now) }
  claim nothing_is_forgotten(old @zones, @zones)
  claim identical(self, Scheduler { ..old self, zones: @zones })
  claim opens_in_order(old @zones, self, now) and leaves_no_flow_idle(self, now)
  claim every at, was in old @zones { was.valve is :closed or @zones[at] == was }
  claim starts_no_timeout(old @zones, @zones)

  while @open_next(now) {}
}

// Acts on all that has been heard, and on the timeouts that have passed. Returns what to send.
pub fn Scheduler.advance(edit self, now: Duration) -> List<Order> {
  // Time alone frees no flow, and changes no zone's debt.
  claim nothing_is_forgotten(old @zones, @zones)
  claim identical(self, Scheduler { ..old self, zones: @zones })
  claim opens_in_order(old @zones, self, now)
  claim leaves_no_flow_idle(self, now)

  // No zone is kept watering, or opened, under an alarm that has been silent for the timeout.
  claim every zone in @zones {
    if zone.is_watering() { is_watched(zone, self, now) }
  }

  // A zone is only stopped here by that or its own timeout, and never for a more urgent one.
  claim every at, was in old @zones {
    if was.is_watering() and is_watched(was, self, now) and not has_timed_out(was, now) {
      @zones[at].is_watering()
    }
  }

  // A rest only begins here for the zone's own silent valve or meter, and it ends on time.
  claim every at, was in old @zones {
    has_timed_out(was, now)
      or was.is_out_of_chances()
      or @zones[at].rest
        == if was.rest is some(rest) and now < rest.until { was.rest } else { none }
  }

  // So the type's claims about the budget, leaks, the clock and stopping cover every order to open.
  claim every order in result {
    if order.command is :open(turn) {
      any zone in @zones {
        zone.plan.name == order.zone and zone.turn == turn and zone.is_watering()
      }
    }
  }

  // A zone under a leak or a silent alarm, outside a window, before its start time or in a
  // shutdown, is told to close, or was less than a timeout ago.
  claim every at, zone in @zones {
    is_safe = are_clear(zone.plan.alarms, @last_words) and is_watched(zone, self, now)
    is_outside = @period is some(period) and not period.is_in_window
    is_early = not has_start_come(zone, @starts_reached)
    if zone.valve is not :closed and (@is_stopping or is_outside or is_early or not is_safe) {
      zone.valve is :closing(_)
        and (is_ordered(zone, :close(zone.turn), result)
          or is_still_awaited((old @zones)[at], zone, now))
    }
  }

  // A valve is sent each command at once, and again whenever it has been silent for the timeout.
  claim every at, zone in @zones {
    is_asked(zone, result, now + @timing.valve_timeout)
      or is_still_awaited((old @zones)[at], zone, now)
  }

  @close_under_silent_alarms(now)
  for edit zone in @zones { zone.check_timeouts(now, @timing, @connected_at is not none) }
  prove every at, zone in @zones {
    reply_due(zone) is none or is_still_awaited((old @zones)[at], zone, now)
  }

  prove every at, zone in @zones {
    if zone.is_watering() { (old @zones)[at].is_watering() }
  }

  prove every at, was in old @zones {
    has_timed_out(was, now) or not is_watched(was, self, now) or has_same_valve(was, @zones[at])
  }

  @open_zones(now)
  collect_orders(edit @zones, now, @timing)
}

fn collect_orders(edit zones: List<Zone>, now: Duration, timing: Timing) -> List<Order> {
  claim nothing_is_forgotten(old zones, zones)
  claim counted_flow(zones) == counted_flow(old zones)
    and stuck_flow(zones) == stuck_flow(old zones)
  claim every at, was in old zones {
    zones[at].is_watering() == was.is_watering()
      and (was.counts_as_open() == zones[at].counts_as_open())
      and (was.counts_as_open() or zones[at] == was)
  }

  claim every order in result {
    if order.command is :open(turn) {
      any zone in zones {
        zone.plan.name == order.zone and zone.turn == turn and zone.is_watering()
      }
    }
  }

  claim every at, was in old zones {
    if reply_due(was) is none {
      is_asked(zones[at], result, now + timing.valve_timeout)
    } else {
      has_same_valve(was, zones[at])
    }
  }

  var orders = List<Order>()
  for edit zone in zones {
    if zone.next_command(now, timing) is some(command) {
      orders.push(Order { zone: zone.plan.name, command })
    }
  }

  orders
}

// Whether this is an order to open, and nothing that has been heard since has overtaken it.
pub fn Scheduler.still_wants(self, order: Order) -> Bool {
  claim result == any zone in @zones {
    zone.plan.name == order.zone and zone.is_watering() and order.command == :open(zone.turn)
  }

  at = @positions.get(order.zone) else return false
  @zones[at].is_watering() and order.command == :open(@zones[at].turn)
}

// Whether the run is over. Each meter has until its deadline to give a last report.
pub fn Scheduler.is_finished(self, now: Duration) -> Bool {
  claim if result {
    every zone in @zones { zone.valve is :closed and (@is_stopping or zone.owed() == 0) }
  }

  // A farm with hours runs until it's shut down.
  spec runs_on = @period is not none and not @is_stopping
  claim if runs_on { not result }
  claim result or runs_on or any zone in @zones {
    zone.valve is not :closed
      or (zone.owed() > 0 and not @is_stopping)
      or (zone.meter_state is :awaited(deadline) and now < deadline)
  }

  if @period is not none and not @is_stopping { return false }
  @zones.all(zone => {
    is_measured = not (zone.meter_state is :awaited(deadline) and now < deadline)
    not zone.counts_as_open() and is_measured and (@is_stopping or zone.owed() == 0)
  })
}
