// The loop that owns the scheduler. It feeds it events and the time, decides when to save, and
// sends its orders.
import ./hours { ClockTime, Timetable }
import ./link { Arrival }
import ./progress { Progress }
import ./scheduler { Order, Scheduler, Shortfall }
import ./state { Saver }
import ./status { Board }
import ./zone { Timing, max_attempts }

const tick = 1s  // Timeouts are checked at least this often.

// Only opening or starting over needs a save at once. Other progress can be had from the meters.
const save_interval = 30s

type Worker {
  scheduler: Scheduler,
  saver: Saver,
  board: Board,
  timetable: Timetable?,
  starts: Set<ClockTime>,  // all that the zones have
  next_save: Duration = 0s,
  saved_openings: List<Order> = [],  // These go out once what came during their save is heard.
  shortfalls: List<Shortfall> = [],  // These wait for a save, or a restart could log them again.
}
  claim every order in @saved_openings {
    @saver.failure is none and is_saved(order, @saver.progress)
  }

// Whether a run after a crash would know the turn to close, and the reading to count from.
spec fn is_saved(opening: Order, progress: Progress) -> Bool {
  progress.zones.get(opening.zone) is some(saved)
    and opening.command == :open(saved.turn)
    and not saved.is_closed
    and saved.meter is not none
}

pub data Outcome {
  unconfirmed: List<Text>,  // the zones that may still be open
  refusal: Refusal? = none,
  save_failure: LogLine? = none,
  jump_warnings: List<LogLine> = [],
}

// The file for which the worker wouldn't start, and what's wrong with it.
pub data Refusal { file: Text, problem: LogLine }

// Runs until a shutdown has ended, or with no timetable until every zone is watered.
pub fn run(scheduler: Scheduler, take saver: Saver, timetable: Timetable?) -> Outcome {
  claim if result.save_failure is none { last Saver.save returned true }

  starts = Set.of(scheduler.zones.filter_map(zone => zone.plan.start))
  board = Board.new(scheduler.zones)
  var worker = Worker { scheduler, saver, board, timetable, starts }
  worker.run_until_finished()
  _ = worker.save()
  worker.board.log_leaks(link.arrived())

  unconfirmed = unconfirmed_zones(worker.scheduler)
  if unconfirmed.is_empty() { status.log_all_closed(worker.scheduler) }

  Outcome {
    unconfirmed,
    save_failure: worker.saver.failure,
    jump_warnings: worker.scheduler.zones.filter_map(status.jump_warning),
  }
}

fn Worker.run_until_finished(edit self) {
  claim @saved_openings.is_empty()

  started = Clock.monotonic()
  var stop_by: Duration? = none
  loop {
    invariant stop_by is none or @scheduler.is_stopping

    arrivals = if @saved_openings.is_empty() { link.receive(tick) } else { link.arrived() }
    now = hear_all(edit @scheduler, edit @board, arrivals, started)
    @follow_clock(Clock.now(), now)
    if @saver.failure is not none { @scheduler.hear(:shutdown, now) }
    @carry_out(@scheduler.advance(now), now)

    if @scheduler.is_stopping and stop_by is none {
      status.log_shutdown()
      stop_by = now + shutdown_time(@scheduler.timing)
    }

    @board.log_changes(@scheduler, now)
    if @scheduler.is_finished(now) or (stop_by is some(deadline) and now >= deadline) { return }
  }
}

// The clock may have been set to any time since the last call.
fn Worker.follow_clock(edit self, moment: Moment, now: Duration) {
  timetable = @timetable else return
  period = timetable.period_at(moment)
  if @scheduler.period != period {
    previous = @scheduler.period
    status.log_leaving_period(@scheduler)
    @shortfalls.append(@scheduler.enter(period, now))
    status.log_entering_period(@scheduler, previous, timetable)
  }

  reached = timetable.starts_reached(period.date, @starts, moment)
  if reached != @scheduler.starts_reached { @scheduler.set_starts_reached(reached, now) }

  if not @scheduler.zones.all(zone => @saver.progress.has_start_of(zone)) { @next_save = now }
}

// A shutdown by itself, which saves nothing and logs only leaks. Returns the zones that may still
// be open.
pub fn shut_down(take scheduler: Scheduler) -> List<Text> {
  claim before link.send(sent) {
    every order in sent { order.command is :close(_) }
  }

  started = Clock.monotonic()
  var board = Board.new(scheduler.zones)
  scheduler.hear(:shutdown, 0s)
  loop {
    now = hear_all(edit scheduler, edit board, link.receive(tick), started)
    link.send(scheduler.advance(now))
    if scheduler.is_finished(now) or now >= shutdown_time(scheduler.timing) {
      return unconfirmed_zones(scheduler)
    }
  }
}

fn shutdown_time(timing: Timing) -> Duration { timing.valve_timeout * max_attempts }

// Tells the scheduler and the log what has arrived, and returns how long the worker has been
// running.
fn hear_all(
  edit scheduler: Scheduler,
  edit board: Board,
  arrivals: [Arrival],
  started: MonotonicTime,
) -> Duration {
  claim if (old scheduler).is_stopping { scheduler.is_stopping }

  time = Clock.monotonic()
  now = time - started
  for arrival in arrivals { scheduler.hear(arrival.event, now, age: time - arrival.at) }
  board.log_leaks(arrivals)
  now
}

spec fn has_sent_closings(orders: [Order]) -> Bool {
  any link.send(sent) returned _ {
    every order in orders { order.command is :open(_) or sent.has(order) }
  }
}

// Orders to close go out first. Those to open wait for a save, so that a run after a crash knows
// the turn to close, and the reading to count from. A save can take seconds, so they then wait for
// the next call, and are dropped if a leak, a signal, a lost connection or the window's end came in
// between, or the clock went back to before the zone's start time.
fn Worker.carry_out(edit self, orders: [Order], now: Duration) {
  proved require @saver.failure is none or @scheduler.is_stopping
  proved require every order in orders {
    order.command is :close(_) or @scheduler.still_wants(order)
  }

  // Every order to close is sent, and none waits for a save.
  claim has_sent_closings(orders)
  claim before Saver.save(_, _, _) { has_sent_closings(orders) }

  // So the scheduler's claims about the budget, leaks and stopping cover every opening that's sent.
  claim before link.send(sent) {
    every order in sent {
      if order.command is :open(_) {
        (old @scheduler).still_wants(order) and (old @saved_openings).has(order)
      }
    }
  }

  claim identical(@scheduler, old @scheduler)
  claim @saved_openings.is_empty() or last Saver.save returned true
  claim every order in @saved_openings { @scheduler.still_wants(order) }

  link.send(orders.filter(order => order.command is :close(_)))
  link.send(@saved_openings.filter(order => @scheduler.still_wants(order)))
  @saved_openings.clear()

  openings = orders.filter(order => order.command is :open(_))
  if @scheduler.is_stopping or (openings.is_empty() and now < @next_save) { return }
  @next_save = now + save_interval
  if @save() { @saved_openings = openings }
}

fn Worker.save(edit self) -> Bool {
  proved require @saved_openings.is_empty()
  claim identical(self, Worker { ..old self, saver: @saver, shortfalls: @shortfalls })

  if not @saver.save(@scheduler.zones, time_limit: @scheduler.timing.valve_timeout) { return false }
  for shortfall in @shortfalls { status.log_shortfall(shortfall) }
  @shortfalls.clear()
  true
}

// Returns the zones whose valves haven't confirmed closing.
fn unconfirmed_zones(scheduler: Scheduler) -> List<Text> {
  claim result.is_empty() == every zone in scheduler.zones { zone.valve is :closed }

  scheduler.zones.filter(zone => zone.counts_as_open()).map(zone => Text(zone.plan.name))
}
