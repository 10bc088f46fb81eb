// The loop that owns the scheduler. It feeds it events and the time, saves its progress and sends
// its orders.
import cores
import tasks
import ./link
import ./progress { Progress }
import ./scheduler { Order, Scheduler }
import ./status
import ./zone

const tick = 1s  // Timeouts are checked at least this often.

// Only an opening needs a save first. Other progress can be had again from the meters.
const save_interval = 30s

type Worker {
  scheduler: Scheduler,
  progress: Progress,
  file: Path,
  next_save: Duration = 0s,
  has_failed_to_save: Bool = false,
}

// Runs until every zone is watered or a shutdown has ended, and returns the exit code.
pub fn run(scheduler: Scheduler, progress: Progress, file: Path) -> u8 {
  var worker = Worker { scheduler, progress, file }
  worker.run_until_finished()
  _ = worker.save()
  are_all_closed = conclude(worker.scheduler)
  if are_all_closed and not worker.has_failed_to_save { 0 } else { 1 }
}

fn Worker.run_until_finished(edit self) {
  started = Clock.monotonic()
  var board = status.Board.new(@scheduler.zones.size)
  var stop_by: Duration? = none
  loop {
    events = link.receive(tick)
    now = Clock.monotonic() - started
    for event in events { @scheduler.hear(event, now) }
    @carry_out(@scheduler.advance(now), now)

    if @scheduler.is_stopping and stop_by is none {
      Log.line("shutting down")
      stop_by = now + @scheduler.timing.valve_timeout * zone.max_attempts
    }

    board.log_changes(@scheduler, now)
    if @scheduler.is_finished(now) or (stop_by is some(deadline) and now >= deadline) { return }
  }
}

// Orders to close go out first. Those to open wait for a save, so that a run after a crash knows
// the turn to close, and the reading to count from.
fn Worker.carry_out(edit self, orders: [Order], now: Duration) {
  link.send(orders.filter(order => order.command is :close(_)))

  openings = orders.filter(order => order.command is :open(_))
  if @scheduler.is_stopping or (openings.is_empty() and now < @next_save) { return }
  @next_save = now + save_interval
  if @save() { link.send(openings) } else { @scheduler.hear(:shutdown, now) }
}

// The link keeps running during a save, and a disk that hangs is given up on.
fn Worker.save(edit self) -> Bool {
  has_changed = @progress.update(@scheduler.zones)
  if not has_changed and not @has_failed_to_save { return true }
  tasks.limit_waits(@scheduler.timing.valve_timeout, () => {
    cores.without_blocking(() => @progress.save(@file))
  }) catch e {
    Log.line("can't save the progress: {e}")
    @has_failed_to_save = true
    return false
  }

  true
}

// Logs how the run ended, and returns whether every valve is closed.
fn conclude(scheduler: Scheduler) -> Bool {
  claim result == every each_zone in scheduler.zones { each_zone.valve is :closed }

  for each_zone in scheduler.zones {
    if each_zone.counts_as_open() {
      status.log(each_zone, "MAY STILL BE OPEN, as its valve never confirmed closing")
    }
  }

  if scheduler.zones.any(each_zone => each_zone.counts_as_open()) { return false }
  unfinished = scheduler.zones.count(each_zone => each_zone.owed() > 0)
  Log.line("every valve is closed; zones still owed water: {unfinished}")
  true
}
