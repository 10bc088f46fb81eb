// The loop that owns the scheduler. It feeds it events and the time, and sends its orders.
import ./link
import ./scheduler { Scheduler }
import ./status
import ./zone

const tick = 1s  // Timeouts are checked at least this often.

// Runs until every zone is watered or a shutdown has ended, and returns the exit code.
pub fn run(take scheduler: Scheduler) -> u8 {
  started = Clock.monotonic()
  var stop_by: Duration? = none
  loop {
    events = link.receive(tick)
    now = Clock.monotonic() - started
    for event in events { scheduler.hear(event, now) }
    link.send(scheduler.advance(now))

    if scheduler.is_stopping and stop_by is none {
      Log.line("shutting down")
      stop_by = now + scheduler.timing.valve_timeout * zone.max_attempts
    }

    if scheduler.is_finished(now) or (stop_by is some(deadline) and now >= deadline) { break }
  }

  conclude(scheduler)
}

fn conclude(scheduler: Scheduler) -> u8 {
  for each_zone in scheduler.zones {
    if each_zone.counts_as_open() {
      status.log(each_zone, "MAY STILL BE OPEN, as its valve never confirmed closing")
    }
  }

  if scheduler.zones.any(each_zone => each_zone.counts_as_open()) { return 1 }
  unfinished = scheduler.zones.count(each_zone => each_zone.owed() > 0)
  Log.line("every valve is closed; zones still owed water: {unfinished}")
  0
}
