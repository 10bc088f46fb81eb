// The loop that owns the scheduler. It feeds it events and the time, and sends its orders.
import ./link
import ./scheduler { Scheduler }

const tick = 1s  // Timeouts are checked at least this often.

pub fn run(take scheduler: Scheduler) {
  started = Clock.monotonic()
  loop {
    events = link.receive(tick)
    now = Clock.monotonic() - started
    for event in events { scheduler.hear(event, now) }
    link.send(scheduler.advance(now))
    if scheduler.is_finished(now) { return }
  }
}
