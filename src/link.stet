// The connection to the gateway. It runs in tasks of its own, so a gateway that's slow or away
// never holds up the worker's timeouts.
import error
import net
import queue { Queue }
import settings
import streams
import system
import tasks
import ./journal
import ./protocol
import ./scheduler { Event, Order }

const poll_interval = 1s
const reconnect_delay = 1s
const max_line_bytes = 1_000_000  // without its ending
pub const outbox_size = 4096

// The pause after a slow answer, which lets the orders that it calls for go before the next poll.
const head_start = 100ms

// A full inbox would hold back a leak, while the worker took what it had heard for the latest. The
// worker empties it at each look, so it only grows for the length of a save.
pub const inbox_size = system.no_limit

// An event can wait for as long as a save takes, so it carries the time at which it came.
pub data Arrival { event: Event, at: MonotonicTime }

pub shared port Inbox = Queue<Arrival> { handle }
pub shared port Outbox = Queue<Text> { handle }

// Each `polled` line of the current connection, from the task that reads to the one that polls.
shared port Answers = Queue<Answer> { handle }
data Answer {}

fn inbox(take request: queue.Request<Arrival>) -> queue.Response<Arrival> { Inbox.handle(request) }

fn outbox(take request: queue.Request<Text>) -> queue.Response<Text> { Outbox.handle(request) }

fn answers(take request: queue.Request<Answer>) -> queue.Response<Answer> {
  Answers.handle(request)
}

// Passes an event to the worker.
pub fn post(take event: Event) {
  _ = queue.put(inbox, Arrival { event, at: Clock.monotonic() })
}

// Returns the events that have arrived, after waiting up to this long for the first.
pub fn receive(wait: Duration) -> List<Arrival> {
  next = tasks.limit_waits(wait, () => queue.pop_many(inbox, inbox_size))
  if take next is :ok(arrivals) { arrivals } else { [] }
}

// Returns the events that have arrived, without waiting.
pub fn arrived() -> List<Arrival> { queue.drain(inbox) }

// Never waits. Orders may be lost here as on the wire, and the scheduler repeats them.
pub fn send(orders: [Order]) {
  if orders.is_empty() { return }
  _ = queue.try_put(outbox, orders.map(order => protocol.encode(order)).join(""))
}

// Keeps a connection up until the task is canceled. One that's silent for `timeout`, or stops
// answering polls for that long, is replaced.
pub fn maintain(gateway: settings.Peer, timeout: Duration, is_logged: Bool = true) {
  var last_failure = ""
  loop {
    {
      connection = net.connect_within(gateway.host, gateway.port, timeout)
      if is_logged { journal.note("gateway connected") }
      last_failure = ""
      with Answers = Queue<Answer>.new(system.no_limit) { talk(connection, timeout, is_logged) }
    } catch e {
      if tasks.is_canceled() { return }
      if is_logged and "{e}" != last_failure { journal.note("gateway lost: {e}") }
      last_failure = "{e}"
    }

    if tasks.sleep(reconnect_delay) is not :woke { return }
  }
}

fn talk(connection: net.Conn, timeout: Duration, is_logged: Bool) {
  _ = queue.drain(outbox)  // An order to open mustn't outlive the readings that it was based on.
  post(:connected)

  // The first of these to fail cancels the others.
  _ = tasks.all(
    () => read_reports(connection, timeout, is_logged),
    () => write_lines(connection, timeout),
    () => poll_forever(timeout),
  ) catch e {
    post(:disconnected)
    fail e
  }
}

fn read_reports(connection: net.Conn, timeout: Duration, is_logged: Bool) {
  // The reader's own limit includes a line's ending, so it would be a byte late for one that has
  // none.
  var lines = streams.LineReader.new(system.no_limit), unended = 0
  while tasks.limit_waits(timeout, () => lines.next(() => read_more(connection, edit unended))) {
    check_line_size(lines.line().size)
    if protocol.decode(lines.line()) is some(event) {
      post(event)
    } else if protocol.ends_answer(lines.line()) {
      _ = queue.put(answers, Answer {})
    } else if is_logged {
      journal.note("ignored a line from the gateway: {lines.line().utf8_lossy()}")
    }
  }
}

// `unended` counts the bytes since the last line's end. This fails at the end of the input, so that
// a line which was cut off isn't taken for a whole one.
fn read_more(connection: net.Conn, edit unended: Int) -> List<u8> {
  check_line_size(unended)
  bytes = connection.next() else fail error.other("it closed the connection")
  unended = if bytes.cut_last('\n').1 is some(rest) { rest.size } else { unended + bytes.size }
  bytes
}

fn check_line_size(size: Int) {
  if size > max_line_bytes {
    fail error.other("it sent a line of over {max_line_bytes} bytes")
  }
}

fn write_lines(connection: net.Conn, timeout: Duration) {
  while queue.pop(outbox) is :ok(lines) { tasks.limit_waits(timeout, () => connection.add(lines)) }
}

// Orders wait behind polls at the gateway. So if it says when it has answered, it's only polled
// again once it has caught up.
fn poll_forever(timeout: Duration) {
  var unanswered = 0, is_paced = false
  while queue.put(outbox, protocol.poll) {
    next_poll = Clock.monotonic() + poll_interval
    unanswered += 1
    is_paced = is_paced or tasks.limit_waits(poll_interval, () => queue.wait_for_item(answers))
    if not is_paced { continue }

    while unanswered > 0 {
      await_answer(timeout)
      unanswered -= 1
    }

    if tasks.sleep(max(next_poll - Clock.monotonic(), head_start)) is not :woke { return }
    _ = queue.drain(answers)  // One that came unasked doesn't answer the next poll.
  }
}

fn await_answer(timeout: Duration) {
  if tasks.limit_waits(timeout, () => queue.pop(answers)) is not :ok(_) {
    fail error.other("it left a poll unanswered")
  }
}
