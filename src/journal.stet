// The running log, on standard output. A task of its own writes it, because `Log.line` blocks the
// whole program if its reader stalls, and that would leave valves open.
import io
import queue { Queue }
import tasks

pub const queue_size = 100_000  // Lines are dropped while this many are waiting for the reader.
const flush_time = 2s

pub shared port Journal = Queue<Text> { handle }

fn lines(take request: queue.Request<Text>) -> queue.Response<Text> { Journal.handle(request) }

// Never waits.
pub fn note(message: LogLine) { _ = queue.try_put(lines, "{Clock.now()} {message}\n") }

// Writes the lines as they're noted, until the task is canceled.
pub fn write_out() {
  while not tasks.is_canceled() and queue.pop(lines) is :ok(line) {
    io.write_stdout(line) catch _ {}  // Watering goes on without a reader.
  }
}

// Writes the lines that are left, unless the reader has stalled.
pub fn flush() {
  queue.close(lines)
  _ = tasks.within(flush_time, write_out)
}
