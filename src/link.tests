// Runs the link by itself, against a gateway whose side each test plays.
import fake_net
import server/scenarios { wait }
import ./journal { Journal }

with scenarios,
  Inbox = Queue<Arrival>.new(inbox_size),
  Outbox = Queue<Text>.new(outbox_size),
  Journal = Queue<Text>.new(journal.queue_size)

fn with_link(play: fn(net.Conn)) {
  scenarios.run(() => 0, autostart: false, () => {
    listener = net.listen("127.0.0.1", 7400) catch e { panic("{e}") }
    gateway = settings.parse_peer("127.0.0.1:7400") else panic("not an address")
    tasks.cancel_when(() => play(listener), () => maintain(gateway, 10s))
  })
}

fn accept(listener: net.Conn) -> net.Conn {
  :ok(connection) = listener.next_client() else panic("the link didn't connect")
  connection
}

fn read_lines(connection: net.Conn, count: Int) -> List<Text> {
  var reader = streams.LineReader.new(100), lines = List<Text>()
  while lines.size < count and (connection.next_line(edit reader) catch e { panic("{e}") }) {
    lines.push(reader.line().utf8_lossy())
  }

  lines
}

fn say(connection: net.Conn, text: Str) {
  connection.add(text) catch e { panic("{e}") }
}

fn events_of(arrivals: [Arrival]) -> List<Event> { arrivals.map(arrival => arrival.event) }

test "an order that missed its connection isn't sent on the next" {
  with_link(listener => {
    _ = accept(listener)  // Dropping it hangs up.
    wait(500ms)
    expect events_of(receive(1s)) == [:connected, :disconnected]
    send([Order { zone: "vines", command: :open(1) }])

    second = accept(listener)
    expect events_of(receive(1s)) == [:connected]
    send([Order { zone: "vines", command: :close(1) }])
    expect read_lines(second, 3) == ["poll", "close vines 1", "poll"]
  })
}

// A first reading of 50 in place of 5000 would count as 4,950 L delivered.
test "a report that's cut off by a lost connection isn't heard" {
  with_link(listener => {
    {
      connection = accept(listener)
      expect read_lines(connection, 1) == ["poll"]
      say(connection, "meter hay 5000\nmeter vines 50")
    }

    wait(500ms)
    expect events_of(receive(1s)) == [:connected, :meter("hay", 5000), :disconnected]
  })
}

test "a line that isn't a report doesn't hide the leak behind it" {
  with_link(listener => {
    connection = accept(listener)
    say(connection, "battery low\n\nleak main\n")
    wait(500ms)
    expect events_of(receive(1s)) == [:connected, :alarm("main", :leak)]
  })
}

type Backlog = Int where 0 <= it <= 20_000
type News = leak | signal | lost_connection

// The worker looks just once between a save and the openings that waited for it.
fn expect_one_look_to_catch_up(backlog: Int, news: News, waits: Bool) {
  with_link(listener => {
    connection = accept(listener)
    say(connection, "clear main\n".repeat(backlog))
    wait(500ms)

    latest: Event = match news {
      :leak => {
        say(connection, "leak main\n")
        :alarm("main", :leak)
      }
      :signal => {
        tasks.limit_waits(1s, () => post(:shutdown))
        :shutdown
      }
      :lost_connection => {
        fake_net.reset_connections()
        :disconnected
      }
    }

    wait(500ms)
    events = events_of(if waits { receive(1s) } else { arrived() })
    expect events.size == backlog + 2
    expect events.first() == :connected and events.last() == latest
  })
}

test "one look brings all that has happened, however long the worker was busy" (
  backlog: Backlog,
  news: News,
  waits: Bool,
) {
  expect_one_look_to_catch_up(backlog, news, waits)
}

test "one look catches up with a poll of 2,000 zones" {
  expect_one_look_to_catch_up(6000, each(News.all), each(true, false))
}

test "the gateway is polled each second, and called a second after it has been silent for 10 s" {
  with_link(listener => {
    silent = accept(listener)
    started = Clock.monotonic()
    expect read_lines(silent, 6).all(line => line == "poll")
    expect (Clock.monotonic() - started).seconds() == 5
    _ = accept(listener)
    expect (Clock.monotonic() - started + 100ms).seconds() == 11
  })
}

// The gateway's end of a connection, which checks the pace of the polls as it reads them.
type GatewaySide {
  connection: net.Conn,
  reader: streams.LineReader = streams.LineReader.new(100),
  unanswered: Int = 0,
  has_answered: Bool = false,
  last_poll: MonotonicTime? = none,
}

// Reads for this long, or until the link hangs up, and returns the orders.
fn GatewaySide.listen(edit self, time: Duration) -> List<Text> {
  var orders = List<Text>()
  tasks.limit_waits(time, () => {
    while @connection.next_line(edit @reader) catch _ { false } {
      line = @reader.line().utf8_lossy()
      if line == "poll" { @count_poll() } else { orders.push(line) }
    }
  })

  orders
}

fn GatewaySide.count_poll(edit self) {
  expect @unanswered == 0 or not @has_answered

  // The first poll is read a millisecond late, since that's how long `accept` takes.
  if @last_poll is some(earlier) { expect Clock.monotonic() - earlier >= 999ms }
  @last_poll = Clock.monotonic()
  @unanswered += 1
}

fn GatewaySide.answer(edit self) {
  say(@connection, "polled\n")
  @unanswered -= 1
  @has_answered = true
}

// In tenths of a second, and within the timeout.
type AnswerTime = Int where 0 <= it <= 85

test "polls never pile up once one has been answered, and orders don't wait for them" (
  answer_times: List<AnswerTime>,
) {
  with_link(listener => {
    var gateway = GatewaySide { connection: accept(listener) }
    for tenths in answer_times {
      send([Order { zone: "vines", command: :close(1) }])
      expect gateway.listen(30ms) == ["close vines 1"]
      expect gateway.listen(100ms * tenths) == []

      // Nor do the polls stop.
      if gateway.unanswered == 0 { _ = gateway.listen(1s) }
      expect gateway.unanswered > 0
      gateway.answer()
    }
  })
}

test "a connection whose polls go unanswered for 10 s is replaced, and the next starts afresh" {
  first_answer = each(500ms, 3500ms)  // In the second case, three polls are already waiting.
  with_link(listener => {
    var first = GatewaySide { connection: accept(listener) }
    _ = first.listen(first_answer)
    first.answer()
    for _ in 0..9 {
      _ = first.listen(1100ms)
      say(first.connection, "clear main\n")  // Other lines don't make up for it.
    }

    expect not events_of(arrived()).has(:disconnected)
    wait(700ms)
    expect events_of(arrived()).has(:disconnected)

    var second = GatewaySide { connection: accept(listener) }
    for _ in 0..20 {
      _ = second.listen(990ms)
      say(second.connection, "clear main\n")
    }

    expect second.unanswered == 20 and not events_of(arrived()).has(:disconnected)
  })
}

test "a `polled` that answers no poll doesn't count for a later one" {
  with_link(listener => {
    var gateway = GatewaySide { connection: accept(listener) }
    _ = gateway.listen(100ms)
    gateway.answer()
    say(gateway.connection, "polled\npolled\n")
    _ = gateway.listen(5s)
    expect gateway.unanswered == 1
  })
}

test "an order that a slow answer calls for goes before the next poll" {
  with_link(listener => {
    var gateway = GatewaySide { connection: accept(listener) }
    for time in [100ms, 4s] {
      _ = gateway.listen(time)
      gateway.answer()
    }

    wait(50ms)
    send([Order { zone: "vines", command: :close(1) }])
    expect read_lines(gateway.connection, 2) == ["close vines 1", "poll"]
  })
}

test "a line with no end costs the connection at once" {
  with_link(listener => {
    connection = accept(listener)
    connection.add("x".repeat(1_100_000)) catch _ {}  // The link may hang up partway.
    wait(500ms)
    expect events_of(arrived()) == [:connected, :disconnected]
  })
}

// Whether a line is too long can't depend on how it's split, or on what came before it.
test "a line is heard up to 1,000,000 bytes, and beyond that costs the connection, ended or not" {
  size = each(999_999, 1_000_000, 1_000_001, 1_000_002)
  ending = each("", "\n")
  pause_at = each(500_000, size)
  with_link(listener => {
    connection = accept(listener)
    line = "leak main".pad_end(size) + ending
    for piece in ["clear main\n" + line[..pause_at], line[pause_at..]] {
      connection.add(piece) catch _ {}
      wait(300ms)
    }

    var expected: List<Event> = [:connected, :alarm("main", :clear)]
    if size > 1_000_000 {
      expected.push(:disconnected)
    } else if ending != "" {
      expected.push(:alarm("main", :leak))
    }

    expect events_of(arrived()) == expected
  })
}
