// The lines that the worker and the gateway exchange. README.md says what each one means.
import ./farm { Liters, Name }
import ./scheduler { Event, Order }
import ./zone { Turn }

pub const poll = "poll\n"

pub fn encode(order: Order) -> Text {
  match order.command {
    :open(turn) => "open {order.zone} {turn}\n"
    :close(turn) => "close {order.zone} {turn}\n"
  }
}

// Whether this is the line with which a gateway may end its answer to a poll.
pub fn ends_answer(line: [u8]) -> Bool { line.trim() == "polled" }

// Returns none if the line isn't a report.
pub fn decode(line: [u8]) -> Event? {
  match (try line.utf8()).words().list() {
    ["opened", zone, turn] => :opened(try Name.of(zone), try Turn.of(try turn.parse_digits(10)))
    ["closed", zone, turn] => :closed(try Name.of(zone), try Turn.of(try turn.parse_digits(10)))
    ["meter", zone, total] => :meter(try Name.of(zone), try Liters.of(try total.parse_digits(10)))
    ["leak", alarm] => :alarm(try Name.of(alarm), :leak)
    ["clear", alarm] => :alarm(try Name.of(alarm), :clear)
    else => none
  }
}
