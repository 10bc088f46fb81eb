// irrigate FARM --gateway HOST:PORT
import cli
import io
import queue { Queue }
import settings
import sockets
import tasks
import ./farm
import ./link { Inbox, Outbox }
import ./scheduler { Event, Scheduler }
import ./worker
import ./zone { Timing, Zone }

// Waters a farm's zones within its flow budget.
data Options {
  farm: cli.File,                // the JSON file that lists the zones
  gateway: settings.Peer,        // where the valves, meters and alarms are reached
  valve_timeout: Timeout = 10s,  // how long a device may take to answer
  meter_timeout: Timeout = 2m,   // how long an open zone's meter may stand still
  rest: Timeout = 1m,            // how long a zone rests after its first fault
}

type Timeout = Duration where it >= 2s, "must be at least 2s, since devices are polled each second"

Options is cli.Cli { farm as "FARM", gateway as "--gateway HOST:PORT" }

// A signal is an event like any other, and cancels nothing, since closing the valves still takes
// the link and the worker.
fn water(take scheduler: Scheduler, gateway: settings.Peer) -> u8 {
  timeout = scheduler.timing.valve_timeout
  with Inbox = Queue<Event>.new(link.queue_size), Outbox = Queue<Text>.new(link.queue_size) {
    sockets.receive_signals([:int, :term, :hup, :quit], signals => {
      tasks.cancel_when(
        () => worker.run(scheduler),
        () => {
          _ = tasks.all(() => link.maintain(gateway, timeout), () => forward_signals(signals))
        },
      )
    })
  }
}

fn forward_signals(signals: sockets.SignalQueue) {
  while signals.next() is not none { link.post(:shutdown) }
}

fn main() -> u8 {
  options = cli.read<Options>("irrigate") catch e { return cli.report(e) }
  source = io.read(options.farm.path()) catch e { return io.report(2, "irrigate: {e}") }
  plan = farm.parse(source) catch e { return io.report(2, "irrigate: {options.farm}: {e}") }
  timing = Timing {
    valve_timeout: options.valve_timeout,
    meter_timeout: options.meter_timeout,
    rest: options.rest,
  }

  water(Scheduler.new(plan.budget, timing, plan.zones.map(zone => Zone.new(zone))), options.gateway)
}
