// irrigate FARM --gateway HOST:PORT --state FOLDER
// irrigate FARM --calendar DATE
import cli
import io
import json
import queue { Queue }
import settings
import sockets
import tasks
import time { Date }
import unix
import ./calendar
import ./farm { Farm }
import ./hours { Timetable }
import ./journal { Journal }
import ./link { Arrival, Inbox, Outbox }
import ./progress { Progress, RemovedWhileOpen }
import ./scheduler { Scheduler }
import ./state { Saver, StateFolder }
import ./worker { Outcome }
import ./zone { Timing }

// So the claims of `carry_out` and `shut_down` cover every order that's sent.
claim never uses link.send except [worker.Worker.carry_out, worker.shut_down]

// So the progress in memory can't get ahead of the file without a failed save to show for it.
claim never uses Progress.update except [Saver.save]

// So the claims of `Saver.save` about the state folder cover all that's written there.
claim never uses StateFolder.write except [Saver.save]

// Waters a farm's zones within its flow budget. It needs --gateway and --state, or else --calendar.
data Options {
  farm: cli.File,                // the JSON file that lists the zones
  gateway: settings.Peer?,       // where the valves, meters and alarms are reached
  state: cli.File?,              // the folder in which progress is kept
  calendar: Date?,               // only print a week's windows, starting with this date
  valve_timeout: Timeout = 10s,  // how long a device may take to answer
  meter_timeout: Timeout = 2m,   // how long an open zone's meter may stand still
  alarm_timeout: Timeout = 60s,  // how long an alarm may be silent before its zones stop
  rest: Timeout = 1m,            // how long a zone rests after its first fault
}
  where calendar is not none or gateway is not none, "--gateway is needed",
    calendar is not none or state is not none, "--state is needed"

type Timeout = Duration where it >= 2s, "must be at least 2s, since devices are polled each second"

Options is cli.Cli {
  farm as "FARM"
  gateway as "--gateway HOST:PORT"
  state as "--state FOLDER"
  calendar as "--calendar YYYY-MM-DD"
}

const stop_signals: List<unix.SignalKind> = [:int, :term, :hup, :quit]

// A signal is an event like any other, and cancels nothing, since closing the valves still takes
// the link and the worker.
fn water(
  scheduler: Scheduler,
  saved: Progress,
  folder: StateFolder,
  gateway: settings.Peer,
  timetable: Timetable?,
) -> Outcome {
  timeout = scheduler.timing.valve_timeout
  with Inbox = Queue<Arrival>.new(link.inbox_size),
      Outbox = Queue<Text>.new(link.outbox_size),
      Journal = Queue<Text>.new(journal.queue_size) {
    sockets.receive_signals(stop_signals, signals => {
      outcome = tasks.cancel_when(
        () => worker.run(scheduler, Saver.new(folder, saved), timetable),
        () => {
          _ = tasks.all(
            () => link.maintain(gateway, timeout),
            () => forward_signals(signals),
            journal.write_out,
          )
        },
      )
      journal.flush()
      outcome
    })
  }
}

// Closes what an earlier run may have left open, and returns the zones that didn't confirm. As in
// any shutdown, a signal doesn't cut it short. Only leaks are logged.
fn close_valves(plan: Farm, saved: Progress, timing: Timing, gateway: settings.Peer) -> List<Text> {
  proved require farm.has_distinct_names(plan.zones)

  scheduler = Scheduler.new(plan.budget, timing, saved.zones_to_close(plan))
  with Inbox = Queue<Arrival>.new(link.inbox_size),
      Outbox = Queue<Text>.new(link.outbox_size),
      Journal = Queue<Text>.new(journal.queue_size) {
    unconfirmed = sockets.receive_signals(stop_signals, _ => {
      still_open = tasks.cancel_when(
        () => worker.shut_down(scheduler),
        () => {
          _ = tasks.all(() => maintain_quietly(gateway, timing.valve_timeout), journal.write_out)
        },
      )
      journal.flush()
      still_open
    })

    unconfirmed.map(name => Text(name)) + saved.misnamed_zones()
  }
}

// Gives the link a journal of its own, which is never written out.
fn maintain_quietly(gateway: settings.Peer, timeout: Duration) {
  with Journal = Queue<Text>.new(1) { link.maintain(gateway, timeout) }
}

fn forward_signals(signals: sockets.SignalQueue) {
  while signals.next() is not none { link.post(:shutdown) }
}

// Reports what went wrong, if anything, and returns the exit code.
fn report(outcome: Outcome) -> u8 {
  claim (result == 0) == (outcome.unconfirmed.is_empty() and outcome.save_failure is none)

  for name in outcome.unconfirmed { report_unconfirmed(name) }
  if outcome.save_failure is some(reason) {
    Log.line("irrigate: can't save the progress: {reason}")
  }

  for warning in outcome.jump_warnings { Log.line("irrigate: {warning}") }
  if outcome.unconfirmed.is_empty() and outcome.save_failure is none { 0 } else { 1 }
}

fn report_unconfirmed(name: Str) {
  Log.line("irrigate: zone {name} MAY STILL BE OPEN, as its valve never confirmed closing")
}

fn print_calendar(plan: Farm, first: Date) -> u8 {
  claim never uses files
  claim never uses network

  farm_hours = plan.hours else return io.report(2, "irrigate: --calendar needs a farm with hours")
  lines = calendar.week(plan, Timetable.new(farm_hours), first)
    else return io.report(2, "irrigate: --calendar: that date's week passes the year 9999")

  for line in lines { Console.print(line) }
  0
}

fn main() -> u8 {
  // The scheduler starts from the farm file's budget and zones, and the progress that was loaded.
  claim before water(scheduler, saved, _, _, _) {
    last farm.parse returned plan
      and last StateFolder.load returned loaded
      and identical(saved, loaded)
      and scheduler.budget == plan.budget
      and scheduler.zones == loaded.restore(plan)
  }

  // So a worker that refuses to start opens no valve, and leaves the progress file as it was.
  claim never uses link.send except [water, worker.shut_down]
  claim never uses files except [files.read, state.lock, water]

  options = cli.read<Options>("irrigate") catch e { return cli.report(e) }
  source = io.read(options.farm.path()) catch e { return io.report(2, "irrigate: {e}") }
  plan = farm.parse(source) catch e { return io.report(2, "irrigate: {options.farm}: {e}") }
  if options.calendar is some(first) { return print_calendar(plan, first) }

  gateway = options.gateway else panic("Options has one unless it has a calendar")
  state_path = options.state?.path() else panic("Options has one unless it has a calendar")
  timing = Timing {
    valve_timeout: options.valve_timeout,
    meter_timeout: options.meter_timeout,
    alarm_timeout: options.alarm_timeout,
    rest: options.rest,
  }

  folder = state.lock(state_path) catch e { return io.report(2, "irrigate: {e}") }
  saved = folder.load(plan) catch e {
    // The valves come first, since writing to standard error can block.
    unconfirmed: List<Text> = match e {
      json.Error(_) | io.Error(_) => close_valves(plan, Progress.new(plan), timing, gateway)
      RemovedWhileOpen(removed) => close_valves(plan, removed.saved, timing, gateway)
    }

    Log.line("irrigate: {folder.file().display()}: {e}")
    for name in unconfirmed { report_unconfirmed(name) }
    return if unconfirmed.is_empty() { 2 } else { 1 }
  }

  scheduler = Scheduler.new(plan.budget, timing, saved.restore(plan))
  report(water(scheduler, saved, folder, gateway, plan.hours.map(Timetable.new)))
}
