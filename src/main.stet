// irrigate FARM --gateway HOST:PORT --state FOLDER
// irrigate FARM --calendar DATE
import cli
import io
import queue { Queue }
import settings
import sockets
import tasks
import time { Date }
import unix
import ./calendar
import ./farm { Farm }
import ./hours { Timetable }
import ./journal { Journal }
import ./link { Arrival, Inbox, Outbox }
import ./progress { Progress, RemovedWhileOpen }
import ./scheduler { Scheduler }
import ./state { Saver, StateFolder }
import ./worker { Outcome, Refusal }
import ./zone { Timing }

// So the claims of `carry_out` and `shut_down` cover every order that's sent.
claim never uses link.send except [worker.Worker.carry_out, worker.shut_down]

// So the progress in memory can't get ahead of the file without a failed save to show for it.
claim never uses Progress.update except [Saver.save]

// So the claims of `Saver.save` about the state folder cover all that's written there.
claim never uses StateFolder.write except [Saver.save]

const usual = Timing {}

// Waters a farm's zones within its flow budget. It needs --gateway and --state, or else --calendar.
data Options {
  // the JSON file that lists the zones
  farm: cli.File,
  // where the valves, meters and alarms are reached
  gateway: settings.Peer?,
  // the folder in which progress is kept
  state: cli.File?,
  // only print a week's windows, starting with this date
  calendar: Date?,
  // how long a device may take to answer
  valve_timeout: Timeout = usual.valve_timeout,
  // how long an open zone's meter may stand still
  meter_timeout: Timeout = usual.meter_timeout,
  // how long an alarm may be silent before its zones stop
  alarm_timeout: Timeout = usual.alarm_timeout,
  // how long a zone rests after its first fault
  rest: Timeout = usual.rest,
}
  where calendar is not none or gateway is not none, "--gateway is needed",
    calendar is not none or state is not none, "--state is needed"

type Timeout = Duration where it >= 2s, "must be at least 2s, since devices are polled each second"

Options is cli.Cli {
  farm as "FARM"
  gateway as "--gateway HOST:PORT"
  state as "--state FOLDER"
  calendar as "--calendar YYYY-MM-DD"
}

const stop_signals: List<unix.SignalKind> = [:int, :term, :hup, :quit]

// Runs the worker beside the link and the log's writer. A signal is an event like any other, and
// cancels nothing, since closing the valves still takes the link and the worker.
fn beside_the_link<R: Owned>(
  gateway: settings.Peer,
  timing: Timing,
  is_link_logged: Bool,
  work: fn() -> R,
) -> R {
  sockets.receive_signals(stop_signals, signals => {
    outcome = tasks.cancel_when(work, () => {
      _ = tasks.all(
        () => link.maintain(gateway, timing.valve_timeout, is_link_logged),
        () => forward_signals(signals),
        journal.write_out,
      )
    })

    journal.flush()
    outcome
  })
}

fn forward_signals(signals: sockets.SignalQueue) {
  while signals.next() is not none { link.post(:shutdown) }
}

fn water(
  scheduler: Scheduler,
  saved: Progress,
  folder: StateFolder,
  gateway: settings.Peer,
  timetable: Timetable?,
) -> Outcome {
  beside_the_link(gateway, scheduler.timing, is_link_logged: true, () => {
    worker.run(scheduler, Saver.new(folder, saved), timetable)
  })
}

// Closes what an earlier run may have left open, going by what's `known` of its progress. The
// reason is only reported after that, since writing to standard error can block.
fn refuse(
  refusal: Refusal,
  plan: Farm,
  known: Progress,
  timing: Timing,
  gateway: settings.Peer,
) -> Outcome {
  proved require farm.has_distinct_names(plan.zones)

  scheduler = Scheduler.new(plan.budget, timing, known.zones_to_close(plan))
  unconfirmed =
    beside_the_link(gateway, timing, is_link_logged: false, () => worker.shut_down(scheduler))

  Outcome { unconfirmed: unconfirmed + known.misnamed_zones(), refusal }
}

// Reports what went wrong, if anything, and returns the exit code.
fn report(outcome: Outcome) -> u8 {
  spec is_safe = outcome.unconfirmed.is_empty() and outcome.save_failure is none
  claim (result == 0) == (is_safe and outcome.refusal is none)
  claim (result == 1) == not is_safe

  if outcome.refusal is some(refusal) { Log.line("irrigate: {refusal.file}: {refusal.problem}") }
  for name in outcome.unconfirmed {
    Log.line("irrigate: zone {name} MAY STILL BE OPEN, as its valve never confirmed closing")
  }

  if outcome.save_failure is some(reason) {
    Log.line("irrigate: can't save the progress: {reason}")
  }

  for warning in outcome.jump_warnings { Log.line("irrigate: {warning}") }
  if not outcome.unconfirmed.is_empty() or outcome.save_failure is not none { return 1 }
  if outcome.refusal is none { 0 } else { 2 }
}

fn print_calendar(plan: Farm, first: Date) -> u8 {
  claim never uses files
  claim never uses network

  farm_hours = plan.hours else return io.report(2, "irrigate: --calendar needs a farm with hours")
  lines = calendar.week(plan, Timetable.new(farm_hours), first)
    else return io.report(2, "irrigate: --calendar: that date's week passes the year 9999")

  for line in lines { Console.print(line) }
  0
}

fn main() -> u8 {
  // The scheduler starts from the farm file's budget and zones, and the progress that was loaded.
  claim before water(scheduler, saved, _, _, _) {
    last farm.parse returned plan
      and last StateFolder.load returned loaded
      and identical(saved, loaded)
      and scheduler.budget == plan.budget
      and scheduler.zones == loaded.restore(plan)
  }

  // So a worker that refuses to start opens no valve, and leaves the progress file as it was.
  claim never uses link.send except [water, worker.shut_down]
  claim never uses files except [files.read, state.lock, water]

  options = cli.read<Options>("irrigate") catch e { return cli.report(e) }
  source = io.read(options.farm.path()) catch e { return io.report(2, "irrigate: {e}") }
  plan = farm.parse(source) catch e { return io.report(2, "irrigate: {options.farm}: {e}") }
  if options.calendar is some(first) { return print_calendar(plan, first) }

  gateway = options.gateway else panic("Options has one unless it has a calendar")
  state_path = options.state?.path() else panic("Options has one unless it has a calendar")
  timing = Timing {
    valve_timeout: options.valve_timeout,
    meter_timeout: options.meter_timeout,
    alarm_timeout: options.alarm_timeout,
    rest: options.rest,
  }

  folder = state.lock(state_path) catch e { return io.report(2, "irrigate: {e}") }
  with Inbox = Queue<Arrival>.new(link.inbox_size),
      Outbox = Queue<Text>.new(link.outbox_size),
      Journal = Queue<Text>.new(journal.queue_size) {
    saved = folder.load(plan) catch e {
      known = if e is RemovedWhileOpen(removed) { removed.saved } else { Progress.new(plan) }
      refusal = Refusal { file: folder.file().display(), problem: "{e}" }
      return report(refuse(refusal, plan, known, timing, gateway))
    }

    scheduler = Scheduler.new(plan.budget, timing, saved.restore(plan))
    report(water(scheduler, saved, folder, gateway, plan.hours.map(Timetable.new)))
  }
}
