// Runs the scheduler against the fake field, over a radio that loses, delays, repeats and reorders
// what the valves are told and what they answer.
import json
import time { Date }
import ./farm
import ./farms { Crop, FarmFile, season, three_crops }
import ./field { Field }
import ./hours { Period }
import ./progress { Progress }
import ./protocol
import ./scheduler { Event, Scheduler, Shortfall }
import ./zone { Timing }

type Seconds = Int where 1 <= it <= 12
type AlarmName = main | east

type Step =
  | pass(Seconds)  // Commands go out, but nothing arrives.
  | work(Seconds)  // Every new command and its reply arrive at once.
  | deliver(u8)    // Any command that was ever sent arrives, perhaps again.
  | replay(u8)     // So does any reply.
  | poll
  | toggle_leak(AlarmName)
  | toggle_dead(AlarmName)
  | reconnect
  | restart

type World {
  scheduler: Scheduler,
  saved: Progress,
  farm_file: FarmFile,
  field: Field = Field.new(),
  now: Duration = 0s,
  commands: List<Text> = [],
  replies: List<Text> = [],
  heard_totals: Map<Text, (Int, Int)> = Map(),  // each meter's first and last
  heard_leaks: Set<Text> = Set(),
  cleared_at: Map<Text, Duration> = Map(),
}

fn start(saved: Progress, now: Duration, farm_file: FarmFile) -> Scheduler {
  plan = farm.parse(json.encode(farm_file)) catch e { panic("{e}") }
  var started = Scheduler.new(plan.budget, Timing {}, saved.restore(plan))
  started.hear(:connected, now)
  started
}

fn World.new(farm_file: FarmFile) -> World {
  saved = Progress { round: "monday", zones: Map() }
  World { scheduler: start(saved, 0s, farm_file), saved, farm_file }
}

fn World.hear(edit self, report: Str) {
  event = protocol.decode(report) else panic("not a report: {report}")
  match event {
    :meter(name, total) => @heard_totals.get_or_insert(name, (total, total)).1 = total
    :alarm(name, :leak) => @heard_leaks.add(name)
    :alarm(name, :clear) => {
      @heard_leaks.swap_remove(name)
      @cleared_at[name] = @now
    }
    else => {}
  }

  @scheduler.hear(event, @now)
}

fn World.poll(edit self) {
  for report in @field.receive("poll") { @hear(report) }
}

fn World.run(edit self, seconds: Int, is_working: Bool) {
  for _ in 0..seconds {
    if is_working { @poll() }
    for order in @scheduler.advance(@now) {
      command = copy protocol.encode(order).trim()
      if command.starts_with("open") {
        expect not @heard_leaks.has("main")
        expect not (@heard_leaks.has("east") and order.zone == "vines")
      }

      @commands.push(command)
      if not is_working { continue }
      for reply in @field.receive(command) {
        @hear(reply)
        @replies.push(reply)
      }
    }

    for each_zone in @scheduler.zones {
      if each_zone.is_watering() { expect each_zone.plan.alarms.all(name => @is_watching(name)) }
    }

    @field.run_for_a_second()
    @now += 1s
  }
}

// Whether the alarm has said within the last minute that it's clear.
fn World.is_watching(self, alarm: Str) -> Bool {
  @cleared_at.get(alarm) is some(at) and @now - at < 1m
}

fn pick(lines: [Text], from_end: u8) -> Text? {
  if lines.is_empty() { none } else { lines[lines.size - 1 - from_end % lines.size] }
}

fn World.toggle_dead(edit self, alarm: AlarmName) {
  if not @field.dead_alarms.add(alarm.name) { @field.dead_alarms.swap_remove(alarm.name) }
}

fn World.take_step(edit self, step: Step) {
  match step {
    :pass(seconds) => @run(seconds, false)
    :work(seconds) => @run(seconds, true)
    :deliver(which) => if pick(@commands, which) is some(command) {
      @replies.append(@field.receive(command))
    }
    :replay(which) => if pick(@replies, which) is some(reply) { @hear(reply) }
    :poll => @poll()
    :toggle_leak(alarm) => if not @field.leaks.add(alarm.name) {
      @field.leaks.swap_remove(alarm.name)
    }
    :toggle_dead(alarm) => @toggle_dead(alarm)
    :reconnect => {
      @scheduler.hear(:disconnected, @now)
      @scheduler.hear(:connected, @now)
    }
    :restart => {
      _ = @saved.update(@scheduler.zones)
      period = @scheduler.period
      reached = @scheduler.starts_reached
      @scheduler = start(@saved, @now, @farm_file)
      if period is some(same) { expect @scheduler.enter(same, @now) == [] }
      @scheduler.set_starts_reached(reached, @now)
    }
  }

  for each_zone in @scheduler.zones {
    name = each_zone.plan.name
    (first, last) = @heard_totals.get(name) else (0, 0)
    expect each_zone.owed() == max(each_zone.plan.volume - (last - first), 0)
    if @field.patches[name].is_open { expect each_zone.counts_as_open() }
  }
}

test "the rules hold over a bad radio, and every zone is watered once it mends" (
  steps: List<Step>,
) {
  var world = World.new(three_crops())
  for step in steps { world.take_step(step) }

  world.field.leaks.clear()
  world.field.dead_alarms.clear()
  deadline = world.now + 2h
  while not world.scheduler.is_finished(world.now) {
    expect world.now < deadline
    world.take_step(:work(1))
  }

  expect world.field.open_zones() == ""
  for name in ["hay", "beans", "vines"] { expect world.field.delivered(name) >= farms.usual_volume }
}

test "no late command opens a valve after a shutdown has finished" (steps: List<Step>) {
  var world = World.new(three_crops())
  for step in steps { world.take_step(step) }

  world.scheduler.hear(:shutdown, world.now)
  world.run(12, true)
  expect world.scheduler.is_finished(world.now)
  for command in copy world.commands {
    _ = world.field.receive(command)
    expect world.field.open_zones() == ""
  }
}

// Both are in seconds. With a meter that works for 30, the vines get all their water.
type Stretch = Int where 1 <= it <= 150
type StickingTime = Int where 0 <= it <= 40

// Each way in which the vines' turn can end with no fault of theirs.
type Interruption = lost_connection | leak | over_budget | turn_taken

fn World.interrupt(edit self, interruption: Interruption) {
  match interruption {
    :lost_connection => @take_step(:reconnect)
    :leak => @hear("leak east")  // The next poll clears it.
    :over_budget => @hear("opened hay 0")
    :turn_taken => if @field.patches["vines"].is_open { @field.patches["vines"].turn += 1 }
  }
}

test "a zone rests after just 2 minutes of unrecorded water, however that's interrupted" (
  stretches: List<(Stretch, Interruption)>,
  meter_sticks_at: StickingTime,
) {
  var world = World.new(three_crops()), unrecorded = 0
  for (seconds, interruption) in stretches {
    for _ in 0..seconds {
      world.field.patches["vines"].is_meter_stuck = world.now >= 1s * meter_sticks_at
      was_resting = world.scheduler.zones[2].rest is not none
      world.run(1, true)
      if world.scheduler.zones[2].rest is not none and not was_resting {
        expect unrecorded == 120
        unrecorded = 0
      }

      vines = world.field.patches["vines"]
      if vines.is_open and vines.is_meter_stuck { unrecorded += 1 }
      expect unrecorded <= 120
    }

    world.interrupt(interruption)
  }
}

// In seconds. The three tries to open take 30.
type ShortStretch = Int where 1 <= it <= 40

test "a zone rests after just three unconfirmed orders to open, however they're interrupted" (
  stretches: List<(ShortStretch, Interruption)>,
  confirms_too_late: Bool,
) {
  var world = World.new(three_crops()), unconfirmed = 0
  world.field.patches["vines"].is_jammed = true
  for (seconds, interruption) in stretches {
    for _ in 0..seconds {
      was_resting = world.scheduler.zones[2].rest is not none
      world.commands.clear()
      world.run(1, true)
      if world.scheduler.zones[2].rest is not none and not was_resting {
        expect unconfirmed == 3
        unconfirmed = 0
      }

      unconfirmed += world.commands.count(command => command.starts_with("open vines"))
      expect unconfirmed <= 3
    }

    world.interrupt(interruption)
    if confirms_too_late and world.scheduler.zones[2].valve is :closing(_) {
      world.hear("opened vines {world.scheduler.zones[2].turn}")
    }
  }
}

// Both are in seconds. A connection has to outlast a timeout to show that a valve is silent.
type Uptime = Int where 11 <= it <= 40
type Outage = Int where 0 <= it <= 60

// The vines are first in line, but only the beans fit beside the hay.
test "a dead valve is passed after 30 s of being asked, however the connection comes and goes" (
  connections: List<(Outage, Uptime)>,
) {
  var world = World.new(three_crops()), seconds_asked = 0
  world.field.patches["hay"].is_deaf = true
  for earlier_connections, (outage, uptime) in connections {
    world.scheduler.hear(:disconnected, world.now)
    world.run(outage, false)
    world.scheduler.hear(:connected, world.now)
    world.run(uptime, true)
    seconds_asked += uptime
    if seconds_asked <= 30 { expect world.field.openings == [] }
    if uptime > 30 or earlier_connections >= 2 { expect world.field.openings.has("beans") }
  }
}

test "zones water just while their alarms are watching, however those die and come back" (
  stretches: List<(AlarmName, Stretch)>,
) {
  // The vines and beans never finish, and nothing else wants their flow.
  var world = World.new(three_crops(volume: 60_000_000).changing("hay", hay => hay.volume = 0))
  world.run(1, true)
  for (alarm, seconds) in stretches {
    world.toggle_dead(alarm)
    for _ in 0..seconds {
      world.poll()
      (is_main_watching, is_east_watching) = (world.is_watching("main"), world.is_watching("east"))
      world.run(1, true)
      expect world.field.patches["beans"].is_open == is_main_watching
      expect world.field.patches["vines"].is_open == (is_main_watching and is_east_watching)
    }
  }
}

// Counted from Monday 2027-03-01. The clock may go either way between them.
type Night = Int where 0 <= it <= 20

// The latest of a zone's nights, by the days in `farms.season`.
fn latest_night(name: Str, night: Int) -> Int {
  is_its_own = match name {
    "vines" => night.floor_mod(7) is 0 | 5
    "hay" => night.floor_mod(7) is 0 | 2 | 5
    else => true
  }

  if is_its_own { night } else { latest_night(name, night - 1) }
}

test "the rules hold from night to night, whatever the radio and the clock do" (
  periods: List<(Night, Bool, List<Step>)>,
) {
  // The vines hang on the east alarm too, as in the other tests, and can finish in a few steps.
  farm_file = season.changing("vines", vines => {
    vines.alarms = ["main", "east"]
    vines.volume = 20
  })

  var world = World.new(farm_file), started_over = Map<Text, Int>()
  for (night, is_in_window, steps) in periods {
    var expected = List<Shortfall>()
    for each_zone in world.scheduler.zones {
      name = each_zone.plan.name
      latest = latest_night(name, night)
      if started_over.get_or_insert(name, latest) >= latest { continue }
      started_over[name] = latest
      _ = world.heard_totals.swap_remove(name)
      if each_zone.owed() > 0 {
        expected.push(Shortfall { zone: name, liters: each_zone.owed() })
      }
    }

    date = Date { year: 2027, month: 3, day: night + 1 }
    expect world.scheduler.enter(Period { date, is_in_window }, world.now) == expected
    sent_before = world.commands.size
    for step in steps { world.take_step(step) }
    if not is_in_window {
      world.take_step(:work(11))
      expect world.field.open_zones() == ""
      expect world.commands[sent_before..].all(command => command.starts_with("close"))
    }
  }
}

// How many of the two start times have come. The clock may go either way between them.
type StartCount = Int where 0 <= it <= 2

test "zones water just once their start times have come, whatever the radio and the clock do" (
  stretches: List<(StartCount, List<Step>)>,
) {
  // The vines and beans never finish, and nothing else wants their flow.
  vines = Crop { name: "vines", volume: 60_000_000, flow: 120, priority: 3, start: "04:30" }
  farm_file = FarmFile {
    hours: farms.nights,
    zones: [
      Crop { ..vines, alarms: ["main", "east"] },
      Crop { name: "beans", volume: 60_000_000, flow: 60, priority: 2, start: "23:00" },
      Crop { name: "hay", volume: 0, flow: 120, priority: 1 },
    ],
  }

  starts: List<Text> = ["23:00", "04:30"]
  names: List<Text> = ["beans", "vines"]
  var world = World.new(farm_file)
  for (count, steps) in stretches {
    world.scheduler.set_starts_reached(Set.of(starts[..count]), world.now)
    sent_before = world.commands.size
    for step in steps { world.take_step(step) }

    world.field.leaks.clear()
    world.field.dead_alarms.clear()
    world.take_step(:work(12))
    while world.scheduler.zones.any(each_zone => each_zone.rest is not none) { world.run(1, true) }
    expect world.field.open_zones() == names[..count].join(" ")
    for name in names[count..] {
      expect not world.commands[sent_before..].any(command => command.starts_with("open {name}"))
    }
  }
}
