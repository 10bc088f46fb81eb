// Serves the fake field on a simulated socket, and lets its water flow as simulated time passes.
import net
import streams
import tasks
import ./field { Field }

pub const port = 7400

pub shared port Land = Ground {
  look,
  plant,
  receive,
  run_for_a_second,
  run_for,
  set_leak,
  set_dead,
  set_valve,
  set_deaf,
  jam,
  stick_meter_at,
  set_meter_silent,
  set_other_meters,
  report,
  end_polls_after,
  time_per_poll,
}

pub data Ground {
  field: Field = Field.new(),
  poll_time: Duration? = none,  // If it's set, a poll takes this long and ends with `polled`.
}

pub fn Ground.look(self) -> Field { @field }

pub fn Ground.plant(edit self, zone: Text, flow: Int) { @field.plant(zone, flow) }

pub fn Ground.receive(edit self, line: Text) -> List<Text> { @field.receive(line) }

pub fn Ground.run_for_a_second(edit self) { @field.run_for_a_second() }

pub fn Ground.run_for(edit self, time: Duration) {
  for _ in 0..time / 1s { @field.run_for_a_second() }
}

pub fn Ground.set_leak(edit self, alarm: Text, is_leaking: Bool) {
  if is_leaking { @field.leaks.add(alarm) } else { @field.leaks.swap_remove(alarm) }
}

pub fn Ground.set_dead(edit self, alarm: Text, is_dead: Bool) {
  if is_dead { @field.dead_alarms.add(alarm) } else { @field.dead_alarms.swap_remove(alarm) }
}

pub fn Ground.set_valve(edit self, zone: Text, turn: Int, is_open: Bool) {
  @field.patches[zone].turn = turn
  @field.patches[zone].is_open = is_open
}

pub fn Ground.set_deaf(edit self, zone: Text, is_deaf: Bool) {
  @field.patches[zone].is_deaf = is_deaf
}

pub fn Ground.jam(edit self, zone: Text) { @field.patches[zone].is_jammed = true }

pub fn Ground.stick_meter_at(edit self, zone: Text, total: Int) {
  @field.patches[zone].total = total
  @field.patches[zone].is_meter_stuck = true
}

pub fn Ground.set_meter_silent(edit self, zone: Text, is_silent: Bool) {
  @field.patches[zone].is_meter_silent = is_silent
}

pub fn Ground.set_other_meters(edit self, count: Int) { @field.other_meters = count }

pub fn Ground.report(edit self, line: Text) { @field.extra_reports.push(line) }

pub fn Ground.end_polls_after(edit self, time: Duration) { @poll_time = time }

pub fn Ground.time_per_poll(self) -> Duration? { @poll_time }

fn answer(client: net.Conn) {
  var lines = streams.LineReader.new(100)
  while client.next_line(edit lines) {
    line = lines.line().utf8_lossy()
    poll_time = if line == "poll" { Land.time_per_poll() } else { none }
    if poll_time is some(time) and tasks.sleep(time) is not :woke { return }

    var replies = Land.receive(line)
    if poll_time is not none { replies.push("polled") }
    client.add(replies.map(reply => "{reply}\n").join(""))
  }
}

pub fn serve() {
  listener = net.listen("127.0.0.1", port) catch e { panic("{e}") }
  _ = tasks.all(
    () => tasks.workers(() => listener.next_client(), client => answer(client) catch _ {}),
    () => {
      while tasks.sleep(1s) is :woke { Land.run_for_a_second() }
    },
  )
}
