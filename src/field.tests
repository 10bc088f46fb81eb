// A fake field for the tests: valves, meters and alarms that behave as README.md says. It's written
// from that description, and uses none of the worker's code.

pub const budget = 180

// A valve and its meter. Each flow is a whole number of liters a second.
pub data Patch {
  flow: Int,
  total: Int,
  turn: Int = 0,
  is_open: Bool = false,
  is_meter_stuck: Bool = false,
  is_meter_silent: Bool = false,
  is_deaf: Bool = false,    // The valve neither acts nor reports.
  is_jammed: Bool = false,  // The valve ignores just the orders to open.
}

const first_total = 5000

pub data Field {
  patches: Map<Text, Patch>,
  leaks: Set<Text> = Set(),
  dead_alarms: Set<Text> = Set(),
  orders: List<Text> = [],
  openings: List<Text> = [],
  other_meters: Int = 0,  // These aren't in the farm file, and only make each poll's answer longer.
  extra_reports: List<Text> = [],  // These end the next poll's answer.
}

pub fn Field.new() -> Field {
  flows = [("hay", 120), ("beans", 60), ("vines", 120)]
  Field {
    patches: Map.of(flows, ((name, flow)) => (copy name, Patch { flow, total: first_total })),
  }
}

pub fn Field.plant(edit self, name: Str, flow: Int) {
  @patches[name] = Patch { flow, total: first_total }
}

pub fn Field.delivered(self, name: Str) -> Int { @patches[name].total - first_total }

pub fn Field.open_zones(self) -> Text {
  @patches.filter_map((name, patch) => if patch.is_open { name } else { none }).join(" ")
}

pub fn Field.run_for_a_second(edit self) {
  for _, edit patch in @patches {
    if patch.is_open and not patch.is_meter_stuck { patch.total += patch.flow / 60 }
  }
}

// Acts on a line from the worker, and returns the replies.
pub fn Field.receive(edit self, line: Str) -> List<Text> {
  if line == "poll" { return @report_all() }
  [verb, name, digits] = line.words().list() else panic("not a command: {line}")
  turn = digits.to_int() else panic("not a turn: {line}")
  @orders.push(line)
  edit patch = @patches[name]
  if patch.is_deaf or (patch.is_jammed and verb == "open") { return [] }
  if verb == "open" and turn > patch.turn {
    patch = Patch { ..patch, turn, is_open: true }
    @openings.push(name)
  } else if verb == "close" and turn >= patch.turn {
    patch = Patch { ..patch, turn, is_open: false }
  }

  // Every test that uses the field checks the budget, at each command.
  expect @patches.values().sum(other => if other.is_open { other.flow } else { 0 }) <= budget
  [valve_report(name, @patches[name])]
}

fn valve_report(name: Str, patch: Patch) -> Text {
  if patch.is_open { "opened {name} {patch.turn}" } else { "closed {name} {patch.turn}" }
}

fn Field.report_all(edit self) -> List<Text> {
  var reports = List<Text>()
  for name, patch in @patches {
    if not patch.is_deaf { reports.push(valve_report(name, patch)) }
    if not patch.is_meter_silent { reports.push("meter {name} {patch.total}") }
  }

  for number in 0..@other_meters { reports.push("meter other{number} 0") }
  for alarm in ["main", "east"] {
    if @dead_alarms.has(alarm) { continue }
    reports.push(if @leaks.has(alarm) { "leak {alarm}" } else { "clear {alarm}" })
  }

  reports + replace(edit @extra_reports, [])
}
