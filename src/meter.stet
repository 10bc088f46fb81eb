// What a zone's flow meter has recorded since the zone last started over.
//
// A meter reports a running total, like an odometer. So a report that's lost or repeated does no
// harm, and water that flows while the worker is down is counted when it's back.
import ./farm { Flow, Liters }

// The meter's first total since the zone started over, and its highest since then.
pub data Readings { first: Liters, latest: Liters } where first <= latest

// Returns the readings after the meter has reported this total. One that's lower than the latest
// changes nothing. If it were taken for a reset, a single bad report would count as a flood.
pub fn record(readings: Readings?, total: Liters) -> Readings {
  // The first report only says where the meter stands.
  claim if readings is none { result.first == total and result.latest == total }
  claim if readings is some(earlier) {
    result.first == earlier.first and result.latest == max(earlier.latest, total)
  }

  earlier = readings else return Readings { first: total, latest: total }
  Readings { first: earlier.first, latest: max(earlier.latest, total) }
}

pub fn owed(volume: Liters, readings: Readings?) -> Liters {
  claim if readings is none { result == volume }
  claim if readings is some(known) { result == max(volume - (known.latest - known.first), 0) }

  known = readings else return volume
  recorded = known.latest - known.first
  if recorded >= volume { 0 } else { volume - recorded }
}

// No report gets a zone watered twice, or credits it with more than its meter has moved.
pub proof fn a_report_is_counted_once(volume: Liters, readings: Readings, total: Liters) {
  spec once = record(readings, total)
  claim owed(volume, once) <= owed(volume, readings)
  claim owed(volume, readings) - owed(volume, once) <= max(total - readings.latest, 0)
  claim record(once, total) == once
}

pub data Jump { from: Liters, to: Liters }

const jump_margin = 1000  // liters

// Whether a total is too far above the highest to be believed, this long after the previous report.
fn is_jump(highest: Liters, total: Liters, flow: Flow, elapsed: Duration) -> Bool {
  excess = i128(total - highest) - jump_margin
  excess * 1m.micros() > 2 * i128(flow) * elapsed.micros()
}

// Looks for jumps, which are only for the grower to know about. Just the first since the run began
// or the zone started over gets a warning.
pub type JumpWatch {
  pub readonly latest_warning: Jump? = none,
  pub readonly warning_count: Size = 0,
  has_jumped: Bool = false,
  reported_at: Duration? = none,  // when the meter's last report in this run arrived
}

pub fn JumpWatch.new() -> JumpWatch { JumpWatch {} }

// `earlier` is the readings from before this report.
pub fn JumpWatch.hear(
  edit self,
  earlier: Readings?,
  total: Liters,
  flow: Flow,
  arrived_at: Duration,
) {
  if not @has_jumped
      and @reported_at is some(previous)
      and earlier is some(readings)
      and is_jump(readings.latest, total, flow, arrived_at - previous) {
    @latest_warning = Jump { from: readings.latest, to: total }
    @warning_count += 1
    @has_jumped = true
  }

  @reported_at = arrived_at
}

pub fn JumpWatch.start_over(edit self) { @has_jumped = false }
