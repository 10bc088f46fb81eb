// What one run leaves for the next: each meter's readings, and each valve's turn.
import io
import json { Json }
import ./farm { Farm, Name }
import ./meter { Readings }
import ./zone { Turn, Zone }

pub data SavedZone { turn: Turn, is_closed: Bool, meter: Readings? }

// Zones that have left the farm file are kept, in case they come back.
pub data Progress { round: Text, zones: Map<Text, SavedZone> }

pub Progress is Json { is_saved = true }

// The worker can't allow for a valve whose flow it no longer knows.
pub data RemovedWhileOpen { zone: Text }

pub RemovedWhileOpen is Shown {
  fn text(self) -> LogLine {
    "zone {@zone} may be open: put it back in the farm file, or shut it by hand and delete it here"
  }
}

// Fits what was saved to the farm file, which may have been edited since.
pub fn Progress.adapt(edit self, farm: Farm) {
  names = Set.of(farm.zones.map(plan => plan.name))
  for name, saved in @zones {
    if not saved.is_closed and not names.has(name) { fail RemovedWhileOpen { zone: name } }
  }

  if @round != farm.round {
    @round = farm.round
    for _, edit saved in @zones { saved.meter = none }
  }
}

pub fn Progress.restore(self, farm: Farm) -> List<Zone> {
  claim result.size == farm.zones.size
  claim every at, zone in result { zone.plan == farm.zones[at] and not zone.is_watering() }

  farm.zones.map(plan => {
    saved = @zones.get(plan.name) else return Zone.new(plan)
    Zone.new(plan, saved.turn, saved.meter)
  })
}

// Returns whether anything changed.
pub fn Progress.update(edit self, zones: [Zone]) -> Bool {
  var has_changed = false
  for zone in zones {
    saved = SavedZone {
      turn: zone.turn,
      is_closed: not zone.counts_as_open(),
      meter: zone.readings,
    }

    if @zones.get(zone.plan.name) == saved { continue }
    @zones[zone.plan.name] = saved
    has_changed = true
  }

  has_changed
}

// A file that's damaged is an error, since starting over would water every zone twice.
pub fn load(file: Path, farm: Farm) -> Progress {
  source = io.read(file) catch io.Error { reason: :missing, .. } {
    return Progress { round: farm.round, zones: Map() }
  }

  var progress = json.decode_saved<Progress>(source)
  progress.adapt(farm)
  progress
}

pub fn Progress.save(self, file: Path) { io.save(file, json.pretty(json.encode(self)) + "\n") }
