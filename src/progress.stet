// What one run leaves for the next: each meter's readings, each valve's turn, and the date for
// which each zone last started over.
import json { Json }
import time { Date }
import ./farm { Farm, Name, ZonePlan }
import ./meter { Readings }
import ./zone { Turn, Zone, has_distinct_names }

pub data SavedZone { turn: Turn, is_closed: Bool, meter: Readings?, started_over: Date? = none }

// Zones that have left the farm file are kept, in case they come back.
pub data Progress { round: Text, zones: Map<Text, SavedZone> }

pub Progress is Json { is_saved = true }

// The worker can't allow for a valve whose flow it no longer knows.
pub data RemovedWhileOpen { zone: Text, saved: Progress }

pub RemovedWhileOpen is Shown {
  fn text(self) -> LogLine {
    "zone {@zone} may be open: put it back in the farm file, or shut it by hand and delete it here"
  }
}

// Whether this has all that the next run needs to know about the zone.
pub spec fn is_recorded(zone: Zone, progress: Progress) -> Bool {
  progress.zones.get(zone.plan.name) is some(saved)
    and saved.turn == zone.turn
    and saved.is_closed == (zone.valve is :closed)
    and saved.meter == zone.readings
    and saved.started_over == zone.started_over
}

pub fn Progress.new(farm: Farm) -> Progress { Progress { round: farm.round, zones: Map() } }

// Fits what was saved to the farm file, which may have been edited since.
pub fn Progress.adapt(edit self, farm: Farm) {
  claim succeeds == every name, saved in old @zones {
    saved.is_closed or any plan in farm.zones { plan.name == name }
  }

  claim if fails or old @round == farm.round { identical(self, old self) }

  // A new round forgets the readings and dates, but not the turns, which the valves remember too.
  claim if succeeds and old @round != farm.round {
    @round == farm.round and every name: Text {
      @zones.get(name) == (old @zones).get(name)
        .map(saved => SavedZone { ..saved, meter: none, started_over: none })
    }
  }

  names = Set.of(farm.zones.map(plan => plan.name))
  for name, saved in @zones {
    if not saved.is_closed and not names.has(name) {
      fail RemovedWhileOpen { zone: name, saved: self }
    }
  }

  if @round != farm.round {
    @round = farm.round
    for _, edit saved in @zones {
      saved.meter = none
      saved.started_over = none
    }
  }
}

pub fn Progress.restore(self, farm: Farm) -> List<Zone> {
  claim result.size == farm.zones.size
  claim every at, zone in result { zone.plan == farm.zones[at] }
  claim every zone in result { zone.valve is :closing(pending) and pending.deadline is none }
  claim every zone in result {
    if @zones.get(zone.plan.name) is some(saved) {
      zone.turn == saved.turn
        and zone.readings == saved.meter
        and zone.started_over == saved.started_over
    } else {
      zone.turn == 0 and zone.readings is none and zone.started_over is none
    }
  }

  farm.zones.map(plan => {
    saved = @zones.get(plan.name) else return Zone.new(plan)
    Zone.new(plan, saved.turn, saved.meter, saved.started_over)
  })
}

// Returns the farm file's zones, and those that have left it and may be open.
pub fn Progress.zones_to_close(self, plan: Farm) -> List<Zone> {
  proved require farm.has_distinct_names(plan.zones)
  claim has_distinct_names(result)
  claim every zone in result { zone.valve is :closing(pending) and pending.deadline is none }

  var zones = @restore(plan), names = Set.of(plan.zones.map(listed => listed.name))
  for key, saved in @zones {
    if not saved.is_closed and Name.of(key) is some(name) and names.add(name) {
      // Its flow is unknown, which doesn't matter when nothing is going to open.
      stand_in = ZonePlan { name, volume: 0, flow: 1, priority: 0, alarms: [] }
      zones.push(Zone.new(stand_in, saved.turn))
    }
  }

  zones
}

// Returns the zones that may be open, but whose names have been edited so that they can't be sent.
pub fn Progress.misnamed_zones(self) -> List<Text> {
  @zones.keys().filter(key => not @zones[key].is_closed and Name.of(key) is none)
}

// Whether this has the zone's date, and the reading that it counts from. A run after a crash
// couldn't get those from the meter.
pub fn Progress.has_start_of(self, zone: Zone) -> Bool {
  saved = @zones.get(zone.plan.name) else return false
  saved.started_over == zone.started_over and saved.meter?.first == zone.readings?.first
}

// Returns whether anything changed.
pub fn Progress.update(edit self, zones: [Zone]) -> Bool {
  proved require has_distinct_names(zones)
  claim @round == old @round and every zone in zones { is_recorded(zone, self) }
  claim every name: Text {
    @zones.get(name) == (old @zones).get(name) or any zone in zones { zone.plan.name == name }
  }

  claim result or identical(self, old self)

  var has_changed = false
  for zone in zones {
    saved = SavedZone {
      turn: zone.turn,
      is_closed: not zone.counts_as_open(),
      meter: zone.readings,
      started_over: zone.started_over,
    }

    if @zones.get(zone.plan.name) == saved { continue }
    @zones[zone.plan.name] = saved
    has_changed = true
  }

  has_changed
}

// Within a round, where `adapt` changes nothing, a zone comes back with all the water that it has
// had to its credit, wherever it now stands in the farm file, and with the turn that closes it.
pub proof fn a_restart_loses_nothing(zone: Zone, progress: Progress, farm: Farm, at: Size) {
  require is_recorded(zone, progress)
  require at < farm.zones.size and farm.zones[at].name == zone.plan.name

  spec resumed = progress.restore(farm)[at]
  spec volume = farm.zones[at].volume
  claim resumed.turn == zone.turn and resumed.counts_as_open()
  claim resumed.started_over == zone.started_over
  claim if volume == zone.plan.volume { resumed.owed() == zone.owed() }
  claim resumed.owed() == match zone.readings {
    some(readings) => max(volume - (readings.latest - readings.first), 0)
    none => volume
  }
}
