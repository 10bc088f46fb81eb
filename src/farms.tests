// The tests' farm files, as records. They use none of the worker's types, so they can be wrong too.
import json { Json }

pub data FarmFile {
  round: Text = "r",
  budget: Int = 180,
  hours: FarmHours? = none,
  zones: List<Crop>,
}

pub FarmFile is Json

pub data FarmHours { from: Text, to: Text, time_zone: Text = "Europe/Madrid" }

// A zone.
pub data Crop {
  name: Text,
  volume: Int,
  flow: Int,
  priority: Int,
  alarms: List<Text> = ["main"],
  days: List<Text>? = none,
  start: Text? = none,
}

pub const nights = FarmHours { from: "22:00", to: "06:00" }

pub const usual_volume = 60

// Vines and beans fill the budget, and hay fits only beside beans. The beans get a liter a second,
// and the others two.
pub fn three_crops(volume: Int = usual_volume) -> FarmFile {
  FarmFile {
    round: "monday",
    zones: [
      Crop { name: "hay", volume, flow: 120, priority: 1 },
      Crop { name: "beans", volume, flow: 60, priority: 2 },
      Crop { name: "vines", volume, flow: 120, priority: 3, alarms: ["main", "east"] },
    ],
  }
}

// The gateway still reports the other zones, which the worker has to ignore.
pub const vines_alone = FarmFile {
  round: "monday",
  zones: [Crop { name: "vines", volume: usual_volume, flow: 120, priority: 3 }],
}

// The zone takes its water in less than a minute.
pub fn one_zone_nightly(volume: Int) -> FarmFile {
  FarmFile { hours: nights, zones: [Crop { name: "a", volume, flow: 120, priority: 1 }] }
}

// The vines take 300 minutes, the beans 101 and the hay 150.
pub const season = FarmFile {
  hours: nights,
  zones: [
    Crop { name: "vines", volume: 36000, flow: 120, priority: 3, days: ["mon", "sat"] },
    Crop { name: "beans", volume: 6001, flow: 60, priority: 2 },
    Crop { name: "hay", volume: 18000, flow: 120, priority: 1, days: ["mon", "wed", "sat"] },
  ],
}

pub const lettuce = Crop { name: "lettuce", volume: 7200, flow: 120, priority: 5, start: "04:30" }

// The lettuce takes 60 minutes and the vines 300, and they don't fit together.
pub fn lettuce_and_vines(start: Str = "04:30") -> FarmFile {
  FarmFile {
    hours: nights,
    zones: [
      Crop { ..lettuce, start },
      Crop { name: "vines", volume: 36000, flow: 120, priority: 3, days: ["mon", "sat"] },
    ],
  }
}

// Returns the farm with one of its zones changed. A name that it lacks fails the test.
pub fn FarmFile.changing(self, name: Str, change: fn(edit Crop)) -> FarmFile {
  var changed = copy self
  edit crop = changed.zones.first_where(zone => zone.name == name) else panic("no zone {name}")
  change(edit crop)
  changed
}
