// Judges the voltages that a person could meet.
import ./design { Limits }
import ./field { Field }
import ./plan { Spot }

// These are in metres, and are those of IEEE Std 80.
pub const stride = 1.0
pub const reach = 1.0

// A touch is from a hand on a group of metal to feet on the ground. A step is from foot to foot.
pub type Probe = touch(feet: Spot, group: Size) | step(from: Spot, to: Spot)

pub data Reading { probe: Probe, volts: F64 }

pub fn Probe.spot(self) -> Spot {
  match self {
    :touch(feet, _) => feet
    :step(from, _) => from
  }
}

pub fn Probe.feet(self) -> [Spot; 2] {
  match self {
    :touch(both, _) => [both, both]
    :step(from, to) => [from, to]
  }
}

// A reading is the whole difference in the field's voltage from hand to feet, or from foot to foot.
pub spec fn is_measured_in(field: Field, reading: Reading) -> Bool {
  match reading.probe {
    :touch(feet, group) => group < field.voltages.size
      and identical(reading.volts, (field.voltages[group] - field.surface_voltage(feet)).abs())
    :step(from, to) =>
      identical(reading.volts, (field.surface_voltage(from) - field.surface_voltage(to)).abs())
  }
}

pub fn measure(field: Field, probe: Probe) -> Reading {
  claim identical(result.probe, probe) and is_measured_in(field, result)

  difference = match probe {
    :touch(feet, group) => field.voltages[group] - field.surface_voltage(feet)
    :step(from, to) => field.surface_voltage(from) - field.surface_voltage(to)
  }

  Reading { probe, volts: difference.abs() }
}

pub fn Reading.limit(self, limits: Limits) -> F64 {
  match @probe {
    :touch(_, _) => limits.touch
    :step(_, _) => limits.step
  }
}

// A reading that isn't a number isn't within any limit.
pub fn Reading.is_within(self, limits: Limits) -> Bool { @volts <= @limit(limits) }

// 1 at the limit, and more above it.
pub fn Reading.severity(self, limits: Limits) -> F64 { @volts / @limit(limits) }

// The rule in the spec's words. It shares no helper with the code.
pub spec fn all_within(readings: [Reading], limits: Limits) -> Bool {
  every reading in readings {
    (reading.probe is :step(_, _) and reading.volts <= limits.step)
      or (reading.probe is :touch(_, _) and reading.volts <= limits.touch)
  }
}

// What "worse" means for readings whose limits differ. It shares no helper with the code either.
pub spec fn share_of_limit(reading: Reading, limits: Limits) -> F64 {
  reading.volts / if reading.probe is :step(_, _) { limits.step } else { limits.touch }
}

pub fn passes(readings: [Reading], limits: Limits) -> Bool {
  claim result == all_within(readings, limits)

  // A calculation that has gone wrong never passes.
  claim if result {
    every reading in readings { not reading.volts.is_nan() }
  }

  readings.all(reading => reading.is_within(limits))
}

pub fn steps(readings: [Reading]) -> List<Reading> {
  readings.filter(each => each.probe is :step(_, _))
}

pub fn touches(readings: [Reading]) -> List<Reading> {
  readings.filter(each => each.probe is :touch(_, _))
}

// Readings that are closer than this, in metres, describe the same spot.
const spot_size = 3.0

// Returns up to `count` readings from different spots, worst first.
pub fn worst_spots(readings: [Reading], count: Size, badness: fn(Reading) -> F64) -> List<Reading> {
  claim every reading in result {
    any taken in readings { identical(reading, taken) }
  }

  worst_distinct(readings, count, badness, (a, b) => (a.spot() - b.spot()).length() >= spot_size)
}

// Returns up to `count` readings whose probes all differ, worst first.
pub fn worst_distinct(
  readings: [Reading],
  count: Size,
  badness: fn(Reading) -> F64,
  differ: fn(Probe, Probe) -> Bool,
) -> List<Reading> {
  claim every reading in result {
    any taken in readings { identical(reading, taken) }
  }

  var worst = List<Reading>()
  for reading in readings.sorted_by(reading => -badness(reading)) {
    if worst.size == count { break }
    if worst.all(known => differ(known.probe, reading.probe)) { worst.push(reading) }
  }

  worst
}
