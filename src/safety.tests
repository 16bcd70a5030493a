import vectors { vec2 }

const limits = Limits { step: 300.0, touch: 100.0 }

fn touch(x: F64, volts: F64) -> Reading { Reading { probe: :touch(vec2(x, 0.0), 0), volts } }

fn step(x: F64, volts: F64) -> Reading {
  Reading { probe: :step(vec2(x, 0.0), vec2(x, 1.0)), volts }
}

test "a reading at its limit passes, and one that's a hair above fails" {
  expect passes([touch(0, 100), step(0, 300)], limits)
  expect not passes([touch(0, 100.000001), step(0, 300)], limits)
  expect not passes([touch(0, 100), step(0, 300.000001)], limits)
  expect not passes([touch(0, each(F64.nan(), F64.infinity()))], limits)
}

test "the worst spots go by each reading's own limit, and stand apart" {
  readings = [step(0, 330), touch(10, 120), touch(11, 150), touch(20, 90), touch(30, 80)]
  expect worst_spots(readings, 3, reading => reading.severity(limits))
    == [touch(11, 150), step(0, 330), touch(20, 90)]
}

// For the tests of other modules.
pub fn most_volts(readings: [Reading]) -> F64 {
  readings.map(reading => reading.volts).max() else panic("no readings")
}
