import ./layers { Layers }
import ./soil { Lower }

fn soundings(pairs: [(F64, F64)]) -> List<Sounding> {
  pairs.map(((spacing, measured)) => Sounding { spacing, measured })
}

const spacings = [0.1, 1.0, 3.0, 10.0, 30.0, 100.0, 1000.0]

test "the readings are those of the textbook's series" {
  (lower, depth) = (each(1.0, 10.0, 99.0, 100.0, 300.0, 10_000.0), each(500, 3000, 100_000))
  soil = Soil { resistivity: 100.0, lower: Lower { depth, resistivity: lower } }
  k = (lower - 100.0) / (lower + 100.0)
  for index, found in fitted(soil, soundings(spacings.map(spacing => (spacing, 1.0)))) {
    var total = 0.0
    for n in 1..1500 {
      x = 2.0 * F64(n) * F64(depth) / 1000.0 / spacings[index]
      total += k.powi(n) * (1.0 / (1.0 + x * x).sqrt() - 1.0 / (4.0 + x * x).sqrt())
    }

    expect (found / (100.0 * (1.0 + 4.0 * total))).is_near(1.0, 1e-5)
  }
}

test "a survey sees the same soil that the grid is solved in" {
  soil = Soil {
    resistivity: 1.0,
    lower: Lower { depth: 3000, resistivity: each(0.01, 0.3, 100.0) },
  }

  ground = Layers.of(soil) else panic("they differ")
  for spacing in spacings {
    [near, far] = [spacing, 2.0 * spacing].map(across => {
      ground.at_surface(0.0).sum(0.0, depth => 1.0 / across.hypot(depth))
    }) else panic("there are 2")

    expect (fitted(soil, soundings([(spacing, 1.0)]))[0] / (spacing * (near - far))).is_near(
      1.0,
      2e-3,
    )
  }
}

test "an error is a share of what was measured, and every reading counts in the misfit" {
  expect Sounding { spacing: 1.0, measured: 200.0 }.error(100.0) == -50.0
  repeated = soundings([(1.0, 200.0), (1.0, 100.0), (2.0, 100.0), (4.0, 100.0)])
  expect misfit(Soil { resistivity: 100.0 }, repeated) == 25.0
}
