// The voltage that's `across` from a ladder whose first rung is `down` below, in round trips.
fn voltage(ladder: [Rung], across: F64, down: F64) -> F64 {
  ladder.sum(rung => rung.weight / across.hypot(down + rung.trips))
}

fn whole(reflection: F64) -> List<Rung> {
  List.filled_by(1500, n => Rung { trips: F64(n), weight: reflection.powi(n) })
}

const greatest = 99.0 / 101.0

test "a few rungs raise the voltage that the whole ladder does, near and far" {
  reflection = each(-greatest, -0.8, -0.3, 0.0, 1e-9, 0.4, 0.41, 0.8, 0.95, greatest)
  (count, tolerance) = each((8, 5e-4), (12, 5e-6))
  (few, every_rung) = (rungs(reflection, count), whole(reflection))
  expect few.size == count and few[0] == every_rung[0]
  for step in -4..20 {
    for down in [0.0, 0.5, 30.0] {
      across = 1.7.powi(step)

      // On the surface, the source counts once and the other rungs twice. Over a good conductor,
      // they all but cancel.
      own = 1.0 / across.hypot(down)
      exact = 2.0 * voltage(every_rung, across, down) - own
      expect ((2.0 * voltage(few, across, down) - own) / exact).is_near(1.0, tolerance)
    }
  }
}

type Permille = Int where -980 <= it <= 980

test "whatever the reflection, the weights add up to the whole ladder's" (permille: Permille) {
  reflection = F64(permille) / 1000.0
  ladder = rungs(reflection, each(8, 12))
  expect (ladder.sum(rung => rung.weight) * (1.0 - reflection)).is_near(1.0, 1e-9)
  expect ladder[1..].all(rung => rung.trips >= 0.999)
}
