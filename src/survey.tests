fn at_spacings(spacings: [F64], values: [F64]) -> List<Sounding> {
  List.filled_by(spacings.size, k => Sounding { spacing: spacings[k], measured: values[k] })
}

fn doubling(values: [F64]) -> List<Sounding> {
  at_spacings(List.filled_by(values.size, k => 2.0.powi(k)), values)
}

fn is_near(soil: Soil, upper: F64, depth: F64, lower: F64) -> Bool {
  below = soil.lower else return false
  [soil.resistivity / upper, metres(below.depth) / depth, below.resistivity / lower].all(
    share => share.is_near(1.0, 0.02)
  )
}

test "a resistivity is rounded to four figures" {
  expect [150.06, 0.00123456, 99_996.0, 123_456_789.0].map(value => "{rounded(value)}")
    == ["150.1", "0.001235", "100000", "123500000"]
}

test "a clean survey gives back its soil" {
  survey = Survey(doubling([491.0, 443.0, 288.0, 107.0, 55.0, 51.0]))
  expect is_near(survey.soil, 500.0, 3.0, 50.0) and survey.misfit <= 0.4
}

test "a noisy survey gives the same soil in any order" {
  ordered = Survey(doubling([112.0, 131.0, 233.0, 360.0, 590.0, 735.0]))
  expect is_near(ordered.soil, 103.0, 2.09, 1000.0) and 3.85 <= ordered.misfit <= 4.2

  mixed = Survey([3, 0, 5, 1, 4, 2].map(k => ordered.soundings[k]))
  expect (mixed.soil, mixed.misfit) == (ordered.soil, ordered.misfit)
}

test "one resistivity is used up to a misfit of 3%, though two layers would fit better" {
  flat = Survey(doubling([151.0, 148.0, 153.0, 150.0, 147.0, 152.0]))
  expect flat.soil == Soil { resistivity: 150.1 } and flat.misfit.is_near(1.4, 0.05)
  expect Survey(doubling([97.0, 97.0, 103.0, 103.0])).soil == Soil { resistivity: 99.82 }
  expect Survey(doubling([96.9, 96.9, 103.0, 103.0])).soil.lower is not none
}

fn best_fit(soundings: [Sounding]) -> PoorFit {
  survey = Survey(soundings) catch poor { return poor }
  PoorFit { soil: survey.soil, misfit: survey.misfit }
}

test "a survey is refused once its least misfit is over 15%" {
  three_layers = doubling([100.0, 160.0, 400.0, 380.0, 150.0, 60.0])
  expect Survey(three_layers) fails PoorFit { .. }
  expect best_fit(three_layers).misfit.is_near(42.0, 0.5)

  // No soil can do better than the mean, where one spacing reads both high and low.
  spacings = [1.0, 2.0, 4.0, 8.0, 1.0, 2.0, 4.0, 8.0]
  expect Survey(at_spacings(spacings, List.filled(4, 84.9) + List.filled(4, 115.1))) succeeds
  expect Survey(at_spacings(spacings, List.filled(4, 84.8) + List.filled(4, 115.2))) fails PoorFit {
    ..,
  }
}

// The best fit has a contrast of about 0.9, in a valley that a coarse scan steps over.
test "a slight contrast isn't missed for a great one that's too deep to show" {
  set_time_limit(120s)
  wavy = at_spacings([0.11, 0.59, 2.01, 4.16, 8.98], [213.44, 180.37, 214.32, 216.57, 198.48])
  expect Survey(wavy).misfit <= 6.65

  spacings = [0.13, 0.14, 0.23, 1.53, 1.91, 7.9, 15.31, 20.62]
  values = [222.42, 219.61, 200.15, 206.94, 198.67, 185.81, 221.52, 198.93]
  expect Survey(at_spacings(spacings, values)).misfit <= 5.33
}

type Percent = Int where 0 <= it <= 100

fn between(low: F64, high: F64, percent: Percent) -> F64 {
  low * (high / low).pow(F64(percent) / 100.0)
}

fn soil_at(top: F64, depth: Percent, contrast: Percent) -> Soil {
  lower = Lower {
    depth: Thickness(millimetres(between(0.5, 100.0, depth)) else panic("it's in range")),
    resistivity: top * between(0.01, 100.0, contrast),
  }

  Soil { resistivity: top, lower }
}

data Noisy { spacing: Percent, noise: Percent }

test "no soil that could be entered fits better, by over 0.2 of a point" (
  depth: Percent,
  contrast: Percent,
  readings: [Noisy; 5],
  is_wild: Bool,
) {
  set_time_limit(120s)
  truth = soil_at(100.0, depth, contrast)
  spacings = readings.map(each => between(0.1, 999.0, each.spacing))
  clean = wenner.fitted(truth, at_spacings(spacings, List.filled(5, 1.0)))
  spread = if is_wild { 5.0 } else { 1.05 }
  soundings = at_spacings(
    spacings,
    List.filled_by(5, k => clean[k] * between(1.0 / spread, spread, readings[k].noise)),
  )

  found = best_fit(soundings)
  if found.soil.lower is none {
    expect found.misfit <= 3.001
    return
  }

  expect found.misfit <= wenner.misfit(truth, soundings) + 0.2
  for other_contrast in 0..=100 by 10 {
    for other_depth in 0..=100 by 10 {
      shape = wenner.fitted(soil_at(1.0, other_depth, other_contrast), soundings)
      expect found.misfit <= best_scale(soundings, shape, 1.0).misfit + 0.2
    }
  }
}
