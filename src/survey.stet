// Fits a soil to a survey.
import parallel
import ./design { Quantity }
import ./plan { metres, millimetres }
import ./soil { Lower, Soil, Thickness, least_thickness, most_contrast, most_thickness }
import ./wenner { Curve, Sounding }

// These are percentages.
const uniform_misfit = 3.0
pub const most_misfit = 15.0

// The soundings are in the order that they were given.
pub type Survey {
  pub readonly soundings: List<Sounding>,
  pub readonly soil: Soil,
  pub readonly misfit: F64,
}
  claim identical(@misfit, wenner.misfit(@soil, @soundings))
  claim @misfit <= 15.0

// Two layers don't describe the ground. These are the best.
pub data PoorFit { soil: Soil, misfit: F64 }

pub fn Survey.new(soundings: [Sounding]) -> Survey {
  require soundings.size > 0
  claim if succeeds { identical(result.soundings, soundings) }

  soil = best_soil(soundings.sorted_by(each => (each.spacing, each.measured)))
  misfit = wenner.misfit(soil, soundings)
  if not (misfit <= most_misfit) { fail PoorFit { soil, misfit } }
  Survey { soundings, soil, misfit }
}

// The best depth can jump as the contrast changes, which makes narrow valleys. So the contrast is
// scanned in steps of under 3%.
const contrast_steps = 384
const depth_steps = 48

// The top layer's resistivity is solved for. The depth and the contrast are searched for, on
// logarithmic scales.
fn best_soil(soundings: [Sounding]) -> Soil {
  uniform = best_scale(soundings, List.filled(soundings.size, 1.0), 1.0)
  if uniform.misfit <= uniform_misfit { return Soil { resistivity: Quantity(rounded(uniform.at)) } }

  ratio = least(
    1.0 / most_contrast,
    most_contrast,
    contrast_steps,
    tried => best_depth(soundings, tried).misfit,
  ).at
  depth = Thickness(millimetres(best_depth(soundings, ratio).at) else panic("it's in range"))
  exact = best_top(soundings, Curve(ratio), ratio, metres(depth)).at

  // Rounding mustn't take the contrast past what `soil` accepts.
  upper = rounded(exact)
  lower = rounded((exact * ratio).clamp(upper / most_contrast, upper * most_contrast))
  Soil { resistivity: Quantity(upper), lower: Lower { depth, resistivity: Quantity(lower) } }
}

// To four figures. Whole powers of ten are exact, so the result prints as just those figures.
pub fn rounded(value: F64) -> F64 {
  places = 3 - (value.log10().floor().to_int() else panic("a resistivity is above 0"))
  if places >= 0 { return value.round_to(places) }

  unit = 10.0.powi(-places)
  (value / unit).round() * unit
}

// The value of one unknown that gives the least misfit.
data Best { at: F64, misfit: F64 }

fn best_depth(soundings: [Sounding], ratio: F64) -> Best {
  curve = Curve(ratio)
  least(metres(least_thickness), metres(most_thickness), depth_steps, depth => {
    best_top(soundings, curve, ratio, depth).misfit
  })
}

fn best_top(soundings: [Sounding], curve: Curve, ratio: F64, depth: F64) -> Best {
  best_scale(soundings, soundings.map(each => curve.at(each.spacing, depth)), ratio)
}

// Scales a shape to fit the soundings, keeping both the scale and `ratio` times it in the range of
// a resistivity.
fn best_scale(soundings: [Sounding], shape: [F64], ratio: F64) -> Best {
  shares = List.filled_by(shape.size, k => shape[k] / soundings[k].measured)
  (low, high) = (design.least_quantity / min(ratio, 1.0), design.most_quantity / max(ratio, 1.0))
  scale = (shares.sum() / shares.sum(share => share * share)).clamp(low, high)
  mean_square = shares.sum(share => (scale * share - 1.0).powi(2)) / F64(shares.size)
  Best { at: scale, misfit: 100.0 * mean_square.sqrt() }
}

// How many of a scan's valleys are followed down.
const valleys = 3

fn least(low: F64, high: F64, steps: Size, misfit_at: pure fn(F64) -> F64) -> Best {
  scan = parallel.filled_by(steps + 1, k => {
    at = if k == steps { high } else { low * (high / low).pow(F64(k) / F64(steps)) }
    Best { at, misfit: misfit_at(at) }
  })

  var found = List<(Best, F64, F64)>()
  for k, here in scan {
    (before, after) = (scan[max(k - 1, 0)], scan[min(k + 1, steps)])
    if here.misfit <= min(before.misfit, after.misfit) { found.push((here, before.at, after.at)) }
  }

  found.sort_by(((here, _, _)) => here.misfit)
  floors = parallel.map(
    found.first_items(valleys),
    ((here, from, to)) => descend(here, from, to, misfit_at),
  )
  floors.min_by(floor => floor.misfit) else panic("a scan has a lowest point")
}

// A golden-section search, which tries the wider side of the best point so far.
fn descend(start: Best, from: F64, to: F64, misfit_at: fn(F64) -> F64) -> Best {
  var best = start, low = from, high = to
  while high > low * 1.0001 {
    wider = if high - best.at > best.at - low { high } else { low }
    at = best.at + 0.382 * (wider - best.at)
    var other = Best { at, misfit: misfit_at(at) }
    if other.misfit < best.misfit { swap(edit best, edit other) }
    if other.at > best.at { high = other.at } else { low = other.at }
  }

  best
}
