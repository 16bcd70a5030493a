// Current bounces between the surface and the boundary under the top layer, so a source acts as an
// endless ladder of images. Rung n is n round trips away, and has the reflection to the power of n
// as its weight. At the greatest contrast a thousand rungs matter, but a few can stand in for them.
import math

// `trips` needn't be whole.
pub data Rung { trips: F64, weight: F64 }

// What the boundary sends back of a current that meets it from above, from -1 to 1. `ratio` is the
// lower resistivity over the upper.
pub fn reflection_for(ratio: F64) -> F64 { (ratio - 1.0) / (ratio + 1.0) }

// Above this reflection, the far rungs matter too much to be folded into the near ones.
const slow_fading = 0.4

// Returns `count` rungs that raise the same voltages as the whole ladder. At worst, 8 are good to 3
// digits and 12 to 5. The first is exact, since it may be right beside the place that feels it.
pub fn rungs(reflection: F64, count: Size) -> List<Rung> {
  require reflection.abs() < 1.0, count >= 2

  rest = if reflection > slow_fading {
    spread(reflection, count - 1)
  } else {
    folded(reflection, count - 1)
  }

  [Rung { trips: 0.0, weight: 1.0 }] + rest
}

// Keeps rungs 1 to `count`, and tapers their weights to make up for the rest.
//
// The weights are the terms of K x / (1 - K x), where x is what one trip leaves of a ripple in the
// voltage. This is the polynomial that matches that at Chebyshev's points. One is x = 1, so the
// total is exact, which matters where the images all but cancel.
fn folded(reflection: F64, count: Size) -> List<Rung> {
  // The share that the polynomial misses. It's 0 at each of the points, and 1 at x = 1 / K.
  var missed: List<F64> = [1.0]
  for k in 0..count {
    point = (math.pi / 2.0 * F64(k) / F64(count)).cos().powi(2)
    scale = reflection / (1.0 - reflection * point)
    missed.insert(0, 0.0)
    for power in 0..=k { missed[power] -= point * missed[power + 1] }
    for edit term in missed { term *= scale }
  }

  var found = List<Rung>(), weight = 1.0
  for power in 0..count {
    weight = reflection * (weight - missed[power])
    found.push(Rung { trips: F64(power + 1), weight })
  }

  found
}

// Gauss's rule for the rungs from 1 on. Their voltages change smoothly with the logarithm of their
// distance, so that's the scale that it's worked out on.
fn spread(reflection: F64, count: Size) -> List<Rung> {
  last = (F64.epsilon().ln() / reflection.ln()).to_int() else panic("the rungs fade")
  places = List.filled_by(last, k => F64(k + 2).ln())
  weights = List.filled_by(last, k => reflection.powi(k + 1))
  terms = recurrence(places, weights, count)
  List.filled_by(count, k => {
    place = root(terms, k, places[last - 1])
    Rung { trips: place.exp() - 1.0, weight: weights.sum() * share_at(terms, place) }
  })
}

// Gives one orthonormal polynomial from the two before it, as
// `next` = ((x - `centre`) `current` - `below` `previous`) / `above`.
data Term { centre: F64, below: F64, above: F64 }

// Stieltjes's method. Each polynomial is held as its values times the roots of the weights.
fn recurrence(places: [F64], weights: [F64], count: Size) -> List<Term> {
  total = weights.sum()
  var current = weights.map(weight => (weight / total).sqrt())
  var previous = List.filled(places.size, 0.0), below = 0.0, terms = List<Term>()
  for _ in 0..count {
    centre = math.sum_of_pairs(places, current, (place, value) => place * value * value)
    next = List.filled_by(places.size, k => (places[k] - centre) * current[k] - below * previous[k])
    above = math.dot(next, next).sqrt()
    terms.push(Term { centre, below, above })
    previous = replace(edit current, next.map(value => value / above))
    below = above
  }

  terms
}

// The value of every polynomial at a place, from the constant one up.
fn values_at(terms: [Term], place: F64) -> List<F64> {
  var values: List<F64> = [1.0], previous = 0.0
  for k, term in terms {
    values.push(((place - term.centre) * values[k] - term.below * previous) / term.above)
    previous = values[k]
  }

  values
}

// The last polynomial's root that has `index` others above it. The values change sign once for each
// root that's above a place.
fn root(terms: [Term], index: Size, highest: F64) -> F64 {
  var low = 0.0, high = highest
  while high - low > 1e-12 {
    middle = (low + high) / 2.0
    changes = values_at(terms, middle).chunks_by(value => value < 0.0).size - 1
    if changes > index { low = middle } else { high = middle }
  }

  low
}

// The share of the weight that belongs at a root.
fn share_at(terms: [Term], place: F64) -> F64 {
  1.0 / values_at(terms, place).sum(value => value * value)
}
