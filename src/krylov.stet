// Solves a large system from rough corrections, by the generalized conjugate residual method.
import math
import ./linear { subtract_scaled }

// A change to the values, and what it does to the errors. That has a length of 1.
data Direction { change: List<F64>, effect: List<F64> }

// Changes `values` until no error is over `allowed`, or `turns` have passed, and returns the errors
// that are left. `errors` is linear in the values, and `correct` guesses a change that removes
// some. Each guess is mixed with all the earlier ones, so the errors shrink even if the guesses are
// poor.
pub fn refine(
  edit values: [F64],
  allowed: F64,
  turns: Size,
  errors: fn([F64]) -> List<F64>,
  correct: fn([F64]) -> List<F64>,
) -> List<F64> {
  var left = errors(values), tried = List<Direction>()
  while tried.size < turns and not left.all(error => error.abs() <= allowed) {
    var change = correct(left)
    var effect = errors(change)
    for earlier in tried {
      overlap = math.dot(effect, earlier.effect)
      subtract_scaled(edit effect, earlier.effect, overlap)
      subtract_scaled(edit change, earlier.change, overlap)
    }

    length = math.dot(effect, effect).sqrt()
    direction = Direction {
      change: change.map(each => each / length),
      effect: effect.map(each => each / length),
    }

    amount = math.dot(left, direction.effect)
    subtract_scaled(edit left, direction.effect, amount)
    subtract_scaled(edit values, direction.change, amount)
    tried.push(direction)
  }

  left
}
