// The first value has to stay as it is, and the errors are 0 when each is twice the one before.
fn doubling_errors(values: [F64]) -> List<F64> {
  List.filled_by(values.size - 1, k => values[k + 1] - 2.0 * values[k])
}

test "guesses that overshoot still lead to the answer, and too few turns leave the errors" {
  turns = each(1, 4)
  var values: List<F64> = [1.0, 0.0, 5.0, 1.0, 3.0]
  left = refine(
    edit values,
    1e-9,
    turns,
    doubling_errors,
    errors => [0.0] + errors.map(each => -7.0 * each),
  )
  expect every k, error in doubling_errors(values) { error.is_near(left[k], 1e-9) }
  expect values[0] == 1.0 and values[4].is_near(16.0, 1e-6) == (turns == 4)
}
