test "a system is solved though it isn't symmetric, and its first pivot is 0" {
  solved = Lu.new([[0.0, 2.0, 1.0], [1.0, 1.0, 0.0], [4.0, -1.0, 3.0]]).solve([7.0, 3.0, 11.0])
  expect every k, value in solved { value.is_near(F64(k + 1), 1e-12) }
}
