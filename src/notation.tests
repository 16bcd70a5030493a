test "a place reads back as it was written" (written: Place) {
  expect place(place_text(written)) == written
}

test "a number that's out of range, or isn't one, is refused" {
  expect quantity(each("0", "-4", "1e10", "nan", "inf", "4V", "")) fails Mistake { .. }
  expect place(each("1,2", "1,2,3,4", "1,2,-0.5", "1e8,0,0", "1,,2")) fails Mistake { .. }
  expect count(each("-1", "2.5")) fails Mistake { .. }
  expect length("0.0001") fails Mistake { message: `expected a length above 0, but found "0.0001"` }
}

expect outline(["0,0", "4,0", "0,4", "0,0"]) == outline(["0,0", "4,0", "0,4"])
expect outline(["0,0", "4,4", "4,0", "0,4"]) fails Mistake { .. }
expect conductor(:wire, place("1,1,1"), place("1,1,1"), 10.0) fails Mistake { .. }
expect conductor_text(rod(place("1.5,-2,0.5"), 3000, 16.0)) == "rod 1.5,-2,0.5 length 3 diameter 16"
