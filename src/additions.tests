import ./design_file
import ./fixtures { place, rod, wire }

// An L, without the quarter where x and y are both above 10.
fn site() -> Additions {
  Additions.new(design_file.parse("""
    soil 100
    fault 200 at 0,0,0.5
    step-limit 600
    touch-limit 600
    property 0,0 20,0 20,10 10,10 10,20 0,20
    stock 2 rods length 3 diameter 16
    wire 0,20,0.5 0,0,0.5 20,0,0.5 diameter 10
    metal 5,4,0.5 5,6,0.5 diameter 10
    """))
}

test "a wire may follow the boundary, but can't pass it or cut across a notch" {
  var additions = site()
  expect additions.add(wire(20, 0, 20, 10))
  expect not additions.add(wire(20, 5, 20.001, 6))
  expect not additions.add(wire(20, 1, 0, 20))
  expect additions.add(wire(20, 0, 0, 20))
  expect additions.conductors.size == 2
}

test "every rod in stock can be used, and then only wire" {
  var additions = site()
  expect additions.add(rod(1, 0, 0.5, 3)) and additions.add(rod(5, 0, 0.5, 3))
  expect not additions.add(rod(9, 0, 0.5, 3))
  expect additions.add(wire(9, 0, 9, 5))
}

test "wire can't be driven down in place of a rod when the stock is used up" {
  var additions = site()
  expect additions.add(rod(1, 0, 0.5, 3)) and additions.add(rod(5, 0, 0.5, 3))
  expect not additions.add(Conductor { ..rod(9, 0, 0.5, 3), kind: :wire })
}

test "a rod is refused within a metre of another, and only then" {
  var additions = site()
  expect additions.add(rod(1, 0, 0.5, 3))
  expect not additions.add(rod(2, 0, 0.5, 3)) and additions.add(rod(2.02, 0, 0.5, 3))
}

test "only wire and the stock's own rods can be added" {
  var additions = site()
  expect not additions.add(rod(1, 0, 0.5, each(2.999, 3.001)))
  expect not additions.add(Conductor { ..rod(1, 0, 0.5, 3), diameter: 19.0 })
  expect not additions.add(Conductor { ..rod(1, 0, 0.5, 3), to: place(2, 0, 3.5) })
  expect not additions.add(Conductor { ..rod(1, 0, 0.5, 3), kind: :metal })
}

test "new copper has to join the grid, and keep clear of loose metal" {
  var additions = site()
  expect not additions.add(rod(8, 3, 0.5, 3))
  expect not additions.add(wire(5, 0, 5, each(3.7, 4.0, 5.0)))
  expect additions.add(wire(5, 0, 5, 3.68))
  expect additions.add(wire(5, 3, 8, 3)) and additions.add(rod(8, 3, 0.5, 3))
}
