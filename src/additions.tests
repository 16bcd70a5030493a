import ./conductor { Place }
import ./fixtures { place, rod, wire }
import ./plan { Point }
import ./sketch { Sketch }

// An L, without the quarter where x and y are both above 10.
fn site(more: Str = "", stock: Str = "2 rods length 3 diameter 16") -> Additions {
  drawn = Sketch {
    step_limit: 600,
    touch_limit: 600,
    property: "0,0 20,0 20,10 10,10 10,20 0,20",
    lines: """
      stock {stock}
      wire 0,20,0.5 0,0,0.5 20,0,0.5 diameter 10
      metal 5,4,0.5 5,6,0.5 diameter 10
      {more}
      """,
  }

  Additions.new(drawn.design())
}

test "a wire may follow the boundary, but can't pass it or cut across a notch" {
  var additions = site()
  expect additions.add(wire(20, 0, 20, 10))
  expect not additions.add(wire(20, 5, 20.001, 6))
  expect not additions.add(wire(20, 1, 0, 20))
  expect additions.add(wire(20, 0, 0, 20))
  expect additions.conductors.size == 2
}

test "every rod in stock can be used, and then only wire" {
  var additions = site()
  expect additions.add(rod(1, 0, 0.5, 3)) and additions.add(rod(5, 0, 0.5, 3))
  expect not additions.add(rod(9, 0, 0.5, 3))
  expect additions.add(wire(9, 0, 9, 5))
}

test "wire can't be driven down in place of a rod when the stock is used up" {
  var additions = site()
  expect additions.add(rod(1, 0, 0.5, 3)) and additions.add(rod(5, 0, 0.5, 3))
  expect not additions.add(Conductor { ..rod(9, 0, 0.5, 3), kind: :wire })
}

type Sideways = Int where 0 <= it <= 3
type Down = Int where 1 <= it <= 60

// In tenths of a metre.
data Thrust { sideways: Sideways, down: Down }

// The site has a deep wire and a deep rod too, which mustn't excuse it.
test "wire can't be driven below a trench, at any slant or in any number of pieces" (
  thrusts: List<Thrust>,
) {
  var additions = site("wire 0,20,0.5 0,20,9 9,20,9 diameter 10\nrod 14,0,0.5 length 6 diameter 16")
  var top = place(15, 0, 0.5)
  for thrust in thrusts {
    point = Point { ..top.point, x: max(top.point.x - thrust.sideways * 100, 14_000) }
    bottom = Place { point, depth: top.depth + thrust.down * 100 }
    is_added = additions.add(Conductor { kind: :wire, from: top, to: bottom, diameter: 16.0 })
    expect is_added == (bottom.depth <= 1200)
    if is_added { top = bottom }
  }
}

test "a rod is refused within a metre of another, and only then" {
  var additions = site()
  expect additions.add(rod(1, 0, 0.5, 3))
  expect not additions.add(rod(2, 0, 0.5, 3)) and additions.add(rod(2.02, 0, 0.5, 3))
}

test "only wire and the stock's own rods can be added" {
  var additions = site()
  expect not additions.add(rod(1, 0, 0.5, each(2.999, 3.001)))
  expect not additions.add(Conductor { ..rod(1, 0, 0.5, 3), diameter: 19.0 })
  expect not additions.add(Conductor { ..rod(1, 0, 0.5, 3), to: place(2, 0, 3.5) })
  expect not additions.add(Conductor { ..rod(1, 0, 0.5, 3), kind: :metal })
}

test "a coupled rod is a whole number of lengths, and no more than are allowed" {
  most = each(1, 2, 3, 10)
  for tenths in -4..=270 {
    var additions = site(stock: "99 rods length 2.4 diameter 16 coupled {most}")
    is_allowed = any count in 1..=most { tenths == count * 24 }
    expect additions.add(rod(1, 0, 0.5, F64(tenths) / 10.0)) == is_allowed
  }
}

test "each length of a coupled rod is taken from the stock" {
  var additions = site(stock: "5 rods length 3 diameter 16 coupled 3")
  expect additions.add(rod(1, 0, 0.5, 9))
  expect not additions.add(rod(5, 0, 0.5, 9)) and additions.add(rod(5, 0, 0.5, 6))
  expect not additions.add(rod(9, 0, 0.5, 3))
}

test "a coupled rod keeps clear of loose metal that a single one stops short of" {
  var additions = site("metal 1,-3,7 1,3,7 diameter 100", "9 rods length 3 diameter 16 coupled 3")
  expect not additions.add(rod(1, 0, 0.5, 9)) and additions.add(rod(1, 0, 0.5, 6))
}

test "new copper has to join the grid, and keep clear of loose metal" {
  var additions = site()
  expect not additions.add(rod(8, 3, 0.5, 3))
  expect not additions.add(wire(5, 0, 5, each(3.7, 4.0, 5.0)))
  expect additions.add(wire(5, 0, 5, 3.68))
  expect additions.add(wire(5, 3, 8, 3)) and additions.add(rod(8, 3, 0.5, 3))
}

// It's 300 mm thick, and runs along x = 8.
const bonded_main = "metal 8,-5,1 8,9,1 diameter 300\nwire 8,0,0.5 8,0,1 diameter 10"

test "a rod is refused within 0.3 m of bonded metal, even if it touches copper" {
  var additions = site(bonded_main)
  expect not additions.add(rod(8, 5, 1, 3)) and not additions.add(rod(each(8.0, 8.457), 0, 0.5, 3))
  expect additions.add(rod(8.459, 0, 0.5, 3))
}

test "a wire may end on bonded metal, but can't go through it, along it or rest on it" {
  var additions = site(bonded_main)
  expect not additions.add(wire(7, 8, each(8.15, 8.2, 12.0), 8, depth: 1))
  expect not additions.add(wire(8, 2, 8, 10, depth: 1))
  expect not additions.add(wire(7, 8, 12, 8, depth: 0.848))
  expect additions.add(wire(7, 8, each(7.85, 8.0), 8, depth: 1))
  expect additions.add(wire(8, 2, 12, 5, depth: 1))
}
