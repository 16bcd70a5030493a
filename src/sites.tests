// Designs that several files of the command's tests begin with.
import ./sketch { Sketch }

// It passes as it's drawn.
pub const site = Sketch {
  step_limit: 600,
  touch_limit: 600,
  property: "-4,-4 14,-4 14,14 -4,14",
  lines: "mesh 0,0 10,10 depth 0.5 wires 2 by 2 diameter 10",
}

// It runs under that site, without touching it.
pub const pipe = "metal 5,-9,1 5,3,1 diameter 100"

pub fn yard_in(ground: Str, step_limit: Int, touch_limit: Int) -> Sketch {
  Sketch {
    ground,
    fault: "1000 at 0,0,0.5",
    step_limit,
    touch_limit,
    property: "-3,-3 23,-3 23,23 -3,23",
    lines: """
      yard 0,0 20,0 20,20 0,20
      mesh 0,0 20,20 depth 0.5 wires 3 by 3 diameter 10
      """,
  }
}

// The good soil begins 8 m down.
pub fn dry_yard(stock: Str) -> Sketch {
  Sketch {
    ground: "soil 1000 to 8 then 20",
    fault: "500 at 0,0,0.5",
    step_limit: 600,
    property: "0,0 6,0 6,4 0,4",
    lines: """
      yard 0,0 6,0 6,4 0,4
      mesh 0,0 6,4 depth 0.5 wires 2 by 2 diameter 10
      stock {stock}
      """,
  }
}

pub const threaded = "500 rods length 3 diameter 16"
