// Holds thick metal against a cage of thin wires in its shape, which is solved like any other
// copper.
import math { tau }
import vectors { vec3 }
import ./assessment { assess }
import ./conductor { Conductor, Diameter }
import ./design { Design }
import ./fixtures
import ./line { Position }
import ./safety { most_volts }
import ./sketch { Sketch }

const staves = 20

// With this diameter, a long cage has the resistance of the solid metal. Spokes close its ends.
fn cage(metal: Conductor) -> List<Conductor> {
  (axis, diameter) = (metal.axis(), Diameter(metal.diameter / staves))
  heading = (axis.to - axis.from) / axis.length()
  aside = heading.cross(vec3(0.0, 0.0, 1.0)).normalize() else vec3(1.0, 0.0, 0.0)
  var wires = List<Conductor>()
  for k in 0..staves {
    angle = tau * F64(k) / staves
    out = (aside * angle.cos() + heading.cross(aside) * angle.sin()) * metal.radius()
    wires.push(between(axis.from + out, axis.to + out, diameter))
    for end in [axis.from, axis.to] { wires.push(between(end, end + out, diameter / 2.0)) }
  }

  wires
}

fn between(from: Position, to: Position, diameter: F64) -> Conductor {
  Conductor {
    kind: :wire,
    from: fixtures.place(from.x, from.y, from.z),
    to: fixtures.place(to.x, to.y, to.z),
    diameter: Diameter(diameter),
  }
}

type Decimetres = Int where 3 <= it <= 10
type Lie = upright | level | sloping

// It's beside the corner of a mesh. `gap` and `cover` are the soil beside it and over it.
data Thick { lie: Lie, diameter: Decimetres, gap: Decimetres, cover: Decimetres, is_bonded: Bool }

fn Thick.lines(self) -> Text {
  radius = F64(@diameter) / 20.0
  (x, cover) = (4.0 + F64(@gap) / 10.0, F64(@cover - 2) / 10.0)
  (from, to) = match @lie {
    :upright => ("{x + radius},0,{cover}", "{x + radius},0,{cover + 2.0}")
    :level => ("{x},0,{cover + radius}", "{x + 2.0},0,{cover + radius}")
    :sloping => ("{x + radius},0,{cover + radius}", "{x + radius},-2,{cover + radius + 1.0}")
  }

  bond = if @is_bonded { "wire 4,0,0.5 {from} diameter 10\n" } else { "" }
  "{bond}metal {from} {to} diameter {@diameter * 100}"
}

table Ground | line: Str {
  uniform    | "soil 100"
  over_clay  | "soil 1000 to 1.27 then 50"
  over_rock  | "soil 100 to 0.83 then 2000"
}

test "beside thick metal, the worst step and touch are at most 3% under a cage's, and 10% over" (
  thick: Thick,
  ground: Ground,
) {
  set_time_limit(300s)
  design = Sketch {
    ground: ground.line,
    fault: "100 at 0,0,0.5",
    property: "0,0 4,0 0,4",
    lines: """
      yard 0,0 4,0 4,4 0,4
      mesh 0,0 4,4 depth 0.5 wires 2 by 2 diameter 10
      {thick.lines()}
      """,
  }.design()

  last = design.conductors.size - 1
  without = Design { ..design, conductors: design.conductors[..last], lines: design.lines[..last] }
  (solid, caged) =
    (assess(design).readings, assess(without, cage(design.conductors[last])).readings)
  expect 0.97 <= most_volts(safety.steps(solid)) / most_volts(safety.steps(caged)) <= 1.1
  expect 0.97 <= most_volts(safety.touches(solid)) / most_volts(safety.touches(caged)) <= 1.1
}
