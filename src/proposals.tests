import ./fixtures { place, rod, wire }
import ./notation
import ./sketch { Sketch }

fn additions_to(lines: Str, property: Str) -> Additions {
  Additions.new(Sketch { step_limit: 600, touch_limit: 600, property, lines }.design())
}

fn site(property: Str, more: Str = "") -> Additions {
  additions_to("mesh 0,0 20,20 depth 0.5 wires 3 by 3 diameter 10\n{more}", property)
}

const roomy = "-9,-9 29,-9 29,29 -9,29"
const stock = "stock 1 rods length 3 diameter 16"

fn for_touch(x: F64, y: F64, additions: Additions) -> List<Proposal> {
  near(:touch(vec2(x, y), 0), additions)
}

test "the middle of a mesh gets wires across it, and a rod on a spur" {
  found = for_touch(5, 4, site(roomy, stock))
  expect found.has([wire(0, 4, 10, 4)]) and found.has([wire(0, 4, 20, 4)])
  expect found.has([wire(5, 0, 5, 4), rod(5, 4, 0.5, 3)])
}

test "a spot outside the grid gets one side of a ring, tied to the grid" {
  expect for_touch(5, -1, site(roomy)).has([wire(5, 0, 5, -1), wire(-1, -1, 21, -1)])
}

test "a wire may have a loose end outside the grid, but not inside it" {
  expect for_touch(5, -1, site(roomy)).has([wire(5, 0, 5, -3)])
  expect not for_touch(5, 4, site(roomy)).has([wire(5, 0, 5, 4)])
}

test "no wire is laid close beside another" {
  expect not for_touch(5, 0.5, site(roomy)).has([wire(0, 0.5, 10, 0.5)])
  expect for_touch(5, 1, site(roomy)).has([wire(0, 1, 10, 1)])
}

test "a step gets deeper wire" {
  found = near(:step(vec2(5.0, 0.0), vec2(5.0, -1.0)), site(roomy))
  expect found.any(proposal => proposal.has(wire(-1, -1, 21, -1, depth: 1.2)))
}

test "a wire is shortened to fit the property" {
  found = for_touch(5, -1, site("2,-9 12,-9 12,29 2,29")).flat_map(proposal => proposal)
  expect found.any(each => each.from.depth == each.to.depth and each.length().is_near(10.0, 0.02))
  expect found.all(each => each.ends().all(end => 2.0 <= end.x <= 12.0))
}

test "no rod is proposed with none in stock, or beside another" {
  expect not for_touch(5, 4, site(roomy)).any(found => found.any(each => each.kind == :rod))

  crowded = site(roomy, "{stock}\nrod 5.5,0,0.5 length 3 diameter 16")
  expect for_touch(5, 4, site(roomy, stock)).has([rod(5, 0, 0.5, 3)])
  expect not for_touch(5, 4, crowded).has([rod(5, 0, 0.5, 3)])
  expect for_touch(5, 4, crowded).has([rod(3.5, 0, 0.5, 3)])
}

test "a rod is proposed at each length that may be coupled, and that's left in stock" {
  (in_stock, longest) = each((9, 3), (3, 3), (2, 2), (1, 1))
  found = for_touch(5, 4, site(roomy, "stock {in_stock} rods length 3 diameter 16 coupled 3"))
  for count in 1..=4 {
    expect found.has([rod(5, 0, 0.5, F64(3 * count))]) == (count <= longest)
    expect found.has([wire(5, 0, 5, 4), rod(5, 4, 0.5, F64(3 * count))]) == (count <= longest)
  }
}

fn drawing(conductors: Str, property: Str = roomy) -> Additions {
  additions_to("{stock}\n{conductors}", property)
}

// The level wires that are proposed for a touch, as their depths and diameters.
fn wire_sizes(x: F64, y: F64, additions: Additions) -> List<(Int, F64)> {
  var sizes = List<(Int, F64)>()
  for each in for_touch(x, y, additions).flat_map(proposal => proposal) {
    if each.from.depth == each.to.depth { sizes.push_unique((each.from.depth, each.diameter)) }
  }

  sizes
}

test "new wire copies the nearest level wire, but is at least 0.3 m deep" {
  additions = drawing("""
    wire 0,0,0.5 0,0,0.8 20,0,0.8 20,20,0.1 diameter 12
    wire 20,20,0.1 0,20,0.1 diameter 8
    """)
  expect wire_sizes(5, -2, additions) == [(800, 12.0)]
  expect wire_sizes(5, 22, additions) == [(300, 8.0)]
  expect wire_sizes(2, 0, drawing("rod 0,0,0.5 length 3 diameter 16")) == [(500, 10.5)]
}

test "a new rod never stands at the surface, even beside wire that does" {
  found = for_touch(5, 1, drawing("wire 0,0,0.5 0,0,0 20,0,0 diameter 10"))
  rods = found.flat_map(proposal => proposal).filter(each => each.kind == :rod)
  expect rods.size > 0 and rods.all(each => each.from.depth >= 300)
}

type Across = Int where -9 <= it <= 29
type Rods = Int where 0 <= it <= 2

// `additions` would refuse such wire, so this looks at the ideas before they're sifted.
test "no idea has wire deeper than a trench, however many rods are left" (
  x: Across,
  y: Across,
  in_stock: Rods,
) {
  var additions = site(roomy, "stock {in_stock} rods length 6 diameter 16")
  for k in 0..each(0, in_stock) { expect additions.add(rod(F64(k) * 10.0, 0, 0.5, 6)) }

  spot = vec2(F64(x), F64(y))
  for probe in [Probe.touch(spot, 0), :step(spot, spot + vec2(0.0, 1.0))] {
    for idea in ideas(probe, additions).flat_map(proposal => proposal) {
      expect idea.kind == :rod or max(idea.from.depth, idea.to.depth) <= 1200
    }
  }
}

type Near = Int where -4 <= it <= 8
type Tenths = Int where 0 <= it <= 20

table Bore | diameter: Diameter {
  rail     | 20.0
  main     | 300.0
  tank     | 1200.0
}

// It begins under the mesh's corner, and is upright if it ends there too.
data Pipe { x: Near, y: Near, depths: (Tenths, Tenths), bore: Bore }

fn Pipe.conductor(self) -> Conductor {
  is_stub = max(@x.abs(), @y.abs()) < 2
  Conductor {
    kind: :metal,
    from: place(0, 0, F64(@depths.0) / 10.0),
    to: place(F64(@x), F64(@y), F64(@depths.1) / 10.0 + if is_stub { 4.0 } else { 0.0 }),
    diameter: @bore.diameter,
  }
}

// How far a position is from a cylinder with flat ends, or 0 if it's inside.
fn soil_between(metal: Conductor, position: Position) -> F64 {
  (heading, offset) = (
    (metal.to.position() - metal.from.position()) / metal.length(),
    position - metal.from.position(),
  )
  along = offset.dot(heading)
  aside = (offset - heading * along).length() - metal.radius()
  max(aside, 0.0).hypot(max(max(-along, along - metal.length()), 0.0))
}

test "whatever is proposed, its rods miss a bonded pipe and join copper, and no wire goes through" (
  pipe: Pipe,
  spot: (Near, Near),
) {
  metal = pipe.conductor()
  bond = "wire 0,0,0.5 -1,-1,0.5 {notation.place_text(metal.from)} diameter 10"
  additions = site(roomy, "{stock}\n{bond}\n{notation.conductor_text(metal)}")
  feet = vec2(F64(spot.0), F64(spot.1))
  probe = each(Probe.touch(feet, 0), :step(feet, feet + vec2(0.0, 1.0)))
  for proposal in near(probe, additions) {
    for index, added in proposal {
      gaps = List.filled_by(501, k => soil_between(metal, added.axis().at(F64(k) / 500.0)))
      if added.kind == :rod {
        copper = additions.bonded.filter(each => each.kind != :metal) + proposal[..index]
        expect gaps.all(gap => gap >= 0.3) and copper.any(each => each.touches(added))
      } else {
        expect min(gaps[0], gaps[500]) < 1e-5 or gaps.all(gap => gap > 0.0)
        expect max(gaps[0], gaps[500]) > 0.0
      }
    }
  }
}

type Degrees = Int where 0 <= it <= 359
type Inward = Int where 2 <= it <= 10

test "however a site is turned, wire is proposed right across it, and rods on its boundary" (
  degrees: Degrees,
  spot: (Inward, Inward),
) {
  east = plan.toward(F64(degrees).to_radians())
  north = plan.left_of(east)
  feet = east * F64(spot.0) + north * F64(spot.1)
  corners = [vec2(0.0, 0.0), east * 16.0, east * 16.0 + north * 12.0, north * 12.0]
  points = corners.map(corner => notation.point_text(fixtures.point(corner.x, corner.y)))
  ring = "wire {points.join(",0.5 ")},0.5 0,0,0.5 diameter {each(4, 10)}"
  additions = drawing(ring, property: points.join(" "))

  found = for_touch(feet.x, feet.y, additions).filter(proposal => proposal.size == 1)
  added = found.flat_map(proposal => proposal)
  for (first, second) in [(0, 2), (1, 3)] {
    sides = [additions.bonded[first], additions.bonded[second]]
    expect added.any(wire => sides.all(side => side.touches(wire)))
  }

  expect added.count(each => each.kind == :rod) >= 3
}
