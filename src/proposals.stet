// Suggests copper that might help at a dangerous spot. The planner finds out which really does.
import vectors { Vec3, vec2 }
import ./additions { Additions }
import ./conductor { Conductor, Depth, Diameter, Place }
import ./line { Position }
import ./plan { Outline, Point, Spot, millimetres }
import ./safety { Probe }
import ./segment { shared_stretch }

// Conductors that go in together, in an order in which each joins the grid.
pub type Proposal = List<Conductor>

// How new wire is laid near a spot.
data Pattern { heading: Spot, depth: Depth, diameter: Diameter }

const least_depth = 300
const usual_pattern = Pattern { heading: vec2(1.0, 0.0), depth: 500, diameter: 10.5 }

// A wire that's laid this much deeper, in millimetres, spreads its voltage over more steps.
const extra_depth = 700

// These are in metres.
const distances_out = [0.0, 3.0, 7.0]
const rod_offsets = [-4.5, -1.5, 1.5, 4.5]
const shortest_wire = 0.5
const wire_spacing = 0.75
const round_position = 0.25

// How many metres a short wire runs from its anchor, on a side where there's no metal to meet.
const open_reach = 3.0

// Every proposal that's returned is one that `additions` accepts.
pub fn near(probe: Probe, additions: Additions) -> List<Proposal> {
  ideas(probe, additions).filter(proposal => is_sensible(proposal, additions))
}

fn ideas(probe: Probe, additions: Additions) -> List<Proposal> {
  spot = match probe {
    :touch(feet, _) => feet
    :step(_, to) => to
  }

  pattern = pattern_near(spot, additions.bonded)
  under_spot = Vec3.of(spot, plan.metres(pattern.depth))
  foot = nearest_place(under_spot, additions.grid(), additions.design.property)
  deeper = if probe is :step(_, _) { extra_depth } else { 0 }
  laid = Pattern { ..pattern, depth: Depth.of(pattern.depth + deeper) else return [] }

  var found = rods_around(foot, pattern, additions)
  for anchor in anchors(spot, foot, laid, additions) {
    found.append(spurs_to(anchor, laid, additions))
    found.append(cross_wires(anchor, laid, additions))
  }

  found
}

// Rods at a place on the grid, and to each side of it.
fn rods_around(foot: Place, pattern: Pattern, additions: Additions) -> List<Proposal> {
  var found = rod_at(foot, pattern, additions)
  for heading in pattern.headings() {
    for along in rod_offsets {
      point = rounded(foot.point.spot() + heading * along, additions.design.property) else continue
      found.append(rod_at(Place { ..foot, point }, pattern, additions))
    }
  }

  found
}

// Copper goes under the spot itself, and then farther out from `foot`, its nearest place on the
// grid.
fn anchors(spot: Spot, foot: Place, pattern: Pattern, additions: Additions) -> List<Place> {
  away = pattern.compass().max_by(way => way.dot(spot - foot.point.spot())) else panic("it has 8")
  distances_out.map(out => {
    exact = if out == 0.0 { spot } else { foot.point.spot() + away * out }
    aim = (exact / round_position).map(steps => steps.round()) * round_position
    farthest(foot, aim, pattern, additions)
  })
}

// A wire from the grid to the anchor, alone and with each rod that could stand at its end.
fn spurs_to(anchor: Place, pattern: Pattern, additions: Additions) -> List<Proposal> {
  spur = tie(anchor, pattern, additions.grid(), additions.design.property)
  with_rods = rod_at(anchor, pattern, additions).map(rod => spur + rod)
  may_end_loose = is_outside(anchor, additions.bonded) and not spur.any(wire => plunges(wire))
  if may_end_loose { [spur] + with_rods } else { with_rods }
}

// Level wires through the anchor, along the pattern and across it.
fn cross_wires(anchor: Place, pattern: Pattern, additions: Additions) -> List<Proposal> {
  level = Place { ..anchor, depth: pattern.depth }
  pattern.headings()
    .flat_map(heading => wires_through(level, Pattern { ..pattern, heading }, additions))
}

// Inside the grid, a wire is laid right across a mesh, and isn't left with a loose end.
fn is_outside(place: Place, drawn: [Conductor]) -> Bool {
  hull = Outline.around(drawn.flat_map(metal => [metal.from.point, metal.to.point]))
  not hull.covers(place.point, place.point)
}

// A steep wire that's taller than a usual trench is only a rod, unless it leads to more copper.
fn plunges(wire: Conductor) -> Bool {
  drop = (wire.to.depth - wire.from.depth).abs()
  run = (wire.to.point.spot() - wire.from.point.spot()).length()
  drop > usual_pattern.depth + extra_depth and F64(drop) / 1000.0 > run
}

// New wire copies the nearest level wire that the designer drew.
fn pattern_near(spot: Spot, drawn: [Conductor]) -> Pattern {
  wires = drawn.filter(each => each.kind == :wire and each.from.depth == each.to.depth)
  guide = wires.min_by(each => each.axis().distance(Vec3.of(spot, 0.0))) else return usual_pattern
  Pattern {
    heading: (guide.to.point.spot() - guide.from.point.spot()) / guide.length(),
    depth: max(guide.from.depth, least_depth),
    diameter: guide.diameter,
  }
}

// The nearest whole millimetre. From a boundary that slants, that's outside the property as often
// as not, so one beside it is taken if that's inside.
fn rounded(spot: Spot, property: Outline) -> Point? {
  nearest = try Point.nearest_to(spot)
  if property.covers(nearest, nearest) { return nearest }

  inside = nearest.neighbours().filter(point => property.covers(point, point))
  inside.min_by(point => (point.spot() - spot).length()) else nearest
}

fn nearest_place(position: Position, grid: [Conductor], property: Outline) -> Place {
  metal = grid.min_by(each => each.axis().distance(position)) else panic("the grid has metal")
  nearest = metal.axis().nearest(position)
  Place {
    point: rounded(nearest.xy(), property) else panic("it's between two points"),
    depth: Depth(millimetres(nearest.z) else panic("it's between two depths")),
  }
}

fn Pattern.headings(self) -> [Spot; 2] { [@heading, vec2(-@heading.y, @heading.x)] }

// Copper that runs square or diagonal to the grid is easier to lay out.
fn Pattern.compass(self) -> List<Spot> {
  [along, across] = @headings()
  half = [along, across, (along + across) / 2.0.sqrt(), (along - across) / 2.0.sqrt()]
  half.flat_map(way => [way, -way])
}

fn Pattern.wire(self, from: Place, to: Place) -> Conductor {
  Conductor { kind: :wire, from, to, diameter: @diameter }
}

// Returns `aim` if a wire from `start` has room to reach it, and otherwise the last place on the
// way that it can reach in round steps.
fn farthest(start: Place, aim: Spot, pattern: Pattern, additions: Additions) -> Place {
  way = aim - start.point.spot()
  steps = max(way.x.abs(), way.y.abs()) / round_position
  var reached = start, good = 0.0, bad = steps.ceil() + 1.0, tried = steps.ceil()
  while bad - good > 1.0 {
    end = if tried >= steps { aim } else { aim - way * (1.0 - tried / steps) }
    if rounded(end, additions.design.property) is some(point)
        and additions.has_room_for(pattern.wire(start, Place { point, depth: pattern.depth })) {
      reached = Place { point, depth: pattern.depth }
      good = tried
    } else {
      bad = tried
    }

    tried = ((good + bad) / 2.0).floor()
  }

  reached
}

// The shortest wire that joins a place to the grid, if it needs one.
fn tie(place: Place, pattern: Pattern, grid: [Conductor], property: Outline) -> Proposal {
  if grid.any(metal => metal.contains(place)) { return [] }
  [pattern.wire(nearest_place(place.position(), grid, property), place)]
}

// A rod of each length that the stock allows. One that stood proud of the ground would be one more
// thing to touch.
fn rod_at(place: Place, pattern: Pattern, additions: Additions) -> List<Proposal> {
  // Whatever is driven down counts against the stock.
  claim every proposal in result {
    every conductor in proposal { conductor.kind == :rod }
  }

  stock = additions.design.stock else return []
  top = Place { ..place, depth: max(place.depth, pattern.depth) }
  var found = List<Proposal>()
  for count in 1..=stock.coupled {
    bottom = Place { ..top, depth: Depth.of(top.depth + count * stock.length) else break }
    found.push([Conductor { kind: :rod, from: top, to: bottom, diameter: stock.diameter }])
  }

  found
}

// A short wire that spans one mesh, and a long one that runs across or alongside the whole grid.
fn wires_through(anchor: Place, pattern: Pattern, additions: Additions) -> List<Proposal> {
  (grid, property) = (additions.grid(), additions.design.property)
  origin = anchor.point.spot()
  met = grid.filter_map(metal => crossing(anchor, pattern.heading, metal))
  behind = met.filter(distance => distance < -shortest_wire)
  ahead = met.filter(distance => distance > shortest_wire)

  // Running past the ends by as much as it stands off lets four such wires close into a ring.
  foot = nearest_place(anchor.position(), additions.bonded, property)
  stand_off = (foot.point.spot() - origin).length()
  extent = additions.bonded
    .flat_map(metal => metal.ends().map(end => end - origin))
    .map(end => end.dot(pattern.heading))
    .sorted_by(distance => distance)
  spans = [
    (behind.max() else -open_reach, ahead.min() else open_reach),
    (behind.min() else extent[0] - stand_off, ahead.max() else extent[extent.size - 1] + stand_off),
  ]

  spans.map(((first, last)) => {
    wire = pattern.wire(
      farthest(anchor, origin + pattern.heading * min(first, 0.0), pattern, additions),
      farthest(anchor, origin + pattern.heading * max(last, 0.0), pattern, additions),
    )

    if grid.any(metal => metal.touches(wire)) {
      [wire]
    } else {
      tie(anchor, pattern, grid, property) + [wire]
    }
  })
}

// How far along the heading a level wire from the anchor would meet the metal, if it would.
fn crossing(anchor: Place, heading: Spot, metal: Conductor) -> F64? {
  if metal.from.depth != anchor.depth or metal.to.depth != anchor.depth { return none }

  [from, to] = metal.ends().map(end => end - anchor.point.spot()) else panic("it has two ends")
  if heading.cross(from) * heading.cross(to) >= 0.0 { return none }
  from.cross(to) / heading.cross(to - from)
}

// Returns whether `additions` accepts all of it, and it has no stub and no wire that doubles
// another.
pub fn is_sensible(proposal: Proposal, additions: Additions) -> Bool {
  var trial = copy additions
  for conductor in proposal {
    shortest = if conductor.kind == :wire { shortest_wire } else { 0.0 }
    if conductor.length() < max(shortest, 2.0 * conductor.radius()) { return false }
    if trial.grid().any(metal => doubles(conductor, metal)) { return false }
    if not trial.add(conductor) { return false }
  }

  not proposal.is_empty()
}

// Returns whether a conductor lies inside other metal, or runs close beside it for a long way.
fn doubles(conductor: Conductor, metal: Conductor) -> Bool {
  if shared_stretch(conductor, metal) is not none { return true }

  is_close =
    [0.25, 0.75].all(along => metal.axis().distance(conductor.axis().at(along)) < wire_spacing)
  is_close and conductor.length() > 4.0 * wire_spacing
}
