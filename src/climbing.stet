// Follows the worst readings to the peaks near them.
import parallel
import vectors { Vec3, vec2 }
import ./bonding { grid }
import ./field { Field }
import ./footing { Footing }
import ./model { Model }
import ./plan { Spot, left_of, toward }
import ./ridges
import ./safety {
  Probe, Reading, is_measured_in, measure, steps, stride, touches, worst_distinct, worst_spots,
}

// How many spots are climbed from.
const climbs = 16

// A spot can have several peaks, as on the two sides of a pipe, and the highest reading needn't be
// on the highest one. So readings that come near the worst are each nudged uphill, and the best of
// those climb on.
const rival_share = 0.6
const finalists = 12

// How many of the worst steps have a foot swung, and how many of those swings then climb.
const swings = 4

// Probes whose feet are within this many metres are taken to be at one place, on one peak, or on
// one broad peak.
const one_place = 0.01
const one_peak = 0.2
const one_broad_peak = 0.6

// Returns the peaks that the readings lead to. A reading only competes for a climb with those of
// its own kind in its own pool.
pub fn peaks(model: Model, field: Field, footing: Footing, pools: [[Reading]]) -> List<Reading> {
  claim if every pool in pools {
    every reading in pool { is_measured_in(field, reading) }
  } {
    every reading in result { is_measured_in(field, reading) }
  }

  is_rough = has_rough_ground(model)
  var of_steps = List<Reading>(), of_touches = List<Reading>()
  for pool in pools {
    of_steps.append(peaks_of_kind(field, steps(pool), footing, is_rough))
    of_touches.append(peaks_of_kind(field, touches(pool), footing, is_rough))
  }

  of_steps + swung(model, field, of_steps, footing) + of_touches
}

// The ground is rough if it has shallow or unconnected metal. Otherwise its peaks are few and
// broad.
fn has_rough_ground(model: Model) -> Bool {
  model.conductors.any(conductor => ridges.is_shallow(conductor))
    or model.groups.any(group => group != grid)
}

fn rival_count(readings: Size, is_rough: Bool) -> Size {
  min(readings / if is_rough { 12 } else { 48 }, 160)
}

// The readings are all steps, or all touches.
fn peaks_of_kind(
  field: Field,
  readings: [Reading],
  footing: Footing,
  is_rough: Bool,
) -> List<Reading> {
  claim if every reading in readings { is_measured_in(field, reading) } {
    every reading in result { is_measured_in(field, reading) }
  }

  spots = worst_spots(readings, climbs, reading => reading.volts)
  worst = spots.first()?.volts else return []
  close = readings.filter(reading => reading.volts >= rival_share * worst)
  count = rival_count(readings.size, is_rough)

  // The highest may all be on one broad peak, so others are picked for being far apart.
  var rivals = worst_apart(close, count, one_place)
  for rival in worst_apart(close, count / 2, one_broad_peak) { rivals.push_unique(rival) }
  nudged = parallel.map(rivals, rival => nudge(field, rival, footing))

  starts = spots + worst_apart(nudged, finalists, one_peak)
  parallel.map(starts, start => climb(field, start, footing))
}

// The peaks that are reached by swinging a foot of the worst steps into a trough.
fn swung(model: Model, field: Field, worst_steps: [Reading], footing: Footing) -> List<Reading> {
  claim every reading in result { is_measured_in(field, reading) }

  from = worst_apart(worst_steps, swings, one_peak).map(reading => reading.probe)
  landed = ridges.into_troughs(model, from).map(probe => measure(field, probe))
  parallel.map(worst_apart(landed, swings, one_peak), start => climb(field, start, footing))
}

// In any two of those that are returned, at least one foot is `gap` metres apart.
fn worst_apart(readings: [Reading], count: Size, gap: F64) -> List<Reading> {
  worst_distinct(
    readings,
    count,
    reading => reading.volts,
    (a, b) => { [0, 1].any(k => (a.feet()[k] - b.feet()[k]).length() >= gap) },
  )
}

// Metal that's nearer than this, in metres, gives each of its pieces a peak of its own.
const rippling = 0.15

// Moves a probe for as long as that makes its reading worse. A touch needs a footing to move on.
pub fn climb(field: Field, start: Reading, footing: Footing? = none) -> Reading {
  claim if is_measured_in(field, start) { is_measured_in(field, result) }

  peak = settle(field, start, footing)
  if nearest_metal(field, peak.probe).distance < rippling {
    settle(field, peak, footing)
  } else {
    peak
  }
}

// A few moves, which show roughly how high a climb would get.
fn nudge(field: Field, start: Reading, footing: Footing) -> Reading {
  claim if is_measured_in(field, start) { is_measured_in(field, result) }

  moved = ascend(field, start, footing, 0.25, 3)
  distance = nearest_metal(field, moved.probe).distance
  if distance < rippling { ascend(field, moved, footing, distance, 2) } else { moved }
}

// Moves by ever smaller shifts, until they're small beside the distance to the nearest metal.
fn settle(field: Field, start: Reading, footing: Footing?) -> Reading {
  claim if is_measured_in(field, start) { is_measured_in(field, result) }

  var worst = start, shift = 0.5
  while shift > 0.02 or shift > nearest_metal(field, worst.probe).distance / 10.0 {
    worst = ascend(field, worst, footing, shift, 8)
    shift /= 2.0
  }

  worst
}

fn ascend(field: Field, start: Reading, footing: Footing?, shift: F64, most_moves: Int) -> Reading {
  claim if is_measured_in(field, start) { is_measured_in(field, result) }

  heading = nearest_metal(field, start.probe).heading
  var worst = start
  for _ in 0..most_moves {
    tried = neighbours(worst.probe, heading, shift, footing).map(probe => measure(field, probe))
    next = tried.max_by(reading => reading.volts) else break
    if not (next.volts > worst.volts) { break }
    worst = next
  }

  worst
}

// The ground's voltage changes slowly along a conductor's heading, and across it over about the
// distance to its far side, in metres.
data NearestMetal { heading: Spot, distance: F64 }

// The nearest to either foot.
fn nearest_metal(field: Field, probe: Probe) -> NearestMetal {
  [a, b] = probe.feet()
  distances = field.segments.map(each => {
    min(each.axis.distance(Vec3.of(a, 0.0)), each.axis.distance(Vec3.of(b, 0.0))) + each.radius
  })

  index = distances.find_min_by(each => each) else panic("the grid has a segment")
  axis = field.segments[index].axis
  NearestMetal {
    heading: (axis.to - axis.from).xy().normalize() else vec2(1.0, 0.0),
    distance: distances[index],
  }
}

// A foot stays as near to the metal if it moves along the heading, or if the step turns about it.
fn neighbours(probe: Probe, heading: Spot, shift: F64, footing: Footing?) -> List<Probe> {
  moves = [heading, -heading, left_of(heading), -left_of(heading)].map(way => way * shift)
  match probe {
    :touch(spot, group) =>
      moves.filter_map(move => Probe.touch(try footing?.nearest(spot + move, group), group))
    :step(from, to) => {
      angle = (to.y - from.y).atan2(to.x - from.x)
      turned = [shift, -shift].map(turn => toward(angle + turn) * stride)
      turned.flat_map(way => [Probe.step(from, from + way), :step(to - way, to)])
        + moves.map(move => Probe.step(from + move, to + move))
    }
  }
}
