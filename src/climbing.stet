// Follows the worst readings to the peaks near them.
import parallel
import vectors { Vec3, vec2 }
import ./field { Field }
import ./footing { Footing }
import ./plan { Spot, left_of, toward }
import ./safety { Probe, Reading, is_measured_in, measure, stride, worst_distinct, worst_spots }

// How many spots are climbed from.
const climbs = 16

// A spot can have several peaks, as on the two sides of a pipe, and the highest reading needn't be
// on the highest one. So readings that come near the worst are each nudged uphill, and the best of
// those climb on.
const rival_share = 0.6
const finalists = 12

// The ground is rough if it has shallow or unconnected metal. Otherwise its peaks are few and
// broad.
fn rival_count(readings: Size, is_rough: Bool) -> Size {
  min(readings / if is_rough { 12 } else { 48 }, 160)
}

// Returns the peaks that readings of one kind lead to.
pub fn peaks(field: Field, readings: [Reading], footing: Footing, is_rough: Bool) -> List<Reading> {
  claim if every reading in readings { is_measured_in(field, reading) } {
    every reading in result { is_measured_in(field, reading) }
  }

  spots = worst_spots(readings, climbs, reading => reading.volts)
  worst = spots.first()?.volts else return []
  close = readings.filter(reading => reading.volts >= rival_share * worst)
  count = rival_count(readings.size, is_rough)

  // The highest may all be on one broad peak, so others are picked for being far apart.
  var rivals = worst_apart(close, count, 0.01)
  for rival in worst_apart(close, count / 2, 0.6) { rivals.push_unique(rival) }
  nudged = parallel.map(rivals, rival => nudge(field, rival, footing))

  starts = spots + worst_apart(nudged, finalists, 0.2)
  parallel.map(starts, start => climb(field, start, footing))
}

// In any two of those that are returned, at least one foot is `gap` metres apart.
pub fn worst_apart(readings: [Reading], count: Size, gap: F64) -> List<Reading> {
  worst_distinct(
    readings,
    count,
    reading => reading.volts,
    (a, b) => { [0, 1].any(k => (a.feet()[k] - b.feet()[k]).length() >= gap) },
  )
}

// Metal that's nearer than this, in metres, gives each of its pieces a peak of its own.
const rippling = 0.15

// Moves a probe for as long as that makes its reading worse. A touch needs a footing to move on.
pub fn climb(field: Field, start: Reading, footing: Footing? = none) -> Reading {
  claim if is_measured_in(field, start) { is_measured_in(field, result) }

  peak = settle(field, start, footing)
  if ridge_under(field, peak.probe).width < rippling { settle(field, peak, footing) } else { peak }
}

// A few moves, which show roughly how high a climb would get.
fn nudge(field: Field, start: Reading, footing: Footing) -> Reading {
  claim if is_measured_in(field, start) { is_measured_in(field, result) }

  moved = ascend(field, start, footing, 0.25, 3)
  width = ridge_under(field, moved.probe).width
  if width < rippling { ascend(field, moved, footing, width, 2) } else { moved }
}

// Moves by ever smaller shifts, until they're small beside the ridge that it's on.
fn settle(field: Field, start: Reading, footing: Footing?) -> Reading {
  claim if is_measured_in(field, start) { is_measured_in(field, result) }

  var worst = start, shift = 0.5
  while shift > 0.02 or shift > ridge_under(field, worst.probe).width / 10.0 {
    worst = ascend(field, worst, footing, shift, 8)
    shift /= 2.0
  }

  worst
}

fn ascend(field: Field, start: Reading, footing: Footing?, shift: F64, most_moves: Int) -> Reading {
  claim if is_measured_in(field, start) { is_measured_in(field, result) }

  heading = ridge_under(field, start.probe).heading
  var worst = start
  for _ in 0..most_moves {
    tried = neighbours(worst.probe, heading, shift, footing).map(probe => measure(field, probe))
    next = tried.max_by(reading => reading.volts) else break
    if not (next.volts > worst.volts) { break }
    worst = next
  }

  worst
}

// The ground's voltage has a ridge along each conductor, about as wide as that's far away.
data Ridge { heading: Spot, width: F64 }

// The narrowest that either foot is on.
fn ridge_under(field: Field, probe: Probe) -> Ridge {
  [a, b] = probe.feet()
  widths = field.segments.map(each => {
    min(each.axis.distance(Vec3.of(a, 0.0)), each.axis.distance(Vec3.of(b, 0.0))) + each.radius
  })

  index = widths.find_min_by(width => width) else panic("the grid has a segment")
  axis = field.segments[index].axis
  Ridge {
    heading: (axis.to - axis.from).xy().normalize() else vec2(1.0, 0.0),
    width: widths[index],
  }
}

// A foot stays on its ridge if it moves along the heading, or if the step turns about it.
fn neighbours(probe: Probe, heading: Spot, shift: F64, footing: Footing?) -> List<Probe> {
  moves = [heading, -heading, left_of(heading), -left_of(heading)].map(way => way * shift)
  match probe {
    :touch(spot, group) =>
      moves.filter_map(move => Probe.touch(try footing?.nearest(spot + move, group), group))
    :step(from, to) => {
      angle = (to.y - from.y).atan2(to.x - from.x)
      turned = [shift, -shift].map(turn => toward(angle + turn) * stride)
      turned.flat_map(way => [Probe.step(from, from + way), :step(to - way, to)])
        + moves.map(move => Probe.step(from + move, to + move))
    }
  }
}
