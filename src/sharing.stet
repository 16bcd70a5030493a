// Shares each segment's current among its pieces, so that they're all at one voltage. Current
// crowds toward the end of a wire and shuns a joint, which can raise the steps above by a sixth.
//
// Solving for all the pieces at once would take hundreds of times as long. But moving current along
// a segment hardly shows from far away, so only neighbours are matched piece by piece. Voltages are
// for soil of 1 Ω·m, or for layers whose top one has that.
import parallel
import ./layers { Layers }
import ./linear { subtract_scaled }
import ./neighbourhood { Neighbourhood, gather, spans_of }
import ./segment { Segment }
import ./source { Source, layered_far_voltage }

// A segment and its pieces. `neighbours` has the segments that are near, in order and with this one
// among them.
data Split {
  segment: Segment,
  pieces: List<Segment>,
  neighbours: List<Size>,
  around: Neighbourhood,
}

pub type Sharing {
  layers: Layers?,
  splits: List<Split>,
  extra: List<F64>,  // what each piece leaks beyond an even share, so a segment's add up to nothing
  far_voltages: List<List<F64>> = [],  // what all but a segment's neighbours raise at its pieces
}

pub fn Sharing.new(
  segments: [Segment],
  pieces: [List<Segment>],
  leakage: [F64],
  layers: Layers?,
) -> Sharing {
  (all, spans) = (pieces.flat_map(own => own), spans_of(pieces))
  splits = parallel.filled_by(segments.size, index => {
    neighbours = neighbours_of(segments[index], segments)
    near = neighbours.map(neighbour => spans[neighbour])
    felt = gather(all, near)
    ohms = pieces[index].map(piece => felt.map(other => piece.mutual_resistance(other, layers)))
    around = Neighbourhood.of_pieces(spans[index], near, ohms)
    Split { segment: segments[index], pieces: pieces[index], neighbours, around }
  })

  var sharing = Sharing { layers, splits, extra: List.filled(all.size, 0.0) }
  sharing.update_far_voltages(leakage)
  sharing
}

// This is slow, so it isn't done for every change of the currents.
pub fn Sharing.update_far_voltages(edit self, leakage: [F64]) {
  sources = @sources(leakage)
  @far_voltages =
    parallel.filled_by(@splits.size, index => @from_afar(sources, index, @splits[index].pieces))
}

// If not, every piece of each is two lengths from the other's middle.
fn are_neighbours(a: Segment, b: Segment) -> Bool {
  reach = 2.0 * max(a.length, b.length) + 0.5 * min(a.length, b.length)
  (a.axis.at(0.5) - b.axis.at(0.5)).length_squared() < reach * reach
}

fn neighbours_of(segment: Segment, segments: [Segment]) -> List<Size> {
  var found = List<Size>()
  for index, other in segments {
    if are_neighbours(segment, other) { found.push(index) }
  }

  found
}

// The voltage that all but its neighbours raise at the segment at `index`, or at each of its
// pieces. Inlined, and with the branch outside the loop, it works on the pieces side by side.
inline fn Sharing.from_afar(self, sources: [Source], index: Size, targets: [Segment]) -> List<F64> {
  neighbours = @splits[index].neighbours
  if @layers is some(layers) {
    targets.map(
      target => all_but(neighbours, sources, run => layered_far_voltage(run, target, layers))
    )
  } else {
    targets.map(
      target => all_but(neighbours, sources, run => run.sum(source => source.far_voltage(target)))
    )
  }
}

// Adds up the voltage from each run of sources that lies between two neighbours.
inline fn all_but(neighbours: [Size], sources: [Source], voltage: fn([Source]) -> F64) -> F64 {
  var volts = 0.0, first = 0
  for neighbour in neighbours {
    volts += voltage(sources[first..neighbour])
    first = neighbour + 1
  }

  volts + voltage(sources[first..])
}

// Each piece's current, when the segments leak this much.
fn Sharing.currents(self, leakage: [F64]) -> List<F64> {
  var currents = @extra
  for index, split in @splits {
    own = split.around.own
    for k in own.start..own.end { currents[k] += leakage[index] / F64(split.pieces.size) }
  }

  currents
}

pub fn Sharing.sources(self, leakage: [F64]) -> List<Source> {
  currents = @currents(leakage)
  @splits.map(split => {
    own = split.around.own
    Source.new(split.segment, split.pieces, currents[own.start..own.end])
  })
}

// Levels each segment in turn. That upsets its neighbours a little, so it takes a few sweeps.
// Returns how far apart the voltages of each one's pieces were.
pub fn Sharing.sweep(edit self, leakage: [F64]) -> List<F64> {
  var currents = @currents(leakage), ranges = List<F64>()
  for index, split in @splits {
    (own, levelled) = (split.around.own, split.around.level(edit currents, @far_voltages[index]))
    subtract_scaled(edit @extra[own.start..own.end], levelled.excess, 1.0)
    sorted = levelled.volts.sorted_by(each => each)
    ranges.push(sorted[sorted.size - 1] - sorted[0])
  }

  ranges
}

// How much higher each segment's mean voltage is than if they all leaked evenly.
pub fn Sharing.offsets(self) -> List<F64> {
  moved = @sources(List.filled(@splits.size, 0.0))
  parallel.filled_by(@splits.size, index => {
    near = @splits[index].around.voltages(@extra)
    near.sum() / F64(near.size) + @from_afar(moved, index, [@splits[index].segment])[0]
  })
}
