// Shares each segment's current among its pieces, so that they're all at one voltage. Current
// crowds toward the end of a wire and shuns a joint, which can raise the steps above by a sixth.
//
// Solving for all the pieces at once would take hundreds of times as long. But moving current along
// a segment hardly shows from far away, so only neighbours are matched piece by piece. Voltages are
// for soil of 1 Ω·m, or for layers whose top one has that.
import math
import parallel
import ./cholesky { Factor }
import ./layers { Layers }
import ./linear { subtract_scaled }
import ./segment { Segment }
import ./source { Source, layered_far_voltage }

// A segment and its pieces. In a list of all the pieces' currents, theirs are from `start` to
// `end`.
data Split { segment: Segment, pieces: List<Segment>, start: Size, end: Size }

// What a segment's pieces feel.
data Setting {
  neighbours: List<Size>,  // the segments that are near, in order and with this one among them
  ohms: List<List<F64>>,   // a row for each piece, and a column for each piece of a neighbour
  own: Factor,             // of the pieces' resistances to one another
  at_one_volt: List<F64>,  // what the pieces would leak if they were alone
}

pub type Sharing {
  layers: Layers?,
  splits: List<Split>,
  settings: List<Setting>,
  extra: List<F64>,  // what each piece leaks beyond an even share, so a segment's add up to nothing
  far_voltages: List<List<F64>> = [],  // what all but a segment's neighbours raise at its pieces
}

pub fn Sharing.new(
  segments: [Segment],
  pieces: [List<Segment>],
  leakage: [F64],
  layers: Layers?,
) -> Sharing {
  var splits = List<Split>(), start = 0
  for index, own in pieces {
    splits.push(Split { segment: segments[index], pieces: own, start, end: start + own.size })
    start += own.size
  }

  settings = parallel.map(splits, split => Setting.new(split, splits, layers))
  var sharing = Sharing { layers, splits, settings, extra: List.filled(start, 0.0) }
  sharing.update_far_voltages(leakage)
  sharing
}

// This is slow, so it isn't done for every change of the currents.
pub fn Sharing.update_far_voltages(edit self, leakage: [F64]) {
  sources = @sources(leakage)
  @far_voltages =
    parallel.filled_by(@splits.size, index => @from_afar(sources, index, @splits[index].pieces))
}

// If not, every piece of each is two lengths from the other's middle.
fn are_neighbours(a: Segment, b: Segment) -> Bool {
  reach = 2.0 * max(a.length, b.length) + 0.5 * min(a.length, b.length)
  (a.axis.at(0.5) - b.axis.at(0.5)).length_squared() < reach * reach
}

fn Setting.new(split: Split, splits: [Split], layers: Layers?) -> Setting {
  var neighbours = List<Size>(), felt = List<Segment>(), first_own = 0
  for index, other in splits {
    if not are_neighbours(split.segment, other.segment) { continue }
    if other.start == split.start { first_own = felt.size }
    neighbours.push(index)
    felt.extend(other.pieces)
  }

  ohms = split.pieces.map(piece => felt.map(other => piece.mutual_resistance(other, layers)))
  var own = Factor.new()
  own.grow_to(ohms.size, (row, column) => ohms[row][first_own + column]) catch _ {
    panic("pieces that lie end to end can be told apart")
  }

  Setting { at_one_volt: own.solve(List.filled(ohms.size, 1.0)), neighbours, ohms, own }
}

// The voltage that all but its neighbours raise at the segment at `index`, or at each of its
// pieces. Inlined, and with the branch outside the loop, it works on the pieces side by side.
inline fn Sharing.from_afar(self, sources: [Source], index: Size, targets: [Segment]) -> List<F64> {
  neighbours = @settings[index].neighbours
  if @layers is some(layers) {
    targets.map(
      target => all_but(neighbours, sources, run => layered_far_voltage(run, target, layers))
    )
  } else {
    targets.map(
      target => all_but(neighbours, sources, run => run.sum(source => source.far_voltage(target)))
    )
  }
}

// Adds up the voltage from each run of sources that lies between two neighbours.
inline fn all_but(neighbours: [Size], sources: [Source], voltage: fn([Source]) -> F64) -> F64 {
  var volts = 0.0, first = 0
  for neighbour in neighbours {
    volts += voltage(sources[first..neighbour])
    first = neighbour + 1
  }

  volts + voltage(sources[first..])
}

// The voltage that its neighbours raise at each of a segment's pieces.
fn Sharing.from_nearby(self, currents: [F64], index: Size) -> List<F64> {
  var felt = List<F64>()
  for neighbour in @settings[index].neighbours {
    felt.extend(currents[@splits[neighbour].start..@splits[neighbour].end])
  }

  @settings[index].ohms.map(row => math.dot(row, felt))
}

// Each piece's current, when the segments leak this much.
fn Sharing.currents(self, leakage: [F64]) -> List<F64> {
  var currents = @extra
  for index, split in @splits {
    for k in split.start..split.end { currents[k] += leakage[index] / F64(split.pieces.size) }
  }

  currents
}

pub fn Sharing.sources(self, leakage: [F64]) -> List<Source> {
  currents = @currents(leakage)
  @splits.map(split => Source.new(split.segment, split.pieces, currents[split.start..split.end]))
}

// Moves current along each segment in turn, to bring its pieces to one voltage. That upsets its
// neighbours a little, so it takes a few calls. Returns how far apart each one's pieces were.
pub fn Sharing.level(edit self, leakage: [F64]) -> List<F64> {
  var currents = @currents(leakage), ranges = List<F64>()
  for index, setting in @settings {
    var volts = @from_nearby(currents, index)
    for k, far in @far_voltages[index] { volts[k] += far }
    sorted = volts.sorted_by(each => each)
    ranges.push(sorted[sorted.size - 1] - sorted[0])

    // Take away the currents that would raise these voltages, and put as much back at one voltage.
    var excess = setting.own.solve(volts)
    subtract_scaled(edit excess, setting.at_one_volt, excess.sum() / setting.at_one_volt.sum())
    (start, end) = (@splits[index].start, @splits[index].end)
    subtract_scaled(edit currents[start..end], excess, 1.0)
    subtract_scaled(edit @extra[start..end], excess, 1.0)
  }

  ranges
}

// How much higher each segment's mean voltage is than if they all leaked evenly.
pub fn Sharing.offsets(self) -> List<F64> {
  moved = @sources(List.filled(@splits.size, 0.0))
  parallel.filled_by(@splits.size, index => {
    near = @from_nearby(@extra, index)
    near.sum() / F64(near.size) + @from_afar(moved, index, [@splits[index].segment])[0]
  })
}
