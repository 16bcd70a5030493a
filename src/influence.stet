// How the elements of a site with thick metal feel one another. Those of neighbouring segments are
// matched one by one, and the rest are felt in clusters. Voltages are for soil of 1 Ω·m, or for
// layers whose top one has that. A list of currents or voltages has one for each element.
import math
import parallel
import ./cluster { Cluster }
import ./element { Element }
import ./layers { Layers }
import ./moments { Moments }
import ./neighbourhood { Neighbourhood, gather, spans_of }
import ./segment { Segment }
import ./skin { Skin }
import ./source { Source }
import ./spreads { Spreads }

// What a segment's elements feel: the near segments one by one, and the clusters at `far`.
data Felt { near: Neighbourhood, far: List<Size> }

pub type Influence {
  layers: Layers?,
  elements: List<Element>,
  units: List<Moments>,     // each element's, for 1 A
  clusters: List<Cluster>,  // beginning with one for each segment
  felt: List<Felt>,         // by each segment
}

// Takes the elements of each segment.
pub fn Influence.new(split: [List<Element>], layers: Layers?) -> Influence {
  (elements, spans) = (split.flat_map(own => own), spans_of(split))
  clusters = cluster.joined_up(List.filled_by(split.size, index => {
    corners = split[index].flat_map(element => element.corners())
    Cluster.around(corners, spans[index].start, spans[index].end)
  }))

  felt = parallel.filled_by(split.size, index => {
    around = clusters[index].surroundings(clusters)
    near = around.near.map(neighbour => spans[neighbour])
    nearby = gather(elements, near)
    ohms = parallel.map(split[index], each => each.resistances(nearby, layers))
    Felt { near: Neighbourhood.of_elements(spans[index], near, ohms), far: around.far }
  })

  units = elements.map(element => element.moments())
  Influence { layers, elements, units, clusters, felt }
}

pub fn Influence.voltages(self, currents: [F64]) -> List<F64> {
  from_afar = parallel.map(@clusters, each => each.moments(@units, currents, @layers))
  by_segment = parallel.map(@felt, felt => {
    var far = List<Moments>(), volts = felt.near.voltages(currents)
    for other in felt.far { far.extend(from_afar[other]) }
    for k, edit each in volts {
      each += moments.voltage(far, @units[felt.near.own.start + k].centre, @layers)
    }

    volts
  })

  by_segment.flat_map(volts => volts)
}

// The currents when the segments leak this much, and each shares it as if it were alone.
pub fn Influence.shared(self, leakage: [F64]) -> List<F64> {
  var currents = List<F64>()
  for index, felt in @felt {
    currents.append(felt.near.alone.map(share => share * leakage[index]))
  }

  currents
}

// Levels each segment in turn, starting from `volts`. Returns what each element gains, and roughly
// the voltage that each segment is left at.
pub fn Influence.sweep(self, volts: [F64]) -> (List<F64>, List<F64>) {
  var moved = List.filled(volts.size, 0.0)
  for felt in @felt {
    own = felt.near.own
    _ = felt.near.level(edit moved, volts[own.start..own.end])
  }

  left_at = parallel.map(@felt, felt => {
    (own, shares) = (felt.near.own, felt.near.alone)
    math.dot(shares, volts[own.start..own.end]) + math.dot(shares, felt.near.voltages(moved))
  })

  (moved, left_at)
}

// Each segment's whole current.
pub fn Influence.leakage(self, currents: [F64]) -> List<F64> {
  @felt.map(felt => currents[felt.near.own.start..felt.near.own.end].sum())
}

pub fn Influence.spreads(self, segments: [Segment], currents: [F64]) -> Spreads {
  var spreads = Spreads.new()
  for index, segment in segments {
    whole = @clusters[index]
    (elements, own) = (@elements[whole.start..whole.end], currents[whole.start..whole.end])
    pieces = elements.filter_map(each => if each is :piece(piece) { piece } else { none })
    panels = elements.filter_map(each => if each is :panel(panel) { panel } else { none })
    if panels.is_empty() {
      spreads.push_source(Source.new(segment, pieces, own))
    } else {
      moments = whole.moments(@units, currents, @layers)
      spreads.push_skin(Skin {
        panels,
        currents: own,
        middle: whole.middle,
        radius: whole.radius,
        moments,
      })
    }
  }

  spreads
}
