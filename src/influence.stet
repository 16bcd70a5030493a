// How the elements of a site with thick metal feel one another. Those of neighbouring segments are
// matched one by one, and the rest are felt in clusters. Voltages are for soil of 1 Ω·m, or for
// layers whose top one has that. A list of currents or voltages has one for each element.
import math
import parallel
import ./cluster { Cluster, Surroundings }
import ./element { Element }
import ./layers { Layers }
import ./linear { subtract_scaled }
import ./lu { Lu }
import ./moments { Moments }
import ./segment { Segment }
import ./skin { Skin }
import ./source { Source }

// What a segment's elements feel.
data Setting {
  around: Surroundings,
  ohms: List<List<F64>>,  // a row for each element, and a column for each of a near segment
  own: Lu,                // of the elements' resistances to one another
  shares: List<F64>,      // how they would share 1 A if they were alone
}

pub type Influence {
  layers: Layers?,
  elements: List<Element>,
  units: List<Moments>,     // each element's, for 1 A
  clusters: List<Cluster>,  // beginning with one for each segment
  settings: List<Setting>,
}

// Takes the elements of each segment.
pub fn Influence.new(split: [List<Element>], layers: Layers?) -> Influence {
  var elements = List<Element>(), segments = List<Cluster>()
  for own in split {
    corners = own.flat_map(element => element.corners())
    segments.push(Cluster.around(corners, elements.size, elements.size + own.size))
    elements.extend(own)
  }

  clusters = cluster.joined_up(segments)
  settings = parallel.map(segments, segment => Setting.new(segment, clusters, elements, layers))
  units = elements.map(element => element.moments())
  Influence { layers, elements, units, clusters, settings }
}

fn Setting.new(
  segment: Cluster,
  clusters: [Cluster],
  elements: [Element],
  layers: Layers?,
) -> Setting {
  around = segment.surroundings(clusters)
  var felt = List<Element>(), first_own = 0
  for index in around.near {
    if clusters[index].start == segment.start { first_own = felt.size }
    felt.extend(elements[clusters[index].start..clusters[index].end])
  }

  ohms = parallel.map(elements[segment.start..segment.end], each => each.resistances(felt, layers))
  own = Lu.new(ohms.map(row => copy row[first_own..first_own + ohms.size]))
  at_one_volt = own.solve(List.filled(ohms.size, 1.0))
  total = at_one_volt.sum()
  Setting { around, ohms, own, shares: at_one_volt.map(amperes => amperes / total) }
}

// The voltage that the segments near it raise at each of a segment's elements.
fn Influence.from_nearby(self, currents: [F64], setting: Setting) -> List<F64> {
  var felt = List<F64>()
  for index in setting.around.near {
    felt.extend(currents[@clusters[index].start..@clusters[index].end])
  }

  setting.ohms.map(row => math.dot(row, felt))
}

pub fn Influence.voltages(self, currents: [F64]) -> List<F64> {
  from_afar = parallel.map(@clusters, each => each.moments(@units, currents, @layers))
  by_segment = parallel.filled_by(@settings.size, index => {
    var far = List<Moments>(), volts = @from_nearby(currents, @settings[index])
    for other in @settings[index].around.far { far.extend(from_afar[other]) }
    for k, edit each in volts {
      each += moments.voltage(far, @units[@clusters[index].start + k].centre, @layers)
    }

    volts
  })

  by_segment.flat_map(volts => volts)
}

// The currents when the segments leak this much, and each shares it as if it were alone.
pub fn Influence.shared(self, leakage: [F64]) -> List<F64> {
  var currents = List<F64>()
  for index, setting in @settings {
    currents.append(setting.shares.map(share => share * leakage[index]))
  }

  currents
}

// Moves current about on each segment in turn, to bring its elements from `volts` to one voltage.
// Returns what each element gains, and roughly the voltage that each segment is left at.
pub fn Influence.level(self, volts: [F64]) -> (List<F64>, List<F64>) {
  var moved = List.filled(volts.size, 0.0)
  for index, setting in @settings {
    (start, end) = (@clusters[index].start, @clusters[index].end)
    var uneven = @from_nearby(moved, setting)
    subtract_scaled(edit uneven, volts[start..end], -1.0)

    // Take away the currents that would raise these voltages, and put as much back at one voltage.
    var excess = setting.own.solve(uneven)
    subtract_scaled(edit excess, setting.shares, excess.sum())
    subtract_scaled(edit moved[start..end], excess, 1.0)
  }

  left_at = parallel.filled_by(@settings.size, index => {
    (segment, setting) = (@clusters[index], @settings[index])
    math.dot(setting.shares, volts[segment.start..segment.end])
      + math.dot(setting.shares, @from_nearby(moved, setting))
  })

  (moved, left_at)
}

// Each segment's whole current.
pub fn Influence.leakage(self, currents: [F64]) -> List<F64> {
  @clusters[..@settings.size].map(segment => currents[segment.start..segment.end].sum())
}

// The thin segments and the thick ones, each in order and with how its current is spread.
pub fn Influence.sources(self, segments: [Segment], currents: [F64]) -> (List<Source>, List<Skin>) {
  var sources = List<Source>(), skins = List<Skin>()
  for index, segment in segments {
    whole = @clusters[index]
    (elements, own) = (@elements[whole.start..whole.end], currents[whole.start..whole.end])
    pieces = elements.filter_map(each => if each is :piece(piece) { piece } else { none })
    panels = elements.filter_map(each => if each is :panel(panel) { panel } else { none })
    if panels.is_empty() {
      sources.push(Source.new(segment, pieces, own))
    } else {
      moments = whole.moments(@units, currents, @layers)
      skins.push(Skin {
        segment: index,
        panels,
        currents: own,
        middle: whole.middle,
        radius: whole.radius,
        moments,
      })
    }
  }

  (sources, skins)
}
