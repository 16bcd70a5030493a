// Reads a design file, which has one statement on each line. README.md describes it.
import ./conductor { Conductor, Depth, Diameter, Kind, Place }
import ./design { Design, Ground, Limits, Quantity, Resolution, Stock }
import ./notation { Mistake }
import ./plan { Mm, Outline, Point }
import ./soil { Soil }
import ./survey { Survey, most_misfit }
import ./wenner { Sounding }

// A mistake that's in no one line has none.
pub data Invalid { line: Int?, message: Text }

// The matrix for this many takes 10 GB.
const max_segments = 50_000

// Two layers have three unknowns, so they'd fit fewer whatever the ground was like.
const least_spacings = 4

table Keyword | word: Str     | form: Str                                       | may_repeat: Bool {
  soil        | "soil"        | "OHM_METRES"                                    | false
  fault       | "fault"       | "AMPERES at X,Y,DEPTH"                          | false
  step_limit  | "step-limit"  | "VOLTS"                                         | false
  touch_limit | "touch-limit" | "VOLTS"                                         | false
  property    | "property"    | "X,Y X,Y X,Y ..."                               | false
  yard        | "yard"        | "X,Y X,Y X,Y ..."                               | true
  stock       | "stock"       | "COUNT rods length METRES diameter MM"          | false
  mesh        | "mesh"        | "X,Y X,Y depth METRES wires N by N diameter MM" | true
  wire        | "wire"        | "X,Y,DEPTH X,Y,DEPTH ... diameter MM"           | true
  rod         | "rod"         | "X,Y,DEPTH length METRES diameter MM"           | true
  metal       | "metal"       | "X,Y,DEPTH X,Y,DEPTH ... diameter MM"           | true
  segment     | "segment"     | "METRES"                                        | false
  sample      | "sample"      | "METRES"                                        | false
  wenner      | "wenner"      | "METRES OHM_METRES"                             | true
}

const layered_form = "soil OHM_METRES to METRES then OHM_METRES"

data Fault { amperes: Quantity, entry: Place, line: Int }

// What has been read so far.
type Draft {
  seen: Set<Keyword> = Set(),
  soil: Soil? = none,
  soundings: List<Sounding> = [],
  fault: Fault? = none,
  step_limit: Quantity? = none,
  touch_limit: Quantity? = none,
  property: Outline? = none,
  yards: List<Outline> = [],
  stock: Stock? = none,
  conductors: List<Conductor> = [],
  lines: List<Int> = [],
  segment_length: Resolution = 2.0,
  sample_spacing: Resolution = 1.0,
}

pub fn parse(text: Str) -> Design {
  var draft = Draft {}
  for index, line in text.trim_prefix("\u{feff}").lines() {
    words = line.cut('#').0.words().list()
    if words.is_empty() { continue }
    draft.read(words, index + 1) catch e { fail Invalid { line: index + 1, message: e.message } }
    draft.lines.grow_to(draft.conductors.size, index + 1)
  }

  draft.finish()
}

fn Draft.read(edit self, words: [Str], line: Int) {
  keyword = Keyword.all.first_where(known => known.word == words[0]) else {
    known = Keyword.all.map(known => known.word).join(", ")
    fail Mistake { message: "\"{words[0]}\" isn't one of {known}" }
  }

  if @seen.has(keyword) and not keyword.may_repeat {
    fail Mistake { message: "there's already a {keyword.word} line" }
  }

  @seen.add(keyword)
  if @seen.has(:soil) and @seen.has(:wenner) {
    fail Mistake { message: "a design has a soil line or wenner lines, but not both" }
  }

  rest = words[1..]
  match (keyword, rest) {
    (:soil, [ohm_metres]) => @soil = Soil { resistivity: notation.quantity(ohm_metres) }
    (:soil, [upper, "to", depth, "then", lower]) =>
      @soil = notation.layered_soil(upper, depth, lower)
    (:soil, _) => fail Mistake { message: "write this as: soil OHM_METRES, or {layered_form}" }
    (:fault, [amperes, "at", entry]) => {
      @fault = Fault { amperes: notation.quantity(amperes), entry: notation.place(entry), line }
    }
    (:step_limit, [volts]) => @step_limit = notation.quantity(volts)
    (:touch_limit, [volts]) => @touch_limit = notation.quantity(volts)
    (:property, [_, _, _, ..]) => @property = notation.outline(rest)
    (:yard, [_, _, _, ..]) => @yards.push(notation.outline(rest))
    (:stock, [count, "rods", "length", length, "diameter", mm]) => @stock = stock(count, length, mm)
    (:stock, [count, "rods", "length", length, "diameter", mm, "coupled", most]) => @stock = Stock {
      ..stock(count, length, mm),
      coupled: notation.coupled(most),
    }
    (:stock, _) if rest.has("coupled") => fail Mistake {
      message: "write this as: stock {keyword.form} coupled COUNT",
    }
    (:mesh, [from, to, "depth", depth, "wires", columns, "by", rows, "diameter", mm]) => {
      corners = (notation.point(from), notation.point(to))
      counts = (wire_count(columns), wire_count(rows))
      @conductors.append(mesh(corners, counts, notation.depth(depth), notation.diameter(mm)))
    }
    (:wire, [_, _, .., "diameter", mm]) => @conductors.append(run(:wire, rest[..rest.size - 2], mm))
    (:metal, [_, _, .., "diameter", mm]) =>
      @conductors.append(run(:metal, rest[..rest.size - 2], mm))
    (:rod, [top, "length", length, "diameter", mm]) => {
      @conductors.push(
        notation.rod(notation.place(top), notation.length(length), notation.diameter(mm))
      )
    }
    (:segment, [metres]) => @segment_length = notation.resolution(metres)
    (:sample, [metres]) => @sample_spacing = notation.resolution(metres)
    (:wenner, [metres, ohm_metres]) => {
      @soundings.push(Sounding {
        spacing: notation.spacing(metres),
        measured: notation.quantity(ohm_metres),
      })
    }
    else => fail Mistake { message: "write this as: {keyword.word} {keyword.form}" }
  }
}

fn stock(count: Str, length: Str, diameter: Str) -> Stock {
  found = Stock {
    rods: notation.count(count),
    length: notation.length(length),
    diameter: notation.diameter(diameter),
  }

  // A rod in stock has to be one that could be drawn.
  _ = notation.rod(Place { point: Point { x: 0, y: 0 }, depth: 0 }, found.length, found.diameter)
  found
}

// A conductor from each place to the next.
fn run(kind: Kind, words: [Str], mm: Str) -> List<Conductor> {
  places = words.map(word => notation.place(word))
  diameter = notation.diameter(mm)
  List.filled_by(places.size - 1, i => notation.conductor(kind, places[i], places[i + 1], diameter))
}

type WireCount = Int where 2 <= it <= max_segments

fn wire_count(word: Str) -> WireCount {
  WireCount.of(notation.count(word))
    else fail Mistake { message: "a mesh has 2 to {max_segments} wires each way" }
}

// The first count is of the wires that are spaced along x.
fn mesh(
  corners: (Point, Point),
  counts: (WireCount, WireCount),
  depth: Depth,
  diameter: Diameter,
) -> List<Conductor> {
  (from, to) = corners
  columns = spaced(from.x, to.x, counts.0).map(x => (Point { x, y: from.y }, Point { x, y: to.y }))
  rows = spaced(from.y, to.y, counts.1).map(y => (Point { x: from.x, y }, Point { x: to.x, y }))
  (columns + rows).map(((a, b)) => {
    notation.conductor(:wire, Place { point: a, depth }, Place { point: b, depth }, diameter)
  })
}

fn spaced(first: Mm, last: Mm, count: WireCount) -> List<Mm> {
  List.filled_by(count, k => Mm(first + (last - first) * k / (count - 1)))
}

fn missing(keyword: Keyword) -> Invalid {
  Invalid { line: none, message: "this line is missing: {keyword.word} {keyword.form}" }
}

fn Draft.ground(self) -> Ground {
  if @soundings.is_empty() { return :entered(@soil else fail missing(:soil)) }

  var spacings = @soundings.map(each => each.spacing).sorted_by(spacing => spacing)
  spacings.dedup()
  if spacings.size < least_spacings {
    message = "a survey needs at least four different spacings, but this has {spacings.size}"
    fail Invalid { line: none, message }
  }

  fitted = Survey(@soundings) catch poor {
    message = "two layers don't describe this ground: the least misfit is "
      + "{poor.misfit.to_fixed(1)}%, which is over {most_misfit}%. "
      + "To use the best fit anyway, replace the readings with: {notation.soil_text(poor.soil)}"
    fail Invalid { line: none, message }
  }

  :surveyed(fitted)
}

fn Draft.finish(self) -> Design {
  // A soil that's fitted never passes for one that the designer entered.
  claim if succeeds and not @soundings.is_empty() {
    result.ground is :surveyed(survey) and identical(survey.soundings, @soundings)
  }

  ground = @ground()
  fault = @fault else fail missing(:fault)
  step = @step_limit else fail missing(:step_limit)
  touch = @touch_limit else fail missing(:touch_limit)
  property = @property else fail missing(:property)
  feed = @conductors.find_where(conductor => conductor.contains(fault.entry)) else {
    message = "the fault enters at {notation.place_text(fault.entry)}, but no conductor is there"
    fail Invalid { line: fault.line, message }
  }

  segments = @conductors
    .flat_map(conductor => ground.soil().in_each_layer(conductor.axis()))
    .sum(part => (part.length() / @segment_length).ceil())
  if segments > max_segments {
    message = "{segments} segments won't fit in memory; set a longer `segment`"
    fail Invalid { line: none, message }
  }

  Design {
    ground,
    fault_current: fault.amperes,
    limits: Limits { step, touch },
    property,
    yards: @yards,
    stock: @stock,
    conductors: @conductors,
    lines: @lines,
    feed,
    segment_length: @segment_length,
    sample_spacing: @sample_spacing,
  }
}
