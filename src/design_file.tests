import ./fixtures { point, rod, wire }

const settings = """
  soil 400   # measured in August
  fault 1908 at 5,0,0.5
  step-limit 2686
  touch-limit 838
  property -5,-5 75,-5 75,75

  """

const everything = settings + """
  metal 0,9,0 0,9,1 9,9,1 diameter 10

  mesh 0,0 10,4 depth 0.5 wires 3 by 2 diameter 10
  rod 0,0,0.5 length 3 diameter 16
  wire 10,0,0.5 12.5,0,0.5 diameter 10
  yard 0,0 10,0 10,4
  stock 6 rods length 2.4 diameter 14.2
  segment 1
  sample 0.5
  """

test "every kind of line is read" {
  design = parse(each(everything, "\u{feff}" + everything.replace("\n", "\r\n")))
  expect (design.soil(), design.fault_current) == (Soil { resistivity: 400.0 }, 1908.0)
  expect design.limits == Limits { step: 2686.0, touch: 838.0 }
  expect design.property.corners == [point(-5, -5), point(75, -5), point(75, 75)]
  expect design.yards == [Outline { corners: [point(0, 0), point(10, 0), point(10, 4)] }]
  expect design.stock == Stock { rods: 6, length: 2400, diameter: 14.2 }
  expect (design.segment_length, design.sample_spacing) == (1.0, 0.5)
  expect design.conductors[1] == Conductor { ..wire(0, 9, 9, 9, depth: 1), kind: :metal }
  expect design.conductors[2..] == [
    wire(0, 0, 0, 4),
    wire(5, 0, 5, 4),
    wire(10, 0, 10, 4),
    wire(0, 0, 10, 0),
    wire(0, 4, 10, 4),
    rod(0, 0, 0.5, 3),
    wire(10, 0, 12.5, 0),
  ]
  expect design.lines == [6, 6, 8, 8, 8, 8, 8, 9, 10]
  expect design.feed == 3
}

test "a conductor reads back as it's written" {
  design = parse(everything)
  written = design.conductors.map(conductor => notation.conductor_text(conductor)).join("\n")
  expect parse(settings + written).conductors == design.conductors
}

fn mistake_in(text: Str) -> Text {
  _ = parse(text) catch e { return "{e.line else 0}: {e.message}" }
  "none"
}

test "a mistake is named, with its line" {
  expect mistake_in("") == "0: this line is missing: soil OHM_METRES"
  expect mistake_in(settings) == "2: the fault enters at 5,0,0.5, but no conductor is there"
  expect mistake_in(settings + "soil 3") == "6: there's already a soil line"
  expect mistake_in(settings + "wier 1").starts_with(`6: "wier" isn't one of soil, fault,`)
  expect mistake_in(settings + "rod 0,0,0 length 3")
    == "6: write this as: rod X,Y,DEPTH length METRES diameter MM"
  expect mistake_in(settings + "wire 0,0 1,1 diameter 9")
    == `6: expected X,Y,DEPTH, but found "0,0"`
  expect mistake_in(settings + "mesh 0,0 9,9 depth 1 wires 1 by 5 diameter 9")
    == "6: a mesh has 2 to 50000 wires each way"
  expect mistake_in(settings + "wire 0,0,0.5 1e6,0,0.5 diameter 9")
    == "0: 500000 segments won't fit in memory; set a longer `segment`"
}

fn with_stock_ending(words: Str) -> Text {
  everything.replace("diameter 14.2", "diameter 14.2 {words}")
}

test "a stock's rods may be coupled, from 1 to 10 at a time" {
  most = each(1..=10)
  expect parse(with_stock_ending("coupled {most}")).stock
    == Stock { rods: 6, length: 2400, diameter: 14.2, coupled: most }
  expect parse(with_stock_ending("coupled 1")).stock == parse(everything).stock
}

test "any other coupling is refused, with its line" {
  for most in ["0", "11", "2.5", "-3", "three", "99999999999999999999"] {
    expect mistake_in(with_stock_ending("coupled {most}"))
      == "12: expected a whole number from 1 to 10, but found \"{most}\""
  }

  form = "12: write this as: stock COUNT rods length METRES diameter MM"
  expect mistake_in(with_stock_ending(each("coupled", "coupled 2 3"))) == "{form} coupled COUNT"
  expect mistake_in(with_stock_ending("3")) == form
}

fn with_soil(lines: Str) -> Text { everything.replace("soil 400", lines) }

test "two layers are read, up to the ends of their ranges" {
  expect parse(with_soil("soil 500 to 3.0004 then 50")).soil()
    == Soil { resistivity: 500.0, lower: soil.Lower { depth: 3000, resistivity: 50.0 } }
  layers = each("20 to 0.5 then 2000", "2000 to 100 then 20", "0.57 to 1 then 57", "9 to 1 then 9")
  expect mistake_in(with_soil("soil {layers}")) == "none"
}

test "any other layers are refused, with their line" {
  for layers in ["20 to 0.5 then 2001", "2000.000001 to 3 then 20"] {
    expect mistake_in(with_soil("soil {layers}"))
      == "1: neither resistivity may be over 100 times the other"
  }

  for depth in ["0.4999", "100.0001", "0", "-3", "nan", "deep"] {
    expect mistake_in(with_soil("soil 5 to {depth} then 9"))
      == "1: expected a depth of 0.5 to 100 metres, but found \"{depth}\""
  }

  expect mistake_in(with_soil("soil 5 to 3 then 0")).starts_with("1: expected a number from ")
  for layers in ["5 to 3", "5 to 3 then", "5 then 3 to 9", "5 to 3 then 9 to 6 then 5"] {
    expect mistake_in(with_soil("soil {layers}"))
      == "1: write this as: soil OHM_METRES, or soil OHM_METRES to METRES then OHM_METRES"
  }
}

const three_spacings = "wenner 4 90\nwenner 1 100\nwenner 2 95\nwenner 1.0 99\n"

test "a survey is kept in the file's order, with its repeats, up to the ends of its range" {
  :surveyed(fit) = parse(with_soil(three_spacings + "wenner {each(0.1, 1000.0)} 97")).ground
    else panic("it has a survey")
  expect fit.soundings.map(each => each.measured) == [90.0, 100.0, 95.0, 99.0, 97.0]
}

test "a survey is refused if it's too short, is written wrongly or comes with a soil line" {
  expect mistake_in(with_soil(three_spacings))
    == "0: a survey needs at least four different spacings, but this has 3"
  for lines in ["soil 9\nwenner 1 9", "wenner 1 9\nsoil 9 to 1 then 5"] {
    expect mistake_in(with_soil(lines))
      == "2: a design has a soil line or wenner lines, but not both"
  }

  for spacing in ["0.0999", "1000.1", "nan"] {
    expect mistake_in(with_soil("wenner {spacing} 9"))
      == "1: expected a spacing of 0.1 to 1000 metres, but found \"{spacing}\""
  }

  expect mistake_in(with_soil("wenner 1 0")).starts_with("1: expected a number from ")
  expect mistake_in(with_soil("wenner 1")) == "1: write this as: wenner METRES OHM_METRES"
}

// From the least resistivity that can be entered to the most.
type Decade = Int where -30 <= it <= 90
type Rise = Int where -12 <= it <= 12

test "the soil that's printed for any survey is accepted, and is just the one that was fitted" (
  first: Decade,
  rises: [Rise; 4],
) {
  set_time_limit(120s)
  var lines = "", tenths = Int(first)
  for k, rise in rises {
    tenths = (tenths + rise).clamp(-30, 90)
    lines.add("wenner {4.pow(k)} {10.0.pow(F64(tenths) / 10.0).clamp(0.001, 1e9)}\n")
  }

  fitted = parse(with_soil(lines)) catch e {
    offered = e.message.cut_text("replace the readings with: ").1 else panic("no soil is offered")
    expect mistake_in(with_soil(offered)) == "none"
    return
  }

  expect parse(with_soil(notation.soil_text(fitted.soil()))).soil() == fitted.soil()
}

test "none of the five required lines has a default" {
  word = each("soil", "fault", "step-limit", "touch-limit", "property")
  without = everything.lines().filter(line => not line.starts_with(word)).join("\n")
  expect mistake_in(without).starts_with("0: this line is missing: {word} ")
}

test "the fault has to enter inside the metal, and not just near it" {
  expect mistake_in(settings + "wire 0,0.004,0.5 9,0.004,0.5 diameter 10") == "none"
  expect mistake_in(settings + "wire 0,0.006,0.5 9,0.006,0.5 diameter 10")
    == "2: the fault enters at 5,0,0.5, but no conductor is there"
}

test "a damaged file is read or refused, and never crashes" (position: u16, byte: u8?) {
  var text = copy everything.bytes
  index = Int(position) % text.size
  if byte is some(new) { text[index] = new } else { text.truncate(index) }
  _ = mistake_in(text.utf8_lossy())
}
