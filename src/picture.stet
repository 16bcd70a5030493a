// A map of the ground's voltage as an SVG picture, with the metal and the worst spots on it.
import markup
import vectors { Vec3, vec2, vec3 }
import ./bonding { grid }
import ./outcome { Outcome }
import ./plan { Outline, Point, Spot }
import ./raster { Area, Raster }
import ./safety { worst_spots }

// The map's longer side has this many cells, each this many pixels wide.
const cells = 400
const cell_size = 2
const border = 30
const page_width = cells * cell_size + 2 * border

// Each band of colour is a twentieth of the voltage rise.
const bands = 20

const palette = [
  vec3(28.0, 36.0, 84.0),
  vec3(40.0, 100.0, 160.0),
  vec3(70.0, 170.0, 170.0),
  vec3(170.0, 215.0, 140.0),
  vec3(255.0, 250.0, 205.0),
]

const drawn_colour = "#222222"
const added_colour = "#e8590c"
const loose_colour = "#b020d0"
const danger_colour = "#e00020"

fn band_colour(band: Int) -> Text {
  along = F64(band * (palette.size - 1)) / bands
  index = band * (palette.size - 1) / bands
  colour = palette[index].mix(palette[index + 1], along - F64(index))
  "#" + [colour.x, colour.y, colour.z].map(part => part.to_int_clamped(0, 255).hex(2)).join("")
}

// North is up.
fn pixel(raster: Raster, spot: Spot) -> Spot {
  cell = (spot - raster.origin) / raster.spacing + 0.5
  (vec2(cell.x, F64(raster.rows) - cell.y) * cell_size + border).map(value => value.round_to(1))
}

// Cells that are side by side in one band share a rectangle.
fn ground(raster: Raster, rise: F64) -> List<Html> {
  var shapes = List<Html>()
  for row in 0..raster.rows {
    levels = List.filled_by(raster.columns, column => {
      (raster.at(column, row) / rise * bands).to_int_clamped(0, bands - 1)
    })

    y = border + (raster.rows - 1 - row) * cell_size
    var x = border
    for run in levels.chunks_by(level => level) {
      (width, fill) = (run.size * cell_size, band_colour(run[0]))
      shapes.push("<rect x='{x}' y='{y}' width='{width}' height='{cell_size}' fill='{fill}'/>")
      x += width
    }
  }

  shapes
}

// The ends of the part of a line that's on the map, in pixels.
fn shown(raster: Raster, area: Area, from: Point, to: Point) -> (Spot, Spot)? {
  (start, end) = try area.clip(from.spot(), to.spot())
  (pixel(raster, start), pixel(raster, end))
}

fn metal(from: Spot, to: Spot, colour: Str) -> Html {
  if from == to {
    return "<circle cx='{from.x}' cy='{from.y}' r='4' fill='{colour}' stroke='white'/>"
  }

  "<line x1='{from.x}' y1='{from.y}' x2='{to.x}' y2='{to.y}' stroke='{colour}' stroke-width='2'/>"
}

fn boundary(raster: Raster, area: Area, outline: Outline) -> Html {
  var path = ""
  for index, corner in outline.corners {
    next = outline.corners[(index + 1) % outline.corners.size]
    (from, to) = shown(raster, area, corner, next) else continue
    path.add("M{from.x},{from.y} L{to.x},{to.y} ")
  }

  "<path d='{path}' fill='none' stroke='white' stroke-width='2' stroke-dasharray='8 5'/>"
}

fn label(x: F64, y: F64, colour: Str, text: Str) -> Html {
  "<text x='{x}' y='{y}' fill='{colour}'>{text}</text>"
}

fn legend(top: F64, area: Area, rise: F64) -> List<Html> {
  width = cells * cell_size / bands
  var shapes = List<Html>()
  for band in 0..bands {
    (x, fill) = (border + band * width, band_colour(band))
    shapes.push("<rect x='{x}' y='{top}' width='{width}' height='14' fill='{fill}'/>")
    volts = (rise * F64(band) / bands).to_fixed(0)
    if band % 2 == 0 {
      shapes.push(label(F64(x), top + 30.0, drawn_colour, "{volts} V"))
    }
  }

  keys = [
    ("as drawn", drawn_colour),
    ("added", added_colour),
    ("not connected", loose_colour),
    ("over a limit", danger_colour),
    ("dashes: property", drawn_colour),
    ("rings: worst spots", drawn_colour),
  ]
  for index, (text, colour) in keys {
    shapes.push(label(F64(border + index * 130), top + 56.0, colour, text))
  }

  shapes + [label(border, top + 78.0, drawn_colour, area.description())]
}

pub fn draw(outcome: Outcome) -> Text {
  site = outcome.finished
  design = site.design
  area = site.area()
  raster = Raster.new(site.field, area, max(area.extent().x, area.extent().y) / cells)

  var shapes = List<Html>()
  for reading in site.over_limit() {
    if not area.has(reading.probe.spot()) { continue }
    at = pixel(raster, reading.probe.spot())
    shapes.push("<circle cx='{at.x}' cy='{at.y}' r='2' fill='{danger_colour}'/>")
  }

  shapes.push(boundary(raster, area, design.property))
  for index, conductor in site.model.conductors {
    (from, to) = shown(raster, area, conductor.from.point, conductor.to.point) else continue
    bonded_colour = if index < design.conductors.size { drawn_colour } else { added_colour }
    colour = if site.model.groups[index] == grid { bonded_colour } else { loose_colour }
    shapes.push(metal(from, to, colour))
  }

  for reading in worst_spots(site.readings, 5, reading => reading.severity(design.limits)) {
    if not area.has(reading.probe.spot()) { continue }
    at = pixel(raster, reading.probe.spot())
    colour = if reading.is_within(design.limits) { drawn_colour } else { danger_colour }
    shapes.push(
      "<circle cx='{at.x}' cy='{at.y}' r='9' fill='none' stroke='{colour}' stroke-width='2'/>"
    )
  }

  bottom = border + raster.rows * cell_size
  height = bottom + 110
  verdict = if site.passes { "passes" } else { "FAILS" }
  rise = site.field.grid_voltage()
  page: Html = """
    <svg xmlns='http://www.w3.org/2000/svg' width='{page_width}' height='{height}' font-family='sans-serif' font-size='13'>
    <rect width='{page_width}' height='{height}' fill='white'/>
    <g shape-rendering='crispEdges'>{ground(raster, rise)}</g>
    {shapes}
    <rect y='{bottom}' width='{page_width}' height='110' fill='white'/>
    {label(border, 20.0, drawn_colour, "Surface voltage. The design {verdict}.")}
    {legend(F64(bottom + 14), area, rise)}
    </svg>
    """
  page.xml()
}
