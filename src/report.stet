// The text that the command prints.
import unicode { Align, format_table }
import ./assessment { Assessment }
import ./bonding
import ./design { Limits }
import ./materials
import ./notation { conductor_text, point_text }
import ./outcome { Outcome }
import ./plan { Spot }
import ./safety { Probe, Reading, steps, touches, worst_spots }
import ./sampling
import ./soil { Soil }
import ./survey { Survey }
import ./text_map
import ./wenner

pub fn text(outcome: Outcome) -> Text {
  site = outcome.finished
  var sections: List<Text> = [
    figures(outcome),
    section("Surface voltage", text_map.draw(site)),
    unbonded_metal(site),
    bonded_metal(site),
    added_copper(outcome),
    materials_list(outcome),
    worst(site),
    verdict(site),
  ]

  if site.design.ground is :surveyed(fit) { sections.insert(1, surveyed_soil(fit)) }
  sections.join("\n")
}

fn section(title: Str, body: Str) -> Text {
  "{title}\n" + body.lines().map(line => "  {line}\n").join("")
}

// Rounds up to a tenth, so that a voltage that's over its limit never looks within it.
fn rounded_up(value: F64) -> F64 {
  claim if 0.0 <= value <= 1e9 { value <= result <= value + 0.1001 }

  // The product is rounded too, so `ceil` could come out a tenth too low.
  tenths = (value * 10.0).round()
  if tenths / 10.0 >= value { tenths / 10.0 } else { (tenths + 1.0) / 10.0 }
}

fn volts(value: F64) -> Text { "{rounded_up(value).to_fixed(1)} V" }

fn amperes(value: F64) -> Text { "{(value.round_to(1) + 0.0).to_fixed(1)} A" }

fn spot_text(spot: Spot) -> Text { "{spot.x.round_to(2) + 0.0},{spot.y.round_to(2) + 0.0}" }

fn highest(readings: [Reading]) -> Text {
  volts(readings.map(reading => reading.volts).max() else panic("both kinds are always sampled"))
}

fn resistance(site: Assessment) -> Text {
  "{(site.field.grid_voltage() / site.design.fault_current).to_fixed(3)} Ω"
}

// A figure's name, its value as drawn, and its value with the additions if there are any.
fn figure_row(name: Str, outcome: Outcome, figure: fn(Assessment) -> Text) -> List<Text> {
  var row: List<Text> = [name, figure(outcome.drawn)]
  if not outcome.added.is_empty() { row.push(figure(outcome.finished)) }
  row
}

fn figures(outcome: Outcome) -> Text {
  design = outcome.drawn.design
  rows: List<List<Text>> = [
    if outcome.added.is_empty() { ["", "as drawn"] } else { ["", "as drawn", "with additions"] },
    figure_row("Resistance", outcome, site => resistance(site)),
    figure_row("Voltage rise", outcome, site => volts(site.field.grid_voltage())),
    figure_row("Worst touch", outcome, site => highest(touches(site.readings)))
      + ["limit {design.limits.touch} V"],
    figure_row("Worst step", outcome, site => highest(steps(site.readings)))
      + ["limit {design.limits.step} V"],
    figure_row("Segments", outcome, site => "{site.field.segments.size}"),
  ]

  var alignments = List.filled(rows[0].size, Align.right)
  alignments[0] = :left
  var body = format_table(rows, alignments)
  for yard in assessment.yards(design) {
    corners = yard.corners.map(corner => point_text(corner)).join(" ")
    body.add("Touch is sampled in and within {safety.reach} m of the yard {corners}\n")
  }

  section("{design.fault_current} A into soil of {soil_in_words(design.soil())}", body)
}

fn soil_in_words(soil: Soil) -> Text {
  lower = soil.lower else return "{soil.resistivity} Ω·m"
  "{soil.resistivity} Ω·m to {plan.metres(lower.depth)} m, then {lower.resistivity} Ω·m"
}

fn percent(value: F64) -> Text { "{(value.round_to(1) + 0.0).to_fixed(1)}%" }

fn surveyed_soil(fit: Survey) -> Text {
  values = wenner.fitted(fit.soil, fit.soundings)
  var rows = List<List<Text>>()
  for index, sounding in fit.soundings {
    rows.push([
      "{sounding.spacing} m",
      "measured",
      "{sounding.measured} Ω·m",
      "fitted",
      "{survey.rounded(values[index])} Ω·m",
      "error",
      percent(sounding.error(values[index])),
    ])
  }

  readings = format_table(rows, List.filled(7, Align.right))
  section(
    "Soil from the survey",
    "{notation.soil_text(fit.soil)}\n{readings}Misfit {percent(fit.misfit)}",
  )
}

fn added_copper(outcome: Outcome) -> Text {
  lines = outcome.added.map(conductor => conductor_text(conductor))
  section("Added copper", if lines.is_empty() { "none" } else { lines.join("\n") })
}

fn materials_list(outcome: Outcome) -> Text {
  design = outcome.drawn.design
  var rows: List<List<Text>> = [["", "drawn", "added", "total"]]
  for entry in materials.list(design.conductors, outcome.added) {
    amounts = [entry.amount.drawn, entry.amount.added, entry.amount.drawn + entry.amount.added]
    rows.push(match entry.item {
      :wire(mm) => ["Wire, {mm} mm"] + amounts.map(metres => "{metres.to_fixed(1)} m")
      :rod(mm, metres) => ["Rod, {mm} mm × {metres} m"] + amounts.map(count => "{count}")
    })
  }

  (drawn, added) = (materials.mass(design.conductors), materials.mass(outcome.added))
  rows.push(["As solid copper"] + [drawn, added, drawn + added].map(kg => "{kg.to_fixed(0)} kg"))

  used = design.stock?.rods_in(outcome.added) else 0
  stock = "Rods used from stock: {used} of {design.rods_in_stock()}"
  section("Materials", format_table(rows, [:left, :right, :right, :right]) + stock)
}

// A row for each of the drawn conductors at `indexes`, which ends with a remark about it.
fn metal_table(site: Assessment, indexes: [Size], remark: fn(Size) -> Text) -> Text {
  rows: List<List<Text>> = indexes.map(index => [
    "line {site.design.lines[index]}",
    conductor_text(site.model.conductors[index]),
    remark(index),
  ])

  if rows.is_empty() { "none" } else { format_table(rows, []) }
}

fn floating(voltage: F64, limits: Limits) -> Text {
  "floats at {volts(voltage)}" + if voltage > limits.touch { ", above the touch limit" } else { "" }
}

fn unbonded_metal(site: Assessment) -> Text {
  body = metal_table(site, site.unbonded(), index => {
    floating(site.field.voltages[site.model.groups[index]], site.design.limits)
  })

  section("Metal that isn't connected to the grid", body)
}

fn bonded_metal(site: Assessment) -> Text {
  body =
    metal_table(site, site.bonded_metal(), index => "leaks {amperes(site.field.leakage_of(index))}")
  section("Other metal that's bonded to the grid", body)
}

fn whereabouts(probe: Probe, site: Assessment) -> Text {
  match probe {
    :step(from, to) => "from {spot_text(from)} to {spot_text(to)}"
    :touch(feet, group) if group == bonding.grid => "at {spot_text(feet)}"
    :touch(feet, group) => {
      first = site.model.groups.find(group) else panic("every group has a conductor")
      "at {spot_text(feet)}, on the unconnected metal of line {site.design.lines[first]}"
    }
  }
}

fn worst(site: Assessment) -> Text {
  limits = site.design.limits
  readings = worst_spots(touches(site.readings), 5, reading => reading.volts)
    + worst_spots(steps(site.readings), 3, reading => reading.volts)
  rows: List<List<Text>> = readings.map(reading => [
    if reading.probe is :step(_, _) { "step" } else { "touch" },
    volts(reading.volts),
    if reading.is_within(limits) { "ok" } else { "OVER" },
    whereabouts(reading.probe, site),
  ])

  section("Worst remaining spots", format_table(rows, [:left, :right]))
}

fn verdict(site: Assessment) -> Text {
  claim result.starts_with(if site.passes { "PASS" } else { "FAIL" })

  total = site.readings.size.with_commas()
  if site.passes {
    return "PASS: all {total} sampled steps and touches are within their limits.\n"
  }

  over = site.over_limit().size
  "FAIL: {over.with_commas()} of {total} sampled steps and touches are over their limits.\n"
}
