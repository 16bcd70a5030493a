// The text that the command prints.
import unicode { format_table }
import ./assessment { Assessment }
import ./notation { conductor_text, point_text }
import ./plan { Spot }
import ./safety { Probe, Reading, steps, touches, worst_spots }
import ./sampling
import ./bonding

pub fn text(outcome: Assessment) -> Text {
  sections = [figures(outcome), unbonded_metal(outcome), worst(outcome), verdict(outcome)]
  sections.join("\n")
}

fn section(title: Str, body: Str) -> Text {
  "{title}\n" + body.lines().map(line => "  {line}\n").join("")
}

// Rounds up, so that a voltage that's over its limit never looks within it.
fn volts(value: F64) -> Text { "{((value * 10.0).ceil() / 10.0).to_fixed(1)} V" }

fn spot_text(spot: Spot) -> Text { "{spot.x.round_to(2) + 0.0},{spot.y.round_to(2) + 0.0}" }

fn highest(readings: [Reading]) -> Text {
  volts(readings.map(reading => reading.volts).max() else panic("both kinds are always sampled"))
}

fn figures(outcome: Assessment) -> Text {
  design = outcome.design
  rise = outcome.field.grid_voltage()
  rows: List<List<Text>> = [
    ["Resistance", "{(rise / design.fault_current).to_fixed(3)} Ω"],
    ["Voltage rise", volts(rise)],
    ["Worst touch", highest(touches(outcome.readings)), "limit {design.limits.touch} V"],
    ["Worst step", highest(steps(outcome.readings)), "limit {design.limits.step} V"],
    ["Segments", "{outcome.field.segments.size}"],
  ]

  var body = format_table(rows, [:left, :right])
  for yard in assessment.yards(design) {
    corners = yard.corners.map(corner => point_text(corner)).join(" ")
    body.add("Touch is sampled in and within {sampling.reach} m of the yard {corners}\n")
  }

  section("{design.fault_current} A into soil of {design.resistivity} Ω·m", body)
}

fn unbonded_metal(outcome: Assessment) -> Text {
  rows: List<List<Text>> = outcome.unbonded().map(index => [
    "line {outcome.design.lines[index]}",
    conductor_text(outcome.model.conductors[index]),
    "floats at {volts(outcome.field.voltages[outcome.model.groups[index]])}",
  ])

  section(
    "Metal that isn't connected to the grid",
    if rows.is_empty() { "none" } else { format_table(rows, []) },
  )
}

fn whereabouts(probe: Probe, outcome: Assessment) -> Text {
  match probe {
    :step(from, to) => "from {spot_text(from)} to {spot_text(to)}"
    :touch(feet, group) if group == bonding.grid => "at {spot_text(feet)}"
    :touch(feet, group) => {
      first = outcome.model.groups.find(group) else panic("every group has a conductor")
      "at {spot_text(feet)}, on the unconnected metal of line {outcome.design.lines[first]}"
    }
  }
}

fn worst(outcome: Assessment) -> Text {
  limits = outcome.design.limits
  readings = worst_spots(touches(outcome.readings), 5, reading => reading.volts)
    + worst_spots(steps(outcome.readings), 3, reading => reading.volts)
  rows: List<List<Text>> = readings.map(reading => [
    if reading.probe is :step(_, _) { "step" } else { "touch" },
    volts(reading.volts),
    if reading.is_within(limits) { "ok" } else { "OVER" },
    whereabouts(reading.probe, outcome),
  ])

  section("Worst remaining spots", format_table(rows, [:left, :right]))
}

fn verdict(outcome: Assessment) -> Text {
  total = outcome.readings.size.with_commas()
  if outcome.passes {
    return "PASS: all {total} sampled steps and touches are within their limits.\n"
  }

  over = outcome.readings.count(reading => not reading.is_within(outcome.design.limits))
  "FAIL: {over.with_commas()} of {total} sampled steps and touches are over their limits.\n"
}
