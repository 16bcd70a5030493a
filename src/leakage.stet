// Each segment's current into the soil, as CSV.
import ./acting_line
import ./assessment { Assessment }
import ./bonding { grid }

// `line` is the conductor's line in the design file, or "added".
pub fn csv(site: Assessment) -> Text {
  var text = "line,bonded,x1,y1,depth1,x2,y2,depth2,volts,amperes\n"
  for index, segment in site.field.segments {
    line = site.design.lines.get(segment.conductor).map(line => "{line}") else "added"
    group = site.model.groups[segment.conductor]
    volts = site.field.voltages[group].to_fixed(3)

    // Equal layers are solved as uniform soil, so there a segment may cross the boundary.
    parts = site.design.soil().in_each_layer(segment.axis)
    for part in parts {
      conductor = site.model.conductors[segment.conductor]
      drawn = if site.field.layers is none { part } else { acting_line.as_drawn(part, conductor) }
      ends = [drawn.from, drawn.to].flat_map(end => [end.x, end.y, end.z])
      positions = ends.map(metres => metres.to_fixed(3)).join(",")
      amperes = if parts.size == 1 {
        site.field.leakage[index]
      } else {
        site.field.leakage_along(index, part)
      }

      text.add("{line},{group == grid},{positions},{volts},{amperes.to_fixed(6)}\n")
    }
  }

  text
}
