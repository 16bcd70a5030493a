// Each segment's current into the soil, as CSV.
import ./assessment { Assessment }
import ./bonding { grid }

// `line` is the conductor's line in the design file, or "added".
pub fn csv(site: Assessment) -> Text {
  var text = "line,bonded,x1,y1,depth1,x2,y2,depth2,volts,amperes\n"
  for index, segment in site.field.segments {
    line = site.design.lines.get(segment.conductor).map(line => "{line}") else "added"
    group = site.model.groups[segment.conductor]
    ends = [segment.axis.from, segment.axis.to].flat_map(end => [end.x, end.y, end.z])
    positions = ends.map(metres => metres.to_fixed(3)).join(",")
    volts = site.field.voltages[group].to_fixed(3)
    text.add("{line},{group == grid},{positions},{volts},{site.field.leakage[index].to_fixed(6)}\n")
  }

  text
}
