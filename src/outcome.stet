// The whole job, from a design to the finished grid.
import ./additions {
  Additions, is_wire_or_stock_rod, rods_stand_apart, spares_metal, stock_is_enough, wires_are_laid,
}
import ./assessment { Assessment, assess }
import ./bonding
import ./conductor { Conductor }
import ./design { Design }
import ./plan { encloses_line }
import ./planner
import ./safety { share_of_limit }
import ./trench { goes_little_deeper }
import ./wenner

pub data Outcome { drawn: Assessment, added: List<Conductor>, finished: Assessment }

// The finished grid is solved afresh, so its verdict relies on nothing that the planner worked out.
pub fn solve(design: Design, may_add: Bool) -> Outcome {
  claim if succeeds {
    result.finished.passes == safety.all_within(result.finished.readings, design.limits)
  }

  claim if succeeds {
    every added in result.added { design.property.covers(added.from.point, added.to.point) }
  }

  // The same rule, without trusting `covers`. It's about every point along each addition.
  claim if succeeds {
    every added in result.added {
      encloses_line(design.property.corners, added.from.point, added.to.point)
    }
  }

  claim if succeeds {
    every added in result.added { is_wire_or_stock_rod(added, design) }
  }

  claim if succeeds { stock_is_enough(result.added, design) }
  claim if succeeds { rods_stand_apart(design.conductors, result.added) }
  claim if succeeds { spares_metal(design.conductors, result.added) }
  claim if succeeds { wires_are_laid(Additions.new(design).bonded, result.added) }

  // Only a rod from the stock reaches soil that's much deeper than the designer's own metal.
  claim if succeeds {
    every added in result.added {
      added.kind == :rod or any metal in design.conductors { goes_little_deeper(added, metal) }
    }
  }

  // Nothing that's added comes near metal that the designer left unconnected.
  claim if succeeds {
    every index in 0..design.conductors.size {
      bonding.joined_to(design.conductors, design.feed).has(index)
        or every added in result.added { added.clearance(design.conductors[index]) >= 0.3 }
    }
  }

  // The verdict is about just the metal that's reported, bonded only where it's joined.
  claim if succeeds { identical(result.drawn, assess(design)) }
  claim if succeeds { identical(result.finished, assess(design, result.added)) }
  claim if succeeds {
    identical(result.finished.model.conductors, design.conductors + result.added)
  }

  claim if succeeds {
    result.finished.model.groups == bonding.groups(design.conductors + result.added, design.feed)
  }

  // So all that's listed as unconnected has a line in the design file.
  claim if succeeds {
    bonding.keeps_bonds(design.conductors, design.feed, result.finished.model.groups)
  }

  // No spot is left worse than the worst that the designer had.
  claim if succeeds and not result.added.is_empty() {
    any worst in result.drawn.readings {
      every reading in result.finished.readings {
        share_of_limit(reading, design.limits) <= share_of_limit(worst, design.limits)
      }
    }
  }

  // No verdict rests on a fitted soil that's far from its survey.
  claim if succeeds and design.ground is :surveyed(survey) {
    wenner.misfit(result.finished.design.soil(), survey.soundings) <= 15.0
  }

  claim if succeeds and (result.drawn.passes or not may_add) { result.added.is_empty() }

  drawn = assess(design)
  additions = if may_add { planner.plan(drawn) } else { Additions.new(design) }
  finished = assess_if_no_worse(drawn, additions)
    else return Outcome { drawn, added: [], finished: drawn }

  Outcome { drawn, added: additions.conductors, finished }
}

// Returns none if nothing was added, or if it leaves the worst spot worse than it was drawn.
fn assess_if_no_worse(drawn: Assessment, additions: Additions) -> Assessment? {
  if additions.conductors.is_empty() { return none }
  finished = assess_with(additions)
  if finished.severity() <= drawn.severity() { finished } else { none }
}

fn assess_with(additions: Additions) -> Assessment {
  claim if succeeds {
    identical(result, assess(additions.design, additions.conductors))
  }

  claim if succeeds {
    bonding.keeps_bonds(additions.design.conductors, additions.design.feed, result.model.groups)
  }

  (design, added) = (additions.design, additions.conductors)
  site = assess(design, added)
  proof bonding.adding_keeps_bonds(design.conductors, added, design.feed, site.model.groups)
  site
}
