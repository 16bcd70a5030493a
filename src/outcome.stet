// The whole job, from a design to the finished grid.
import ./assessment { Assessment, assess }
import ./conductor { Conductor }
import ./design { Design }
import ./planner

pub data Outcome { drawn: Assessment, added: List<Conductor>, finished: Assessment }

// The finished grid is solved afresh, so its verdict relies on nothing that the planner worked out.
pub fn solve(design: Design, may_add: Bool) -> Outcome {
  drawn = assess(design)
  added: List<Conductor> = if may_add { planner.plan(drawn).conductors } else { [] }
  finished = if added.is_empty() { drawn } else { assess(design, added) }
  Outcome { drawn, added, finished }
}
