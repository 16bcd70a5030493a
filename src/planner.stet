// Adds copper, in rounds, until a design passes or more stops helping. A round estimates the whole
// field again for each proposal near the worst spots, and keeps those that do most for each metre.
import parallel
import ./additions { Additions }
import ./assessment { Assessment }
import ./bonding { grid }
import ./climbing
import ./design { Design, Limits, Quantity }
import ./field { Field }
import ./model { Model }
import ./proposals { Proposal }
import ./safety { Reading, measure, steps, touches, worst_spots }
import ./sampling

// A round looks at this many spots of each kind, and keeps at most this many proposals.
const spots_per_round = 6
const kept_per_round = 12

// Proposals are compared on about this many of the readings that are over their limits.
const watched_readings = 300

// Near the end of a wire the peak is well above the sampled steps, so any this severe is followed.
const worth_climbing = 0.7

// Digging in and welding a conductor costs about as much as this many more metres of it.
const metres_per_joint = 12.0

// How many rounds in a row may fail to help before the planner gives up. Close to the limits,
// mending one spot often tips another over for a round or two, so it waits longer there.
fn patience(least_severity: F64) -> Int {
  if least_severity < 1.1 { 12 } else { 3 }
}

// A round has helped if it leaves less than this share of the risk.
const useful_share = 0.98

// Returns the additions that pass, or else those that left the worst reading lowest.
pub fn plan(drawn: Assessment) -> Additions {
  claim if succeeds { identical(result.design, drawn.design) }
  claim if succeeds { identical(result.bonded, Additions.new(drawn.design).bonded) }
  claim if succeeds and drawn.passes { result.conductors.is_empty() }

  design = drawn.design
  var additions = Additions.new(design), current = copy drawn
  var best = additions, least_severity = drawn.severity()
  var least_risk = total_risk(drawn), idle_rounds = 0
  while not current.passes and idle_rounds < patience(least_severity) {
    if add_round(edit additions, current, aim(design.limits, idle_rounds)) is some(model) {
      current = assessment.assess_model(design, model)
    }

    if current.passes or current.severity() < least_severity {
      best = additions
      least_severity = current.severity()
    }

    left = total_risk(current)
    idle_rounds = if left < least_risk * useful_share { 0 } else { idle_rounds + 1 }
    least_risk = min(least_risk, left)
  }

  best
}

// When rounds stop helping, aiming below the limits brings in the spots that are nearly over, and
// favours copper that helps them all.
fn aim(limits: Limits, idle_rounds: Int) -> Limits {
  share = 1.0 - 0.02 * F64(idle_rounds)
  Limits {
    step: Quantity.of(limits.step * share) else limits.step,
    touch: Quantity.of(limits.touch * share) else limits.touch,
  }
}

// Grows with the square of the excess, so that the worst spots come first. It jumps at the limit,
// so that the last few volts are worth removing.
fn risk(reading: Reading, limits: Limits) -> F64 {
  if reading.is_within(limits) { 0.0 } else { (reading.severity(limits) - 0.95).powi(2) }
}

fn total_risk(current: Assessment) -> F64 {
  current.readings.sum(reading => risk(reading, current.design.limits))
}

// A reading that stands for `weight` others. An estimate of the field puts it `error` volts too
// high.
data Watched { reading: Reading, weight: F64, error: F64 }

fn Watched.new(reading: Reading, weight: F64, estimate: Field) -> Watched {
  Watched { reading, weight, error: measure(estimate, reading.probe).volts - reading.volts }
}

fn Watched.risk_in(self, estimate: Field, limits: Limits) -> F64 {
  volts = measure(estimate, @reading.probe).volts - @error
  @weight * risk(Reading { ..@reading, volts }, limits)
}

// Watches the worst spots, and an even share of the other readings that are over their limits.
fn watch(over: [Reading], spots: [Reading], estimate: Field, limits: Limits) -> List<Watched> {
  ranked = over.sorted_by(reading => -reading.severity(limits))
  var watched = spots.map(reading => Watched(reading, 1.0, estimate))
  for group in ranked.chunks(ranked.size.ceil_div(watched_readings)) {
    watched.push(Watched(group[group.size / 2], F64(group.size), estimate))
  }

  watched
}

// A site with an estimate of its field. Its risk is that of the watched readings, plus the harm
// that this round has done.
data Trial { model: Model, field: Field, risk: F64, harm: F64 = 0.0 }

// What a round judges its proposals by. `limits` are those that it aims at.
data Round { design: read Design, limits: Limits, watched: List<Watched>, start: Trial }

// `over` has the readings that are over `limits`, and `spots` has the worst of them.
fn Round.new(current: Assessment, over: [Reading], spots: [Reading], limits: Limits) -> Round {
  from current

  design = current.design
  field = current.model.estimate(design.soil().resistivity, design.fault_current)
  watched = watch(over, spots, field, limits)
  left = watched.sum(each => each.weight * risk(each.reading, limits))
  Round { design, limits, watched, start: Trial { model: current.model, field, risk: left } }
}

// Returns none if the site can't be solved with the proposal in it.
fn Trial.adding(self, proposal: Proposal, round: Round) -> Trial? {
  (design, limits) = (round.design, round.limits)
  var model = @model
  model.add(proposal, List.filled(proposal.size, grid)) catch _ { return none }
  field = model.estimate(design.soil().resistivity, design.fault_current) catch _ { return none }

  // New copper makes steps of its own. They count against it where they're worse than before.
  var harm = @harm
  for conductor in proposal {
    var own =
      sampling.steps_beside(conductor, design.sample_spacing).map(probe => measure(field, probe))
    if own.max_by(reading => reading.volts) is some(worst)
        and worst.severity(limits) > worth_climbing {
      own.push(climbing.climb(field, worst))
    }

    for reading in own.filter(reading => not reading.is_within(limits)) {
      harm += max(risk(reading, limits) - risk(measure(@field, reading.probe), limits), 0.0)
    }
  }

  left = round.watched.sum(each => each.risk_in(field, limits))
  Trial { model, field, risk: left + harm, harm }
}

// The risk that's removed for each metre of copper.
fn worth(proposal: Proposal, before: Trial, after: Trial) -> F64 {
  (before.risk - after.risk) / proposal.sum(conductor => conductor.length() + metres_per_joint)
}

// Returns the model with this round's copper in it, or none if nothing helps.
fn add_round(edit additions: Additions, current: Assessment, limits: Limits) -> Model? {
  claim identical(additions.design, old additions.design)
  claim identical(additions.bonded, old additions.bonded)

  over = current.readings.filter(reading => not reading.is_within(limits))
  spots = spots_to_mend(over)
  round = Round.new(current, over, spots, limits)
  round.keep_best(round.rank(proposals_for(spots, additions)), edit additions)
}

fn spots_to_mend(over: [Reading]) -> List<Reading> {
  worst_spots(touches(over), spots_per_round, reading => reading.volts)
    + worst_spots(steps(over), spots_per_round, reading => reading.volts)
}

fn proposals_for(spots: [Reading], additions: Additions) -> List<Proposal> {
  var found = List<Proposal>()
  for spot in spots {
    for proposal in proposals.near(spot.probe, additions) { found.push_unique(proposal) }
  }

  found
}

// A proposal, and its worth if nothing else is added.
data Ranked { proposal: Proposal, worth: F64 }

// The best comes first. Any that can't be solved is left out.
fn Round.rank(self, ideas: [Proposal]) -> List<Ranked> {
  tried = parallel.map(ideas, proposal => {
    @start.adding(proposal, self)
      .map(after => Ranked { proposal, worth: worth(proposal, @start, after) })
  })

  tried.filter_map(each => each).sorted_by(each => -each.worth)
}

// Adds the proposals that are worth over half as much as the best. Each is tried again on top of
// those that were kept, which may have done its job. Returns the model with them in it, if any.
fn Round.keep_best(self, ranked: [Ranked], edit additions: Additions) -> Model? {
  claim identical(additions.design, old additions.design)
  claim identical(additions.bonded, old additions.bonded)

  half_of_best = (try ranked.first()).worth / 2.0
  var trial = copy @start, kept = 0, least_worth = half_of_best
  for candidate in ranked {
    if candidate.worth <= max(half_of_best, 0.0) or kept == kept_per_round { break }

    proposal = candidate.proposal
    if not proposals.is_sensible(proposal, additions) { continue }
    after = trial.adding(proposal, self) else continue
    if worth(proposal, trial, after) <= least_worth { continue }

    for conductor in proposal {
      if not additions.add(conductor) { panic("a sensible proposal is accepted") }
    }

    least_worth *= @easing(proposal, trial, after)
    trial = after
    kept += 1
  }

  if kept == 0 { none } else { trial.model }
}

// At 0 a run with coupled rods takes about twice as long, and at 1 it adds 6% more copper.
const easing_power = 0.75

// The share of the worth that's still asked for once a proposal is kept. A coupled rod that reaches
// good soil lowers every reading, so the next seems worth little even if dozens are needed. So
// after one, the worth that's asked for falls with the risk, and a round can keep several.
fn Round.easing(self, kept: Proposal, before: Trial, after: Trial) -> F64 {
  is_coupled = @design.stock is some(stock) and stock.rods_in(kept) > 1
  if is_coupled { (after.risk / before.risk).pow(easing_power) } else { 1.0 }
}
