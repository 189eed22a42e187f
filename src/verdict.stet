// Decides whether an interval's results can be trusted.
import ./plan { Plan, Rate }
import ./results { Effort, Results, Tally }

// An interval is cut off if its test was stopped before it ended.
pub type Progress = not_over | cut_off | over

// `weights` is the planned mix, in the order of the plan's actions.
pub data Evidence {
  progress: Progress,
  planned: Rate,
  weights: List<Size>,
  shares: List<Rate>,
  results: Results,
}

pub type Mark =
  | not_over
  | stopped
  | unassigned_load
  | missing_result
  | overloaded_generator
  | too_little_load
  | too_much_load
  | wrong_mix

// The generators that had a share and haven't reported.
pub fn Evidence.missing(self) -> List<Int> {
  claim result.is_empty()
    == every number, share in @shares { share == 0 or @results.efforts.has(number) }

  var numbers = List<Int>()
  for number, share in @shares {
    if share > 0 and not @results.efforts.has(number) { numbers.push(number) }
  }

  numbers
}

// The generators that fell short. Their response times may include their own delays, so they spoil
// an interval even if its total is close enough.
pub fn Evidence.overloaded(self, plan: Plan) -> List<Int> {
  claim result.is_empty() == every _, effort in @results.efforts { kept_up(plan, effort) }

  var numbers = List<Int>()
  for number, effort in @results.efforts {
    if effort.fell_short(plan) { numbers.push(number) }
  }

  numbers
}

// The reasons not to trust the interval. It's trusted if there are none.
pub fn marks(plan: Plan, evidence: Evidence) -> List<Mark> {
  claim result.is_empty() == was_delivered(plan, evidence)

  // Unless the plan allows some slack, a trusted interval had exactly the planned load.
  claim if result.is_empty() and plan.tolerance_percent == 0 {
    evidence.results.tallies.sum(tally => tally.times.counts.sum())
      == evidence.planned * plan.interval_seconds
  }

  match evidence.progress {
    :not_over => return [:not_over]
    :cut_off => return [:stopped]
    :over => {}
  }

  var found = List<Mark>()
  if plan.is_too_few(evidence.shares.sum(), evidence.planned) { found.push(:unassigned_load) }
  if not evidence.missing().is_empty() { found.push(:missing_result) }
  if not evidence.overloaded(plan).is_empty() { found.push(:overloaded_generator) }
  if load_mark(plan, evidence) is some(mark) { found.push(mark) }
  found
}

fn load_mark(plan: Plan, evidence: Evidence) -> Mark? {
  claim (result is none) == is_intended_load(plan, evidence)

  tallies = evidence.results.tallies
  total = tallies.sum(tally => tally.sent())
  wanted = evidence.planned * plan.interval_seconds
  if plan.is_too_few(total, wanted) { return :too_little_load }
  if plan.is_too_many(total, wanted) { return :too_much_load }

  unasked = wanted - tallies.sum(tally => tally.asked)
  for i, tally in tallies {
    if not has_its_part(plan, tally, unasked, evidence.weights, i) { return :wrong_mix }
  }

  none
}

fn has_its_part(plan: Plan, tally: Tally, unasked: Int, weights: [Size], action: Int) -> Bool {
  claim result == is_intended_count(plan, tally, unasked, weights, action)

  part = unasked * weights[action]
  least = tally.asked + part.floor_div(weights.sum())
  most = tally.asked + part.ceil_div(weights.sum())
  not plan.is_too_few(tally.sent(), least) and not plan.is_too_many(tally.sent(), most)
}

// What "trusted" means. These call none of the code above, so that a slip there fails the proof.
pub spec fn was_delivered(plan: Plan, evidence: Evidence) -> Bool {
  evidence.progress is :over
    and evidence.shares.sum() * 100 >= evidence.planned * (100 - plan.tolerance_percent)
    and (every number, share in evidence.shares {
      share == 0 or evidence.results.efforts.has(number)
    })
    and (every _, effort in evidence.results.efforts { kept_up(plan, effort) })
    and is_intended_load(plan, evidence)
}

spec fn kept_up(plan: Plan, effort: Effort) -> Bool {
  effort.sent * 100 >= effort.rate * plan.interval_seconds * (100 - plan.tolerance_percent)
}

spec fn is_intended_load(plan: Plan, evidence: Evidence) -> Bool {
  tallies = evidence.results.tallies
  wanted = evidence.planned * plan.interval_seconds
  unasked = wanted - tallies.sum(tally => tally.asked)
  is_close(plan, tallies.sum(tally => tally.times.counts.sum()), wanted, wanted)
    and every i, tally in tallies { is_intended_count(plan, tally, unasked, evidence.weights, i) }
}

// An action's planned count is what the generators were asked for, and its part of any load that
// none of them was. That part may be rounded either way.
spec fn is_intended_count(
  plan: Plan,
  tally: Tally,
  unasked: Int,
  weights: [Size],
  action: Int,
) -> Bool {
  weights.get(action) is some(weight)
    and weights.sum() > 0
    and is_close(
      plan,
      tally.times.counts.sum(),
      least: tally.asked + (unasked * weight).floor_div(weights.sum()),
      most: tally.asked + (unasked * weight).ceil_div(weights.sum()),
    )
}

spec fn is_close(plan: Plan, sent: Int, least: Int, most: Int) -> Bool {
  least * (100 - plan.tolerance_percent) <= sent * 100 <= most * (100 + plan.tolerance_percent)
}
