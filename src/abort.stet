// Decides when a test has had so many errors that it should stop.
import ./plan { AbortRule, Plan }
import ./state { State }

// Whether the result that has just been stored for this interval meets the plan's abort rule.
// `earlier_errors` is how many errors the interval had without it.
pub fn is_set_off(state: State, id: Str, plan: Plan, interval: Size, earlier_errors: Int) -> Bool {
  claim result
    == (plan.abort is some(rule)
      and not is_over_the_limit(plan, interval, earlier_errors)
      and any first: Int {
        first <= interval < first + rule.intervals
          and all_fail(state, id, plan, first, first + rule.intervals)
      })

  rule = plan.abort else return false

  // Errors only add up, so the neighbors are read once, and not for each generator's result.
  if is_too_many(plan, rule, interval, earlier_errors) { return false }
  if not is_failing(state, id, plan, rule, interval) { return false }

  var first = Int(interval), end = interval + 1
  while end - first < rule.intervals {
    invariant first <= interval < end and end - first <= rule.intervals
    invariant all_fail(state, id, plan, first, end)

    if is_failing(state, id, plan, rule, first - 1) {
      first -= 1
    } else if is_failing(state, id, plan, rule, end) {
      end += 1
    } else {
      return false
    }
  }

  true
}

fn is_failing(state: State, id: Str, plan: Plan, rule: AbortRule, interval: Int) -> Bool {
  proved require plan.abort == rule
  claim result == fails_at(state, id, plan, interval)

  reported = state.results.get((id, interval)) else return false
  is_too_many(plan, rule, interval, reported.errors())
}

fn is_too_many(plan: Plan, rule: AbortRule, interval: Size, errors: Int) -> Bool {
  errors * 100 > plan.load_at(interval).rate * plan.interval_seconds * rule.error_percent
}

// The rule as the engineer knows it. These call none of the code above.
pub spec fn is_met(state: State, id: Str, plan: Plan) -> Bool {
  plan.abort is some(rule)
    and any first: Int { all_fail(state, id, plan, first, first + rule.intervals) }
}

spec fn all_fail(state: State, id: Str, plan: Plan, first: Int, end: Int) -> Bool {
  every interval in first..end { fails_at(state, id, plan, interval) }
}

spec fn fails_at(state: State, id: Str, plan: Plan, interval: Int) -> Bool {
  // A proof's values have no limits, so these first have to fit in a key.
  id.size <= Size.max_items()
    and 0 <= interval <= Int.max_value()
    and state.results.row((id, interval)) is some(row)
    and is_over_the_limit(plan, interval, row.tallies.sum(tally => tally.errors))
}

spec fn is_over_the_limit(plan: Plan, interval: Int, errors: Int) -> Bool {
  plan.abort is some(rule)
    and plan.rate_in(plan.stages, interval) is some(rate)
    and errors * 100 > rate * plan.interval_seconds * rule.error_percent
}
