// What an engineer wants of their system during one stage, and whether they got it.
import ./histogram
import ./plan { Plan }

pub type Metric = p50 | p90 | p95 | p99 | p999 | max | errors_per_million

// Milliseconds, or errors in a million.
pub type Bound = Int where 0 <= it <= 3_600_000

// With no action, it's about all of them together.
pub data Objective { metric: Metric, at_most: Bound, action: Text? = none }

pub fn Objective.has_sound_bound(self) -> Bool {
  if @metric is :errors_per_million { @at_most <= 1_000_000 } else { histogram.is_round(@at_most) }
}

pub type Outcome = pending | inconclusive | failed | passed

// How far a stage has got. It's pending if its test is running, and it hasn't ended.
pub data Coverage { is_pending: Bool, planned_intervals: Size, trusted_intervals: Size }

// `measured` is the metric over the stage's trusted intervals, and `overall` over all of them.
pub fn Objective.outcome(
  self,
  plan: Plan,
  stage: Coverage,
  measured: Int?,
  overall: Int?,
) -> Outcome {
  spec can_be_judged = not stage.is_pending
    and stage.trusted_intervals * 100 >= stage.planned_intervals * plan.min_trusted_percent
  claim (result is :pending) == stage.is_pending
  claim (result is :failed) == (can_be_judged and measured is some(value) and value > @at_most)
  claim (result is :passed)
    == (can_be_judged
      and measured is some(value)
      and overall is some(whole)
      and max(value, whole) <= @at_most)

  if stage.is_pending { return :pending }
  in_trusted = measured else return :inconclusive
  if stage.trusted_intervals * 100 < stage.planned_intervals * plan.min_trusted_percent {
    return :inconclusive
  }

  if in_trusted > @at_most { return :failed }

  // A struggling system holds generators up, so its worst intervals are often the marked ones.
  if overall is some(in_all) and in_all <= @at_most { :passed } else { :inconclusive }
}
