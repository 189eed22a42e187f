// What an engineer wants of their system during one stage.
import ./histogram

pub type Metric = p50 | p90 | p95 | p99 | p999 | max | errors_per_million

// Milliseconds, or errors in a million.
pub type Bound = Int where 0 <= it <= 3_600_000

// With no action, it's about all of them together.
pub data Objective { metric: Metric, at_most: Bound, action: Text? = none }

pub fn Objective.has_sound_bound(self) -> Bool {
  if @metric is :errors_per_million { @at_most <= 1_000_000 } else { histogram.is_round(@at_most) }
}
