// What an engineer wants sent: ramps and plateaus, each with a mix of user actions. Time is cut
// into equal intervals, numbered from 0, and the rate is steady within each.
import json { Json }
import url
import ./apportion
import ./objective { Objective }

pub const max_intervals = 3_600
const max_actions = 20

// Actions a second.
pub type Rate = Int where 0 <= it <= 10_000_000

pub type ActionName = Text where 1 <= it.size <= 80

pub type Method = Text
  where it is "GET" | "HEAD" | "POST" | "PUT" | "PATCH" | "DELETE" | "OPTIONS",
    "must be an HTTP method, in capitals"

pub type ActionPath = Text where stays_on_origin(it), "must be a path such as /cart?item=1"

// A generator may append the path to the target's origin, or resolve it as a link. Neither way may
// lead to another host.
fn stays_on_origin(path: Str) -> Bool {
  path.starts_with("/")
    and not path.starts_with("//")
    and not path.has('\\')
    and url.parse(path) is not none
}

pub data Action is Json {
  name: ActionName,
  method: Method = "GET",
  path: ActionPath,
  body: Text? = none,
}

pub type Weight = Int where 1 <= it <= 1_000_000
pub type Mix = Map<Text, Weight> where it.size >= 1, "must name an action"
pub type Seconds = Int where 1 <= it <= 60 * max_intervals
pub type Objectives = List<Objective> where it.size <= 50

pub data Ramp { from: Rate, to: Rate, seconds: Seconds, mix: Mix, objectives: Objectives = [] }
pub data Plateau { rate: Rate, seconds: Seconds, mix: Mix, objectives: Objectives = [] }
pub type Stage = ramp(Ramp) | plateau(Plateau)
pub Stage is Json { tag = :member("type") }

fn Stage.seconds(self) -> Seconds {
  match self {
    :ramp(ramp) => ramp.seconds
    :plateau(plateau) => plateau.seconds
  }
}

fn Stage.mix(self) -> read Mix {
  match self {
    :ramp(ramp) => ramp.mix
    :plateau(plateau) => plateau.mix
  }
}

pub fn Stage.objectives(self) -> read Objectives {
  match self {
    :ramp(ramp) => ramp.objectives
    :plateau(plateau) => plateau.objectives
  }
}

// The rate at the middle of one of the ramp's steps, to the nearest whole number.
fn Ramp.rate_at(self, step: Int, steps: Int) -> Rate {
  require 0 <= step < steps
  claim min(@from, @to) <= result <= max(@from, @to)
  claim -steps < (result - @from) * 2 * steps - (@to - @from) * (2 * step + 1) <= steps

  half_steps_done = 2 * step + 1
  half_steps_left = 2 * steps - half_steps_done
  (@from * half_steps_left + @to * half_steps_done + steps) / (2 * steps)
}

pub type Actions = List<Action> where 1 <= it.size <= max_actions
pub type Stages = List<Stage> where 1 <= it.size <= 100
pub type IntervalSeconds = Int where 1 <= it <= 60

// With fewer than 3, a generator that polls once an interval could be left with a gap.
pub type LeaseIntervals = Int where 3 <= it <= 30
pub type Tolerance = Int where 0 <= it <= 20
pub type TrustedPercent = Int where 1 <= it <= 100

pub type ErrorPercent = Int where 0 <= it <= 99
pub type AbortIntervals = Int where 1 <= it <= 60

// A test is aborted once that many intervals in a row have errors of over that much of their
// planned actions.
pub data AbortRule { error_percent: ErrorPercent, intervals: AbortIntervals }

pub data Plan is Json {
  actions: Actions,
  stages: Stages,
  interval_seconds: IntervalSeconds = 5,
  lease_intervals: LeaseIntervals = 4,  // how long one poll's instructions last
  tolerance_percent: Tolerance = 0,
  min_trusted_percent: TrustedPercent = 90,  // of a stage's intervals, to judge its objectives
  abort: AbortRule? = none,
}

pub table Flaw     | message: Literal {
  repeated_action  | "two actions have the same name"
  unknown_action   | "a mix names an action that isn't in the plan"
  partial_interval | "each stage has to last a whole number of intervals"
  too_long         | "a plan has at most 3,600 intervals"
  unmixed_action   | "an objective names an action that isn't in its stage's mix"
  unsound_bound    | "an objective's at_most is up to 1,000,000 errors, or a time of two significant digits"
}

pub fn Plan.flaw(self) -> Flaw? {
  names = Set.of(@actions.map(action => Text(action.name)))
  if names.size < @actions.size { return :repeated_action }
  for stage in @stages {
    if stage.mix().any((name, _) => not names.has(name)) { return :unknown_action }
    if stage.seconds() % @interval_seconds != 0 { return :partial_interval }
    for wanted in stage.objectives() {
      if wanted.action is some(name) and not stage.mix().has(name) { return :unmixed_action }
      if not wanted.has_sound_bound() { return :unsound_bound }
    }
  }

  if @interval_count() > max_intervals { :too_long } else { none }
}

pub fn Plan.interval_count(self) -> Int {
  claim result == @intervals_in(@stages)

  @stages.sum(stage => stage.seconds() / @interval_seconds)
}

// The intervals from `first` up to `end`, which isn't one of them.
pub data Span { first: Size, end: Size } where first <= end

pub fn Span.size(self) -> Size { @end - @first }

pub fn Plan.span_of(self, stage: Size) -> Span {
  require stage < @stages.size
  claim result.first == @intervals_in(@stages[..stage])
  claim result.end == @intervals_in(@stages[..stage + 1])

  first = @stages[..stage].sum(earlier => earlier.seconds() / @interval_seconds)
  Span { first, end: first + @stages[stage].seconds() / @interval_seconds }
}

pub spec fn Plan.intervals_in(self, stages: [Stage]) -> Int {
  stages.sum(stage => stage.seconds() / @interval_seconds)
}

// The rate of an interval, or none if these stages have no such interval. It's for rules about
// every interval, which can't call `load_at` since that may panic.
pub spec fn Plan.rate_in(self, stages: [Stage], interval: Int) -> Int? {
  claim if result is some(rate) { rate >= 0 }

  stage = stages.first() else return none
  steps = stage.seconds() / @interval_seconds
  if interval < 0 { return none }
  if interval >= steps { return @rate_in(stages[1..], interval - steps) }
  match stage {
    :ramp(ramp) => ramp.rate_at(interval, steps)
    :plateau(plateau) => plateau.rate
  }
}

// What one interval calls for. `weights` has an entry for each of the plan's actions.
pub data Load { stage: Int, rate: Rate, weights: List<Size> }

pub fn Plan.load_at(self, interval: Size) -> Load {
  // The stages follow one another, and an interval has the rate and the mix of the one that it's
  // in.
  claim 0 <= result.stage < @stages.size
  spec found = @stages[result.stage]
  spec first = @intervals_in(@stages[..result.stage])
  spec length = found.seconds() / @interval_seconds
  claim first <= interval < first + length
  claim match found {
    :ramp(ramp) => result.rate == ramp.rate_at(interval - first, length)
    :plateau(plateau) => result.rate == plateau.rate
  }

  claim @rate_in(@stages, interval) == result.rate
  claim result.weights.size == @actions.size
    and every i, action in @actions { result.weights[i] == (found.mix().get(action.name) else 0) }

  var step = Int(interval)
  for at, stage in @stages {
    invariant step >= 0 and step == interval - @intervals_in(@stages[..at])
    invariant @rate_in(@stages, interval) == @rate_in(@stages[at..], step)

    steps = stage.seconds() / @interval_seconds
    if step < steps {
      rate = match stage {
        :ramp(ramp) => ramp.rate_at(step, steps)
        :plateau(plateau) => plateau.rate
      }

      weights = @actions.map(action => Size(stage.mix().get(action.name) else 0))
      return Load { stage: at, rate, weights }
    }

    step -= steps
  }

  panic("the interval is past the plan's end")
}

// How many of each action a generator is to send in an interval, at the given rate.
pub fn Plan.action_counts(self, interval: Size, generator: Size, rate: Rate) -> List<Size> {
  claim result.sum() == rate * @interval_seconds

  // Each action's count is less than one away from its exact part of the mix.
  spec weights = @load_at(interval).weights
  claim result.size == @actions.size and every i, weight in weights {
    apportion.is_rounded(result[i], rate * @interval_seconds * weight, weights.sum())
  }

  apportion.split(
    rate * @interval_seconds,
    @load_at(interval).weights,
    generator * max_intervals + interval,
  )
}

pub fn Plan.is_too_few(self, sent: Int, wanted: Int) -> Bool {
  sent * 100 < wanted * (100 - @tolerance_percent)
}

pub fn Plan.is_too_many(self, sent: Int, wanted: Int) -> Bool {
  sent * 100 > wanted * (100 + @tolerance_percent)
}
