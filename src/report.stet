// The combined report. It's worked out afresh from the stored shares and results, so it can be read
// while a test runs, and takes in results that come late.
import json { Json }
import ./histogram { Histogram }
import ./load_test { LoadTest, Phase, Timetable }
import ./objective { Coverage, Metric, Objective, Outcome }
import ./plan { Plan, Rate, Span }
import ./results { Results, Tally }
import ./state { State }
import ./verdict { Evidence, Mark, Progress }

pub data Report is Json {
  phase: Phase,
  aborted: Bool,
  outcome: Outcome?,
  periods: List<Period>,
  trusted: Summary,  // of the trusted intervals alone
  overall: Summary,
  stages: List<StageReport>,
  intervals: List<Interval>,
}

pub data StageReport {
  stage: Int,
  first_interval: Int,
  last_interval: Int,
  trusted_intervals: Int,
  trusted: Summary,
  overall: Summary,
  objectives: List<ObjectiveReport>,
}

pub data ObjectiveReport {
  metric: Metric,
  at_most: Int,
  action: Text?,
  measured: Int?,
  outcome: Outcome,
}

// A run of intervals that have the same marks.
pub data Period {
  first_interval: Int,
  last_interval: Int,
  starts_at: Moment,
  ends_at: Moment,
  trusted: Bool,
  marks: List<Mark>,
}

pub data Interval {
  interval: Int,
  stage: Int,
  starts_at: Moment,
  ends_at: Moment,
  planned_rate: Int,
  assigned_rate: Int,
  achieved_rate: F64,
  trusted: Bool,
  marks: List<Mark>,
  missing_generators: List<Int>,
  overloaded_generators: List<Int>,
  total: Statistics,
}

pub data Summary { total: Statistics, actions: Map<Text, Statistics> }
pub data Statistics { sent: Int, errors: Int, response_ms: Percentiles? }
pub data Percentiles { p50: Int, p90: Int, p95: Int, p99: Int, p999: Int, max: Int }

pub fn build(run: LoadTest, times: Timetable, found: Survey, now: Moment) -> Report {
  proved require is_numbered(found.whole.intervals, from: 0) and run.timetable() == times
  claim result.is_built_from(run, times, found, now)

  // A report passes only if its test ran to its end, and every objective passed.
  claim if result.outcome is some(:passed) {
    result.phase is :finished and not run.is_aborted and every stage in result.stages {
      every shown in stage.objectives { shown.outcome is :passed }
    }
  }

  Part { intervals, trusted, overall } = found.whole
  stages =
    List.filled_by(found.stages.size, at => stage_report(run, times, at, found.stages[at], now))
  Report {
    phase: run.phase(now),
    aborted: run.is_aborted,
    outcome: outcome_of(run.phase(now), run.is_aborted, stages),
    periods: periods(intervals),
    trusted: summary(run.plan, trusted),
    overall: summary(run.plan, overall),
    stages,
    intervals,
  }
}

pub spec fn Report.is_built_from(
  self,
  run: LoadTest,
  times: Timetable,
  found: Survey,
  now: Moment,
) -> Bool {
  plan = run.plan
  @phase == run.phase(now)
    and @aborted == run.is_aborted
    and @outcome == outcome_of(@phase, @aborted, @stages)
    and identical(@intervals, found.whole.intervals)
    and identical(@trusted, summary(plan, found.whole.trusted))
    and identical(@overall, summary(plan, found.whole.overall))
    and covers(@periods, @intervals)
    and @stages.size == found.stages.size
    and every stage, part in found.stages {
      identical(@stages[stage], stage_report(run, times, stage, part, now))
    }
}

fn outcome_of(phase: Phase, is_aborted: Bool, stages: [StageReport]) -> Outcome? {
  if is_aborted or stages.any(stage => stage.has(:failed)) { return :failed }
  if stages.all(stage => stage.objectives.is_empty()) { return none }
  if phase is :running { return :pending }
  if phase is :stopped or stages.any(stage => stage.has(:inconclusive)) { return :inconclusive }
  :passed
}

fn StageReport.has(self, outcome: Outcome) -> Bool {
  @objectives.any(shown => shown.outcome == outcome)
}

fn stage_report(
  run: LoadTest,
  times: Timetable,
  stage: Size,
  part: Part,
  now: Moment,
) -> StageReport {
  spec first = run.plan.intervals_in(run.plan.stages[..stage])
  spec end = run.plan.intervals_in(run.plan.stages[..stage + 1])
  claim result.stage == stage and result.first_interval == first and result.last_interval == end - 1
  claim result.trusted_intervals == part.intervals.count(row => row.trusted)
  claim identical(result.trusted, summary(run.plan, part.trusted))
  claim identical(result.overall, summary(run.plan, part.overall))

  // Nothing passes on too few intervals, or against either of the figures shown beside it.
  claim result.objectives.size == run.plan.stages[stage].objectives().size
  claim every i, wanted in run.plan.stages[stage].objectives() {
    if result.objectives[i].outcome is :passed {
      result.trusted_intervals * 100 >= (end - first) * run.plan.min_trusted_percent
        and result.trusted.measure(wanted) is some(in_trusted)
        and result.overall.measure(wanted) is some(in_all)
        and max(in_trusted, in_all) <= wanted.at_most
    }
  }

  claim run.phase(now) is :running
    or every shown in result.objectives { shown.outcome is not :pending }

  plan = run.plan
  span = plan.span_of(stage)
  (trusted, overall) = (summary(plan, part.trusted), summary(plan, part.overall))
  coverage = Coverage {
    is_pending: run.phase(now) is :running and now < times.start_of(span.end),
    planned_intervals: span.size(),
    trusted_intervals: part.intervals.count(row => row.trusted),
  }

  objectives = plan.stages[stage].objectives().map(wanted => {
    Objective { metric, at_most, action } = wanted
    measured = trusted.measure(wanted)
    outcome = wanted.outcome(plan, coverage, measured, overall.measure(wanted))
    ObjectiveReport { metric, at_most, action, measured, outcome }
  })

  StageReport {
    stage,
    first_interval: span.first,
    last_interval: span.end - 1,
    trusted_intervals: coverage.trusted_intervals,
    trusted,
    overall,
    objectives,
  }
}

// Returns none if nothing was sent that the objective is about.
fn Summary.measure(self, wanted: Objective) -> Int? {
  figures = if wanted.action is some(name) { @actions[name] } else { @total }
  match wanted.metric {
    :p50 => figures.response_ms?.p50
    :p90 => figures.response_ms?.p90
    :p95 => figures.response_ms?.p95
    :p99 => figures.response_ms?.p99
    :p999 => figures.response_ms?.p999
    :max => figures.response_ms?.max
    :errors_per_million => figures.errors.mul_div(1_000_000, figures.sent, :ceiling)
  }
}

// Some intervals, and their combined counts. The tallies are in the order of the plan's actions.
type Part { intervals: List<Interval>, trusted: List<Tally>, overall: List<Tally> }

pub type Survey { whole: Part, stages: List<Part> }

pub fn survey(state: State, id: Str, run: LoadTest, times: Timetable, now: Moment) -> Survey {
  proved require identical(state.tests.row(id), some(run)) and run.timetable() == times
  claim result.whole.intervals.size == run.plan.interval_count()
    and is_numbered(result.whole.intervals, from: 0)
  claim every row in result.whole.intervals { row.is_read_from(state, id, run, times, now) }
  claim result.whole.adds_up(state, id, run.plan)

  // Each stage has its own intervals, and their counts alone.
  claim result.stages.size == run.plan.stages.size
  claim every stage, part in result.stages {
    part.is_stage(stage, result.whole.intervals, run.plan) and part.adds_up(state, id, run.plan)
  }

  // Between them, the stages have all of the counts, and none twice.
  claim is_sum_of(result.whole.trusted, result.whole.overall, result.stages)

  plan = run.plan
  var trusted = List.filled(plan.actions.size, Tally {})
  var overall = List.filled(plan.actions.size, Tally {})
  var intervals = List<Interval>()
  var stages = List<Part>()
  for stage in 0..plan.stages.size {
    invariant stages.size == stage and intervals.size == plan.intervals_in(plan.stages[..stage])
    invariant is_numbered(intervals, from: 0)
    invariant every row in intervals { row.is_read_from(state, id, run, times, now) }
    invariant overall.size == trusted.size == plan.actions.size
    invariant is_total(overall, state, id, intervals, with_marked: true)
    invariant is_total(trusted, state, id, intervals, with_marked: false)
    invariant every done, part in stages { part.is_stage(done, intervals, plan) }
    invariant every part in stages { part.adds_up(state, id, plan) }
    invariant is_sum_of(trusted, overall, stages)

    next = survey_span(state, id, run, times, plan.span_of(stage), now)
    results.merge_each(edit overall, next.overall)
    results.merge_each(edit trusted, next.trusted)
    intervals.extend(next.intervals)
    stages.push(next)
  }

  Survey { whole: Part { intervals, trusted, overall }, stages }
}

fn survey_span(
  state: State,
  id: Str,
  run: LoadTest,
  times: Timetable,
  span: Span,
  now: Moment,
) -> Part {
  claim result.intervals.size == span.size() and is_numbered(result.intervals, from: span.first)
  claim every row in result.intervals { row.is_read_from(state, id, run, times, now) }
  claim result.adds_up(state, id, run.plan)

  plan = run.plan
  var trusted = List.filled(plan.actions.size, Tally {})
  var overall = List.filled(plan.actions.size, Tally {})
  var intervals = List<Interval>()
  for number in span.first..span.end {
    invariant intervals.size == number - span.first and is_numbered(intervals, from: span.first)
    invariant every row in intervals { row.is_read_from(state, id, run, times, now) }
    invariant overall.size == trusted.size == plan.actions.size
    invariant is_total(overall, state, id, intervals, with_marked: true)
    invariant is_total(trusted, state, id, intervals, with_marked: false)

    evidence = evidence_for(
      run,
      times,
      number,
      now,
      state.shares.get((id, number)),
      state.results.get((id, number)),
    )
    interval = describe(plan, times, number, evidence)
    results.merge_each(edit overall, evidence.results.tallies)
    if interval.trusted { results.merge_each(edit trusted, evidence.results.tallies) }
    intervals.push(interval)
  }

  Part { intervals, trusted, overall }
}

fn evidence_for(
  run: LoadTest,
  times: Timetable,
  number: Size,
  now: Moment,
  shares: List<Rate>?,
  reported: Results?,
) -> Evidence {
  claim (result.progress is :over) == (times.end_of(number) <= min(now, run.stopped_at else now))
  claim result.planned == run.plan.load_at(number).rate
  claim result.weights == run.plan.load_at(number).weights
  claim result.shares == (shares else [])
  claim identical(result.results, reported else Results(run.plan.actions.size))

  load = run.plan.load_at(number)
  Evidence {
    progress: progress(times.end_of(number), run.stopped_at, now),
    planned: load.rate,
    weights: load.weights,
    shares: shares else [],
    results: reported else Results(run.plan.actions.size),
  }
}

fn progress(ends_at: Moment, stopped_at: Moment?, now: Moment) -> Progress {
  if stopped_at is some(stop) and stop < ends_at { return :cut_off }
  if now < ends_at { :not_over } else { :over }
}

fn describe(plan: Plan, times: Timetable, number: Size, evidence: Evidence) -> Interval {
  claim result.interval == number and result.trusted == result.marks.is_empty()
  claim result.trusted == verdict.was_delivered(plan, evidence)
  claim result.total == statistics(merged(evidence.results.tallies))

  // Nobody is blamed for an interval that didn't run to its end.
  claim evidence.progress is :over
    or (result.missing_generators.is_empty() and result.overloaded_generators.is_empty())

  is_over = evidence.progress is :over
  marks = verdict.marks(plan, evidence)
  total = statistics(merged(evidence.results.tallies))
  Interval {
    interval: number,
    stage: plan.load_at(number).stage,
    starts_at: times.start_of(number),
    ends_at: times.end_of(number),
    planned_rate: evidence.planned,
    assigned_rate: evidence.shares.sum(),
    achieved_rate: F64(total.sent) / F64(plan.interval_seconds),
    trusted: marks.is_empty(),
    marks,
    missing_generators: if is_over { evidence.missing() } else { [] },
    overloaded_generators: if is_over { evidence.overloaded(plan).sorted() } else { [] },
    total,
  }
}

fn periods(intervals: [Interval]) -> List<Period> {
  proved require is_numbered(intervals, from: 0)
  claim covers(result, intervals)

  var found = List<Period>()
  for Interval { interval, starts_at, ends_at, trusted, marks, .. } in intervals {
    if edit found.last() is some(period) and period.marks == marks {
      period.last_interval = interval
      period.ends_at = ends_at
    } else {
      found.push(Period {
        first_interval: interval,
        last_interval: interval,
        starts_at,
        ends_at,
        trusted,
        marks,
      })
    }
  }

  found
}

fn summary(plan: Plan, tallies: [Tally]) -> Summary {
  claim result.total == statistics(merged(tallies))
  claim every i, action in plan.actions {
    result.actions.get(action.name) == statistics(tallies[i])
      or any later in i + 1..plan.actions.size { plan.actions[later].name == action.name }
  }

  var actions = Map<Text, Statistics>()
  for i, action in plan.actions { actions[action.name] = statistics(tallies[i]) }
  Summary { total: statistics(merged(tallies)), actions }
}

fn merged(tallies: [Tally]) -> Tally {
  claim every figure: Figure { figure.of(result) == tallies.sum(tally => figure.of(tally)) }

  var total = Tally {}
  for tally in tallies { total.merge(tally) }

  total
}

fn statistics(tally: Tally) -> Statistics {
  Statistics { sent: tally.sent(), errors: tally.errors, response_ms: percentiles(tally.times) }
}

fn percentiles(times: Histogram) -> Percentiles? {
  Percentiles {
    p50: try times.percentile(500),
    p90: try times.percentile(900),
    p95: try times.percentile(950),
    p99: try times.percentile(990),
    p999: try times.percentile(999),
    max: try times.percentile(1_000),
  }
}

// Each count that a tally has.
type Figure = sent | errors | responses_in(Int)

spec fn Figure.of(self, tally: Tally) -> Int {
  match self {
    :sent => tally.times.counts.sum()
    :errors => tally.errors
    :responses_in(bucket) => tally.times.count_in(bucket)
  }
}

spec fn Figure.among(self, tallies: [Tally], action: Int) -> Int {
  if tallies.get(action) is some(tally) { @of(tally) } else { 0 }
}

spec fn Figure.stored(self, state: State, id: Str, interval: Int, action: Int) -> Int {
  if state.results.row((id, interval)) is some(row) and row.tallies.get(action) is some(tally) {
    @of(tally)
  } else {
    0
  }
}

spec fn is_total(
  totals: [Tally],
  state: State,
  id: Str,
  intervals: [Interval],
  with_marked: Bool,
) -> Bool {
  every action, total in totals {
    every figure: Figure {
      figure.of(total) == intervals.sum(row => {
        if with_marked or row.marks.is_empty() {
          figure.stored(state, id, row.interval, action)
        } else {
          0
        }
      })
    }
  }
}

// `overall` has each interval's stored counts once, and `trusted` has just the unmarked ones'.
spec fn Part.adds_up(self, state: State, id: Str, plan: Plan) -> Bool {
  @overall.size == @trusted.size == plan.actions.size
    and is_total(@overall, state, id, @intervals, with_marked: true)
    and is_total(@trusted, state, id, @intervals, with_marked: false)
}

spec fn Part.is_stage(self, stage: Int, all: [Interval], plan: Plan) -> Bool {
  first = plan.intervals_in(plan.stages[..stage])
  end = plan.intervals_in(plan.stages[..stage + 1])
  0 <= first <= end <= all.size and identical(@intervals, all[first..end])
}

spec fn is_sum_of(trusted: [Tally], overall: [Tally], parts: [Part]) -> Bool {
  every figure: Figure {
    every action: Int {
      figure.among(trusted, action) == parts.sum(part => figure.among(part.trusted, action))
        and figure.among(overall, action) == parts.sum(part => figure.among(part.overall, action))
    }
  }
}

spec fn Interval.is_read_from(
  self,
  state: State,
  id: Str,
  run: LoadTest,
  times: Timetable,
  now: Moment,
) -> Bool {
  key = (id, @interval)
  evidence = evidence_for(run, times, @interval, now, state.shares.row(key), state.results.row(key))
  @trusted == verdict.was_delivered(run.plan, evidence)
    and identical(self, describe(run.plan, times, @interval, evidence))
}

spec fn is_numbered(intervals: [Interval], from: Int) -> Bool {
  every at, row in intervals {
    row.interval == from + at and row.trusted == row.marks.is_empty()
  }
}

// The periods follow one another from the first interval to the last, with no gap or overlap. Each
// has the marks of all of its intervals, and different ones from the period before.
spec fn covers(found: [Period], intervals: [Interval]) -> Bool {
  (found.first()?.first_interval else 0) == 0
    and (found.last()?.last_interval else -1) == intervals.size - 1
    and (every i in 1..found.size {
      found[i].first_interval == found[i - 1].last_interval + 1
        and found[i].marks != found[i - 1].marks
    })
    and every period in found { period.describes(intervals) }
}

spec fn Period.describes(self, intervals: [Interval]) -> Bool {
  0 <= @first_interval <= @last_interval < intervals.size
    and @starts_at == intervals[@first_interval].starts_at
    and @ends_at == intervals[@last_interval].ends_at
    and every i in @first_interval..=@last_interval {
      intervals[i].marks == @marks and intervals[i].trusted == @trusted
    }
}
