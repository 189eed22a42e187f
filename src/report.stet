// The combined report. It's worked out afresh from the stored shares and results, so it can be read
// while a test runs, and takes in results that come late.
import json { Json }
import ./histogram { Histogram }
import ./load_test { LoadTest, Phase, Timetable }
import ./plan { Plan }
import ./results { Results, Tally }
import ./state { State }
import ./verdict { Evidence, Mark, Progress }

pub data Report is Json {
  phase: Phase,
  periods: List<Period>,
  trusted: Summary,  // of the trusted intervals alone
  overall: Summary,
  intervals: List<Interval>,
}

// A run of intervals that have the same marks.
pub data Period {
  first_interval: Int,
  last_interval: Int,
  starts_at: Moment,
  ends_at: Moment,
  trusted: Bool,
  marks: List<Mark>,
}

pub data Interval {
  interval: Int,
  stage: Int,
  starts_at: Moment,
  ends_at: Moment,
  planned_rate: Int,
  assigned_rate: Int,
  achieved_rate: F64,
  trusted: Bool,
  marks: List<Mark>,
  missing_generators: List<Int>,
  overloaded_generators: List<Int>,
  total: Statistics,
}

pub data Summary { total: Statistics, actions: Map<Text, Statistics> }
pub data Statistics { sent: Int, errors: Int, response_ms: Percentiles? }
pub data Percentiles { p50: Int, p90: Int, p95: Int, p99: Int, p999: Int, max: Int }

pub fn build(state: State, id: Str, run: LoadTest, times: Timetable, now: Moment) -> Report {
  plan = run.plan
  var trusted = List.filled(plan.actions.size, Tally {})
  var overall = List.filled(plan.actions.size, Tally {})
  var intervals = List<Interval>()
  for number in 0..times.count {
    evidence = Evidence {
      progress: progress(times.end_of(number), run.stopped_at, now),
      planned: plan.load_at(number).rate,
      shares: state.shares.get((id, number)) else [],
      results: state.results.get((id, number)) else Results(plan.actions.size),
    }

    interval = describe(plan, times, number, evidence)
    for i, tally in evidence.results.tallies {
      overall[i].merge(tally)
      if interval.trusted { trusted[i].merge(tally) }
    }

    intervals.push(interval)
  }

  Report {
    phase: run.phase(now),
    periods: periods(intervals),
    trusted: summary(plan, trusted),
    overall: summary(plan, overall),
    intervals,
  }
}

fn progress(ends_at: Moment, stopped_at: Moment?, now: Moment) -> Progress {
  if stopped_at is some(stop) and stop < ends_at { return :cut_off }
  if now < ends_at { :not_over } else { :over }
}

fn describe(plan: Plan, times: Timetable, number: Size, evidence: Evidence) -> Interval {
  marks = verdict.marks(plan, evidence)
  total = statistics(merged(evidence.results.tallies))
  Interval {
    interval: number,
    stage: plan.load_at(number).stage,
    starts_at: times.start_of(number),
    ends_at: times.end_of(number),
    planned_rate: evidence.planned,
    assigned_rate: evidence.shares.sum(),
    achieved_rate: F64(total.sent) / F64(plan.interval_seconds),
    trusted: marks.is_empty(),
    marks,
    missing_generators: if evidence.progress is :over { evidence.missing() } else { [] },
    overloaded_generators: evidence.overloaded(plan).sorted(),
    total,
  }
}

fn periods(intervals: [Interval]) -> List<Period> {
  var found = List<Period>()
  for Interval { interval, starts_at, ends_at, trusted, marks, .. } in intervals {
    if edit found.last() is some(period) and period.marks == marks {
      period.last_interval = interval
      period.ends_at = ends_at
    } else {
      found.push(Period {
        first_interval: interval,
        last_interval: interval,
        starts_at,
        ends_at,
        trusted,
        marks,
      })
    }
  }

  found
}

fn summary(plan: Plan, tallies: [Tally]) -> Summary {
  var actions = Map<Text, Statistics>()
  for i, action in plan.actions { actions[action.name] = statistics(tallies[i]) }
  Summary { total: statistics(merged(tallies)), actions }
}

fn merged(tallies: [Tally]) -> Tally {
  var total = Tally {}
  for tally in tallies { total.merge(tally) }
  total
}

fn statistics(tally: Tally) -> Statistics {
  Statistics { sent: tally.sent(), errors: tally.errors, response_ms: percentiles(tally.times) }
}

fn percentiles(times: Histogram) -> Percentiles? {
  Percentiles {
    p50: try times.percentile(500),
    p90: try times.percentile(900),
    p95: try times.percentile(950),
    p99: try times.percentile(990),
    p999: try times.percentile(999),
    max: try times.percentile(1_000),
  }
}
