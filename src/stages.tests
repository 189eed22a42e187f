// The report gives each stage its own figures, and judges its objectives by them.
import server/scenarios
import ./objective { Outcome }
import ./playing { Run, Work, start_run }
import ./report { Report }
import ./sample_plans { PlanDraft, StageDraft, at_most }
import ./sample_results { Result, browsing, post_result }
import ./scenes { with_server }
import ./usual_run { usual_mix, usual_plan, usual_result }

with scenarios

fn with_slow_peak(work: Work) -> Result? {
  usual_result(work.interval, ms: if work.interval < 10 { 40 } else { 900 })
}

fn check_slow_peak(shown: Report) {
  expect shown.stages.map(
    it => (it.stage, it.first_interval, it.last_interval, it.trusted_intervals)
  ) == [(0, 0, 9, 10), (1, 10, 19, 10)]
  for stage, (sent, ms) in [(1_000, 40), (2_000, 900)] {
    figures = shown.stages[stage].trusted
    expect figures.total.sent == sent and figures.actions["buy"].sent == sent / 10
    expect figures.total.response_ms?.p50 == ms and figures.total.response_ms?.max == ms
    expect shown.stages[stage].overall == figures
  }

  expect shown.trusted.total.sent == 3_000 and shown.trusted.total.response_ms?.p90 == 900
  expect not shown.aborted
}

test "a quick plateau and a slow peak each have their own figures" {
  with_server(() => {
    var run = start_run(usual_plan())
    run.play(until: 20, with_slow_peak)
    check_slow_peak(run.sale.report())
    expect not run.sale.report_reply().contains("outcome")
    for stage in 0..2 {
      expect run.sale.report_reply().json_at("stages.{stage}.objectives") == "[]"
    }
  })
}

// What each of the stage's objectives measures, and its outcome.
fn judged(run: Run, stage: Size) -> List<(Int?, Outcome)> {
  run.sale.report().stages[stage].objectives.map(shown => (shown.measured, shown.outcome))
}

test "an objective is pending until its stage ends, and is judged by that stage alone" {
  with_server(() => {
    var run = start_run(usual_plan([at_most("p95", 300)], [at_most("p95", 300)]))
    expect judged(run, 0) == [(none, :pending)]
    run.play(until: 9, with_slow_peak)
    expect judged(run, 0) == [(40, :pending)]
    run.play(until: 10, with_slow_peak)
    expect judged(run, 0) == [(40, :passed)]

    run.play(until: 15, with_slow_peak)
    expect judged(run, 0) == [(40, :passed)] and judged(run, 1) == [(900, :pending)]
    expect run.sale.report().stages[1].trusted_intervals == 5
    expect run.sale.report().outcome == :pending

    run.play(until: 20, with_slow_peak)
    check_slow_peak(run.sale.report())
    expect judged(run, 0) == [(40, :passed)] and judged(run, 1) == [(900, :failed)]
    expect run.sale.report().outcome == :failed
  })
}

fn with_one_slow_and_one_error(work: Work) -> Result? {
  interval = work.interval
  var sent = usual_result(interval)
  edit buy = sent.actions.buy else panic("the usual mix has purchases")
  if interval < 10 { buy.response_times = [(250, 10)] }
  if interval == 3 { buy.response_times = [(250, 9), (251, 1)] }
  if interval == 7 { sent.actions.browse.errors = 1 }
  sent
}

test "an objective is about its own action, and a millisecond or an error can decide it" {
  with_server(() => {
    var run = start_run(usual_plan([
      at_most("p99", 250, "buy"),
      at_most("max", 250, "buy"),
      at_most("errors_per_million", 1_111, "browse"),
      at_most("errors_per_million", 1_000),
    ]))

    for until in [15, 20] {
      run.play(until, with_one_slow_and_one_error)
      expect judged(run, 0) == [(250, :passed), (260, :failed), (1_112, :failed), (1_000, :passed)]
      expect run.sale.report().outcome == :failed
    }

    reply = run.sale.report_reply()
    expect reply.text_at("phase") == "finished"
    expect reply.json_at("stages.0.objectives.0")
      == `{"metric":"p99","at_most":250,"action":"buy","measured":250,"outcome":"passed"}`
  })
}

test "an objective is inconclusive until late results have made enough of its stage trusted" {
  (ms, verdict) = each((40, Outcome.passed), (900, Outcome.failed))
  needs_all = each(false, true)
  with_server(() => {
    var plan = usual_plan([at_most("p95", 300)])
    if needs_all { plan.min_trusted_percent = 100 }
    var run = start_run(plan)
    run.play(until: 3, work => usual_result(work.interval, ms))
    run.play_without_results(until: 5)
    run.play(until: 20, work => usual_result(work.interval, ms))
    expect run.sale.report().stages[0].trusted_intervals == 8

    for late in 3..if needs_all { 5 } else { 4 } {
      expect judged(run, 0) == [(ms, :inconclusive)] and run.sale.report().outcome == :inconclusive
      expect post_result(run.crew[0].client, usual_result(late, ms)).status() == 204
    }

    expect judged(run, 0) == [(ms, verdict)] and run.sale.report().outcome == verdict
  })
}

test "an objective that's met only by leaving out the marked intervals is inconclusive" {
  with_server(() => {
    var run = start_run(usual_plan(second: [at_most("p90", 300), at_most("p95", 300)]))
    run.play(until: 19, work => usual_result(work.interval))
    run.play(until: 20, _ => Result { interval: 19, rate: 200, actions: usual_mix(100, 5_000) })

    peak = run.sale.report().stages[1]
    expect peak.trusted_intervals == 9
    expect peak.trusted.total.sent == 1_800 and peak.overall.total.sent == 1_900
    expect peak.overall.total.response_ms.map(ms => (ms.p90, ms.p95)) == (40, 5_000)
    expect judged(run, 1) == [(40, :passed), (40, :inconclusive)]
    expect run.sale.report().outcome == :inconclusive
  })
}

test "after a stop, a stage is judged by how much of its planned length was trusted" {
  with_server(() => {
    var run = start_run(usual_plan([at_most("p95", 300)], [at_most("p95", 300)]))
    run.play(until: 12, with_slow_peak)
    run.sale.stop()
    expect judged(run, 0) == [(40, :passed)] and judged(run, 1) == [(900, :inconclusive)]
  })
}

test "an objective is inconclusive if nothing was sent" {
  with_server(() => {
    var plan = usual_plan([at_most("errors_per_million", 0)])
    plan.stages[0].rate = 0
    var run = start_run(plan)
    run.play_without_results(until: 10)
    run.play(until: 20, work => usual_result(work.interval))
    reply = run.sale.report_reply()
    expect reply.int_at("stages.0.trusted_intervals") == 10
    expect reply.json_at("stages.0.objectives")
      == `[{"metric":"errors_per_million","at_most":0,"outcome":"inconclusive"}]`
    expect reply.text_at("outcome") == "inconclusive"
  })
}

test "a test that met its objectives passes only if it ran to its end" {
  (stopped_in, verdict) = each((12, Outcome.inconclusive), (20, Outcome.passed))
  with_server(() => {
    var run = start_run(usual_plan([at_most("p95", 300)]))
    run.play(until: stopped_in, work => usual_result(work.interval))
    run.sale.stop()
    expect judged(run, 0) == [(40, :passed)] and run.sale.report().outcome == verdict
    expect not run.sale.report().aborted
  })
}

test "a stage without objectives doesn't hold back a pass, even if it's never reported" {
  with_server(() => {
    stages = [
      StageDraft { rate: 10, seconds: 2, objectives: [at_most("p95", 300)] },
      StageDraft { rate: 90, seconds: 2 },
    ]
    var run = start_run(PlanDraft { stages, interval_seconds: 1 }, [100])
    run.play(until: 2, work => browsing(work.interval, rate: 10, sent: 10, ms: 40))
    run.play_without_results(until: 4)

    shown = run.sale.report()
    expect shown.stages.map(stage => stage.trusted_intervals) == [2, 0]
    expect shown.phase is :finished and shown.outcome == :passed
  })
}
