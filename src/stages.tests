// The report gives each stage its own figures.
import server/scenarios
import ./report { Report }
import ./scenes { with_server }
import ./usual_run { Result, start_run, usual_plan, usual_result }

with scenarios

fn with_slow_peak(interval: Int) -> Result {
  usual_result(interval, ms: if interval < 10 { 40 } else { 900 })
}

fn check_slow_peak(shown: Report) {
  expect shown.stages.map(
    it => (it.stage, it.first_interval, it.last_interval, it.trusted_intervals)
  ) == [(0, 0, 9, 10), (1, 10, 19, 10)]
  for stage, (sent, ms) in [(1_000, 40), (2_000, 900)] {
    figures = shown.stages[stage].trusted
    expect figures.total.sent == sent and figures.actions["buy"].sent == sent / 10
    expect figures.total.response_ms?.p50 == ms and figures.total.response_ms?.max == ms
    expect shown.stages[stage].overall == figures
  }

  expect shown.trusted.total.sent == 3_000 and shown.trusted.total.response_ms?.p90 == 900
}

test "a quick plateau and a slow peak each have their own figures" {
  with_server(() => {
    var run = start_run(usual_plan())
    run.play(until: 20, with_slow_peak)
    check_slow_peak(run.report())
  })
}
