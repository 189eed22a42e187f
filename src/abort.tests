import tasks
import server/scenarios { Reply, TestClient, kill, move_clock, set_disk_fault, start, wait }
import ./playing { Run, start_run }
import ./sample_plans { PlanDraft, plateau }
import ./sample_results { Result, post_result, send_result }
import ./scenes { Handle, new_test_on, start_test, with_server }
import ./usual_run { usual_mix, usual_plan, usual_result }

with scenarios

const plan_with_abort = usual_plan().with_abort(error_percent: 50, intervals: 3)

// The last of the errors is a `buy`.
fn with_errors(take sent: Result, errors: Int) -> Result {
  browse_errors = (errors - 1).clamp(0, sent.actions.browse.sent)
  sent.actions.browse.errors = browse_errors
  edit buy = sent.actions.buy else panic("the usual mix has purchases")
  buy.errors = errors - browse_errors
  sent
}

// The test's phase and whether it was aborted, on which its report has to agree.
fn status_of(sale: Handle) -> (Text, Bool) {
  shown = sale.engineer.get(sale.path)
  combined = sale.report()
  expect shown.text_at("phase") == combined.phase.name
  expect shown.json_at("aborted") == "{combined.aborted}"
  (combined.phase.name, combined.aborted)
}

// Plays until the result for interval 10 has come, with that many errors.
fn play_bad_patch(last_errors: Int) -> Run {
  errors = [0, 0, 0, 0, 0, 51, 51, 50, 51, 51, last_errors]
  var run = start_run(plan_with_abort)
  for until in [10, 11] {
    expect status_of(run.sale) == ("running", false)
    run.play(until, work => with_errors(usual_result(work.interval), errors[work.interval]))
  }

  run
}

test "three failing intervals in a row stop the test for good, as its owner would" {
  with_server(() => {
    run = play_bad_patch(101)
    expect status_of(run.sale) == ("stopped", true)
    polled = run.crew[0].client.post("/poll", "")
    expect polled.text_at("phase") == "stopped" and polled.int_at("shares.size") == 0
    next = new_test_on(run.sale.engineer, run.sale.target, plan_with_abort)
    expect next.try_to_start().text_at("error") == "origin_busy"
    wait(4s)  // The generator's instructions expire.
    next.start()

    run.sale.stop()
    expect status_of(run.sale) == ("stopped", true)
    kill()
    start([])
    expect status_of(run.sale) == ("stopped", true)

    combined = run.sale.report()
    expect combined.outcome == :failed and combined.overall.total.errors == 355
    expect run.sale.periods() == [(0, 10, []), (11, 19, [:stopped])]
  })
}

test "an interval with just the allowed errors isn't failing" {
  with_server(() => {
    var run = play_bad_patch(100)
    run.play(until: 20, work => usual_result(work.interval))
    expect status_of(run.sale) == ("finished", false) and run.sale.report().outcome is none
  })
}

fn half_share(interval: Int, sent: Int) -> Result {
  Result { interval, rate: 50, actions: usual_mix(sent) }
}

// In interval 5, West has reported 50 errors in each of the first three, and East nothing.
fn start_on_the_brink() -> Run {
  var run = start_run(plan_with_abort, [1_000, 1_000])
  run.crew[1].is_reporting = false
  run.play(until: 3, work => with_errors(half_share(work.interval, sent: 50), 50))
  run.play_without_results(until: 5)
  run
}

fn send_easts_error(run: Run, interval: Int) -> Reply {
  post_result(run.crew[1].client, with_errors(half_share(interval, sent: 10), 1))
}

test "a crew's errors add up, in any order, though their intervals aren't trusted" {
  order = each([2, 0, 1], [2, 1, 0], [1, 0, 2])
  with_server(() => {
    run = start_on_the_brink()
    for interval in order {
      expect status_of(run.sale) == ("running", false)
      expect send_easts_error(run, interval).status() == 204
    }

    expect status_of(run.sale) == ("stopped", true)
    expect run.sale.report().stages[0].trusted_intervals == 0
  })
}

test "a test that has finished or been stopped is never aborted" {
  phase = each("finished", "stopped")
  with_server(() => {
    var run = start_on_the_brink()
    if phase == "stopped" { run.sale.stop() } else { run.play_without_results(until: 20) }
    for interval in [2, 0, 1] { expect send_easts_error(run, interval).status() == 204 }
    expect status_of(run.sale) == (phase, false)
  })
}

fn start_alone(plan: PlanDraft) -> (Handle, TestClient) {
  (sale, crew) = start_test(plan, [1_000])
  (sale, crew[0])
}

fn send_browse_errors(generator: TestClient, interval: Int, errors: Int) -> Reply {
  send_result(generator, interval, rate: 0, sent: errors, errors: errors)
}

test "whatever fails as results arrive together, the test is aborted exactly if all were kept" {
  set_time_limit(120s)
  with_server(() => {
    // Intervals are a minute long, so that no fault outlasts the test.
    plan = plateau(2, 3_600, interval_seconds: 60)
    (sale, west) = start_alone(plan.with_abort(error_percent: 50, intervals: 2))
    _ = west.post("/poll", "")
    move_clock(5m)
    replies = simulate(() => tasks.map_index(2, interval => send_browse_errors(west, interval, 61)))

    kept = sale.report().intervals[..2].map(row => row.total.errors == 61)
    for interval, reply in replies {
      if reply.end is :status(204) { expect kept[interval] }
    }

    expect status_of(sale)
      == if kept == [true, true] { ("stopped", true) } else { ("running", false) }
  })
}

test "errors are weighed against the whole of an interval's planned actions, even if that's none" {
  (rate, errors, is_aborted) = each((2, 5, false), (2, 6, true), (0, 0, false), (0, 1, true))
  with_server(() => {
    (sale, west) = start_alone(plateau(rate, 60).with_abort(error_percent: 50, intervals: 1))
    wait(16s)
    expect send_browse_errors(west, 0, errors).status() == 204
    expect status_of(sale).1 == is_aborted
  })
}

test "a result that couldn't be saved aborts nothing until it's sent again" {
  with_server(() => {
    run = start_on_the_brink()
    for interval in 0..2 { expect send_easts_error(run, interval).status() == 204 }
    set_disk_fault(:full)
    expect send_easts_error(run, 2).status() == 507
    expect status_of(run.sale) == ("running", false)

    set_disk_fault(:ok)
    wait(2s)
    expect send_easts_error(run, 2).status() == 204
    expect status_of(run.sale) == ("stopped", true)
  })
}

test "setting the clock back doesn't abort a finished test, but a further failing interval does" {
  with_server(() => {
    (sale, west) = start_alone(plateau(2, 600).with_abort(error_percent: 50, intervals: 2))
    wait(612s)
    for interval in 0..2 { expect send_browse_errors(west, interval, 6).status() == 204 }
    move_clock(-2m)  // The store's time doesn't follow a step back of under a minute.
    expect send_browse_errors(west, 5, 0).status() == 204
    expect status_of(sale) == ("running", false)
    expect send_browse_errors(west, 2, 6).status() == 204
    expect status_of(sale) == ("stopped", true)
  })
}
