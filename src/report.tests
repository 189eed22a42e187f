import tasks
import server/scenarios { Reply, TestClient, move_clock, wait }
import ./playing { start_run }
import ./sample_plans { PlanDraft, StageDraft, browse_and_buy, mix_of, plateau }
import ./sample_results {
  ActionResult, Actions, Result, browsing, post_result, responses, send_result,
}
import ./scenes {
  add_generator, new_test, server_time, sign_up, start_test, wait_until, with_server,
}
import ./usual_run { usual_plan, usual_result }

with scenarios

fn periods_in(reply: Reply) -> List<Text> {
  json.decode<Report>(reply.body).periods.map(period => {
    verdict_text = if period.trusted {
      "trusted"
    } else {
      period.marks.map(mark => mark.name).join(" ")
    }

    "{period.first_interval}-{period.last_interval} {verdict_text}"
  })
}

fn keep_polling(crew: [TestClient], seconds: Int) {
  for _ in 0..seconds by 2 {
    for client in crew { expect client.post("/poll", "").status() == 200 }
    wait(2s)
  }
}

test "the report marks the intervals that fell short, and leaves them out of its trusted figures" {
  with_server(() => {
    (sale, crew) = start_test(plateau(100, 25), [900, 100])
    keep_polling(crew, 36)
    for interval in 0..5 {
      _ = send_result(crew[0], interval, rate: 90, sent: 450, ms: 10)
    }

    for interval in [0, 1, 4] {
      _ = send_result(crew[1], interval, rate: 10, sent: 50, ms: 800)
    }

    _ = send_result(crew[1], 2, rate: 10, sent: 31, ms: 9_000)

    reply = sale.report_reply()
    expect periods_in(reply) == [
      "0-1 trusted",
      "2-2 overloaded_generator too_little_load",
      "3-3 missing_result too_little_load",
      "4-4 trusted",
    ]
    expect reply.json_at("intervals.2.achieved_rate") == "96.2"
    expect reply.json_at("intervals.2.overloaded_generators") == "[1]"
    expect reply.json_at("intervals.3.missing_generators") == "[1]"
    expect reply.int_at("trusted.total.sent") == 1_500
    expect reply.json_at("trusted.total.response_ms")
      == `{"p50":10,"p90":10,"p95":800,"p99":800,"p999":800,"max":800}`
    expect reply.int_at("overall.total.sent") == 2_431
    expect reply.int_at("overall.total.response_ms.p99") == 9_000

    // The missing result was only delayed.
    _ = send_result(crew[1], 3, rate: 10, sent: 50)
    expect periods_in(sale.report_reply()).last() == "3-4 trusted"
  })
}

test "each percentile is the time at its own rank among all of the generators' responses" {
  with_server(() => {
    (sale, crew) = start_test(plateau(200, 5), [100, 100])
    keep_polling(crew, 16)

    // Of the 1,000, those ranked 500, 900, 950, 990, 999 and 1,000 each have a time of their own.
    times: List<List<(Int, Int)>> = [
      [(1, 250), (50, 1), (51, 200), (95, 1), (96, 39), (98, 8), (100, 1)],
      [(1, 249), (51, 199), (90, 1), (91, 49), (97, 1), (99, 1)],
    ]
    for i, response_times in times {
      actions = Actions { browse: ActionResult { sent: 500, response_times } }
      expect post_result(crew[i], Result { interval: 0, rate: 100, actions }).status() == 204
    }

    reply = sale.report_reply()
    for part in ["trusted.total", "trusted.actions.browse", "overall.total", "intervals.0.total"] {
      expect reply.json_at("{part}.response_ms")
        == `{"p50":50,"p90":90,"p95":95,"p99":97,"p999":99,"max":100}`
    }
  })
}

fn progress_at(now: Duration, stopped: Duration?) -> Progress {
  start = Moment.epoch()
  progress(start + 5s, stopped.map(elapsed => start + elapsed), start + now)
}

test progress_at {
  4_999ms, none => :not_over
  5s, none      => :over
  9s, 4_999ms   => :cut_off
  9s, 5s        => :over
  4s, 6s        => :not_over
}

test "intervals that are still to come, or that a stop cut off, aren't trusted" {
  with_server(() => {
    (sale, crew) = start_test(plateau(100, 25), [100])
    keep_polling(crew, 18)
    _ = send_result(crew[0], 0, rate: 100, sent: 500)
    expect periods_in(sale.report_reply()) == ["0-0 trusted", "1-4 not_over"]

    sale.stop()
    wait(5s)
    expect send_result(crew[0], 1, rate: 100, sent: 500).status() == 204
    expect periods_in(sale.report_reply()) == ["0-0 trusted", "1-4 stopped"]
  })
}

// It has two intervals, and lists its actions in the opposite order to the mix.
fn mixed_plan(rate: Int, mix: Map<Text, Int>) -> PlanDraft {
  stages = [StageDraft { rate, seconds: 10, mix }]
  PlanDraft { actions: browse_and_buy.reversed(), stages, interval_seconds: 5 }
}

test "each action has its own figures, and has to be sent in its own proportion" {
  with_server(() => {
    (sale, crew) = start_test(mixed_plan(4, mix_of(browse: 3, buy: 1)), [100])
    keep_polling(crew, 22)

    (many, few) = (responses(15, ms: 8), responses(5, ms: 1_234, errors: 2))
    for interval, (browse, buy) in [(many, few), (few, many)] {
      actions = Actions { browse, buy }
      expect post_result(crew[0], Result { interval, rate: 4, actions }).status() == 204
    }

    reply = sale.report_reply()
    expect periods_in(reply) == ["0-0 trusted", "1-1 wrong_mix"]
    expect reply.int_at("trusted.actions.browse.response_ms.max") == 8
    expect reply.int_at("trusted.actions.buy.response_ms.p50") == 1_300
    expect reply.int_at("trusted.actions.buy.errors") == 2
  })
}

test "an action that's left out of a result counts as not sent" {
  with_server(() => {
    stages = [StageDraft { rate: 100, seconds: 3, mix: mix_of(browse: 9, buy: 1) }]
    sent = [usual_result(0), browsing(1, rate: 100, sent: 90), browsing(2, rate: 100, sent: 100)]
    var run = start_run(PlanDraft { ..usual_plan(), stages }, [100])
    run.play(until: 3, work => sent[work.interval])

    expect run.sale.periods()
      == [(0, 0, []), (1, 1, [:overloaded_generator, :too_little_load]), (2, 2, [:wrong_mix])]
    Report { overall, trusted, .. } = run.sale.report()
    expect overall.actions["browse"].sent == 280 and overall.actions["buy"].sent == 10
    expect trusted.actions["browse"].sent == 90 and trusted.actions["buy"].sent == 10
  })
}

test "whatever fails, an acknowledged result is kept, and a retry isn't counted twice" {
  with_server(() => {
    (sale, crew) = start_test(plateau(100, 5), [100, 100])
    _ = crew[0].post("/poll", "")
    wait(16s)
    ended = server_time()
    replies = simulate(() => tasks.map_index(2, i => send_result(crew[i], 0, rate: 50, sent: 250)))

    // A fault may set the clock back, and a result is then too early until it has caught up.
    if server_time() < ended { wait_until(ended) }

    missing = sale.report().intervals[0].missing_generators
    for i, reply in replies {
      if reply.end is :status(204) { expect not missing.has(i) }
      expect send_result(crew[i], 0, rate: 50, sent: 250).status()
        == if missing.has(i) { 204 } else { 409 }
    }

    expect sale.report_reply().int_at("trusted.total.sent") == 500
  })
}

test "a generator that obeys a stop isn't blamed for what it didn't send" {
  with_server(() => {
    (sale, crew) = start_test(plateau(100, 25), [100, 100])
    keep_polling(crew, 18)
    sale.stop()
    wait(5s)
    expect send_result(crew[0], 0, rate: 50, sent: 250).status() == 204
    expect send_result(crew[1], 0, rate: 50, sent: 200).status() == 204
    for client in crew {
      expect send_result(client, 1, rate: 50, sent: 100).status() == 204
    }

    reply = sale.report_reply()
    expect reply.json_at("intervals.0.overloaded_generators") == "[1]"
    expect reply.json_at("intervals.1.overloaded_generators") == "[]"
    expect reply.int_at("intervals.1.total.sent") == 200

    listed = sale.engineer.get("{sale.path}/generators")
    expect listed.text_at("generators.0.condition") == "ready"
    expect listed.int_at("generators.1.sustained_rate") == 40
  })
}

test "an action has to be within the tolerance of the plan, and not just of what was handed out" {
  with_server(() => {
    mixed = PlanDraft { ..mixed_plan(200, mix_of(browse: 9, buy: 1)), tolerance_percent: 20 }
    (sale, crew) = start_test(mixed, [160])
    keep_polling(crew, 22)

    // The plan has 100 purchases in each interval, and the generator is asked for 80.
    for interval, (browsed, bought) in [(720, 80), (736, 64)] {
      actions = Actions { browse: responses(browsed, ms: 8), buy: responses(bought, ms: 8) }
      expect post_result(crew[0], Result { interval, rate: 160, actions }).status() == 204
    }

    expect periods_in(sale.report_reply()) == ["0-0 trusted", "1-1 wrong_mix"]
  })
}

test "the longest plan's report has every interval, and counts the last one's result" {
  with_server(() => {
    sale = new_test(sign_up("ann"), plateau(10, 3_600, interval_seconds: 1))
    west = add_generator(sale, 10)
    sale.start()
    move_clock(sale.starts_at() + 3_598_500ms - server_time())
    expect west.post("/poll", "").status() == 200
    wait(2s)
    expect sale.phase() == "finished"
    expect send_result(west, 3_599, rate: 10, sent: 10, ms: 40).status() == 204

    reply = sale.report_reply()
    expect reply.int_at("intervals.size") == 3_600
    expect periods_in(reply) == ["0-3598 unassigned_load too_little_load", "3599-3599 trusted"]
    for part in ["trusted", "overall"] {
      expect reply.int_at("{part}.total.sent") == 10
      expect reply.int_at("{part}.total.response_ms.p50") == 40
    }
  })
}

fn measure_of(metric: Metric, sent: Int, errors: Int) -> Int? {
  response_ms = Percentiles { p50: 1, p90: 2, p95: 3, p99: 4, p999: 5, max: 6 }
  figures = Summary { total: Statistics { sent, errors, response_ms }, actions: Map() }
  figures.measure(Objective { metric, at_most: 0 })
}

// The most that a whole crew can report, for every action and interval.
const most_sent = 1_000_000_000 * 250 * 20 * 3_600

test measure_of {
  :p50, 9, 0                                => 1
  :p90, 9, 0                                => 2
  :p95, 9, 0                                => 3
  :p99, 9, 0                                => 4
  :p999, 9, 0                               => 5
  :max, 9, 0                                => 6
  :errors_per_million, 9, 0                 => 0
  :errors_per_million, most_sent, 1         => 1
  :errors_per_million, most_sent, most_sent => 1_000_000
}
