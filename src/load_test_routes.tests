import tasks
import server/scenarios { wait }
import ./playing { keeping_up, standing_by, start_run }
import ./sample_plans { ObjectiveDraft, PlanDraft, StageDraft, at_most, only_browsing, plateau }
import ./sample_results { send_result }
import ./scenes {
  add_generator, approved_target, define_test, definition, log_in, new_test, new_test_on,
  register_target, sign_up, with_key, with_server,
}
import ./usual_run { usual_plan }

with scenarios

test "a test needs a sound plan, and an approved target of the engineer's own" {
  with_server(() => {
    (ann, bo) = (sign_up("ann"), sign_up("bo"))
    expect define_test(ann, register_target(ann), plateau(100, 60)).text_at("error")
      == "target_not_approved"

    target = approved_target(ann)
    expect define_test(bo, target, plateau(100, 60)).status() == 404
    expect define_test(log_in("root"), target, plateau(100, 60)).status() == 403
    expect define_test(ann, target, plateau(100, 61)).contains("whole number of intervals")
    expect define_test(ann, target, plateau(-1, 60)).text_at("field") == "plan.stages[0].rate"
    expect define_test(ann, target, plateau(100, 60)).text_at("phase") == "waiting"
    expect ann.get("/tests").int_at("items.size") == 1
    expect bo.get("/tests").int_at("items.size") == 0
  })
}

test "a plan's objectives and abort rule have to be within their limits" {
  with_server(() => {
    ann = sign_up("ann")
    target = approved_target(ann)
    quick_purchases = usual_plan([at_most("p95", 300, "buy")])
    without_purchases = StageDraft { ..quick_purchases.stages[0], mix: only_browsing }
    for plan in [
      usual_plan([at_most("p95", 255)]),
      usual_plan(second: [at_most("p95", 300), at_most("max", 101)]),
      usual_plan([at_most("p95", -1)]),
      usual_plan([at_most("p95", 3_700_000)]),
      usual_plan([at_most("p75", 300)]),
      usual_plan([at_most("errors_per_million", 1_000_001)]),
      usual_plan(List.filled(51, at_most("p95", 300))),
      PlanDraft { ..quick_purchases, stages: [without_purchases] },
      usual_plan([ObjectiveDraft { metric: "p95", at_most: 2.5, action: "buy" }]),
      PlanDraft { ..usual_plan(), min_trusted_percent: 0 },
      PlanDraft { ..usual_plan(), min_trusted_percent: 101 },
      usual_plan().with_abort(error_percent: 100, intervals: 3),
      usual_plan().with_abort(error_percent: 50, intervals: 0),
      usual_plan().with_abort(error_percent: 50, intervals: 61),
      usual_plan().with_abort(error_percent: 50, intervals: none),
      usual_plan().with_abort(error_percent: none, intervals: 3),
    ] {
      expect define_test(ann, target, plan).status() == 400
    }

    for plan in [
      usual_plan([0, 99, 250, 1_500, 3_600_000].map(ms => at_most("p95", ms))),
      usual_plan([0, 1_111, 1_000_000].map(errors => at_most("errors_per_million", errors))),
      usual_plan(List.filled(50, at_most("p95", 300))),
      quick_purchases,
      PlanDraft { ..usual_plan(), min_trusted_percent: 1 },
      usual_plan().with_abort(error_percent: 0, intervals: 1),
      usual_plan().with_abort(error_percent: 99, intervals: 60),
    ] {
      expect define_test(ann, target, plan).status() == 201
    }
  })
}

test "a test's definition may take 64 KiB, and no more" {
  with_server(() => {
    ann = sign_up("ann")
    body = definition("sale", approved_target(ann), plateau(100, 3, interval_seconds: 1))
    expect ann.post("/tests", body.pad_end(65_536)).status() == 201
    refusal = ann.post("/tests", body.pad_end(65_537))
    expect refusal.status() == 413 and refusal.text_at("error") == "too_large"
  })
}

test "a test runs once, and finishes by itself" {
  with_server(() => {
    ann = sign_up("ann")
    sale = new_test(ann, plateau(100, 20))
    expect sale.report_reply().text_at("error") == "not_started"
    expect sale.try_to_start().text_at("phase") == "running"
    expect sale.try_to_start().text_at("error") == "not_waiting"
    wait(29s)
    expect sale.phase() == "running"
    wait(2s)
    expect sale.phase() == "finished"
    expect sale.try_to_stop().text_at("phase") == "finished"
  })
}

test "an administrator can stop anyone's test, but can't start it" {
  with_server(() => {
    (ann, root) = (sign_up("ann"), log_in("root"))
    sale = new_test(ann, plateau(100, 20))
    expect root.post("{sale.path}/start", "").status() == 403
    expect root.post("{sale.path}/stop", "").text_at("phase") == "stopped"
    expect sale.try_to_start().status() == 409
  })
}

test "revoking a target stops its running tests for good, and holds back those that wait" {
  with_server(() => {
    (ann, root) = (sign_up("ann"), log_in("root"))
    target = approved_target(ann)
    running = new_test_on(ann, target, plateau(100, 60))
    waiting = new_test_on(ann, target, plateau(100, 60))
    running.start()

    expect root.post("/targets/{target}/revoke", "").status() == 200
    expect waiting.try_to_start().text_at("error") == "target_not_approved"

    expect root.post("/targets/{target}/approve", "").status() == 200
    expect running.phase() == "stopped"
    waiting.start()
  })
}

test "a revocation leaves its target's tests open, and another target at that origin running" {
  with_server(() => {
    var earlier = start_run(plateau(100, 1, interval_seconds: 1), [100])
    earlier.play_without_results(until: 1)
    (finished, ann) = (earlier.sale, earlier.sale.engineer)
    expect finished.phase() == "finished" and not finished.report().intervals[0].trusted

    one_minute = plateau(100, 60, interval_seconds: 1)
    waiting = new_test_on(ann, finished.target, one_minute)
    expect add_generator(waiting, 100).post("/poll", "").text_at("phase") == "waiting"
    running = new_test(ann, one_minute)
    var run = standing_by(running, [add_generator(running, 100)])
    running.start()
    run.play(until: 1, keeping_up)

    expect log_in("root").post("/targets/{finished.target}/revoke", "").status() == 200
    run.play(until: 10, keeping_up)
    expect running.phase() == "running"
    expect every interval in 0..=13 { run.crew[0].rate_in(interval) == 100 }

    expect waiting.try_to_enroll(capacity: 100).status() == 201
    refusal = waiting.try_to_start()
    expect refusal.status() == 409 and refusal.text_at("error") == "target_not_approved"

    expect send_result(earlier.crew[0].client, 0, rate: 100, sent: 100).status() == 204
    expect finished.report().intervals[0].trusted
    expect ann.delete(finished.path).status() == 204
  })
}

test "a start that races a revocation never leaves the test running" {
  with_server(() => {
    (sale, root) = (new_test(sign_up("ann"), plateau(100, 60)), log_in("root"))
    calls = [(sale.engineer, "{sale.path}/start"), (root, "/targets/{sale.target}/revoke")]
    statuses =
      simulate(only: [], () => tasks.map_index(2, i => calls[i].0.post(calls[i].1, "").status()))
    phase = sale.phase()
    expect (statuses == [200, 200] and phase == "stopped")
      or (statuses == [409, 200] and phase == "waiting")
  })
}

test "a poll or an enrollment that races a deletion leaves no rows behind" {
  with_server(() => {
    sale = new_test(sign_up("ann"), plateau(100, 60))
    west = add_generator(sale, 100)
    replies = simulate(only: [], () => {
      tasks.map_index(3, i => match i {
        0 => sale.engineer.delete(sale.path)
        1 => west.post("/poll", "")
        else => sale.try_to_enroll(capacity: 1)
      })
    })

    expect replies.map(reply => reply.status()) is [204, 200 | 401, 201 | 401]

    // A key whose row was left behind would still sign in, and get 404.
    expect west.post("/poll", "").status() == 401
    if replies[2].status() == 201 {
      expect with_key("east", replies[2].text_at("key")).post("/poll", "").status() == 401
    }
  })
}

test "a stop stores no reply under its idempotency key, so a used key can't block one" {
  with_server(() => {
    ann = sign_up("ann")
    keyed = ann.with_header("idempotency-key", "the-same-key-every-time")
    for _ in 0..2 {
      sale = new_test(ann, plateau(100, 60))
      expect keyed.post("{sale.path}/stop", "").status() == 200
      expect sale.phase() == "stopped"
    }
  })
}
