// An origin takes one test at a time.
import tasks
import server/scenarios { kill, start }
import ./sample_plans { PlanDraft, plateau }
import ./sample_results { send_result }
import ./scenes {
  Handle, add_generator, approved_target, log_in, moment_in, new_test, new_test_on, sign_up,
  start_test, wait_until, with_server,
}

with scenarios

const one_minute = plateau(10, 60, interval_seconds: 1)

fn refusal_of(handle: Handle) -> Text {
  reply = handle.try_to_start()
  expect reply.status() == 409
  reply.text_at("error")
}

test "a start at a busy origin is refused, and its test waits with its crew and keys" {
  with_server(() => {
    bo = sign_up("bo")
    (anns, bos) = (new_test(sign_up("ann"), one_minute), new_test(bo, one_minute))
    east = add_generator(bos, 10)
    anns.start()
    expect refusal_of(bos) == "origin_busy"

    shown = bo.get(bos.path)
    expect shown.text_at("phase") == "waiting" and not shown.contains("starts_at")
    polled = east.post("/poll", "")
    expect polled.status() == 200 and polled.text_at("phase") == "waiting"
    expect polled.int_at("shares.size") == 0

    kill()
    start([])
    expect refusal_of(bos) == "origin_busy"

    anns.stop()
    expect bos.phase() == "waiting"
    bos.start()
    expect east.post("/poll", "").int_at("shares.0.rate") == 10
    expect bos.try_to_enroll(capacity: 1).status() == 201
  })
}

test "an engineer's own test keeps the origin busy until it ends, and the reply is the same" {
  with_server(() => {
    ann = sign_up("ann")
    target = approved_target(ann)
    (first, second) = (new_test_on(ann, target, one_minute), new_test_on(ann, target, one_minute))
    bos = new_test(sign_up("bo"), one_minute)
    ends_at = moment_in(first.try_to_start(), "ends_at")
    expect refusal_of(first) == "not_waiting"
    expect refusal_of(second) == "origin_busy"
    expect second.try_to_start().body == bos.try_to_start().body

    wait_until(ends_at - 1s)
    expect refusal_of(second) == "origin_busy"
    wait_until(ends_at)
    second.start()
  })
}

test "an origin is busy however it's spelled, and is shown as it was registered" {
  with_server(() => {
    new_test(sign_up("ann"), one_minute).start()
    bo = sign_up("bo")
    for origin in [
      "https://STAGING.example",
      "https://staging.example.",
      "https://staging.example:443",
      "https://staging.example:0443",
    ] {
      same = new_test(bo, one_minute, origin)
      expect refusal_of(same) == "origin_busy"
      expect bo.get("/targets/{same.target}").text_at("origin") == origin
    }

    for origin in [
      "http://staging.example",
      "https://staging.example:8443",
      "https://api.staging.example",
    ] {
      new_test(bo, one_minute, origin).start()
    }
  })
}

test "every other refusal comes before origin_busy, and a revocation frees the origin" {
  with_server(() => {
    (ann, root) = (sign_up("ann"), log_in("root"))
    (anns, bos) = (new_test(ann, one_minute), new_test(sign_up("bo"), one_minute))
    anns.start()
    expect ann.post("{bos.path}/start", "").status() == 404
    expect root.post("{bos.path}/start", "").status() == 403

    expect root.post("/targets/{bos.target}/revoke", "").status() == 200
    expect refusal_of(bos) == "target_not_approved"
    expect root.post("/targets/{bos.target}/approve", "").status() == 200
    expect refusal_of(bos) == "origin_busy"
    expect root.post("/targets/{anns.target}/revoke", "").status() == 200
    bos.start()
  })
}

test "of three starts that arrive together at one origin, exactly one is taken" {
  with_server(() => {
    (ann, bo) = (sign_up("ann"), sign_up("bo"))
    handles = [ann, ann, bo].map(engineer => new_test(engineer, one_minute))
    replies = simulate(only: [], () => tasks.map_index(3, i => handles[i].try_to_start()))
    expect replies.map(reply => reply.status()).sorted() == [200, 409, 409]
    for i, handle in handles {
      phase = handle.phase()
      if replies[i].status() == 200 {
        expect phase == "running"
      } else {
        expect replies[i].text_at("error") == "origin_busy" and phase == "waiting"
      }
    }
  })
}

fn check_stopped_but_busy(stopped: Handle, next: Handle) {
  expect stopped.phase() == "stopped"
  expect refusal_of(next) == "origin_busy"
  refusal = stopped.engineer.delete(stopped.path)
  expect refusal.status() == 409 and refusal.text_at("error") == "still_running"
}

type Ending = stop | revocation | dismissal_and_stop

test "a stopped test keeps its origin until its generators' instructions expire" {
  ending = each(Ending.all)
  with_server(() => {
    (root, bos) = (log_in("root"), new_test(sign_up("bo"), plateau(100, 20, interval_seconds: 1)))
    (anns, crew) = start_test(plateau(100, 600, interval_seconds: 60), [100])
    starts_at = anns.starts_at()
    wait_until(starts_at - 1s)
    expect crew[0].post("/poll", "").int_at("shares.0.rate") == 100

    stopped_at = starts_at + 2s
    wait_until(stopped_at)
    if ending is :dismissal_and_stop { expect anns.dismiss(0).status() == 200 }
    if ending is :revocation {
      expect root.post("/targets/{anns.target}/revoke", "").status() == 200
    } else {
      anns.stop()
    }

    check_stopped_but_busy(anns, bos)
    expect crew[0].post("/poll", "").text_at("phase") == "stopped"
    kill()
    start([])
    wait_until(stopped_at + 230s)
    check_stopped_but_busy(anns, bos)

    wait_until(stopped_at + 240s)
    bos.start()
    expect anns.engineer.delete(anns.path).status() == 204
  })
}

test "a stop frees the origin at once if the test was waiting, or its crew had never polled" {
  is_started = each(false, true)
  with_server(() => {
    (anns, bos) = (new_test(sign_up("ann"), one_minute), new_test(sign_up("bo"), one_minute))
    west = add_generator(anns, 10)
    expect (if is_started { anns.try_to_start() } else { west.post("/poll", "") }).status() == 200
    anns.stop()
    bos.start()
    expect anns.engineer.delete(anns.path).status() == 204
  })
}

test "an aborted test keeps its origin no longer than its planned end" {
  plan = PlanDraft { ..plateau(10, 10, interval_seconds: 1), lease_intervals: 30 }
  with_server(() => {
    bos = new_test(sign_up("bo"), one_minute)
    (anns, crew) = start_test(plan.with_abort(error_percent: 0, intervals: 1), [10])
    (starts_at, ends_at) = (anns.starts_at(), anns.ends_at())
    _ = crew[0].post("/poll", "")
    wait_until(starts_at + 5_500ms)
    expect send_result(crew[0], 4, rate: 10, sent: 10, errors: 10).status() == 204

    check_stopped_but_busy(anns, bos)
    wait_until(ends_at - 100ms)
    check_stopped_but_busy(anns, bos)
    wait_until(ends_at)
    bos.start()
    expect anns.engineer.delete(anns.path).status() == 204
  })
}
