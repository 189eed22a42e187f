// An origin takes one test at a time.
import json
import tasks
import time
import server/scenarios { Reply, checkpoint, kill, start, wait }
import ./scenes {
  Handle, add_generator, approved_target, log_in, new_test, new_test_on, plateau, sign_up,
  with_server, start_test,
}
import ./usual_run { with_setting }

with scenarios

const one_minute = plateau(10, 60, interval_seconds: 1)

fn try_to_start(handle: Handle) -> Reply { handle.engineer.post("{handle.path}/start", "") }

fn refusal_of(handle: Handle) -> Text {
  reply = try_to_start(handle)
  expect reply.status() == 409
  reply.text_at("error")
}

fn wait_until(moment: Moment) { wait(moment - Moment.from_ms(checkpoint().at)) }

test "a start at a busy origin is refused, and its test waits with its crew and keys" {
  with_server(() => {
    bo = sign_up("bo")
    (anns, bos) = (new_test(sign_up("ann"), one_minute), new_test(bo, one_minute))
    east = add_generator(bos, 10)
    expect try_to_start(anns).status() == 200
    expect refusal_of(bos) == "origin_busy"

    shown = bo.get(bos.path)
    expect shown.text_at("phase") == "waiting" and not shown.contains("starts_at")
    polled = east.post("/poll", "")
    expect polled.status() == 200 and polled.text_at("phase") == "waiting"
    expect polled.int_at("shares.size") == 0

    kill()
    start([])
    expect refusal_of(bos) == "origin_busy"

    expect anns.engineer.post("{anns.path}/stop", "").status() == 200
    expect bo.get(bos.path).text_at("phase") == "waiting"
    expect try_to_start(bos).status() == 200
    expect east.post("/poll", "").int_at("shares.0.rate") == 10
    expect bos.enroller.post("/generators", `{"name":"west","capacity":1}`).status() == 201
  })
}

test "an engineer's own test keeps the origin busy until it ends, and the reply is the same" {
  with_server(() => {
    ann = sign_up("ann")
    target = approved_target(ann)
    (first, second) = (new_test_on(ann, target, one_minute), new_test_on(ann, target, one_minute))
    bos = new_test(sign_up("bo"), one_minute)
    ends_at = time.parse(try_to_start(first).text_at("ends_at")) else panic("it isn't a time")
    expect refusal_of(first) == "not_waiting"
    expect refusal_of(second) == "origin_busy"
    expect try_to_start(second).body == try_to_start(bos).body

    wait_until(ends_at - 1s)
    expect refusal_of(second) == "origin_busy"
    wait_until(ends_at)
    expect try_to_start(second).status() == 200
  })
}

test "an origin is busy however it's spelled, and is shown as it was registered" {
  with_server(() => {
    expect try_to_start(new_test(sign_up("ann"), one_minute)).status() == 200
    bo = sign_up("bo")
    for origin in [
      "https://STAGING.example",
      "https://staging.example.",
      "https://staging.example:443",
      "https://staging.example:0443",
    ] {
      same = new_test(bo, one_minute, origin)
      expect refusal_of(same) == "origin_busy"
      expect bo.get("/targets/{same.target}").text_at("origin") == origin
    }

    for origin in [
      "http://staging.example",
      "https://staging.example:8443",
      "https://api.staging.example",
    ] {
      expect try_to_start(new_test(bo, one_minute, origin)).status() == 200
    }
  })
}

test "every other refusal comes before origin_busy, and a revocation frees the origin" {
  with_server(() => {
    (ann, root) = (sign_up("ann"), log_in("root"))
    (anns, bos) = (new_test(ann, one_minute), new_test(sign_up("bo"), one_minute))
    expect try_to_start(anns).status() == 200
    expect ann.post("{bos.path}/start", "").status() == 404
    expect root.post("{bos.path}/start", "").status() == 403

    expect root.post("/targets/{bos.target}/revoke", "").status() == 200
    expect refusal_of(bos) == "target_not_approved"
    expect root.post("/targets/{bos.target}/approve", "").status() == 200
    expect refusal_of(bos) == "origin_busy"
    expect root.post("/targets/{anns.target}/revoke", "").status() == 200
    expect try_to_start(bos).status() == 200
  })
}

test "of three starts that arrive together at one origin, exactly one is taken" {
  with_server(() => {
    (ann, bo) = (sign_up("ann"), sign_up("bo"))
    handles = [ann, ann, bo].map(engineer => new_test(engineer, one_minute))
    replies = simulate(only: [], () => tasks.map_index(3, i => try_to_start(handles[i])))
    expect replies.map(reply => reply.status()).sorted() == [200, 409, 409]
    for i, handle in handles {
      phase = handle.engineer.get(handle.path).text_at("phase")
      if replies[i].status() == 200 {
        expect phase == "running"
      } else {
        expect replies[i].text_at("error") == "origin_busy" and phase == "waiting"
      }
    }
  })
}

// Returns when it starts and ends.
fn times_of(handle: Handle) -> (Moment, Moment) {
  shown = handle.engineer.get(handle.path)
  (json.decode<Moment>(shown.json_at("starts_at")), json.decode<Moment>(shown.json_at("ends_at")))
}

fn check_stopped_but_busy(stopped: Handle, next: Handle) {
  expect stopped.engineer.get(stopped.path).text_at("phase") == "stopped"
  expect refusal_of(next) == "origin_busy"
  refusal = stopped.engineer.delete(stopped.path)
  expect refusal.status() == 409 and refusal.text_at("error") == "still_running"
}

type Ending = stop | revocation | dismissal_and_stop

test "a stopped test keeps its origin until its generators' instructions expire" {
  ending = each(Ending.all)
  with_server(() => {
    (root, bos) = (log_in("root"), new_test(sign_up("bo"), plateau(100, 20, interval_seconds: 1)))
    (anns, crew) = start_test(plateau(100, 600, interval_seconds: 60), [100])
    starts_at = times_of(anns).0
    wait_until(starts_at - 1s)
    expect crew[0].post("/poll", "").int_at("shares.0.rate") == 100

    stopped_at = starts_at + 2s
    wait_until(stopped_at)
    if ending is :dismissal_and_stop { expect anns.dismiss(0).status() == 200 }
    if ending is :revocation {
      expect root.post("/targets/{anns.target}/revoke", "").status() == 200
    } else {
      expect anns.engineer.post("{anns.path}/stop", "").status() == 200
    }

    check_stopped_but_busy(anns, bos)
    expect crew[0].post("/poll", "").text_at("phase") == "stopped"
    kill()
    start([])
    wait_until(stopped_at + 230s)
    check_stopped_but_busy(anns, bos)

    wait_until(stopped_at + 240s)
    expect try_to_start(bos).status() == 200
    expect anns.engineer.delete(anns.path).status() == 204
  })
}

test "a stop frees the origin at once if the test was waiting, or its crew had never polled" {
  is_started = each(false, true)
  with_server(() => {
    (anns, bos) = (new_test(sign_up("ann"), one_minute), new_test(sign_up("bo"), one_minute))
    west = add_generator(anns, 10)
    expect (if is_started { try_to_start(anns) } else { west.post("/poll", "") }).status() == 200
    expect anns.engineer.post("{anns.path}/stop", "").status() == 200
    expect try_to_start(bos).status() == 200
    expect anns.engineer.delete(anns.path).status() == 204
  })
}

test "an aborted test keeps its origin no longer than its planned end" {
  plan = with_setting(plateau(10, 10, interval_seconds: 1), "lease_intervals", "30")
  with_server(() => {
    bos = new_test(sign_up("bo"), one_minute)
    (anns, crew) =
      start_test(with_setting(plan, "abort", `{"error_percent": 0, "intervals": 1}`), [10])
    (starts_at, ends_at) = times_of(anns)
    _ = crew[0].post("/poll", "")
    wait_until(starts_at + 5_500ms)
    errors = `{"browse": {"sent": 10, "errors": 10, "response_times": [[5, 10]]}}`
    expect crew[0].post("/results", "\{\"interval\": 4, \"rate\": 10, \"actions\": {errors}}")
        .status()
      == 204

    check_stopped_but_busy(anns, bos)
    wait_until(ends_at - 100ms)
    check_stopped_but_busy(anns, bos)
    wait_until(ends_at)
    expect try_to_start(bos).status() == 200
    expect anns.engineer.delete(anns.path).status() == 204
  })
}
