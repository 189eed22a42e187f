import tasks
import server/scenarios { TestClient, kill, set_disk_fault, move_clock, start, wait }
import ./sample_plans { plateau }
import ./sample_results { send_result }
import ./scenes { add_generator, log_in, moment_in, new_test, sign_up, start_test, with_server }

with scenarios

// Polls, and returns each share's interval and rate.
fn polled(client: TestClient) -> List<(Int, Int)> {
  reply = client.post("/poll", "")
  List.filled_by(reply.int_at("shares.size"), i => {
    (reply.int_at("shares.{i}.interval"), reply.int_at("shares.{i}.rate"))
  })
}

test "a generator has no shares until the test starts, and then is told what to send" {
  with_server(() => {
    sale = new_test(sign_up("ann"), plateau(100, 10))
    west = add_generator(sale, 400)
    expect polled(west) == []
    sale.start()

    reply = west.post("/poll", "")
    expect reply.text_at("origin") == "https://staging.example"
    expect reply.json_at("actions") == `[{"name":"browse","method":"GET","path":"/"}]`
    expect reply.is_time_near("expires_at", 20s)
    expect reply.json_at("shares")
      == `[{"interval":0,"starts_at":"2027-03-01T09:00:11.000Z",`
        + `"ends_at":"2027-03-01T09:00:16.000Z","rate":100,"counts":{"browse":500}}]`

    wait(21s)
    expect west.post("/poll", "").text_at("phase") == "finished"
  })
}

test "a generator that joins late fills a shortfall, and takes nothing from the others" {
  with_server(() => {
    (sale, crew) = start_test(plateau(100, 60), [60])
    expect polled(crew[0]) == [(0, 60)]
    late = add_generator(sale, 140)
    expect polled(late) == [(0, 40)]
    wait(5s)
    expect polled(crew[0]) == [(0, 60), (1, 30)]
    expect polled(late) == [(0, 40), (1, 70)]
  })
}

test "a silent generator keeps its share until its instructions expire, even across a restart" {
  with_server(() => {
    (_, crew) = start_test(plateau(100, 60), [100, 100])
    expect polled(crew[1]) == [(0, 50)]
    kill()
    start([])

    wait(19s)
    expect polled(crew[0]) == [(2, 50), (3, 50), (4, 50)]
    wait(1s)
    expect polled(crew[0]) == [(2, 100), (3, 100), (4, 100)]

    // When it comes back, it only gets a part of what hasn't been given out.
    wait(5s)
    expect polled(crew[1]) == [(3, 0), (4, 0), (5, 50)]
  })
}

test "future shares shift away from an overloaded generator" {
  with_server(() => {
    (sale, crew) = start_test(plateau(100, 60), [180, 180])
    for pause in [15s, 1s] {
      for client in crew { _ = polled(client) }
      wait(pause)
    }

    expect send_result(crew[1], 0, rate: 50, sent: 100).status() == 204
    expect polled(crew[0]) == [(2, 50), (3, 50), (4, 90)]
    expect polled(crew[1]) == [(2, 50), (3, 50), (4, 10)]

    listed = sale.engineer.get("{sale.path}/generators")
    expect listed.text_at("generators.0.condition") == "ready"
    expect listed.text_at("generators.1.condition") == "overloaded"
    expect listed.int_at("generators.1.sustained_rate") == 20
  })
}

test "setting the clock back doesn't cut short instructions that were already given" {
  with_server(() => {
    (_, crew) = start_test(plateau(100, 60), [100, 100])
    expect polled(crew[1]) == [(0, 50)]
    move_clock(-2m)
    expect polled(crew[1]) == []
    wait(2m)
    expect polled(crew[0]) == [(0, 50)]
  })
}

test "a generator is told to stop when its target is revoked" {
  with_server(() => {
    (sale, crew) = start_test(plateau(100, 60), [100])
    expect polled(crew[0]) == [(0, 100)]
    expect log_in("root").post("/targets/{sale.target}/revoke", "").status() == 200
    reply = crew[0].post("/poll", "")
    expect reply.text_at("phase") == "stopped" and reply.int_at("shares.size") == 0
  })
}

test "tests that run side by side each keep their own target, crew and approval" {
  with_server(() => {
    ann = sign_up("ann")
    origins = ["https://shop.example", "http://bank.example:8080"]
    handles = origins.map(origin => new_test(ann, plateau(100, 60), origin))
    crew = handles.map(handle => add_generator(handle, 100))
    for handle in handles { handle.start() }
    for i, reply in tasks.map_index(2, i => crew[i].post("/poll", "")) {
      expect reply.text_at("origin") == origins[i] and reply.int_at("shares.0.rate") == 100
    }

    expect log_in("root").post("/targets/{handles[0].target}/revoke", "").status() == 200
    expect polled(crew[0]) == [] and polled(crew[1]) == [(0, 100)]
  })
}

test "a poll that repeats an idempotency key still gets fresh instructions" {
  with_server(() => {
    (_, crew) = start_test(plateau(100, 60), [100])
    west = crew[0].with_header("idempotency-key", "the-same-key-every-time")
    expect polled(west) == [(0, 100)]
    wait(5s)
    expect polled(west) == [(0, 100), (1, 100)]
  })
}

test "no instructions are given out that couldn't be saved" {
  with_server(() => {
    (_, crew) = start_test(plateau(100, 60), [100])
    set_disk_fault(:full)
    expect crew[0].post("/poll", "").status() == 507
  })
}

test "whatever fails as generators first poll at once, their shares add up to the planned rate" {
  with_server(() => {
    (sale, _) = start_test(plateau(100, 600, interval_seconds: 60), [])
    crew = [60, 60, 60].map(capacity => add_generator(sale, capacity))
    replies = simulate(() => tasks.map_index(3, i => crew[i].post("/poll", "")))

    rates = crew.map(client => polled(client)[0].1)
    expect rates.sum() == 100
    for i, reply in replies {
      if reply.end is :status(200) { expect reply.int_at("shares.0.rate") == rates[i] }
    }
  })
}

test "a generator is told to poll twice an interval, and its lease is four intervals until a stop" {
  (interval_seconds, poll_after_ms, lease) = each((1, 500, 4s), (5, 2_500, 20s), (60, 30_000, 240s))
  with_server(() => {
    sale = new_test(sign_up("ann"), plateau(100, 600, interval_seconds))
    west = add_generator(sale, 100)
    check_timing(west, "waiting", poll_after_ms, lease)
    sale.start()
    check_timing(west, "running", poll_after_ms, lease)
    sale.stop()
    check_timing(west, "stopped", poll_after_ms, lease: 0s)
  })
}

fn check_timing(client: TestClient, phase: Str, poll_after_ms: Int, lease: Duration) {
  reply = client.post("/poll", "")
  expect reply.text_at("phase") == phase and reply.int_at("poll_after_ms") == poll_after_ms
  expect moment_in(reply, "expires_at") == moment_in(reply, "now") + lease
}
