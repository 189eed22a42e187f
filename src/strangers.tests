// What people with no approved target may store.
import tasks
import server/scenarios { Reply, TestClient, anonymous, wait }
import ./sample_plans { plateau }
import ./scenes {
  add_generator, approved_target, define_test, log_in, new_test_on, register_target, sign_up,
  with_server,
}

with scenarios

fn try_to_register(engineer: TestClient) -> Reply {
  engineer.post("/targets", `{"name":"shop","origin":"https://eve.example"}`)
}

test "an engineer with 10 targets gets another only while one is approved" {
  with_server(() => {
    (eve, root) = (sign_up("eve"), log_in("root"))
    _ = approved_target(sign_up("ann"))
    statuses = tasks.map_index(20, _ => try_to_register(eve).status())
    expect statuses.sorted() == List.filled(10, 201) + List.filled(10, 409)

    first = "/targets/{eve.get("/targets").text_at("items.0.id")}"
    expect root.post("{first}/approve", "").status() == 200
    expect try_to_register(eve).status() == 201
    expect root.post("{first}/revoke", "").status() == 200
    expect try_to_register(eve).status() == 409
    expect eve.get("/targets").int_at("items.size") == 11
  })
}

test "the limit on unapproved targets applies to an administrator too" {
  with_server(() => {
    root = log_in("root")
    for _ in 0..10 { expect try_to_register(root).status() == 201 }
    refusal = try_to_register(root)
    expect refusal.status() == 409 and refusal.text_at("error") == "too_many_unapproved"
  })
}

test "a stranger can't pile up sessions or idempotency keys" {
  with_server(() => {
    first = sign_up("eve")
    sessions = List.filled_by(20, _ => {
      wait(1s)
      log_in("eve").with_header("idempotency-key", "the-same-key-every-time")
    })

    expect first.get("/targets").status() == 401

    // If either of these stored its key, the last request would get `key_reused`.
    target = register_target(log_in("eve"))
    expect sessions[18].post("/logout", "").status() == 204
    expect define_test(sessions[19], target, plateau(100, 60)).text_at("error")
      == "target_not_approved"
    expect try_to_register(sessions[19]).status() == 201
  })
}

fn try_to_join(number: Int) -> Reply {
  anonymous().post("/join", "name=stranger{number}&password=a+stranger's+password", :form)
}

test "sign-ups stop at 10,000 accounts, and those who have one carry on" {
  set_time_limit(5m)
  with_server(() => {
    target = approved_target(sign_up("ann"))
    for number in 2..9_998 {
      if number % 500 == 0 { wait(1h) }  // One address may sign up 600 times an hour.
      expect try_to_join(number).status() == 200
    }

    statuses = tasks.map_index(4, i => try_to_join(9_998 + i).status())
    expect statuses.sorted() == [200, 200, 507, 507]

    ann = log_in("ann")
    expect try_to_register(ann).status() == 201
    expect add_generator(new_test_on(ann, target, plateau(100, 60)), 100).post("/poll", "").status()
      == 200
  })
}
