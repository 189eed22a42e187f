import tasks
import server/scenarios { anonymous, wait }
import ./sample_plans { plateau }
import ./sample_results { send_result }
import ./scenes { add_generator, log_in, new_test, sign_up, start_test, with_server }

with scenarios

const enrollment: Str = `{"name":"west","capacity":100}`

test "a generator enrolls with its capacity, until the test is over" {
  with_server(() => {
    ann = sign_up("ann")
    sale = new_test(ann, plateau(100, 60))
    expect sale.enroller.post("/generators", enrollment).int_at("number") == 0
    expect sale.enroller.post("/generators", enrollment.replace("100", "0")).status() == 400
    expect ann.get("{sale.path}/generators").json_at("generators")
      == `[{"number":0,"name":"west","capacity":100,"condition":"silent"}]`

    sale.stop()
    expect sale.enroller.post("/generators", enrollment).text_at("error") == "test_over"
  })
}

test "each kind of key works only on its own routes" {
  with_server(() => {
    ann = sign_up("ann")
    sale = new_test(ann, plateau(100, 60))
    west = add_generator(sale, 100)
    for client in [ann, west] {
      expect client.post("/generators", enrollment).status() == 401
    }

    for client in [ann, sale.enroller] { expect client.post("/poll", "").status() == 401 }
    for client in [sale.enroller, west] {
      expect client.get(sale.path).status() == 401
      expect client.post("/targets", `{"name":"a","origin":"http://a"}`).status() == 401
    }
  })
}

test "generators that enroll at once get their own numbers, up to the limit" {
  with_server(() => {
    sale = new_test(sign_up("ann"), plateau(100, 60))
    replies = tasks.map_index(251, _ => sale.enroller.post("/generators", enrollment))
    numbers = replies.filter(reply => reply.status() == 201).map(reply => reply.int_at("number"))
    expect numbers.sorted() == List.filled_by(250, i => i)
    expect replies.count(reply => reply.contains("crew_full")) == 1
  })
}

test "only the owner dismisses, and the first refusal that applies is the answer" {
  with_server(() => {
    (ann, bob, root) = (sign_up("ann"), sign_up("bob"), log_in("root"))
    sale = new_test(ann, plateau(120, 20, interval_seconds: 1))
    crew = [100, 100, 200].map(capacity => add_generator(sale, capacity))
    for client in crew { expect client.post("/poll", "").status() == 200 }
    for is_over in [false, true] {
      if is_over { sale.stop() }
      for number in ["0", "3", "-1", "99999999999999999999", "west"] {
        path = "{sale.path}/generators/{number}/dismiss"
        expect bob.post(path, "").status() == 404
        refused = root.post(path, "")
        expect refused.status() == 403 and refused.text_at("error") == "not_owner"
        for client in [crew[1], sale.enroller, anonymous()] {
          expect client.post(path, "").status() == 401
        }

        if number != "0" { expect ann.post(path, "").status() == 404 }
      }
    }

    late = sale.dismiss(0)
    expect late.status() == 409 and late.text_at("error") == "test_over"
    expect sale.conditions() == ["ready", "ready", "ready"]
  })
}

test "a dismissed generator keeps its place among the 250" {
  with_server(() => {
    sale = new_test(sign_up("ann"), plateau(120, 20, interval_seconds: 1))
    _ = tasks.map_index(250, _ => add_generator(sale, 100))
    expect sale.dismiss(249).status() == 200
    refused = sale.enroller.post("/generators", enrollment)
    expect refused.status() == 409 and refused.text_at("error") == "crew_full"
  })
}

test "a generator shows as dismissed whatever else is true of it, even once its test is over" {
  with_server(() => {
    (sale, crew) = start_test(plateau(100, 60), [100])
    expect crew[0].post("/poll", "").int_at("shares.0.rate") == 100
    wait(16s)
    expect send_result(crew[0], 0, rate: 100, sent: 100).status() == 204
    _ = add_generator(sale, 100)
    expect sale.conditions() == ["overloaded", "silent"]

    for number in [0, 1, 0] {
      expect sale.dismiss(number).body
        == sale.engineer.get("{sale.path}/generators").json_at("generators.{number}")
    }

    wait(1m)
    expect sale.phase() == "finished"
    expect sale.dismiss(0).text_at("error") == "test_over"
    expect sale.conditions() == ["dismissed", "dismissed"]
    expect crew[0].post("/poll", "").text_at("phase") == "stopped"
  })
}
