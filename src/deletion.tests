// A deleted test is gone at once, and its rows follow.
import server/scenarios { TestClient, count_files_containing, wait }
import ./sample_plans { PlanDraft, plateau }
import ./sample_results { send_result }
import ./scenes { Handle, add_generator, log_in, new_test, sign_up, start_test, with_server }

with scenarios

// Runs a test to its end, with shares and a result for each interval.
fn finished_test(engineer: TestClient, intervals: Int) -> (Handle, TestClient) {
  plan = PlanDraft { ..plateau(10, intervals, interval_seconds: 1), lease_intervals: 30 }
  sale = new_test(engineer, plan)
  west = add_generator(sale, 10)
  sale.start()
  while west.post("/poll", "").text_at("phase") == "running" { wait(20s) }
  for interval in 0..intervals {
    expect send_result(west, interval, rate: 10, sent: 10).status() == 204
  }

  (sale, west)
}

// Whether the store's files have any of its rows, after the day in which removed ones are erased.
// Those include its shares and results, whose keys have its id.
fn has_lasting_rows(sale: Handle) -> Bool {
  wait(25h)
  count_files_containing(sale.path.trim_prefix("/tests/")) > 0
}

fn check_gone(sale: Handle, west: TestClient) {
  for part in ["", "/report", "/generators"] {
    expect sale.engineer.get("{sale.path}{part}").status() == 404
  }

  expect send_result(west, 0, rate: 0, sent: 0).status() == 401
  expect sale.try_to_enroll(capacity: 1).status() == 401
}

test "deleting a test removes all of its rows and ends its keys, and nothing else" {
  with_server(() => {
    (sale, crew) = start_test(plateau(100, 60), [100])
    ann = sale.engineer
    other = new_test(ann, plateau(100, 60))
    bystander = add_generator(other, 100)
    _ = crew[0].post("/poll", "")
    wait(16s)
    expect send_result(crew[0], 0, rate: 100, sent: 500).status() == 204

    expect ann.delete(sale.path).text_at("error") == "still_running"
    sale.stop()
    wait(4s)  // The generator's instructions expire.
    expect log_in("root").delete(sale.path).status() == 403
    expect ann.delete(sale.path).status() == 204

    expect ann.get("/tests").int_at("items.size") == 1
    expect crew[0].post("/poll", "").status() == 401
    expect sale.try_to_enroll(capacity: 1).status() == 401
    expect bystander.post("/poll", "").status() == 200
    expect not has_lasting_rows(sale) and has_lasting_rows(other)
  })
}

test "a test of any length is gone at once, and then so are its rows, but no other's" {
  intervals = each(1, 50, 51, 160)
  with_server(() => {
    ann = sign_up("ann")
    (earlier, _) = finished_test(ann, 3)
    (sale, west) = finished_test(ann, intervals)
    (later, _) = finished_test(ann, 3)
    reports = [earlier, later].map(other => other.report_reply().body)

    expect ann.delete(sale.path).status() == 204
    check_gone(sale, west)
    expect ann.delete(sale.path).status() == 404
    expect not has_lasting_rows(sale) and has_lasting_rows(later)
    expect [earlier, later].map(other => other.report_reply().body) == reports
  })
}

test "whatever fails during a deletion, the test is whole or gone, and none of its rows stay" {
  set_time_limit(120s)
  with_server(() => {
    (sale, west) = finished_test(sign_up("ann"), 51)
    whole = sale.report_reply().body
    reply = simulate(() => {
      deleted = sale.engineer.delete(sale.path)
      wait(1s)
      deleted
    })

    if reply.end is not :status(204) and sale.engineer.get(sale.path).status() == 200 {
      expect sale.report_reply().body == whole
      expect sale.engineer.delete(sale.path).status() == 204
    }

    check_gone(sale, west)
    expect not has_lasting_rows(sale)
  })
}
