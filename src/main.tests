// Tests that find every route by themselves.
import server/access_test { Customer }
import server/request_search
import server/scenarios
import ./scenes { log_in, approved_target, define_test, plateau, sign_up, with_server }

with scenarios

// If the tests below can't make a request to a route work, send that route one here.
fn set_up_customer(name: Str) -> Customer {
  (owner, spare) = (sign_up(name), log_in(name))
  _ = define_test(owner, approved_target(owner), plateau(10, 60))
  Customer {
    people: [owner],
    staff: [log_in("root")],
    staff_only: ["/targets/:id/approve", "/targets/:id/revoke"],
    leavers: [(spare, spare.new_request("POST", "/logout", ""))],
  }
}

test "each route keeps engineers apart" {
  set_time_limit(5m)
  access_test.run(with_server, set_up_customer)
}

test "no sequence of requests breaks a rule" (seed: request_search.Seed) {
  request_search.run(with_server, seed, set_up_customer)
}
