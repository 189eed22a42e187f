// Tests that find every route by themselves.
import server/access_test { Customer }
import server/request_search
import server/scenarios { wait }
import ./sample_plans { AbortDraft, ActionDraft, PlanDraft, StageDraft, at_most, mix_of }
import ./scenes { add_generator, log_in, new_test, sign_up, with_server }

with scenarios

const full_plan = PlanDraft {
  actions: [
    ActionDraft { name: "browse", path: "/" },
    ActionDraft { name: "buy", method: "POST", path: "/buy", body: "item=1" },
  ],
  stages: [
    StageDraft {
      rate: 2,
      seconds: 2,
      mix: mix_of(browse: 1, buy: 1),
      objectives: [at_most("p95", 300, "buy")],
    },
    StageDraft {
      kind: "ramp",
      from: 2,
      to: 20,
      seconds: 3_000,
      mix: mix_of(browse: 3, buy: 1),
      objectives: [at_most("errors_per_million", 1_000)],
    },
  ],
  interval_seconds: 1,
  lease_intervals: 3,
  tolerance_percent: 5,
  min_trusted_percent: 50,
  abort: AbortDraft { error_percent: 10, intervals: 2 },
}

const full_result: Str = `
  {
    "interval": 0,
    "rate": 2,
    "actions": {
      "browse": {"sent": 2, "errors": 1, "response_times": [[7, 1], [900, 1]]},
      "buy": {"sent": 0, "response_times": []}
    }
  }
  `

// If the tests below can't make a request to a route work, send that route one here.
fn set_up_customer(name: Str) -> Customer {
  (owner, spare) = (sign_up(name), log_in(name))
  sale = new_test(owner, full_plan, "https://{name}.example")
  generator = add_generator(sale, 10)
  _ = add_generator(sale, 10)
  expect sale.dismiss(1).status() == 200
  sale.start()
  wait(2s)
  _ = generator.post("/poll", "")
  wait(3s)
  expect generator.post("/results", full_result).status() == 204
  Customer {
    people: [owner, sale.enroller, generator],
    staff: [log_in("root")],
    staff_only: ["/targets/:id/approve", "/targets/:id/revoke"],
    leavers: [(spare, spare.new_request("POST", "/logout", ""))],
  }
}

test "each route keeps engineers apart" {
  set_time_limit(5m)
  access_test.run(with_server, set_up_customer)
}

test "no sequence of requests breaks a rule" (seed: request_search.Seed) {
  request_search.run(with_server, seed, set_up_customer)
}
