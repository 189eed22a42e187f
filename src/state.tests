// These tests break each rule on purpose. The routes never do, so nothing else would notice if a
// rule were weakened.
import json
import ./plan { Plan }
import ./scenes { plateau }

// Returns the name or message of the rule that this edit breaks, if it breaks one.
fn broken_rule(before: State, take tx: Tx, make_edit: fn(edit State)) -> Text? {
  var after = copy before
  make_edit(edit after)
  saved_state.run_rules(before, after, edit tx)
  tx.broken_rule.map(broken => "{broken.text()}")
}

fn as_ann() -> Tx { saved_state.fake_tx("ann", Moment.epoch()) }
fn as_admin() -> Tx { saved_state.fake_tx("root", Moment.epoch(), admin_role) }

const shop = Target { owner: "ann", name: "shop", origin: "https://staging.example" }

test "only an administrator approves or revokes a target" {
  approved = Target { ..shop, approval: :approved }
  expect broken_rule(State {}, as_ann(), state => state.targets.put("shop", approved))
    == "only an administrator approves or revokes a target"

  expect broken_rule(State {}, as_admin(), state => state.targets.put("shop", approved)) is none
}

test "a target keeps its origin and its owner" {
  var before = State {}
  before.targets.put("shop", shop)
  changed = each(Target { ..shop, origin: "https://live.example" }, Target { ..shop, owner: "bo" })
  expect broken_rule(before, as_ann(), state => state.targets.put("shop", changed))
    == "a target keeps its origin and its owner"
}

test "an engineer has at most 1,000 targets" {
  count = each(1_000, 1_001)
  broken = broken_rule(State {}, as_ann(), state => {
    for i in 0..count { state.targets.put("{i}", shop) }
  })

  expect broken == if count == 1_000 { none } else { "You have too many targets." }
}

fn started_test() -> LoadTest {
  plan = json.decode<Plan>(plateau(100, 60))
  LoadTest {
    owner: "ann",
    name: "sale",
    target: "shop",
    plan,
    enrollment_key_hash: "",
    starts_at: Moment.epoch() + 10s,
  }
}

fn with_started_test() -> State {
  var state = State {}
  state.targets.put("shop", Target { ..shop, approval: :approved })
  state.tests.put("sale", started_test())
  state
}

test "a test runs only against an approved target" {
  rule = "a test runs only against an approved target"
  expect broken_rule(State {}, as_ann(), state => state.tests.put("sale", started_test())) == rule

  revoked = Target { ..shop, approval: :revoked }
  expect broken_rule(with_started_test(), as_admin(), state => state.targets.put("shop", revoked))
    == rule
}

test "an engineer has at most 200 tests" {
  count = each(200, 201)
  broken = broken_rule(with_started_test(), as_ann(), state => {
    for i in 1..count { state.tests.put("{i}", started_test()) }
  })

  expect broken == if count == 200 { none } else { "You have too many tests." }
}

// The first interval begins at 10 s. Two generators share it, and their instructions expire at 5 s.
fn rule_broken_by_shares(rates: List<Rate>, elapsed: Duration) -> Text? {
  var before = with_started_test()
  for number in 0..2 {
    expires_at = Moment.epoch() + 5s
    before.generators.put(("sale", number), Generator {
      name: "west",
      capacity: 200,
      key_hash: "{number}",
      expires_at,
    })
  }

  before.shares.put(("sale", 0), [40, 40])
  tx = saved_state.fake_tx("west", Moment.epoch() + elapsed)
  broken_rule(before, tx, state => state.shares.put(("sale", 0), rates))
}

test rule_broken_by_shares {
  [60, 40], 0s     => none
  [61, 40], 0s     => "shares never add up to more than the planned rate"
  [60, 40], 10s    => "shares change only while a test runs, before their interval begins"
  [100, 0], 4999ms => "a share is lowered only after its generator's instructions expire"
  [100], 4999ms    => "a share is lowered only after its generator's instructions expire"
  [100, 0], 5s     => none
}

// Each of these generators has sent one action.
fn results_from(generators: [Int]) -> Results {
  var combined = Results(1), tally = results.Tally {}
  tally.times.add(10, 1)
  for number in generators { expect combined.add(number, 1, [tally]) }
  combined
}

test "each generator's interval is counted once" {
  var before = with_started_test()
  before.results.put(("sale", 0), results_from([0]))
  rule = "each generator's interval is counted once"
  expect broken_rule(before, as_ann(), state => state.results.put(("sale", 0), results_from([
    0, 1,
  ]))) is none
  expect broken_rule(before, as_ann(), state => state.results.put(("sale", 0), results_from([1])))
    == rule
  expect broken_rule(before, as_ann(), state => state.results.remove(("sale", 0))) == rule
}
