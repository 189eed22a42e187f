// These tests break each rule on purpose. The routes never do, so nothing else would notice if a
// rule were weakened.
import ./results { Effort, Tally }
import ./sample_plans { plateau }
import ./target { Approval, Origin }

// Returns the name or message of the rule that this edit breaks, if it breaks one.
fn broken_rule(before: State, take tx: Tx, make_edit: fn(edit State)) -> Text? {
  var after = copy before
  make_edit(edit after)
  saved_state.run_rules(before, after, edit tx)
  tx.broken_rule.map(broken => "{broken.text()}")
}

fn as_ann() -> Tx { saved_state.fake_tx("ann", Moment.epoch()) }
fn as_bo(role: Int = 0) -> Tx { saved_state.fake_tx("bo", Moment.epoch(), role) }
fn as_admin() -> Tx { saved_state.fake_tx("root", Moment.epoch(), admin_role) }

const shop = Target { owner: "ann", name: "shop", origin: "https://staging.example" }

test "only an administrator approves or revokes a target" {
  approved = Target { ..shop, approval: :approved }
  expect broken_rule(State {}, as_ann(), state => state.targets.put("shop", approved))
    == "only an administrator approves or revokes a target"

  expect broken_rule(State {}, as_admin(), state => state.targets.put("shop", approved)) is none
}

test "a target keeps its origin and its owner" {
  var before = State {}
  before.targets.put("shop", shop)
  changed = each(Target { ..shop, origin: "https://live.example" }, Target { ..shop, owner: "bo" })
  expect broken_rule(before, as_ann(), state => state.targets.put("shop", changed))
    == "a target keeps its origin and its owner"
}

test "a new target has a plain host, but one that's already stored needn't" {
  odd = Target { ..shop, origin: "https://*.example" }
  expect broken_rule(State {}, as_ann(), state => state.targets.put("shop", odd))
    == "a new target has a plain host"

  var before = State {}
  before.targets.put("shop", odd)
  approved = Target { ..odd, approval: :approved }
  expect broken_rule(before, as_admin(), state => state.targets.put("shop", approved)) is none
}

test "more than 10 targets takes an approved one" {
  (count, approval) = (each(9, 10, 50), each(Approval.all))
  var before = State {}
  before.targets.put("bank", Target { ..shop, owner: "bo", approval: :approved })
  before.targets.put("0", Target { ..shop, approval })
  for i in 1..count { before.targets.put("{i}", shop) }

  expect broken_rule(before, as_ann(), state => state.targets.put("new", shop))
    == if count < 10 or approval is :approved {
      none
    } else {
      "more than 10 targets takes an approved one"
    }

  revoked = Target { ..shop, approval: :revoked }
  expect broken_rule(before, as_admin(), state => state.targets.put("0", revoked)) is none
}

test "an engineer has at most 1,000 targets" {
  count = each(1_000, 1_001)
  broken = broken_rule(with_started_test(), as_ann(), state => {
    for i in 1..count { state.targets.put("{i}", shop) }
  })

  expect broken == if count == 1_000 { none } else { "You have too many targets." }
}

fn started_test() -> LoadTest {
  plan = plateau(100, 60).decoded()
  LoadTest {
    owner: "ann",
    name: "sale",
    target: "shop",
    plan,
    enrollment_key_hash: "",
    starts_at: Moment.epoch() + 10s,
  }
}

fn with_started_test() -> State {
  var state = State {}
  state.targets.put("shop", Target { ..shop, approval: :approved })
  state.tests.put("sale", started_test())
  state
}

fn rule_broken_by_edit(earlier: LoadTest, later: LoadTest) -> Text? {
  var before = with_started_test()
  before.tests.put("sale", earlier)
  broken_rule(before, as_ann(), state => state.tests.put("sale", later))
}

test "what has been set in a test never changes" {
  rule = "what has been set in a test never changes"
  started = started_test()
  waiting = LoadTest { ..started, starts_at: none }
  stopped = LoadTest { ..started, stopped_at: Moment.epoch() + 20s }
  expect rule_broken_by_edit(waiting, started) is none
  expect rule_broken_by_edit(started, stopped) is none

  for changed in [
    LoadTest { ..started, owner: "bo" },
    LoadTest { ..started, target: "bank" },
    LoadTest { ..started, plan: plateau(99, 60).decoded() },
    LoadTest { ..started, starts_at: Moment.epoch() + 11s },
    waiting,
  ] {
    expect rule_broken_by_edit(started, changed) == rule
  }

  expect rule_broken_by_edit(stopped, started) == rule
  expect rule_broken_by_edit(stopped, LoadTest { ..stopped, stopped_at: Moment.epoch() + 21s })
    == rule
  expect rule_broken_by_edit(LoadTest { ..stopped, starts_at: none }, stopped) == rule
}

test "only its owner changes a target or a test, but for an approval, a stop or an abort" {
  rule = "only its owner changes a target or a test, but for an approval, a stop or an abort"
  waiting = LoadTest { ..started_test(), starts_at: none }
  var before = with_started_test()
  before.tests.put("sale", waiting)
  expect broken_rule(before, as_bo(), state => state.targets.put("bank", shop)) == rule
  expect broken_rule(before, as_bo(), state => state.targets.put("shop", Target {
    ..shop,
    name: "mine",
  })) == rule

  stopped = LoadTest { ..waiting, stopped_at: Moment.epoch() }
  expect broken_rule(before, as_bo(), state => state.tests.put("sale", stopped)) == rule
  expect broken_rule(before, as_admin(), state => state.tests.put("sale", stopped)) is none

  for role in [0, admin_role] {
    expect broken_rule(before, as_bo(role), state => state.tests.put("new", waiting)) == rule
    expect broken_rule(before, as_bo(role), state => state.tests.put("sale", started_test()))
      == rule
    expect broken_rule(before, as_bo(role), state => state.remove_test("sale")) == rule
  }
}

// The test runs until 70 s.
fn rule_broken_by_user(user: Str, now: Moment, earlier: LoadTest, later: LoadTest) -> Text? {
  var before = with_started_test()
  before.tests.put("sale", earlier)
  broken_rule(before, saved_state.fake_tx(user, now), state => state.tests.put("sale", later))
}

test "only its own generator aborts a test, which stops it while it runs, and for good" {
  rule = "only its own generator aborts a test, which stops it while it runs, and for good"
  (west, now, end) = ("generator:sale:0", Moment.epoch() + 20s, Moment.epoch() + 70s)
  started = started_test()
  (stopped, aborted) = (LoadTest { ..started, stopped_at: now }, started.aborted(now))
  expect rule_broken_by_user(west, now, started, aborted) is none
  for user in ["ann", "bo", "generator:audit:0", "enrollment:sale"] {
    expect rule_broken_by_user(user, now, started, aborted) == rule
  }

  for changed in [LoadTest { ..aborted, name: "mine" }, LoadTest { ..aborted, stopped_at: end }] {
    expect rule_broken_by_user(west, now, started, changed) == rule
  }

  expect rule_broken_by_user(west, now, stopped, aborted) == rule
  expect rule_broken_by_user(west, end, started, started.aborted(end)) == rule
  expect rule_broken_by_user("ann", now, aborted, stopped) == rule
  expect rule_broken_by_user(west, now, started, stopped)
    == "only its owner changes a target or a test, but for an approval, a stop or an abort"
}

// Bo starts a test. Ann's has its first interval at 10 s, and ends at 70 s.
fn rule_broken_by_start(origin: Origin, elapsed: Duration, is_anns_stopped: Bool) -> Text? {
  now = Moment.epoch() + elapsed
  var before = with_started_test()
  if is_anns_stopped { expect before.tests.update("sale", run => run.stop(now)) }
  before.targets.put("bank", Target { owner: "bo", name: "bank", origin, approval: :approved })
  before.tests.put("audit", LoadTest {
    ..started_test(),
    owner: "bo",
    target: "bank",
    starts_at: none,
  })

  broken_rule(before, saved_state.fake_tx("bo", now), state => {
    expect state.tests.update("audit", run => run.start(now))
  })
}

const busy_rule: Str = "a test doesn't start while another may be loading its origin"

test rule_broken_by_start {
  "https://staging.example", 0s, false       => busy_rule
  "https://STAGING.example.:443", 0s, false  => busy_rule
  "https://staging.example", 69_999ms, false => busy_rule
  "https://staging.example", 70s, false      => none
  "https://staging.example", 20s, true       => none
  "https://live.example", 20s, false         => none
}

fn rule_broken_by_removal(elapsed: Duration) -> Text? {
  tx = saved_state.fake_tx("ann", Moment.epoch() + elapsed)
  broken_rule(with_crew(), tx, state => state.remove_test("sale"))
}

test rule_broken_by_removal {
  69_999ms => "a test isn't removed while it may be sending load"
  70s      => none
}

// Ann's test was stopped at 1 s, and would have ended at 70 s.
test "until its crew's instructions or its plan run out, a stopped test keeps its origin and its rows" {
  (expiry, free_at) = each((20s, 20s), (90s, 70s))
  is_dismissed = each(false, true)
  var before = with_crew()
  expect before.tests.update("sale", run => run.stop(Moment.epoch() + 1s))
  before.generators.put(("sale", 1), Generator {
    ..enrolled(1),
    expires_at: Moment.epoch() + expiry,
    is_dismissed,
  })

  before.tests.put("next", LoadTest {
    ..started_test(),
    enrollment_key_hash: "next",
    starts_at: none,
  })

  for (elapsed, is_free) in [(free_at - 1ms, false), (free_at, true)] {
    now = Moment.epoch() + elapsed
    by_start = broken_rule(before, saved_state.fake_tx("ann", now), state => {
      expect state.tests.update("next", run => run.start(now))
    })

    expect by_start == if is_free { none } else { busy_rule }
    expect broken_rule(before, saved_state.fake_tx("ann", now), state => state.remove_test("sale"))
      == if is_free { none } else { "a test isn't removed while it may be sending load" }
  }
}

test "a removed test leaves only rows that are due to be removed" {
  rule = "a removed test leaves only rows that are due to be removed"
  tx = saved_state.fake_tx("ann", Moment.epoch() + 70s)
  broken = broken_rule(with_crew(), tx, state => {
    state.remove_test("sale")
    state.remove_leftovers("sale")
    match each(0..3) {
      0 => state.generators.put(("sale", 1), enrolled(1))
      1 => state.shares.put(("sale", 0), [40, 40])
      else => state.results.put(("sale", 0), results_from([0]))
    }
  })

  expect broken == rule

  var removed = with_crew()
  removed.remove_test("sale")
  expect broken_rule(removed, as_ann(), state => state.leftovers.remove("sale")) == rule
  expect broken_rule(removed, as_ann(), state => state.remove_leftovers("sale")) is none
}

test "a change removes only a few intervals' rows" {
  (count, is_results) = (each(50, 51), each(false, true))
  var before = State {}
  for i in 0..count {
    if is_results {
      before.results.put(("sale", i), results_from([0]))
    } else {
      before.shares.put(("sale", i), [1])
    }
  }

  broken = broken_rule(before, as_ann(), state => {
    _ = state.shares.remove_range(:all)
    _ = state.results.remove_range(:all)
  })

  expect broken == if count == 50 { none } else { "a change removes only a few intervals' rows" }
}

test "a test runs only against an approved target" {
  rule = "a test runs only against an approved target"
  expect broken_rule(State {}, as_ann(), state => state.tests.put("sale", started_test())) == rule

  revoked = Target { ..shop, approval: :revoked }
  expect broken_rule(with_started_test(), as_admin(), state => state.targets.put("shop", revoked))
    == rule
}

test "an engineer has at most 200 tests" {
  count = each(200, 201)
  waiting = LoadTest { ..started_test(), starts_at: none }
  broken = broken_rule(with_started_test(), as_ann(), state => {
    for i in 1..count { state.tests.put("{i}", waiting) }
  })

  expect broken == if count == 200 { none } else { "You have too many tests." }
}

fn enrolled(number: Int) -> Generator {
  Generator { name: "west", capacity: 90, key_hash: "{number}", expires_at: Moment.epoch() + 5s }
}

// The first interval begins at 10 s. Two generators share it, and their instructions expire at 5 s.
fn with_crew() -> State {
  var state = with_started_test()
  state.generators.put(("sale", 0), Generator { ..enrolled(0), capacity: 200 })
  state.generators.put(("sale", 1), enrolled(1))
  state.shares.put(("sale", 0), [40, 40])
  state
}

fn rule_broken_by_generator(changed: Generator?) -> Text? {
  broken_rule(with_crew(), as_ann(), state => match changed {
    some(row) => state.generators.put(("sale", 1), row)
    none => state.generators.remove(("sale", 1))
  })
}

test "a generator keeps its place and its capacity, and its expiry never moves earlier" {
  rule = "a generator keeps its place and its capacity, and its expiry never moves earlier"
  west = enrolled(1)
  expect rule_broken_by_generator(Generator { ..west, expires_at: Moment.epoch() + 6s }) is none
  expect rule_broken_by_generator(Generator { ..west, expires_at: Moment.epoch() + 4_999ms })
    == rule
  expect rule_broken_by_generator(Generator { ..west, expires_at: none }) == rule
  expect rule_broken_by_generator(Generator { ..west, capacity: 39 }) == rule
  expect rule_broken_by_generator(none) == rule
}

fn dismissed(number: Int) -> Generator { Generator { ..enrolled(number), is_dismissed: true } }

fn with_one_dismissed() -> State {
  var state = with_crew()
  state.generators.put(("sale", 1), dismissed(1))
  state
}

test "only its test's owner dismisses a generator, before the test is over, and for good" {
  rule = "only its test's owner dismisses a generator, before the test is over, and for good"
  expect rule_broken_by_generator(dismissed(1)) is none
  expect rule_broken_by_generator(Generator { ..dismissed(1), name: "east" }) == rule
  for tx in take [
    as_bo(),
    as_admin(),
    saved_state.fake_tx("generator:sale:1", Moment.epoch()),
    saved_state.fake_tx("ann", Moment.epoch() + 70s),
  ] {
    expect broken_rule(with_crew(), tx, state => state.generators.put(("sale", 1), dismissed(1)))
      == rule
  }

  expect broken_rule(
    with_crew(),
    as_ann(),
    state => state.generators.put(("sale", 2), dismissed(2)),
  ) == rule
  expect broken_rule(with_one_dismissed(), as_ann(), state => {
    state.generators.put(("sale", 1), enrolled(1))
  }) == rule
}

test "a dismissed generator's instructions aren't renewed, and its shares never rise" {
  rule = "a dismissed generator's instructions aren't renewed, and its shares never rise"
  before = with_one_dismissed()
  renewed = dismissed(1).renewed(Moment.epoch() + 6s)
  expect broken_rule(before, as_ann(), state => state.generators.put(("sale", 1), renewed)) == rule
  expect broken_rule(before, as_ann(), state => state.shares.put(("sale", 0), [40, 41])) == rule
  expect broken_rule(before, as_ann(), state => state.shares.put(("sale", 1), [99, 1])) == rule
  expect broken_rule(before, as_ann(), state => state.shares.put(("sale", 0), [60, 40])) is none
  expect broken_rule(before, as_ann(), state => state.shares.put(("sale", 1), [100, 0])) is none
}

test "a dismissal doesn't free a share before the instructions expire" {
  expect broken_rule(with_one_dismissed(), as_ann(), state => state.shares.put(("sale", 0), [
    100, 0,
  ])) == "a share is lowered only after its generator's instructions expire"
}

fn rule_broken_by_shares(rates: List<Rate>, elapsed: Duration) -> Text? {
  tx = saved_state.fake_tx("west", Moment.epoch() + elapsed)
  broken_rule(with_crew(), tx, state => state.shares.put(("sale", 0), rates))
}

test rule_broken_by_shares {
  [60, 40], 0s     => none
  [61, 40], 0s     => "shares never add up to more than the planned rate"
  [60, 40], 10s    => "shares change only while a test runs, before their interval begins"
  [100, 0], 4999ms => "a share is lowered only after its generator's instructions expire"
  [100], 4999ms    => "a share is lowered only after its generator's instructions expire"
  [100, 0], 5s     => none
  [0, 90], 5s      => none
  [0, 91], 5s      => "no share is over its generator's capacity"
  [40, 40, 1], 0s  => "no share is over its generator's capacity"
}

test "a stopped test's shares don't change, and a live generator's aren't removed" {
  expect broken_rule(with_crew(), as_ann(), state => state.shares.remove(("sale", 0)))
    == "a share is lowered only after its generator's instructions expire"

  var stopped = with_crew()
  expect stopped.tests.update("sale", run => run.stop(Moment.epoch()))
  expect broken_rule(stopped, as_ann(), state => state.shares.put(("sale", 0), [60, 40]))
    == "shares change only while a test runs, before their interval begins"
}

fn one_action() -> Tally {
  var tally = Tally {}
  tally.times.add(10, 1)
  tally
}

// Each of these generators has sent one action.
fn results_from(generators: [Int]) -> Results {
  var combined = Results(1)
  for number in generators { expect combined.add(number, 1, [one_action()]) }
  combined
}

// Generator 0 has already reported.
fn rule_broken_by_results(changed: Results?) -> Text? {
  var before = with_started_test()
  before.results.put(("sale", 0), results_from([0]))
  broken_rule(before, as_ann(), state => match changed {
    some(row) => state.results.put(("sale", 0), row)
    none => state.results.remove(("sale", 0))
  })
}

test "each generator's interval is counted once" {
  rule = "each generator's interval is counted once"
  expect rule_broken_by_results(results_from([0, 1])) is none
  expect rule_broken_by_results(results_from([1])) == rule
  expect rule_broken_by_results(none) == rule

  var doubled = results_from([0]), uncounted = results_from([0]), replaced = results_from([0])
  results.count_again(edit doubled, one_action())
  results.set_effort(edit uncounted, 1, Effort { rate: 1, sent: 1 })
  results.set_effort(edit replaced, 0, Effort { rate: 0, sent: 1 })
  for changed in [doubled, uncounted, replaced] { expect rule_broken_by_results(changed) == rule }
}
