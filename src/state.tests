// These tests break each rule on purpose. The routes never do, so nothing else would notice if a
// rule were weakened.

// Returns the name or message of the rule that this edit breaks, if it breaks one.
fn broken_rule(before: State, take tx: Tx, make_edit: fn(edit State)) -> Text? {
  var after = copy before
  make_edit(edit after)
  saved_state.run_rules(before, after, edit tx)
  tx.broken_rule.map(broken => "{broken.text()}")
}

fn as_ann() -> Tx { saved_state.fake_tx("ann", Moment.epoch()) }

const shop = Target { owner: "ann", name: "shop", origin: "https://staging.example" }

test "an engineer has at most 1,000 targets" {
  count = each(1_000, 1_001)
  broken = broken_rule(State {}, as_ann(), state => {
    for i in 0..count { state.targets.put("{i}", shop) }
  })

  expect broken == if count == 1_000 { none } else { "You have too many targets." }
}
