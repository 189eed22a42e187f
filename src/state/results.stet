// Each generator's result for an interval is counted once.
part of state

fn result_rules(before: State, after: State, edit tx: Tx) {
  is_counted_once = counts_once(before, after)
  tx.guard_rule("each generator's interval is counted once", is_counted_once)

  // Its proof needs to know about rows that were saved earlier.
  if not tx.skips_proof {
    proved require if before.all_adds_up() { is_counted_once }
  }
}

// While its test exists, no result is dropped or replaced, and the combined counts come to just
// what was reported as sent.
fn counts_once(before: State, after: State) -> Bool {
  after.results.all_changes(before.results, ((id, _), was, new) => {
    row = new else return not after.tests.has(id)
    keeps_efforts = if was is some(earlier) {
      every number, effort in earlier.efforts { row.efforts.get(number) == effort }
    } else {
      true
    }

    keeps_efforts and counts_match_efforts(row)
  })
}

fn counts_match_efforts(row: Results) -> Bool {
  claim result == row.adds_up()

  row.tallies.sum(tally => tally.sent()) == row.efforts.values().sum(effort => effort.sent)
}

pub spec fn State.all_adds_up(self) -> Bool {
  every key: InTest {
    if @results.row(key) is some(row) { row.adds_up() }
  }
}
