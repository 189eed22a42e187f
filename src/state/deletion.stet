// A deleted test goes at once, and its shares and results follow, a few rows at a time.
part of state

// A row of results can take 80 KB in memory, and every other writer waits while it's removed.
pub const max_intervals_removed = 50

// Its shares and results are only ever reached through the test, so nobody sees them after this.
pub fn State.remove_test(edit self, id: Str) {
  @tests.remove(id)
  _ = @generators.remove_range(:under(id))
  @leftovers.put(id, Leftover {})
}

// Removes some of a deleted test's shares and results, and stays due until none are left.
pub fn State.remove_leftovers(edit self, id: Str) {
  if @tests.has(id) { panic("a test's id is never used again") }
  _ = @shares.remove_range(:under(id), max_intervals_removed)
  _ = @results.remove_range(:under(id), max_intervals_removed)
  if @shares.count_under(id) == 0 and @results.count_under(id) == 0 {
    @leftovers.remove(id)
  } else {
    _ = @leftovers.update(id, row => row.due_at += 1ms)
  }
}

fn deletion_rules(before: State, after: State, edit tx: Tx) {
  load_had_ended = tx.keeps_rule(
    "a test isn't removed while it may be sending load",
    keeps_running_tests(before, after, tx.now),
  )
  proved require load_had_ended

  no_row_is_forgotten = tx.keeps_rule(
    "a removed test leaves only rows that are due to be removed",
    leaves_only_due_rows(before, after),
  )
  proved require no_row_is_forgotten

  tx.guard_rule("a change removes only a few intervals' rows", removes_few_rows(before, after))
}

fn keeps_running_tests(before: State, after: State, now: Moment) -> Bool {
  after.tests.all_changes(before.tests, (id, was, new) => {
    if was is some(run) and new is none { not before.may_be_sending(id, run, now) } else { true }
  })
}

fn leaves_only_due_rows(before: State, after: State) -> Bool {
  after.tests.all_changes(before.tests, (id, _, new) => {
    new is not none or (after.generators.count_under(id) == 0 and accounts_for_rows(after, id))
  }) and after.leftovers.all_changes(before.leftovers, (id, _, _) => accounts_for_rows(after, id))
}

// Whether any shares and results under that id are due to be removed.
fn accounts_for_rows(state: State, id: Text) -> Bool {
  state.leftovers.has(id)
    or (state.shares.count_under(id) == 0 and state.results.count_under(id) == 0)
}

fn removes_few_rows(before: State, after: State) -> Bool {
  before.shares.size() - after.shares.size() <= max_intervals_removed
    and before.results.size() - after.results.size() <= max_intervals_removed
}
