// These make the mistakes that `add` can't, so that state.tests can see them refused.
pub fn count_again(edit row: Results, tally: Tally) { row.tallies[0].merge(tally) }

pub fn set_effort(edit row: Results, generator: Int, effort: Effort) {
  row.efforts[generator] = effort
}
