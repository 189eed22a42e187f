// What may change in a generator, and what follows from its dismissal.
part of state

fn generator_rules(before: State, after: State, edit tx: Tx) {
  generators_are_fixed = tx.keeps_rule(
    "a generator keeps its place and its capacity, and its expiry never moves earlier",
    keeps_generators(before, after),
  )
  proved require generators_are_fixed

  only_owners_dismiss = tx.keeps_rule(
    "only its test's owner dismisses a generator, before the test is over, and for good",
    owners_make_dismissals(before, after, tx.user_id, tx.now),
  )
  proved require only_owners_dismiss

  dismissed_stay_out = tx.keeps_rule(
    "a dismissed generator's instructions aren't renewed, and its shares never rise",
    dismissed_get_no_work(before, after),
  )
  proved require dismissed_stay_out
}

// `live_shares_are_kept` believes the stored expiry, and `shares_fit_capacities` the capacity.
fn keeps_generators(before: State, after: State) -> Bool {
  after.generators.all_changes(before.generators, ((id, _), was, new) => {
    earlier = was else return true
    later = new else return not after.tests.has(id)
    if later.capacity != earlier.capacity { return false }
    expiry = earlier.expires_at else return true
    later.expires_at is some(new_expiry) and expiry <= new_expiry
  })
}

fn owners_make_dismissals(before: State, after: State, user: Str, now: Moment) -> Bool {
  after.generators.all_changes(before.generators, ((id, _), was, new) => {
    later = new else return true
    earlier = was else return not later.is_dismissed
    if later.is_dismissed == earlier.is_dismissed { return true }
    before.tests.get(id) is some(run)
      and run.owner == user
      and run.phase(now) is :waiting | :running
      and later == Generator { ..earlier, is_dismissed: true }
  })
}

// If its instructions were renewed, it would keep its shares from the others.
fn dismissed_get_no_work(before: State, after: State) -> Bool {
  after.generators.all_changes(before.generators, (_, was, new) => {
    new?.is_dismissed != true or new?.expires_at == was?.expires_at
  })
    and after.shares.all_changes(before.shares, ((id, _), was, new) => {
      raises_none_dismissed(after, id, was else [], new else [])
    })
}

fn raises_none_dismissed(state: State, id: Text, earlier: [Rate], rates: [Rate]) -> Bool {
  claim result == spares_the_dismissed(state, id, earlier, rates)

  every number, rate in rates {
    rate <= (earlier.get(number) else 0) or state.generators.get((id, number))?.is_dismissed != true
  }
}

pub spec fn spares_the_dismissed(state: State, id: Text, earlier: [Rate], rates: [Rate]) -> Bool {
  every number, rate in rates {
    if state.generators.row((id, number))?.is_dismissed == true {
      rate <= (earlier.get(number) else 0)
    }
  }
}
