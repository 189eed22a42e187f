// How large an interval's shares may be, and when they may change. A dismissed generator's also
// never rise, by a rule in generators.stet.
part of state

fn share_rules(before: State, after: State, edit tx: Tx) {
  within_plan = tx.keeps_rule(
    "shares never add up to more than the planned rate",
    shares_fit_plans(before, after),
  )
  proved require within_plan

  within_capacity =
    tx.keeps_rule("no share is over its generator's capacity", shares_fit_capacities(before, after))
  proved require within_capacity

  changed_in_time = tx.keeps_rule(
    "shares change only while a test runs, before their interval begins",
    shares_change_ahead(before, after, tx.now),
  )
  proved require changed_in_time

  lowered_after_expiry = tx.keeps_rule(
    "a share is lowered only after its generator's instructions expire",
    live_shares_are_kept(before, after, tx.now),
  )
  proved require lowered_after_expiry

  if not tx.skips_proof {
    proved require honors_instructions(before, after)
  }
}

fn shares_fit_plans(before: State, after: State) -> Bool {
  after.shares.all_changes(before.shares, ((id, interval), _, new) => {
    rates = new else return true
    after.tests.get(id) is some(run) and rates.sum() <= run.plan.load_at(interval).rate
  })
}

fn shares_fit_capacities(before: State, after: State) -> Bool {
  after.shares.all_changes(before.shares, ((id, _), _, new) => {
    rates = new else return true
    every number, rate in rates {
      rate <= (after.generators.get((id, number))?.capacity else 0)
    }
  })
}

fn shares_change_ahead(before: State, after: State, now: Moment) -> Bool {
  after.shares.all_changes(before.shares, ((id, interval), _, new) => {
    run = after.tests.get(id) else return new is none
    run.is_started_and_not_stopped()
      and run.timetable() is some(times)
      and now < times.start_of(interval)
  })
}

fn live_shares_are_kept(before: State, after: State, now: Moment) -> Bool {
  after.shares.all_changes(before.shares, ((id, _), was, new) => {
    not after.tests.has(id) or lowers_only_expired(before, id, was else [], new else [], now)
  })
}

fn lowers_only_expired(
  before: State,
  id: Text,
  earlier: [Rate],
  rates: [Rate],
  now: Moment,
) -> Bool {
  claim result == keeps_live_shares(before, id, earlier, rates, now)

  every number, rate in earlier {
    (rates.get(number) else 0) >= rate
      or (before.generators.get((id, number))?.expires_at is some(expiry) and expiry <= now)
  }
}

pub spec fn keeps_live_shares(
  before: State,
  id: Text,
  earlier: [Rate],
  rates: [Rate],
  now: Moment,
) -> Bool {
  every number, rate in earlier {
    if (rates.get(number) else 0) < rate {
      before.generators.row((id, number))?.expires_at is some(expiry) and expiry <= now
    }
  }
}

// What a generator has been told to send is never given to another, whatever the clock does. So
// however many replies are lost, the instructions that a crew holds can't add up to more than the
// stored shares.
spec fn honors_instructions(before: State, after: State) -> Bool {
  every told: Instruction {
    if before.has_reserved(told) and after.tests.row(told.test_id) is not none {
      after.has_reserved(told)
    }
  }
}

pub data Instruction { test_id: Text, number: Size, interval: Size, rate: Rate }

// Whether that load is in the generator's stored share, and can't expire before the interval
// begins.
pub spec fn State.has_reserved(self, told: Instruction) -> Bool {
  @tests.row(told.test_id) is some(run)
    and run.timetable() is some(times)
    and @generators.row((told.test_id, told.number))?.expires_at is some(expiry)
    and times.start_of(told.interval) <= expiry
    and @shares.row((told.test_id, told.interval)) is some(rates)
    and told.rate <= (rates.get(told.number) else 0)
}
