// What a generator's calls do to the stored data.
import ./generator { Generator }
import ./load_test { LoadTest }
import ./plan { Rate }
import ./results { Results, Tally }
import ./shares { Member }
import ./state { State }

// A generator, along with its test and its place in the crew.
pub data Seat { test_id: Text, run: LoadTest, number: Size, generator: Generator }

pub data Share { interval: Size, starts_at: Moment, ends_at: Moment, rate: Rate }
pub data Instructions { expires_at: Moment, shares: List<Share> = [] }

// Renews the generator's instructions, and divides again each interval that they cover. Nothing
// runs in the background: a silent generator's share moves when one of the others polls.
pub fn poll(edit state: State, seat: Seat, now: Moment) -> Instructions {
  claim every share in result.shares {
    now < share.starts_at and share.ends_at <= result.expires_at
  }

  // It's never taken for silent while it may still be sending one of these shares.
  claim every share in result.shares {
    state.generators.row((seat.test_id, seat.number))?.expires_at is some(expiry)
      and share.ends_at <= expiry
  }

  // It's given its stored share of each interval, and those add up as the spec promises.
  claim every share in result.shares {
    state.shares.row((seat.test_id, share.interval)) is some(rates)
      and rates.get(seat.number) == share.rate
      and is_fair_division(
        rates,
        planned: seat.run.plan.load_at(share.interval).rate,
        crew: crew_of(state, seat.test_id),
        earlier: (old state).shares.row((seat.test_id, share.interval)) else [],
        now: now,
      )
  }

  // While the test runs, it's told of every interval that its lease covers, and otherwise of none.
  claim if seat.run.stopped_at is none
      and seat.run.timetable() is some(times)
      and now < times.ends_at() {
    result.expires_at == now + times.step * seat.run.plan.lease_intervals
      and result.shares.map(share => share.interval)
        == times.intervals_within(now, result.expires_at)
      and every share in result.shares {
        share.starts_at == times.start_of(share.interval)
          and share.ends_at == times.end_of(share.interval)
      }
  } else {
    result.shares.is_empty()
  }

  // It renews its own instructions, and nobody else's.
  claim if seat.run.phase(now) is :waiting | :running {
    state.generators.differs_only_at((old state).generators, (seat.test_id, seat.number))
      and state.generators.row((seat.test_id, seat.number))
        == seat.generator.renewed(result.expires_at)
  }

  Seat { test_id, run, number, .. } = seat
  if run.phase(now) is :finished | :stopped { return Instructions { expires_at: now } }

  expires_at = now + run.step() * run.plan.lease_intervals
  state.generators.put((test_id, number), seat.generator.renewed(expires_at))
  times = run.timetable() else return Instructions { expires_at }
  crew = crew_of(state, test_id)
  var given = List<Share>()
  covered = times.intervals_within(now, expires_at)
  for at, interval in covered {
    invariant given.size == at and every i in 0..at { given[i].interval == covered[i] }
    invariant every i in at..covered.size {
      identical(
        state.shares.row((test_id, covered[i])),
        (old state).shares.row((test_id, covered[i])),
      )
    }

    invariant every share in given {
      state.shares.row((test_id, share.interval)) is some(rates)
        and rates.get(number) == share.rate
        and is_fair_division(
          rates,
          run.plan.load_at(share.interval).rate,
          crew,
          (old state).shares.row((test_id, share.interval)) else [],
          now,
        )
    }

    earlier = state.shares.get((test_id, interval)) else []
    rates = divided(run.plan.load_at(interval).rate, crew, earlier, now)
    if rates != earlier { state.shares.put((test_id, interval), rates) }
    given.push(Share {
      interval,
      starts_at: times.start_of(interval),
      ends_at: times.end_of(interval),
      rate: rates[number],
    })
  }

  Instructions { expires_at, shares: given }
}

// All of a test's generators, each at the position of its number.
fn crew_of(state: State, test_id: Str) -> List<Generator> {
  claim result.size == state.generators.count_in(:under(test_id))
  claim every number, member in result { state.generators.row((test_id, number)) == member }

  List.filled_by(state.generators.count_under(test_id), number => {
    state.generators.get((test_id, number))
      else panic("generators are numbered from 0, with no gaps")
  })
}

fn divided(planned: Rate, crew: [Generator], earlier: [Rate], now: Moment) -> List<Rate> {
  claim is_fair_division(result, planned, crew, earlier, now)

  shares.divide(planned, members(crew, earlier, now))
}

// What `shares.divide` promises, said of the stored generators. This calls none of the code that
// feeds it, so that a slip there fails the proof.
spec fn is_fair_division(
  rates: [Rate],
  planned: Int,
  crew: [Generator],
  earlier: [Rate],
  now: Moment,
) -> Bool {
  numbers = range_list(0, crew.size)
  needs_no_strain =
    planned <= numbers.sum(i => comfortable_rate(crew[i], earlier.get(i) else 0, now))
  rates.size == crew.size
    and rates.sum() == min(planned, crew.sum(member => usable_capacity(member, now)))
    and every i, member in crew {
      rates[i] <= usable_capacity(member, now)
        and (has_expired(member, now) or rates[i] >= (earlier.get(i) else 0))
        and (not needs_no_strain
          or rates[i] <= comfortable_rate(member, earlier.get(i) else 0, now))
    }
}

spec fn has_expired(member: Generator, now: Moment) -> Bool { (member.expires_at else now) <= now }

spec fn usable_capacity(member: Generator, now: Moment) -> Int {
  if has_expired(member, now) { 0 } else { member.capacity }
}

spec fn comfortable_rate(member: Generator, held: Int, now: Moment) -> Int {
  if has_expired(member, now) {
    0
  } else {
    max(held, member.overload?.sustained else member.capacity)
  }
}

// Those who enrolled after the interval was last divided have no share of it yet.
fn members(crew: [Generator], rates: [Rate], now: Moment) -> List<Member> {
  List.filled_by(crew.size, number => Member {
    share: rates.get(number) else 0,
    capacity: crew[number].capacity,
    sustained: crew[number].sustained_rate(),
    is_live: crew[number].is_live(now),
  })
}

pub type Refusal = too_early | not_assigned | already_reported

// A result is taken however late it comes, since the load that it describes did reach the target.
pub fn record(
  edit state: State,
  seat: Seat,
  interval: Size,
  rate: Rate,
  tallies: [Tally],
  now: Moment,
) {
  spec key = (seat.test_id, Int(interval))
  spec earlier = (old state).results.row(key) else Results(seat.run.plan.actions.size)
  spec share = share_of(old state, seat.test_id, interval, seat.number)
  claim succeeds
    == (seat.run.timetable() is some(times)
      and times.end_of(interval) <= now
      and rate <= share
      and not earlier.efforts.has(seat.number))
  claim if fails { identical(state, old state) }

  // It's added to its own interval's counts, under its own generator's number, and to no others.
  claim if succeeds {
    state.results.differs_only_at((old state).results, key)
      and state.results.row(key) is some(combined)
      and combined.efforts.get(seat.number) is some(effort)
      and effort.rate == rate
      and effort.sent == results.sent_in(tallies)
      and combined.tallies.size == tallies.size
      and earlier.tallies.size == tallies.size
      and (every i, tally in tallies {
        results.is_sum(combined.tallies[i], earlier.tallies[i], tally)
      })
      and state.generators.row((seat.test_id, seat.number))
        == seat.generator.judged(seat.run.plan, interval, effort)
  }

  Seat { test_id, run, number, .. } = seat
  if not (run.timetable() is some(times) and times.end_of(interval) <= now) {
    fail Refusal.too_early
  }

  rates = state.shares.get((test_id, interval)) else []
  if rate > (rates.get(number) else 0) { fail Refusal.not_assigned }

  var combined = state.results.get((test_id, interval)) else Results(run.plan.actions.size)
  if not combined.add(number, rate, tallies) { fail Refusal.already_reported }
  state.results.put((test_id, interval), combined)

  effort = combined.efforts.get(number) else panic("it has just been added")
  state.generators.put((test_id, number), seat.generator.judged(run.plan, interval, effort))
}

spec fn share_of(state: State, test_id: Text, interval: Int, number: Int) -> Int {
  if state.shares.row((test_id, interval)) is some(rates) { rates.get(number) else 0 } else { 0 }
}
