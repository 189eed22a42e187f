// What a generator's calls do to the stored data.
import ./abort
import ./division { rates_in }
import ./generator { Generator }
import ./load_test { LoadTest, Phase }
import ./plan { Rate }
import ./results { Results, Tally }
import ./state { InTest, Instruction, State }

// A generator, along with its test and its place in the crew.
pub data Seat { test_id: Text, run: LoadTest, number: Size, generator: Generator }

pub spec fn Seat.is_stored_in(self, state: State) -> Bool {
  identical(state.tests.row(@test_id), some(@run))
    and identical(state.generators.row((@test_id, @number)), some(@generator))
}

// A dismissed generator is told that the test has stopped, so that it quits.
pub fn Seat.phase(self, now: Moment) -> Phase {
  if @generator.is_dismissed { :stopped } else { @run.phase(now) }
}

pub data Share { interval: Size, starts_at: Moment, ends_at: Moment, rate: Rate }
pub data Instructions { expires_at: Moment, shares: List<Share> = [] }

// Renews the generator's instructions, and divides again each interval that they cover. Nothing
// runs in the background: a silent generator's share moves when one of the others polls.
pub fn poll(edit state: State, seat: Seat, now: Moment) -> Instructions {
  proved require seat.is_stored_in(state)
  claim every share in result.shares {
    now < share.starts_at and share.ends_at <= result.expires_at
  }

  // It's never taken for silent while it may still be sending one of these shares.
  claim every share in result.shares {
    state.generators.row((seat.test_id, seat.number))?.expires_at is some(expiry)
      and share.ends_at <= expiry
      and state.has_reserved(Instruction {
        test_id: seat.test_id,
        number: seat.number,
        interval: share.interval,
        rate: share.rate,
      })
  }

  // It's given its stored share of each interval, and those add up as the spec promises.
  claim every share in result.shares {
    state.shares.row((seat.test_id, share.interval)) is some(rates)
      and rates.get(seat.number) == share.rate
      and division.is_fair(
        rates,
        planned: seat.run.plan.load_at(share.interval).rate,
        crew: division.crew_of(state, seat.test_id),
        earlier: rates_in(old state, (seat.test_id, share.interval)),
        now: now,
      )
  }

  // While the test runs, it's told of every interval that its lease covers, unless it's been
  // dismissed. Otherwise it's told of none.
  claim if not seat.generator.is_dismissed
      and seat.run.stopped_at is none
      and seat.run.timetable() is some(times)
      and now < times.ends_at() {
    result.expires_at == now + times.step * seat.run.plan.lease_intervals
      and result.shares.map(share => share.interval)
        == times.intervals_within(now, result.expires_at)
      and every share in result.shares {
        share.starts_at == times.start_of(share.interval)
          and share.ends_at == times.end_of(share.interval)
      }
  } else {
    result.shares.is_empty()
  }

  // No other interval's shares change, in this test or any other.
  claim every key: InTest {
    identical(state.shares.row(key), (old state).shares.row(key))
      or (key.0 == seat.test_id
        and (any share in result.shares { share.interval == key.1 })
        and division.respects_crew(old state, key, rates_in(state, key), now))
  }

  // It renews its own instructions, and nobody else's. Once it's been dismissed or the test is
  // over, nothing changes.
  claim if not seat.generator.is_dismissed and seat.run.phase(now) is :waiting | :running {
    state.generators.differs_only_at((old state).generators, (seat.test_id, seat.number))
      and state.generators.row((seat.test_id, seat.number))
        == seat.generator.renewed(result.expires_at)
  } else {
    identical(state, old state)
  }

  Seat { test_id, run, number, .. } = seat
  if seat.phase(now) is :finished | :stopped { return Instructions { expires_at: now } }

  expires_at = now + run.step() * run.plan.lease_intervals
  state.generators.put((test_id, number), seat.generator.renewed(expires_at))
  times = run.timetable() else return Instructions { expires_at }
  covered = times.intervals_within(now, expires_at)
  division.divide_again(edit state, test_id, run.plan, covered, now)
  given = covered.map(interval => {
    rates = state.shares.get((test_id, interval)) else panic("it has just been divided")
    Share {
      interval,
      starts_at: times.start_of(interval),
      ends_at: times.end_of(interval),
      rate: rates[number],
    }
  })

  Instructions { expires_at, shares: given }
}

pub type Refusal = too_early | not_assigned | already_reported

// A result that aborts its test is counted too.
pub type Recorded = counted | aborted_test

// A result is taken however late it comes, since the load that it describes did reach the target.
pub fn record(
  edit state: State,
  seat: Seat,
  interval: Size,
  rate: Rate,
  tallies: [Tally],
  now: Moment,
) -> Recorded {
  proved require seat.is_stored_in(state)
  spec key = (seat.test_id, Int(interval))
  spec earlier = (old state).results.row(key) else Results(seat.run.plan.actions.size)
  spec share = rates_in(old state, key).get(seat.number) else 0
  spec is_cut_off = seat.run.stopped_at is some(stop)
    and seat.run.timetable() is some(times)
    and stop < times.end_of(interval)
  claim succeeds
    == (seat.run.timetable() is some(times)
      and times.end_of(interval) <= now
      and rate <= share
      and not earlier.efforts.has(seat.number))
  claim if fails { identical(state, old state) }

  // It's added to its own interval's counts, under its own generator's number, and to no others.
  claim if succeeds {
    state.results.differs_only_at((old state).results, key)
      and state.results.row(key) is some(combined)
      and combined.efforts.get(seat.number) is some(effort)
      and effort.rate == rate
      and effort.sent == results.sent_in(tallies)
      and combined.tallies.size == tallies.size
      and earlier.tallies.size == tallies.size
      and (every i, tally in tallies {
        results.is_sum(combined.tallies[i], earlier.tallies[i], tally)
      })
      and (is_cut_off
        or state.generators.row((seat.test_id, seat.number))
          == seat.generator.judged(seat.run.plan, interval, effort))
  }

  // A generator is told to stop sending when its test is stopped, so that's never held against it.
  claim if is_cut_off { identical(state.generators, (old state).generators) }

  claim if succeeds {
    state.results.row(key) is some(combined)
      and (every number, effort in earlier.efforts { combined.efforts.get(number) == effort })
      and (combined.adds_up() or not earlier.adds_up())
  }

  // The result that first meets the abort rule stops its own test if that's running, and no other
  // change is made to any test.
  spec is_running = seat.run.phase(now) is :running
  claim if succeeds and is_running and abort.is_met(state, seat.test_id, seat.run.plan) {
    result is :aborted_test or abort.is_met(old state, seat.test_id, seat.run.plan)
  }

  claim if succeeds and result is :aborted_test {
    is_running
      and abort.is_met(state, seat.test_id, seat.run.plan)
      and state.tests.differs_only_at((old state).tests, seat.test_id)
      and identical(
        state.tests.row(seat.test_id),
        some(LoadTest { ..seat.run, stopped_at: now, is_aborted: true }),
      )
  } else {
    identical(state.tests, (old state).tests)
  }

  Seat { test_id, run, number, .. } = seat
  times = run.timetable() else fail Refusal.too_early
  if now < times.end_of(interval) { fail Refusal.too_early }

  rates = state.shares.get((test_id, interval)) else []
  if rate > (rates.get(number) else 0) { fail Refusal.not_assigned }

  var combined = state.results.get((test_id, interval)) else Results(run.plan.actions.size)
  earlier_errors = combined.errors()
  if not combined.add(number, rate, tallies) { fail Refusal.already_reported }
  state.results.put((test_id, interval), combined)

  // A stop cut this interval off, so the generator was right to send less, and isn't judged by it.
  if run.stopped_at is some(stop) and stop < times.end_of(interval) { return :counted }

  effort = combined.efforts.get(number) else panic("it has just been added")
  state.generators.put((test_id, number), seat.generator.judged(run.plan, interval, effort))

  if run.phase(now) is not :running { return :counted }
  if not abort.is_set_off(state, test_id, run.plan, interval, earlier_errors) { return :counted }
  state.tests.put(test_id, run.aborted(now))
  :aborted_test
}
