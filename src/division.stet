// Divides intervals among a test's stored generators, and stores the shares.
import ./generator { Generator }
import ./plan { Plan, Rate }
import ./shares { Member, Standing, front_of_line }
import ./state { InTest, State, keeps_live_shares, spares_the_dismissed }

pub fn divide_again(edit state: State, test_id: Str, plan: Plan, intervals: [Size], now: Moment) {
  proved require every j, interval in intervals {
    every i in 0..j { intervals[i] < interval }
  }

  claim every interval in intervals {
    is_fair(
      rates_in(state, (test_id, interval)),
      plan.load_at(interval).rate,
      crew_of(state, test_id),
      rates_in(old state, (test_id, interval)),
      now,
    )
  }

  claim every key: InTest {
    identical(state.shares.row(key), (old state).shares.row(key))
      or (key.0 == test_id
        and (any interval in intervals { interval == key.1 })
        and respects_crew(old state, key, rates_in(state, key), now))
  }

  crew = crew_of(state, test_id)
  for at, interval in intervals {
    invariant every done in intervals[..at] {
      is_fair(
        rates_in(state, (test_id, done)),
        plan.load_at(done).rate,
        crew,
        rates_in(old state, (test_id, done)),
        now,
      )
    }

    invariant every key: InTest {
      identical(state.shares.row(key), (old state).shares.row(key))
        or (key.0 == test_id
          and (any i in 0..at { intervals[i] == key.1 })
          and respects_crew(old state, key, rates_in(state, key), now))
    }

    earlier = state.shares.get((test_id, interval)) else []
    prove earlier == rates_in(old state, (test_id, interval))
    rates = divided(plan.load_at(interval).rate, crew, earlier, now)
    prove respects_crew(old state, (test_id, interval), rates, now)
    if rates != earlier { state.shares.put((test_id, interval), rates) }
  }
}

// All of a test's generators, each at the position of its number.
pub fn crew_of(state: State, test_id: Str) -> List<Generator> {
  claim result.size == state.generators.count_in(:under(test_id))
  claim every number, member in result { state.generators.row((test_id, number)) == member }

  List.filled_by(state.generators.count_under(test_id), number => {
    state.generators.get((test_id, number))
      else panic("generators are numbered from 0, with no gaps")
  })
}

fn divided(planned: Rate, crew: [Generator], earlier: [Rate], now: Moment) -> List<Rate> {
  require holders_have_polled(crew, earlier)
  claim is_fair(result, planned, crew, earlier, now)

  listed = members(crew, earlier, now)
  prove range_list(0, crew.size).sum(i => usable_capacity(crew[i], earlier.get(i) else 0, now))
    == listed.sum(member => match member.standing {
      :active => member.capacity
      :leaving => member.share
      :expired => 0
    })

  shares.divide(planned, listed)
}

fn holders_have_polled(crew: [Generator], rates: [Rate]) -> Bool {
  rates.size <= crew.size
    and every number, rate in rates { rate == 0 or crew[number].expires_at is not none }
}

// Those who enrolled after the interval was last divided have no share of it yet.
fn members(crew: [Generator], rates: [Rate], now: Moment) -> List<Member> {
  List.filled_by(crew.size, number => Member {
    share: rates.get(number) else 0,
    capacity: crew[number].capacity,
    sustained: crew[number].sustained_rate(),
    place_in_line: place_in_line(crew[number]),
    standing: standing_of(crew[number], now),
  })
}

// Generators are lined up by the interval of their latest shortfall.
fn place_in_line(generator: Generator) -> Int {
  // One that isn't overloaded is filled to its capacity before any other is strained.
  overload = generator.overload else return front_of_line

  // An older version didn't record the interval, so its shortfalls count as the earliest.
  overload.fell_short_in else front_of_line
}

fn standing_of(generator: Generator, now: Moment) -> Standing {
  if not generator.is_live(now) {
    :expired
  } else if generator.is_dismissed {
    :leaving
  } else {
    :active
  }
}

pub spec fn rates_in(state: State, key: InTest) -> [Rate] { state.shares.row(key) else [] }

// What `shares.divide` promises, said of the stored generators. This calls none of the code that
// feeds it, so that a slip there fails the proof.
pub spec fn is_fair(
  rates: [Rate],
  planned: Int,
  crew: [Generator],
  earlier: [Rate],
  now: Moment,
) -> Bool {
  numbers = range_list(0, crew.size)
  needs_no_strain =
    planned <= numbers.sum(i => comfortable_rate(crew[i], earlier.get(i) else 0, now))
  rates.size == crew.size
    and rates.sum()
      == min(planned, numbers.sum(i => usable_capacity(crew[i], earlier.get(i) else 0, now)))
    and every i, member in crew {
      rates[i] <= usable_capacity(member, earlier.get(i) else 0, now)
        and (has_expired(member, now) or rates[i] >= (earlier.get(i) else 0))
        and (not needs_no_strain
          or rates[i] <= comfortable_rate(member, earlier.get(i) else 0, now))
    }
    and strains_in_turn(rates, crew, earlier, now)
}

// A share is raised past what its generator sustains only if each other that could be given more is
// overloaded too, and fell short no earlier.
spec fn strains_in_turn(rates: [Rate], crew: [Generator], earlier: [Rate], now: Moment) -> Bool {
  rates.size == crew.size and every i, member in crew {
    every j, other in crew {
      if rates[i] > comfortable_rate(member, earlier.get(i) else 0, now)
          and rates[j] < usable_capacity(other, earlier.get(j) else 0, now) {
        other.overload is some(known)
          and match (member.overload?.fell_short_in, known.fell_short_in) {
            (some(own), some(others)) => own <= others
            (own, _) => own is none
          }
      }
    }
  }
}

spec fn has_expired(member: Generator, now: Moment) -> Bool { (member.expires_at else now) <= now }

spec fn usable_capacity(member: Generator, held: Int, now: Moment) -> Int {
  if has_expired(member, now) { 0 } else if member.is_dismissed { held } else { member.capacity }
}

spec fn comfortable_rate(member: Generator, held: Int, now: Moment) -> Int {
  if has_expired(member, now) {
    0
  } else if member.is_dismissed {
    held
  } else {
    max(held, member.overload?.sustained else member.capacity)
  }
}

// What `State.rules` needs of an interval's new shares.
pub spec fn respects_crew(before: State, key: InTest, rates: [Rate], now: Moment) -> Bool {
  (every number, rate in rates {
    rate <= (before.generators.row((key.0, number))?.capacity else 0)
  })
    and keeps_live_shares(before, key.0, rates_in(before, key), rates, now)
    and spares_the_dismissed(before, key.0, rates_in(before, key), rates)
}
