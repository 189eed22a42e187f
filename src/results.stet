// What the generators have reported for one interval. Their counts are combined as they arrive, so
// a large crew takes little more room than a small one.
import server/store
import ./histogram { Histogram }
import ./plan { Plan, Rate }

// The counts for one action. `asked` is how many the generators' instructions called for. Each one
// that was sent has a time, even if it failed or timed out.
pub data Tally { asked: Size = 0, errors: Size = 0, times: Histogram = Histogram {} }

pub fn Tally.sent(self) -> Int { @times.total() }

pub fn Tally.merge(edit self, other: Tally) {
  claim is_sum(self, old self, other)

  @asked += other.asked
  @errors += other.errors
  @times.merge(other.times)
}

pub fn merge_each(edit totals: List<Tally>, tallies: [Tally]) {
  require tallies.size == totals.size
  claim totals.size == tallies.size
  claim every i in 0..tallies.size { is_sum(totals[i], (old totals)[i], tallies[i]) }

  for i, tally in tallies { totals[i].merge(tally) }
}

pub spec fn is_sum(total: Tally, first: Tally, second: Tally) -> Bool {
  total.asked == first.asked + second.asked
    and total.errors == first.errors + second.errors
    and total.times.counts.sum() == first.times.counts.sum() + second.times.counts.sum()
    and every bucket: Int {
      total.times.count_in(bucket) == first.times.count_in(bucket) + second.times.count_in(bucket)
    }
}

// The rate that one generator tried for, and how many actions it managed to send.
pub data Effort { rate: Rate, sent: Size }

pub fn Effort.fell_short(self, plan: Plan) -> Bool {
  plan.is_too_few(@sent, @rate * plan.interval_seconds)
}

pub type Results {
  pub readonly efforts: Map<Int, Effort>,  // by generator's number
  pub readonly tallies: List<Tally>,       // in the order of the plan's actions
}

pub Results is store.Row

pub spec fn sent_in(tallies: [Tally]) -> Int { tallies.sum(tally => tally.times.counts.sum()) }

// The combined counts come to just what the generators reported as sent.
pub spec fn Results.adds_up(self) -> Bool {
  sent_in(@tallies) == @efforts.values().sum(effort => effort.sent)
}

pub fn Results.errors(self) -> Int { @tallies.sum(tally => tally.errors) }

pub fn Results.new(action_count: Size) -> Results {
  claim result.adds_up()

  Results { efforts: Map(), tallies: List.filled(action_count, Tally {}) }
}

// Returns false, and changes nothing, if this generator has been counted already.
pub fn Results.add(edit self, generator: Int, rate: Rate, tallies: [Tally]) -> Bool {
  require tallies.size == @tallies.size
  claim result == not (old @efforts).has(generator)
  claim if result {
    @efforts.get(generator) is some(effort)
      and effort.rate == rate
      and effort.sent == sent_in(tallies)
  }

  claim every other: Int {
    other == generator or @efforts.get(other) == (old @efforts).get(other)
  }

  claim if (old self).adds_up() { @adds_up() }
  claim @tallies.size == tallies.size
  claim if result {
    every i in 0..tallies.size { is_sum(@tallies[i], (old @tallies)[i], tallies[i]) }
  } else {
    identical(self, old self)
  }

  if @efforts.has(generator) { return false }
  @efforts[generator] = Effort { rate, sent: tallies.sum(tally => tally.sent()) }
  merge_each(edit @tallies, tallies)
  true
}
