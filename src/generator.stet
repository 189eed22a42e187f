// A machine that has enrolled in one test.
import ./name { Name }
import ./plan { Plan, Rate }
import ./results { Effort }

pub const max_generators = 250

pub type Capacity = Rate where it >= 1

// `failed_at` is the highest rate at which it fell short, and that it hasn't kept up with since.
// `sustained` is the most that it has managed, in or after its latest shortfall.
// `fell_short_in` is that shortfall's interval, which an older version didn't record.
pub data Overload { failed_at: Rate, sustained: Rate, fell_short_in: Size? = none }
  where sustained < failed_at

// `expires_at` is when the last of its instructions run out. It has none until it first polls.
pub data Generator {
  name: Name,
  capacity: Capacity,
  key_hash: Text,
  expires_at: Moment? = none,
  overload: Overload? = none,
  last_judged_interval: Size? = none,
  is_dismissed: Bool = false,
}

pub fn Generator.is_live(self, now: Moment) -> Bool { @expires_at is some(end) and now < end }

// The expiry never moves earlier, even if the clock does, since the generator may still hold its
// older instructions.
pub fn Generator.renewed(self, until: Moment) -> Generator {
  claim every time: Moment { result.is_live(time) == (time < until or @is_live(time)) }
  claim result == Generator { ..self, expires_at: result.expires_at }

  Generator { ..self, expires_at: max(until, @expires_at else until) }
}

// The most that it should be asked for while others have room.
pub fn Generator.sustained_rate(self) -> Rate { @overload?.sustained else @capacity }

// A generator is overloaded from when it falls short until it keeps up with that rate again.
pub fn Generator.judged(self, plan: Plan, interval: Size, effort: Effort) -> Generator {
  // A result never touches its expiry or its capacity.
  claim result == Generator {
    ..self,
    overload: result.overload,
    last_judged_interval: result.last_judged_interval,
  }

  spec is_news = effort.rate > 0 and interval >= (@last_judged_interval else 0)
  spec wanted = effort.rate * plan.interval_seconds
  claim if not is_news {
    result == self
  } else if (wanted - effort.sent) * 100 > wanted * plan.tolerance_percent {
    result.overload?.failed_at == max(effort.rate, @overload?.failed_at else 0)
      and result.sustained_rate() == effort.sent / plan.interval_seconds
      and result.overload?.fell_short_in == interval
  } else if effort.rate >= (@overload?.failed_at else 0) {
    result.overload is none
  } else {
    result.overload?.failed_at == @overload?.failed_at
      and result.sustained_rate() == max(@sustained_rate(), effort.rate)
      and result.overload?.fell_short_in == @overload?.fell_short_in
  }

  claim if is_news { result.last_judged_interval == interval }

  // Nothing that it does at a lower rate makes up for a shortfall.
  claim if @overload is some(known) and effort.rate < known.failed_at {
    result.overload?.failed_at == known.failed_at
  }

  // An idle interval shows nothing, and a result that comes out of order is old news.
  if effort.rate == 0 or (@last_judged_interval is some(last) and interval < last) { return self }

  overload: Overload? = if effort.fell_short(plan) {
    failed_at = max(effort.rate, @overload?.failed_at else 0)
    Overload { failed_at, sustained: effort.sent / plan.interval_seconds, fell_short_in: interval }
  } else if @overload is some(known) and effort.rate < known.failed_at {
    Overload { ..known, sustained: max(known.sustained, effort.rate) }
  } else {
    none
  }

  Generator { ..self, overload, last_judged_interval: interval }
}
