// A machine that has enrolled in one test.
import ./plan { Rate }
import ./target { Name }

pub const max_generators = 250

pub type Capacity = Rate where it >= 1

// `expires_at` is when the last of its instructions run out. It has none until it first polls.
pub data Generator { name: Name, capacity: Capacity, key_hash: Text, expires_at: Moment? = none }

pub fn Generator.is_live(self, now: Moment) -> Bool { @expires_at is some(end) and now < end }

// The expiry never moves earlier, even if the clock does, since the generator may still hold its
// older instructions.
pub fn Generator.renewed(self, until: Moment) -> Generator {
  claim every time: Moment { result.is_live(time) == (time < until or @is_live(time)) }

  Generator { ..self, expires_at: max(until, @expires_at else until) }
}
