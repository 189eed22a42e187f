// A machine that has enrolled in one test.
import ./plan { Rate }
import ./target { Name }

pub const max_generators = 250

pub type Capacity = Rate where it >= 1

// `expires_at` is when the last of its instructions run out. It has none until it first polls.
pub data Generator { name: Name, capacity: Capacity, key_hash: Text, expires_at: Moment? = none }

pub fn Generator.is_live(self, now: Moment) -> Bool { @expires_at is some(end) and now < end }
