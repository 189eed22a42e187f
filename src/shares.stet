// Divides the planned rate of an interval that hasn't begun among the crew.
import ./apportion
import ./plan { Rate }

// One generator, as it stands for one interval. It's live until its instructions expire.
// `sustained` is less than its capacity if it's overloaded.
pub data Member { share: Rate, capacity: Rate, sustained: Rate, is_live: Bool }
  where share <= capacity and sustained <= capacity

// Returns each member's new share. A live member's share is never lowered, since it may already be
// following that instruction and never hear a later one.
pub fn divide(planned: Rate, crew: [Member]) -> List<Rate> {
  require crew.sum(member => member.share) <= planned
  claim result.size == crew.size

  // The shares add up to the planned rate if capacity allows, and never to more.
  claim result.sum() <= planned
  claim result.sum()
    == min(planned, crew.sum(member => if member.is_live { member.capacity } else { 0 }))
  claim every i, member in crew {
    if member.is_live { member.share <= result[i] <= member.capacity } else { result[i] == 0 }
  }

  // No share is raised past what its member sustains, unless there's no other way to meet the plan.
  claim if planned
      <= crew.sum(member => if member.is_live { max(member.share, member.sustained) } else { 0 }) {
    every i, member in crew { result[i] <= max(member.share, member.sustained) }
  }

  kept = crew.map(member => Rate(if member.is_live { member.share } else { 0 }))
  comfortable =
    crew.map(member => Rate(if member.is_live { max(member.share, member.sustained) } else { 0 }))
  capacities = crew.map(member => Rate(if member.is_live { member.capacity } else { 0 }))
  top_up(planned, top_up(planned, kept, comfortable), capacities)
}

// Raises the shares toward `planned`, each in proportion to its room below its limit.
fn top_up(planned: Rate, shares: [Rate], limits: [Rate]) -> List<Rate> {
  proved require shares.size == limits.size and shares.sum() <= planned
  proved require every i in 0..shares.size { shares[i] <= limits[i] }
  claim result.size == shares.size
  claim result.sum() == min(planned, limits.sum())
  claim every i in 0..shares.size { shares[i] <= result[i] <= limits[i] }

  if limits.sum() <= planned { return limits }
  room = List.filled_by(shares.size, i => Size(limits[i] - shares[i]))
  extra = apportion.split(planned - shares.sum(), room, turn: 0)
  List.filled_by(shares.size, i => Rate(shares[i] + extra[i]))
}
