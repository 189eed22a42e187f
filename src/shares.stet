// Divides the planned rate of an interval that hasn't begun among the crew.
import ./apportion
import ./plan { Rate }

// A generator is active until it's dismissed or its instructions expire. One that's been dismissed
// is leaving until they do.
pub type Standing = active | leaving | expired

// One generator, as it stands for one interval. `sustained` is less than its capacity if it's
// overloaded. Load beyond what the crew sustains goes first to the lowest `place_in_line`.
pub data Member {
  share: Rate,
  capacity: Rate,
  sustained: Rate,
  place_in_line: Int,
  standing: Standing,
} where share <= capacity and sustained <= capacity

// A place in line is the number of an interval, and this comes before all of those.
pub const front_of_line = -1

// The most that it may have, if an active member may have `wanted`.
fn Member.limit(self, wanted: Rate) -> Rate {
  match @standing {
    :active => wanted
    :leaving => @share
    :expired => 0
  }
}

// Returns each member's new share. One is lowered only once its member has expired, since until
// then it may be following that instruction and never hear a later one.
pub fn divide(planned: Rate, crew: [Member]) -> List<Rate> {
  require crew.sum(member => member.share) <= planned
  claim result.size == crew.size

  // The shares add up to the planned rate if capacity allows, and never to more.
  claim result.sum() <= planned
  claim result.sum() == min(planned, crew.sum(member => match member.standing {
    :active => member.capacity
    :leaving => member.share
    :expired => 0
  }))

  claim every i, member in crew {
    match member.standing {
      :active => member.share <= result[i] <= member.capacity
      :leaving => result[i] == member.share
      :expired => result[i] == 0
    }
  }

  // No share is raised past what its member sustains, unless there's no other way to meet the plan.
  spec without_strain = crew.sum(member => match member.standing {
    :active => max(member.share, member.sustained)
    :leaving => member.share
    :expired => 0
  })

  claim if planned <= without_strain {
    every i, member in crew { result[i] <= max(member.share, member.sustained) }
  }

  // Nor is one while another that could be given more has yet to reach what it sustains, or fell
  // short less recently.
  claim every i, member in crew {
    every j, other in crew {
      if result[i] > max(member.share, member.sustained)
          and other.standing is :active
          and result[j] < other.capacity {
        result[j] >= other.sustained and member.place_in_line <= other.place_in_line
      }
    }
  }

  kept = crew.map(member => member.limit(member.share))
  comfortable = crew.map(member => member.limit(max(member.share, member.sustained)))
  capacities = crew.map(member => member.limit(member.capacity))
  strain(planned, top_up(planned, kept, comfortable), capacities, crew)
}

// Raises the shares toward `planned`, starting with the members who fell short longest ago. Nobody
// can know who has recovered, and one that falls short again goes to the back of the line.
fn strain(planned: Rate, shares: [Rate], limits: [Rate], crew: [Member]) -> List<Rate> {
  proved require shares.size == limits.size == crew.size and shares.sum() <= planned
  proved require every i in 0..shares.size { shares[i] <= limits[i] }
  claim result.size == shares.size
  claim result.sum() == min(planned, limits.sum())
  claim every i in 0..shares.size { shares[i] <= result[i] <= limits[i] }
  claim is_in_turn(result, shares, limits, crew)

  numbers = List.filled_by(crew.size, i => i)
  var rates = copy shares
  while rates.sum() < planned {
    invariant rates.size == shares.size and rates.sum() <= planned
    invariant every i in 0..shares.size { shares[i] <= rates[i] <= limits[i] }
    invariant is_in_turn(rates, shares, limits, crew)

    with_room = numbers.filter(i => rates[i] < limits[i])
    earliest = with_room.map(i => crew[i].place_in_line).min() else break
    allowed = List.filled_by(crew.size, i => if crew[i].place_in_line == earliest {
      limits[i]
    } else {
      rates[i]
    })

    rates = top_up(planned, rates, allowed)
  }

  rates
}

spec fn is_in_turn(rates: [Rate], shares: [Rate], limits: [Rate], crew: [Member]) -> Bool {
  rates.size == shares.size == limits.size == crew.size and every i, raised in crew {
    every j, other in crew {
      if rates[i] > shares[i] and rates[j] < limits[j] {
        raised.place_in_line <= other.place_in_line
      }
    }
  }
}

// Raises the shares toward `planned`, each in proportion to its room below its limit.
fn top_up(planned: Rate, shares: [Rate], limits: [Rate]) -> List<Rate> {
  proved require shares.size == limits.size and shares.sum() <= planned
  proved require every i in 0..shares.size { shares[i] <= limits[i] }
  claim result.size == shares.size
  claim result.sum() == min(planned, limits.sum())
  claim every i in 0..shares.size { shares[i] <= result[i] <= limits[i] }

  if limits.sum() <= planned { return limits }
  room = List.filled_by(shares.size, i => Size(limits[i] - shares[i]))
  extra = apportion.split(planned - shares.sum(), room, turn: 0)
  List.filled_by(shares.size, i => Rate(shares[i] + extra[i]))
}
