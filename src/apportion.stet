// Divides a whole number in proportion to weights, with nothing lost to rounding.

// Each part is its exact proportion, rounded down or up. `turn` decides which parts are rounded up,
// so that over successive turns even a tiny weight gets its due.
pub fn split(total: Size, weights: [Size], turn: Size) -> List<Size> {
  require weights.sum() > 0
  claim result.size == weights.size
  claim result.sum() == total
  claim every i in 0..weights.size { is_rounded(result[i], total * weights[i], weights.sum()) }

  whole = weights.sum()
  first_carry = offset(turn, whole)
  var parts = List<Size>(), carry = first_carry
  for at, weight in weights {
    invariant parts.size == at and 0 <= carry < whole
    invariant parts.sum() * whole + carry == first_carry + total * weights[..at].sum()

    due = total * weight + carry
    parts.push(due / whole)
    carry = due % whole
  }

  parts
}

pub spec fn is_rounded(part: Int, numerator: Int, denominator: Int) -> Bool {
  (part - 1) * denominator < numerator < (part + 1) * denominator
}

// Steps of the golden ratio spread any run of turns evenly over 0..whole.
fn offset(turn: Size, whole: Int) -> Int {
  claim if whole > 0 { 0 <= result < whole }

  turn * 618_033 % 1_000_000 * whole / 1_000_000
}
