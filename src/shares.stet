// Divides an incident among its causes.

pub type Amount = Int where it >= 0

// Splits `amount` evenly. The units that don't divide go to the first shares, one each.
pub fn split(amount: Amount, parts: Size) -> List<Amount> {
  require parts >= 1
  claim result.size == parts
  claim result.sum() == amount

  // No cause is charged more than one unit above another.
  claim every share in result { amount / parts <= share <= amount / parts + 1 }

  even = amount / parts
  odd_units = amount % parts
  var shares = List<Amount>()
  for at in 0..parts {
    invariant shares.sum() == even * at + min(at, odd_units)

    shares.push(if at < odd_units { even + 1 } else { even })
  }

  shares
}

expect split(100, 3) == [34, 33, 33]
expect split(2, 3) == [1, 1, 0]
expect split(0, 2) == [0, 0]
expect split(Int.max_value(), 1) == [Int.max_value()]
