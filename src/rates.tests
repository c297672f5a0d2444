import random

fn rate(missed: Size, pickups: Pickups) -> Rate { Rate { missed, pickups } }

// These were worked out separately, from the textbook formulas.
expect (concentration([rate(30, 1000), rate(10, 3000)]) - 18.1126754).abs() < 1e-6
expect (surprise(rate(30, 1000), rate(40, 4000)) - 21.9722458).abs() < 1e-6

expect is_beyond_luck(rate(30, 1000), rate(40, 4000), 2)
expect is_beyond_luck(rate(40, 1000), rate(40, 4000), 2)
expect not is_beyond_luck(rate(13, 1000), rate(40, 4000), 2)
expect not is_beyond_luck(rate(0, 3000), rate(40, 4000), 2)
expect not is_beyond_luck(rate(1, 1), rate(40, 4_000_000), 2)
expect not is_beyond_luck(rate(4, 5), rate(40, 4_000_000), 2)
expect is_beyond_luck(rate(5, 5), rate(40, 4_000_000), 2)

test "misses in proportion to size are no sign of concentration" (sizes: List<u8>, last: u8) {
  groups = (sizes + [last]).map(size => rate(Int(size) + 1, (Int(size) + 1) * 500))
  expect concentration(groups) < 1e-9
}

test "luck alone seldom makes a hot spot, whatever the groups' sizes" {
  sizes = [50_000, 9000, 4000, 2000, 900, 400, 90, 40]
  misses = each(8, 60, 600)
  var rng = random.new(5), false_alarms = 0
  for _ in 0..200 {
    var groups = sizes.map(size => rate(0, size))
    for _ in 0..misses {
      groups[
        rng.weighted(sizes.map(size => F64(size))) else panic("sizes are positive")
      ].missed += 1
    }

    if groups.any(group => is_beyond_luck(group, combine(groups), groups.size)) {
      false_alarms += 1
    }
  }

  expect false_alarms <= 10
}
