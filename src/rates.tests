import random

fn rate(missed: Size, pickups: Pickups) -> Rate { Rate { missed, pickups } }

// Each of the group's misses is an event of its own.
fn is_beyond_luck_singly(group: Rate, fleet: Rate, comparisons: Int) -> Bool {
  is_beyond_luck(
    group,
    Batches { count: group.missed, sum_of_squares: group.missed },
    fleet,
    comparisons,
  )
}

// These were worked out separately, from the textbook formulas.
expect (concentration([rate(30, 1000), rate(10, 3000)]) - 18.1126754).abs() < 1e-6
expect (surprise(rate(30, 1000), rate(40, 4000)) - 21.9722458).abs() < 1e-6

expect is_beyond_luck_singly(rate(30, 1000), rate(40, 4000), 2)
expect is_beyond_luck_singly(rate(40, 1000), rate(40, 4000), 2)
expect not is_beyond_luck_singly(rate(13, 1000), rate(40, 4000), 2)
expect not is_beyond_luck_singly(rate(0, 3000), rate(40, 4000), 2)
expect not is_beyond_luck_singly(rate(1, 1), rate(40, 4_000_000), 2)
expect not is_beyond_luck_singly(rate(4, 5), rate(40, 4_000_000), 2)
expect is_beyond_luck_singly(rate(5, 5), rate(40, 4_000_000), 2)

fn batches(sizes: [Size]) -> Batches {
  Batches { count: sizes.size, sum_of_squares: sizes.sum(size => size * size) }
}

expect batch_size(rate(30, 1000), batches([20, 2, 2, 2, 2, 2])) == 14.0

test "a group needs five batches, however many misses they have" {
  expect not is_beyond_luck(rate(400, 400), batches([100; 4]), rate(400, 4_000_000), 2)
  expect is_beyond_luck(rate(400, 400), batches([80; 5]), rate(400, 4_000_000), 2)
}

test "the surprise is divided by the batch size" {
  // 21.97 / 6 is 3.66, which is between ln 20 and ln 40.
  expect is_beyond_luck(rate(30, 1000), batches([6; 5]), rate(40, 4000), 1)
  expect not is_beyond_luck(rate(30, 1000), batches([6; 5]), rate(40, 4000), 2)
}

test "misses in proportion to size are no sign of concentration" (sizes: List<u8>, last: u8) {
  groups = (sizes + [last]).map(size => rate(Int(size) + 1, (Int(size) + 1) * 500))
  expect concentration(groups) < 1e-9
}

test "luck alone seldom makes a group stand out, whatever the groups' sizes" {
  sizes = [50_000, 9000, 4000, 2000, 900, 400, 90, 40]
  misses = each(8, 60, 600)
  var rng = random.new(5), false_alarms = 0
  for _ in 0..200 {
    var groups = sizes.map(size => rate(0, size))
    for _ in 0..misses {
      groups[
        rng.weighted(sizes.map(size => F64(size))) else panic("sizes are positive")
      ].missed += 1
    }

    if groups.any(group => is_beyond_luck_singly(group, combine(groups), groups.size)) {
      false_alarms += 1
    }
  }

  expect false_alarms <= 10
}
