// Compares rates of missed pickups, and weighs whether a difference could be luck.
import ./events { Batches }
import ./fields { Pickups }
import ./resampling { fewest_events }

pub data Rate { missed: Size, pickups: Pickups }

pub spec fn exceeds(rate: Rate, other: Rate) -> Bool {
  rate.missed * other.pickups > other.missed * rate.pickups
}

pub fn Rate.is_above(self, other: Rate) -> Bool {
  claim result == exceeds(self, other)

  i128(@missed) * other.pickups > i128(other.missed) * @pickups
}

pub fn Rate.per_thousand(self) -> F64 { F64(@missed) * 1000.0 / F64(@pickups) }

pub fn combine(rates: [Rate]) -> Rate {
  require not rates.is_empty()
  claim result.missed == rates.sum(rate => rate.missed)
  claim result.pickups == rates.sum(rate => rate.pickups)

  Rate { missed: rates.sum(rate => rate.missed), pickups: rates.sum(rate => rate.pickups) }
}

// Luck may single out some group for at most 1 cause in this many.
const false_alarm_odds = 20.0

// Returns whether a group misses too often for luck. The more groups are looked at, the more one
// of them will be unlucky, so the bar rises with `comparisons`. Misses that come together are
// less evidence than as many apart, so the surprise is divided by the size of the group's batches.
pub fn is_beyond_luck(group: Rate, batches: Batches, fleet: Rate, comparisons: Int) -> Bool {
  claim if result { exceeds(group, fleet) and batches.count >= 5 }

  group.is_above(fleet)
    and batches.count >= fewest_events
    and surprise(group, fleet) / batch_size(group, batches)
      > (false_alarm_odds * F64(comparisons)).ln()
}

// Returns the size of the batch that the average miss is in, which is exactly 1 if all came alone.
fn batch_size(group: Rate, batches: Batches) -> F64 {
  F64(batches.sum_of_squares) / F64(group.missed)
}

// If every pickup were as likely to be missed, the chance that a group got this many of the misses
// would be at most e^-surprise. That's Chernoff's bound, which holds for small counts too.
fn surprise(group: Rate, fleet: Rate) -> F64 {
  term(group.missed, group.pickups, fleet)
    + term(fleet.missed - group.missed, fleet.pickups - group.pickups, fleet)
}

fn term(missed: Int, pickups: Int, fleet: Rate) -> F64 {
  if missed == 0 { return 0.0 }
  expected = F64(fleet.missed) * F64(pickups) / F64(fleet.pickups)
  F64(missed) * (F64(missed) / expected).ln()
}

// From rates that differ wildly between groups to rates that differ by a few percent.
const evenness_levels = [0.25, 1.0, 4.0, 16.0, 64.0, 256.0]

// Scores how strongly a field's groups concentrate the misses beyond their shares of the pickups.
// It's the logarithm of a Bayes factor: how much likelier the counts are if each group has its own
// rate than if all have the same. Unlike the highest rate or chi-squared, that doesn't favor a
// field for having many small groups.
pub fn concentration(groups: [Rate]) -> F64 {
  require not groups.is_empty()

  fleet = combine(groups)
  scores = evenness_levels.map(evenness => {
    // The groups' shares of the misses have a Dirichlet prior around their shares of the pickups.
    weight = evenness * F64(groups.size)
    var score = -log_rising(weight, fleet.missed)
    for group in groups {
      score += log_rising(weight * F64(group.pickups) / F64(fleet.pickups), group.missed)
    }

    score
  })

  log_of_mean_exp(scores)
}

// Returns ln(x (x + 1) … (x + count - 1) / x^count).
fn log_rising(x: F64, count: Size) -> F64 {
  var sum = 0.0
  for step in 0..count { sum += (1.0 + F64(step) / x).ln() }
  sum
}

fn log_of_mean_exp(logs: [F64]) -> F64 {
  largest = logs.max() else panic("there is at least one score")
  var sum = 0.0
  for log in logs { sum += (log - largest).exp() }
  largest + (sum / F64(logs.size)).ln()
}
