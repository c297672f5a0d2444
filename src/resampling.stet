// Tells which rankings could be luck. It draws as many incidents as there are, with replacement,
// ranks that sample, and repeats (a bootstrap). An incident's causes are always drawn together.
import random
import ./incidents { History, times_listed }
import ./ranking { Measure, Ranking, Rules, hundredths, parts_per_incident }

pub const resamples = 1000

// A verdict has to hold in 95% of the resamples.
const allowed_misses = resamples / 20

// A resample can't show what a list lacks: one incident would lead in every resample of itself.
pub const fewest_incidents = 5

// How a cause did in the resamples. Ranks start at 1, and their range covers the middle 95%. By
// cost, `incidents` leaves out those that cost nothing.
pub data Standing { incidents: Size, best_rank: Size, worst_rank: Size, times_leading: Size }

pub type Verdict = dependable | could_be_luck | too_few

// Judges whether the cause belongs among the leaders.
pub fn Standing.lead_verdict(self) -> Verdict {
  claim (result is :dependable) == (@incidents >= 5 and @times_leading * 100 >= resamples * 95)

  @verdict(@times_leading >= resamples - allowed_misses)
}

// Judges the cause's exact place.
pub fn Standing.rank_verdict(self) -> Verdict {
  claim (result is :dependable) == (@incidents >= 5 and @best_rank == @worst_rank)

  @verdict(@best_rank == @worst_rank)
}

fn Standing.verdict(self, holds: Bool) -> Verdict {
  if @incidents < fewest_incidents {
    :too_few
  } else if holds {
    :dependable
  } else {
    :could_be_luck
  }
}

// A cause's place in one resample. Tied causes span the same ranks, and lead only if all of them
// do.
data Place { best_rank: Size, worst_rank: Size, is_leading: Bool }

// A bar's rank isn't firm if any other cause shows the same amount, with or without a bar.
pub spec fn no_tie_is_firm(found: [Standing], ranked: Ranking, measure: Measure) -> Bool {
  found.size <= ranked.bars.size and every at, standing in found {
    every other, cause in ranked.causes {
      if other != at
          and hundredths(cause.amount, measure) == hundredths(ranked.bars[at].amount, measure) {
        standing.rank_verdict() is not :dependable
      }
    }
  }
}

// By cost, an incident that cost nothing is no evidence.
spec fn evidence_for(cause: Size, history: History, measure: Measure) -> Int {
  match measure {
    :cost => history.incidents.count(incident => incident.causes.has(cause) and incident.cents > 0)
    :count => times_listed(history, cause)
  }
}

// A bar has too few to tell exactly when fewer than five incidents are evidence for its cause.
pub spec fn handfuls_are_too_few(
  found: [Standing],
  ranked: Ranking,
  history: History,
  measure: Measure,
) -> Bool {
  found.size <= ranked.bars.size and every at, standing in found {
    ranked.bars[at].cause is some(cause)
      and (standing.rank_verdict() is :too_few) == (evidence_for(cause, history, measure) < 5)
      and (standing.lead_verdict() is :too_few) == (evidence_for(cause, history, measure) < 5)
  }
}

// Returns a standing for each named bar, in order.
pub fn standings(history: History, ranked: Ranking, rules: Rules, seed: Int) -> List<Standing> {
  proved require ranking.shows_the_tallest(ranked, rules.top)
  claim result.size == min(rules.top, ranked.causes.size)
  claim no_tie_is_firm(result, ranked, rules.measure)
  claim handfuls_are_too_few(result, ranked, history, rules.measure)

  named_bars = ranked.causes.first_items(rules.top)
  shown = named_bars.map(bar => bar.cause else panic("only named causes are ranked"))
  rivals = rival_causes(history)
  shares = fine_shares(history, rules)

  // Each resample has its own stream, so the result doesn't depend on the number of cores.
  var trials = List.filled(resamples, List<Place>())
  trials.parallel_each((index, edit trial) => {
    var rng = random.stream(seed, index)
    trial = places(resampled_totals(history, shares, edit rng), shown, rivals, rules)
  })

  var found = List<Standing>()
  for at, cause in shown {
    incident_count = history.incidents.count(incident => {
      incident.causes.has(cause) and ranking.amount_of(incident, rules.measure) > 0
    })

    charted = ranked.tied_ranks(at, rules.measure)
    found.push(summarize(trials.map(trial => trial[at]), charted, incident_count))
  }

  found
}

fn rival_causes(history: History) -> List<Size> {
  var rivals = List<Size>()
  for id, cause in history.causes {
    if not ranking.is_leftover(cause) { rivals.push(id) }
  }

  rivals
}

// Returns what each incident gives to each of its causes. These shares are equal, unlike those in
// whole cents. Otherwise an odd cent would put a cause dependably ahead of one that it always
// comes with.
fn fine_shares(history: History, rules: Rules) -> List<i128> {
  history.incidents.map(incident => {
    i128(ranking.amount_of(incident, rules.measure)) * parts_per_incident / incident.causes.size
  })
}

fn resampled_totals(history: History, shares: [i128], edit rng: random.Rng) -> List<i128> {
  // Counting the draws first lets the incidents be read in order, which is quicker on a long list.
  var times_drawn = List.filled(shares.size, u32(0))
  for _ in 0..shares.size { times_drawn[rng.below(shares.size)] += 1 }

  var totals = List.filled(history.causes.size, i128(0))
  for at, incident in history.incidents {
    for cause in incident.causes { totals[cause] += shares[at] * times_drawn[at] }
  }

  totals
}

fn places(totals: [i128], shown: [Size], rivals: [Size], rules: Rules) -> List<Place> {
  require shown.all(cause => cause < totals.size), rivals.all(cause => cause < totals.size)
  claim result.size == shown.size
  claim every at, cause in shown {
    result[at].best_rank == 1 + rivals.count(rival => totals[rival] > totals[cause])
      and result[at].worst_rank == rivals.count(rival => totals[rival] >= totals[cause])
  }

  tallest_first = rivals.map(cause => totals[cause]).sorted_by(total => -total)
  named_total = tallest_first.sum()
  leaders = ranking.count_leaders(tallest_first.first_items(rules.top), named_total, rules.cutoff)
  shown.map(cause => place_of(totals[cause], tallest_first, leaders))
}

fn place_of(own: i128, tallest_first: [i128], leaders: Size) -> Place {
  proved require every at in 1..tallest_first.size { tallest_first[at - 1] >= tallest_first[at] }
  claim result.best_rank == 1 + tallest_first.count(total => total > own)
  claim result.worst_rank == tallest_first.count(total => total >= own)

  ahead = tallest_first.partition_point(total => total > own)
  worst_rank = tallest_first.partition_point(total => total >= own)
  Place { best_rank: ahead + 1, worst_rank, is_leading: worst_rank <= leaders }
}

// The range leaves out the rarest ranks at each end, but always includes the `charted` ones, which
// the cause has or ties for. Odd cents and rounding can make a tie there that no resample has.
fn summarize(trials: [Place], charted: (Size, Size), incident_count: Size) -> Standing {
  require trials.size == resamples
  claim result.incidents == incident_count
  claim result.times_leading == trials.count(place => place.is_leading)
  claim result.best_rank <= charted.0 and result.worst_rank >= charted.1

  // At most 1 resample in 40 is beyond each end of the range.
  claim trials.count(place => place.best_rank < result.best_rank) * 40 <= trials.size
  claim trials.count(place => place.worst_rank > result.worst_rank) * 40 <= trials.size

  // A narrower range would leave out more than that, or a charted rank.
  claim result.best_rank == charted.0
    or trials.count(place => place.best_rank <= result.best_rank) * 40 > trials.size
  claim result.worst_rank == charted.1
    or trials.count(place => place.worst_rank >= result.worst_rank) * 40 > trials.size

  // This is what the chart's note promises of a firm rank.
  claim if result.rank_verdict() is :dependable {
    higher = trials.count(place => place.best_rank < result.best_rank)
    lower = trials.count(place => place.worst_rank > result.best_rank)
    (higher + lower) * 100 <= trials.size * 5
  }

  tail = allowed_misses / 2
  best = nth_smallest(trials.map(place => place.best_rank), tail)
  worst = nth_smallest(trials.map(place => place.worst_rank), trials.size - 1 - tail)
  Standing {
    incidents: incident_count,
    best_rank: min(charted.0, best),
    worst_rank: max(charted.1, worst),
    times_leading: trials.count(place => place.is_leading),
  }
}

// Returns the rank that would be at index `at` if they were sorted.
fn nth_smallest(ranks: [Size], at: Size) -> Size {
  require at < ranks.size
  claim ranks.count(rank => rank < result) <= at
  claim ranks.count(rank => rank <= result) > at
  claim ranks.count(rank => rank > result) < ranks.size - at
  claim ranks.count(rank => rank >= result) >= ranks.size - at

  ranks.sorted()[at]
}
