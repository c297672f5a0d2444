// Tells which rankings could be luck. It draws as many events as there are, with replacement, ranks
// that sample, and repeats (a bootstrap). An event's incidents and causes are all drawn together.
import random
import ./events { Events }
import ./incidents { History, Incident }
import ./ranking { Measure, Ranking, Rules, hundredths, parts_per_incident }

pub const resamples = 1000

// A verdict has to hold in 95% of the resamples, so this many may go against it.
const allowed_stray_resamples = resamples / 20

// A resample can't show what a list lacks: one event would lead in every resample of itself.
pub const fewest_events = 5

// How a cause did in the resamples. Ranks start at 1, and their range covers the middle 95%. By
// cost, `events` leaves out those that list the cause only on rows that cost nothing.
pub data Standing { events: Size, best_rank: Size, worst_rank: Size, times_leading: Size }

pub type Verdict = dependable | could_be_luck | too_few

// Judges whether the cause belongs among the leaders.
pub fn Standing.lead_verdict(self) -> Verdict {
  claim (result is :dependable) == (@events >= 5 and @times_leading * 100 >= resamples * 95)

  @verdict(@times_leading >= resamples - allowed_stray_resamples)
}

// Judges the cause's exact place.
pub fn Standing.rank_verdict(self) -> Verdict {
  claim (result is :dependable) == (@events >= 5 and @best_rank == @worst_rank)

  @verdict(@best_rank == @worst_rank)
}

fn Standing.verdict(self, holds: Bool) -> Verdict {
  if @events < fewest_events { :too_few } else if holds { :dependable } else { :could_be_luck }
}

// A cause's place in one resample. Tied causes span the same ranks, and lead only if all of them
// do.
data Place { best_rank: Size, worst_rank: Size, is_leading: Bool }

// A bar's rank isn't firm if any other cause shows the same amount, with or without a bar.
pub spec fn no_tie_is_firm(found: [Standing], ranked: Ranking, measure: Measure) -> Bool {
  found.size <= ranked.bars.size and every at, standing in found {
    every other, cause in ranked.causes {
      if other != at
          and hundredths(cause.amount, measure) == hundredths(ranked.bars[at].amount, measure) {
        standing.rank_verdict() is not :dependable
      }
    }
  }
}

// Returns the event of each of the `listed` incidents that's evidence for the cause. By cost, one
// that cost nothing is no evidence.
spec fn evidence_for(cause: Size, listed: [Incident], grouped: Events, measure: Measure) -> [Size] {
  range_list(0, listed.size)
    .filter(at => {
      listed.get(at) is some(incident)
        and incident.causes.has(cause)
        and (measure is :count or incident.cents > 0)
    })
    .map(at => grouped.event_of.get(at) else 0)
}

// A bar counts each event that's evidence for its cause once, and has too few to tell exactly when
// there are fewer than five.
pub spec fn handfuls_are_too_few(
  found: [Standing],
  ranked: Ranking,
  history: History,
  grouped: Events,
  measure: Measure,
) -> Bool {
  found.size <= ranked.bars.size and every at, standing in found {
    ranked.bars[at].cause is some(cause)
      and standing.events
        == events.distinct(evidence_for(cause, history.incidents, grouped, measure))
      and (standing.rank_verdict() is :too_few) == (standing.events < 5)
      and (standing.lead_verdict() is :too_few) == (standing.events < 5)
  }
}

// Returns a standing for each named bar, in order.
pub fn standings(
  history: History,
  grouped: Events,
  ranked: Ranking,
  rules: Rules,
  seed: Int,
) -> List<Standing> {
  proved require ranking.shows_the_tallest(ranked, rules.top)
  claim result.size == min(rules.top, ranked.causes.size)
  claim no_tie_is_firm(result, ranked, rules.measure)
  claim handfuls_are_too_few(result, ranked, history, grouped, rules.measure)

  by_rank = ranked.causes.map(bar => bar.cause else panic("only named causes are ranked"))
  shown = by_rank.first_items(rules.top)
  rivals = by_rank.sorted()  // Each resample's totals are then read in order, which is quicker.
  shares = fine_shares(history, grouped, rules)

  // Each resample has its own stream, so the result doesn't depend on the number of cores.
  var trials = List.filled(resamples, List<Place>())
  trials.parallel_each((index, edit trial) => {
    var rng = random.stream(seed, index)
    totals = resampled_totals(shares, grouped.count(), history.causes.size, edit rng)
    trial = places(totals, shown, rivals, rules)
  })

  var found = List<Standing>()
  for at, cause in shown {
    event_count = count_evidence(history, grouped, cause, rules.measure)
    charted = ranked.tied_ranks(at, rules.measure)
    found.push(summarize(trials.map(trial => trial[at]), charted, event_count))
  }

  found
}

fn count_evidence(history: History, grouped: Events, cause: Size, measure: Measure) -> Size {
  claim result == events.distinct(evidence_for(cause, history.incidents, grouped, measure))

  var ids = List<Size>()
  for at, incident in history.incidents {
    if incident.causes.has(cause) and ranking.amount_of(incident, measure) > 0 {
      ids.push(grouped.event_of[at])
    }
  }

  events.count_distinct(ids)
}

data Share { event: Size, cause: Size, amount: i128 }

// Returns what each incident gives to each of its causes. These shares are equal, unlike those in
// whole cents. Otherwise an odd cent would put a cause dependably ahead of one that it always
// comes with.
fn fine_shares(history: History, grouped: Events, rules: Rules) -> List<Share> {
  var shares = List<Share>()
  for at, incident in history.incidents {
    amount =
      i128(ranking.amount_of(incident, rules.measure)) * parts_per_incident / incident.causes.size
    for cause in incident.causes {
      shares.push(Share { event: grouped.event_of[at], cause, amount })
    }
  }

  shares
}

fn resampled_totals(
  shares: [Share],
  event_count: Size,
  cause_count: Size,
  edit rng: random.Rng,
) -> List<i128> {
  // Counting the draws first lets the shares be read in order, which is quicker on a long list.
  var times_drawn = List.filled(event_count, u32(0))
  for _ in 0..event_count { times_drawn[rng.below(event_count)] += 1 }

  var totals = List.filled(cause_count, i128(0))
  for share in shares {
    totals[share.cause] += share.amount * times_drawn[share.event]
  }

  totals
}

fn places(totals: [i128], shown: [Size], rivals: [Size], rules: Rules) -> List<Place> {
  require shown.all(cause => cause < totals.size), rivals.all(cause => cause < totals.size)
  claim result.size == shown.size
  claim every at, cause in shown {
    result[at].best_rank == 1 + rivals.count(rival => totals[rival] > totals[cause])
      and result[at].worst_rank == rivals.count(rival => totals[rival] >= totals[cause])
  }

  tallest_first = rivals.map(cause => totals[cause]).sorted_by(total => -total)
  named_total = tallest_first.sum()
  leaders = ranking.count_leaders(tallest_first.first_items(rules.top), named_total, rules.cutoff)
  shown.map(cause => place_of(totals[cause], tallest_first, leaders))
}

fn place_of(own: i128, tallest_first: [i128], leaders: Size) -> Place {
  proved require every at in 1..tallest_first.size { tallest_first[at - 1] >= tallest_first[at] }
  claim result.best_rank == 1 + tallest_first.count(total => total > own)
  claim result.worst_rank == tallest_first.count(total => total >= own)

  ahead = tallest_first.partition_point(total => total > own)
  worst_rank = tallest_first.partition_point(total => total >= own)
  Place { best_rank: ahead + 1, worst_rank, is_leading: worst_rank <= leaders }
}

// The range leaves out the rarest ranks at each end, but always includes the `charted` ones, which
// the cause has or ties for. Odd cents and rounding can make a tie there that no resample has.
fn summarize(trials: [Place], charted: (Size, Size), event_count: Size) -> Standing {
  require trials.size == resamples
  claim result.events == event_count
  claim result.times_leading == trials.count(place => place.is_leading)
  claim result.best_rank <= charted.0 and result.worst_rank >= charted.1

  // At most 1 resample in 40 is beyond each end of the range.
  claim trials.count(place => place.best_rank < result.best_rank) * 40 <= trials.size
  claim trials.count(place => place.worst_rank > result.worst_rank) * 40 <= trials.size

  // A narrower range would leave out more than that, or a charted rank.
  claim result.best_rank == charted.0
    or trials.count(place => place.best_rank <= result.best_rank) * 40 > trials.size
  claim result.worst_rank == charted.1
    or trials.count(place => place.worst_rank >= result.worst_rank) * 40 > trials.size

  // This is what the chart's note promises of a firm rank.
  claim if result.rank_verdict() is :dependable {
    higher = trials.count(place => place.best_rank < result.best_rank)
    lower = trials.count(place => place.worst_rank > result.best_rank)
    (higher + lower) * 100 <= trials.size * 5
  }

  tail = allowed_stray_resamples / 2
  best = nth_smallest(trials.map(place => place.best_rank), tail)
  worst = nth_smallest(trials.map(place => place.worst_rank), trials.size - 1 - tail)
  Standing {
    events: event_count,
    best_rank: min(charted.0, best),
    worst_rank: max(charted.1, worst),
    times_leading: trials.count(place => place.is_leading),
  }
}

// Returns the rank that would be at index `at` if they were sorted.
fn nth_smallest(ranks: [Size], at: Size) -> Size {
  require at < ranks.size
  claim ranks.count(rank => rank < result) <= at
  claim ranks.count(rank => rank <= result) > at
  claim ranks.count(rank => rank > result) < ranks.size - at
  claim ranks.count(rank => rank >= result) >= ranks.size - at

  ranks.sorted()[at]
}
