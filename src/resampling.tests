import ./sheet

// Each pair is a number of incidents, and their cost and causes.
fn standings_of(rows: [(Int, Str)], seed: Int = 1, rules: Rules = Rules {}) -> List<Standing> {
  lines = rows.map(((count, row)) => "R1,{row}\n".repeat(count)).join("")
  history = incidents.read(sheet.parse("route,cost,causes\n{lines}"))
  standings(history, ranking.rank(history, rules), rules, seed)
}

test "a wide lead is dependable, and a close race could be luck" {
  found = standings_of([(100, "1,A"), (41, "1,B"), (39, "1,C"), (6, "1,D")], seed: each(1, 2, -3))
  expect found.map(cause => (cause.best_rank, cause.worst_rank)) == [(1, 1), (2, 3), (2, 3), (4, 4)]
  expect found[0].rank_verdict() == :dependable
  expect found[1].rank_verdict() == :could_be_luck
  expect found[0].lead_verdict() == :dependable
  expect found[2].lead_verdict() == :could_be_luck
}

test "a lead that rests on one costly incident could be luck" {
  found = standings_of([(1, "5000,Crash"), (5, "1,Crash"), (94, "10,Late")])
  expect found[0].lead_verdict() == :could_be_luck

  // The costly one is in a resample with probability 1 - 0.99^100, which is 63%.
  expect 590 <= found[0].times_leading <= 680
}

test "an odd cent doesn't settle a tie" {
  found = standings_of([(50, "0.03,A;B")], rules: Rules { cutoff: 50 })
  expect found.all(cause => cause.rank_verdict() == :could_be_luck)
  expect found.all(cause => cause.lead_verdict() == :could_be_luck)
}

test "bars that odd cents make equal aren't firm, though every resample parts them" {
  // A and B both show $1.00, but in equal shares B has half of that.
  found = standings_of([(100, "0.01,A"), (100, "0.01,B;Other")])
  expect found.map(cause => (cause.best_rank, cause.worst_rank)) == [(1, 2), (1, 2)]
  expect found.all(cause => cause.rank_verdict() == :could_be_luck)
}

test "a bar isn't firm if it ties with a cause that has no bar" {
  found = standings_of([(100, "0.01,A"), (100, "0.01,B;Other")], rules: Rules { top: 1 })
  expect found.map(cause => (cause.best_rank, cause.worst_rank)) == [(1, 2)]
}

test "counts that are rounded to the same number aren't firm" {
  // A is ahead in nearly every resample, but by 0.004 of an incident, so both bars show 5.
  crowd = List.filled_by(1499, number => "c{number}").join(";")
  rules = Rules { measure: :count, top: 2 }
  found = standings_of([(10, "1,A;B"), (6, "1,A;{crowd}")], rules: rules)
  expect found.map(cause => (cause.best_rank, cause.worst_rank)) == [(1, 2), (1, 2)]
}

test "a handful of incidents proves nothing, though it leads every resample" {
  found = standings_of([(each(1..5), "1,A")])
  expect found[0].times_leading == resamples
  expect found[0].lead_verdict() == :too_few
  expect found[0].rank_verdict() == :too_few
}

test "a cent is enough for an incident to count, even if another cause gets it" {
  found = standings_of([(4, "100,A"), (1, each("0.01,A", "0.01,B;A")), (10, "1,B")])
  expect found[0].rank_verdict() == :dependable and found[0].lead_verdict() == :dependable
}

test "a cause without a bar can take a leader's place, but Other can't" {
  rules = Rules { top: 1 }
  expect standings_of([(31, "1,A"), (30, "1,B")], rules: rules)[0].lead_verdict() == :could_be_luck
  expect standings_of([(31, "1,A"), (90, "1,other")], rules: rules)[0].lead_verdict() == :dependable
}

test "the seed decides the resamples" {
  rows: List<(Int, Str)> = [(30, "1,A"), (9, "1,B"), (8, "1,C")]
  expect standings_of(rows, seed: 7) == standings_of(rows, seed: 7)
  expect standings_of(rows, seed: 7) != standings_of(rows, seed: 8)
}

test "a rank is firm with 25 stray resamples on each side, and not with 26 on either" {
  (above, below) = (each(25, 26), each(25, 26))
  ranks = List.filled(below, 3) + List.filled(1000 - above - below, 2) + List.filled(above, 1)
  trials = ranks.map(rank => Place { best_rank: rank, worst_rank: rank, is_leading: rank == 2 })
  found = summarize(trials, (2, 2), 5)
  expect found.best_rank == if above == 25 { 2 } else { 1 }
  expect found.worst_rank == if below == 25 { 2 } else { 3 }

  verdict: Verdict = if above + below == 50 { :dependable } else { :could_be_luck }
  expect found.rank_verdict() == verdict and found.lead_verdict() == verdict
}

type Cause = a | b | c | d | other
type Cents = Int where 0 <= it <= 12  // Small costs make ties and odd cents common.
type Copies = Int where 1 <= it <= 8
data Entry { copies: Copies, cents: Cents, first: Cause, more: List<Cause> }
type Entries = List<Entry> where 1 <= it.size <= 5

fn Entry.causes(self) -> List<Size> {
  Set.of(([@first] + @more).map(cause => Size(Int(cause)))).keys()
}

fn history_of(entries: Entries) -> History {
  History {
    causes: Cause.all.map(cause => "{cause.name}"),
    incidents: entries.flat_map(entry => {
      List.filled(entry.copies, incidents.Incident { cents: entry.cents, causes: entry.causes() })
    }),
  }
}

// Returns each cause's total in one resample, in sixtieths, which divide among up to five causes.
fn model_totals(history: History, rules: Rules, seed: Int, index: Int) -> [Int; 5] {
  var rng = random.stream(seed, index), totals = [0; 5]
  for _ in history.incidents {
    drawn = history.incidents[rng.below(history.incidents.size)]
    weight = if rules.measure is :cost { drawn.cents } else { 1 }
    for cause in drawn.causes { totals[cause] += weight * 60 / drawn.causes.size }
  }

  totals
}

// `charted` has the named causes' amounts as the chart shows them.
fn model_standing(cause: Size, samples: [[Int; 5]], charted: [Int], rules: Rules) -> Standing {
  var times_best = [0; 5], times_worst = [0; 5], times_leading = 0
  for totals in samples {
    own = totals[cause]
    level_or_ahead = totals[..4].filter(total => total >= own)
    times_best[1 + level_or_ahead.count(total => total > own)] += 1
    times_worst[level_or_ahead.size] += 1

    // It leads if it would still be needed, and have a bar, after losing every tie.
    is_needed = (level_or_ahead.sum() - own) * 100 < totals[..4].sum() * rules.cutoff
    if own > 0 and is_needed and level_or_ahead.size <= rules.top { times_leading += 1 }
  }

  var best_rank = 1 + charted.count(amount => amount > charted[cause])
  var worst_rank = charted.count(amount => amount >= charted[cause])
  while times_best[..best_rank].sum() > 25 { best_rank -= 1 }
  while times_worst[worst_rank + 1..].sum() > 25 { worst_rank += 1 }
  Standing { incidents: 0, best_rank, worst_rank, times_leading }
}

type Top = Int where 1 <= it <= 5

test "the tally matches a plain bootstrap" (
  entries: Entries,
  measure: ranking.Measure,
  top: Top,
  cutoff: ranking.Percent,
  seed: Int,
) {
  history = history_of(entries)
  rules = Rules { measure, top, cutoff }
  var charted = [0; 5], listed = [0; 5]
  for incident in history.incidents {
    if measure is :count or incident.cents > 0 {
      for cause in incident.causes { listed[cause] += 1 }
    }

    units = if measure is :cost { incident.cents } else { 60 }
    for unit in 0..units { charted[incident.causes[unit % incident.causes.size]] += 1 }
  }

  samples = List.filled_by(1000, index => model_totals(history, rules, seed, index))
  by_rank = [0, 1, 2, 3].sorted_by(cause => -charted[cause])
  expected = by_rank.first_items(top).map(cause => {
    Standing { ..model_standing(cause, samples, charted[..4], rules), incidents: listed[cause] }
  })

  expect standings(history, ranking.rank(history, rules), rules, seed) == expected
}
