import ./sheet

// Each pair is a number of incidents, and their cost and causes.
fn standings_of(rows: [(Int, Str)], seed: Int = 1, rules: Rules = Rules {}) -> List<Standing> {
  lines = rows.map(((count, row)) => "R1,{row}\n".repeat(count)).join("")
  standings_in("route,cost,causes\n{lines}", [], rules, seed)
}

fn standings_in(list: Str, event_columns: [Text], rules: Rules, seed: Int) -> List<Standing> {
  missed = sheet.parse(list)
  history = incidents.read(missed)
  standings(history, events.read(missed, event_columns), ranking.rank(history, rules), rules, seed)
}

// Each row is a job, which is its event, a cost and causes.
fn standings_by_job(rows: Str, rules: Rules = Rules {}) -> List<Standing> {
  standings_in("route,cost,causes\n{rows}", ["route"], rules, 1)
}

test "a wide lead is dependable, and a close race could be luck" {
  found = standings_of([(100, "1,A"), (41, "1,B"), (39, "1,C"), (6, "1,D")], seed: each(1, 2, -3))
  expect found.map(cause => (cause.best_rank, cause.worst_rank)) == [(1, 1), (2, 3), (2, 3), (4, 4)]
  expect found[0].rank_verdict() == :dependable
  expect found[1].rank_verdict() == :could_be_luck
  expect found[0].lead_verdict() == :dependable
  expect found[2].lead_verdict() == :could_be_luck
}

test "a lead that rests on one costly incident could be luck" {
  found = standings_of([(1, "5000,Crash"), (5, "1,Crash"), (94, "10,Late")])
  expect found[0].lead_verdict() == :could_be_luck

  // The costly one is in a resample with probability 1 - 0.99^100, which is 63%.
  expect 590 <= found[0].times_leading <= 680
}

test "an odd cent doesn't settle a tie" {
  found = standings_of([(50, "0.03,A;B")], rules: Rules { cutoff: 50 })
  expect found.all(cause => cause.rank_verdict() == :could_be_luck)
  expect found.all(cause => cause.lead_verdict() == :could_be_luck)
}

test "bars that odd cents make equal aren't firm, though every resample parts them" {
  // A and B both show $1.00, but in equal shares B has half of that.
  found = standings_of([(100, "0.01,A"), (100, "0.01,B;Other")])
  expect found.map(cause => (cause.best_rank, cause.worst_rank)) == [(1, 2), (1, 2)]
  expect found.all(cause => cause.rank_verdict() == :could_be_luck)
}

test "a bar isn't firm if it ties with a cause that has no bar" {
  found = standings_of([(100, "0.01,A"), (100, "0.01,B;Other")], rules: Rules { top: 1 })
  expect found.map(cause => (cause.best_rank, cause.worst_rank)) == [(1, 2)]
}

test "counts that are rounded to the same number aren't firm" {
  // A is ahead in nearly every resample, but by 0.004 of an incident, so both bars show 5.
  crowd = List.filled_by(1499, number => "c{number}").join(";")
  rules = Rules { measure: :count, top: 2 }
  found = standings_of([(10, "1,A;B"), (6, "1,A;{crowd}")], rules: rules)
  expect found.map(cause => (cause.best_rank, cause.worst_rank)) == [(1, 2), (1, 2)]
}

test "a handful of incidents proves nothing, though it leads every resample" {
  found = standings_of([(each(1..5), "1,A")])
  expect found[0].times_leading == resamples
  expect found[0].lead_verdict() == :too_few
  expect found[0].rank_verdict() == :too_few
}

test "a cent is enough for an incident to count, even if another cause gets it" {
  found = standings_of([(4, "100,A"), (1, each("0.01,A", "0.01,B;A")), (10, "1,B")])
  expect found[0].rank_verdict() == :dependable and found[0].lead_verdict() == :dependable
}

test "four events prove nothing, however many rows they have, and five can" {
  (jobs, measure) = (each(1..=5), each(Measure.all))
  rows = List.filled_by(jobs, job => "J{job},1,A\n").join("").repeat(30)
  found = standings_by_job(rows, Rules { measure })[0]
  verdict: Verdict = if jobs == 5 { :dependable } else { :too_few }
  expect found.events == jobs
    and found.rank_verdict() == verdict
    and found.lead_verdict() == verdict
}

test "by cost, an event counts only if a row that lists the cause cost something" {
  rows = "J1,9,A\nJ2,9,A\nJ3,9,A\nJ4,0,A\nJ4,9,A\nJ5,0,A\nJ5,1,B"
  expect standings_by_job(rows)[0].events == 4
  expect standings_by_job(rows, Rules { measure: :count })[0].events == 5
}

test "a lead that rests on one large event could be luck" {
  rows = "Storm,1,A\n".repeat(500)
    + List.filled_by(100, job => "J{job},1,{if job < 5 { "A" } else { "B" }}\n").join("")
  expect standings_in("route,cost,causes\n{rows}", [], Rules {}, 1)[0].lead_verdict() == :dependable

  // The storm is in a resample with probability 1 - (100 / 101)^101, which is 63%.
  expect 590 <= standings_by_job(rows)[0].times_leading <= 680
}

test "a cause without a bar can take a leader's place, but Other can't" {
  rules = Rules { top: 1 }
  expect standings_of([(31, "1,A"), (30, "1,B")], rules: rules)[0].lead_verdict() == :could_be_luck
  expect standings_of([(31, "1,A"), (90, "1,other")], rules: rules)[0].lead_verdict() == :dependable
}

test "the seed decides the resamples" {
  rows: List<(Int, Str)> = [(30, "1,A"), (9, "1,B"), (8, "1,C")]
  expect standings_of(rows, seed: 7) == standings_of(rows, seed: 7)
  expect standings_of(rows, seed: 7) != standings_of(rows, seed: 8)
}

test "a rank is firm with 25 stray resamples on each side, and not with 26 on either" {
  (above, below) = (each(25, 26), each(25, 26))
  ranks = List.filled(below, 3) + List.filled(1000 - above - below, 2) + List.filled(above, 1)
  trials = ranks.map(rank => Place { best_rank: rank, worst_rank: rank, is_leading: rank == 2 })
  found = summarize(trials, (2, 2), 5)
  expect found.best_rank == if above == 25 { 2 } else { 1 }
  expect found.worst_rank == if below == 25 { 2 } else { 3 }

  verdict: Verdict = if above + below == 50 { :dependable } else { :could_be_luck }
  expect found.rank_verdict() == verdict and found.lead_verdict() == verdict
}

type Cause = a | b | c | d | other
type Cents = Int where 0 <= it <= 12  // Small costs make ties and odd cents common.
type Copies = Int where 1 <= it <= 8
type Job = Int where 0 <= it <= 2

// Without a job, each copy is an event of its own.
data Entry { copies: Copies, cents: Cents, first: Cause, more: List<Cause>, job: Job? }
type Entries = List<Entry> where 1 <= it.size <= 5

fn Entry.causes(self) -> List<Size> {
  Set.of(([@first] + @more).map(cause => Size(Int(cause)))).keys()
}

fn history_of(entries: Entries) -> History {
  History {
    causes: Cause.all.map(cause => "{cause.name}"),
    incidents: entries.flat_map(entry => {
      List.filled(entry.copies, incidents.Incident { cents: entry.cents, causes: entry.causes() })
    }),
  }
}

// Returns the positions of each event's incidents.
fn model_events(entries: Entries) -> List<List<Size>> {
  var rows_of = Map<Text, List<Size>>()
  for at, job in entries.flat_map(entry => List.filled(entry.copies, entry.job)) {
    rows_of.get_or_insert(if job is some(id) { "job {id}" } else { "row {at}" }, []).push(at)
  }

  rows_of.values()
}

fn events_of(entries: Entries) -> Events {
  rows = entries.map(entry => "R,{entry.job.map(id => "{id}") else ""}\n".repeat(entry.copies))
  events.read(sheet.parse("route,job\n{rows.join("")}"), ["job"])
}

// Returns each cause's total in one resample, in sixtieths, which divide among up to five causes.
fn model_totals(
  history: History,
  all_events: [List<Size>],
  rules: Rules,
  seed: Int,
  index: Int,
) -> [Int; 5] {
  var rng = random.stream(seed, index), totals = [0; 5]
  for _ in all_events {
    for at in all_events[rng.below(all_events.size)] {
      drawn = history.incidents[at]
      weight = if rules.measure is :cost { drawn.cents } else { 1 }
      for cause in drawn.causes { totals[cause] += weight * 60 / drawn.causes.size }
    }
  }

  totals
}

// `charted` has the named causes' amounts as the chart shows them.
fn model_standing(cause: Size, samples: [[Int; 5]], charted: [Int], rules: Rules) -> Standing {
  var times_best = [0; 5], times_worst = [0; 5], times_leading = 0
  for totals in samples {
    own = totals[cause]
    level_or_ahead = totals[..4].filter(total => total >= own)
    times_best[1 + level_or_ahead.count(total => total > own)] += 1
    times_worst[level_or_ahead.size] += 1

    // It leads if it would still be needed, and have a bar, after losing every tie.
    is_needed = (level_or_ahead.sum() - own) * 100 < totals[..4].sum() * rules.cutoff
    if own > 0 and is_needed and level_or_ahead.size <= rules.top { times_leading += 1 }
  }

  var best_rank = 1 + charted.count(amount => amount > charted[cause])
  var worst_rank = charted.count(amount => amount >= charted[cause])
  while times_best[..best_rank].sum() > 25 { best_rank -= 1 }
  while times_worst[worst_rank + 1..].sum() > 25 { worst_rank += 1 }
  Standing { events: 0, best_rank, worst_rank, times_leading }
}

type Top = Int where 1 <= it <= 5

test "the tally matches a plain bootstrap" (
  entries: Entries,
  measure: ranking.Measure,
  top: Top,
  cutoff: ranking.Percent,
  seed: Int,
) {
  history = history_of(entries)
  rules = Rules { measure, top, cutoff }
  all_events = model_events(entries)
  var charted = [0; 5]
  for incident in history.incidents {
    units = if measure is :cost { incident.cents } else { 60 }
    for unit in 0..units { charted[incident.causes[unit % incident.causes.size]] += 1 }
  }

  samples = List.filled_by(1000, index => model_totals(history, all_events, rules, seed, index))
  by_rank = [0, 1, 2, 3].sorted_by(cause => -charted[cause])
  expected = by_rank.first_items(top).map(cause => {
    listing = all_events.count(rows => rows.any(at => {
      history.incidents[at].causes.has(cause)
        and (measure is :count or history.incidents[at].cents > 0)
    }))

    Standing { ..model_standing(cause, samples, charted[..4], rules), events: listing }
  })

  expect standings(history, events_of(entries), ranking.rank(history, rules), rules, seed)
    == expected
}
