import ./sheet

// Each pair is a number of incidents, and their cost and causes.
fn standings_of(rows: [(Int, Str)], seed: Int = 1, rules: Rules = Rules {}) -> List<Standing> {
  lines = rows.map(((count, row)) => "R1,{row}\n".repeat(count)).join("")
  history = incidents.read(sheet.parse("route,cost,causes\n{lines}"))
  standings(history, ranking.rank(history, rules), rules, seed)
}

test "a wide lead is dependable, and a close race could be luck" {
  found = standings_of([(100, "1,A"), (41, "1,B"), (39, "1,C"), (6, "1,D")], seed: each(1, 2, -3))
  expect found.map(cause => (cause.best_rank, cause.worst_rank)) == [(1, 1), (2, 3), (2, 3), (4, 4)]
  expect found[0].rank_verdict() == :dependable
  expect found[1].rank_verdict() == :could_be_luck
  expect found[0].lead_verdict() == :dependable
  expect found[2].lead_verdict() == :could_be_luck
}

test "a lead that rests on one costly incident could be luck" {
  found = standings_of([(1, "5000,Crash"), (5, "1,Crash"), (94, "10,Late")])
  expect found[0].lead_verdict() == :could_be_luck

  // The costly one is in a resample with probability 1 - 0.99^100, which is 63%.
  expect 590 <= found[0].times_leading <= 680
}

test "an odd cent doesn't settle a tie" {
  found = standings_of([(50, "0.03,A;B")], rules: Rules { cutoff: 50 })
  expect found.all(cause => cause.rank_verdict() == :could_be_luck)
  expect found.all(cause => cause.lead_verdict() == :could_be_luck)
}

test "bars that odd cents make equal aren't firm, though every resample parts them" {
  // A and B both show $1.00, but in equal shares B has half of that.
  found = standings_of([(100, "0.01,A"), (100, "0.01,B;Other")])
  expect found.map(cause => (cause.best_rank, cause.worst_rank)) == [(1, 2), (1, 2)]
  expect found.all(cause => cause.rank_verdict() == :could_be_luck)
}

test "a bar isn't firm if it ties with a cause that has no bar" {
  found = standings_of([(100, "0.01,A"), (100, "0.01,B;Other")], rules: Rules { top: 1 })
  expect found.map(cause => (cause.best_rank, cause.worst_rank)) == [(1, 2)]
}

test "counts that are rounded to the same number aren't firm" {
  // A is ahead in nearly every resample, but by 0.004 of an incident, so both bars show 5.
  crowd = List.filled_by(1499, number => "c{number}").join(";")
  rules = Rules { measure: :count, top: 2 }
  found = standings_of([(10, "1,A;B"), (6, "1,A;{crowd}")], rules: rules)
  expect found.map(cause => (cause.best_rank, cause.worst_rank)) == [(1, 2), (1, 2)]
}

test "a handful of incidents proves nothing, though it leads every resample" {
  found = standings_of([(each(1..5), "1,A")])
  expect found[0].times_leading == resamples
  expect found[0].lead_verdict() == :too_few
  expect found[0].rank_verdict() == :too_few
}

test "a cause without a bar can take a leader's place, but Other can't" {
  rules = Rules { top: 1 }
  expect standings_of([(31, "1,A"), (30, "1,B")], rules: rules)[0].lead_verdict() == :could_be_luck
  expect standings_of([(31, "1,A"), (90, "1,other")], rules: rules)[0].lead_verdict() == :dependable
}

test "the seed decides the resamples" {
  rows: List<(Int, Str)> = [(30, "1,A"), (9, "1,B"), (8, "1,C")]
  expect standings_of(rows, seed: 7) == standings_of(rows, seed: 7)
  expect standings_of(rows, seed: 7) != standings_of(rows, seed: 8)
}
