import ./sheet

fn rank_rows(rows: [Str], rules: Rules = Rules {}) -> Ranking {
  text = "route,cost,causes\n" + rows.map(row => "R1,{row}").join("\n")
  rank(incidents.read(sheet.parse(text)), rules)
}

fn heights(ranking: Ranking) -> Text {
  ranking.bars.map(bar => "{bar.label} {bar.amount}").join(", ")
}

test "the odd cents go to the causes that are listed first" {
  expect heights(rank_rows(["1.00,C;B;A", "0.01,B;A"])) == "B 34, C 34, A 33"
}

test "by count, each incident weighs the same" {
  ranking = rank_rows(["900,A;B", "1,B"], Rules { measure: :count })
  expect heights(ranking) == "B 1081080, A 360360"
}

test "the leftover group is last and never leads, however tall it is" {
  ranking = rank_rows(["90,OTHER", "5,A", "3,B", "2,C"], Rules { top: 2 })
  expect heights(ranking) == "A 500, B 300, Other 9200"
  expect ranking.leader_count == 2
  expect rank_rows(["1,other"]).leader_count == 0
}

test "the leaders stop at the bar that reaches the cutoff" {
  expect rank_rows(["50,A", "30,B", "20,C"]).leader_count == 2
  expect rank_rows(["50,A", "29.99,B", "20.01,C"]).leader_count == 3
  expect rank_rows(["10,A", "0,B", "90,Other"]).leader_count == 1
}

type Cause = a | b | c | d | other

type Dollar = Int where 0 <= it <= 9  // Small amounts often tie, or land on the cutoff.

test "no smaller choice of causes reaches the cutoff" (
  costs: [Dollar; 5],
  other: Dollar,
  cutoff: Percent,
) {
  rows = List.filled_by(5, at => "{costs[at]},c{at}") + ["{other},Other"]
  ranking = rank_rows(rows.map(row => row[..]), Rules { cutoff })

  // Each bit of `choice` says whether one cause is in it.
  var fewest = costs.count(cost => cost > 0)
  for choice in 0..32 {
    chosen = [0, 1, 2, 3, 4].filter(at => ((choice >> at) & 1) == 1)
    if chosen.sum(at => costs[at]) * 100 >= costs.sum() * cutoff {
      fewest = min(fewest, chosen.size)
    }
  }

  expect ranking.leaders().size == fewest
}

test "rows logged only as Other never change which causes lead" (
  rows: List<(Dollar, Cause, List<Cause>)>,
  others: List<(u16, u8)>,
  rules: Rules,
) {
  var lines: List<Text> = ["1,a"]
  for (cost, first, more) in rows {
    lines.push("{cost},{([first] + more).map(cause => cause.name).join(";")}")
  }

  without = rank_rows(lines.map(line => line[..]), rules)
  for (cost, place) in others { lines.insert(Int(place) % (lines.size + 1), "{cost},OTHER") }
  with_others = rank_rows(lines.map(line => line[..]), rules)
  expect with_others.leaders().map(bar => copy bar.label)
    == without.leaders().map(bar => copy bar.label)
}

test "matches a simple model" (rows: List<(u16, Cause, List<Cause>)>, top: u8) {
  var lines: List<Text> = ["0,other"], owed = Map<Text, Int>()
  owed["other"] = 0
  for (cents, first, more) in rows {
    listed = ([first] + more).map(cause => "{cause.name}")
    lines.push("{incidents.Dollars.units(cents)},{listed.join(";")}")

    // Deal the cents out like cards.
    causes = Set.of(listed).keys()
    for cause in causes { _ = owed.get_or_insert(cause, 0) }
    for cent in 0..cents { owed.get_or_insert(causes[cent % causes.size], 0) += 1 }
  }

  var expected = List<Text>()
  for _ in 0..1 + top % 4 {
    tallest = owed.entry_list()
        .filter(entry => entry.key != "other")
        .min_by(entry => (-entry.value, entry.key[..]))
      else break
    expected.push("{tallest.key} {tallest.value}")
    _ = owed.swap_remove(tallest.key)
  }

  expected.push("Other {owed.values().sum()}")
  expect heights(rank_rows(lines.map(line => line[..]), Rules { top: 1 + top % 4 }))
    == expected.join(", ")
}
