import ./chart
import ./picture { Picture, words_of }
import ./sheet
import ./text_report

pub fn inputs_of(list_text: [u8], schedule_text: [u8]? = none) -> Inputs {
  missed = sheet.parse(list_text)
  text = schedule_text else return Inputs { missed }
  Inputs { schedule: schedules.read(sheet.parse(text), missed, none, []), missed }
}

const list = "date,route,cost,causes\n2027-01-08,R1,\"$1,000.01\",A;B\n2027-01-09,R2,0,Other\n"
const schedule = "route,weekday,pickups\nR1,Friday,10\nR2,Saturday,1\n"

fn write_both_reports(missed_bytes: [u8], schedule_bytes: [u8], rules: Rules) {
  inputs = inputs_of(missed_bytes, schedule_bytes)
  for found in [analyze(inputs, rules, 1), analyze(inputs, rules, 1, ["route"])] {
    expect chart.draw(found).ends_with("</svg>\n")
    expect text_report.write(found).ends_with("\n")
  }
}

// Changes one byte, or cuts the text off there.
fn damaged(text: Str, position: u8, new_byte: u8?) -> List<u8> {
  var bytes = copy text.bytes
  at = Int(position) % bytes.size
  if new_byte is some(byte) { bytes[at] = byte } else { bytes.truncate(at) }
  bytes
}

test "a damaged file is charted or refused, and never crashes" (position: u8, new_byte: u8?) {
  write_both_reports(damaged(list, position, new_byte), schedule, Rules {}) catch Problem(_) {}
  write_both_reports(list, damaged(schedule, position, new_byte), Rules {}) catch Problem(_) {}
}

test "any options work" (rules: Rules) { write_both_reports(list, schedule, rules) }

test "the largest bill and schedule don't overflow" {
  write_both_reports(
    "route,cost,causes\nR1,92233720368547758.06,A\nR2,0.01,A;B",
    "route,pickups\nR1,9223372036854775806\nR2,1",
    Rules { cutoff: 100 },
  )
}

// Returns the cells of each row in the text report's table of causes.
fn printed_rows(found: Analysis) -> List<List<Text>> {
  report = text_report.write(found)
  lines = report.split_text("\n\n").list()[1].lines()
  lines[1..].map(
    line => line.split_text("  ").filter(cell => not cell.is_blank()).map(cell => copy cell.trim())
  )
}

// Returns the words that go with each bar of the picture.
fn drawn_rows(found: Analysis) -> List<List<Text>> {
  Picture(chart.draw(found)).bars.map(shapes => words_of(shapes))
}

test "each bar gets its own verdicts, in the text and in the picture" {
  rows = "R,1,A\n".repeat(100) + "R,1,B;C\n".repeat(60) + "R,1,D\n".repeat(4) + "R,10,Other"
  found = analyze(inputs_of("route,cost,causes\n{rows}"), Rules { cutoff: 64 }, 1)
  expect printed_rows(found).map(cells => cells.join("|")) == [
    "A|$100.00|57%|1, firm|dependable|100%",
    "B|$30.00|74%|2, could be 2 to 3|could be luck|0%",
    "C|$30.00|91%|3, could be 2 to 3",
    "D|$4.00|94%|4, too few to tell",
    "Other|$10.00|100%",
  ]
  expect drawn_rows(found).map(cells => cells.join("|")) == [
    "A|$100.00|firm|dependable|100%",
    "B|$30.00|could be 2 to 3|could be luck|0%",
    "C|$30.00|could be 2 to 3",
    "D|$4.00|too few to tell",
    "Other|$10.00",
  ]
}

test "each named bar gives its events after its amount, in the text and in the picture" {
  rows = ",R,1,A\n".repeat(1200) + "J1,R,1,B\n".repeat(9) + "J2,R,0,B\nJ1,R,5,Other"
  found = analyze(inputs_of("job,route,cost,causes\n{rows}"), Rules {}, 1, ["job"])
  expect printed_rows(found).map(cells => cells.join("|")) == [
    "A|$1,200.00|1,200|98%|1, firm|dependable|100%",
    "B|$9.00|1|99%|2, too few to tell",
    "Other|$5.00|100%",
  ]
  expect drawn_rows(found).map(cells => cells.join("|"))
    == ["A|$1,200.00|1,200|firm|dependable|100%", "B|$9.00|1|too few to tell", "Other|$5.00"]

  note = "The missed pickups came in 1,202 events. Whole events were resampled 1,000 times"
  expect text_report.write(found).contains(note)
  expect Picture(chart.draw(found)).words().any(line => line.starts_with(note))
}

test "only leaders that are mostly one event get a line, in order, and only with --event" {
  rows = "J1,R,1,Dog\nJ2,R,5,Late\u{1b}\n" + ",R,3,Snow\n".repeat(3) + "J1,R,10,Arm\n".repeat(2)
  inputs = inputs_of("job,route,cost,causes\n{rows}")
  found = analyze(inputs, Rules { cutoff: 90 }, 1, ["job"])
  first = "Arm: $20.00 of $20.00 is one event, starting on line 2."
  second = "Late\u{fffd}: $5.00 of $5.00 is one event, starting on line 3."
  expect text_report.write(found).contains("of the resamples.\n{first}\n{second}\n\n")

  paragraphs = Picture(chart.draw(found)).words()
  at = paragraphs.find(first) else panic("the first line isn't drawn")
  expect paragraphs[at - 1].ends_with("of the resamples.") and paragraphs[at + 1] == second
  expect paragraphs[at + 2].starts_with("There are no breakdowns")
  expect analyze(inputs, Rules { cutoff: 90 }, 1).large_events.is_empty()
}

const sample: [u8] = embed "../examples/missed.csv"

test "the sample has four leaders" {
  expect analyze(inputs_of(sample), Rules {}, 1).ranking.leader_count == 4
}

test "a cause can be a dependable leader though its rank could be luck" {
  found = analyze(inputs_of("route,cost,causes\n" + "R,1,A;B\n".repeat(10)), Rules {}, 1)
  expect printed_rows(found)[0].join("|") == "A|$5.00|50%|1, could be 1 to 2|dependable|100%"
  expect drawn_rows(found)[0].join("|") == "A|$5.00|could be 1 to 2|dependable|100%"
}

type Cause = a | b | c | other
type Cents = Int where 1 <= it <= 3  // With these, odd cents often make or break a tie.
type Entries = List<(Cents, Cause, Cause)> where 1 <= it.size <= 4

test "what's shown adds up to the bill, is in order and calls no tie firm" (
  entries: Entries,
  seed: Int,
) {
  lines =
    entries.map(((cents, first, second)) => "R,0.0{cents},{first.name};{second.name}\n".repeat(40))
  found = analyze(inputs_of("route,cost,causes\n{lines.join("")}"), Rules {}, seed)
  for rows in [printed_rows(found), drawn_rows(found)] {
    amounts =
      rows.map(cells => cells[1][1..].replace(".", "").to_int() else panic("it isn't a cost"))
    expect amounts.sum() == 40 * entries.sum(entry => entry.0)

    named_count = rows.count(cells => cells[0] != "Other")
    expect rows[..named_count].all(cells => cells[0] != "Other")
    expect amounts[..named_count].reversed().is_sorted()
    for at in 0..named_count {
      is_tied = amounts[..named_count].count(amount => amount == amounts[at]) > 1
      expect not (is_tied and rows[at].any(cell => cell.contains("firm")))
    }
  }
}

test "a smaller chart shows each group's counts, with its leftover last" {
  var pickups = "route,pickups\nBad,1000\nWorse,1000\nBig,87000\nf1,1000\nf2,1000\nf3,1000\n"
  var rows = "Bad,1,A\n".repeat(20) + "Worse,1,B;A\n".repeat(30) + "Big,1,A\n".repeat(45)
  for number in 1..=5 {
    pickups.add("t{number},{number}\n")
    rows.add("t{number},1,A\n")
  }

  found = analyze(inputs_of("route,cost,causes\n{rows}", pickups), Rules {}, 1)
  expect drawn_rows(found)[2..].map(cells => cells.join("|")) == [
    "t1|1,000|(1 of 1)",
    "t2|500|(1 of 2)",
    "t3|333|(1 of 3)",
    "t4|250|(1 of 4)",
    "Worse|30.0|(30 of 1,000)",
    "Bad|20.0|(20 of 1,000)",
    "5 others|0.511|(46 of 90,005)",
  ]

  expected = """
    A. By route: 2 stand out, but 5 with fewer pickups have a rate at least as high
      t1           1,000         1 of 1
      t2             500         1 of 2
      t3             333         1 of 3
      t4             250         1 of 4
      Worse         30.0    30 of 1,000  stands out
      Bad           20.0    20 of 1,000  stands out
      5 others     0.511   46 of 90,005
      Whole fleet   1.09  100 of 92,015

    """
  expect text_report.write(found).ends_with(expected)
}

test "each row of a smaller chart is drawn with its events, and so is the fleet" {
  routes = List.filled_by(8, number => "R{number},{number + 1}00\n").join("")
  storm = List.filled_by(8, number => "Storm,R{number},1,A\n").join("")
  inputs = inputs_of(
    "job,route,cost,causes\n{storm},R0,0,A\n,R0,1,A\n,R7,1,A\n,R1,0,B",
    "route,pickups\n{routes}",
  )
  found = analyze(inputs, Rules { top: 1 }, 1, ["job"])
  expect drawn_rows(found)[2..].map(cells => cells.join("|")) == [
    "R0|30.0|(3 of 100)|3 events",
    "R1|5.00|(1 of 200)|1 event",
    "R2|3.33|(1 of 300)|1 event",
    "R3|2.50|(1 of 400)|1 event",
    "R7|2.50|(2 of 800)|2 events",
    "R4|2.00|(1 of 500)|1 event",
    "2 others|1.54|(2 of 1,300)|1 event",
  ]
  expect words_of(Picture(chart.draw(found)).all_after("fleet 3.06", "text")) == ["4 events"]
}

test "in a smaller chart, free incidents count toward the five misses" {
  inputs = inputs_of(
    "route,cost,causes\nR1,100,A\n" + "R1,0,A\n".repeat(4),
    "route,pickups\nR1,10\nR2,9000",
  )
  expect text_report.write(analyze(inputs, Rules {}, 1)).contains("R1 stands out")
}

test "each leader gets its own breakdown, whatever order the causes came in" {
  rows = "R1,0,Dog\n" + "R1,1,Snow\n".repeat(20) + "R2,1,Late\n".repeat(30)
  inputs = inputs_of("route,cost,causes\n{rows}", "route,pickups\nR1,500\nR2,500")
  found = analyze(inputs, Rules {}, 1)
  expect found.breakdowns.map(((cause, by_route)) => "{cause}: {by_route.bars[0].label}")
    == ["Late: R2", "Snow: R1"]
}

type Small = Int where 0 <= it <= 3
type Copies = Int where 1 <= it <= 20

data Run {
  job: Small,
  route: Small,
  truck: Small,
  cents: Small,
  causes: (Cause, Cause),
  copies: Copies,
}

type Runs = List<Run> where 1 <= it.size <= 6

// The list has at most four jobs, and a number of its own for each row. R0 is much the smallest
// route, so it often stands out.
fn analyze_runs(
  runs: Runs,
  measure: ranking.Measure,
  seed: Int,
  event_columns: [Text],
) -> Analysis {
  var rows = "number,blank,job,route,truck,cost,causes\n0,,J0,R1,T1,1,a\n"
  for at, run in runs {
    causes = "{run.causes.0.name};{run.causes.1.name}"
    for number in 0..run.copies {
      rows.add("{at}.{number},,J{run.job},R{run.route},T{run.truck},0.0{run.cents},{causes}\n")
    }
  }

  pickups = "route,truck,pickups\nR0,T1,200\nR1,T2,900\nR2,T3,4000\nR3,T0,500"
  analyze(inputs_of(rows, pickups), Rules { measure }, seed, event_columns)
}

test "four events never make a cause firm or dependable, or a group stand out" (
  runs: Runs,
  measure: ranking.Measure,
  seed: Int,
) {
  found = analyze_runs(runs, measure, seed, ["job"])
  for row in printed_rows(found) + drawn_rows(found) {
    expect not row.any(cell => cell.contains("firm") or cell.contains("dependable"))
  }

  expect found.breakdowns.all(((_, by_field)) => by_field.standout_count == 0)
}

test "events change no amount, place, leader or rate" (runs: Runs, measure: ranking.Measure) {
  without = analyze_runs(runs, measure, 1, [])
  found = analyze_runs(runs, measure, 1, [each("job", "truck")])
  expect found.ranking == without.ranking and found.field_names == without.field_names
  for at, (_, by_field) in found.breakdowns {
    before = without.breakdowns[at].1
    expect by_field.fleet == before.fleet
    if by_field.field != before.field { continue }
    expect by_field.bars.size == before.bars.size
    for bar in by_field.bars {
      expect before.bars.first_where(other => other.label == bar.label)?.rate == bar.rate
    }
  }
}

test "if every row is its own event, the verdicts, marks and fields are as without" (
  runs: Runs,
  measure: ranking.Measure,
  seed: Int,
) {
  without = analyze_runs(runs, measure, seed, [])
  found = analyze_runs(runs, measure, seed, ["job", each("number", "blank")])
  expect found.standings == without.standings and found.breakdowns == without.breakdowns
}
