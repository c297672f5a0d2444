// Charting one period, with --from and --to.
import server/scenarios { run_command }
import ../main { Choice, Day, dates, refusal, report_on, september, with_tool, year }
import ../picture { Picture }

test "--from and --to choose the rows, together or alone" with scenarios {
  (options, bill) = each(
    (september, "3 missed pickups cost $110.00."),
    ("--from 2026-09-01", "4 missed pickups cost $1,010.00."),
    ("--to 2026-09-30", "5 missed pickups cost $230.00."),
    ("--from 2026-09-15 --to 2026-09-15", "1 missed pickup cost $9.99."),
  )
  with_tool(() => {
    expect run_command("- --text {options}", input: year).stdout.lines()[1].starts_with(bill)
  })
}

test "a period that isn't one is a bad option" with scenarios {
  (options, complaint) = each(
    ("--from 2026-09-30 --to 2026-09-01", "--from is later than --to"),
    ("--to 2026-09-31", "--to"),
    ("--from 2026-02-29", "--from"),
    ("--from 2026-9-1", "--from"),
    ("--to 2026-09", "--to"),
    ("--to=", "--to"),
  )
  with_tool(() => {
    ran = run_command("- --text {options}", input: year)
    expect ran.exit_code == 2 and ran.stdout == "" and ran.stderr.lines()[0].contains(complaint)
  })
}

test "a list with no dates, or with nothing in the period, is refused" with scenarios {
  with_tool(() => {
    expect run_command("missed.csv --text --from 2026-09-01")
      == refusal(1, "missed.csv: there is no \"date\" column")
    expect run_command("- --text --from 2026-09-02 --to 2026-09-14", input: year)
      == refusal(1, "-: there are no missed pickups in the period")
  })
}

test "a month's chart has the month's bill, and says what it left out" with scenarios {
  expected = """
    2 of 3 causes account for 90% of the cost of missed pickups
    3 missed pickups cost $110.00. One with several causes is shared equally among them.
    From 2026-09-01 to 2026-09-30 (3 left out).

    Cause      Cost  Running  Rank                Leader           Led in
    Blocked  $80.01      72%  1, too few to tell  too few to tell
    Late     $20.00      90%  2, too few to tell  too few to tell
    Dog       $9.99     100%  3, too few to tell

    The incidents were resampled 1,000 times (seed 1). A firm rank or a dependable leader held in at least 95% of the resamples.

    There are no breakdowns, since a rate per pickup needs the schedule. Name it with --pickups.

    """
  with_tool(() => { expect report_on(year, options: september) == expected })
}

test "each form of the period's line is in the text and in the picture" with scenarios {
  (options, line) = each(
    (september, "From 2026-09-01 to 2026-09-30 (1,203 left out)."),
    ("--from 2026-09-01", "From 2026-09-01 (2 left out)."),
    ("--to 2026-12-31", "Up to 2026-12-31 (0 left out)."),
  )
  list = year + "2026-12-31,North,1,Snow\n".repeat(1200)
  with_tool(() => {
    expect run_command("- --text {options}", input: list).stdout.lines()[2] == line
    picture = Picture(run_command("- {options}", input: list).stdout)
    expect picture.words().count(words => words == line) == 1
  })
}

test "a schedule that has dates is cut to the same period" with scenarios {
  list = "date,route,cost,causes\n"
    + "2026-09-07,North,30.00,Late\n".repeat(3)
    + "2026-09-14,North,30.00,Late\n".repeat(3)
    + "2026-09-14,South,30.00,Late\n"
  schedule = """
    date,route,pickups
    2026-09-07,North,300
    2026-09-07,South,2000
    2026-10-05,North,9000
    2026-09-14,North,300
    2026-09-14,South,2000
    2026-10-05,Airport,700
    """
  expected = """
    1 of 1 cause accounts for 100% of the cost of missed pickups
    7 missed pickups cost $210.00. One with several causes is shared equally among them.
    Up to 2026-09-30 (0 left out).

    Cause     Cost  Running  Rank     Leader      Led in
    Late   $210.00     100%  1, firm  dependable    100%

    The incidents were resampled 1,000 times (seed 1). A firm rank or a dependable leader held in at least 95% of the resamples.

    Each leader is shown by the field that concentrates it most, out of: route. Rates are misses per 1,000 pickups.

    Late. By route: North stands out
      North         10.0    6 of 600  stands out
      South        0.250  1 of 4,000
      Whole fleet   1.52  7 of 4,600

    """
  with_tool(() => {
    expect report_on(list, schedule, "--field route --to 2026-09-30") == expected
  })
}

test "an event that crosses an end keeps its rows inside, with their own lines" with scenarios {
  list = """
    job,date,route,cost,causes
    J1,2026-08-31,North,100.00,Lift arm
    J1,2026-08-31,North,100.00,Lift arm
    J2,2026-09-01,South,10.00,Dog
    J1,2026-09-01,North,100.00,Lift arm
    J4,2026-09-02,South,500.00,Dog
    J1,2026-09-01,North,100.00,Lift arm
    J3,2026-09-01,South,30.00,Lift arm
    """
  expected = """
    1 of 2 causes accounts for 95% of the cost of missed pickups
    4 missed pickups cost $240.00. One with several causes is shared equally among them.
    From 2026-09-01 to 2026-09-01 (3 left out).

    Cause        Cost  Events  Running  Rank                Leader           Led in
    Lift arm  $230.00       2      95%  1, too few to tell  too few to tell
    Dog        $10.00       1     100%  2, too few to tell

    The missed pickups came in 3 events. Whole events were resampled 1,000 times (seed 1). A firm rank or a dependable leader held in at least 95% of the resamples.
    Lift arm: $200.00 of $230.00 is one event, starting on line 5.

    There are no breakdowns, since a rate per pickup needs the schedule. Name it with --pickups.

    """
  with_tool(() => {
    expect report_on(list, options: "--event job --from 2026-09-01 --to 2026-09-01") == expected
  })
}

type Copies = Int where 1 <= it <= 9

data Misses { day: Day, route: Choice, cause: Choice, cents: u8, copies: Copies }
type Log = List<Misses> where 1 <= it.size <= 8

// Deletes the rows outside the period. Each leaves a blank line, so the rest keep their numbers.
fn cut_by_hand(rows: [Text], from: Str, to: Str) -> List<Text> {
  rows.map(row => if from <= row[..10] and row[..10] <= to { copy row } else { "" })
}

test "a period's chart is that of files cut by hand, and accounts for every row" (
  log: Log,
  ends: (Day, Day),
  open_end: Choice,
  by_event: Bool,
  seed: Int,
) with scenarios {
  rows = log.flat_map(misses => {
    row = "{dates[misses.day]},R{misses.route},{Int(misses.cents) + 1},C{misses.cause};C0"
    List.filled(misses.copies, row)
  })

  // R0 is much the smallest route, so it often stands out.
  shifts = dates.flat_map(day => List.filled_by(3, route => "{day},R{route},{80 + route * 900}"))
  (first, last) = (dates[min(ends.0, ends.1)], dates[max(ends.0, ends.1)])
  (period, from, to) = match open_end {
    0 => ("--from {first} --to {last}", first[..], last[..])
    1 => ("--from {first}", first[..], "9999")
    else => ("--to {last}", "0000", last[..])
  }

  kept = cut_by_hand(rows, from, to)
  options = "--seed {seed}{if by_event { " --event date --event route" } else { "" }}"
  with_tool(() => {
    list = "date,route,cost,causes\n{rows.join("\n")}"
    if kept.all(row => row.is_empty()) {
      expect run_command("- {period}", input: list)
        == refusal(1, "-: there are no missed pickups in the period")
      return
    }

    report = report_on(list, "date,route,pickups\n{shifts.join("\n")}", "{options} {period}")
    by_hand = report_on(
      "date,route,cost,causes\n{kept.join("\n")}",
      "date,route,pickups\n{cut_by_hand(shifts, from, to).join("\n")}",
      options,
    )
    lines = report.lines()
    expect lines[..2] + lines[3..] == by_hand.lines()

    charted = lines[1].cut(' ').0.to_int() else panic("the line doesn't begin with a count")
    expect lines[2].ends_with(" ({rows.size - charted} left out).")
  })
}
