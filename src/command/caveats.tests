// What's said of a schedule that may not cover the same days as the list.
import time { Date }
import server/scenarios { run_command }
import ../main { Day, dates, report_on, with_tool, year }
import ../picture { Picture }

test "a schedule with no dates is used whole, and needn't have a route that has closed"
    with scenarios {
  list = "date,route,cost,causes\n2026-06-12,Harbor,25.00,Snow\n"
    + [1, 2, 3, 8, 9, 10, 15, 16]
      .map(day => "2026-09-{day.zero_pad(2)},North,25.00,Blocked\n")
      .join("")
    + "2026-09-17,South,25.00,Blocked\n"
  expected = """
    1 of 1 cause accounts for 100% of missed pickups
    9 missed pickups. One with several causes is shared equally among them.
    From 2026-09-01 (1 left out).

    Cause    Missed  Running  Rank     Leader      Led in
    Blocked       9     100%  1, firm  dependable    100%

    The incidents were resampled 1,000 times (seed 1). A firm rank or a dependable leader held in at least 95% of the resamples.

    Each leader is shown by the field that concentrates it most, out of: route. Rates are misses per 1,000 pickups. The schedule has no dates, so it's taken to cover just this period.

    Blocked. By route: North stands out
      North         8.00  8 of 1,000  stands out
      South        0.250  1 of 4,000
      Whole fleet   1.80  9 of 5,000

    """
  with_tool(() => {
    schedule = "route,pickups\nNorth,1000\nSouth,4000\n"
    expect report_on(list, schedule, "--by count --from 2026-09-01") == expected
    expect run_command("- -p p.csv --from 2026-09-01", input: list).stdout
      .contains("pickups. The schedule has no dates, so it")
  })
}

test "the note on a schedule with no dates needs a period, and rates to follow" with scenarios {
  with_tool(() => {
    whole = report_on(year, "route,pickups\nNorth,9\nSouth,9", "--by count")
    expect whole.contains("per 1,000 pickups.\n") and not whole.contains("left out")
    expect report_on(year, "route,pickups\nNorth,9", "--from 2026-09-02")
      .ends_with("no field has two groups to compare.\n")
  })
}

fn warning(percent: Int, first: Str, last: Str) -> Text {
  " {percent}% of the scheduled pickups fall outside {first} to {last}, the first and last days "
    + "with a miss. If the list doesn't cover them, the rates are too low: use --from and --to."
}

test "a year's schedule beside a week's list gets a warning, in the text and the picture"
    with scenarios {
  var list = "date,route,cost,causes\n", schedule = "date,route,pickups\n"
  new_year = Date { year: 2027, month: 1, day: 1 }
  for at, day in new_year.through(Date { ..new_year, month: 12, day: 31 }) {
    for route in 0..4 {
      schedule.add("{day},R{route},1000\n")
      if at < 7 { list.add("{day},R{route},30,Late\n".repeat(5)) }
    }
  }

  note = "per 1,000 pickups.{warning(98, "2027-01-01", "2027-01-07")}"
  options = each("--from 2027-01-01", "")
  with_tool(() => {
    report = report_on(list, schedule, options)
    expect report.contains("{note}\n\nLate. By date: 7 stand out\n") and report.contains(" 0.0959 ")
    picture = Picture(run_command("- -p p.csv {options}", input: list).stdout)
    expect picture.words().join(" ").contains(note)
    expect report_on(list, schedule, "--to 2027-01-07").contains("per 1,000 pickups.\n")
  })
}

test "the warning counts kept pickups on both sides of the charted misses" with scenarios {
  list = """
    date,route,cost,causes
    2027-01-11,North,20.00,Late
    2026-12-28,North,50.00,Snow
    2027-01-04,South,20.00,Late
    2027-01-04,North,20.00,Late
    """
  schedule = """
    date,route,pickups
    2026-12-28,North,9000
    2027-01-01,North,1000
    2027-01-04,North,500
    2027-01-04,South,500
    2027-01-11,North,500
    2027-01-11,South,500
    2027-01-18,North,1000
    2027-01-25,South,2000
    """
  expected = """
    Rates are misses per 1,000 pickups.{warning(66, "2027-01-04", "2027-01-11")}

    Late. By route: none stands out beyond luck
      North        0.667  2 of 3,000
      South        0.333  1 of 3,000
      Whole fleet  0.500  3 of 6,000

    """
  with_tool(() => {
    expect report_on(list, schedule, "--field route --from 2027-01-01").ends_with(expected)
  })
}

type MissDays = List<Day> where 1 <= it.size <= 3
type Shifts = List<(Day, u8)> where it.size <= 6

test "the rates get a warning just when over a tenth of the pickups lie beyond the misses" (
  miss_days: MissDays,
  shifts: Shifts,
  from: Day?,
) with scenarios {
  start = from else 0
  charted = miss_days.filter(day => day >= start).sorted()
  (some(first), some(last)) = (charted.first(), charted.last()) else return
  var list = "date,route,cost,causes\n", schedule = "date,route,pickups\n{dates[first]},B,1\n"
  for day in miss_days {
    list.add("{dates[day]},A,1,Late\n")
    schedule.add("{dates[day]},A,20\n")
  }

  var covered = 1 + 20 * charted.size, beyond = 0
  for (day, pickups) in shifts {
    schedule.add("{dates[day]},B,{pickups}\n")
    if first <= day <= last { covered += pickups } else if day >= start { beyond += pickups }
  }

  expected = if beyond * 9 > covered {
    warning(beyond * 100 / (beyond + covered), dates[first], dates[last])
  } else {
    ""
  }

  options = if from is none { "" } else { "--from {dates[start]}" }
  with_tool(() => {
    expect report_on(list, schedule, options).contains("per 1,000 pickups.{expected}\n")
  })
}

test "the warning needs more than a tenth, even of the largest schedule" with scenarios {
  list = "date,route,cost,causes\n2027-01-04,A,1,Late"
  tenth = each(1, 1000, Int.max_value() / 10)
  with_tool(() => {
    covered = "date,route,pickups\n2027-01-04,A,{tenth * 9}\n"
    expect report_on(list, "{covered}2027-01-05,B,{tenth}", "--field route")
      .contains("per 1,000 pickups.\n")
    expect report_on(list, "{covered}2027-01-05,B,{tenth + 1}", "--field route")
      .contains(warning(if tenth == 1 { 18 } else { 10 }, "2027-01-04", "2027-01-04"))
  })
}

test "the warning needs rates, and a readable date on every row" with scenarios {
  list = "date,route,cost,causes\n2027-01-04,A,1,Late\n"
  schedule = "date,route,pickups\n2027-01-04,A,5\n2027-01-05,A,500\n"
  date = each("", "1/4/27")
  with_tool(() => {
    expect report_on(list, schedule, "--field route").ends_with("two groups to compare.\n")
    expect report_on(list + "{date},A,1,Late", schedule + "2027-01-04,B,5", "--field route")
      .contains("per 1,000 pickups.\n")
    expect report_on(list, schedule + "2027-01-04,B,5\n{date},B,{each(0, 5)}", "--field route")
      .contains("per 1,000 pickups.\n")
  })
}
