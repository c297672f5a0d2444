// Telling a schedule's totals from its real rows.
import server/scenarios { run_command, write_file }
import ../main { Choice, missed, refusal, report_on, september, with_tool }

test "a sum at the foot of the schedule isn't taken for a route" with scenarios {
  // Both routes miss 10 in 1,000.
  list = "route,cost,causes\n" + "Big,1,Blocked\n".repeat(500) + "Small,1,Blocked\n".repeat(10)
  with_tool(() => {
    write_file("p.csv", "route,pickups\nBig,50000\nSmall,1000\n,51000")
    expect run_command("- --text -p p.csv", input: list)
      == refusal(1, "p.csv, line 4: the route is blank")
    write_file("p.csv", "route,pickups\nBig,50000\nSmall,1000\nTotal,51000")
    expect run_command("- --text -p p.csv", input: list)
      == refusal(1, "p.csv, line 4: this row is the total of the others; remove it")
  })
}

test "cutting a schedule doesn't turn its total into a route" with scenarios {
  // Both routes miss 10 in 1,000.
  list = "date,route,cost,causes\n"
    + "2026-09-07,Big,1,Blocked\n".repeat(500)
    + "2026-09-07,Small,1,Blocked\n".repeat(2)
  schedule =
    "date,route,pickups\n2026-08-03,Big,70000\n2026-09-07,Big,50000\n2026-09-07,Small,200\n"
  with_tool(() => {
    write_file("p.csv", schedule + "2026-09-30,Total,{each(120_200, 50_200)}")
    expect run_command("- -p p.csv {september}", input: list)
      == refusal(1, "p.csv, line 5: this row is the total of the others; remove it")

    // A total that's dated outside the period plays no part.
    expect report_on(list, schedule + "2026-12-31,Total,120200", september)
      == report_on(list, schedule, september)
  })
}

test "a total of the whole schedule is refused in a period that has no end" with scenarios {
  list = "date,route,cost,causes\n2026-09-07,Big,1.00,Late\n"
  schedule = """
    date,route,pickups
    2026-08-03,Big,700
    2026-09-07,Big,500
    2026-09-07,Small,20
    2026-09-30,Total,1220
    """
  with_tool(() => {
    write_file("p.csv", schedule)
    expect run_command("- --text -p p.csv --from 2026-09-01", input: list)
      == refusal(1, "p.csv, line 5: this row is the total of the others; remove it")
  })
}

test "a route that has a miss isn't a total, though it equals last month's pickups" with scenarios {
  list = "date,route,truck,cost,causes\n2026-10-05,Total Wine Plaza,T1,10,Late\n"
    + "2026-09-01,Harbor,,5,Snow"
  schedule = """
    date,route,hauler,pickups
    2026-09-28,Total Wine Plaza,Total Waste,40
    2026-10-05,Total Wine Plaza,Total Waste,40
    2026-10-05,North,Total Waste,80
    2026-10-05,South,Total Waste,700
    """
  expected = """
    Late. By route: none stands out beyond luck
      Total Wine Plaza  25.0   1 of 40
      North                0   0 of 80
      South                0  0 of 700
      Whole fleet       1.22  1 of 820

    """
  with_tool(() => {
    expect report_on(list, schedule, "--field route --from 2026-10-01").ends_with(expected)
  })
}

test "two equal routes aren't totals because of their hauler's name" with scenarios {
  schedule = "route,hauler,pickups\nR1,Total Waste,500\nR2,Total Waste,500"
  with_tool(() => { expect report_on(missed, schedule).contains("2 of 1,000\n") })
}

// With so few sizes, a row often equals the sum of the others, or of those above it.
type Stops = List<(Choice, Bool)> where 1 <= it.size <= 4

test "the word total in the names of real routes and their one hauler changes nothing" (
  stops: Stops,
  has_period: Bool,
) with scenarios {
  var list = "date,cost,causes,route\n", schedule = "date,route,hauler,pickups\n"
  for at, (size, is_kept) in stops {
    is_left_out = has_period and at > 0 and not is_kept
    date = if is_left_out { "2026-08-03" } else { "2026-09-07" }
    hauler = if is_left_out { "City" } else { ["Total Waste", "Total  waste"][at % 2] }
    list.add("{date},1,Late,Total  WINE {at}\n")
    schedule.add("{date},Total Wine {at},{hauler},{size + 1}\n")
  }

  options = if has_period { september } else { "" }
  with_tool(() => {
    renamed = report_on(list.replace("Total", "Motel"), schedule.replace("Total", "Motel"), options)
    expect report_on(list, schedule, options) == renamed.replace("Motel", "Total")
  })
}

test "a sum is still a total unless the files show its name to be real" with scenarios {
  list = "date,route,truck,,cost,causes\n2026-09-07,A,Totals,Totals,1,Late\n"
    + "2026-08-03,Totals,T1,,1,Late\n2026-09-07,Grand TOTAL,T1,,1,Late"
  names = each(
    "Totals,Total Waste,",       // Only a miss that's left out, or another column, has it.
    "A,Total Waste,Totals",      // Columns with no heading aren't the same column.
    "Grand TOTAL,Total Waste,",  // A miss has it, but it ends in "total".
    "Grand total\u{200b},Total Waste,",
    "A,Total Haulage,",  // The other rows have another hauler.
  )
  schedule = "date,route,hauler,,pickups\n2026-08-03,A,City,,5\n"
    + "2026-09-07,A,Total Waste,,30\n2026-09-07,B,Total Waste,,70\n"
  total = refusal(1, "p.csv, line 5: this row is the total of the others; remove it")
  with_tool(() => {
    write_file("p.csv", schedule + "2026-09-07,{names},{each(100, 105)}")
    expect run_command("- -p p.csv {september}", input: list) == total
  })
}

test "a name on every row makes a total if it ends in that word, or an idle row lacks it"
    with scenarios {
  with_tool(() => {
    rows = each("R1,Subtotal,5\nR2,Subtotal,5", "R1,Total Waste,5\nR2,Total Waste,5\nR3,City,0")
    write_file("p.csv", "route,hauler,pickups\n{rows}")
    expect run_command("missed.csv -p p.csv")
      == refusal(1, "p.csv, line 2: this row is the total of the others; remove it")
  })
}
