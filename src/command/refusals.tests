// Which file and line is refused, inside a period or outside it.
import server/scenarios { run_command, write_file }
import ../main { Choice, Day, dates, refusal, report_on, september, with_tool, year }

test "a problem with the schedule names the right file" with scenarios {
  with_tool(() => {
    write_file("p.csv", "route,pickups\nR1,9")
    expect run_command("missed.csv -p p.csv")
      == refusal(1, "missed.csv, line 3: route \"R2\" has no scheduled pickups")
    expect run_command("missed.csv -p p.csv -o p.csv") == refusal(2, "--out names an input file")
    expect run_command("missed.csv --field route").stderr.contains("--field needs --pickups")
    write_file("p.csv", "route,pickups\nR1,x")
    expect run_command("missed.csv -p p.csv")
      == refusal(1, "p.csv, line 2: \"x\" isn't a whole number of pickups")
  })
}

test "a route's misses can't outnumber its pickups, whatever their causes" with scenarios {
  list = "route,cost,causes\nA,1,Late\nB,1,Late\nA,1,Snow\nA,1,Dog\n"
  with_tool(() => {
    write_file("p.csv", "route,pickups\nA,2\nB,50\n")
    expect run_command("- --text -p p.csv", input: list)
      == refusal(1, "-, line 5: route \"A\" missed more pickups than it was scheduled for")
  })
}

test "a row that may be in the period is refused by its own file and line" with scenarios {
  with_tool(() => {
    expect run_command("- {september}", input: year + "2026-09-02,North,lots,Dog")
      == refusal(1, "-, line 8: the cost \"lots\" isn't an amount like 12.50")
    expect run_command("- {september}", input: year + "9/2/26,North,1,Dog")
      == refusal(1, "-, line 8: the date \"9/2/26\" isn't one like 2026-09-30")
    expect run_command("- {september}", input: year + "2026-01-02,2026-09-02,North,1,Dog").stderr
      .starts_with("pareto: -, line 8: ")

    write_file("p.csv", "date,route,pickups\n2026-08-03,North,9\n,North,9")
    expect run_command("- -p p.csv {september}", input: year)
      == refusal(1, "p.csv, line 3: the date \"\" isn't one like 2026-09-30")

    // South's only pickups were due in August.
    write_file("p.csv", "date,route,pickups\n2026-08-31,South,9\n2026-09-30,North,9")
    expect run_command("- -p p.csv --field route {september}", input: year)
      == refusal(1, "-, line 5: route \"South\" has no scheduled pickups")
  })
}

test "a row outside the period is refused if it can't be read" with scenarios {
  list = "date,route,cost,causes\n2026-09-02,A,3.00,Late\n"
  with_tool(() => {
    expect run_command("- --text --from 2026-09-01", input: list + "2026-08-01,A,abc,Late")
      == refusal(1, "-, line 3: the cost \"abc\" isn't an amount like 12.50")
    write_file("p.csv", "date,route,pickups\n2026-09-02,A,100\n2026-09-02,B,200\n2026-08-01,A,lots")
    expect run_command("- --text -p p.csv --from 2026-09-01", input: list)
      == refusal(1, "p.csv, line 4: \"lots\" isn't a whole number of pickups")
  })
}

test "a readable row outside the period needn't match, be filled in or add up" with scenarios {
  schedule = "date,route,pickups\n2026-09-01,North,9\n2026-09-01,South,9\n"
  closed = "2026-03-02,Harbor,92233720368547758.07,Dog\n".repeat(2)
  with_tool(() => {
    options = "--field route {september}"
    untidy = report_on(year + closed, schedule + "2026-03-02,,7", options)
    expect untidy == report_on(year + "2026-03-02,North,1,Dog\n".repeat(2), schedule, options)
  })
}

table Flaw       | miss: Str          | shift: Str {
  word_for_cost  | "A,abc,Late"       | "A,5"
  no_cost        | "A,,Late"          | "A,5"
  negative_cost  | "A,-1,Late"        | "A,5"
  no_route       | " \u{200b},1,Late" | "A,5"
  no_causes      | "A,1, ;"           | "A,5"
  word_for_count | "A,1,Late"         | "A,lots"
  no_count       | "A,1,Late"         | "A,"
  broken_count   | "A,1,Late"         | "A,2.5"
}

test "whatever the period, an unreadable row is refused just as it is without one" (
  flaw: Flaw,
  day: Day,
  above: Choice,
  ends: (Day, Day),
) with scenarios {
  (first, last) = (dates[min(ends.0, ends.1)], dates[max(ends.0, ends.1)])
  var misses = List.filled(2, "{first},A,1,Late"), shifts = List.filled(2, "{first},A,9")
  misses.insert(above, "{dates[day]},{flaw.miss}")
  shifts.insert(above, "{dates[day]},{flaw.shift}")
  list = "date,route,cost,causes\n{misses.join("\n")}"
  with_tool(() => {
    write_file("p.csv", "date,route,pickups\n{shifts.join("\n")}")
    refused = run_command("- -p p.csv", input: list)
    expect refused.exit_code == 1 and refused.stdout == ""
    expect refused.stderr.contains(", line {above + 2}: ")
    expect run_command("- -p p.csv --from {first} --to {last}", input: list) == refused
  })
}

test "of several faults in a schedule, the same one is always reported" with scenarios {
  most = "2026-09-07,A,{Int.max_value()}\n"
  (one, total) = ("2026-09-07,A,1\n", "2026-09-07,Total,1\n")
  (no_count, no_date, no_route) = ("2026-09-07,A,x\n", "x,A,1\n", "2026-09-07,,1\n")
  bad_count = "\"x\" isn't a whole number of pickups"
  bad_date = "the date \"x\" isn't one like 2026-09-30"
  too_many = "the pickups are too many to add up"
  is_total = "this row is the total of the others; remove it"
  blank_route = "the route is blank"
  (rows, if_whole, if_cut) = each(
    (most + one + no_count, "3: {too_many}", "4: {bad_count}"),
    (no_date + no_count, "3: {bad_count}", "3: {bad_count}"),
    (one + total + no_date, "3: {is_total}", "4: {bad_date}"),
    (one + total + most, "4: {too_many}", "3: {is_total}"),
    (no_route + most, "3: {too_many}", "3: {too_many}"),
    (no_route + total, "2: {blank_route}", "3: {is_total}"),
    (one + total + no_route, "3: {is_total}", "3: {is_total}"),
    ("2026-08-03,A,9\n" + one + total + no_route, "5: {blank_route}", "4: {is_total}"),
  )
  with_tool(() => {
    // The field is a fault too, and the last to be reported.
    command = "- -p p.csv --field crew"
    write_file("p.csv", "date,route,pickups\n{rows}")
    expect run_command(command, input: year) == refusal(1, "p.csv, line {if_whole}")
    expect run_command("{command} {september}", input: year) == refusal(1, "p.csv, line {if_cut}")
  })
}
