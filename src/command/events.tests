// Misses that come in batches, with --event.
import server/scenarios { run_command }
import ../main { refusal, report_on, with_tool }

test "a column for --event that the list lacks is refused by name" with scenarios {
  with_tool(() => {
    expect run_command("missed.csv --text --event route --event workorder")
      == refusal(1, "missed.csv: there is no \"workorder\" column for --event")
  })
}

test "--event reaches the verdicts, and needs no schedule" with scenarios {
  list = "job,route,cost,causes\n" + "J1,R,1,A\n".repeat(12)
  with_tool(() => {
    expect run_command("- --text", input: list).stdout.contains("1, firm")
    expect run_command("- --text --event job", input: list).stdout.contains("1, too few to tell")
  })
}

test "by cost, an event in which the cause cost nothing doesn't make four into five"
    with scenarios {
  var list = "job,route,cost,causes\n"
  for job, cost in [150, 50, 50, 50, 0] {
    list.add("J{job},R,{cost},A\n".repeat(2) + "J{job},R,1,B\n")
  }

  expected = """
    1 of 2 causes accounts for 99% of the cost of missed pickups
    15 missed pickups cost $605.00. One with several causes is shared equally among them.

    Cause     Cost  Events  Running  Rank                Leader           Led in
    A      $600.00       4      99%  1, too few to tell  too few to tell
    B        $5.00       5     100%  2, firm

    The missed pickups came in 5 events. Whole events were resampled 1,000 times (seed 1). A firm rank or a dependable leader held in at least 95% of the resamples.

    There are no breakdowns, since a rate per pickup needs the schedule. Name it with --pickups.

    """
  with_tool(() => { expect report_on(list, options: "--event job") == expected })
}

test "one breakdown that misses a dozen stops is one piece of evidence" with scenarios {
  list = "job,route,cost,causes\nD0,South,1,Dog\nD1,South,1,Dog\nB7,North,1,Dog\n"
    + "B7,North,100.01,Lift arm;Late\n".repeat(12)
    + "L1,South,30,Lift arm\n"
    + List.filled_by(7, at => "D{at + 2},South,1,Dog\n").join("")
    + "X,South,5,Other\n"
  expected = """
    2 of 3 causes account for 98% of the cost of missed pickups
    24 missed pickups cost $1,245.12. One with several causes is shared equally among them. The cutoff leaves out $5.00 logged as Other.

    Cause        Cost  Events  Running  Rank                Leader           Led in
    Lift arm  $630.12       2      50%  1, too few to tell  too few to tell
    Late      $600.00       1      98%  2, too few to tell  too few to tell
    Dog        $10.00      10      99%  3, could be 1 to 3
    Other       $5.00             100%

    The missed pickups came in 12 events. Whole events were resampled 1,000 times (seed 1). A firm rank or a dependable leader held in at least 95% of the resamples.
    Lift arm: $600.12 of $630.12 is one event, starting on line 4.
    Late: $600.00 of $600.00 is one event, starting on line 4.

    Each leader is shown by the field that concentrates it most, out of: route. Rates are misses per 1,000 pickups.

    Lift arm. By route: none stands out beyond luck
      North         12.0   12 of 1,000   1 event
      South        0.111    1 of 9,000   1 event
      Whole fleet   1.30  13 of 10,000  2 events

    Late. By route: none stands out beyond luck
      North        12.0   12 of 1,000   1 event
      South           0    0 of 9,000  0 events
      Whole fleet  1.20  12 of 10,000   1 event

    """
  with_tool(() => {
    expect report_on(list, "route,pickups\nNorth,1000\nSouth,9000", "--event job") == expected
  })
}

test "five batches can stand out, wherever their rows lie and however they're spelled"
    with scenarios {
  week = ["North", "NORTH", " north "].flat_map(route => {
    List.filled_by(5, day => "2026-09-0{day + 1},{route},1,Blocked\n")
  })

  list = "date,route,cost,causes\n{week.join("").repeat(2)}2026-09-01,South,1,Blocked\n"
  expected = """
    1 of 1 cause accounts for 100% of the cost of missed pickups
    31 missed pickups cost $31.00. One with several causes is shared equally among them.

    Cause      Cost  Events  Running  Rank     Leader      Led in
    Blocked  $31.00       6     100%  1, firm  dependable    100%

    The missed pickups came in 6 events. Whole events were resampled 1,000 times (seed 1). A firm rank or a dependable leader held in at least 95% of the resamples.

    Each leader is shown by the field that concentrates it most, out of: route. Rates are misses per 1,000 pickups.

    Blocked. By route: North stands out
      North         30.0   30 of 1,000  5 events  stands out
      South        0.111    1 of 9,000   1 event
      Whole fleet   3.10  31 of 10,000  6 events

    """
  with_tool(() => {
    expect report_on(list, "route,pickups\nNorth,1000\nSouth,9000", "--event Date --event route")
      == expected
  })
}

test "one large batch among small ones keeps a group from standing out" with scenarios {
  var list = "job,route,cost,causes\n"
  for job, size in [2, 2, 20, 2, 2, 2] { list.add("J{job},North,1,Blocked\n".repeat(size)) }
  expected = """
    1 of 1 cause accounts for 100% of missed pickups
    30 missed pickups. One with several causes is shared equally among them.

    Cause    Missed  Events  Running  Rank     Leader      Led in
    Blocked      30       6     100%  1, firm  dependable    100%

    The missed pickups came in 6 events. Whole events were resampled 1,000 times (seed 1). A firm rank or a dependable leader held in at least 95% of the resamples.
    Blocked: 20 of 30 is one event, starting on line 6.

    Each leader is shown by the field that concentrates it most, out of: route. Rates are misses per 1,000 pickups.

    Blocked. By route: none stands out beyond luck
      North        30.0  30 of 1,000  6 events
      South           0   0 of 1,000  0 events
      Whole fleet  15.0  30 of 2,000  6 events

    """
  with_tool(() => {
    expect report_on(list, "route,pickups\nNorth,1000\nSouth,1000", "--by count --event job")
      == expected
  })
}

test "the caveat counts a larger group whose misses were one event" with scenarios {
  list = "job,route,cost,causes\n"
    + "B1,Big,1,Late\n".repeat(40)
    + ",Small,1,Late\n".repeat(15)
    + "F0,Farm,1,Late\nF1,Farm,1,Late\n"
  schedule = "route,pickups\nBig,2000\nSmall,1000\nFarm,10000\nRural,12000"
  expected = """
    1 of 1 cause accounts for 100% of the cost of missed pickups
    57 missed pickups cost $57.00. One with several causes is shared equally among them.

    Cause    Cost  Events  Running  Rank     Leader      Led in
    Late   $57.00      18     100%  1, firm  dependable    100%

    The missed pickups came in 18 events. Whole events were resampled 1,000 times (seed 1). A firm rank or a dependable leader held in at least 95% of the resamples.
    Late: $40.00 of $57.00 is one event, starting on line 2.

    Each leader is shown by the field that concentrates it most, out of: route. Rates are misses per 1,000 pickups.

    Late. By route: Small stands out, but 1 other has a rate at least as high
      Big           20.0   40 of 2,000    1 event
      Small         15.0   15 of 1,000  15 events  stands out
      Farm         0.200   2 of 10,000   2 events
      Rural            0   0 of 12,000   0 events
      Whole fleet   2.28  57 of 25,000  18 events

    """
  with_tool(() => { expect report_on(list, schedule, "--event job") == expected })
}

test "a storm counts once in the leftover group and once in the fleet" with scenarios {
  var list = "storm,route,cost,causes\n", schedule = "route,pickups\n"
  for storm in 1..=3 {
    for route in 1..=8 { list.add("S{storm},R{route},1,Snow\n") }
  }

  list.add(",R8,1,Snow\n".repeat(2))
  for route in 1..=8 {
    schedule.add("R{route},{if route == 8 { 2000 } else { route * 100 }}\n")
  }

  expected = """
    1 of 1 cause accounts for 100% of missed pickups
    26 missed pickups. One with several causes is shared equally among them.

    Cause  Missed  Events  Running  Rank     Leader      Led in
    Snow       26       5     100%  1, firm  dependable    100%

    The missed pickups came in 5 events. Whole events were resampled 1,000 times (seed 1). A firm rank or a dependable leader held in at least 95% of the resamples.

    Each leader is shown by the field that concentrates it most, out of: route. Rates are misses per 1,000 pickups.

    Snow. By route: none stands out beyond luck
      R1           30.0     3 of 100  3 events
      R2           15.0     3 of 200  3 events
      R3           10.0     3 of 300  3 events
      R4           7.50     3 of 400  3 events
      R5           6.00     3 of 500  3 events
      R6           5.00     3 of 600  3 events
      2 others     2.96   8 of 2,700  5 events
      Whole fleet  5.42  26 of 4,800  5 events

    """
  with_tool(() => {
    expect report_on(list, schedule, "--by count --event storm") == expected
  })
}

test "one Friday's storm doesn't hide a bad truck" with scenarios {
  days = ["Monday", "Tuesday", "Wednesday", "Thursday", "Friday"]
  var list = "job,route,truck,weekday,cost,causes\n", schedule = "truck,weekday,pickups\n"
  for at, size in [9, 10, 9, 8] {
    list.add("Storm,R,T{at + 1},Friday,1,Late\n".repeat(size))
    for day in days { schedule.add("T{at + 1},{day},500\n") }
  }

  list.add(days.map(day => ",R,T1,{day},1,Late\n").join("").repeat(6))
  expected = """
    1 of 1 cause accounts for 100% of the cost of missed pickups
    66 missed pickups cost $66.00. One with several causes is shared equally among them.

    Cause    Cost  Events  Running  Rank     Leader      Led in
    Late   $66.00      31     100%  1, firm  dependable    100%

    The missed pickups came in 31 events. Whole events were resampled 1,000 times (seed 1). A firm rank or a dependable leader held in at least 95% of the resamples.
    Late: $36.00 of $66.00 is one event, starting on line 2.

    Each leader is shown by the field that concentrates it most, out of: truck, weekday. Rates are misses per 1,000 pickups.

    Late. By truck: T1 stands out
      T1           15.6   39 of 2,500  31 events  stands out
      T2           4.00   10 of 2,500    1 event
      T3           3.60    9 of 2,500    1 event
      T4           3.20    8 of 2,500    1 event
      Whole fleet  6.60  66 of 10,000  31 events

    """
  with_tool(() => { expect report_on(list, schedule, "--event job") == expected })
}
