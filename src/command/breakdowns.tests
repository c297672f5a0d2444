// The smaller charts, and which groups stand out in them.
import server/scenarios { run_command, write_file }
import ../main { report_on, with_tool }

test "a schedule adds a breakdown for each leader" with scenarios {
  list = "route,cost,causes\n" + "Big,1,Blocked\n".repeat(30) + "Small,1,Blocked\n".repeat(20)
  expected = """
    Blocked. By route: Small stands out
      Small        40.0    20 of 500  stands out
      Big          3.33  30 of 9,000
      Whole fleet  5.26  50 of 9,500

    """
  with_tool(() => {
    write_file("pickups.csv", "route,pickups\nBig,9000\nSmall,500")
    report = run_command("- --text -p pickups.csv", input: list + "Big,1,Dog").stdout
    expect report.ends_with("out of: route. Rates are misses per 1,000 pickups.\n\n{expected}")
  })
}

// Each route has a name, a number of misses and its pickups. Returns the list and the schedule.
fn files_for(routes: [(Str, Int, Int)]) -> (Text, Text) {
  var list = "route,cost,causes\n", schedule = "route,pickups\n"
  for (route, misses, pickups) in routes {
    list.add("{route},1,Late\n".repeat(misses))
    schedule.add("{route},{pickups}\n")
  }

  (list, schedule)
}

test "a large route isn't blamed when most of the others did no better" with scenarios {
  (list, schedule) = files_for([
    ("S1", 6, 500),
    ("S2", 6, 500),
    ("S3", 6, 500),
    ("S4", 6, 500),
    ("Big", 60, 6000),
    ("Rural", 0, 6000),
  ])
  expected = """
    Late. By route: none stands out beyond luck
      S1           12.0      6 of 500
      S2           12.0      6 of 500
      S3           12.0      6 of 500
      S4           12.0      6 of 500
      Big          10.0   60 of 6,000
      Rural           0    0 of 6,000
      Whole fleet  6.00  84 of 14,000

    """
  with_tool(() => {
    expect report_on(list, schedule).ends_with("1,000 pickups.\n\n{expected}")
  })
}

test "a route still stands out if just half of the others did no better" with scenarios {
  (list, schedule) = files_for([
    ("S1", 6, 500),
    ("S2", 6, 500),
    ("Big", 60, 6000),
    ("Farm", 0, 2500),
    ("Rural", 0, 2500),
  ])
  expected = """
    Late. By route: Big stands out, but 2 with fewer pickups have a rate at least as high
      S1           12.0      6 of 500
      S2           12.0      6 of 500
      Big          10.0   60 of 6,000  stands out
      Farm            0    0 of 2,500
      Rural           0    0 of 2,500
      Whole fleet  6.00  72 of 12,000

    """
  with_tool(() => {
    expect report_on(list, schedule).ends_with("1,000 pickups.\n\n{expected}")
  })
}

test "routes that stand out don't cost each other their marks" with scenarios {
  (list, schedule) = files_for([
    ("East", 23, 1000),
    ("North", 22, 1000),
    ("South", 21, 1000),
    ("West", 20, 1000),
    ("Rural", 0, 16_000),
  ])
  expected = """
    Late. By route: 4 stand out
      East         23.0   23 of 1,000  stands out
      North        22.0   22 of 1,000  stands out
      South        21.0   21 of 1,000  stands out
      West         20.0   20 of 1,000  stands out
      Rural           0   0 of 16,000
      Whole fleet  4.30  86 of 20,000

    """
  with_tool(() => {
    expect report_on(list, schedule).ends_with("1,000 pickups.\n\n{expected}")
  })
}

test "the list's dates are matched with the schedule's weekdays" with scenarios {
  list = "date,route,cost,causes\n"
    + "2027-01-08,North,15.00,Late\n2027-01-08,South,15.00,Late\n".repeat(6)
    + "2027-01-04,North,15.00,Late\n2027-01-05,South,15.00,Late\n"
  schedule = """
    route,weekday,pickups
    North,Monday,500
    North,Tuesday,500
    North,Friday,500
    South,Monday,500
    South,Tuesday,500
    South,Friday,500
    """
  expected = """
    1 of 1 cause accounts for 100% of the cost of missed pickups
    14 missed pickups cost $210.00. One with several causes is shared equally among them.

    Cause     Cost  Running  Rank     Leader      Led in
    Late   $210.00     100%  1, firm  dependable    100%

    The incidents were resampled 1,000 times (seed 1). A firm rank or a dependable leader held in at least 95% of the resamples.

    Each leader is shown by the field that concentrates it most, out of: route, weekday. Rates are misses per 1,000 pickups.

    Late. By weekday: Friday stands out
      Friday       12.0  12 of 1,000  stands out
      Monday       1.00   1 of 1,000
      Tuesday      1.00   1 of 1,000
      Whole fleet  4.67  14 of 3,000

    """
  with_tool(() => { expect report_on(list, schedule) == expected })
}

test "there are no breakdowns if everything was logged as Other" with scenarios {
  list = "route,cost,causes\nA,4.00,other\nB,6.00,Other\n"
  expected = """
    No named cause leads
    2 missed pickups cost $10.00. One with several causes is shared equally among them. The cutoff leaves out $10.00 logged as Other.

    Cause    Cost  Running  Rank  Leader  Led in
    Other  $10.00     100%

    The incidents were resampled 1,000 times (seed 1). A firm rank or a dependable leader held in at least 95% of the resamples.

    There are no breakdowns, since no named cause leads.

    """
  with_tool(() => {
    expect report_on(list, "route,pickups\nA,100\nB,200\n") == expected
  })
}

test "--seed and --field reach the analysis" with scenarios {
  list = "route,truck,cost,causes\n" + "R1,T1,1,A\n".repeat(30) + "R2,T1,1,B\n".repeat(9)
  with_tool(() => {
    write_file("p.csv", "route,truck,pickups\nR1,T1,500\nR2,T1,4000\nR2,T2,500")
    expect run_command("- --text -p p.csv", input: list).stdout.contains("A. By route: ")
    report = run_command("- --text -p p.csv --field truck --seed 7", input: list).stdout
    expect report.contains("(seed 7)") and report.contains("A. By truck: ")
  })
}
