// How the causes are ranked, and which of them lead.
import server/scenarios { CommandResult, run_command }
import ../main { missed, refusal, report_on, with_tool }

test "ranks by cost" with scenarios {
  expected = """
    3 of 3 causes account for 93% of the cost of missed pickups
    3 missed pickups cost $160.00. One with several causes is shared equally among them. The cutoff leaves out $10.00 logged as Other.

    Cause      Cost  Running  Rank                Leader           Led in
    Blocked  $83.34      52%  1, too few to tell  too few to tell
    Late     $33.33      72%  2, too few to tell  too few to tell
    Snow     $33.33      93%  3, too few to tell  too few to tell
    Other    $10.00     100%

    The incidents were resampled 1,000 times (seed 1). A firm rank or a dependable leader held in at least 95% of the resamples.

    There are no breakdowns, since a rate per pickup needs the schedule. Name it with --pickups.

    """
  with_tool(() => {
    expect run_command("missed.csv --text") == CommandResult { stdout: expected }
    expect run_command("- --text", input: missed) == CommandResult { stdout: expected }
    expect report_on(missed, options: "--by cost") == expected
  })
}

test "the headline follows the options, and admits to falling short" with scenarios {
  with_tool(() => {
    expect run_command("missed.csv --text --by count --top 1").stdout
      .starts_with("1 of 3 causes accounts for only 44% of missed pickups\n")
    expect run_command("missed.csv --text --cutoff 50").stdout
      .starts_with("1 of 3 causes accounts for 52% of the cost")
    expect run_command("- --text", input: "route,cost,causes\nR1,1,other").stdout
      .starts_with("No named cause leads\n")
  })
}

// Returns the headline, the line under it and the table of causes.
fn top_of(report: Str) -> Text { copy report.cut_text("\nThe incidents were resampled").0 }

test "fifty cents doesn't lead just because much was logged as Other" with scenarios {
  list = "route,cost,causes\n"
    + "R,100,Blocked\n".repeat(50)
    + "R,100,Other\n".repeat(30)
    + "R,0.10,Dog\n".repeat(5)
  expected = """
    1 of 2 causes accounts for 62% of the cost of missed pickups
    85 missed pickups cost $8,000.50. One with several causes is shared equally among them. The cutoff leaves out $3,000.00 logged as Other.

    Cause         Cost  Running  Rank     Leader      Led in
    Blocked  $5,000.00      62%  1, firm  dependable    100%
    Dog          $0.50      62%  2, firm
    Other    $3,000.00     100%

    """
  with_tool(() => { expect top_of(report_on(list)) == expected })
}

test "the cutoff counts causes that have no bar, but no share of Other's" with scenarios {
  list = "route,cost,causes\n"
    + "R,1,Blocked\n".repeat(70)
    + "R,1,Dog\n".repeat(15)
    + "R,1,Gate\n".repeat(14)
    + "R,1,Gate;other\n".repeat(2)
    + "R,1,Other\n".repeat(39)
  expected = """
    1 of 3 causes accounts for only 50% of missed pickups
    140 missed pickups. One with several causes is shared equally among them. The cutoff leaves out 40 logged as Other.

    Cause    Missed  Running  Rank     Leader      Led in
    Blocked      70      50%  1, firm  dependable    100%
    Other        70     100%

    """
  with_tool(() => {
    expect top_of(report_on(list, options: "--by count --top 1")) == expected
  })
}

test "a leader that just reaches its share of the named causes isn't short" with scenarios {
  list = "route,cost,causes\nR,60,A\nR,40,B\nR,100,Other"
  expected = """
    1 of 2 causes accounts for 30% of the cost of missed pickups
    3 missed pickups cost $200.00. One with several causes is shared equally among them. The cutoff leaves out $100.00 logged as Other.

    Cause     Cost  Running  Rank                Leader           Led in
    A       $60.00      30%  1, too few to tell  too few to tell
    B       $40.00      50%  2, too few to tell
    Other  $100.00     100%

    """
  with_tool(() => {
    expect top_of(report_on(list, options: "--cutoff 60")) == expected
  })
}

test "a repeated cause counts once, the first gets the odd cent, and a tie goes by name"
    with scenarios {
  list = "route,cost,causes\nA,\"$1,200.01\",Snow;Late;snow\nA,5,Gate\nA,$5.00,Dog\nA,3,Works\n"
  expected = """
    2 of 5 causes account for 98% of the cost of missed pickups
    4 missed pickups cost $1,213.01. One with several causes is shared equally among them.

    Cause     Cost  Running  Rank                Leader           Led in
    Snow   $600.01      49%  1, too few to tell  too few to tell
    Late   $600.00      98%  2, too few to tell  too few to tell
    Dog      $5.00      99%  3, too few to tell
    Other    $8.00     100%

    The incidents were resampled 1,000 times (seed 1). A firm rank or a dependable leader held in at least 95% of the resamples.

    There are no breakdowns, since a rate per pickup needs the schedule. Name it with --pickups.

    """
  with_tool(() => { expect report_on(list, options: "--top 3") == expected })
}

test "a list in which nothing cost anything can't be ranked by cost" with scenarios {
  with_tool(() => {
    expect run_command("- --text", input: "route,cost,causes\nA,0,Late\nB,0.00,Snow\n")
      == refusal(1, "-: every cost is zero; try --by count")
  })
}

test "by cost, a free incident doesn't make four into five" with scenarios {
  list = "route,cost,causes\n" + "R,100,A\n".repeat(4) + "R,0,A\n" + "R,1,B\n".repeat(10)
  expected = """
    1 of 2 causes accounts for 97% of the cost of missed pickups
    15 missed pickups cost $410.00. One with several causes is shared equally among them.

    Cause     Cost  Running  Rank                Leader           Led in
    A      $400.00      97%  1, too few to tell  too few to tell
    B       $10.00     100%  2, firm

    """
  with_tool(() => { expect top_of(report_on(list)) == expected })
}

test "by count, a free incident is one of the five" with scenarios {
  list = "route,cost,causes\n" + "R,100,A\n".repeat(4) + "R,0,A"
  expected = """
    1 of 1 cause accounts for 100% of missed pickups
    5 missed pickups. One with several causes is shared equally among them.

    Cause  Missed  Running  Rank     Leader      Led in
    A           5     100%  1, firm  dependable    100%

    """
  with_tool(() => {
    expect top_of(report_on(list, options: "--by count")) == expected
  })
}
