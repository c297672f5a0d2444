// These tests run the real main on a simulated machine. Those here are about its input and output.
// The rest are in command/, by subject, and share these helpers.
import server/scenarios { CommandResult, check_all_or_nothing, run_command, write_file }

pub const missed = """
  route,cost,causes
  R1,100.00,Blocked;Snow;Late
  R2,50.00,blocked
  R2,10.00,Other
  """

pub const year = """
  date,route,cost,causes
  2026-10-01,North,900.00,Snow
  2026-09-30,North,40.01,Blocked;Late
  2026-08-31,South,70.00,Other
  2026-09-01,South,60.00,Blocked
  2025-09-15,North,50.00,Late
  2026-09-15,North,9.99,Dog

  """

pub const september = "--from 2026-09-01 --to 2026-09-30"

pub const dates: List<Text> = ["2025-12-31", "2026-01-01", "2026-02-28", "2026-03-01", "2027-01-01"]

pub type Day = Int where 0 <= it <= 4
pub type Choice = Int where 0 <= it <= 2

pub fn with_tool(scene: fn()) {
  scenarios.run(main, autostart: false, files: [("missed.csv", missed)], scene)
}

pub fn refusal(exit_code: u8, message: Str) -> CommandResult {
  CommandResult { exit_code, stderr: "pareto: {message}\n" }
}

pub fn blank_refusal(file: Str, line: Int, column: Str) -> CommandResult {
  advice = "fill it in, or choose other fields with --field"
  refusal(1, "{file}, line {line}: the {column} is blank; {advice}")
}

// Returns the text report on files that are accepted. The schedule is saved as p.csv.
pub fn report_on(list: Str, schedule: Str? = none, options: Str = "") -> Text {
  var command = "- --text {options}"
  if schedule is some(rows) {
    write_file("p.csv", rows)
    command.add(" --pickups p.csv")
  }

  ran = run_command(command, input: list)
  expect ran.exit_code == 0 and ran.stderr == ""
  ran.stdout
}

test "the chart is the same whether it's printed or saved" with scenarios {
  with_tool(() => {
    printed = run_command("missed.csv").stdout
    expect printed.starts_with("<svg ") and printed.ends_with("</svg>\n")
    expect run_command("missed.csv -o chart.svg") == CommandResult {}
    expect scenarios.read_file("chart.svg") == printed
  })
}

test "each kind of failure has its exit code, and saves nothing" with scenarios {
  with_tool(() => {
    write_file("bad.csv", "route,cost,causes\nR1,lots,Snow")
    expect run_command("bad.csv -o out")
      == refusal(1, "bad.csv, line 2: the cost \"lots\" isn't an amount like 12.50")
    write_file("bad.csv", concat(["route,cost,causes\nR1,1,Caf", [0xe9]]))
    expect run_command("bad.csv -o out") == refusal(1, "bad.csv, line 2: the file isn't UTF-8 text")
    expect run_command("- -o out", input: "route,cost,causes\nR1,0,Snow")
      == refusal(1, "-: every cost is zero; try --by count")
    expect run_command("x -o out") == refusal(2, "\"x\": no such file or folder")
    expect run_command("missed.csv -o ./missed.csv") == refusal(2, "--out names an input file")
    expect run_command("missed.csv -o out --top 0").exit_code == 2
    expect run_command("missed.csv -o nowhere/out").exit_code == 3
    expect scenarios.read_file("out") is none
  })
}

test "a route's misses can't outnumber its pickups, whatever their causes" with scenarios {
  list = "route,cost,causes\nA,1,Late\nB,1,Late\nA,1,Snow\nA,1,Dog\n"
  with_tool(() => {
    write_file("p.csv", "route,pickups\nA,2\nB,50\n")
    expect run_command("- --text -p p.csv", input: list)
      == refusal(1, "-, line 5: route \"A\" missed more pickups than it was scheduled for")
  })
}

test "a problem with the schedule names the right file" with scenarios {
  with_tool(() => {
    write_file("p.csv", "route,pickups\nR1,9")
    expect run_command("missed.csv -p p.csv")
      == refusal(1, "missed.csv, line 3: route \"R2\" has no scheduled pickups")
    expect run_command("missed.csv -p p.csv -o p.csv") == refusal(2, "--out names an input file")
    expect run_command("missed.csv --field route").stderr.contains("--field needs --pickups")
    write_file("p.csv", "route,pickups\nR1,x")
    expect run_command("missed.csv -p p.csv")
      == refusal(1, "p.csv, line 2: \"x\" isn't a whole number of pickups")
  })
}

test "a sum at the foot of the schedule isn't taken for a route" with scenarios {
  // Both routes miss 10 in 1,000.
  list = "route,cost,causes\n" + "Big,1,Blocked\n".repeat(500) + "Small,1,Blocked\n".repeat(10)
  with_tool(() => {
    write_file("p.csv", "route,pickups\nBig,50000\nSmall,1000\n,51000")
    expect run_command("- --text -p p.csv", input: list)
      == refusal(1, "p.csv, line 4: the route is blank")
    write_file("p.csv", "route,pickups\nBig,50000\nSmall,1000\nTotal,51000")
    expect run_command("- --text -p p.csv", input: list)
      == refusal(1, "p.csv, line 4: this row is the total of the others; remove it")
  })
}

test "the output can't replace the schedule, even by another path" with scenarios {
  schedule = "route,pickups\nA,5\nB,5\n"
  with_tool(() => {
    write_file("missed.csv", "route,cost,causes\nA,1,Late\n")
    write_file("p.csv", schedule)
    expect run_command("missed.csv -p p.csv -o ./p.csv") == refusal(2, "--out names an input file")
    expect scenarios.read_file("p.csv") == schedule
  })
}

test "whatever fails, the saved file is the old one or the new one" with scenarios {
  with_tool(() => {
    write_file("out", "last month's")
    check_all_or_nothing("missed.csv -o out")
  })
}

test "a row that may be in the period is refused by its own file and line" with scenarios {
  with_tool(() => {
    expect run_command("- {september}", input: year + "2026-09-02,North,lots,Dog")
      == refusal(1, "-, line 8: the cost \"lots\" isn't an amount like 12.50")
    expect run_command("- {september}", input: year + "9/2/26,North,1,Dog")
      == refusal(1, "-, line 8: the date \"9/2/26\" isn't one like 2026-09-30")
    expect run_command("- {september}", input: year + "2026-01-02,2026-09-02,North,1,Dog").stderr
      .starts_with("pareto: -, line 8: ")

    write_file("p.csv", "date,route,pickups\n2026-08-03,North,9\n,North,9")
    expect run_command("- -p p.csv {september}", input: year)
      == refusal(1, "p.csv, line 3: the date \"\" isn't one like 2026-09-30")

    // South's only pickups were due in August.
    write_file("p.csv", "date,route,pickups\n2026-08-31,South,9\n2026-09-30,North,9")
    expect run_command("- -p p.csv --field route {september}", input: year)
      == refusal(1, "-, line 5: route \"South\" has no scheduled pickups")
  })
}

test "a row outside the period is refused if it can't be read" with scenarios {
  list = "date,route,cost,causes\n2026-09-02,A,3.00,Late\n"
  with_tool(() => {
    expect run_command("- --text --from 2026-09-01", input: list + "2026-08-01,A,abc,Late")
      == refusal(1, "-, line 3: the cost \"abc\" isn't an amount like 12.50")
    write_file("p.csv", "date,route,pickups\n2026-09-02,A,100\n2026-09-02,B,200\n2026-08-01,A,lots")
    expect run_command("- --text -p p.csv --from 2026-09-01", input: list)
      == refusal(1, "p.csv, line 4: \"lots\" isn't a whole number of pickups")
  })
}

test "a readable row outside the period needn't match, be filled in or add up" with scenarios {
  schedule = "date,route,pickups\n2026-09-01,North,9\n2026-09-01,South,9\n"
  closed = "2026-03-02,Harbor,92233720368547758.07,Dog\n".repeat(2)
  with_tool(() => {
    options = "--field route {september}"
    untidy = report_on(year + closed, schedule + "2026-03-02,,7", options)
    expect untidy == report_on(year + "2026-03-02,North,1,Dog\n".repeat(2), schedule, options)
  })
}

test "cutting a schedule doesn't turn its total into a route" with scenarios {
  // Both routes miss 10 in 1,000.
  list = "date,route,cost,causes\n"
    + "2026-09-07,Big,1,Blocked\n".repeat(500)
    + "2026-09-07,Small,1,Blocked\n".repeat(2)
  schedule =
    "date,route,pickups\n2026-08-03,Big,70000\n2026-09-07,Big,50000\n2026-09-07,Small,200\n"
  with_tool(() => {
    write_file("p.csv", schedule + "2026-09-30,Total,{each(120_200, 50_200)}")
    expect run_command("- -p p.csv {september}", input: list)
      == refusal(1, "p.csv, line 5: this row is the total of the others; remove it")

    // A total that's dated outside the period plays no part.
    expect report_on(list, schedule + "2026-12-31,Total,120200", september)
      == report_on(list, schedule, september)
  })
}

test "a total of the whole schedule is refused in a period that has no end" with scenarios {
  list = "date,route,cost,causes\n2026-09-07,Big,1.00,Late\n"
  schedule = """
    date,route,pickups
    2026-08-03,Big,700
    2026-09-07,Big,500
    2026-09-07,Small,20
    2026-09-30,Total,1220
    """
  with_tool(() => {
    write_file("p.csv", schedule)
    expect run_command("- --text -p p.csv --from 2026-09-01", input: list)
      == refusal(1, "p.csv, line 5: this row is the total of the others; remove it")
  })
}

const sample_list: Str = embed "../examples/missed.csv"
const sample_schedule: Str = embed "../examples/pickups.csv"

test "blank trucks in the sample are refused, and don't hide Friday" with scenarios {
  var list = ""
  for at, row in sample_list.lines() {
    var cells = row.split(',').list()
    if at % 10 == 9 { cells[2] = "" }
    list.add("{cells.join(",")}\n")
  }

  with_tool(() => {
    write_file("p.csv", sample_schedule + "Downtown,,Monday,100")
    expect run_command("- --text -p p.csv", input: list) == blank_refusal("p.csv", 82, "truck")
    expect run_command("- --text -p p.csv --field route --field weekday", input: list).stdout
      .contains("Ran out of shift time. By weekday: Friday stands out")
    write_file("p.csv", sample_schedule)
    expect run_command("- --text -p p.csv", input: list) == blank_refusal("-", 10, "truck")
  })
}

test "a blank in the schedule is refused, whether or not a miss has one" with scenarios {
  list = "route,truck,cost,causes\nNorth,T1,10.00,Late\n"
    + "North,{each("T1", "")},10.00,Late\n".repeat(7)
  with_tool(() => {
    write_file("p.csv", "route,truck,pickups\nNorth,T1,5000\nSouth,T2,5000\nNorth,,100")
    expect run_command("- --text -p p.csv", input: list) == blank_refusal("p.csv", 4, "truck")
  })
}

test "a blank doesn't matter in a field that isn't used" with scenarios {
  list = "date,route,truck,cost,causes\n2027-01-04,North,T1,20,Late\n2027-01-11,South,,20,Late"
  schedule = """
    date,route,truck,pickups
    2027-01-04,North,T1,400
    2027-01-11,South,,500
    2027-01-18,South,T2,100
    """
  expected = """
    out of: route. Rates are misses per 1,000 pickups.

    Late. By route: none stands out beyond luck
      North        2.50    1 of 400
      South        1.67    1 of 600
      Whole fleet  2.00  2 of 1,000

    """
  with_tool(() => {
    expect report_on(list, schedule, "--field route").ends_with(expected)
    expect report_on(list, schedule, "--field route --event truck").contains("came in 2 events")
  })
}

type Heading = truck | crew

// A row that may have a gap. Only a row of the schedule can be idle, with no pickups.
data Entry { gap: Heading?, is_kept: Bool, is_idle: Bool }
type Entries = List<Entry> where it.size <= 3

fn Entry.row(self, filler: Str) -> Text {
  cells = Heading.all.map(heading => if @gap == heading { filler } else { "X" })
  "{if @is_kept { "2026-09-07" } else { "2026-08-03" }},R,{cells.join(",")}"
}

fn run_with_gaps(misses: [Entry], shifts: [Entry], filler: Str, options: Str) -> CommandResult {
  var list = "date,route,truck,crew,cost,causes\n", schedule = "date,route,truck,crew,pickups\n"
  for miss in misses { list.add("{miss.row(filler)},1,Late\n") }
  for shift in shifts {
    schedule.add("{shift.row(filler)},{if shift.is_idle { 0 } else { 9 }}\n")
  }

  write_file("p.csv", schedule + "2026-09-07,R,X,X,50\n2026-09-07,S,Y,Y,70")
  run_command("- --text -p p.csv {options}", input: list + "2026-09-07,R,X,X,1,Late")
}

test "a blank that would count in a rate is refused where it is, and any other changes nothing" (
  misses: Entries,
  shifts: Entries,
  only_field: Heading?,
) with scenarios {
  var refusals = List<CommandResult>()
  for (file, entries) in [("-", misses), ("p.csv", shifts)] {
    for at, entry in entries {
      gap = entry.gap else continue
      counts = entry.is_kept and (file == "-" or not entry.is_idle)
      is_used = only_field is none or only_field == gap
      if counts and is_used { refusals.push(blank_refusal(file, at + 2, gap.name)) }
    }
  }

  options = if only_field is some(field) { "{september} --field {field.name}" } else { september }
  with_tool(() => {
    ran = run_with_gaps(misses, shifts, "", options)
    if refusals.is_empty() {
      expect ran.exit_code == 0 and ran == run_with_gaps(misses, shifts, "X", options)
    } else {
      expect refusals.has(ran)
    }
  })
}

test "a column that's blank throughout both files does no harm" with scenarios {
  (column, fields) = each(("notes", "route, notes"), ("date", "route, date, weekday"))
  list = "Big,1,Late,\n".repeat(30) + "Small,1,Late,\n".repeat(20)
  schedule = "Big,9000,\nSmall,500,\n"
  with_tool(() => {
    without = report_on("route,cost,causes,\n{list}", "route,pickups,\n{schedule}")
    expect without.contains("Small stands out")
    expect report_on("route,cost,causes,{column}\n{list}", "route,pickups,{column}\n{schedule}")
      == without.replace("out of: route", "out of: {fields}")
  })
}

test "a column is still blank throughout if only a row with no pickups fills it in" with scenarios {
  list = "route,truck,cost,causes\n" + "North,,20.00,Late\n".repeat(6) + "South,,20.00,Late\n"
  schedule = "route,truck,pickups\nNorth,,600\nSouth,,4000\nHarbor,T9,0\n"
  expected = """
    1 of 1 cause accounts for 100% of the cost of missed pickups
    7 missed pickups cost $140.00. One with several causes is shared equally among them.

    Cause     Cost  Running  Rank     Leader      Led in
    Late   $140.00     100%  1, firm  dependable    100%

    The incidents were resampled 1,000 times (seed 1). A firm rank or a dependable leader held in at least 95% of the resamples.

    Each leader is shown by the field that concentrates it most, out of: route, truck. Rates are misses per 1,000 pickups.

    Late. By route: North stands out
      North         10.0    6 of 600  stands out
      South        0.250  1 of 4,000
      Whole fleet   1.52  7 of 4,600

    """
  with_tool(() => { expect report_on(list, schedule) == expected })
}

test "a column that's blank throughout one file is refused there" with scenarios {
  with_tool(() => {
    write_file("p.csv", "route,truck,pickups\nR,,5\nS,,5")
    expect run_command("- -p p.csv", input: "route,truck,cost,causes\nR,,1,A\nR,T1,1,A")
      == blank_refusal("p.csv", 2, "truck")
    write_file("p.csv", "route,truck,weekday,pickups\nR,T1,Monday,5\nS,T1,Friday,5")
    expect run_command("- -p p.csv", input: "route,truck,cost,causes\nR,,1,A")
      == blank_refusal("-", 2, "truck")
    expect run_command("- -p p.csv", input: "route,date,cost,causes\nR,,1,A")
      == blank_refusal("-", 2, "date")
  })
}

test "extra spacing doesn't split the top cause" with scenarios {
  list = "route,cost,causes\n"
    + "A,30,Snow\n".repeat(45)
    + "A,30,Late start\n".repeat(30)
    + "A,30,Late  start\n".repeat(30)
  with_tool(() => {
    expect report_on(list).lines()[4].starts_with("Late start  $1,800.00 ")
  })
}

test "a name is shown as first spelled, with its spacing tidied" with scenarios {
  list = """
    route,cost,causes
    Old  Town,30.00,Late  start
    Old Town,30.00,late start;Late\u{a0}start
    North,90.00,Snow
    North,30.00,Late\tstart
    Old\u{a0}Town,30.00,Late start\u{200b}
    """
  expected = """
    1 of 2 causes accounts for 57% of the cost of missed pickups
    5 missed pickups cost $210.00. One with several causes is shared equally among them.

    Cause          Cost  Running  Rank                Leader           Led in
    Late start  $120.00      57%  1, too few to tell  too few to tell
    Snow         $90.00     100%  2, too few to tell

    The incidents were resampled 1,000 times (seed 1). A firm rank or a dependable leader held in at least 95% of the resamples.

    Each leader is shown by the field that concentrates it most, out of: route. Rates are misses per 1,000 pickups.

    Late start. By route: none stands out beyond luck
      Old Town     6.00    3 of 500
      North        1.00  1 of 1,000
      Whole fleet  2.67  4 of 1,500

    """
  schedule = "route,pickups\nOld Town,400\nNorth,1000\nOld   Town,100"
  with_tool(() => { expect report_on(list, schedule, "--cutoff 50") == expected })
}

table Space        | typed: Str {
  plain            | " "
  tab              | "\t"
  line_feed        | "\n"
  windows_line_end | "\r\n"
  no_break         | "\u{a0}"
  narrow           | "\u{202f}"
  ideographic      | "\u{3000}"
}

table Unseen          | typed: Str {
  nothing             | ""
  zero_width          | "\u{200b}"
  word_joiner         | "\u{2060}"
  zero_width_no_break | "\u{feff}"
}

type Gap = List<(Space, Unseen)> where 1 <= it.size <= 3
type Gaps = List<Gap> where 1 <= it.size <= 7

// Takes the gaps in turn. Each _ becomes a whole gap, and each ~ just a part that has no width.
fn spaced(template: Str, gaps: Gaps) -> Text {
  var text = "", used = 0
  for c in template.chars {
    gap = gaps[used % gaps.size]
    match c {
      '_' => text.add(gap.map(((space, unseen)) => "{space.typed}{unseen.typed}").join(""))
      '~' => text.add(gap[0].1.typed)
      else => text.push_char(c)
    }

    if c is '_' | '~' { used += 1 }
  }

  text
}

// Every kind of name is here, and so are blank ones. The picture doesn't give any line's number.
fn spaced_chart(gaps: Gaps) -> Text {
  var list = `"work_or~der","~route_","truck_no",cost,causes,"_"` + "\n"
  for job in 0..6 {
    list.add("\"~Job_{job}_\",\"Old_To~wn\",\"T_1\",30,\"La~te_start;_;late_start~\",\n".repeat(2))
    list.add("\"~_\",\"_North\",\"T_2\",20,\"Lift_arm_;_Ot~her\",\n\"_\",~,,,~,\n")
  }

  schedule = """
    route,"_truck_no",pick~ups
    "Old_Town~","T_1",20
    "~old_town","T_1~",30
    Nor~th,"T_2",9000
    """
  write_file("p.csv", spaced(schedule, gaps))
  names = ["--field", "route", "--field", "truck_no", "--event", "work_order~"]
  options = names.map(name => "'{spaced(name, gaps)}'").join(" ")
  run_command("- -p p.csv {options}", input: spaced(list, gaps)).stdout
}

test "no spacing in a cause, group, heading or event changes the chart" (gaps: Gaps)
    with scenarios {
  with_tool(() => {
    plain = spaced_chart([[(:plain, :nothing)]])
    expect plain.contains("came in 12 events") and plain.contains("By route: Old Town stands out")
    expect spaced_chart(gaps) == plain
  })
}

test "spacing alone is a blank, and doesn't hide a total" with scenarios {
  unseen = each("\u{200b}", "\u{200b} \u{2060}")
  heading = "route,truck,cost,causes"
  with_tool(() => {
    expect run_command("-", input: "{heading}\n{unseen},T1,1,A")
      == refusal(1, "-, line 2: the route is blank")
    expect run_command("-", input: "{heading}\nR,T1,1,{unseen};")
      == refusal(1, "-, line 2: no cause is given; write Other if it's unknown")
    for (row, refused) in [
      ("{unseen},T1,9", refusal(1, "p.csv, line 3: the route is blank")),
      ("R,{unseen},9", blank_refusal("p.csv", 3, "truck")),
      (
        "To\u{200b}tal,T1,5",
        refusal(1, "p.csv, line 3: this row is the total of the others; remove it"),
      ),
    ] {
      write_file("p.csv", "route,truck,pickups\nR,T1,5\n{row}")
      expect run_command("- -p p.csv", input: "{heading}\nR,T1,1,A") == refused
    }
  })
}

test "spacing inside a number or a date isn't guessed at" with scenarios {
  gap = each(" ", "\u{a0}", "\u{200b}")
  row = each("2026-09-02,R,12{gap}50,A", "2026-09-{gap}02,R,1,A")
  with_tool(() => {
    expect run_command("- {september}", input: year + row).stderr.starts_with("pareto: -, line 8: ")
  })
}

test "a route that has a miss isn't a total, though it equals last month's pickups" with scenarios {
  list = "date,route,truck,cost,causes\n2026-10-05,Total Wine Plaza,T1,10,Late\n"
    + "2026-09-01,Harbor,,5,Snow"
  schedule = """
    date,route,hauler,pickups
    2026-09-28,Total Wine Plaza,Total Waste,40
    2026-10-05,Total Wine Plaza,Total Waste,40
    2026-10-05,North,Total Waste,80
    2026-10-05,South,Total Waste,700
    """
  expected = """
    Late. By route: none stands out beyond luck
      Total Wine Plaza  25.0   1 of 40
      North                0   0 of 80
      South                0  0 of 700
      Whole fleet       1.22  1 of 820

    """
  with_tool(() => {
    expect report_on(list, schedule, "--field route --from 2026-10-01").ends_with(expected)
  })
}

test "two equal routes aren't totals because of their hauler's name" with scenarios {
  schedule = "route,hauler,pickups\nR1,Total Waste,500\nR2,Total Waste,500"
  with_tool(() => { expect report_on(missed, schedule).contains("2 of 1,000\n") })
}

// With so few sizes, a row often equals the sum of the others, or of those above it.
type Stops = List<(Choice, Bool)> where 1 <= it.size <= 4

test "the word total in the names of real routes and their one hauler changes nothing" (
  stops: Stops,
  has_period: Bool,
) with scenarios {
  var list = "date,cost,causes,route\n", schedule = "date,route,hauler,pickups\n"
  for at, (size, is_kept) in stops {
    is_left_out = has_period and at > 0 and not is_kept
    date = if is_left_out { "2026-08-03" } else { "2026-09-07" }
    hauler = if is_left_out { "City" } else { ["Total Waste", "Total  waste"][at % 2] }
    list.add("{date},1,Late,Total  WINE {at}\n")
    schedule.add("{date},Total Wine {at},{hauler},{size + 1}\n")
  }

  options = if has_period { september } else { "" }
  with_tool(() => {
    renamed = report_on(list.replace("Total", "Motel"), schedule.replace("Total", "Motel"), options)
    expect report_on(list, schedule, options) == renamed.replace("Motel", "Total")
  })
}

test "a sum is still a total unless the files show its name to be real" with scenarios {
  list = "date,route,truck,,cost,causes\n2026-09-07,A,Totals,Totals,1,Late\n"
    + "2026-08-03,Totals,T1,,1,Late\n2026-09-07,Grand TOTAL,T1,,1,Late"
  names = each(
    "Totals,Total Waste,",       // Only a miss that's left out, or another column, has it.
    "A,Total Waste,Totals",      // Columns with no heading aren't the same column.
    "Grand TOTAL,Total Waste,",  // A miss has it, but it ends in "total".
    "Grand total\u{200b},Total Waste,",
    "A,Total Haulage,",  // The other rows have another hauler.
  )
  schedule = "date,route,hauler,,pickups\n2026-08-03,A,City,,5\n"
    + "2026-09-07,A,Total Waste,,30\n2026-09-07,B,Total Waste,,70\n"
  total = refusal(1, "p.csv, line 5: this row is the total of the others; remove it")
  with_tool(() => {
    write_file("p.csv", schedule + "2026-09-07,{names},{each(100, 105)}")
    expect run_command("- -p p.csv {september}", input: list) == total
  })
}

test "a name on every row makes a total if it ends in that word, or an idle row lacks it"
    with scenarios {
  with_tool(() => {
    rows = each("R1,Subtotal,5\nR2,Subtotal,5", "R1,Total Waste,5\nR2,Total Waste,5\nR3,City,0")
    write_file("p.csv", "route,hauler,pickups\n{rows}")
    expect run_command("missed.csv -p p.csv")
      == refusal(1, "p.csv, line 2: this row is the total of the others; remove it")
  })
}

table Flaw       | miss: Str          | shift: Str {
  word_for_cost  | "A,abc,Late"       | "A,5"
  no_cost        | "A,,Late"          | "A,5"
  negative_cost  | "A,-1,Late"        | "A,5"
  no_route       | " \u{200b},1,Late" | "A,5"
  no_causes      | "A,1, ;"           | "A,5"
  word_for_count | "A,1,Late"         | "A,lots"
  no_count       | "A,1,Late"         | "A,"
  broken_count   | "A,1,Late"         | "A,2.5"
}

test "whatever the period, an unreadable row is refused just as it is without one" (
  flaw: Flaw,
  day: Day,
  above: Choice,
  ends: (Day, Day),
) with scenarios {
  (first, last) = (dates[min(ends.0, ends.1)], dates[max(ends.0, ends.1)])
  var misses = List.filled(2, "{first},A,1,Late"), shifts = List.filled(2, "{first},A,9")
  misses.insert(above, "{dates[day]},{flaw.miss}")
  shifts.insert(above, "{dates[day]},{flaw.shift}")
  list = "date,route,cost,causes\n{misses.join("\n")}"
  with_tool(() => {
    write_file("p.csv", "date,route,pickups\n{shifts.join("\n")}")
    refused = run_command("- -p p.csv", input: list)
    expect refused.exit_code == 1 and refused.stdout == ""
    expect refused.stderr.contains(", line {above + 2}: ")
    expect run_command("- -p p.csv --from {first} --to {last}", input: list) == refused
  })
}

test "of several faults in a schedule, the same one is always reported" with scenarios {
  most = "2026-09-07,A,{Int.max_value()}\n"
  (one, total) = ("2026-09-07,A,1\n", "2026-09-07,Total,1\n")
  (no_count, no_date, no_route) = ("2026-09-07,A,x\n", "x,A,1\n", "2026-09-07,,1\n")
  bad_count = "\"x\" isn't a whole number of pickups"
  bad_date = "the date \"x\" isn't one like 2026-09-30"
  too_many = "the pickups are too many to add up"
  is_total = "this row is the total of the others; remove it"
  blank_route = "the route is blank"
  (rows, if_whole, if_cut) = each(
    (most + one + no_count, "3: {too_many}", "4: {bad_count}"),
    (no_date + no_count, "3: {bad_count}", "3: {bad_count}"),
    (one + total + no_date, "3: {is_total}", "4: {bad_date}"),
    (one + total + most, "4: {too_many}", "3: {is_total}"),
    (no_route + most, "3: {too_many}", "3: {too_many}"),
    (no_route + total, "2: {blank_route}", "3: {is_total}"),
    (one + total + no_route, "3: {is_total}", "3: {is_total}"),
    ("2026-08-03,A,9\n" + one + total + no_route, "5: {blank_route}", "4: {is_total}"),
  )
  with_tool(() => {
    // The field is a fault too, and the last to be reported.
    command = "- -p p.csv --field crew"
    write_file("p.csv", "date,route,pickups\n{rows}")
    expect run_command(command, input: year) == refusal(1, "p.csv, line {if_whole}")
    expect run_command("{command} {september}", input: year) == refusal(1, "p.csv, line {if_cut}")
  })
}
