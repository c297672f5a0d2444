// Blank cells in a field, which are never blamed.
import server/scenarios { CommandResult, run_command, write_file }
import ../main { blank_refusal, report_on, september, with_tool }

const sample_list: Str = embed "../../examples/missed.csv"
const sample_schedule: Str = embed "../../examples/pickups.csv"

test "blank trucks in the sample are refused, and don't hide Friday" with scenarios {
  var list = ""
  for at, row in sample_list.lines() {
    var cells = row.split(',').list()
    if at % 10 == 9 { cells[2] = "" }
    list.add("{cells.join(",")}\n")
  }

  with_tool(() => {
    write_file("p.csv", sample_schedule + "Downtown,,Monday,100")
    expect run_command("- --text -p p.csv", input: list) == blank_refusal("p.csv", 82, "truck")
    expect run_command("- --text -p p.csv --field route --field weekday", input: list).stdout
      .contains("Ran out of shift time. By weekday: Friday stands out")
    write_file("p.csv", sample_schedule)
    expect run_command("- --text -p p.csv", input: list) == blank_refusal("-", 10, "truck")
  })
}

test "a blank in the schedule is refused, whether or not a miss has one" with scenarios {
  list = "route,truck,cost,causes\nNorth,T1,10.00,Late\n"
    + "North,{each("T1", "")},10.00,Late\n".repeat(7)
  with_tool(() => {
    write_file("p.csv", "route,truck,pickups\nNorth,T1,5000\nSouth,T2,5000\nNorth,,100")
    expect run_command("- --text -p p.csv", input: list) == blank_refusal("p.csv", 4, "truck")
  })
}

test "a blank doesn't matter in a field that isn't used" with scenarios {
  list = "date,route,truck,cost,causes\n2027-01-04,North,T1,20,Late\n2027-01-11,South,,20,Late"
  schedule = """
    date,route,truck,pickups
    2027-01-04,North,T1,400
    2027-01-11,South,,500
    2027-01-18,South,T2,100
    """
  expected = """
    out of: route. Rates are misses per 1,000 pickups.

    Late. By route: none stands out beyond luck
      North        2.50    1 of 400
      South        1.67    1 of 600
      Whole fleet  2.00  2 of 1,000

    """
  with_tool(() => {
    expect report_on(list, schedule, "--field route").ends_with(expected)
    expect report_on(list, schedule, "--field route --event truck").contains("came in 2 events")
  })
}

type Heading = truck | crew

// A row that may have a gap. Only a row of the schedule can be idle, with no pickups.
data Entry { gap: Heading?, is_kept: Bool, is_idle: Bool }
type Entries = List<Entry> where it.size <= 3

fn Entry.row(self, filler: Str) -> Text {
  cells = Heading.all.map(heading => if @gap == heading { filler } else { "X" })
  "{if @is_kept { "2026-09-07" } else { "2026-08-03" }},R,{cells.join(",")}"
}

fn run_with_gaps(misses: [Entry], shifts: [Entry], filler: Str, options: Str) -> CommandResult {
  var list = "date,route,truck,crew,cost,causes\n", schedule = "date,route,truck,crew,pickups\n"
  for miss in misses { list.add("{miss.row(filler)},1,Late\n") }
  for shift in shifts {
    schedule.add("{shift.row(filler)},{if shift.is_idle { 0 } else { 9 }}\n")
  }

  write_file("p.csv", schedule + "2026-09-07,R,X,X,50\n2026-09-07,S,Y,Y,70")
  run_command("- --text -p p.csv {options}", input: list + "2026-09-07,R,X,X,1,Late")
}

test "a blank that would count in a rate is refused where it is, and any other changes nothing" (
  misses: Entries,
  shifts: Entries,
  only_field: Heading?,
) with scenarios {
  var refusals = List<CommandResult>()
  for (file, entries) in [("-", misses), ("p.csv", shifts)] {
    for at, entry in entries {
      gap = entry.gap else continue
      counts = entry.is_kept and (file == "-" or not entry.is_idle)
      is_used = only_field is none or only_field == gap
      if counts and is_used { refusals.push(blank_refusal(file, at + 2, gap.name)) }
    }
  }

  options = if only_field is some(field) { "{september} --field {field.name}" } else { september }
  with_tool(() => {
    ran = run_with_gaps(misses, shifts, "", options)
    if refusals.is_empty() {
      expect ran.exit_code == 0 and ran == run_with_gaps(misses, shifts, "X", options)
    } else {
      expect refusals.has(ran)
    }
  })
}

test "a column that's blank throughout both files does no harm" with scenarios {
  (column, fields) = each(("notes", "route, notes"), ("date", "route, date, weekday"))
  list = "Big,1,Late,\n".repeat(30) + "Small,1,Late,\n".repeat(20)
  schedule = "Big,9000,\nSmall,500,\n"
  with_tool(() => {
    without = report_on("route,cost,causes,\n{list}", "route,pickups,\n{schedule}")
    expect without.contains("Small stands out")
    expect report_on("route,cost,causes,{column}\n{list}", "route,pickups,{column}\n{schedule}")
      == without.replace("out of: route", "out of: {fields}")
  })
}

test "a column is still blank throughout if only a row with no pickups fills it in" with scenarios {
  list = "route,truck,cost,causes\n" + "North,,20.00,Late\n".repeat(6) + "South,,20.00,Late\n"
  schedule = "route,truck,pickups\nNorth,,600\nSouth,,4000\nHarbor,T9,0\n"
  expected = """
    1 of 1 cause accounts for 100% of the cost of missed pickups
    7 missed pickups cost $140.00. One with several causes is shared equally among them.

    Cause     Cost  Running  Rank     Leader      Led in
    Late   $140.00     100%  1, firm  dependable    100%

    The incidents were resampled 1,000 times (seed 1). A firm rank or a dependable leader held in at least 95% of the resamples.

    Each leader is shown by the field that concentrates it most, out of: route, truck. Rates are misses per 1,000 pickups.

    Late. By route: North stands out
      North         10.0    6 of 600  stands out
      South        0.250  1 of 4,000
      Whole fleet   1.52  7 of 4,600

    """
  with_tool(() => { expect report_on(list, schedule) == expected })
}

test "a column that's blank throughout one file is refused there" with scenarios {
  with_tool(() => {
    write_file("p.csv", "route,truck,pickups\nR,,5\nS,,5")
    expect run_command("- -p p.csv", input: "route,truck,cost,causes\nR,,1,A\nR,T1,1,A")
      == blank_refusal("p.csv", 2, "truck")
    write_file("p.csv", "route,truck,weekday,pickups\nR,T1,Monday,5\nS,T1,Friday,5")
    expect run_command("- -p p.csv", input: "route,truck,cost,causes\nR,,1,A")
      == blank_refusal("-", 2, "truck")
    expect run_command("- -p p.csv", input: "route,date,cost,causes\nR,,1,A")
      == blank_refusal("-", 2, "date")
  })
}
