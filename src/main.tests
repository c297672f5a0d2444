// These tests run the real main on a simulated machine. Those here are about its input and output.
// The rest are in command/, by subject, and share these helpers.
import server/scenarios { CommandResult, check_all_or_nothing, run_command, write_file }

pub const missed = """
  route,cost,causes
  R1,100.00,Blocked;Snow;Late
  R2,50.00,blocked
  R2,10.00,Other
  """

pub const year = """
  date,route,cost,causes
  2026-10-01,North,900.00,Snow
  2026-09-30,North,40.01,Blocked;Late
  2026-08-31,South,70.00,Other
  2026-09-01,South,60.00,Blocked
  2025-09-15,North,50.00,Late
  2026-09-15,North,9.99,Dog

  """

pub const september = "--from 2026-09-01 --to 2026-09-30"

pub const dates: List<Text> = ["2025-12-31", "2026-01-01", "2026-02-28", "2026-03-01", "2027-01-01"]

pub type Day = Int where 0 <= it <= 4
pub type Choice = Int where 0 <= it <= 2

pub fn with_tool(scene: fn()) {
  scenarios.run(main, autostart: false, files: [("missed.csv", missed)], scene)
}

pub fn refusal(exit_code: u8, message: Str) -> CommandResult {
  CommandResult { exit_code, stderr: "pareto: {message}\n" }
}

pub fn blank_refusal(file: Str, line: Int, column: Str) -> CommandResult {
  advice = "fill it in, or choose other fields with --field"
  refusal(1, "{file}, line {line}: the {column} is blank; {advice}")
}

// Returns the text report on files that are accepted. The schedule is saved as p.csv.
pub fn report_on(list: Str, schedule: Str? = none, options: Str = "") -> Text {
  var command = "- --text {options}"
  if schedule is some(rows) {
    write_file("p.csv", rows)
    command.add(" --pickups p.csv")
  }

  ran = run_command(command, input: list)
  expect ran.exit_code == 0 and ran.stderr == ""
  ran.stdout
}

test "the chart is the same whether it's printed or saved" with scenarios {
  with_tool(() => {
    printed = run_command("missed.csv").stdout
    expect printed.starts_with("<svg ") and printed.ends_with("</svg>\n")
    expect run_command("missed.csv -o chart.svg") == CommandResult {}
    expect scenarios.read_file("chart.svg") == printed
  })
}

test "each kind of failure has its exit code, and saves nothing" with scenarios {
  with_tool(() => {
    write_file("bad.csv", "route,cost,causes\nR1,lots,Snow")
    expect run_command("bad.csv -o out")
      == refusal(1, "bad.csv, line 2: the cost \"lots\" isn't an amount like 12.50")
    write_file("bad.csv", concat(["route,cost,causes\nR1,1,Caf", [0xe9]]))
    expect run_command("bad.csv -o out") == refusal(1, "bad.csv, line 2: the file isn't UTF-8 text")
    expect run_command("- -o out", input: "route,cost,causes\nR1,0,Snow")
      == refusal(1, "-: every cost is zero; try --by count")
    expect run_command("x -o out") == refusal(2, "\"x\": no such file or folder")
    expect run_command("missed.csv -o ./missed.csv") == refusal(2, "--out names an input file")
    expect run_command("missed.csv -o out --top 0").exit_code == 2
    expect run_command("missed.csv -o nowhere/out").exit_code == 3
    expect scenarios.read_file("out") is none
  })
}

test "the output can't replace the schedule, even by another path" with scenarios {
  schedule = "route,pickups\nA,5\nB,5\n"
  with_tool(() => {
    write_file("missed.csv", "route,cost,causes\nA,1,Late\n")
    write_file("p.csv", schedule)
    expect run_command("missed.csv -p p.csv -o ./p.csv") == refusal(2, "--out names an input file")
    expect scenarios.read_file("p.csv") == schedule
  })
}

test "whatever fails, the saved file is the old one or the new one" with scenarios {
  with_tool(() => {
    write_file("out", "last month's")
    check_all_or_nothing("missed.csv -o out")
  })
}
