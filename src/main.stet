// The `pareto` command. This is the only module that reads or writes anything.
import cli
import io
import system
import time { Date }
import ./analysis { Inputs }
import ./chart
import ./counts
import ./incidents
import ./periods { Cut, Period }
import ./ranking { BarCount, Measure, Percent, Rules }
import ./schedules { Schedule }
import ./sheet { Problem, Sheet }
import ./text_report

// Charts the few causes behind most missed pickups. MISSED is a CSV file, or - for standard input,
// with the columns route, cost and causes. Put semicolons between causes.
data Options {
  missed: cli.FileOrDash,
  pickups: cli.File?,        // a CSV schedule, with a pickups column and fields such as route
  fields: List<Text>,        // break causes down only by this field
  events: List<Text>,        // rows that agree in each such column are one event
  from: Date?,               // chart only the days from this one on, written as 2026-09-01
  to: Date?,                 // chart only the days up to and including this one
  out: cli.File?,            // save to this file, and print nothing
  text: Bool,                // write the findings as text in place of an SVG chart
  measure: Measure = :cost,  // what to rank the causes by
  top: BarCount = 8,         // how many causes get a bar of their own
  cutoff: Percent = 80,      // the share of the named causes' total that the leaders cover
  seed: Int = 1,             // the same seed gives the same resamples
}
  where fields.is_empty() or pickups is not none, "--field needs --pickups",
    if from is some(first) and to is some(last) { first <= last }, "--from is later than --to"

Options is cli.Cli {
  missed as "MISSED",
  pickups as "-p --pickups",
  fields as "--field NAME",
  events as "--event COLUMN",
  from as "--from DATE",
  to as "--to DATE",
  out as "-o --out",
  measure as "--by",
  cutoff as "--cutoff PERCENT"
}

type Failure =
  | bad_data(file: Text, problem: Problem)
  | output_is_input
  | read_failed(Text)
  | write_failed(Text)

fn run(options: Options) {
  // Nothing is printed or saved if the schedule was refused.
  claim before io.save_or_print(_, _) { options.pickups is none or schedules.read returned _ }

  // That's the only way to write a file, and it comes after the check on the inputs.
  claim never uses files except [files.read, io.save_or_print]
  claim before io.save_or_print(_, _) { refuse_to_overwrite returned _ }

  // The list was accepted too, and the missed pickups that are charted and those left out add up
  // to all of it.
  claim before io.save_or_print(_, _) {
    any analysis.analyze(_, _, _, _) returned shown {
      any read_sheet(_, name) returned whole {
        name == options.missed.text()
          and shown.incident_count + (shown.cut?.left_out else 0) == whole.rows.size
      }
    }
  }

  // Every row of each file was readable, whether it's inside the period or not.
  claim before io.save_or_print(_, _) {
    any read_sheet(_, name) returned whole {
      name == options.missed.text() and incidents.is_readable(whole)
    }
  }

  claim before io.save_or_print(_, _) {
    if options.pickups is some(file) {
      any read_sheet(_, name) returned whole { name == file.text() and counts.are_readable(whole) }
    }
  }

  refuse_to_overwrite(options)
  period = Period.of(options.from, options.to)
  (missed, cut) = load_list(options.missed, period)
  inputs = Inputs { schedule: load_schedule(options, missed, period), missed, cut }
  rules = Rules { measure: options.measure, top: options.top, cutoff: options.cutoff }
  found = analysis.analyze(inputs, rules, options.seed, options.events) catch problem {
    fail Failure.bad_data(options.missed.text(), problem)
  }

  output = if options.text { text_report.write(found) } else { chart.draw(found) }
  io.save_or_print(options.out?.path(), add => add(output)) catch e {
    fail Failure.write_failed("{e}")
  }
}

fn refuse_to_overwrite(options: Options) {
  out = options.out else return
  found = io.stat(out.path()) catch e { fail Failure.write_failed("{e}") }
  existing = found else return
  if is_read_from(options.missed.path(), existing)
      or (options.pickups is some(schedule) and is_read_from(schedule.path(), existing)) {
    fail Failure.output_is_input
  }
}

// An input with no path is standard input, which may be redirected from a file.
fn is_read_from(input: Path?, file: io.Stat) -> Bool {
  path = input else return Stdin.stat_file() is :ok(source) and source.is_same_file(file)
  found = io.stat(path) catch e { fail Failure.read_failed("{e}") }
  found is some(source) and source.is_same_file(file)
}

fn read_sheet(path: Path?, name: Str) -> Sheet {
  bytes = io.reader_or_stdin(path).read_all() catch e { fail Failure.read_failed("{e}") }
  sheet.parse(bytes) catch problem { fail Failure.bad_data(name, problem) }
}

// Returns the rows to chart, and how they were cut if a period was named.
fn load_list(file: cli.FileOrDash, period: Period?) -> (Sheet, Cut?) {
  var missed = read_sheet(file.path(), file.text())
  days = period else return (missed, none)
  cut = {
    // The analysis only sees the rows that are kept, so it can't refuse the others.
    incidents.refuse_unreadable(missed)
    periods.cut_list(edit missed, days)
  } catch problem {
    fail Failure.bad_data(file.text(), problem)
  }

  (missed, cut)
}

fn load_schedule(options: Options, missed: Sheet, period: Period?) -> Schedule? {
  file = try options.pickups
  table = read_sheet(file.path(), file.text())
  schedules.read(table, missed, period, options.fields) catch problem {
    fail Failure.bad_data(file.text(), problem)
  }
}

fn report_error(exit_code: u8, message: Str) -> u8 {
  io.report(exit_code, "pareto: {system.unquoted_line(message)}")
}

fn main() -> u8 {
  options = cli.read<Options>("pareto") catch e { return cli.report(e) }
  run(options) catch failure {
    return match failure {
      :bad_data(file, problem) => {
        place = if problem.line is some(line) { "{file}, line {line}" } else { file }
        report_error(1, "{place}: {problem.message}")
      }
      :output_is_input => report_error(2, "--out names an input file")
      :read_failed(message) => report_error(2, message)
      :write_failed(message) => report_error(3, "couldn't write the output: {message}")
    }
  }

  0
}
