import ./schedules

fn period_of(from: Str, to: Str) -> Period {
  Period.of(Date.read(from), Date.read(to)) else panic("neither end is a date")
}

fn september() -> Period { period_of("2026-09-01", "2026-09-30") }

// Returns the lines that are kept, and how many rows are left out.
fn cut(list: Str, period: Period) -> (List<Size>, Size) {
  var missed = sheet.parse(list)
  left_out = cut_list(edit missed, period).left_out
  (missed.rows.map(row => row.line), left_out)
}

expect Period.of(none, none) is none

test "both ends are included, in any order of rows, and rows keep their lines" {
  list = "date\n2026-10-01\n2026-09-30\n2026-08-31\n\n2026-09-01\n2025-09-15\n9999-12-31"
  expect cut(list, september()) == ([3, 6], 4)
  expect cut(list, period_of("2026-09-01", "")) == ([2, 3, 6, 8], 2)
  expect cut(list, period_of("", "2026-09-30")) == ([3, 4, 6, 7], 2)
  expect cut(list, period_of("2026-09-30", "2026-09-30")) == ([3], 5)
  expect cut(list, period_of("0001-01-01", "9999-12-31")) == ([2, 3, 4, 6, 7, 8], 0)
}

test "a date that can't be read is refused by its line, in either file" {
  date = each("", "2026-09-31", "2025-02-29", "9/15/2026", "2026-9-15", "2026-09-15 08:00", "Total")
  file = "date,pickups\n2026-09-15,5\n{date},{each(0, 5)}"
  expect cut(file, september()) fails Problem { line: 3, .. }
  missed = sheet.parse("date\n2026-09-07")
  expect schedules.read(sheet.parse(file), missed, september(), []) fails Problem { line: 3, .. }
}

expect cut("route\nR1", september()) fails Problem { message: "there is no \"date\" column", .. }

expect cut(each("date", "date\n2026-10-01"), september()) fails Problem {
  message: "there are no missed pickups in the period",
  ..,
}
