fn period_of(from: Str, to: Str) -> Period {
  Period.of(Date.read(from), Date.read(to)) else panic("neither end is a date")
}

fn september() -> Period { period_of("2026-09-01", "2026-09-30") }

// Returns the lines that are kept, and how many rows are left out.
fn cut(list: Str, period: Period) -> (List<Size>, Size) {
  var missed = sheet.parse(list)
  left_out = cut_list(edit missed, period).left_out
  (missed.rows.map(row => row.line), left_out)
}

// Returns September's part of a schedule, and whether it has no dates.
fn cut_schedule(text: Str) -> (Sheet, Bool) {
  var schedule = sheet.parse(text), made = Cut { period: september(), left_out: 0 }
  made.extend_to(edit schedule, sheet.parse("date\n2026-09-07"))
  (schedule, made.is_schedule_undated)
}

expect Period.of(none, none) is none

test "both ends are included, in any order of rows, and rows keep their lines" {
  list = "date\n2026-10-01\n2026-09-30\n2026-08-31\n\n2026-09-01\n2025-09-15\n9999-12-31"
  expect cut(list, september()) == ([3, 6], 4)
  expect cut(list, period_of("2026-09-01", "")) == ([2, 3, 6, 8], 2)
  expect cut(list, period_of("", "2026-09-30")) == ([3, 4, 6, 7], 2)
  expect cut(list, period_of("2026-09-30", "2026-09-30")) == ([3], 5)
  expect cut(list, period_of("0001-01-01", "9999-12-31")) == ([2, 3, 4, 6, 7, 8], 0)
}

test "a date that can't be read is refused by its line, in either file" {
  date = each("", "2026-09-31", "2025-02-29", "9/15/2026", "2026-9-15", "2026-09-15 08:00", "Total")
  file = "date,pickups\n2026-09-15,5\n{date},{each(0, 5)}"
  expect cut(file, september()) fails Problem { line: 3, .. }
  expect cut_schedule(file) fails Problem { line: 3, .. }
}

expect cut("route\nR1", september()) fails Problem { message: "there is no \"date\" column", .. }

expect cut(each("date", "date\n2026-10-01"), september()) fails Problem {
  message: "there are no missed pickups in the period",
  ..,
}

test "a schedule is cut only if it has dates" {
  expect cut_schedule(" Date ,pickups\n2026-09-07,5\n2026-10-05,7")
    == (sheet.parse("date,pickups\n2026-09-07,5"), false)
  undated = "weekday,pickups\nMonday,5"
  expect cut_schedule(undated) == (sheet.parse(undated), true)
}

test "pickups that are left out needn't be few enough to add up" {
  outside = "2026-08-03,{Int.max_value()}\n".repeat(3)
  expect cut_schedule("date,pickups\n{outside}2026-09-07,5").0.rows.map(row => row.line) == [5]
}
