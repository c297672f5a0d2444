// Notices a schedule that runs well past the list's days, which then count as having no misses.
import time { Date }
import ./counts
import ./sheet { Sheet }

// Of all the scheduled `pickups`, `outside` are dated before the first miss or after the last.
pub data Overhang { first: Date, last: Date, outside: Int, pickups: Int }

// Returns none if at most a tenth of the pickups are outside, or a row of either file has no
// readable date. Any failure is about the schedule.
pub fn find_overhang(schedule: Sheet, missed: Sheet) -> Overhang? {
  due_dates = try dates_of(schedule)
  miss_dates = try dates_of(missed)
  (first, last) = (try miss_dates.min(), try miss_dates.max())
  row_pickups = counts.read(schedule, must_add_up: true)
  var outside = 0
  for at, date in due_dates {
    if date < first or date > last { outside += row_pickups[at] }
  }

  pickups = row_pickups.sum()
  if outside > pickups / 10 { Overhang { first, last, outside, pickups } } else { none }
}

fn dates_of(table: Sheet) -> List<Date>? {
  column = try table.find_column("date")
  var dates = List<Date>()
  for row in table.rows { dates.push(try Date.read(row.cells[column])) }
  dates
}
