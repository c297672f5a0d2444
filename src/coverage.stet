// A rate is only right if both files cover the same days. This notices when they may not.
import time { Date }
import ./periods { Period }
import ./sheet { Sheet }

pub type Caveat =
  | undated             // A period was named, but the schedule has no dates to cut it by.
  | overhang(Overhang)  // The schedule runs well past the list's days.

// Of all the scheduled `pickups`, `outside` are dated before the first miss or after the last.
pub data Overhang { first: Date, last: Date, outside: Int, pickups: Int }

pub fn find_caveat(schedule: Sheet, row_pickups: [Int], missed: Sheet, period: Period?) -> Caveat? {
  if period is not none and schedule.find_column("date") is none { return :undated }
  :overhang(try find_overhang(schedule, row_pickups, missed))
}

// Returns none if at most a tenth of the pickups are outside, or a row of either file has no
// readable date.
fn find_overhang(schedule: Sheet, row_pickups: [Int], missed: Sheet) -> Overhang? {
  due_dates = try dates_of(schedule)
  miss_dates = try dates_of(missed)
  (first, last) = (try miss_dates.min(), try miss_dates.max())
  var outside = 0
  for at, date in due_dates {
    if date < first or date > last { outside += row_pickups[at] }
  }

  pickups = row_pickups.sum()
  if outside > pickups / 10 { Overhang { first, last, outside, pickups } } else { none }
}

fn dates_of(table: Sheet) -> List<Date>? {
  column = try table.find_column("date")
  var dates = List<Date>()
  for row in table.rows { dates.push(try Date.read(row.cells[column])) }
  dates
}
