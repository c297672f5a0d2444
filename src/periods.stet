// Cuts a file down to the rows whose dates fall in one period.
import time { Date }
import ./counts
import ./sheet { Problem, Row, Sheet }
import ./totals

// A period includes its ends.
pub type Period = between(Date, Date) | from(Date) | up_to(Date)

// How the files were cut.
pub data Cut {
  period: Period,
  left_out: Size,  // the missed pickups outside the period
  is_schedule_undated: Bool = false,
}

spec fn Period.first_day(self) -> Date? {
  match self {
    :between(first, _) | :from(first) => first
    :up_to(_) => none
  }
}

spec fn Period.last_day(self) -> Date? {
  match self {
    :between(_, last) | :up_to(last) => last
    :from(_) => none
  }
}

spec fn is_within(date: Date, period: Period) -> Bool {
  not (period.first_day() is some(first) and date < first)
    and not (period.last_day() is some(last) and date > last)
}

spec fn date_of(row: Row, column: Size) -> Date? { Date.read(try row.cells.get(column)) }

spec fn is_inside(row: Row, column: Size, period: Period) -> Bool {
  date_of(row, column) is some(date) and is_within(date, period)
}

// Every date was readable, and just the rows inside are left, unchanged and in their order.
pub spec fn is_cut_from(part: Sheet, whole: Sheet, period: Period) -> Bool {
  part.headings == whole.headings
    and whole.find_column("date") is some(column)
    and every row in whole.rows { date_of(row, column) is not none }
    and part.rows == whole.rows.filter(row => is_inside(row, column, period))
}

// Returns none if neither end is given.
pub fn Period.of(from: Date?, to: Date?) -> Period? {
  claim (result is none) == (from is none and to is none)
  claim if result is some(period) { period.first_day() == from and period.last_day() == to }

  match (from, to) {
    (some(first), some(last)) => :between(first, last)
    (some(first), none) => :from(first)
    (none, some(last)) => :up_to(last)
    (none, none) => none
  }
}

fn Period.has(self, date: Date) -> Bool {
  claim result == is_within(date, self)

  match self {
    :between(first, last) => first <= date and date <= last
    :from(first) => first <= date
    :up_to(last) => date <= last
  }
}

// Returns the position that each kept row had. A row whose date can't be read may belong to the
// period, so it's refused.
fn keep_period(edit table: Sheet, column: Size, period: Period) -> List<Size> {
  claim table.headings == old table.headings
  claim if succeeds {
    every row in old table.rows { date_of(row, column) is not none }
  }

  claim if succeeds {
    table.rows == (old table.rows).filter(row => is_inside(row, column, period))
  }

  var kept = List<Size>()
  for at, row in replace(edit table.rows, []) {
    invariant table.rows == (old table.rows)[..at].filter(each => is_inside(each, column, period))

    if period.has(row.date(column)) {
      table.rows.push(row)
      kept.push(at)
    }
  }

  kept
}

pub fn cut_list(edit missed: Sheet, period: Period) -> Cut {
  claim if succeeds {
    result.period == period and is_cut_from(missed, old missed, period)
  }

  claim if succeeds { missed.rows.size + result.left_out == (old missed).rows.size }

  whole_size = missed.rows.size
  column = missed.required_column("date")
  _ = keep_period(edit missed, column, period)
  if missed.rows.is_empty() {
    fail Problem { message: "there are no missed pickups in the period" }
  }

  Cut { period, left_out: whole_size - missed.rows.size }
}

// Cuts a schedule to the period that `missed` was cut to. One that has no dates is used whole.
pub fn Cut.extend_to(edit self, edit schedule: Sheet, missed: Sheet) {
  claim @period == old @period and @left_out == old @left_out
  claim if succeeds {
    if (old schedule).find_column("date") is none {
      schedule == old schedule and @is_schedule_undated
    } else {
      is_cut_from(schedule, old schedule, @period) and counts.are_readable(old schedule)
    }
  }

  column = schedule.find_column("date") else {
    @is_schedule_undated = true
    return
  }

  // A total can't be told from a group once the rows that it adds up are gone.
  was_sum = totals.find_sums(counts.read(schedule, must_add_up: false))
  kept = keep_period(edit schedule, column, @period)
  for at, row in schedule.rows {
    if was_sum[kept[at]] { totals.refuse_if_total(row, schedule, missed) }
  }
}
