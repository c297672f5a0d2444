// Cuts a file down to the rows whose dates fall in one period.
import time { Date }
import ./sheet { Problem, Row, Sheet }

// A period includes its ends.
pub type Period = between(Date, Date) | from(Date) | up_to(Date)

// How the list of missed pickups was cut.
pub data Cut {
  period: Period,
  left_out: Size,  // the missed pickups outside the period
}

spec fn Period.first_day(self) -> Date? {
  match self {
    :between(first, _) | :from(first) => first
    :up_to(_) => none
  }
}

spec fn Period.last_day(self) -> Date? {
  match self {
    :between(_, last) | :up_to(last) => last
    :from(_) => none
  }
}

spec fn is_within(date: Date, period: Period) -> Bool {
  not (period.first_day() is some(first) and date < first)
    and not (period.last_day() is some(last) and date > last)
}

spec fn date_of(row: Row, column: Size) -> Date? { Date.read(try row.cells.get(column)) }

spec fn is_inside(row: Row, column: Size, period: Period) -> Bool {
  date_of(row, column) is some(date) and is_within(date, period)
}

// Every date was readable, and just the rows inside are left, unchanged and in their order.
pub spec fn is_cut_from(part: Sheet, whole: Sheet, period: Period) -> Bool {
  part.headings == whole.headings
    and whole.find_column("date") is some(column)
    and every row in whole.rows { date_of(row, column) is not none }
    and part.rows == whole.rows.filter(row => is_inside(row, column, period))
}

// Returns none if neither end is given.
pub fn Period.of(from: Date?, to: Date?) -> Period? {
  claim (result is none) == (from is none and to is none)
  claim if result is some(period) { period.first_day() == from and period.last_day() == to }

  match (from, to) {
    (some(first), some(last)) => :between(first, last)
    (some(first), none) => :from(first)
    (none, some(last)) => :up_to(last)
    (none, none) => none
  }
}

fn Period.has(self, date: Date) -> Bool {
  claim result == is_within(date, self)

  match self {
    :between(first, last) => first <= date and date <= last
    :from(first) => first <= date
    :up_to(last) => date <= last
  }
}

// Returns the position that each kept row had. A row whose date can't be read may belong to the
// period, so it's refused.
pub fn keep(edit table: Sheet, period: Period) -> List<Size> {
  claim if succeeds { is_cut_from(table, old table, period) }
  claim if succeeds {
    result.size == table.rows.size
      and every at, position in result { (old table.rows).get(position) == table.rows[at] }
  }

  column = table.required_column("date")
  var kept = List<Size>()
  for at, row in take replace(edit table.rows, []) {
    invariant table.rows == (old table.rows)[..at].filter(each => is_inside(each, column, period))

    if period.has(row.date(column)) {
      table.rows.push(row)
      kept.push(at)
    }
  }

  kept
}

pub fn cut_list(edit missed: Sheet, period: Period) -> Cut {
  claim if succeeds {
    result.period == period and is_cut_from(missed, old missed, period)
  }

  claim if succeeds { missed.rows.size + result.left_out == (old missed).rows.size }

  whole_size = missed.rows.size
  _ = keep(edit missed, period)
  if missed.rows.is_empty() {
    fail Problem { message: "there are no missed pickups in the period" }
  }

  Cut { period, left_out: whole_size - missed.rows.size }
}
