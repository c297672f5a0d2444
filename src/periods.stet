// Cuts a file down to the rows whose dates fall in one period.
import time { Date }
import ./fields
import ./sheet { Problem, Sheet }

// A period includes its ends.
pub type Period = between(Date, Date) | from(Date) | up_to(Date)

// How the files were cut.
pub data Cut {
  period: Period,
  left_out: Size,  // the missed pickups outside the period
  is_schedule_undated: Bool = false,
}

// Returns none if neither end is given.
pub fn Period.of(from: Date?, to: Date?) -> Period? {
  match (from, to) {
    (some(first), some(last)) => :between(first, last)
    (some(first), none) => :from(first)
    (none, some(last)) => :up_to(last)
    (none, none) => none
  }
}

fn Period.has(self, date: Date) -> Bool {
  match self {
    :between(first, last) => first <= date and date <= last
    :from(first) => first <= date
    :up_to(last) => date <= last
  }
}

// A row whose date can't be read may belong to the period, so it's refused. Nothing else is read of
// a row that's left out.
fn keep_period(edit table: Sheet, column: Size, period: Period) {
  table.rows.retain(row => period.has(row.date(column)))
}

pub fn cut_list(edit missed: Sheet, period: Period) -> Cut {
  whole_size = missed.rows.size
  column = missed.required_column("date")
  keep_period(edit missed, column, period)
  if missed.rows.is_empty() {
    fail Problem { message: "there are no missed pickups in the period" }
  }

  Cut { period, left_out: whole_size - missed.rows.size }
}

// Cuts a schedule to the list's period. One that has no dates is used whole.
pub fn Cut.extend_to(edit self, edit schedule: Sheet) {
  column = schedule.find_column("date") else {
    @is_schedule_undated = true
    return
  }

  fields.refuse_kept_totals(schedule, row => @period.has(row.date(column)))
  keep_period(edit schedule, column, @period)
}
