// Takes a schedule through its steps, whose order decides which of its faults is reported.
import ./columns
import ./counts
import ./coverage { Caveat }
import ./fields { Scheduled }
import ./periods { Period }
import ./sheet { Sheet }
import ./totals

pub data Schedule { fields: List<Scheduled>, caveat: Caveat? }

// `missed` has the charted misses. Any failure is about the schedule.
pub fn read(take table: Sheet, missed: Sheet, period: Period?, asked_for: [Text]) -> Schedule {
  claim if succeeds { counts.are_readable(old table) }

  // The groups are added up from just the period's rows, or from all if they have no dates.
  claim before fields.add_up(_, kept, _, _) {
    if period is some(days) and (old table).find_column("date") is not none {
      periods.is_cut_from(kept, old table, days)
    } else {
      kept == old table
    }
  }

  claim before fields.add_up(_, kept, their_pickups, _) { counts.belong_to(their_pickups, kept) }
  claim if succeeds {
    (result.caveat is some(:undated))
      == (period is not none and (old table).find_column("date") is none)
  }

  has_dates = table.find_column("date") is not none
  cut_to = if has_dates { period } else { none }

  // Every count has to be readable, but only those that are kept have to add up.
  var pickups = counts.read(table, must_add_up: cut_to is none)
  if cut_to is some(days) {
    // A total of the whole file doesn't look like one once the rows that it adds up are gone.
    was_sum = totals.find_sums(pickups)
    positions = periods.keep(edit table, days)
    for at, row in table.rows {
      if was_sum[positions[at]] { totals.refuse_if_total(row, table, missed) }
    }

    pickups = positions.map(at => pickups[at])
    counts.refuse_too_many(pickups, table)
  }

  refuse_stray_rows(table, pickups, missed)
  chosen = columns.choose_fields(table, missed, asked_for)
  Schedule {
    fields: chosen.map(name => fields.add_up(name, table, pickups, missed)),
    caveat: coverage.find_caveat(table, pickups, missed, period),
  }
}

// Pickups that no miss could belong to would lower the fleet's rate, and then a large route would
// stand out for having the same rate as the rest. The first such row is refused, of either kind.
fn refuse_stray_rows(table: Sheet, pickups: [Int], missed: Sheet) {
  route_column = table.find_column("route")
  is_sum = totals.find_sums(pickups)
  for at, row in table.rows {
    if pickups[at] > 0 and route_column is some(column) and row.is_blank(column) {
      fail row.problem("the route is blank")
    }

    if is_sum[at] { totals.refuse_if_total(row, table, missed) }
  }
}
