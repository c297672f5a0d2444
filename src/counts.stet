// Reads how many pickups each row of a schedule has.
import ./sheet { Row, Sheet }

pub spec fn are_readable(schedule: Sheet) -> Bool {
  schedule.find_column("pickups") is some(column) and every row in schedule.rows {
    row.cells.get(column) is some(cell) and parse_count(cell) is not none
  }
}

pub spec fn belong_to(counts: [Int], schedule: Sheet) -> Bool {
  counts.size == schedule.rows.size
    and schedule.find_column("pickups") is some(column)
    and every at, row in schedule.rows {
      row.cells.get(column) is some(cell) and parse_count(cell) == counts[at]
    }
}

// With `must_add_up`, this also refuses the row that makes the total too large.
pub fn read(schedule: Sheet, must_add_up: Bool) -> List<Int> {
  claim if succeeds { are_readable(schedule) and belong_to(result, schedule) }

  column = schedule.required_column("pickups")
  var counts = List<Int>(), total = 0
  for row in schedule.rows {
    cell = row.cells[column]
    count = parse_count(cell) else fail row.problem("\"{cell}\" isn't a whole number of pickups")
    if must_add_up { total = add(total, count, row) }
    counts.push(count)
  }

  counts
}

pub fn refuse_too_many(counts: [Int], schedule: Sheet) {
  var total = 0
  for at, row in schedule.rows { total = add(total, counts[at], row) }
}

fn add(total: Int, count: Int, row: Row) -> Int {
  total.checked_add(count) else fail row.problem("the pickups are too many to add up")
}

fn parse_count(cell: Str) -> Int? { Int.of(try (try sheet.without_commas(cell)).to_u64()) }
