// Finds the rows of a schedule that only add up other rows.
import ./names
import ./sheet { Row, Sheet }

// Returns, for each count, whether it's the sum of those above it, or of all the others.
pub fn find_sums(counts: [Int]) -> List<Bool> {
  total = counts.sum(count => i128(count))
  var above: i128 = 0, is_sum = List<Bool>()
  for count in counts {
    is_sum.push(count > 0 and (count == above or count == total - count))
    above += count
  }

  is_sum
}

// A row's pickups may be the sum of others by chance, so it's only refused if a name says so too.
pub fn refuse_if_total(sum: Row, schedule: Sheet, missed: Sheet) {
  for column, cell in sum.cells {
    name = names.key(cell)
    if not name.contains("total") { continue }
    if name.ends_with("total") or not is_real_name(name, column, schedule, missed) {
      fail sum.problem("this row is the total of the others; remove it")
    }
  }
}

// A name is real if every row of the schedule has it in this column, or any miss does.
fn is_real_name(key: Str, column: Size, schedule: Sheet, missed: Sheet) -> Bool {
  if schedule.rows.all(row => names.key(row.cells[column]) == key) { return true }
  heading = schedule.headings[column]
  not heading.is_empty()
    and missed.find_column(heading) is some(in_list)
    and missed.rows.any(row => names.key(row.cells[in_list]) == key)
}

expect find_sums([2, 3, 5, 1]) == [false, false, true, false]
expect find_sums([5, 2, 3]) == [true, false, false]
expect find_sums([0, 0]) == [false, false]
expect find_sums([Int.max_value(); 3]) == [false, true, false]
