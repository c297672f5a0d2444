import ./fields { fields_of }
import ./sheet { Problem }

type Sizes = List<u8> where 2 <= it.size <= 6

test "a schedule gives just the pickups that were due, or is refused at the row that isn't a route" (
  sizes: Sizes,
  position: u8,
) {
  counts = sizes.map(size => Int(size) + 1)
  rows = List.filled_by(counts.size, at => "R{at},T{at % 2},{counts[at]}")
  asked_for: List<Text> = [each("route", "truck")]
  list = "route,truck\nR0,T0"
  [field] = fields_of("route,truck,pickups\n{rows.join("\n")}", list, asked_for)
    else panic("one field was asked for")
  expect field.groups.sum(group => group.pickups) == counts.sum()

  // A spreadsheet may add a total or a subtotal, and leave out a route that's repeated.
  at = Int(position) % (rows.size + 1)
  sum = if at == 0 or each(true, false) { counts.sum() } else { counts[..at].sum() }
  label = each(",", ",T0", "Total,", "GRAND TOTAL,", "R0 Total,", "R0,Subtotal")
  with_sum = rows[..at] + ["{label},{sum}"] + rows[at..]
  expect fields_of("route,truck,pickups\n{with_sum.join("\n")}", list, asked_for) fails Problem {
    line: some(line),
    ..,
  } and line == at + 2
}

test "a route isn't taken for a total by its name alone, or by its size alone" {
  last = each("Total Wine Plaza,7", "R3,30", ",0", "Total,0")
  expect fields_of("route,pickups\nR1,10\nR2,20\n{last}", "route\nR1").size == 1
}
