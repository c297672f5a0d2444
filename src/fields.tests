import ./schedules
import ./sheet { Problem }

fn fields_of(schedule: Str, missed: Str, asked_for: [Text] = []) -> List<Field> {
  list = sheet.parse(missed)
  scheduled = schedules.read(sheet.parse(schedule), list, none, asked_for)
  scheduled.fields.map(field => field.match_incidents(list))
}

test "pickups are added up by group, for each column that both files have" {
  schedule = "route,crew,cost,pickups\nR1,A,1,\"1,000\"\nR2,A,1,30\nr1,B,1,5\nR3,B,1,0"
  expect fields_of(schedule, "Route,truck,cost\nr2,T1,1\nR1,T1,1") == [
    Field {
      name: "route",
      groups: [Group { label: "R1", pickups: 1005 }, Group { label: "R2", pickups: 30 }],
      group_of: [1, 0],
    },
  ]
}

test "a blank is never a group beside others" {
  schedule = "route,truck,pickups\nR1,T1,5\nR1,,2"
  expect fields_of(schedule, "route,truck\nR1,", ["truck"]) fails Problem { line: 3, .. }
}

test "a date gives the weekday" {
  schedule = each("weekday,pickups\nsunday,5\nFriday,5", "date,pickups\n2027-01-10,5\n2027-01-08,5")
  found = fields_of(schedule, "date\n2027-01-08\n2027-01-10", ["Weekday"])
  expect found.size == 1 and found[0].name == "weekday"
  expect found[0].group_of == [1, 0]
}

test "a date that isn't needed isn't read" {
  schedule = "route,weekday,pickups\nR1,Friday,5"
  expect fields_of(schedule, "route,date\nR1,1/8/27") fails Problem { line: 2, .. }
  expect fields_of(schedule, "route,date\nR1,1/8/27", ["route"]).size == 1
}

test "each day of the week has its own group" {
  days = ["Monday", "Tuesday", "Wednesday", "Thursday", "Friday", "Saturday", "Sunday"]
  schedule = "weekday,pickups\n" + days.map(day => "{day},1\n").join("")
  missed = "date\n" + List.filled_by(7, day => "2027-01-{11 + day}\n").join("")
  expect fields_of(schedule, missed)[0].group_of == [0, 1, 2, 3, 4, 5, 6]
}

test "a date that can't be read is refused by its line, in either file" {
  bad = "date,pickups\n2027-03-01,9\n{each("", "2027-02-29", "2027-13-01", "03/01/2027")},9"
  good = "date,pickups\n2027-03-01,9"
  expect fields_of(bad, good, ["weekday"]) fails Problem { line: 3, .. }
  expect fields_of(good, bad, ["weekday"]) fails Problem { line: 3, .. }
}

test "a miss that the schedule can't account for is refused" {
  schedule = "route,pickups\nR1,1\nR2,0"
  expect fields_of(schedule, "route\nR1\n{each("R1", "R2", "R3")}") fails Problem { line: 3, .. }
}

type Sizes = List<u8> where 2 <= it.size <= 6

test "a schedule gives just the pickups that were due, or is refused at the row that isn't a route" (
  sizes: Sizes,
  position: u8,
) {
  counts = sizes.map(size => Int(size) + 1)
  rows = List.filled_by(counts.size, at => "R{at},T{at % 2},{counts[at]}")
  asked_for: List<Text> = [each("route", "truck")]
  list = "route,truck\nR0,T0"
  [field] = fields_of("route,truck,pickups\n{rows.join("\n")}", list, asked_for)
    else panic("one field was asked for")
  expect field.groups.sum(group => group.pickups) == counts.sum()

  // A spreadsheet may add a total or a subtotal, and leave out a route that's repeated.
  at = Int(position) % (rows.size + 1)
  sum = if at == 0 or each(true, false) { counts.sum() } else { counts[..at].sum() }
  label = each(",", ",T0", "Total,", "GRAND TOTAL,", "R0 Total,", "R0,Subtotal")
  with_sum = rows[..at] + ["{label},{sum}"] + rows[at..]
  expect fields_of("route,truck,pickups\n{with_sum.join("\n")}", list, asked_for) fails Problem {
    line: some(line),
    ..,
  } and line == at + 2
}

test "a route isn't taken for a total by its name alone, or by its size alone" {
  last = each("Total Wine Plaza,7", "R3,30", ",0", "Total,0")
  expect fields_of("route,pickups\nR1,10\nR2,20\n{last}", "route\nR1").size == 1
}

test "a bad number of pickups is refused" {
  count = each("", "-1", "1.5", "many", "9223372036854775807", "9223372036854775808")
  expect fields_of("route,pickups\nR1,1\nR2,{count}", "route\nR1") fails Problem { line: 3, .. }
}

expect fields_of("route,stops\nR1,1", "route\nR1") fails Problem { line: none, .. }
expect fields_of("truck,pickups\nT1,1", "route\nR1") fails Problem { line: none, .. }

expect fields_of("route,pickups\nR1,1", "route\nR1", ["truck"]) fails Problem {
  message: "\"truck\" isn't a field of both files; try route",
  ..,
}
