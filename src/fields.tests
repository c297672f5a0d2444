import ./schedules
import ./sheet { Problem }

pub fn fields_of(schedule: Str, missed: Str, asked_for: [Text] = []) -> List<Field> {
  list = sheet.parse(missed)
  scheduled = schedules.read(sheet.parse(schedule), list, none, asked_for)
  scheduled.fields.map(field => field.match_incidents(list))
}

test "pickups are added up by group, for each column that both files have" {
  schedule = "route,crew,cost,pickups\nR1,A,1,\"1,000\"\nR2,A,1,30\nr1,B,1,5\nR3,B,1,0"
  expect fields_of(schedule, "Route,truck,cost\nr2,T1,1\nR1,T1,1") == [
    Field {
      name: "route",
      groups: [Group { label: "R1", pickups: 1005 }, Group { label: "R2", pickups: 30 }],
      group_of: [1, 0],
    },
  ]
}

test "a blank is never a group beside others" {
  schedule = "route,truck,pickups\nR1,T1,5\nR1,,2"
  expect fields_of(schedule, "route,truck\nR1,", ["truck"]) fails Problem { line: 3, .. }
}

test "a date gives the weekday" {
  schedule = each("weekday,pickups\nsunday,5\nFriday,5", "date,pickups\n2027-01-10,5\n2027-01-08,5")
  found = fields_of(schedule, "date\n2027-01-08\n2027-01-10", ["Weekday"])
  expect found.size == 1 and found[0].name == "weekday"
  expect found[0].group_of == [1, 0]
}

test "a date that isn't needed isn't read" {
  schedule = "route,weekday,pickups\nR1,Friday,5"
  expect fields_of(schedule, "route,date\nR1,1/8/27") fails Problem { line: 2, .. }
  expect fields_of(schedule, "route,date\nR1,1/8/27", ["route"]).size == 1
}

test "each day of the week has its own group" {
  days = ["Monday", "Tuesday", "Wednesday", "Thursday", "Friday", "Saturday", "Sunday"]
  schedule = "weekday,pickups\n" + days.map(day => "{day},1\n").join("")
  missed = "date\n" + List.filled_by(7, day => "2027-01-{11 + day}\n").join("")
  expect fields_of(schedule, missed)[0].group_of == [0, 1, 2, 3, 4, 5, 6]
}

test "a date that can't be read is refused by its line, in either file" {
  bad = "date,pickups\n2027-03-01,9\n{each("", "2027-02-29", "2027-13-01", "03/01/2027")},9"
  good = "date,pickups\n2027-03-01,9"
  expect fields_of(bad, good, ["weekday"]) fails Problem { line: 3, .. }
  expect fields_of(good, bad, ["weekday"]) fails Problem { line: 3, .. }
}

test "a miss that the schedule can't account for is refused" {
  schedule = "route,pickups\nR1,1\nR2,0"
  expect fields_of(schedule, "route\nR1\n{each("R1", "R2", "R3")}") fails Problem { line: 3, .. }
}

expect fields_of("truck,pickups\nT1,1", "route\nR1") fails Problem { line: none, .. }

expect fields_of("route,pickups\nR1,1", "route\nR1", ["truck"]) fails Problem {
  message: "\"truck\" isn't a field of both files; try route",
  ..,
}
