// The ways to divide the fleet's pickups, such as by truck or by weekday. The schedule says how
// many pickups each group had, and the list of missed pickups says which group each belongs to.
import ./names { Names }
import ./sheet { Problem, Row, Sheet }

pub type Pickups = Int where it >= 1

// One value of a field, such as one truck.
pub data Group { label: Text, pickups: Pickups }

// `group_of` has a position in `groups` for each incident.
pub data Field { name: Text, groups: List<Group>, group_of: List<Size> }

// A field as the schedule has it. The groups are in the order of their ids in `names`.
pub type Scheduled { name: Text, names: Names, groups: List<Group> }

// These columns hold what's measured, so they don't divide the pickups.
const reserved: List<Text> = ["", "cost", "causes", "pickups"]

const weekdays: List<Text> = [
  "Monday", "Tuesday", "Wednesday", "Thursday", "Friday", "Saturday", "Sunday",
]

type Column = plain(Size) | weekday_of_date(Size)

fn find_column(table: Sheet, field: Str) -> Column? {
  if reserved.any(name => name == field) { return none }
  if table.find_column(field) is some(at) { return :plain(at) }
  if field == "weekday" { :weekday_of_date(try table.find_column("date")) } else { none }
}

fn Column.position(self) -> Size {
  match self {
    :plain(at) | :weekday_of_date(at) => at
  }
}

fn Column.is_blank(self, row: Row) -> Bool { row.is_blank(@position()) }

// A blank cell gives an empty label.
fn Column.value(self, row: Row) -> Text {
  match self {
    :plain(at) => names.tidy(row.cells[at])
    :weekday_of_date(at) => if @is_blank(row) { "" } else { weekdays[row.date(at).weekday() - 1] }
  }
}

// A blank only means that nobody knows, so it mustn't be compared with the other groups.
fn Column.blank_problem(self, table: Sheet, row: Row) -> Problem {
  heading = table.headings[@position()]
  row.problem("the {heading} is blank; fill it in, or choose other fields with --field")
}

// Returns the fields that were asked for, or else all that both files have.
pub fn choose(schedule: Sheet, missed: Sheet, asked_for: [Text]) -> List<Text> {
  shared = Set.of(schedule.headings + ["weekday"]).keys().filter(field => {
    find_column(schedule, field) is not none and find_column(missed, field) is not none
  })

  if shared.is_empty() {
    fail Problem { message: "no column, such as route, is also in the list of missed pickups" }
  }

  wanted = asked_for.map(field => names.key(field))
  if wanted.first_where(field => not shared.has(field)) is some(unknown) {
    fail Problem { message: "\"{unknown}\" isn't a field of both files; try {shared.join(", ")}" }
  }

  shared.filter(field => wanted.is_empty() or wanted.has(field))
}

// Adds up the pickups of each of a field's groups. Any failure is about the schedule.
pub fn add_up(name: Str, schedule: Sheet, row_pickups: [Int], missed: Sheet) -> Scheduled {
  column = find_column(schedule, name) else panic("the schedule has each chosen field")
  may_be_blank = is_blank_throughout(name, schedule, row_pickups, missed)
  var labels = Names.new(), groups = List<Group>()
  for at, row in schedule.rows {
    pickups = Pickups.of(row_pickups[at]) else continue  // A group with no pickups has no rate.
    label = column.value(row)
    if label.is_empty() and not may_be_blank { fail column.blank_problem(schedule, row) }
    id = labels.add(label)
    if id == groups.size {
      groups.push(Group { label, pickups })
    } else {
      groups[id].pickups += pickups
    }
  }

  Scheduled { name, names: labels, groups }
}

// Such a field has only one group, so it's never used.
fn is_blank_throughout(field: Str, schedule: Sheet, pickups: [Int], missed: Sheet) -> Bool {
  in_schedule = find_column(schedule, field) else panic("the schedule has each chosen field")
  in_list = find_column(missed, field) else panic("the list has each chosen field")
  for at, row in schedule.rows {
    if pickups[at] > 0 and not in_schedule.is_blank(row) { return false }
  }

  missed.rows.all(row => in_list.is_blank(row))
}

// Finds each incident's group. Any failure is about the list of missed pickups, which has to be the
// one that the schedule was read with.
pub fn Scheduled.match_incidents(self, missed: Sheet) -> Field {
  claim if succeeds {
    result.groups == @groups and result.group_of.size == missed.rows.size
  }

  // No rate is above 1,000 per 1,000.
  claim if succeeds {
    every id, group in result.groups { result.group_of.count(own => own == id) <= group.pickups }
  }

  column = find_column(missed, @name) else panic("the list has each chosen field")
  var group_of = List<Size>(), misses = List.filled(@groups.size, 0)
  for row in missed.rows {
    invariant every id, group in @groups {
      misses[id] == group_of.count(own => own == id) and misses[id] <= group.pickups
    }

    label = column.value(row)
    id = @names.find(label) else {
      if label.is_empty() { fail column.blank_problem(missed, row) }
      fail row.problem("{@name} \"{label}\" has no scheduled pickups")
    }

    misses[id] += 1
    if misses[id] > @groups[id].pickups {
      fail row.problem("{@name} \"{label}\" missed more pickups than it was scheduled for")
    }

    group_of.push(id)
  }

  Field { name: @name, groups: @groups, group_of }
}
