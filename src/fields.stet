// The ways to divide the fleet's pickups, such as by truck or by weekday. The schedule says how
// many pickups each group had, and the list of missed pickups says which group each belongs to.
import ./names { Names }
import ./sheet { Problem, Row, Sheet }

pub type Pickups = Int where it >= 1

// One value of a field, such as one truck.
pub data Group { label: Text, pickups: Pickups }

// `group_of` has a position in `groups` for each incident.
pub data Field { name: Text, groups: List<Group>, group_of: List<Size> }

// A field as the schedule has it. The groups are in the order of their ids in `names`.
pub type Scheduled { name: Text, names: Names, groups: List<Group> }

// These columns hold what's measured, so they don't divide the pickups.
const reserved: List<Text> = ["", "cost", "causes", "pickups"]

const weekdays: List<Text> = [
  "Monday", "Tuesday", "Wednesday", "Thursday", "Friday", "Saturday", "Sunday",
]

type Column = plain(Size) | weekday_of_date(Size)

fn find_column(table: Sheet, field: Str) -> Column? {
  if reserved.any(name => name == field) { return none }
  if table.find_column(field) is some(at) { return :plain(at) }
  if field == "weekday" { :weekday_of_date(try table.find_column("date")) } else { none }
}

fn Column.position(self) -> Size {
  match self {
    :plain(at) | :weekday_of_date(at) => at
  }
}

fn Column.is_blank(self, row: Row) -> Bool { row.is_blank(@position()) }

// A blank cell gives an empty label.
fn Column.value(self, row: Row) -> Text {
  match self {
    :plain(at) => names.tidy(row.cells[at])
    :weekday_of_date(at) => if @is_blank(row) { "" } else { weekdays[row.date(at).weekday() - 1] }
  }
}

// A blank only means that nobody knows, so it mustn't be compared with the other groups.
fn Column.blank_problem(self, table: Sheet, row: Row) -> Problem {
  heading = table.headings[@position()]
  row.problem("the {heading} is blank; fill it in, or choose other fields with --field")
}

// Returns the fields that were asked for, or else all that both files have.
fn choose_fields(schedule: Sheet, missed: Sheet, asked_for: [Text]) -> List<Text> {
  shared = Set.of(schedule.headings + ["weekday"]).keys().filter(field => {
    find_column(schedule, field) is not none and find_column(missed, field) is not none
  })

  if shared.is_empty() {
    fail Problem { message: "no column, such as route, is also in the list of missed pickups" }
  }

  wanted = asked_for.map(field => names.key(field))
  if wanted.first_where(field => not shared.has(field)) is some(unknown) {
    fail Problem { message: "\"{unknown}\" isn't a field of both files; try {shared.join(", ")}" }
  }

  shared.filter(field => wanted.is_empty() or wanted.has(field))
}

// Adds up the pickups of each group. Any failure is about the schedule.
pub fn read_schedule(schedule: Sheet, missed: Sheet, asked_for: [Text]) -> List<Scheduled> {
  claim if succeeds { has_readable_counts(schedule) }

  counts = read_counts(schedule)
  refuse_stray_rows(schedule, counts, missed)
  choose_fields(schedule, missed, asked_for).map(name => {
    column = find_column(schedule, name) else panic("the schedule has each chosen field")
    may_be_blank = is_blank_throughout(name, schedule, counts, missed)
    var labels = Names.new(), groups = List<Group>()
    for at, row in schedule.rows {
      pickups = Pickups.of(counts[at]) else continue  // A group with no pickups has no rate.
      label = column.value(row)
      if label.is_empty() and not may_be_blank { fail column.blank_problem(schedule, row) }
      id = labels.add(label)
      if id == groups.size {
        groups.push(Group { label, pickups })
      } else {
        groups[id].pickups += pickups
      }
    }

    Scheduled { name, names: labels, groups }
  })
}

// Such a field has only one group, so it's never used.
fn is_blank_throughout(field: Str, schedule: Sheet, counts: [Int], missed: Sheet) -> Bool {
  in_schedule = find_column(schedule, field) else panic("the schedule has each chosen field")
  in_list = find_column(missed, field) else panic("the list has each chosen field")
  for at, row in schedule.rows {
    if counts[at] > 0 and not in_schedule.is_blank(row) { return false }
  }

  missed.rows.all(row => in_list.is_blank(row))
}

pub spec fn has_readable_counts(schedule: Sheet) -> Bool {
  schedule.find_column("pickups") is some(column) and every row in schedule.rows {
    row.cells.get(column) is some(cell) and parse_count(cell) is not none
  }
}

pub fn read_counts(schedule: Sheet) -> List<Int> {
  claim if succeeds { has_readable_counts(schedule) }

  column = schedule.required_column("pickups")
  var counts = List<Int>(), total = 0
  for row in schedule.rows {
    count = read_count(row, column)
    total = total.checked_add(count) else fail row.problem("the pickups are too many to add up")
    counts.push(count)
  }

  counts
}

// Pickups that no miss could belong to would lower the fleet's rate, and then a large route would
// stand out for having the same rate as the rest.
fn refuse_stray_rows(schedule: Sheet, counts: [Int], missed: Sheet) {
  route_column = schedule.find_column("route")
  total = counts.sum()
  var above = 0
  for at, row in schedule.rows {
    count = counts[at]
    if count == 0 { continue }
    if route_column is some(column) and row.is_blank(column) {
      fail row.problem("the route is blank")
    }

    if is_a_sum(count, above, total) { refuse_if_total(row, schedule, missed) }
    above += count
  }
}

fn is_a_sum(count: i128, above: i128, total: i128) -> Bool {
  count > 0 and (count == above or count == total - count)
}

// Call this before a schedule is cut, since a total can't be told from a group once the rows that
// it adds up are gone. Every count has to be readable, but they needn't be few enough to add up.
pub fn find_sums(schedule: Sheet) -> List<Row> {
  claim if succeeds { has_readable_counts(schedule) }

  column = schedule.required_column("pickups")
  counts = schedule.rows.map(row => i128(read_count(row, column)))
  total = counts.sum()
  var above: i128 = 0, sums = List<Row>()
  for at, row in schedule.rows {
    if is_a_sum(counts[at], above, total) { sums.push(row) }
    above += counts[at]
  }

  sums
}

// A row's pickups may be the sum of others by chance, so it's only refused if a name says so too.
// Both files have been cut to any period.
pub fn refuse_if_total(sum: Row, schedule: Sheet, missed: Sheet) {
  for column, cell in sum.cells {
    name = names.key(cell)
    if not name.contains("total") { continue }
    if name.ends_with("total") or not is_real_name(name, column, schedule, missed) {
      fail sum.problem("this row is the total of the others; remove it")
    }
  }
}

// A name is real if every row of the schedule has it in this column, or any miss does.
fn is_real_name(key: Str, column: Size, schedule: Sheet, missed: Sheet) -> Bool {
  if schedule.rows.all(row => names.key(row.cells[column]) == key) { return true }
  heading = schedule.headings[column]
  not heading.is_empty()
    and missed.find_column(heading) is some(in_list)
    and missed.rows.any(row => names.key(row.cells[in_list]) == key)
}

fn read_count(row: Row, column: Size) -> Int {
  cell = row.cells[column]
  parse_count(cell) else fail row.problem("\"{cell}\" isn't a whole number of pickups")
}

fn parse_count(cell: Str) -> Int? { Int.of(try (try sheet.without_commas(cell)).to_u64()) }

// Finds each incident's group. Any failure is about the list of missed pickups, which has to be the
// one that the schedule was read with.
pub fn Scheduled.match_incidents(self, missed: Sheet) -> Field {
  claim if succeeds {
    result.groups == @groups and result.group_of.size == missed.rows.size
  }

  // No rate is above 1,000 per 1,000.
  claim if succeeds {
    every id, group in result.groups { result.group_of.count(own => own == id) <= group.pickups }
  }

  column = find_column(missed, @name) else panic("the list has each chosen field")
  var group_of = List<Size>(), misses = List.filled(@groups.size, 0)
  for row in missed.rows {
    invariant every id, group in @groups {
      misses[id] == group_of.count(own => own == id) and misses[id] <= group.pickups
    }

    label = column.value(row)
    id = @names.find(label) else {
      if label.is_empty() { fail column.blank_problem(missed, row) }
      fail row.problem("{@name} \"{label}\" has no scheduled pickups")
    }

    misses[id] += 1
    if misses[id] > @groups[id].pickups {
      fail row.problem("{@name} \"{label}\" missed more pickups than it was scheduled for")
    }

    group_of.push(id)
  }

  Field { name: @name, groups: @groups, group_of }
}
