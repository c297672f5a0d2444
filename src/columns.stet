// Says which fields the two files share, and reads a field's value from a row of either.
import ./names
import ./sheet { Problem, Row, Sheet }

// These columns hold what's measured, so they don't divide the pickups.
const reserved: List<Text> = ["", "cost", "causes", "pickups"]

const weekdays: List<Text> = [
  "Monday", "Tuesday", "Wednesday", "Thursday", "Friday", "Saturday", "Sunday",
]

pub type Column = plain(Size) | weekday_of_date(Size)

pub fn find(table: Sheet, field: Str) -> Column? {
  if reserved.any(name => name == field) { return none }
  if table.find_column(field) is some(at) { return :plain(at) }
  if field == "weekday" { :weekday_of_date(try table.find_column("date")) } else { none }
}

fn Column.position(self) -> Size {
  match self {
    :plain(at) | :weekday_of_date(at) => at
  }
}

pub fn Column.is_blank(self, row: Row) -> Bool { row.is_blank(@position()) }

// A blank cell gives an empty label.
pub fn Column.value(self, row: Row) -> Text {
  match self {
    :plain(at) => names.tidy(row.cells[at])
    :weekday_of_date(at) => if @is_blank(row) { "" } else { weekdays[row.date(at).weekday() - 1] }
  }
}

// A blank only means that nobody knows, so it mustn't be compared with the other groups.
pub fn Column.blank_problem(self, table: Sheet, row: Row) -> Problem {
  heading = table.headings[@position()]
  row.problem("the {heading} is blank; fill it in, or choose other fields with --field")
}

// Returns the fields that were asked for, or else all that both files have.
pub fn choose_fields(schedule: Sheet, missed: Sheet, asked_for: [Text]) -> List<Text> {
  shared = Set.of(schedule.headings + ["weekday"]).keys().filter(field => {
    find(schedule, field) is not none and find(missed, field) is not none
  })

  if shared.is_empty() {
    fail Problem { message: "no column, such as route, is also in the list of missed pickups" }
  }

  wanted = asked_for.map(field => names.key(field))
  if wanted.first_where(field => not shared.has(field)) is some(unknown) {
    fail Problem { message: "\"{unknown}\" isn't a field of both files; try {shared.join(", ")}" }
  }

  shared.filter(field => wanted.is_empty() or wanted.has(field))
}
