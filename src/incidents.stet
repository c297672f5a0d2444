// The list of missed pickups.
import ./names { Names, is_blank }
import ./shares { Amount }
import ./sheet { Problem, Row, Sheet }

pub type Dollars = Decimal(2)

// Positions in a history's `causes`, without repeats.
pub type CauseIds = List<Size> where it.size >= 1

pub data Incident { cents: Amount, causes: CauseIds }

// There is an incident for each of the sheet's rows, in the same order.
pub data History { causes: List<Text>, incidents: List<Incident> }

pub spec fn times_listed(history: History, cause: Size) -> Int {
  history.incidents.count(incident => incident.causes.has(cause))
}

type Columns { route: Size, cost: Size, causes: Size }

// Every row has a route, a cost and a cause.
pub spec fn is_readable(missed: Sheet) -> Bool {
  missed.find_column("route") is some(route)
    and missed.find_column("cost") is some(cost)
    and missed.find_column("causes") is some(causes)
    and every row in missed.rows { is_complete(row, Columns { route, cost, causes }) }
}

spec fn is_complete(row: Row, columns: Columns) -> Bool {
  row.cells.get(columns.route) is some(route)
    and not is_blank(route)
    and row.cells.get(columns.cost) is some(cost)
    and parse_cents(cost) is not none
    and row.cells.get(columns.causes) is some(causes)
    and lists_a_cause(causes)
}

pub fn read(missed: Sheet) -> History {
  claim if succeeds {
    is_readable(missed) and result.incidents.size == missed.rows.size
  }

  claim if succeeds {
    missed.find_column("cost") is some(column)
      and every at, row in missed.rows { has_cost(row, column, result.incidents[at].cents) }
  }

  columns = find_columns(missed)
  if missed.rows.is_empty() {
    fail Problem { message: "there are no missed pickups to chart" }
  }

  var names = Names.new(), incidents = List<Incident>(), bill = 0
  for row in missed.rows {
    cents = check_row(row, columns)

    // Every later total is a part of this one, so none of them can overflow.
    bill = bill.checked_add(cents) else fail row.problem("the costs are too large to add up")
    incidents.push(Incident { cents, causes: read_causes(row, columns.causes, edit names) })
  }

  History { causes: names.labels, incidents }
}

// Checks each row as `read` does, but keeps nothing and doesn't add up the costs.
pub fn refuse_unreadable(missed: Sheet) {
  claim if succeeds { is_readable(missed) }

  columns = find_columns(missed)
  for row in missed.rows { _ = check_row(row, columns) }
}

fn find_columns(missed: Sheet) -> Columns {
  Columns {
    route: missed.required_column("route"),
    cost: missed.required_column("cost"),
    causes: missed.required_column("causes"),
  }
}

// Refuses a row that can't be read, and returns the cost of one that can.
fn check_row(row: Row, columns: Columns) -> Amount {
  claim if succeeds {
    is_complete(row, columns) and has_cost(row, columns.cost, result)
  }

  if row.is_blank(columns.route) { fail row.problem("the route is blank") }
  cost = row.cells[columns.cost]
  cents = parse_cents(cost) else fail row.problem("the cost \"{cost}\" isn't an amount like 12.50")
  if not lists_a_cause(row.cells[columns.causes]) {
    fail row.problem("no cause is given; write Other if it's unknown")
  }

  cents
}

fn lists_a_cause(cell: Str) -> Bool { cell.split(';').any(name => not is_blank(name)) }

spec fn has_cost(row: Row, column: Size, cents: Amount) -> Bool {
  row.cells.get(column) is some(cell) and parse_cents(cell) == cents
}

fn parse_cents(cost: Str) -> Amount? {
  number = try sheet.without_commas(cost.trim_prefix("$"))

  // This rules out a sign, and an exponent, which is how a spreadsheet shows what it has rounded.
  if not number.bytes.all(byte => byte.is_digit() or byte == '.') { return none }
  Amount.of((try Dollars.read(number)).units)
}

fn read_causes(row: Row, column: Size, edit names: Names) -> CauseIds {
  var causes = Set<Size>()
  for name in row.cells[column].split(';') {
    if not is_blank(name) { _ = causes.add(names.add(name)) }
  }

  CauseIds.of(causes.keys()) else panic("a row that was checked lists a cause")
}
