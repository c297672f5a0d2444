// The list of missed pickups.
import ./names { Names, is_blank }
import ./shares { Amount }
import ./sheet { Problem, Row, Sheet }

pub type Dollars = Decimal(2)

// Positions in a history's `causes`, without repeats.
pub type CauseIds = List<Size> where it.size >= 1

pub data Incident { cents: Amount, causes: CauseIds }

// There is an incident for each of the sheet's rows, in the same order.
pub data History { causes: List<Text>, incidents: List<Incident> }

pub spec fn times_listed(history: History, cause: Size) -> Int {
  history.incidents.count(incident => incident.causes.has(cause))
}

// Every row has a route, a cost and a cause.
pub spec fn is_readable(missed: Sheet) -> Bool {
  missed.find_column("route") is some(route)
    and missed.find_column("cost") is some(cost)
    and missed.find_column("causes") is some(causes)
    and every row in missed.rows { is_complete(row, route, cost, causes) }
}

spec fn is_complete(row: Row, route: Size, cost: Size, causes: Size) -> Bool {
  row.cells.get(route) is some(name)
    and not is_blank(name)
    and row.cells.get(cost) is some(amount)
    and parse_cents(amount) is not none
    and row.cells.get(causes) is some(listed)
    and listed.split(';').any(cause => not is_blank(cause))
}

pub fn read(missed: Sheet) -> History {
  claim if succeeds { result.incidents.size == missed.rows.size }
  claim if succeeds {
    missed.find_column("cost") is some(column)
      and every at, row in missed.rows { has_cost(row, column, result.incidents[at].cents) }
  }

  route_column = missed.required_column("route")
  cost_column = missed.required_column("cost")
  causes_column = missed.required_column("causes")
  if missed.rows.is_empty() {
    fail Problem { message: "there are no missed pickups to chart" }
  }

  var names = Names.new(), incidents = List<Incident>(), bill = 0
  for row in missed.rows {
    if row.is_blank(route_column) { fail row.problem("the route is blank") }
    cost = row.cells[cost_column]
    cents =
      parse_cents(cost) else fail row.problem("the cost \"{cost}\" isn't an amount like 12.50")

    // Every later total is a part of this one, so none of them can overflow.
    bill = bill.checked_add(cents) else fail row.problem("the costs are too large to add up")
    incidents.push(Incident { cents, causes: read_causes(row, causes_column, edit names) })
  }

  History { causes: names.labels, incidents }
}

spec fn has_cost(row: Row, column: Size, cents: Amount) -> Bool {
  row.cells.get(column) is some(cell) and parse_cents(cell) == cents
}

fn parse_cents(cost: Str) -> Amount? {
  number = try sheet.without_commas(cost.trim_prefix("$"))

  // This rules out a sign, and an exponent, which is how a spreadsheet shows what it has rounded.
  if not number.bytes.all(byte => byte.is_digit() or byte == '.') { return none }
  Amount.of((try Dollars.read(number)).units)
}

fn read_causes(row: Row, column: Size, edit names: Names) -> CauseIds {
  var causes = Set<Size>()
  for name in row.cells[column].split(';') {
    if not is_blank(name) { _ = causes.add(names.add(name)) }
  }

  CauseIds.of(causes.keys()) else fail row.problem("no cause is given; write Other if it's unknown")
}
