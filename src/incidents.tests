fn read_rows(rows: Str) -> History { read(sheet.parse("route,cost,causes\n{rows}")) }

test "causes are matched whatever their case, and count once in a row" {
  expect read_rows("R1,12.5,Snow; Blocked ;snow;\nR2,\"$1,200\",BLOCKED") == History {
    causes: ["Snow", "Blocked"],
    incidents: [Incident { cents: 1250, causes: [0, 1] }, Incident { cents: 120_000, causes: [1] }],
  }
}

test "any cost is read to the cent" (cents: Amount) {
  plain = Dollars.units(cents).text()
  expect parse_cents(plain) == cents
  expect parse_cents("${plain.with_commas()}") == cents
}

expect parse_cents(each("", "$", ".", "-1", "1.005", "1e3", "12,50", "free", "1.2.3")) is none
expect parse_cents("92233720368547758.08") is none

test "a bad row is refused by its line" {
  bad_row = each(",1,Snow", "R1,,Snow", "R1,1, ; ", "R1,92233720368547758.07,Snow")
  expect read_rows("R1,1,Snow\n{bad_row}") fails Problem { line: 3, .. }
}

test "a row with only one cell filled in isn't skipped as blank" {
  expect read_rows("R1,1,Snow\n{each("R1,,", ",1,", ",,Snow")}\nR1,1,Snow") fails Problem {
    line: 3,
    ..,
  }
}

expect read_rows("") fails Problem { message: "there are no missed pickups to chart", .. }

expect read(sheet.parse("route,causes\nR1,Snow")) fails Problem {
  message: "there is no \"cost\" column",
  ..,
}
