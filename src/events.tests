fn events_of(rows: Str, column_names: [Text]) -> Events {
  read(sheet.parse("Job,truck,cost,\n{rows}"), column_names)
}

test "rows that agree are one event wherever they lie, whatever their case and spaces" {
  expect events_of("j1,T1,1,\nJ2,T1,1,\n\n J1 ,T2,1,\nJ3,T2,1,", [each("job", " JOB ")])
    == Events { first_lines: [2, 3, 6], event_of: [0, 1, 0, 2] }
}

test "rows have to agree in each column, and not just in their cells run together" {
  rows = "a,bc,1,\nab,c,1,\n\"a,b\",c,1,\na,\"b,c\",1,\nbc,a,1,\na,bc,2,"
  expect events_of(rows, ["job", "truck"]).event_of == [0, 1, 2, 3, 4, 0]
}

test "a row that's blank in any named column is an event of its own" {
  rows = "J1,,1,\nJ1, ,1,\n,T1,1,\n,T1,1,\nJ1,(blank),1,"
  expect events_of(rows, ["job", "truck"]).event_of == [0, 1, 2, 3, 4]
}

test "a column that the list lacks is refused by the name that was given" {
  name = each("WorkOrder", "", " ")
  expect events_of("J1,T1,1,", ["job", name]) fails Problem { line: none, message }
    and message == "there is no \"{name}\" column for --event"
}

table Cell | typed: Str    | meaning: Int {
  blank    | ""            | 0
  space    | " "           | 0
  lower    | "caf\u{e9}"   | 1
  upper    | " CAF\u{c9} " | 1
  other    | "cafe"        | 2
}

type Heading = job | truck

test "matches a comparison of every pair of rows" (rows: List<[Cell; 2]>, named: List<Heading>) {
  lines = rows.map(cells => "{cells[0].typed},{cells[1].typed},1,\n")
  found = events_of(lines.join(""), named.map(heading => "{heading.name}"))
  var first_rows = List<Size>()
  for at, row in rows {
    first = rows[..at].find_where(earlier => {
      not named.is_empty() and named.all(heading => {
        own = row[Int(heading)].meaning
        own != 0 and own == earlier[Int(heading)].meaning
      })
    }) else at

    first_rows.push_unique(first)
    expect found.event_of[at] == first_rows.find(first)
  }

  expect found.first_lines == first_rows.map(at => at + 2)
}

expect count_distinct([]) == 0
expect count_distinct([7, 2, 7, 7, 0, 2]) == 3
expect batches_of([7, 2, 7, 7, 0, 2]) == Batches { count: 3, sum_of_squares: 14 }
