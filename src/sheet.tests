test "a spreadsheet's export is tidied, and rows keep their line numbers" {
  sheet = parse("\u{feff} Route ,COST\r\n R1 ,\"1,200\"\r\n,\r\n\r\nR2,3\r\n")
  expect sheet.headings == ["route", "cost"]
  expect sheet.rows
    == [Row { line: 2, cells: ["R1", "1,200"] }, Row { line: 5, cells: ["R2", "3"] }]
}

expect parse("a,b\n1,2\n1\n") fails Problem { line: 3, .. }
expect parse("a,A\n") fails Problem { line: 1, .. }
expect parse([0xff]) fails Problem { message: "the file isn't UTF-8 text", .. }
expect parse(concat(["a,b\r\n1,2\r\nCaf", [0xe9], ",3\r\n"])) fails Problem { line: 3, .. }

test "a line break inside quotes counts toward the next row's line" {
  expect parse("a,b\n\"x\ny\",1\nz,2").rows.map(row => row.line) == [2, 4]
}

expect without_commas("1,200.50") == "1200.50"
expect without_commas("1200") == "1200"
expect without_commas(each("12,50", "1.200,50", ",100", "1,2,3", "0,125", "00,500")) is none

test "a line with only a space on it is ignored" {
  expect parse("a,b\n1,2\n \n").rows == [Row { line: 2, cells: ["1", "2"] }]
}

type Blank = space | tab | comma | empty_quotes

test "a blank row changes only the line numbers, wherever it is" (blanks: List<Blank>) {
  blank_row = blanks
      .map(blank => match blank {
        :space => " ,"
        :tab => "\t,"
        :comma => ","
        :empty_quotes => "\"\","
      })
      .join("")
    + each("", " ")
  var lines: List<Text> = ["a,b", "1,2", "3,4"]
  at = each(0..=3)
  lines.insert(at, blank_row)
  expect parse(lines.join("\n")) == Sheet {
    headings: ["a", "b"],
    rows: [
      Row { line: if at <= 1 { 3 } else { 2 }, cells: ["1", "2"] },
      Row { line: if at <= 2 { 4 } else { 3 }, cells: ["3", "4"] },
    ],
  }
}

expect parse("a,b\n1,2,{each("", "3")}\n") fails Problem { line: 2, .. }
expect parse("a, ,, \n1,,,").headings == ["a", "", "", ""]
