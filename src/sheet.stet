// A CSV file whose first row names its columns.
import csv
import time
import unicode
import ./names

// What is wrong with an input file, in words for the person who keeps it.
pub data Problem { line: Size? = none, message: Text }

pub data Row { line: Size, cells: List<Text> }

// The headings are names' keys. The cells are only trimmed, since they may be numbers or dates.
pub data Sheet { headings: List<Text>, rows: List<Row> }

pub fn parse(bytes: [u8]) -> Sheet {
  claim if succeeds {
    every row in result.rows { row.cells.size == result.headings.size }
  }

  text = bytes.utf8() else {
    at = bytes.find_invalid_utf8() else panic("some byte isn't UTF-8")
    line = 1 + bytes[..at].count(byte => byte == '\n')
    fail Problem { line, message: "the file isn't UTF-8 text" }
  }

  var rows = filled_rows(text) catch e { fail problem_at(e.line, e.kind) }
  if rows.is_empty() { return Sheet { headings: [], rows } }

  header = rows.remove(0)
  headings = header.cells.map(heading => names.key(heading))
  named = headings.filter(heading => not heading.is_empty())
  if Set.of(named).size < named.size { fail problem_at(header.line, :duplicate_column) }
  if rows.first_where(row => row.cells.size != headings.size) is some(uneven) {
    fail problem_at(uneven.line, :wrong_cell_count)
  }

  Sheet { headings, rows }
}

// Blank rows are dropped before any cells are counted, since they may have any number.
fn filled_rows(text: Str) -> List<Row> {
  var reader = csv.reader(text, ','), rows = List<Row>()
  while reader.next() {
    cells: List<Text> = reader.row.map(cell => copy unicode.trim(cell))
    if cells.any(cell => not names.is_blank(cell)) { rows.push(Row { line: reader.line, cells }) }
  }

  rows
}

fn problem_at(line: Size, kind: csv.ErrorKind) -> Problem {
  Problem { line, message: "{kind.message()}" }
}

pub fn Sheet.find_column(self, heading: Str) -> Size? {
  @headings.find_where(each => each == heading)
}

pub fn Sheet.required_column(self, heading: Str) -> Size {
  @find_column(heading) else fail Problem { message: "there is no \"{heading}\" column" }
}

pub fn Row.problem(self, take message: Text) -> Problem { Problem { line: @line, message } }

pub fn Row.is_blank(self, column: Size) -> Bool { names.is_blank(@cells[column]) }

pub fn Row.date(self, column: Size) -> time.Date {
  cell = @cells[column]
  time.Date.read(cell) else fail @problem("the date \"{cell}\" isn't one like 2026-09-30")
}

// Removes the commas from a number such as 1,200.50. Returns none if one is out of place, since
// 12,50 may mean twelve and a half, and 0,125 an eighth.
pub fn without_commas(number: Str) -> Text? {
  plain = number.replace(",", "")
  if plain == number { return plain }
  if plain.with_commas() == number and not number.starts_with("0") { plain } else { none }
}
