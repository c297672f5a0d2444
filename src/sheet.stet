// A CSV file whose first row names its columns.
import csv
import unicode

// What is wrong with an input file, in words for the person who keeps it.
pub data Problem { line: Size? = none, message: Text }

pub data Row { line: Size, cells: List<Text> }

// The headings are in lower case, and the cells are trimmed.
pub data Sheet { headings: List<Text>, rows: List<Row> }

pub fn parse(bytes: [u8]) -> Sheet {
  text = bytes.utf8() else {
    at = bytes.find_invalid_utf8() else panic("some byte isn't UTF-8")
    line = 1 + bytes[..at].count(byte => byte == '\n')
    fail Problem { line, message: "the file isn't UTF-8 text" }
  }

  read_rows(text) catch e { fail Problem { line: e.line, message: "{e.kind.message()}" } }
}

fn read_rows(text: Str) -> Sheet {
  var reader = csv.named_reader(text, ',')
  reader.rename_columns(heading => unicode.name_key(heading))
  var rows = List<Row>()
  while reader.next() {
    cells: List<Text> = reader.row.map(cell => copy unicode.trim(cell))

    // A spreadsheet writes an empty row as a line of commas.
    if cells.any(cell => not cell.is_empty()) { rows.push(Row { line: reader.line, cells }) }
  }

  Sheet { headings: reader.names, rows }
}

pub fn Sheet.find_column(self, heading: Str) -> Size? {
  @headings.find_where(each => each == heading)
}

pub fn Sheet.required_column(self, heading: Str) -> Size {
  @find_column(heading) else fail Problem { message: "there is no \"{heading}\" column" }
}

pub fn Row.problem(self, take message: Text) -> Problem { Problem { line: @line, message } }

// Removes the commas from a number such as 1,200.50. Returns none if one is out of place, since
// 12,50 may mean twelve and a half, and 0,125 an eighth.
pub fn without_commas(number: Str) -> Text? {
  plain = number.replace(",", "")
  if plain == number { return plain }
  if plain.with_commas() == number and not number.starts_with("0") { plain } else { none }
}
