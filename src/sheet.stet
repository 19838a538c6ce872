// Reads CSV as an editor's spreadsheet saves it, with spaces around its cells and empty rows among
// the others. Every mistake is a csv.ParseError.
import csv
import unicode

// CSV with no spaces before a cell's opening quote or after its closing one, where a csv.Reader
// would refuse them. Its lines and its mistakes are the original's. csv.repair would leave
// full-width spaces.
pub type Tidied { text: Text }

pub fn Tidied.new(original: Str) -> Tidied {
  // As far as the first mistake, these are outside and inside quotes by turns.
  parts = original.split('"').list()
  var text = ""
  for index, part in parts {
    if index > 0 { text.push('"') }
    is_inside = index % 2 == 1
    trimmed = unicode.trim_where(part, char => char.is_space() and char is not '\n' | '\r')

    // Without its space, the mistake "a" "b" would read as one cell with a doubled quote.
    would_join_quotes = trimmed.is_empty() and 0 < index < parts.size - 1
    text.add(if is_inside or would_join_quotes { part } else { trimmed })
  }

  Tidied { text }
}

// A csv.named_reader would refuse two columns with one name, even if neither is needed.
pub type Sheet { rows: csv.Reader, names: List<Text>, pub readonly header_line: Int }

// The header is the first row that isn't empty. If there's none, the sheet has no columns.
pub fn Sheet.new(source: Tidied) -> Sheet {
  var rows = csv.reader(source.text, ',')
  if not next_filled_row(edit rows) { return Sheet { rows, names: [], header_line: 1 } }
  names = rows.row.map(name => unicode.trim(name).lower_ascii())
  header_line = rows.line
  Sheet { rows, names, header_line }
}

pub fn Sheet.column(self, name: Str) -> Size? {
  if @names.count(other => other == name) > 1 {
    fail csv.ParseError { line: @header_line, kind: :duplicate_column }
  }

  @names.find(name)
}

// Moves to the next row that isn't empty, or returns false if there's none.
pub fn Sheet.next(edit self) -> Bool {
  if not next_filled_row(edit @rows) { return false }
  if @rows.row.size != @names.size {
    fail csv.ParseError { line: @rows.line, kind: :wrong_cell_count }
  }

  true
}

// The line where the current row starts.
pub fn Sheet.line(self) -> Int { @rows.line }

pub fn Sheet.cell(self, column: Size) -> Text { unicode.trim(@rows.row[column]) }

fn next_filled_row(edit rows: csv.Reader) -> Bool {
  while rows.next() {
    if rows.row.any(text => not unicode.trim(text).is_empty()) { return true }
  }

  false
}
