// Reads CSV as an editor's spreadsheet saves it, with spaces around its cells and empty rows among
// the others. Every mistake is a csv.ParseError.
import csv
import unicode

// A csv.named_reader would refuse two columns with one name, even if neither is needed.
pub type Sheet { rows: csv.Reader, names: List<Text>, pub readonly header_line: Int }

// The header is the first row that isn't empty. If there's none, the sheet has no columns.
pub fn Sheet.new(text: Str) -> Sheet {
  var rows = csv.reader(text, ',')
  if not next_filled_row(edit rows) { return Sheet { rows, names: [], header_line: 1 } }
  names = rows.row.map(name => unicode.trim(name).lower_ascii())
  header_line = rows.line
  Sheet { rows, names, header_line }
}

pub fn Sheet.column(self, name: Str) -> Size? {
  if @names.count(other => other == name) > 1 {
    fail csv.ParseError { line: @header_line, kind: :duplicate_column }
  }

  @names.find(name)
}

// Moves to the next row that isn't empty, or returns false if there's none.
pub fn Sheet.next(edit self) -> Bool {
  if not next_filled_row(edit @rows) { return false }
  if @rows.row.size != @names.size {
    fail csv.ParseError { line: @rows.line, kind: :wrong_cell_count }
  }

  true
}

// The line where the current row starts.
pub fn Sheet.line(self) -> Int { @rows.line }

pub fn Sheet.cell(self, column: Size) -> Text { unicode.trim(@rows.row[column]) }

fn next_filled_row(edit rows: csv.Reader) -> Bool {
  while rows.next() {
    if rows.row.any(text => not unicode.trim(text).is_empty()) { return true }
  }

  false
}
