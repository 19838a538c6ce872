// Reads CSV as an editor's spreadsheet saves it, with spaces around its cells and empty rows among
// the others. Every mistake is an Invalid.
import csv
import unicode
import ./mistakes { Invalid }

// A csv.named_reader would refuse two columns with one name, even if neither is needed.
pub type Sheet { rows: csv.Reader, names: List<Text>, header_line: Int }

// Passes the text's sheet to `read_rows`. It can't be returned, because it borrows a tidied copy of
// the text, which only lasts as long as this call.
pub fn read<T: Owned>(text: Str, read_rows: fn(edit Sheet) -> T fails Invalid) -> T {
  tidied = without_spaces_beside_quotes(text)
  var sheet = Sheet.new(tidied)
  read_rows(edit sheet)
}

// A csv.Reader refuses a space before a cell's opening quote or after its closing one, and
// csv.repair would leave full-width spaces. The result has the original's lines and other mistakes.
fn without_spaces_beside_quotes(original: Str) -> Text {
  // As far as the first mistake, these are outside and inside quotes by turns.
  parts = original.split('"').list()
  var text = ""
  for index, part in parts {
    if index > 0 { text.push('"') }
    is_inside = index % 2 == 1
    trimmed = unicode.trim_where(part, char => char.is_space() and char is not '\n' | '\r')

    // Without its space, the mistake "a" "b" would read as one cell with a doubled quote.
    would_join_quotes = trimmed.is_empty() and 0 < index < parts.size - 1
    text.add(if is_inside or would_join_quotes { part } else { trimmed })
  }

  text
}

// The header is the first row that isn't empty. If there's none, the sheet has no columns.
fn Sheet.new(tidied: Str) -> Sheet {
  var rows = csv.reader(tidied, ',')
  if not next_filled_row(edit rows) { return Sheet { rows, names: [], header_line: 1 } }
  names = rows.row.map(name => unicode.trim(name).lower_ascii())
  header_line = rows.line
  Sheet { rows, names, header_line }
}

pub fn Sheet.column(self, name: Str) -> Size? {
  if @names.count(other => other == name) > 1 {
    fail Invalid { line: @header_line, problem: :not_csv(:duplicate_column) }
  }

  @names.find(name)
}

// The mistake of a header that lacks one of these columns.
pub fn Sheet.no_header(self, needed: Str) -> Invalid {
  Invalid { line: @header_line, problem: :no_header(needed) }
}

// Moves to the next row that isn't empty, or returns false if there's none.
pub fn Sheet.next(edit self) -> Bool {
  if not next_filled_row(edit @rows) { return false }
  if @rows.row.size != @names.size {
    fail Invalid { line: @rows.line, problem: :not_csv(:wrong_cell_count) }
  }

  true
}

// The line where the current row starts.
pub fn Sheet.line(self) -> Int { @rows.line }

pub fn Sheet.cell(self, column: Size) -> Text { unicode.trim(@rows.row[column]) }

fn next_filled_row(edit rows: csv.Reader) -> Bool {
  {
    while rows.next() {
      if rows.row.any(text => not unicode.trim(text).is_empty()) { return true }
    }
  } catch error {
    fail Invalid { line: error.line, problem: :not_csv(error.kind) }
  }

  false
}
