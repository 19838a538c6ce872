// A table of the open stretches, for the editor to fill in and pass back as choices.
import ./manuscript { byte_order_mark }
import ./reading { Reading }
import ./repeats
import ./worksheet_rows { Row, rows_for }

// Without the mark, a spreadsheet may not take the file for UTF-8.
const header: Text = "{byte_order_mark}line,character,source,wording,options,context"

pub fn csv(sentences: [Reading]) -> Text {
  var text = "{header}\n"
  for sentence in sentences {
    for row in rows_for(sentence) { text.add("{row.line},{row.character},{text_cells(row)}\n") }
  }

  text
}

// The same table, in which the repeats of a stretch share a row.
pub fn grouped_csv(sentences: [Reading]) -> Text {
  var text = "{header},count\n"
  for group in repeats.grouped(sentences.flat_map(rows_for)) {
    place = if group.is_shared() { "," } else { "{group.first.line},{group.first.character}" }
    text.add("{place},{text_cells(group.first)},{group.count}\n")
  }

  text
}

fn text_cells(row: Row) -> Text {
  cells: List<Str> = [row.source, row.wording, row.options, row.context]
  cells.map(quoted).join(",")
}

// A csv.Writer would also quote a cell that starts with U+FEFF.
fn quoted(cell: Str) -> Text {
  needs_quotes = cell.bytes.any(byte => byte is ',' | '"' | '\n' | '\r')
  if needs_quotes { "\"{cell.replace("\"", "\"\"")}\"" } else { cell }
}
