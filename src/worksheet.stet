// A table of the open stretches, for the editor to fill in and pass back as choices.
import ./manuscript { byte_order_mark }
import ./reading { Reading }
import ./repeats
import ./report

const context_length = 10

// Without the mark, a spreadsheet may not take the file for UTF-8.
const header: Text = "{byte_order_mark}line,character,source,wording,options,context"

// An open stretch. Its wording is empty unless it's decided.
pub data Row {
  line: Int,
  character: Int,
  source: Text,
  wording: Text,
  options: Text,
  context: Text,
}

pub fn csv(sentences: [Reading]) -> Text {
  var text = "{header}\n"
  for sentence in sentences {
    for row in rows_for(sentence) { text.add("{row.line},{row.character},{row.text_cells()}\n") }
  }

  text
}

// The same table, in which the repeats of a stretch share a row.
pub fn grouped_csv(sentences: [Reading]) -> Text {
  var text = "{header},count\n"
  for group in repeats.grouped(sentences.flat_map(rows_for)) {
    place = if group.is_shared() { "," } else { "{group.first.line},{group.first.character}" }
    text.add("{place},{group.first.text_cells()},{group.count}\n")
  }

  text
}

fn rows_for(sentence: Reading) -> List<Row> {
  characters = sentence.stretches.flat_map(stretch => stretch.lattice.characters)
  var rows = List<Row>(), start = 0
  for stretch in sentence.stretches {
    end = start + stretch.lattice.length()
    if stretch.is_open {
      source = stretch.lattice.source()
      before = characters[..start].last_items(context_length).join("")
      after = characters[end..].first_items(context_length).join("")
      rows.push(Row {
        line: sentence.line,
        character: start + 1,
        source,
        wording: if stretch.is_decided { stretch.wording.text } else { "" },
        options: report.options(stretch),
        context: "{before}【{source}】{after}",
      })
    }

    start = end
  }

  rows
}

fn Row.text_cells(self) -> Text {
  cells: List<Str> = [@source, @wording, @options, @context]
  cells.map(quoted).join(",")
}

// A csv.Writer would also quote a cell that starts with U+FEFF.
fn quoted(cell: Str) -> Text {
  needs_quotes = cell.bytes.any(byte => byte is ',' | '"' | '\n' | '\r')
  if needs_quotes { "\"{cell.replace("\"", "\"\"")}\"" } else { cell }
}
