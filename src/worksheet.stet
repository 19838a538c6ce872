// A table of the open stretches, for the editor to fill in and pass back as choices.
import ./manuscript { byte_order_mark }
import ./reading { Reading }
import ./report

const context_length = 10

pub fn csv(sentences: [Reading]) -> Text {
  // Without the mark, a spreadsheet may not take the file for UTF-8.
  var text = "{byte_order_mark}line,character,source,wording,options,context\n"
  for sentence in sentences { text.add(rows_for(sentence)) }
  text
}

fn rows_for(sentence: Reading) -> Text {
  characters = sentence.stretches.flat_map(stretch => stretch.lattice.characters)
  var rows = "", start = 0
  for stretch in sentence.stretches {
    end = start + stretch.lattice.length()
    if stretch.is_open {
      source = stretch.lattice.source()
      wording = if stretch.is_decided { stretch.wording.text } else { "" }
      before = characters[..start].last_items(context_length).join("")
      after = characters[end..].first_items(context_length).join("")
      cells: List<Text> = [source, wording, report.options(stretch), "{before}【{source}】{after}"]
      rows.add("{sentence.line},{start + 1},{cells.map(cell => quoted(cell)).join(",")}\n")
    }

    start = end
  }

  rows
}

// A csv.Writer would also quote a cell that starts with U+FEFF.
fn quoted(cell: Str) -> Text {
  needs_quotes = cell.bytes.any(byte => byte is ',' | '"' | '\n' | '\r')
  if needs_quotes { "\"{cell.replace("\"", "\"\"")}\"" } else { cell }
}
