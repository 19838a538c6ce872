// A table of the open stretches, for the editor to fill in and pass back as choices.
import ./manuscript { byte_order_mark }
import ./reading { Reading }
import ./report

const context_length = 10

// An open stretch. Its wording is empty unless it's decided.
data Row { line: Int, character: Int, source: Text, wording: Text, options: Text, context: Text }

pub fn csv(sentences: [Reading]) -> Text {
  // Without the mark, a spreadsheet may not take the file for UTF-8.
  var text = "{byte_order_mark}line,character,source,wording,options,context\n"
  for sentence in sentences {
    for row in rows_for(sentence) { text.add("{row.cells()}\n") }
  }

  text
}

fn rows_for(sentence: Reading) -> List<Row> {
  characters = sentence.stretches.flat_map(stretch => stretch.lattice.characters)
  var rows = List<Row>(), start = 0
  for stretch in sentence.stretches {
    end = start + stretch.lattice.length()
    if stretch.is_open {
      source = stretch.lattice.source()
      before = characters[..start].last_items(context_length).join("")
      after = characters[end..].first_items(context_length).join("")
      rows.push(Row {
        line: sentence.line,
        character: start + 1,
        source,
        wording: if stretch.is_decided { stretch.wording.text } else { "" },
        options: report.options(stretch),
        context: "{before}【{source}】{after}",
      })
    }

    start = end
  }

  rows
}

fn Row.cells(self) -> Text {
  texts: List<Str> = [@source, @wording, @options, @context]
  "{@line},{@character},{texts.map(quoted).join(",")}"
}

// A csv.Writer would also quote a cell that starts with U+FEFF.
fn quoted(cell: Str) -> Text {
  needs_quotes = cell.bytes.any(byte => byte is ',' | '"' | '\n' | '\r')
  if needs_quotes { "\"{cell.replace("\"", "\"\"")}\"" } else { cell }
}
