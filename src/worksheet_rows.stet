// What the worksheet says of each open stretch, before it's grouped or written as CSV.
import ./reading { Reading }
import ./report

const context_length = 10

// An open stretch. Its wording is empty unless it's decided.
pub data Row {
  line: Int,
  character: Int,
  source: Text,
  wording: Text,
  options: Text,
  context: Text,
}

pub fn rows_for(sentence: Reading) -> List<Row> {
  characters = sentence.stretches.flat_map(stretch => stretch.lattice.characters)
  starts = sentence.starts()
  var rows = List<Row>()
  for index, stretch in sentence.stretches {
    if not stretch.is_open { continue }
    source = stretch.lattice.source()
    from = starts[index] - 1
    before = characters[..from].last_items(context_length).join("")
    after = characters[from + stretch.lattice.length()..].first_items(context_length).join("")
    rows.push(Row {
      line: sentence.line,
      character: starts[index],
      source,
      wording: if stretch.is_decided { stretch.wording.text } else { "" },
      options: report.options(stretch),
      context: "{before}【{source}】{after}",
    })
  }

  rows
}
