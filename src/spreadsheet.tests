import random

// The header and then each row, with the line where it starts.
fn read_all(text: Str) -> List<(Int, List<Text>)> {
  read(text, (edit sheet) => {
    var all: List<(Int, List<Text>)> = [(sheet.header_line, sheet.names)]
    while sheet.next() {
      all.push((sheet.line(), List.filled_by(sheet.names.size, column => sheet.cell(column))))
    }

    all
  })
}

const spaces: List<Text> = [" ", "\t", "\u{3000}", "\u{a0}"]
const parts: List<Text> = spaces + ["a", "内", "\"", ",", "\n", "\r"]

fn draw_text(edit rng: random.Rng, from: [Text], most: Int) -> Text {
  List.filled_by(rng.below(most + 1), _ => from[rng.below(from.size)]).join("")
}

fn padded(edit rng: random.Rng, cell: Str) -> Text {
  draw_text(edit rng, spaces, 2) + cell + draw_text(edit rng, spaces, 2)
}

// A cell is quoted if it has to be, and otherwise half the time.
fn written(edit rng: random.Rng, cell: Str) -> Text {
  needs_quotes = cell.bytes.any(byte => byte is ',' | '"' | '\n' | '\r')
  if needs_quotes or rng.below(2) == 0 { "\"{cell.replace("\"", "\"\"")}\"" } else { cell }
}

test "spaces around a cell, quoted or not, never change what's read" {
  var rng = random.new(u64(each(0..2000)))
  var text = each("", "\u{feff}"), expected = List<(Int, List<Text>)>()
  width = 1 + rng.below(3)
  for index in 0..=rng.below(4) {
    if index > 0 {
      text.add(if rng.below(2) == 0 { "\n" } else { "\r\n" })
    }

    cells = List.filled_by(width, _ => draw_text(edit rng, parts, 5))
    trimmed: List<Text> = cells.map(cell => unicode.trim(cell))
    if trimmed.any(cell => not cell.is_empty()) { expected.push((text.count("\n") + 1, trimmed)) }
    text.add(cells.map(cell => padded(edit rng, written(edit rng, cell))).join(","))
  }

  if expected.is_empty() { expected.push((1, [])) }
  expect read_all(text + each("", "\n", "\r\n")) == expected
}

test "a quote that isn't at a cell's end is refused with its line, whatever spaces there are" {
  (before, after) = (each([""] + spaces), each([""] + spaces))
  (cell, kind) = each(
    ("\"a\"{after}b", csv.ErrorKind.text_after_quote),
    ("\"a\"{after} \"b\"", :text_after_quote),
    ("\"\"{after} \"\"", :text_after_quote),
    ("a{after}\"b\"", :bare_quote),
    ("a{after}\"", :bare_quote),
  )
  row = each("{before}{cell}{after},c", "c,{before}{cell}{after}")
  text = "x, \"y\"\n \"two\nlines\" ,z\n{row}{each("", "\n \"d\" ,e\n")}"
  expect read_all(text) fails Invalid { line: 4, problem: :not_csv(found) } and found == kind
}
