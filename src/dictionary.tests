import random

fn parse_rows(rows: Str) -> Dictionary { parse("word,replacement,cost\n{rows}") }

test "reads words, replacements and costs" {
  words = parse_rows("服务器,伺服器,2.5\n内,內,-1\n")
  expect words.entries.get("服务器") == Entry { replacement: "伺服器", cost: 2_500_000, line: 2 }
  expect words.entries.get("内") == Entry { replacement: "內", cost: -1_000_000, line: 3 }
  expect words.word_lengths == [1, 3]
}

test "an empty replacement keeps the word" {
  expect parse_rows("存在,,1").entries.get("存在")?.replacement == "存在"
}

test "reads what a spreadsheet saves" {
  words = parse("\u{feff}Cost,Note,Word,Replacement\r\n\r\n 3 ,\"a, b\",内存\u{3000},記憶體\r\n")
  expect words.entries.get("内存") == Entry { replacement: "記憶體", cost: 3_000_000, line: 3 }
}

test "other columns may share a name, and a heading may have a full-width space beside it" {
  header = each("word,replacement,cost,note,note", "word\u{3000},replacement,cost,note,source")
  expect parse("{header}\n内存,記憶體,3,a,b").entries.get("内存")?.replacement == "記憶體"
}

test "a character with a variation selector counts once" {
  expect parse_rows("葛\u{e0100}𠮷,,1").word_lengths == [2]
}

data Row { word: Text, replacement: Text, cost: cost.Written }

fn quoted(cell: Str) -> Text { "\"{cell.replace("\"", "\"\"")}\"" }

test "every row without a line break is read as it was written, and no other is" (rows: List<Row>) {
  var text = "", expected = List<(Text, Text, i128)>()
  for at, row in rows {
    // These ends keep the words different, and leave no spaces to drop.
    (word, replacement) = ("{at}:{row.word}.", "<{row.replacement}>")
    written = "{quoted(word)},{quoted(replacement)},{row.cost}\n"
    if (word + replacement).bytes.any(byte => byte is '\n' | '\r') {
      expect parse_rows(text + written) fails Invalid { problem: :line_break, .. }
    } else {
      text.add(written)
      expected.push((word, replacement, i128(row.cost.units)))
    }
  }

  entries = parse_rows(text).entries
  expect entries.map((word, entry) => (word, entry.replacement, entry.cost)) == expected
}

test "a line break is refused just if it's inside a word or a replacement, at its row's first line" {
  line_break = each("\n", "\r", "\r\n", " \n\u{3000}")
  (before, after) = each(("", "ab"), ("a", "b"), ("ab", ""))
  column = each("note", "word", "replacement")
  cells = ["note", "word", "replacement"].map(name => {
    quoted(if name == column { "{before}{line_break}{after}" } else { "ab" })
  })

  text = "note,word,replacement,cost\n\"two\nlines\",c,,1\n{cells.join(",")},1\n"
  if before == "a" and column != "note" {
    expect parse(text) fails Invalid { line: 4, problem: :line_break }
  } else {
    expect parse(text).entries.get("ab") == Entry { replacement: "ab", cost: cost.one, line: 4 }
  }
}

test "the columns are found in any order, among any others" (seed: u64, others: List<Text>) {
  var rng = random.new(seed)
  var cells: List<(Text, Text)> = [("word", "内存"), ("Replacement", "記憶體"), ("COST", "3")]
  for other in others {
    for _ in 0..=rng.below(2) { cells.push(("{other}?", other)) }
  }

  rng.shuffle(edit cells)
  space = each("", " ", "\u{3000}", "\u{a0}")
  header = cells.map(((heading, _)) => quoted("{space}{heading}{space}")).join(",")
  row = cells.map(((_, value)) => quoted(value)).join(",")
  entries = parse("{header}\n{row}").entries
  expect entries.map((word, entry) => (word, entry.replacement, entry.cost))
    == [("内存", "記憶體", cost.of(3))]
}

const blank_cells: List<Text> = ["", " ", "\t", "\u{3000}\u{a0}", "\"\"", "\" \n\""]

fn blank_cell(edit rng: random.Rng) -> Text { blank_cells[rng.below(blank_cells.size)] }

// Up to two rows that should be skipped. Only one that's below the header may have a title.
fn empty_rows(edit rng: random.Rng, columns: [Text], is_below_header: Bool) -> Text {
  var text = ""
  for _ in 0..rng.below(3) {
    cells = if is_below_header and rng.below(2) == 0 {
      columns.map(name => if name == "note" { "a title" } else { blank_cell(edit rng) })
    } else {
      List.filled_by(1 + rng.below(7), _ => blank_cell(edit rng))
    }

    text.add(cells.join(",") + if rng.below(2) == 0 { "\n" } else { "\r\n" })
  }

  text
}

test "empty rows change nothing but the line numbers, wherever they are" (seed: u64) {
  var rng = random.new(seed)
  var columns: List<Text> = ["word", "replacement", "cost"]
  columns.grow_by(rng.below(3), "note")
  rng.shuffle(edit columns)

  var text = each("", "\u{feff}") + empty_rows(edit rng, columns, is_below_header: false)
  text.add("{columns.join(",")}\n{empty_rows(edit rng, columns, is_below_header: true)}")
  var expected = Map<Text, Entry>()
  for at in 0..rng.below(5) {
    line = text.count("\n") + 1
    expected["word{at}"] = Entry { replacement: "replacement{at}", cost: at * cost.one, line }
    row = columns.map(name => if name == "cost" { "{at}" } else { "{name}{at}" }).join(",")
    text.add("{row}\n{empty_rows(edit rng, columns, is_below_header: true)}")
  }

  expect parse(text).entries == expected
}

expect parse(",,\n \n,,\n") fails Invalid { line: 1, problem: :no_header(_) }

test "no other row is skipped" {
  header = "note,word,replacement,cost\n"
  expect parse(header + each(",,記憶體,", "title, ,,3")) fails Invalid {
    line: 2,
    problem: :empty_word,
  }

  expect parse(header + ",内存,,") fails Invalid { line: 2, problem: :bad_cost }
  expect parse(header + each("title", "title,,", "title,,,,", ",,,,title")) fails Invalid {
    line: 2,
    problem: :not_csv(:wrong_cell_count),
  }

  expect parse(",,,\ntitle,,,\n{header}") fails Invalid { line: 2, problem: :no_header(_) }
}

test "a column that's needed can't be given twice" {
  expect parse("word,replacement,cost,{each("word", "Replacement", " cost")}") fails Invalid {
    line: 1,
    problem: :not_csv(:duplicate_column),
  }
}

test "a mistake is reported with its line" {
  expect parse(each("", "内存,記憶體,1")) fails Invalid { line: 1, problem: :no_header(_) }
  expect parse_rows(" ,a,1") fails Invalid { line: 2, problem: :empty_word }
  expect parse_rows(each("a,b", "a,b,1,5")) fails Invalid {
    line: 2,
    problem: :not_csv(:wrong_cell_count),
  }

  expect parse_rows("a,b,1\nc,d,1\na,e,2") fails Invalid { line: 4, problem: :repeated_word(2) }
}

test "a cost is never guessed or rounded" {
  written = each("", "cheap", "0.0000001", "1e13")
  expect parse_rows("a,b,{written}") fails Invalid { line: 2, problem: :bad_cost }
}

expect parse_rows("a,,2\nb,,7.5").default_unknown_cost() == cost.of(8.5)
expect parse_rows("").default_unknown_cost() == cost.one
