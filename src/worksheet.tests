import ./choices
import ./fixtures { lattice_of, sample_lattice }
import ./lattice { Piece }
import ./model { Sample }

fn rows_of(sentence: Str) -> Text {
  written = csv([Reading.new(lattice_of(sentence, "内存,記憶體,1 内,內,1 存,,1"))])
  written.trim_prefix(csv([]))
}

expect csv([]) == "\u{feff}line,character,source,wording,options,context\n"

test "the context has up to ten whole characters on each side" {
  side = "葛\u{e0100}".repeat(10)
  expect rows_of("x{side}内存{side}x") == "1,12,内存,,記憶體 | 內存 (+1),{side}【内存】{side}\n"
  expect rows_of(" 内存 ") == "1,2,内存,,記憶體 | 內存 (+1), 【内存】 \n"
}

test "just the cells with a comma, a quote or a line break are quoted" {
  (start, cell) = each(
    (",", "\",【内存】\""),
    ("\"", "\"\"\"【内存】\""),
    ("\r", "\"\r【内存】\""),
    ("\u{feff}", "\u{feff}【内存】"),
    ("=", "=【内存】"),
  )

  expect rows_of("{start}内存") == "1,2,内存,,記憶體 | 內存 (+1),{cell}\n"
}

fn read_with(sample: Sample, rows: Str) -> List<Reading> {
  var sentences = model.sample_lines.map(line => Reading.new(sample_lattice(sample), line))
  choices.parse(rows).apply(edit sentences)
  sentences
}

test "has a row for each of the model's open stretches, and passing it back changes nothing" {
  seed = each(0..model.sample_count)
  sample = each(model.sample(seed), model.shifting_sample(seed))
  rows = sample.draw_choices(seed).filter(row => not sample.refuses(row))
  sentences = read_with(sample, model.choices_csv(rows))
  written = csv(sentences)

  var expected = List<Text>()
  for line in model.sample_lines {
    outcomes = sample.outcomes(rows, line)
    for index, (from, to) in sample.stretches() {
      if not outcomes[index].is_open { continue }
      wording = if outcomes[index].is_decided { outcomes[index].division.wording() } else { "" }
      expected.push("{line},{from + 1},{sample.characters[from..to].join("")},{wording}")
    }
  }

  expect written.lines()[1..].map(row => row.split(',').list()[..4].join(",")) == expected

  expect read_with(sample, written).map(parts_of) == sentences.map(parts_of)
}

fn parts_of(sentence: Reading) -> List<(List<Piece>, Bool)> {
  sentence.stretches.map(stretch => (stretch.chosen, stretch.is_decided))
}
