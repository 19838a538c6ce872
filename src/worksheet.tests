import ./choices
import ./fixtures { lattice_of, sample_lattice }
import ./lattice { Piece }
import ./model { Choice, Sample }

fn rows_of(sentence: Str) -> Text {
  written = csv([Reading.new(lattice_of(sentence, "内存,記憶體,1 内,內,1 存,,1"))])
  written.trim_prefix(csv([]))
}

expect csv([]) == "\u{feff}line,character,source,wording,options,context\n"

test "the context has up to ten whole characters on each side" {
  side = "葛\u{e0100}".repeat(10)
  expect rows_of("x{side}内存{side}x") == "1,12,内存,,記憶體 | 內存 (+1),{side}【内存】{side}\n"
  expect rows_of(" 内存 ") == "1,2,内存,,記憶體 | 內存 (+1), 【内存】 \n"
}

test "just the cells with a comma, a quote or a line break are quoted" {
  (start, cell) = each(
    (",", "\",【内存】\""),
    ("\"", "\"\"\"【内存】\""),
    ("\r", "\"\r【内存】\""),
    ("\u{feff}", "\u{feff}【内存】"),
    ("=", "=【内存】"),
  )

  expect rows_of("{start}内存") == "1,2,内存,,記憶體 | 內存 (+1),{cell}\n"
}

fn read_with(sample: Sample, rows: Str) -> List<Reading> {
  var sentences = model.sample_lines.map(line => Reading.new(sample_lattice(sample), line))
  choices.parse(rows).apply(edit sentences)
  sentences
}

test "has a row for each of the model's open stretches, and passing it back changes nothing" {
  seed = each(0..model.sample_count)
  sample = each(model.sample(seed), model.shifting_sample(seed))
  rows = sample.draw_choices(seed).filter(row => not sample.refuses(row))
  sentences = read_with(sample, model.choices_csv(rows))
  written = csv(sentences)

  var expected = List<Text>()
  for line in model.sample_lines {
    outcomes = sample.outcomes(rows, line)
    for index, (from, to) in sample.stretches() {
      if not outcomes[index].is_open { continue }
      wording = if outcomes[index].is_decided { outcomes[index].division.wording() } else { "" }
      expected.push("{line},{from + 1},{sample.characters[from..to].join("")},{wording}")
    }
  }

  expect written.lines()[1..].map(row => row.split(',').list()[..4].join(",")) == expected

  expect read_with(sample, written).map(parts_of) == sentences.map(parts_of)
}

fn parts_of(sentence: Reading) -> List<(List<Piece>, Bool)> {
  sentence.stretches.map(stretch => (stretch.chosen, stretch.is_decided))
}

// The grouped worksheet's line, character, source, wording and count, by the slow model.
fn expected_groups(sample: Sample, rows: [Choice]) -> List<Text> {
  var open = List<(Text, Text, Text)>()
  for line in model.sample_lines {
    for index, outcome in sample.outcomes(rows, line) {
      if not outcome.is_open { continue }
      (from, to) = sample.stretches()[index]
      wording = if outcome.is_decided { outcome.division.wording() } else { "" }
      open.push(("{line},{from + 1}", sample.characters[from..to].join(""), wording))
    }
  }

  open.filter_map(((place, source, wording)) => {
    wordings = open.filter(other => other.1 == source).map(other => other.2)
    shared = wordings.max_by(one => (one.is_empty(), wordings.count(other => other == one)))
    alike = open.filter(other => other.1 == source and other.2 == wording)
    if shared != wording or alike.size == 1 { return "{place},{source},{wording},1" }
    if alike[0].0 == place { ",,{source},{wording},{alike.size}" } else { none }
  })
}

// The samples have no character that would be quoted.
fn cells_of(written: Str) -> List<List<Text>> {
  written.lines()[1..].map(row => row.split(',').map(cell => "{cell}"))
}

// Here, a stretch comes at both ends of a line, and up to four times in all.
fn repeating_sample(seed: Int) -> Sample {
  half = model.shifting_sample(seed)
  Sample { ..half, characters: half.characters[..4] + ["。"] + half.characters[..4] }
}

test "groups repeats as the model does, and passing that back changes nothing" {
  seed = each(0..model.sample_count)
  sample = each(model.sample(seed), repeating_sample(seed))
  rows = sample.draw_choices(seed).filter(row => not sample.refuses(row))
  sentences = read_with(sample, model.choices_csv(rows))
  written = grouped_csv(sentences)

  expect cells_of(written).map(cells => "{cells[..4].join(",")},{cells[6]}")
    == expected_groups(sample, rows)
  expect read_with(sample, written).map(parts_of) == sentences.map(parts_of)
}

test "filling in a row decides as many stretches as it counts, and changes no other" {
  seed = each(0..model.sample_count)
  sample = repeating_sample(seed)
  rows = sample.draw_choices(seed).filter(row => not sample.refuses(row))
  sentences = read_with(sample, model.choices_csv(rows))
  sheet = cells_of(grouped_csv(sentences))
  before = sentences.flat_map(sentence => sentence.stretches)
  expect sheet.sum(cells => cells[6].to_int() else panic("it's a count"))
    == before.count(stretch => stretch.is_open)

  for index, cells in sheet {
    (other_wording, _) = cells[4].split('|').list()[1].trim().cut(' ')
    var filled = copy sheet
    filled[index][3] = other_wording
    edited = grouped_csv([]) + filled.map(row => row.join(",")).join("\n")
    after = read_with(sample, edited).flat_map(sentence => sentence.stretches)
    var changed = 0
    for at, stretch in after {
      if (stretch.chosen, stretch.is_decided) == (before[at].chosen, before[at].is_decided) {
        continue
      }

      expect stretch.is_decided and stretch.wording.text == other_wording
      expect stretch.lattice.source() == cells[2]
      changed += 1
    }

    expect "{changed}" == cells[6]
  }
}

test "the drawn choices often set a repeat apart from a shared row, with or without a wording" {
  var beside_empty = 0, beside_filled = 0
  for seed in 0..300 {
    sample = repeating_sample(seed)
    rows = sample.draw_choices(seed).filter(row => not sample.refuses(row))
    sheet = expected_groups(sample, rows).map(row => row.split(',').map(cell => "{cell}"))
    for cells in sheet {
      if cells[0].is_empty() and sheet.count(other => other[2] == cells[2]) > 1 {
        if cells[3].is_empty() { beside_empty += 1 } else { beside_filled += 1 }
      }
    }
  }

  expect beside_empty >= 30 and beside_filled >= 10
}

// Otherwise a shared row could match a stretch that can't have its wording, and be refused.
test "a stretch has the same divisions wherever it stands" {
  seed = each(0..model.sample_count)
  sample = each(model.sample(seed), model.shifting_sample(seed))
  for stretch in sample_lattice(sample).stretches() {
    alone = sample_lattice(Sample { ..sample, characters: stretch.characters })
    expect alone.pieces == stretch.pieces
  }
}
