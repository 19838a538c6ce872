import ./fixtures { lattice_of, read_with, sample_lattice }
import ./lattice { Piece }
import ./model { Choice, Sample }

fn rows_of(sentence: Str) -> Text {
  written = csv([Reading.new(lattice_of(sentence, "内存,記憶體,1 内,內,1 存,,1"))])
  written.trim_prefix(csv([]))
}

expect csv([]) == "\u{feff}line,character,source,wording,options,context\n"

test "the context has up to ten whole characters on each side" {
  side = "葛\u{e0100}".repeat(10)
  expect rows_of("x{side}内存{side}x") == "1,12,内存,,記憶體 | 內存 (+1),{side}【内存】{side}\n"
  expect rows_of(" 内存 ") == "1,2,内存,,記憶體 | 內存 (+1), 【内存】 \n"
}

test "just the cells with a comma, a quote or a line break are quoted" {
  (start, cell) = each(
    (",", "\",【内存】\""),
    ("\"", "\"\"\"【内存】\""),
    ("\r", "\"\r【内存】\""),
    ("\u{feff}", "\u{feff}【内存】"),
    ("=", "=【内存】"),
  )

  expect rows_of("{start}内存") == "1,2,内存,,記憶體 | 內存 (+1),{cell}\n"
}

// Choices that the model accepts, and the sample's sentences as they decide them.
fn with_drawn_choices(sample: Sample, seed: Int) -> (List<Choice>, List<Reading>) {
  rows = sample.accepted_choices(seed)
  (rows, read_with(sample, model.choices_csv(rows)))
}

fn parts_of(sentence: Reading) -> List<(List<Piece>, Bool)> {
  sentence.stretches.map(stretch => (stretch.chosen, stretch.is_decided))
}

// The samples have no character that would be quoted.
fn cells_of(written: Str) -> List<List<Text>> {
  written.lines()[1..].map(row => row.split(',').map(cell => "{cell}"))
}

test "has a row for each of the model's open stretches, and passing it back changes nothing" {
  seed = each(0..model.sample_count)
  sample = each(model.sample(seed), model.shifting_sample(seed))
  (rows, sentences) = with_drawn_choices(sample, seed)
  written = csv(sentences)

  expect cells_of(written).map(cells => cells[..4].join(",")) == sample.worksheet(rows)
  expect read_with(sample, written).map(parts_of) == sentences.map(parts_of)
}

test "groups repeats as the model does, and passing that back changes nothing" {
  seed = each(0..model.sample_count)
  sample = each(model.sample(seed), model.repeating_sample(seed))
  (rows, sentences) = with_drawn_choices(sample, seed)
  written = grouped_csv(sentences)

  expect cells_of(written).map(cells => "{cells[..4].join(",")},{cells[6]}")
    == sample.grouped_worksheet(rows)
  expect read_with(sample, written).map(parts_of) == sentences.map(parts_of)
}

test "filling in a row decides as many stretches as it counts, and changes no other" {
  seed = each(0..model.sample_count)
  sample = model.repeating_sample(seed)
  (_, sentences) = with_drawn_choices(sample, seed)
  grouped = cells_of(grouped_csv(sentences))
  before = sentences.flat_map(sentence => sentence.stretches)
  expect grouped.sum(cells => cells[6].to_int() else panic("it's a count"))
    == before.count(stretch => stretch.is_open)

  for index, cells in grouped {
    (other_wording, _) = cells[4].split('|').list()[1].trim().cut(' ')
    var filled = copy grouped
    filled[index][3] = other_wording
    edited = grouped_csv([]) + filled.map(row => row.join(",")).join("\n")
    after = read_with(sample, edited).flat_map(sentence => sentence.stretches)
    var changed = 0
    for at, stretch in after {
      if (stretch.chosen, stretch.is_decided) == (before[at].chosen, before[at].is_decided) {
        continue
      }

      expect stretch.is_decided and stretch.wording.text == other_wording
      expect stretch.lattice.source() == cells[2]
      changed += 1
    }

    expect "{changed}" == cells[6]
  }
}

test "the drawn choices often set a repeat apart from a shared row, with or without a wording" {
  var beside_empty = 0, beside_filled = 0
  for seed in 0..300 {
    sample = model.repeating_sample(seed)
    rows = sample.accepted_choices(seed)
    grouped = sample.grouped_worksheet(rows).map(row => row.split(',').map(cell => "{cell}"))
    for cells in grouped {
      if cells[0].is_empty() and grouped.count(other => other[2] == cells[2]) > 1 {
        if cells[3].is_empty() { beside_empty += 1 } else { beside_filled += 1 }
      }
    }
  }

  expect beside_empty >= 30 and beside_filled >= 10
}

// Otherwise a shared row could match a stretch that can't have its wording, and be refused.
test "a stretch has the same divisions wherever it stands" {
  seed = each(0..model.sample_count)
  sample = each(model.sample(seed), model.shifting_sample(seed))
  for stretch in sample_lattice(sample).stretches() {
    alone = sample_lattice(Sample { ..sample, characters: stretch.characters })
    expect alone.pieces == stretch.pieces
  }
}
