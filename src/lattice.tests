import ./fixtures { as_division, lattice_of, sample_lattice, sources_of }
import ./model

fn pieces_of(sentence: Str, rows: Str) -> Text {
  whole = lattice_of(sentence, rows)
  sources_of(whole, whole.pieces)
}

test "a word isn't also offered as missing characters" {
  expect pieces_of("用软件。", "软件,軟體,1") == "用?|软件|。?"
}

test "either of two overlapping words may strand a character" {
  expect pieces_of("内存在", "内存,記憶體,1 存在,,1") == "内存|内?|存在|在?"
}

test "a word doesn't match part of a character" {
  expect pieces_of("葛\u{e0100}葛", "葛,,1") == "葛\u{e0100}?|葛"
}

// Where a character ends can depend on what's before it, as in a run of flags or a joined emoji.
const hard_chars = [
  '葛', '\u{e0100}', '\u{1f1f9}', '\u{1f469}', '\u{200d}', '\u{915}', '\u{94d}', '\u{600}',
]

// The proof that every word is found takes this for granted.
test "a word is found whatever Unicode's rules make of the text around it" {
  sentence = List.filled_by(4, _ => "{each(hard_chars)}").join("")
  characters = characters_of(sentence)
  for end in 1..=characters.size {
    for start in 0..end {
      found = lattice_of(sentence, "{characters[start..end].join("")},X,1").pieces
      expect found.has(Piece { start, end, output: "X", cost: cost.one })
    }
  }
}

expect pieces_of("", "内,,1") == ""

fn paths_from(whole: Lattice, at: Int) -> List<List<Piece>> {
  if at == whole.length() { return [[]] }
  next = whole.pieces.filter(piece => piece.start == at)
  next.flat_map(piece => paths_from(whole, piece.end).map(rest => [piece] + rest))
}

test "the paths are exactly the model's divisions, and every piece is on one" {
  sample = model.sample(each(0..model.sample_count))
  whole = sample_lattice(sample)
  paths = paths_from(whole, 0)
  expect not paths.is_empty()
  expect paths.map(path => as_division(whole, path)) == sample.divisions()
  expect whole.pieces.all(piece => paths.any(path => path.has(piece)))
}

test "a sentence is cut where no word crosses" {
  stretches = lattice_of("体内存在病毒。", "体内,,1 内存,,1 存在,,1 病毒,,1").stretches()
  expect stretches.map(stretch => stretch.source()) == ["体内存在", "病毒", "。"]
  expect stretches.map(stretch => stretch.division_count().label()) == ["2", "1", "1"]
}

test "the stretches' divisions combine into exactly the sentence's" {
  sample = model.sample(each(0..model.sample_count))
  var combined: List<model.Division> = [model.Division { words: [] }]
  for stretch in sample_lattice(sample).stretches() {
    endings = paths_from(stretch, 0).map(path => as_division(stretch, path))
    expect stretch.division_count() == :exactly(endings.size)
    expect every at in 1..stretch.length() { stretch.pieces.any(p => p.start < at < p.end) }
    combined = combined.flat_map(before => {
      endings.map(ending => model.Division { words: before.words + ending.words })
    })
  }

  expect combined == sample.divisions()
}

test "counting stops before it overflows" {
  expect lattice_of("哈".repeat(19), "哈,,1 哈哈,,1").division_count().label() == "6765"
  expect lattice_of("哈".repeat(200), "哈,,1 哈哈,,1").division_count().label() == "9999+"
}
