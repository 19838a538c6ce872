import ./fixtures { as_division, lattice_of, sample_lattice, spelled }
import ./model

fn pieces_of(sentence: Str, rows: Str) -> Text {
  whole = lattice_of(sentence, rows)
  spelled(whole, whole.pieces)
}

test "a word isn't also offered as missing characters" {
  expect pieces_of("用软件。", "软件,軟體,1") == "用?|软件|。?"
}

test "either of two overlapping words may strand a character" {
  expect pieces_of("内存在", "内存,記憶體,1 存在,,1") == "内存|内?|存在|在?"
}

test "a word doesn't match part of a character" {
  expect pieces_of("葛\u{e0100}葛", "葛,,1") == "葛\u{e0100}?|葛"
}

expect pieces_of("", "内,,1") == ""

fn paths_from(whole: Lattice, at: Int) -> List<List<Piece>> {
  if at == whole.length() { return [[]] }
  next = whole.pieces.filter(piece => piece.start == at)
  next.flat_map(piece => paths_from(whole, piece.end).map(rest => [piece] + rest))
}

test "the paths are exactly the model's divisions, and every piece is on one" {
  sample = model.sample(each(0..model.sample_count))
  whole = sample_lattice(sample)
  paths = paths_from(whole, 0)
  expect not paths.is_empty()
  expect paths.map(path => as_division(whole, path)) == sample.divisions()
  expect whole.pieces.all(piece => paths.any(path => path.has(piece)))
}
