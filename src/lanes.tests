import random
import unicode
import ./fixtures { decided, lattice_of, sample_lattice, sources_of }
import ./model { Detour, Span, Word }

// The first stretch's lanes, from the top down.
fn lanes_of(sentence: Str, rows: Str) -> List<Text> {
  stretch = reading.Reading.new(lattice_of(sentence, rows)).stretches[0]
  placed = place(stretch).sorted_by(one => (one.lane, one.piece.start))
  placed.group_by(one => one.lane).map((lane, members) => {
    "{lane} {sources_of(stretch.lattice, members.map(one => one.piece))}"
  })
}

test "a detour that changes the wording goes above, and harmless ones share a lane below" {
  rows = "体,體,2 内,內,2 存,,2 在,,2 体内,體內,1 存在,,1 内存,記憶體,2"
  expect lanes_of("体内存在", rows) == ["-1 体|内存|在", "0 体内|存在", "1 体|内|存|在"]
}

test "a long detour arches over a short one" {
  expect lanes_of("abcd", "a,,1 b,,1 c,,1 d,,1 abcd,X,9 bc,Y,9")
    == ["-2 abcd", "-1 bc", "0 a|b|c|d"]
}

test "runs that meet are nested" {
  expect lanes_of("工程序号", "工,,1 程序,程式,1 号,,1 工程,,5 序号,,5")
    == ["-2 工程|序号", "-1 程?|序?", "0 工|程序|号"]
}

test "a collapsed stretch has one lane" {
  expect lanes_of("研究生命", "研究生,,2 研究,,1 生命,,1 命,,1") == ["0 研究|生命"]
}

test "a stretch with one wording is collapsed, even if its words split that into other characters" {
  // These are halves of flags, so any two in a row are one character.
  (a, b, c, d) = ("\u{1f1e6}", "\u{1f1e7}", "\u{1f1e8}", "\u{1f1e9}")
  expect lanes_of("xyz", "xy,{a}{b}{c},1 z,{d},1 x,{a},5 y,{b}{c},5 yz,{b}{c}{d},5") == ["0 xy|z"]
}

test "an open stretch places every piece, and none overlaps another in its lane" {
  sample = model.sample(each(0..model.sample_count))
  for stretch in reading.Reading.new(sample_lattice(sample)).stretches.filter(one => one.is_open) {
    placed = place(stretch)
    expect stretch.lattice.pieces.all(piece => placed.any(one => one.piece == piece))
    for index, a in placed {
      for b in placed[..index] {
        expect a.lane != b.lane or a.piece.end <= b.piece.start or b.piece.end <= a.piece.start
      }
    }
  }
}

// A sentence's words, by how they're drawn. `open` has all that are in an open stretch.
data Sides { above: Set<Span>, below: Set<Span>, orange: Set<Span>, open: Set<Span> }

fn sides_of(sentence: reading.Reading) -> Sides {
  var sides = Sides { above: Set(), below: Set(), orange: Set(), open: Set() }, from = 0
  for stretch in sentence.stretches {
    for Placed { piece, lane } in place(stretch) {
      span = Span { start: from + piece.start, end: from + piece.end }
      if lane < 0 { sides.above.add(span) }
      if lane > 0 { sides.below.add(span) }
      if not stretch.wording.fits(piece) { sides.orange.add(span) }
      if stretch.is_open { sides.open.add(span) }
    }

    from += stretch.lattice.length()
  }

  sides
}

fn spans_of(detours: [Detour]) -> Set<Span> { Set.of(detours.flat_map(detour => detour.spans)) }

fn expect_sides(sides: Sides, detours: [Detour]) {
  changing = detours.filter(detour => not detour.is_harmless)
  harmless = detours.filter(detour => detour.is_harmless)

  expect sides.above == spans_of(changing) and sides.above.has_all(sides.orange)
  expect changing.all(detour => detour.spans.any(span => sides.orange.has(span)))
  expect spans_of(harmless).has_all(sides.below) and not sides.below.has_any(sides.orange)

  // Two that clash can't both be below, where every path has to keep the wording.
  clear = harmless.filter(detour => not harmless.any(other => detour.clashes_with(other)))
  expect sides.below.has_all(spans_of(clear).intersection(sides.open))
}

test "detours that change the wording are above with an orange word, and harmless ones are below" {
  seed = each(0..model.sample_count)
  sample = each(model.sample(seed), model.shifting_sample(seed), model.even_sample(seed))
  sides = sides_of(reading.Reading.new(sample_lattice(sample)))
  expect_sides(sides, sample.detours(sample.cheapest()))
}

test "the sides and the orange words follow a decision" {
  seed = each(0..model.sample_count)
  sample = each(model.sample(seed), model.shifting_sample(seed), model.even_sample(seed))
  (_, end) = sample.stretches()[0]
  divisions = sample.divisions_between(0, end)
  wording = divisions[seed % divisions.size].wording()
  choice = model.Choice {
    source: sample.characters[..end].join(""),
    wording,
    line: 1,
    character: 1,
  }

  words = sample.outcomes([choice], 1).flat_map(outcome => outcome.division.words)
  sides = sides_of(decided(sample_lattice(sample), wording))
  expect_sides(sides, sample.detours(model.Division { words }))
}

test "where no word changes its length, just those that change the wording are orange" {
  seed = each(0..model.sample_count)
  sample = each(model.sample(seed), model.even_sample(seed))
  var sentence = reading.Reading.new(sample_lattice(sample))
  is_decided = each(false, true)
  for index, (from, to) in sample.stretches() {
    divisions = sample.divisions_between(from, to)
    words = divisions.flat_map(division => division.words)
    if words.any(word => unicode.grapheme_count(word.output) != word.source.char_count()) {
      continue
    }

    edit stretch = sentence.stretches[index]
    if is_decided {
      expect stretch.reword(divisions[seed % divisions.size].wording())
    }

    chosen = unicode.graphemes(stretch.wording.text).list()
    var changing = Set<Span>()
    for division in divisions {
      for at, span in division.spans(0) {
        if division.words[at].output != chosen[span.start..span.end].join("") { changing.add(span) }
      }
    }

    expect sides_of(reading.Reading { line: 1, stretches: [stretch] }).orange == changing
  }
}

test "if just one word is replaced, and it isn't chosen, then just that word is orange" {
  characters: List<Text> = ["a", "b", "c", "d", "e"]
  start = each(0..4)
  end = start + 2
  source = characters[start..end].join("")
  output: Text = each(characters[start], characters[start + 1], "X{source}", "{source}X", "XY")

  var rng = random.new(u64(each(0..100))), words: List<Word> = [Word { source, output, cost: 99 }]
  for to in 1..=characters.size {
    for from in 0..to {
      other = characters[from..to].join("")
      if other != source and rng.below(2) == 0 {
        words.push(Word { source: other, output: other, cost: rng.below(7) })
      }
    }
  }

  sample = model.Sample { characters, words, unknown_cost: 7 }
  is_chosen = sample.cheapest().words.has(words[0])
  expect is_chosen
    or sides_of(reading.Reading.new(sample_lattice(sample))).orange.keys() == [Span { start, end }]
}
