// Builds the program's own values for tests.
import ./choices
import ./cost
import ./dictionary
import ./lattice { Lattice, Piece }
import ./model { Division, Sample, Word }
import ./reading { Reading, Stretch }

// Rows are separated by spaces, as in "内存,記憶體,1 存在,,1".
pub fn lattice_of(sentence: Str, rows: Str) -> Lattice {
  words = dictionary.parse("word,replacement,cost\n" + rows.replace(" ", "\n"))
  Lattice.new(sentence, words, words.default_unknown_cost())
}

pub fn sample_lattice(sample: Sample) -> Lattice {
  Lattice.new(sample.sentence(), dictionary.parse(sample.csv()), sample.unknown_cost * cost.one)
}

// Each of the program's stretches of a sample, with the model's divisions of the same stretch.
pub fn paired_stretches(sample: Sample) -> List<(Stretch, List<Division>)> {
  stretches = Reading.new(sample_lattice(sample)).stretches
  spans = sample.stretches()
  expect stretches.map(stretch => stretch.lattice.length()) == spans.map(((from, to)) => to - from)
  List.filled_by(spans.size, index => {
    (from, to) = spans[index]
    (stretches[index], sample.divisions_between(from, to))
  })
}

// A sample's sentence on each of the model's lines, as this CSV of choices decides it.
pub fn read_with(sample: Sample, rows: Str) -> List<Reading> {
  var sentences = model.sample_lines.map(line => Reading.new(sample_lattice(sample), line))
  choices.parse(rows).apply(edit sentences)
  sentences
}

// A sentence whose first stretch has been given a wording.
pub fn decided(whole: Lattice, wanted: Str) -> Reading {
  var sentence = Reading.new(whole)
  expect sentence.stretches[0].reword(wanted)
  sentence
}

// A path in the model's terms.
pub fn as_division(whole: Lattice, path: [Piece]) -> Division {
  words = path.map(piece => Word {
    source: whole.characters[piece.start..piece.end].join(""),
    output: piece.output,
    cost: Int(piece.cost / cost.one),
    is_missing: piece.is_missing,
  })

  Division { words }
}

// Writes the pieces' sources as in "内存|在?", where ? marks a missing character.
pub fn sources_of(whole: Lattice, pieces: [Piece]) -> Text {
  words = as_division(whole, pieces).words
  words.map(word => if word.is_missing { "{word.source}?" } else { word.source }).join("|")
}
