// The conversion as plain text.
import ./reading { Reading, Stretch }
import ./rivals

// The converted sentence, and below it an indented line for each open stretch, and one for the
// characters that passed through.
pub fn text(sentence: Reading) -> Text {
  var lines = "{sentence.converted()}\n"
  for stretch in sentence.stretches {
    if stretch.is_open {
      lines.add("  {stretch.lattice.source()}: {options(stretch)}\n")
    }
  }

  missing = missing_runs(sentence).map(run => "[{run}]")
  if not missing.is_empty() { lines.add("  not in the dictionary: {missing.join(" ")}\n") }
  lines
}

// An open stretch's wording, and then the cheapest others.
pub fn options(stretch: Stretch) -> Text {
  var listed = stretch.wording.text
  if stretch.is_decided { listed.add(" (decided)") }
  others = rivals.of(stretch)
  for rival in others.cheapest { listed.add(" | {rival.wording} ({rival.margin()})") }
  if others.has_more { listed.add(" | …") }
  listed
}

// Neighbors are joined, so that a name such as iPad reads as one.
fn missing_runs(sentence: Reading) -> List<Text> {
  var runs = List<Text>(), is_in_run = false
  for stretch in sentence.stretches {
    for piece in stretch.chosen {
      if piece.is_missing {
        if not is_in_run { runs.push("") }
        runs[runs.size - 1].add(piece.output)
      }

      is_in_run = piece.is_missing
    }
  }

  runs
}
