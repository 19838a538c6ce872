// The conversion as plain text.
import ./reading { Reading }
import ./rivals

// The converted sentence, and below it an indented line for each open stretch, and one for the
// characters that passed through.
pub fn text(sentence: Reading) -> Text {
  var lines = "{sentence.converted()}\n"
  for stretch in sentence.stretches {
    if not stretch.is_open { continue }
    others = rivals.of(stretch)
    lines.add("  {stretch.lattice.source()}: {stretch.wording.text}")
    for rival in others.cheapest { lines.add(" | {rival.wording} ({rival.margin()})") }
    lines.add(if others.has_more { " | …\n" } else { "\n" })
  }

  missing = missing_runs(sentence).map(run => "[{run}]")
  if not missing.is_empty() { lines.add("  not in the dictionary: {missing.join(" ")}\n") }
  lines
}

// Neighbors are joined, so that a name such as iPad reads as one.
fn missing_runs(sentence: Reading) -> List<Text> {
  var runs = List<Text>(), is_in_run = false
  for stretch in sentence.stretches {
    for piece in stretch.chosen {
      if piece.is_missing {
        if not is_in_run { runs.push("") }
        runs[runs.size - 1].add(piece.output)
      }

      is_in_run = piece.is_missing
    }
  }

  runs
}
