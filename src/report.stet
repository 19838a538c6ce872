// The conversion as plain text.
import ./reading { Reading }
import ./rivals

// The converted sentence, and below it an indented line for each open stretch.
pub fn text(sentence: Reading) -> Text {
  var lines = "{sentence.converted()}\n"
  for stretch in sentence.stretches {
    if not stretch.is_open { continue }
    others = rivals.of(stretch)
    lines.add("  {stretch.lattice.source()}: {stretch.wording.text}")
    for rival in others.cheapest { lines.add(" | {rival.wording} ({rival.margin()})") }
    lines.add(if others.has_more { " | …\n" } else { "\n" })
  }

  lines
}
