// The key to a picture.
import markup
import ./drawing { Block, label, rect }
import ./measure

const swatch_width = 24

pub fn entries(has_decisions: Bool) -> List<Block> {
  face = rect("face", 0, -8, swatch_width, 16, radius: 4)
  stack = rect("stack", 3, -4, swatch_width - 6, 16, radius: 4)
  mark: Html = "<path class='mark' d='M3 5H{swatch_width - 3}'/>"
  var listed: List<Block> = [
    entry("chosen", face, if has_decisions { "chosen division" } else { "cheapest division" }),
    entry("rewording", face, "changes the wording"),
    entry("other", face, "keeps the wording"),
    entry("chosen", "{stack}{face}", "×n divisions, one wording"),
    entry("missing loose", "{face}{mark}", "not in the dictionary"),
  ]

  if has_decisions {
    panel = rect("panel", 0, -8, swatch_width, 16, radius: 4)
    listed.push(entry("decided", panel, "decided by you"))
  }

  listed
}

fn entry(classes: Str, swatch: Html, meaning: Str) -> Block {
  text_left = swatch_width + 8
  Block {
    width: text_left + measure.width(meaning, :source) + 24,
    top: -8,
    bottom: 12,
    shapes: "<g class='{classes}'>{swatch}</g>{label(meaning, :source, "faint", text_left, 5)}",
  }
}
