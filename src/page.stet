// Puts the sentences on one SVG page, a row of stretches at a time.
import markup
import ./cost
import ./drawing { Block, label, rect }
import ./legend
import ./measure
import ./reading { Reading }

const style: Html = embed "style.html"
const margin = 32

// Rows wrap between stretches. The page grows if a single stretch is wider than it.
pub fn svg(sentences: [Reading], width: Int) -> Text {
  var page = Page { row_limit: width - 2 * margin, width }
  page.add_legend()
  for index, sentence in sentences { page.add_sentence(index + 1, sentence) }
  page.finish()
}

// `bottom` is where the page has been filled to.
type Page { row_limit: Int, width: Int, bottom: Int = 20, shapes: List<Html> = [] }

fn Page.add_legend(edit self) {
  entries = legend.entries()
  for (from, to) in wrap(entries.map(entry => entry.width), @row_limit) {
    @add_row(entries[from..to], gap: 8)
  }
}

fn Page.add_sentence(edit self, number: Int, sentence: Reading) {
  open =
    sentence.stretches.count(stretch => stretch.is_open).with_noun("open stretch", "open stretches")
  heading = "Sentence {number}: cost {cost.text(sentence.cost())}, {open}"
  shapes = label(heading, :source, "heading faint", 0, 0)
  @add_row([Block { width: measure.width(heading, :source), top: -13, bottom: 0, shapes }], gap: 40)
  @add_converted_text(sentence)

  blocks = sentence.stretches.map(drawing.draw)
  for (from, to) in wrap(blocks.map(block => block.width), @row_limit - 2 * cap_width) {
    start = cap(is_continued: from > 0, x: 5)
    end = cap(is_continued: to < blocks.size, x: cap_width - 5)
    @add_row([start] + blocks[from..to] + [end], gap: 16)
  }
}

// The converted sentence as running text, with its open stretches picked out.
fn Page.add_converted_text(edit self, sentence: Reading) {
  widths = sentence.stretches.map(stretch => measure.width(stretch.wording.text, :output))
  for (from, to) in wrap(widths, @row_limit) {
    var spans = List<Html>()
    for stretch in sentence.stretches[from..to] {
      text = stretch.wording.text
      spans.push(if stretch.is_open { "<tspan class='doubtful'>{text}</tspan>" } else { "{text}" })
    }

    size = measure.Font.output.size
    shapes: Html = "<text class='converted' font-size='{size}'>{spans}</text>"
    @add_row([Block { width: widths[from..to].sum(), top: -size, bottom: 4, shapes }], gap: 8)
  }
}

const cap_width = 20

// A row starts and ends with a dot at x, or with an arrow if the sentence goes on in another row.
fn cap(is_continued: Bool, x: Int) -> Block {
  symbol: Html = if is_continued {
    "<path class='junction' d='M{x - 5} -7l11 7l-11 7z'/>"
  } else {
    "<circle class='junction' cx='{x}' r='5'/>"
  }

  (from, to) = if x < cap_width / 2 { (x, cap_width) } else { (0, x) }
  Block {
    width: cap_width,
    top: -7,
    bottom: 7,
    shapes: "<path class='lead' d='M{from} 0H{to}'/>{symbol}",
  }
}

// Splits items of these widths into ranges that fit the limit. Each has at least one item.
fn wrap(widths: [Int], limit: Int) -> List<(Int, Int)> {
  var rows = List<(Int, Int)>(), from = 0, used = 0
  for at, width in widths {
    if at > from and used + width > limit {
      rows.push((from, at))
      from = at
      used = 0
    }

    used += width
  }

  if from < widths.size { rows.push((from, widths.size)) }
  rows
}

fn Page.add_row(edit self, blocks: [Block], gap: Int) {
  top = blocks.map(block => block.top).min() else panic("a row isn't empty")
  y = @bottom + gap - top
  var x = margin
  for block in blocks {
    @shapes.push("<g transform='translate({x} {y})'>{block.shapes}</g>\n")
    x += block.width
    @bottom = max(@bottom, y + block.bottom)
  }

  @width = max(@width, x + margin)
}

fn Page.finish(self) -> Text {
  height = @bottom + margin
  picture: Html = """
    <svg xmlns="http://www.w3.org/2000/svg" lang="zh-TW"
      width="{@width}" height="{height}" viewBox="0 0 {@width} {height}">
    <title>Word boundary lattice</title>
    {style}{rect("paper", 0, 0, @width, height, radius: 0)}
    {@shapes}</svg>

    """
  picture.xml()
}
