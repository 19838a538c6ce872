// Puts the sentences on one SVG page, a row of stretches at a time.
import markup
import ./cost
import ./drawing { Block, label, rect }
import ./legend
import ./measure
import ./reading { Reading }

const style: Html = embed "style.html"
const margin = 32

// Rows wrap between stretches. The page grows if a single stretch is wider than it.
pub fn svg(sentences: [Reading], width: Int) -> Text {
  var page = Page { row_limit: width - 2 * margin, width }
  page.add_legend(has_decisions: sentences.any(sentence => sentence.decided_count() > 0))
  for sentence in sentences { page.add_sentence(sentence) }
  page.finish()
}

// A block, and where on the page its origin is.
data Placement { block: Block, x: Int, y: Int }

spec fn Placement.is_within(self, right: Int, bottom: Int) -> Bool {
  0 <= @x and @x + @block.width <= right and 0 <= @y + @block.top and @y + @block.bottom <= bottom
}

spec fn Placement.is_before(self, other: Placement) -> Bool {
  is_above = @y + @block.bottom <= other.y + other.block.top
  is_above or (@y == other.y and @x + @block.width <= other.x)
}

// `bottom` is where the page has been filled to.
type Page { row_limit: Int, width: Int, bottom: Size = 20, placements: List<Placement> = [] }
  // No block runs off the page.
  claim every one in @placements { one.is_within(@width - margin, @bottom) }
  // Blocks are in reading order, and none covers another.
  claim every j, later in @placements {
    every i in 0..j { @placements[i].is_before(later) }
  }

fn Page.add_legend(edit self, has_decisions: Bool) {
  entries = legend.entries(has_decisions)
  for (from, to) in wrap(entries.map(entry => entry.width), @row_limit) {
    @add_row(entries[from..to], gap: 8)
  }
}

fn Page.add_sentence(edit self, sentence: Reading) {
  open =
    sentence.stretches.count(stretch => stretch.is_open).with_noun("open stretch", "open stretches")
  var heading = "Line {sentence.line}: cost {cost.text(sentence.cost())}, {open}"
  if sentence.decided_count() > 0 { heading.add(", {sentence.decided_count()} decided") }
  shapes = label(heading, :source, "heading faint", 0, 0)
  @add_row([Block { width: measure.width(heading, :source), top: -13, bottom: 0, shapes }], gap: 40)
  @add_converted_text(sentence)

  blocks = sentence.stretches.map(drawing.draw)
  for (from, to) in wrap(blocks.map(block => block.width), @row_limit - 2 * cap_width) {
    start = cap(is_continued: from > 0, x: 5)
    end = cap(is_continued: to < blocks.size, x: cap_width - 5)
    @add_row([start] + blocks[from..to] + [end], gap: 16)
  }
}

// The converted sentence as running text, with its open stretches picked out.
fn Page.add_converted_text(edit self, sentence: Reading) {
  widths = sentence.stretches.map(stretch => measure.width(stretch.wording.text, :output))
  for (from, to) in wrap(widths, @row_limit) {
    var spans = List<Html>()
    for stretch in sentence.stretches[from..to] {
      text = stretch.wording.text
      kind = if stretch.is_decided { "settled" } else { "doubtful" }
      spans.push(if stretch.is_open { "<tspan class='{kind}'>{text}</tspan>" } else { "{text}" })
    }

    size = measure.Font.output.size
    shapes: Html = "<text class='converted' font-size='{size}'>{spans}</text>"
    @add_row([Block { width: widths[from..to].sum(), top: -size, bottom: 4, shapes }], gap: 8)
  }
}

const cap_width = 20

// A row starts and ends with a dot at x, or with an arrow if the sentence goes on in another row.
fn cap(is_continued: Bool, x: Int) -> Block {
  symbol: Html = if is_continued {
    "<path class='junction' d='M{x - 5} -7l11 7l-11 7z'/>"
  } else {
    "<circle class='junction' cx='{x}' r='5'/>"
  }

  (from, to) = if x < cap_width / 2 { (x, cap_width) } else { (0, x) }
  Block {
    width: cap_width,
    top: -7,
    bottom: 7,
    shapes: "<path class='lead' d='M{from} 0H{to}'/>{symbol}",
  }
}

// Splits items of these widths into ranges that fit the limit. Each has at least one item.
fn wrap(widths: [Int], limit: Int) -> List<(Int, Int)> {
  claim result.flat_map(row => range_list(row.0, row.1)) == range_list(0, widths.size)
  claim every row in result { is_row(widths, limit, row.0, row.1) }

  var rows = List<(Int, Int)>(), from = 0, used = 0
  for at, width in widths {
    invariant 0 <= from <= at and used == widths[from..at].sum()
    invariant from == at or is_row(widths, limit, from, at)

    if at > from and used + width > limit {
      rows.push((from, at))
      from = at
      used = 0
    }

    used += width
  }

  if from < widths.size { rows.push((from, widths.size)) }
  rows
}

spec fn is_row(widths: [Int], limit: Int, from: Int, to: Int) -> Bool {
  0 <= from < to <= widths.size and (to == from + 1 or widths[from..to].sum() <= limit)
}

fn Page.add_row(edit self, blocks: [Block], gap: Size) {
  claim identical(
    @placements.map(one => one.block),
    (old @placements).map(one => one.block) + blocks,
  )

  top = blocks.map(block => block.top).min() else panic("a row isn't empty")
  y = @bottom + gap - top
  var x = margin
  prove every block in blocks { top <= block.top }
  for index, block in blocks {
    invariant x >= 0 and y + top >= 0
    invariant identical(
      @placements.map(one => one.block),
      (old @placements).map(one => one.block) + blocks[..index],
    )
    invariant every one in @placements { one.is_within(max(@width - margin, x), @bottom) }
    invariant every one in @placements {
      one.y + one.block.bottom <= y + top or (one.y == y and one.x + one.block.width <= x)
    }

    invariant every j, later in @placements {
      every i in 0..j { @placements[i].is_before(later) }
    }

    @placements.push(Placement { block, x, y })
    x += block.width
    @bottom = max(@bottom, y + block.bottom)
  }

  @width = max(@width, x + margin)
}

fn Page.finish(take self) -> Text {
  var shapes = List<Html>()
  for one in take @placements {
    shapes.push("<g transform='translate({one.x} {one.y})'>{one.block.shapes}</g>\n")
  }

  height = @bottom + margin
  picture: Html = """
    <svg xmlns="http://www.w3.org/2000/svg" lang="zh-TW"
      width="{@width}" height="{height}" viewBox="0 0 {@width} {height}">
    <title>Word boundary lattice</title>
    {style}{rect("paper", 0, 0, @width, height, radius: 0)}
    {shapes}</svg>

    """
  picture.xml()
}
