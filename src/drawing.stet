// Draws one stretch as SVG. Its colors are in style.html.
import markup
import ./cost
import ./figure { Card, Figure, Point, card_height, collapsed_link }
import ./measure { Font }
import ./reading { Stretch }
import ./rivals

// Something to put in a row. It's drawn from x = 0, and the row's line is at y = 0.
pub data Block { width: Int, top: Int, bottom: Int, shapes: Html }
  where width >= 0 and top <= bottom

pub fn draw(stretch: Stretch) -> Block {
  layout = Figure.new(stretch)
  if stretch.is_open { opened(stretch, layout) } else { collapsed(stretch, layout) }
}

pub fn label(text: Str, font: Font, classes: Str, x: Int, y: Int) -> Html {
  "<text class='{classes}' x='{x}' y='{y}' font-size='{font.size}'>{text}</text>"
}

// The same character can have other strokes in a mainland font than in a Taiwanese one.
pub fn as_mainland(shapes: Html) -> Html { "<g lang='zh-CN'>{shapes}</g>" }

pub fn rect(classes: Str, x: Int, y: Int, width: Int, height: Int, radius: Int = 7) -> Html {
  "<rect class='{classes}' x='{x}' y='{y}' width='{width}' height='{height}' rx='{radius}'/>"
}

// If other divisions are folded away, the cards look like a stack, and a note counts them all.
fn collapsed(stretch: Stretch, layout: Figure) -> Block {
  count = stretch.lattice.division_count()
  var shapes = List<Html>(), bottom = layout.bottom
  if count != :exactly(1) {
    for shift in [8, 4] {
      inset = collapsed_link + shift
      shapes.push(rect("stack", inset, layout.top + shift, layout.width() - 2 * inset, card_height))
    }

    bottom += 23
    shapes.push(label("×{count.label()}", :note, "faint middle", layout.width() / 2, bottom))
  }

  shapes.push(paths(stretch, layout))
  Block {
    width: layout.width(),
    top: layout.top,
    bottom,
    shapes: "<g class='collapsed'>{shapes}</g>",
  }
}

const panel_margin = 6
const panel_padding = 14
const ruler_height = 38
const cost_height = 20
const caption_line_height = 22

// A panel has the source as a ruler, then the lanes, and then the wordings that they can give.
fn opened(stretch: Stretch, layout: Figure) -> Block {
  lines = caption(stretch)
  var inner_width = layout.width()
  for line in lines {
    inner_width = max(inner_width, measure.width(line, :caption))
  }

  inset = panel_margin + panel_padding
  width = inner_width + 2 * inset
  top = layout.top - ruler_height
  caption_top = layout.bottom + cost_height
  bottom = caption_top + lines.size * caption_line_height + panel_padding
  var shapes: List<Html> = [
    rect("panel", panel_margin, top, width - 2 * panel_margin, bottom - top),
  ]
  for index, line in lines {
    classes = if index == 0 { "changed" } else { "rival" }
    y = caption_top + (index + 1) * caption_line_height
    shapes.push(label(line, :caption, classes, inset, y))
  }

  left = (width - layout.width()) / 2
  shapes.push("<path class='lead' d='M0 0H{left}M{left + layout.width()} 0H{width}'/>")
  lattice = [ruler(stretch, layout), paths(stretch, layout), junction_dots(layout)]
  shapes.push("<g transform='translate({left} 0)'>{Html.join(lattice)}</g>")
  kind = if stretch.is_decided { "open decided" } else { "open" }
  Block { width, top, bottom, shapes: "<g class='{kind}'>{shapes}</g>" }
}

fn caption(stretch: Stretch) -> List<Text> {
  others = rivals.of(stretch)
  var lines: List<Text> = ["✓ {stretch.wording.text} {cost.text(stretch.cost())}"]
  if stretch.is_decided { lines[0].add(" (decided)") }
  for rival in others.cheapest { lines.push("≠ {rival.wording} {rival.margin()}") }
  if others.has_more { lines.push("≠ …") }
  lines
}

fn ruler(stretch: Stretch, layout: Figure) -> Html {
  top = layout.top
  var shapes = List<Html>()
  for at, character in stretch.lattice.characters {
    (left, right) = (layout.boundaries[at], layout.boundaries[at + 1])
    shapes.push(label(character, :caption, "faint middle", (left + right) / 2, top - 13))
    if at > 0 {
      shapes.push("<path class='guide' d='M{left} {top - 28}V{layout.bottom}'/>")
    }
  }

  as_mainland(Html.join(shapes))
}

fn junction_dots(layout: Figure) -> Html {
  xs = layout.cards.filter(card => card.y == 0).map(card => card.entry.x) + [layout.width()]
  var dots = List<Html>()
  for x in xs { dots.push("<circle class='junction' cx='{x}' r='4'/>") }
  Html.join(dots)
}

// The links come first, so that one on its way to an outer lane passes behind any card between.
// The chosen division's come last, to cover the ends of the others.
fn paths(stretch: Stretch, layout: Figure) -> Html {
  var shapes = List<Html>()
  for card in reverse layout.cards {
    if is_loose(card) { continue }
    into = link(card.entry, Point { x: card.left, y: card.y })
    out_of = link(Point { x: card.right, y: card.y }, card.exit)
    shapes.push("\n<g class='{classes_of(stretch, card)}'>{into}{out_of}</g>")
  }

  for card in layout.cards {
    shapes.push("\n<g class='card {classes_of(stretch, card)}'>{face(card, stretch.is_open)}</g>")
  }

  Html.join(shapes)
}

// A loose card has no links, and touches what's beside it.
fn is_loose(card: Card) -> Bool { card.left == card.entry.x }

fn classes_of(stretch: Stretch, card: Card) -> Text {
  var classes: Text = if card.y == 0 { "chosen" } else { "other" }
  if card.y < 0 { classes.add(" above") }
  if not stretch.wording.fits(card.piece) { classes.add(" rewording") }
  if card.piece.is_missing { classes.add(" missing") }
  if is_loose(card) { classes.add(" loose") }
  classes
}

// A link changes lanes halfway along, with two rounded corners.
fn link(from: Point, to: Point) -> Html {
  if from.y == to.y {
    return "<path class='link' d='M{from.x} {from.y}L{to.x} {to.y}'/>"
  }

  x = (from.x + to.x) / 2
  bend = (x - from.x) * (to.y - from.y).sign()
  (y1, y2) = (from.y, to.y)
  "<path class='link' d='M{from.x} {y1}Q{x} {y1} {x} {y1 + bend}V{y2 - bend}Q{x} {y2} {to.x} {y2}'/>"
}

fn face(card: Card, is_in_panel: Bool) -> Html {
  Card { piece, left, right, y, .. } = card
  (top, width, middle) = (y - card_height / 2, right - left, (left + right) / 2)
  var shapes = List<Html>()
  if is_in_panel {
    // This leaves a break in a link that passes behind the card, so that the two don't look joined.
    shapes.push(rect("halo", left + 2, top - 4, width - 4, card_height + 19, radius: 0))
    shapes.push(label(cost.text(piece.cost), :note, "faint middle", middle, top + card_height + 13))
  }

  shapes.push(
    rect("face", left, top, width, card_height, radius: if is_loose(card) { 0 } else { 7 })
  )
  shapes.push(as_mainland(label(card.source, :source, "source faint middle", middle, y - 8)))
  classes = if piece.output == card.source { "output middle" } else { "output middle changed" }
  shapes.push(label(piece.output, :output, classes, middle, y + 14))
  if piece.is_missing {
    shapes.push("<path class='mark' d='M{left + 3} {y + 20}H{right - 3}'/>")
  }

  Html.join(shapes)
}
