// The geometry of one stretch, in pixels. Its paths start at (0, 0) and end at (width, 0).
//
// Each piece is a card that spans its characters' columns. Links join its two ends to the junctions
// at its boundaries, so a path can only go on from a card to one that starts where it ended.
part proofs/figure

import ./cost
import ./detours { has_first_leg, is_on_middle }
import ./lanes { Placed, on_side }
import ./lattice { Piece }
import ./measure
import ./reading { Stretch }

pub const card_height = 48
const card_padding = 8
const lane_height = 68

// How far a collapsed stretch's cards are from their boundaries. The stack that's drawn behind them
// is inset from there.
pub const collapsed_link = 7

pub data Point { x: Int, y: Int }

// `entry` and `exit` are the junctions that its links lead to, and `y` is its middle.
pub data Card {
  piece: Piece,
  source: Text,
  left: Int,
  right: Int,
  y: Int,
  entry: Point,
  exit: Point,
}

// `boundaries` has the x of each position in the source.
pub data Figure { cards: List<Card>, boundaries: List<Int>, top: Int, bottom: Int }

pub fn Figure.new(stretch: Stretch) -> Figure {
  // Cards that share a junction are neighbors in the source, so no path skips or repeats anything.
  claim every a in result.cards {
    every b in result.cards {
      if a.exit == b.entry { a.piece.end == b.piece.start }
    }
  }

  claim every card in result.cards {
    (card.entry.x == 0) == (card.piece.start == 0)
      and (card.exit.x == result.width()) == (card.piece.end == stretch.lattice.length())
  }

  // Every path that's drawn is a division, and an open stretch draws them all.
  claim every path: List<Piece> {
    if result.draws(path) { stretch.lattice.is_division(path) }
  }

  claim every path: List<Piece> {
    if stretch.is_open and stretch.lattice.is_division(path) { result.draws(path) }
  }

  claim result.draws(stretch.chosen)

  // The middle line is the chosen division, and a collapsed stretch has nothing else.
  claim result.cards.filter(card => card.y == 0).map(card => card.piece) == stretch.chosen
  claim stretch.is_open or every card in result.cards { card.y == 0 }

  // No path comes to a dead end, whichever way it's followed.
  claim every card in result.cards { result.is_linked(card) }

  // Each card shows its own characters, and hides no other card.
  claim every card in result.cards {
    stretch.lattice.pieces.has(card.piece)
      and card.source == stretch.lattice.characters[card.piece.start..card.piece.end].join("")
  }

  claim every j, card in result.cards {
    every i in 0..j { card.is_clear_of(result.cards[i]) }
  }

  placed = lanes.place(stretch)
  spacing = spacing_of(stretch)
  boundaries = boundaries_of(column_widths(stretch, placed, spacing))
  cards = cards_for(stretch, placed, boundaries, spacing)
  ys = cards.map(card => card.y)
  (some(highest), some(lowest)) = (ys.min(), ys.max()) else panic("a stretch has a card")
  (top, bottom) = (highest - card_height / 2, lowest + card_height / 2)
  layout = Figure { cards, boundaries, top, bottom }
  proof lanes_become_paths(Drawn { stretch, placed, layout })
  layout
}

// Whether a reader can follow the links through cards with these pieces, from end to end.
pub spec fn Figure.draws(self, path: [Piece]) -> Bool { @draws_from(path, Point { x: 0, y: 0 }) }

pub spec fn Figure.draws_from(self, path: [Piece], from: Point) -> Bool {
  first = path.first() else return @ends_at(from)
  any card in @cards {
    card.entry == from and card.piece == first and @draws_from(path[1..], card.exit)
  }
}

pub spec fn Figure.ends_at(self, point: Point) -> Bool {
  @boundaries.last() == point.x and point.y == 0
}

pub spec fn Figure.is_linked(self, card: Card) -> Bool {
  (card.entry == Point { x: 0, y: 0 } or any last in @cards { last.exit == card.entry })
    and (@ends_at(card.exit) or any next in @cards { next.entry == card.exit })
}

pub spec fn Card.is_clear_of(self, other: Card) -> Bool {
  @right <= other.left
    or other.right <= @left
    or @y - other.y > card_height
    or other.y - @y > card_height
}

fn cards_for(
  stretch: Stretch,
  placed: [Placed],
  boundaries: [Int],
  spacing: Spacing,
) -> List<Card> {
  proved require spacing.link >= 0
  claim result.size == placed.size
  claim every index, card in result { card.stands_for(placed[index], stretch, boundaries) }
  claim share_junctions(result)
  claim every card in result {
    card.source == stretch.lattice.characters[card.piece.start..card.piece.end].join("")
  }

  junctions = Junctions.new(stretch, placed)
  placed.map(Placed { piece, lane } => Card {
    piece,
    source: stretch.lattice.source_of(piece),
    left: boundaries[piece.start] + spacing.link,
    right: boundaries[piece.end] - spacing.link,
    y: lane * lane_height,
    entry: Point { x: boundaries[piece.start], y: junctions.lane(piece.start, lane) * lane_height },
    exit: Point { x: boundaries[piece.end], y: junctions.lane(piece.end, lane) * lane_height },
  })
}

pub fn Figure.width(self) -> Int { @boundaries[@boundaries.size - 1] }

// The room on each side of a card's text, and then on each side of the card.
data Spacing { padding: Int, link: Int }

fn spacing_of(stretch: Stretch) -> Spacing {
  if stretch.is_open { return Spacing { padding: card_padding, link: 20 } }

  // Characters that no word touches sit side by side, so that a name such as iPad reads as one.
  if stretch.lattice.pieces.all(piece => piece.is_missing) {
    return Spacing { padding: 3, link: 0 }
  }

  Spacing { padding: card_padding, link: collapsed_link }
}

// Makes each column just wide enough for its share of every card that spans it.
fn column_widths(stretch: Stretch, placed: [Placed], spacing: Spacing) -> List<Int> {
  claim result.size == stretch.lattice.length() and every width in result { width > 0 }

  var widths = List.filled(stretch.lattice.length(), 1)
  for Placed { piece, .. } in placed {
    source_width = measure.width(stretch.lattice.source_of(piece), :source)
    var text_width = max(source_width, measure.width(piece.output, :output))
    if stretch.is_open {
      text_width = max(text_width, measure.width(cost.text(piece.cost), :note))
    }

    share = (text_width + 2 * (spacing.padding + spacing.link)).ceil_div(piece.end - piece.start)
    for at in piece.start..piece.end { widths[at] = max(widths[at], share) }
  }

  widths
}

fn boundaries_of(widths: [Int]) -> List<Int> {
  proved require every width in widths { width > 0 }
  claim result.size == widths.size + 1 and rises_from_zero(result)

  var boundaries: List<Int> = [0]
  for at, width in widths { boundaries.push(boundaries[at] + width) }

  boundaries
}

// Paths meet in the middle lane at a boundary of the chosen division. At any other, each side has
// a junction of its own, in the innermost lane that has a piece starting or ending there.
type Junctions { on_middle: Set<Size>, depths: Map<(Size, Int), Int> }

fn Junctions.new(stretch: Stretch, placed: [Placed]) -> Junctions {
  claim every at: Size { result.on_middle.has(at) == is_on_middle(stretch, at) }

  var depths = Map<(Size, Int), Int>()
  for Placed { piece, lane } in placed {
    for at in [piece.start, piece.end] {
      edit depth = depths.get_or_insert((at, lane.sign()), lane.abs())
      depth = min(depth, lane.abs())
    }
  }

  Junctions { on_middle: detours.chosen_boundaries(stretch), depths }
}

fn Junctions.lane(self, at: Size, card_lane: Int) -> Int {
  if @on_middle.has(at) { return 0 }
  side = card_lane.sign()
  side * (@depths.get((at, side)) else panic("both ends of every piece were recorded"))
}
