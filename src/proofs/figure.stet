// Why the paths that a reader can follow are just the stretch's divisions.
part of figure

spec fn Card.stands_for(self, one: Placed, stretch: Stretch, boundaries: [Int]) -> Bool {
  @piece == one.piece
    and @y == one.lane * lane_height
    and boundaries.get(@piece.start) == @entry.x
    and boundaries.get(@piece.end) == @exit.x
    and @entry.x <= @left
    and @right <= @exit.x
    and (@entry.y == 0 or not is_on_middle(stretch, @piece.start))
    and (@exit.y == 0 or not is_on_middle(stretch, @piece.end))
}

// Whether neighbors in the source meet if they're on the same side.
spec fn share_junctions(cards: [Card]) -> Bool {
  opaque
  every a in cards {
    every b in cards {
      if a.piece.end == b.piece.start and a.y.sign() == b.y.sign() { a.exit == b.entry }
    }
  }
}

spec fn rises_from_zero(xs: [Int]) -> Bool {
  xs.size > 0 and xs[0] == 0 and every j in 0..xs.size {
    every i in 0..j { xs[i] < xs[j] }
  }
}

// What Figure.new has worked out.
spec data Drawn { stretch: Stretch, placed: List<Placed>, layout: Figure }

spec fn Drawn.is_right(self) -> Bool {
  @layout.boundaries.size == @stretch.lattice.characters.size + 1
    and rises_from_zero(@layout.boundaries)
    and @layout.cards.size == @placed.size
    and share_junctions(@layout.cards)
    and (every index, card in @layout.cards {
      card.stands_for(@placed[index], @stretch, @layout.boundaries)
    })
    and every one in @placed { @stretch.lattice.pieces.has(one.piece) }
}

proof fn drawn_path_is_real(drawn: Drawn, path: [Piece], from: Point, at: Int) {
  require drawn.is_right(), drawn.layout.draws_from(path, from)
  require drawn.layout.boundaries.get(at) == from.x
  claim drawn.stretch.lattice.is_path(path, at)

  if path.size > 0 {
    prove every card in drawn.layout.cards {
      if card.entry == from
          and card.piece == path[0]
          and drawn.layout.draws_from(path[1..], card.exit) {
        drawn.stretch.lattice.is_path(path, at)
      }
    } by {
      drawn_path_is_real(drawn, path[1..], card.exit, card.piece.end)
    }
  }
}

spec fn Drawn.card_of(self, piece: Piece, side: Int) -> Card? {
  @layout.cards.first_where(card => card.piece == piece and card.y.sign() == side)
}

proof fn placed_piece_has_card(drawn: Drawn, piece: Piece, side: Int) {
  require drawn.is_right()
  claim on_side(drawn.placed, side).has(piece) == (drawn.card_of(piece, side) is not none)

  prove on_side(drawn.placed, side).has(piece)
    == any one in drawn.placed { one.piece == piece and one.lane.sign() == side }
}

// Whether each leg of this path is whole on one side.
spec fn Drawn.has_legs_of(self, path: [Piece]) -> Bool {
  lanes.hold_every_leg(@stretch, @placed)
    or (on_side(@placed, 0) == @stretch.chosen
      and every piece in path { @stretch.chosen.has(piece) })
}

spec fn Drawn.side_of(self, path: [Piece]) -> Int {
  if has_first_leg(@stretch, on_side(@placed, -1), path) {
    -1
  } else if has_first_leg(@stretch, on_side(@placed, 1), path) {
    1
  } else {
    0
  }
}

proof fn leg_has_side(drawn: Drawn, path: [Piece]) {
  require drawn.has_legs_of(path), detours.leaves_middle(drawn.stretch, path)
  claim has_first_leg(drawn.stretch, on_side(drawn.placed, drawn.side_of(path)), path)

  lattice.path_is_short(drawn.stretch.lattice, path, path[0].start)
  detours.chosen_are_on_middle(drawn.stretch)
}

// A path stays on one side until it meets the middle, where it can take any other.
proof fn rest_is_drawn(drawn: Drawn, path: [Piece], side: Int) {
  require drawn.is_right(), drawn.has_legs_of(path), path.size > 0
  require drawn.stretch.lattice.is_path(path, path[0].start)
  require has_first_leg(drawn.stretch, on_side(drawn.placed, side), path)
  claim drawn.card_of(path[0], side) is some(card) and drawn.layout.draws_from(path, card.entry)

  placed_piece_has_card(drawn, path[0], side)
  if path.size > 1 {
    next_side = if is_on_middle(drawn.stretch, path[0].end) {
      drawn.side_of(path[1..])
    } else {
      side
    }

    if is_on_middle(drawn.stretch, path[0].end) { leg_has_side(drawn, path[1..]) }
    rest_is_drawn(drawn, path[1..], next_side)
    prove drawn.card_of(path[0], side) is some(card)
      and drawn.card_of(path[1], next_side) is some(next)
      and card.exit == next.entry
  }
}

proof fn division_is_drawn(drawn: Drawn, path: [Piece]) {
  require drawn.is_right(), drawn.has_legs_of(path), drawn.stretch.lattice.is_division(path)
  claim drawn.layout.draws(path)

  if path.size > 0 {
    leg_has_side(drawn, path)
    rest_is_drawn(drawn, path, drawn.side_of(path))
  }
}

proof fn card_is_linked(drawn: Drawn, card: Card) {
  spec side = on_side(drawn.placed, card.y.sign())

  require drawn.is_right(), drawn.layout.cards.has(card), detours.are_connected(drawn.stretch, side)
  require on_side(drawn.placed, 0) == drawn.stretch.chosen

  claim drawn.layout.is_linked(card)

  prove detours.is_connected(drawn.stretch, side, card.piece)
  detours.middle_is_reached(drawn.stretch, card.piece.start)
  prove every piece in side { drawn.card_of(piece, card.y.sign()) is not none } by {
    placed_piece_has_card(drawn, piece, card.y.sign())
  }

  prove every piece in drawn.stretch.chosen { drawn.card_of(piece, 0) is not none }
}

proof fn middle_line_is_lane_zero(cards: [Card], placed: [Placed]) {
  require cards.size == placed.size
  require every index, card in cards {
    card.piece == placed[index].piece and card.y == placed[index].lane * lane_height
  }

  claim cards.filter(card => card.y == 0).map(card => card.piece) == on_side(placed, 0)

  if cards.size > 0 {
    middle_line_is_lane_zero(cards[..cards.size - 1], placed[..cards.size - 1])
  }
}

proof fn lanes_become_paths(drawn: Drawn) {
  spec stretch = drawn.stretch
  spec layout = drawn.layout

  require drawn.is_right(), on_side(drawn.placed, 0) == stretch.chosen
  require every side in -1..=1 { detours.are_connected(stretch, on_side(drawn.placed, side)) }

  claim every path: List<Piece> {
    if layout.draws(path) { stretch.lattice.is_division(path) }
  } by {
    drawn_path_is_real(drawn, path, Point { x: 0, y: 0 }, 0)
  }

  claim every path: List<Piece> {
    if lanes.hold_every_leg(stretch, drawn.placed) and stretch.lattice.is_division(path) {
      layout.draws(path)
    }
  } by {
    division_is_drawn(drawn, path)  // It's followed a leg at a time.
  }

  claim layout.draws(stretch.chosen) by { division_is_drawn(drawn, stretch.chosen) }
  claim every card in layout.cards { layout.is_linked(card) } by { card_is_linked(drawn, card) }
  claim layout.cards.filter(card => card.y == 0).map(card => card.piece) == stretch.chosen by {
    middle_line_is_lane_zero(layout.cards, drawn.placed)
  }
}
