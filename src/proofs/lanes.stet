// Why putting the two sides into lanes keeps what's known about them.
part of lanes

spec fn pieces_of(placed: [Placed]) -> [Piece] { placed.map(one => one.piece) }

spec fn are_placed(placed: [Placed], pieces: [Piece]) -> Bool {
  every piece in pieces {
    any one in placed { one.piece == piece }
  }
}

spec fn have_same_pieces(a: [Piece], b: [Piece]) -> Bool {
  (every piece in a { b.has(piece) }) and every piece in b { a.has(piece) }
}

proof fn path_is_in_order(stretch: Stretch, path: [Piece], from: Int) {
  require stretch.lattice.is_path(path, from)
  claim every j, piece in path {
    from <= piece.start and every i in 0..j { path[i].end <= piece.start }
  }

  if path.size > 0 { path_is_in_order(stretch, path[1..], path[0].end) }
}

proof fn chosen_are_connected(stretch: Stretch) {
  claim are_connected(stretch, stretch.chosen)
  claim every piece in stretch.chosen { stretch.lattice.pieces.has(piece) }

  detours.chosen_are_on_middle(stretch)
}

proof fn all_on_one_side(placed: [Placed], side: Int) {
  require every one in placed { one.lane.sign() == side }
  claim on_side(placed, side) == pieces_of(placed)
  claim every other in -1..=1 { other == side or on_side(placed, other).size == 0 }
}

proof fn sides_join(a: [Placed], b: [Placed], c: [Placed], side: Int) {
  claim on_side(a + b + c, side) == on_side(a, side) + on_side(b, side) + on_side(c, side)
}

proof fn order_is_ignored(stretch: Stretch, a: [Piece], b: [Piece]) {
  require have_same_pieces(a, b)
  claim if are_connected(stretch, a) { are_connected(stretch, b) }
  claim every path: List<Piece> {
    if has_first_leg(stretch, a, path) { has_first_leg(stretch, b, path) }
  }
}

spec fn Run.is_in_order(self) -> Bool {
  @start <= @end and every j, piece in @pieces {
    @start <= piece.start
      and piece.end <= @end
      and every i in 0..j { @pieces[i].end <= piece.start }
  }
}

spec fn is_in_a_run(runs: [Run], piece: Piece) -> Bool {
  any run in runs { run.pieces.has(piece) }
}

spec fn is_taken(taken: [List<Bool>], depth: Int, at: Int) -> Bool {
  0 <= depth < taken.size and 0 <= at < taken[depth].size and taken[depth][at]
}
