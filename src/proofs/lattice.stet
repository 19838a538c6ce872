// Why every piece is on a path, and why no stretch could be cut again.
part of lattice

pub proof fn path_has_own_pieces(whole: Lattice, path: [Piece], at: Int) {
  require whole.is_path(path, at)
  claim every piece in path { whole.pieces.has(piece) }

  if path.size > 0 { path_has_own_pieces(whole, path[1..], path[0].end) }
}

pub proof fn path_is_short(whole: Lattice, path: [Piece], from: Int) {
  require whole.is_path(path, from)
  claim path.size <= whole.characters.size - from

  if path.size > 0 { path_is_short(whole, path[1..], path[0].end) }
}

pub proof fn goes_on(whole: Lattice, at: Int) {
  require 0 <= at <= whole.characters.size
  claim is_reached(whole.pieces, at) == leads_on(whole.characters.size, whole.pieces, at)
}

// One of the paths from a position to the end.
pub spec fn Lattice.path_from(self, at: Int) -> [Piece] {
  decreases @characters.size - at

  next = @pieces.first_where(piece => piece.start == at) else return []
  [next] + @path_from(next.end)
}

// One of the paths from the start to a position.
pub spec fn Lattice.path_to(self, at: Int) -> [Piece] {
  decreases at

  last = @pieces.first_where(piece => piece.end == at) else return []
  @path_to(last.start) + [last]
}

pub proof fn gets_to_end(whole: Lattice, at: Int) {
  require is_reached(whole.pieces, at)
  claim whole.is_path(whole.path_from(at), at)
  decreases whole.characters.size - at

  if whole.pieces.first_where(piece => piece.start == at) is some(next) {
    gets_to_end(whole, next.end)
  }
}

pub proof fn comes_from_start(whole: Lattice, rest: [Piece], at: Int) {
  require whole.is_path(rest, at)
  claim whole.is_division(whole.path_to(at) + rest)
  decreases at

  if whole.pieces.first_where(piece => piece.end == at) is some(last) {
    comes_from_start(whole, [last] + rest, last.start)
  }
}

pub proof fn piece_is_in_a_division(whole: Lattice, piece: Piece) {
  require whole.pieces.has(piece)
  claim whole.is_division(whole.path_to(piece.start) + ([piece] + whole.path_from(piece.end)))

  gets_to_end(whole, piece.end)
  comes_from_start(whole, [piece] + whole.path_from(piece.end), piece.start)
}

// Whether a path gets to `at`, and the pieces before that position are those before this index.
spec fn Lattice.is_cut(self, at: Int, index: Int) -> Bool {
  0 <= at <= @characters.size and is_reached(@pieces, at) and every other, piece in @pieces {
    if other < index { piece.end <= at } else { piece.start >= at }
  }
}

proof fn part_is_crossed(whole: Lattice, part: Lattice, from: Int, first: Int) {
  require whole.has_part(part, from), whole.is_cut(from, first)
  require is_crossed_throughout(whole.pieces, from, from + part.characters.size)
  claim is_crossed_throughout(part.pieces, 0, part.characters.size)

  prove every at in 1..part.characters.size { is_crossed(part.pieces, at) } by {
    prove is_crossed(whole.pieces, from + at)
  }
}
