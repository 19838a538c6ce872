// What claims mean by a path through a lattice, and the proof that every piece is on one.
part of lattice

// Whether these pieces are the lattice's, and cover each character from a position on exactly once
// and in order.
pub spec fn Lattice.is_path(self, path: [Piece], from: Int) -> Bool {
  if path.size == 0 { return from == @characters.size }
  @pieces.has(path[0]) and path[0].start == from and @is_path(path[1..], path[0].end)
}

pub spec fn Lattice.is_division(self, path: [Piece]) -> Bool { @is_path(path, 0) }

pub proof fn path_has_own_pieces(whole: Lattice, path: [Piece], at: Int) {
  require whole.is_path(path, at)
  claim every piece in path { whole.pieces.has(piece) }

  if path.size > 0 { path_has_own_pieces(whole, path[1..], path[0].end) }
}

pub proof fn path_is_short(whole: Lattice, path: [Piece], from: Int) {
  require whole.is_path(path, from)
  claim path.size <= whole.characters.size - from

  if path.size > 0 { path_is_short(whole, path[1..], path[0].end) }
}

pub spec fn is_reached(pieces: [Piece], at: Int) -> Bool {
  at == 0 or any piece in pieces { piece.end == at }
}

pub spec fn leads_on(length: Int, pieces: [Piece], at: Int) -> Bool {
  at == length or any piece in pieces { piece.start == at }
}

// Whether a path can go on from wherever it gets to, both forward and backward.
pub spec fn has_no_dead_end(length: Int, pieces: [Piece]) -> Bool {
  opaque
  every at in 0..=length { is_reached(pieces, at) == leads_on(length, pieces, at) }
}

pub proof fn goes_on(whole: Lattice, at: Int) {
  require 0 <= at <= whole.characters.size
  claim is_reached(whole.pieces, at) == leads_on(whole.characters.size, whole.pieces, at)
}

// One of the paths from a position to the end.
pub spec fn Lattice.path_from(self, at: Int) -> [Piece] {
  decreases @characters.size - at

  next = @pieces.first_where(piece => piece.start == at) else return []
  [next] + @path_from(next.end)
}

// One of the paths from the start to a position.
pub spec fn Lattice.path_to(self, at: Int) -> [Piece] {
  decreases at

  last = @pieces.first_where(piece => piece.end == at) else return []
  @path_to(last.start) + [last]
}

pub proof fn gets_to_end(whole: Lattice, at: Int) {
  require is_reached(whole.pieces, at)
  claim whole.is_path(whole.path_from(at), at)
  decreases whole.characters.size - at

  if whole.pieces.first_where(piece => piece.start == at) is some(next) {
    gets_to_end(whole, next.end)
  }
}

pub proof fn comes_from_start(whole: Lattice, rest: [Piece], at: Int) {
  require whole.is_path(rest, at)
  claim whole.is_division(whole.path_to(at) + rest)
  decreases at

  if whole.pieces.first_where(piece => piece.end == at) is some(last) {
    comes_from_start(whole, [last] + rest, last.start)
  }
}

pub proof fn piece_is_in_a_division(whole: Lattice, piece: Piece) {
  require whole.pieces.has(piece)
  claim whole.is_division(whole.path_to(piece.start) + ([piece] + whole.path_from(piece.end)))

  gets_to_end(whole, piece.end)
  comes_from_start(whole, [piece] + whole.path_from(piece.end), piece.start)
}
