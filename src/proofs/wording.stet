// Why every piece fits just if a stretch has one wording.
part of wording

spec fn is_between(piece: Piece, text: [u8], offsets: [Size?]) -> Bool {
  offsets.get(piece.start) is some(some(from))
    and offsets.get(piece.end) is some(some(to))
    and from <= to <= text.size
    and text[from..to] == piece.output.bytes
}

proof fn fitting_paths_spell_wording(stretch: Lattice, alignment: Alignment) {
  require alignment.offsets.get(0) is some(some(start)) and start == 0
  require alignment.offsets.get(stretch.length()) is some(some(end)) and end == alignment.text.size
  claim every path: List<Piece> {
    if stretch.is_division(path) and every piece in path { alignment.fits(piece) } {
      spelled_by(path) == alignment.text.bytes
    }
  } by {
    fitting_path_spells_rest(stretch, alignment, path, 0, 0)  // It's followed a piece at a time.
  }

  claim if every piece in stretch.pieces { alignment.fits(piece) } {
    is_only_wording(stretch, alignment.text.bytes)
  } by {
    prove every path: List<Piece> {
      if stretch.is_division(path) { spelled_by(path) == alignment.text.bytes }
    } by {
      lattice.path_has_own_pieces(stretch, path, 0)
      fitting_path_spells_rest(stretch, alignment, path, 0, 0)
    }
  }
}

proof fn fitting_path_spells_rest(
  stretch: Lattice,
  alignment: Alignment,
  path: [Piece],
  at: Int,
  offset: Size,
) {
  require stretch.is_path(path, at), every piece in path { alignment.fits(piece) }
  require alignment.offsets.get(at) is some(some(here)) and here == offset
  require alignment.offsets.get(stretch.length()) is some(some(end)) and end == alignment.text.size
  claim offset <= alignment.text.size and spelled_by(path) == alignment.text.bytes[offset..]

  if path.size > 0 and alignment.offsets.get(path[0].end) is some(some(next)) {
    fitting_path_spells_rest(stretch, alignment, path[1..], path[0].end, next)
  }
}

// If a stretch has only one wording, each position has just one place in it, whichever path is
// taken.
spec fn offset_at(stretch: Lattice, text: [u8], at: Int) -> Int {
  opaque
  text.size - spelled_by(stretch.path_from(at)).size
}

spec fn are_in_place(stretch: Lattice, text: [u8], offsets: [Size?]) -> Bool {
  every at, offset in offsets {
    if offset is some(known) { known == offset_at(stretch, text, at) }
  }
}

proof fn spelling_joins(first: [Piece], second: [Piece]) {
  claim spelled_by(first + second) == spelled_by(first) + spelled_by(second)

  if first.size > 0 { spelling_joins(first[1..], second) }
}

proof fn completes_wording(stretch: Lattice, text: [u8], rest: [Piece], at: Int) {
  require is_only_wording(stretch, text), stretch.is_path(rest, at)
  claim spelled_by(stretch.path_to(at)) + spelled_by(rest) == text

  lattice.comes_from_start(stretch, rest, at)
  lattice.path_is_short(stretch, stretch.path_to(at) + rest, 0)
  spelling_joins(stretch.path_to(at), rest)
}

proof fn piece_is_in_place(stretch: Lattice, text: [u8], piece: Piece) {
  spec from = offset_at(stretch, text, piece.start)
  spec to = offset_at(stretch, text, piece.end)

  require is_only_wording(stretch, text), stretch.pieces.has(piece)

  claim 0 <= from <= to <= text.size and text[from..to] == piece.output.bytes

  lattice.gets_to_end(stretch, piece.start)

  // Two ways on from one position complete the same text, so they spell the same rest.
  completes_wording(stretch, text, stretch.path_from(piece.start), piece.start)
  completes_wording(stretch, text, [piece] + stretch.path_from(piece.end), piece.start)
}
