// Decides whether a stretch has just one wording, without listing its divisions.
import ./blame
import ./lattice { Lattice, Piece }

pub spec fn spelled_by(path: [Piece]) -> [u8] {
  if path.size == 0 { [] } else { path[0].output.bytes + spelled_by(path[1..]) }
}

pub spec fn is_only_wording(stretch: Lattice, text: [u8]) -> Bool {
  opaque
  every path: List<Piece> {
    if stretch.is_division(path) { spelled_by(path) == text }
  }
}

// The chosen wording, and the byte of it that each position in the source corresponds to.
//
// `is_only` says that no division has another wording. Then the offsets are exact, and every piece
// fits between them. Otherwise they come from blame.stet, and the pieces that don't fit are blamed
// for the change. A position may have no offset, and then no piece that starts or ends there fits.
pub type Alignment { pub readonly text: Text, pub readonly is_only: Bool, offsets: List<Size?> }

pub fn align(stretch: Lattice, chosen: [Piece]) -> Alignment {
  require stretch.length() > 0
  claim result.text.bytes == spelled_by(chosen)
  claim if stretch.is_division(chosen) {
    result.is_only == is_only_wording(stretch, spelled_by(chosen))
  }

  // Each division that changes the wording has a piece to blame, and if none does, no piece is
  // blamed.
  claim every path: List<Piece> {
    if stretch.is_division(path) and every piece in path { result.fits(piece) } {
      spelled_by(path) == result.text.bytes
    }
  }

  claim if stretch.is_division(chosen) and is_only_wording(stretch, spelled_by(chosen)) {
    every piece in stretch.pieces { result.fits(piece) }
  }

  text = spell(chosen)
  exact = exact_offsets(stretch, text)
  is_only = exact is not none
  offsets = exact else blame.offsets_for(stretch, chosen, text)
  alignment = Alignment { text, is_only, offsets }
  proof fitting_paths_spell_wording(stretch, alignment)
  alignment
}

fn spell(path: [Piece]) -> Text {
  claim result.bytes == spelled_by(path)

  var text = ""
  for index, piece in path {
    invariant text.bytes + spelled_by(path[index..]) == spelled_by(path)

    text.add(piece.output)
  }

  text
}

// Follows every piece through the text, and returns none if one writes something else or gets to a
// position at another offset than the others do. This is what decides whether a stretch opens.
fn exact_offsets(stretch: Lattice, text: Str) -> List<Size?>? {
  spec agrees = is_only_wording(stretch, text.bytes)

  require stretch.length() > 0

  claim if agrees { result is not none }
  claim if result is some(offsets) {
    offsets.size == stretch.length() + 1
      and offsets[0] == 0
      and offsets[stretch.length()] == text.size
      and every piece in stretch.pieces { is_between(piece, text.bytes, offsets) }
  }

  proof if agrees { ends_are_in_place(stretch, text.bytes) }
  var offsets = List<Size?>()
  offsets.grow_by(stretch.length() + 1, none)
  offsets[0] = 0
  offsets[stretch.length()] = text.size
  for index, piece in stretch.pieces {
    invariant offsets.size == stretch.length() + 1
    invariant offsets[0] == 0 and offsets[stretch.length()] == text.size
    invariant if agrees { are_in_place(stretch, text.bytes, offsets) }
    invariant every done in 0..index { is_between(stretch.pieces[done], text.bytes, offsets) }

    proof if agrees { piece_is_in_place(stretch, text.bytes, piece) }
    from = offsets[piece.start] else panic("a path gets to every piece")
    to = from + piece.output.size
    if not text.bytes[from..].starts_with(piece.output) { return none }
    if offsets[piece.end] is some(known) and known != to { return none }
    offsets[piece.end] = to
  }

  offsets
}

// Whether a piece writes just what the chosen wording has in its place.
pub fn Alignment.fits(self, piece: Piece) -> Bool {
  @offsets.get(piece.start) is some(some(from))
    and @offsets.get(piece.end) is some(some(to))
    and from <= to <= @text.size
    and @text.bytes[from..to] == piece.output.bytes
}

spec fn is_between(piece: Piece, text: [u8], offsets: [Size?]) -> Bool {
  offsets.get(piece.start) is some(some(from))
    and offsets.get(piece.end) is some(some(to))
    and from <= to <= text.size
    and text[from..to] == piece.output.bytes
}

proof fn fitting_paths_spell_wording(stretch: Lattice, alignment: Alignment) {
  require alignment.offsets.get(0) is some(some(start)) and start == 0
  require alignment.offsets.get(stretch.length()) is some(some(end)) and end == alignment.text.size
  claim every path: List<Piece> {
    if stretch.is_division(path) and every piece in path { alignment.fits(piece) } {
      spelled_by(path) == alignment.text.bytes
    }
  } by {
    fitting_path_spells_rest(stretch, alignment, path, 0, 0)
  }

  claim if every piece in stretch.pieces { alignment.fits(piece) } {
    is_only_wording(stretch, alignment.text.bytes)
  } by {
    prove every path: List<Piece> {
      if stretch.is_division(path) { spelled_by(path) == alignment.text.bytes }
    } by {
      lattice.path_has_own_pieces(stretch, path, 0)
      fitting_path_spells_rest(stretch, alignment, path, 0, 0)
    }
  }
}

proof fn fitting_path_spells_rest(
  stretch: Lattice,
  alignment: Alignment,
  path: [Piece],
  at: Int,
  offset: Size,
) {
  require stretch.is_path(path, at), every piece in path { alignment.fits(piece) }
  require alignment.offsets.get(at) is some(some(here)) and here == offset
  require alignment.offsets.get(stretch.length()) is some(some(end)) and end == alignment.text.size
  claim offset <= alignment.text.size and spelled_by(path) == alignment.text.bytes[offset..]

  if path.size > 0 and alignment.offsets.get(path[0].end) is some(some(next)) {
    fitting_path_spells_rest(stretch, alignment, path[1..], path[0].end, next)
  }
}

// If a stretch has only one wording, each position has just one place in it, whichever path is
// taken.
spec fn offset_at(stretch: Lattice, text: [u8], at: Int) -> Int {
  opaque
  text.size - spelled_by(stretch.path_from(at)).size
}

spec fn are_in_place(stretch: Lattice, text: [u8], offsets: [Size?]) -> Bool {
  every at, offset in offsets {
    if offset is some(known) { known == offset_at(stretch, text, at) }
  }
}

proof fn spelling_joins(first: [Piece], second: [Piece]) {
  claim spelled_by(first + second) == spelled_by(first) + spelled_by(second)

  if first.size > 0 { spelling_joins(first[1..], second) }
}

proof fn completes_wording(stretch: Lattice, text: [u8], rest: [Piece], at: Int) {
  require is_only_wording(stretch, text), stretch.is_path(rest, at)
  claim spelled_by(stretch.path_to(at)) + spelled_by(rest) == text

  lattice.comes_from_start(stretch, rest, at)
  lattice.path_is_short(stretch, stretch.path_to(at) + rest, 0)
  spelling_joins(stretch.path_to(at), rest)
}

proof fn ends_are_in_place(stretch: Lattice, text: [u8]) {
  require is_only_wording(stretch, text)
  claim offset_at(stretch, text, 0) == 0
  claim offset_at(stretch, text, stretch.characters.size) == text.size

  lattice.gets_to_end(stretch, 0)
  lattice.path_is_short(stretch, stretch.path_from(0), 0)
}

proof fn piece_is_in_place(stretch: Lattice, text: [u8], piece: Piece) {
  spec from = offset_at(stretch, text, piece.start)
  spec to = offset_at(stretch, text, piece.end)

  require is_only_wording(stretch, text), stretch.pieces.has(piece)

  claim 0 <= from <= to <= text.size and text[from..to] == piece.output.bytes

  lattice.gets_to_end(stretch, piece.start)

  // Two ways on from one position complete the same text, so they spell the same rest.
  completes_wording(stretch, text, stretch.path_from(piece.start), piece.start)
  completes_wording(stretch, text, [piece] + stretch.path_from(piece.end), piece.start)
}
