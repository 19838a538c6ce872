// Decides whether a stretch has just one wording, without listing its divisions.
part proofs/wording

import ./blame
import ./lattice { Lattice, Piece }

pub spec fn spelled_by(path: [Piece]) -> [u8] {
  if path.size == 0 { [] } else { path[0].output.bytes + spelled_by(path[1..]) }
}

pub spec fn is_only_wording(stretch: Lattice, text: [u8]) -> Bool {
  opaque
  every path: List<Piece> {
    if stretch.is_division(path) { spelled_by(path) == text }
  }
}

// The chosen wording, and the byte of it that each position in the source corresponds to.
//
// `is_only` says that no division has another wording. Then the offsets are exact, and every piece
// fits between them. Otherwise they come from blame.stet, and the pieces that don't fit are blamed
// for the change. A position may have no offset, and then no piece that starts or ends there fits.
pub type Alignment { pub readonly text: Text, pub readonly is_only: Bool, offsets: List<Size?> }

pub fn align(stretch: Lattice, chosen: [Piece]) -> Alignment {
  require stretch.length() > 0
  claim result.text.bytes == spelled_by(chosen)
  claim if stretch.is_division(chosen) {
    result.is_only == is_only_wording(stretch, spelled_by(chosen))
  }

  // Each division that changes the wording has a piece to blame, and if none does, no piece is
  // blamed.
  claim every path: List<Piece> {
    if stretch.is_division(path) and every piece in path { result.fits(piece) } {
      spelled_by(path) == result.text.bytes
    }
  }

  claim if stretch.is_division(chosen) and is_only_wording(stretch, spelled_by(chosen)) {
    every piece in stretch.pieces { result.fits(piece) }
  }

  text = spell(chosen)
  exact = exact_offsets(stretch, text)
  is_only = exact is not none
  offsets = exact else blame.offsets_for(stretch, chosen, text)
  alignment = Alignment { text, is_only, offsets }
  proof fitting_paths_spell_wording(stretch, alignment)
  alignment
}

fn spell(path: [Piece]) -> Text {
  claim result.bytes == spelled_by(path)

  var text = ""
  for piece in path { text.add(piece.output) }

  text
}

// Follows every piece through the text, and returns none if one writes something else or gets to a
// position at another offset than the others do. This is what decides whether a stretch opens.
fn exact_offsets(stretch: Lattice, text: Str) -> List<Size?>? {
  spec agrees = is_only_wording(stretch, text.bytes)

  require stretch.length() > 0

  claim if agrees { result is not none }
  claim if result is some(offsets) {
    offsets.size == stretch.length() + 1
      and offsets[0] == 0
      and offsets[stretch.length()] == text.size
      and every piece in stretch.pieces { is_between(piece, text.bytes, offsets) }
  }

  var offsets = List<Size?>()
  offsets.grow_by(stretch.length() + 1, none)
  offsets[0] = 0
  offsets[stretch.length()] = text.size
  for piece in stretch.pieces {
    invariant if agrees { are_in_place(stretch, text.bytes, offsets) }

    proof if agrees { piece_is_in_place(stretch, text.bytes, piece) }
    from = offsets[piece.start] else panic("a path gets to every piece")
    to = from + piece.output.size
    if not text.bytes[from..].starts_with(piece.output) { return none }
    if offsets[piece.end] is some(known) and known != to { return none }
    offsets[piece.end] = to
  }

  offsets
}

// Whether a piece writes just what the chosen wording has in its place.
pub fn Alignment.fits(self, piece: Piece) -> Bool {
  @offsets.get(piece.start) is some(some(from))
    and @offsets.get(piece.end) is some(some(to))
    and from <= to <= @text.size
    and @text.bytes[from..to] == piece.output.bytes
}
