// Finds the pieces that can change a stretch's wording, without listing its divisions.
import ./lattice { Lattice, Piece }

pub spec fn spelled_by(path: [Piece]) -> [u8] {
  if path.size == 0 { [] } else { path[0].output.bytes + spelled_by(path[1..]) }
}

// The chosen wording, and the byte of it that each position in the source corresponds to. A
// position has none if no path to it spells the start of that wording, and none from it the end.
pub type Alignment { pub readonly text: Text, offsets: List<Size?> }

pub fn align(stretch: Lattice, chosen: [Piece]) -> Alignment {
  require stretch.length() > 0
  claim result.text.bytes == spelled_by(chosen)
  claim every path: List<Piece> {
    if stretch.is_division(path) and every piece in path { result.fits(piece) } {
      spelled_by(path) == result.text.bytes
    }
  }

  var text = "", offsets = List<Size?>()
  offsets.grow_by(stretch.length() + 1, none)
  for piece in chosen {
    offsets[piece.start] = text.size
    text.add(piece.output)
  }

  offsets[0] = 0
  offsets[stretch.length()] = text.size
  for piece in stretch.pieces {
    from = offsets[piece.start] else continue
    if offsets[piece.end] is none and text.bytes[from..].starts_with(piece.output) {
      offsets[piece.end] = from + piece.output.size
    }
  }

  // Aligning from the end too keeps a piece from being blamed for the one before it.
  for piece in reverse stretch.pieces {
    invariant offsets[0] == 0 and offsets[stretch.length()] == text.size

    to = offsets[piece.end] else continue
    if offsets[piece.start] is none and text.bytes[..to].ends_with(piece.output) {
      offsets[piece.start] = to - piece.output.size
    }
  }

  alignment = Alignment { text, offsets }
  prove every path: List<Piece> {
    if stretch.is_division(path) and every piece in path { alignment.fits(piece) } {
      spelled_by(path) == alignment.text.bytes
    }
  } by {
    fitting_path_spells_rest(stretch, alignment, path, 0, 0)
  }

  alignment
}

// Whether a piece writes just what the chosen wording has in its place.
pub fn Alignment.fits(self, piece: Piece) -> Bool {
  @offsets.get(piece.start) is some(some(from))
    and @offsets.get(piece.end) is some(some(to))
    and from <= to <= @text.size
    and @text.bytes[from..to] == piece.output.bytes
}

proof fn fitting_path_spells_rest(
  stretch: Lattice,
  alignment: Alignment,
  path: [Piece],
  at: Int,
  offset: Size,
) {
  require stretch.is_path(path, at), every piece in path { alignment.fits(piece) }
  require alignment.offsets.get(at) is some(some(here)) and here == offset
  require alignment.offsets.get(stretch.length()) is some(some(end)) and end == alignment.text.size
  claim offset <= alignment.text.size and spelled_by(path) == alignment.text.bytes[offset..]

  if path.size > 0 and alignment.offsets.get(path[0].end) is some(some(next)) {
    fitting_path_spells_rest(stretch, alignment, path[1..], path[0].end, next)
  }
}
