// Finds the pieces that can change a stretch's wording, without listing its divisions.
import unicode
import ./lattice { Lattice, Piece }

pub spec fn spelled_by(path: [Piece]) -> [u8] {
  if path.size == 0 { [] } else { path[0].output.bytes + spelled_by(path[1..]) }
}

pub spec fn is_only_wording(stretch: Lattice, text: [u8]) -> Bool {
  opaque
  every path: List<Piece> {
    if stretch.is_division(path) { spelled_by(path) == text }
  }
}

// The chosen wording, and the byte of it that each position in the source corresponds to. A
// position has none if no word leads to or from it that could be aligned with that wording.
pub type Alignment { pub readonly text: Text, offsets: List<Size?> }

pub fn align(stretch: Lattice, chosen: [Piece]) -> Alignment {
  require stretch.length() > 0
  claim result.text.bytes == spelled_by(chosen)
  claim every path: List<Piece> {
    if stretch.is_division(path) and every piece in path { result.fits(piece) } {
      spelled_by(path) == result.text.bytes
    }
  }

  claim if stretch.is_division(chosen) and is_only_wording(stretch, spelled_by(chosen)) {
    every piece in stretch.pieces { result.fits(piece) }
  }

  // If all the divisions agree, each offset that's set below is the only one that could be.
  spec whole = spelled_by(chosen)
  spec agrees = stretch.is_division(chosen) and is_only_wording(stretch, whole)
  proof if agrees { ends_are_in_place(stretch, whole) }

  var text = "", offsets = List<Size?>()
  offsets.grow_by(stretch.length() + 1, none)
  for index, piece in chosen {
    invariant text.bytes + spelled_by(chosen[index..]) == whole
    invariant if agrees { are_in_place(stretch, whole, offsets) }
    invariant if agrees and index < chosen.size {
      stretch.is_path(chosen[index..], chosen[index].start)
        and text.size == offset_at(stretch, whole, chosen[index].start)
    }

    proof if agrees { piece_is_in_place(stretch, whole, piece) }
    offsets[piece.start] = text.size
    text.add(piece.output)
  }

  offsets[0] = 0
  offsets[stretch.length()] = text.size

  // Ways can get to one position with more or less of the wording, and the first to be aligned
  // escapes the blame. So harmless detours go first, and then words that keep their length.
  rejoining = rejoining_places(stretch, text, offsets)
  align_ends(stretch, text, edit offsets, (piece, to) => rejoining.has((piece.end, to)))
  align_ends(stretch, text, edit offsets, (piece, _) => keeps_length(piece))
  align_starts(stretch, text, edit offsets, keeps_length)
  align_ends(stretch, text, edit offsets, (_, _) => true)
  align_starts(stretch, text, edit offsets, _ => true)

  var alignment = Alignment { text, offsets }
  prove every piece in stretch.pieces {
    if agrees { alignment.fits(piece) }
  } by {
    piece_is_in_place(stretch, whole, piece)
  }

  // Any blame so far is a guess, and there's no need for one if no word changes its length. A
  // stretch with one wording keeps its offsets, since its words may split that into characters in
  // different ways, as with the halves of a flag.
  if not stretch.pieces.all(piece => alignment.fits(piece)) and stretch.pieces.all(keeps_length) {
    alignment.align_characters(chosen)
  }

  prove every path: List<Piece> {
    if stretch.is_division(path) and every piece in path { alignment.fits(piece) } {
      spelled_by(path) == alignment.text.bytes
    }
  } by {
    fitting_path_spells_rest(stretch, alignment, path, 0, 0)
  }

  alignment
}

fn keeps_length(piece: Piece) -> Bool {
  unicode.grapheme_count(piece.output) == piece.end - piece.start
}

// Matches the source's characters one for one with those that the chosen pieces write.
fn Alignment.align_characters(edit self, chosen: [Piece]) {
  claim @offsets.size == old @offsets.size
  claim @offsets.first() == old @offsets.first() and @offsets.last() == old @offsets.last()

  characters = chosen.flat_map(piece => unicode.graphemes(piece.output).list())
  var offset = 0
  for at in 1..@offsets.size - 1 {
    offset += characters[at - 1].size
    @offsets[at] = offset
  }
}

// Gives an offset to the end of each piece that spells what comes after its start.
fn align_ends(
  stretch: Lattice,
  text: Str,
  edit offsets: List<Size?>,
  may_end_at: fn(Piece, Size) -> Bool,
) {
  spec agrees =
    is_only_wording(stretch, text.bytes) and are_in_place(stretch, text.bytes, old offsets)
  spec aligns_all = (old offsets)[0] is not none and every piece in stretch.pieces {
    every to: Size { may_end_at(piece, to) }
  }

  require offsets.size == stretch.length() + 1

  claim adds_to(old offsets, offsets)
  claim if agrees { are_in_place(stretch, text.bytes, offsets) }
  claim if agrees and aligns_all {
    every piece in stretch.pieces { has_both_ends(offsets, piece) }
  }

  for index, piece in stretch.pieces {
    invariant adds_to(old offsets, offsets)
    invariant if agrees { are_in_place(stretch, text.bytes, offsets) }
    invariant if agrees and aligns_all {
      every done in 0..index { has_both_ends(offsets, stretch.pieces[done]) }
    }

    proof if agrees { piece_is_in_place(stretch, text.bytes, piece) }
    proof lattice.goes_on(stretch, piece.start)
    from = offsets[piece.start] else continue
    if offsets[piece.end] is none and text.bytes[from..].starts_with(piece.output) {
      to = from + piece.output.size
      if may_end_at(piece, to) { offsets[piece.end] = to }
    }
  }
}

// Aligning from the end too keeps a piece from being blamed for the one before it.
fn align_starts(
  stretch: Lattice,
  text: Str,
  edit offsets: List<Size?>,
  may_align: fn(Piece) -> Bool,
) {
  spec agrees =
    is_only_wording(stretch, text.bytes) and are_in_place(stretch, text.bytes, old offsets)

  claim adds_to(old offsets, offsets)
  claim if agrees { are_in_place(stretch, text.bytes, offsets) }

  for piece in reverse stretch.pieces {
    proof if agrees { piece_is_in_place(stretch, text.bytes, piece) }
    to = offsets[piece.end] else continue
    if offsets[piece.start] is none and text.bytes[..to].ends_with(piece.output) {
      if may_align(piece) { offsets[piece.start] = to - piece.output.size }
    }
  }
}

// Only a wording that repeats itself has more, and trying them all would take quadratic time.
const most_offsets_tried = 16

// The (position, offset) pairs from which some way spells the wording as far as a position that has
// its offset already.
fn rejoining_places(stretch: Lattice, text: Str, offsets: [Size?]) -> Set<(Size, Size)> {
  var places = Set<(Size, Size)>(), offsets_at = List.filled(offsets.size, List<Size>())
  for at, offset in offsets {
    if offset is some(known) { offsets_at[at].push(known) }
  }

  for piece in reverse stretch.pieces {
    if offsets[piece.start] is not none { continue }
    for to in copy offsets_at[piece.end] {
      edit found = offsets_at[piece.start]
      if found.size < most_offsets_tried and text.bytes[..to].ends_with(piece.output) {
        from = to - piece.output.size
        found.push_unique(from)
        places.add((piece.start, from))
      }
    }
  }

  places
}

// Whether a piece writes just what the chosen wording has in its place.
pub fn Alignment.fits(self, piece: Piece) -> Bool {
  @offsets.get(piece.start) is some(some(from))
    and @offsets.get(piece.end) is some(some(to))
    and from <= to <= @text.size
    and @text.bytes[from..to] == piece.output.bytes
}

proof fn fitting_path_spells_rest(
  stretch: Lattice,
  alignment: Alignment,
  path: [Piece],
  at: Int,
  offset: Size,
) {
  require stretch.is_path(path, at), every piece in path { alignment.fits(piece) }
  require alignment.offsets.get(at) is some(some(here)) and here == offset
  require alignment.offsets.get(stretch.length()) is some(some(end)) and end == alignment.text.size
  claim offset <= alignment.text.size and spelled_by(path) == alignment.text.bytes[offset..]

  if path.size > 0 and alignment.offsets.get(path[0].end) is some(some(next)) {
    fitting_path_spells_rest(stretch, alignment, path[1..], path[0].end, next)
  }
}

// If a stretch has only one wording, each position has just one place in it, whichever path is
// taken.
spec fn offset_at(stretch: Lattice, text: [u8], at: Int) -> Int {
  opaque
  text.size - spelled_by(stretch.path_from(at)).size
}

spec fn are_in_place(stretch: Lattice, text: [u8], offsets: [Size?]) -> Bool {
  every at, offset in offsets {
    if offset is some(known) { known == offset_at(stretch, text, at) }
  }
}

// Whether each position that had an offset still has the same one.
spec fn adds_to(before: [Size?], after: [Size?]) -> Bool {
  after.size == before.size and every at, offset in before { offset is none or after[at] == offset }
}

spec fn has_both_ends(offsets: [Size?], piece: Piece) -> Bool {
  offsets.get(piece.start) is some(some(_)) and offsets.get(piece.end) is some(some(_))
}

proof fn spelling_joins(first: [Piece], second: [Piece]) {
  claim spelled_by(first + second) == spelled_by(first) + spelled_by(second)

  if first.size > 0 { spelling_joins(first[1..], second) }
}

proof fn completes_wording(stretch: Lattice, text: [u8], rest: [Piece], at: Int) {
  require is_only_wording(stretch, text), stretch.is_path(rest, at)
  claim spelled_by(stretch.path_to(at)) + spelled_by(rest) == text

  lattice.comes_from_start(stretch, rest, at)
  lattice.path_is_short(stretch, stretch.path_to(at) + rest, 0)
  spelling_joins(stretch.path_to(at), rest)
}

proof fn ends_are_in_place(stretch: Lattice, text: [u8]) {
  require is_only_wording(stretch, text)
  claim offset_at(stretch, text, 0) == 0
  claim offset_at(stretch, text, stretch.characters.size) == text.size

  lattice.gets_to_end(stretch, 0)
  lattice.path_is_short(stretch, stretch.path_from(0), 0)
}

proof fn piece_is_in_place(stretch: Lattice, text: [u8], piece: Piece) {
  spec from = offset_at(stretch, text, piece.start)
  spec to = offset_at(stretch, text, piece.end)

  require is_only_wording(stretch, text), stretch.pieces.has(piece)

  claim 0 <= from <= to <= text.size and text[from..to] == piece.output.bytes

  lattice.gets_to_end(stretch, piece.start)

  // Two ways on from one position complete the same text, so they spell the same rest.
  completes_wording(stretch, text, stretch.path_from(piece.start), piece.start)
  completes_wording(stretch, text, [piece] + stretch.path_from(piece.end), piece.start)
}
