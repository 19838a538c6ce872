// Lines up an open stretch with its chosen wording, which settles which words are blamed for
// changing it: those that don't fit between their offsets. That has no say in whether it opens.
import unicode
import ./lattice { Lattice, Piece }

// The byte of the chosen wording, `text`, that each position in the source corresponds to.
pub fn offsets_for(stretch: Lattice, chosen: [Piece], text: Str) -> List<Size?> {
  require stretch.length() > 0

  // Any offsets with the right ends put the blame on some word of each division that differs.
  claim result.size == stretch.length() + 1
  claim result[0] == 0 and result[stretch.length()] == text.size

  var offsets = chosen_offsets(stretch, chosen, text)
  if stretch.pieces.all(keeps_length) {
    match_characters(chosen, edit offsets)
  } else {
    guess(stretch, text, edit offsets)
  }

  offsets
}

// Just the boundaries of the chosen division have offsets.
fn chosen_offsets(stretch: Lattice, chosen: [Piece], text: Str) -> List<Size?> {
  var offsets = List<Size?>(), offset = 0
  offsets.grow_by(stretch.length() + 1, none)
  for piece in chosen {
    offsets[piece.start] = offset
    offset += piece.output.size
  }

  offsets[0] = 0
  offsets[stretch.length()] = text.size
  offsets
}

fn keeps_length(piece: Piece) -> Bool {
  unicode.grapheme_count(piece.output) == piece.end - piece.start
}

// If no word changes its length, the source's characters match those of the wording one for one, so
// the blame is exact.
fn match_characters(chosen: [Piece], edit offsets: List<Size?>) {
  claim offsets.size == old offsets.size
  claim offsets.first() == old offsets.first() and offsets.last() == old offsets.last()

  characters = chosen.flat_map(piece => unicode.graphemes(piece.output).list())
  var offset = 0
  for at in 1..offsets.size - 1 {
    offset += characters[at - 1].size
    offsets[at] = offset
  }
}

// Paths can get to one position with more or less of the wording. The position keeps the first
// offset that it's given, and the word that gave it escapes the blame. So the passes go from the
// words that deserve it least to those that deserve it most. Going forward before going backward
// blames the later of two words that are otherwise alike.
fn guess(stretch: Lattice, text: Str, edit offsets: List<Size?>) {
  // Detours that keep the wording all the way back to the chosen division.
  rejoining = rejoining_offsets(stretch, text, offsets)
  align_ends(stretch, text, edit offsets, (piece, to) => rejoining[piece.end].has(to))

  // Words that keep their length.
  align_ends(stretch, text, edit offsets, (piece, _) => keeps_length(piece))
  align_starts(stretch, text, edit offsets, keeps_length)

  // Any other word that matches the wording.
  align_ends(stretch, text, edit offsets, (_, _) => true)
  align_starts(stretch, text, edit offsets, _ => true)
}

// Gives an offset to the end of each piece that spells what comes after its start.
fn align_ends(
  stretch: Lattice,
  text: Str,
  edit offsets: List<Size?>,
  may_end_at: fn(Piece, Size) -> Bool,
) {
  claim adds_to(old offsets, offsets)

  for piece in stretch.pieces {
    from = offsets[piece.start] else continue
    if offsets[piece.end] is none and text.bytes[from..].starts_with(piece.output) {
      to = from + piece.output.size
      if may_end_at(piece, to) { offsets[piece.end] = to }
    }
  }
}

// Aligning from the end too keeps a piece from being blamed for the one before it.
fn align_starts(
  stretch: Lattice,
  text: Str,
  edit offsets: List<Size?>,
  may_align: fn(Piece) -> Bool,
) {
  claim adds_to(old offsets, offsets)

  for piece in reverse stretch.pieces {
    to = offsets[piece.end] else continue
    if offsets[piece.start] is none and text.bytes[..to].ends_with(piece.output) {
      if may_align(piece) { offsets[piece.start] = to - piece.output.size }
    }
  }
}

// Whether each position that had an offset still has the same one.
spec fn adds_to(before: [Size?], after: [Size?]) -> Bool {
  after.size == before.size and every at, offset in before { offset is none or after[at] == offset }
}

// Only a wording that repeats itself has more, and trying them all would take quadratic time.
const most_offsets_tried = 16

// For each position, the offsets from which some way spells the wording as far as a position that
// has its offset already.
fn rejoining_offsets(stretch: Lattice, text: Str, offsets: [Size?]) -> List<List<Size>> {
  var offsets_at = List.filled(offsets.size, List<Size>())
  for at, offset in offsets {
    if offset is some(known) { offsets_at[at].push(known) }
  }

  for piece in reverse stretch.pieces {
    if offsets[piece.start] is not none { continue }
    for to in copy offsets_at[piece.end] {
      edit found = offsets_at[piece.start]
      if found.size < most_offsets_tried and text.bytes[..to].ends_with(piece.output) {
        found.push_unique(to - piece.output.size)
      }
    }
  }

  offsets_at
}
