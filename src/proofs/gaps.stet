// Why passing the stranded characters through leaves no dead end.
part of gaps

// Whether these are the words, and a piece for each character that they strand.
pub spec fn are_filled_in(length: Int, words: [Piece], pieces: [Piece]) -> Bool {
  (every word in words { word.end <= length and pieces.has(word) })
    and (every piece in pieces {
      words.has(piece) or (piece.end == piece.start + 1 and is_in_gap(length, words, piece.start))
    })
    and every at in 0..length {
      if is_in_gap(length, words, at) {
        any piece in pieces { piece.start == at and piece.end == at + 1 }
      }
    }
}

proof fn gap_follows(length: Int, words: [Piece], from: Int, to: Int) {
  require 0 <= from < to <= length, is_reached(words, from)
  require every word in words { not (from <= word.start < to) }
  claim is_in_gap(length, words, from)
  decreases length - to

  if not leads_on(length, words, to) { gap_follows(length, words, from, to + 1) }
}

proof fn gap_precedes(length: Int, words: [Piece], from: Int, to: Int) {
  require 0 <= from < to <= length, leads_on(length, words, to)
  require every word in words { not (from < word.end <= to) }
  claim is_in_gap(length, words, to - 1)
  decreases from

  if not is_reached(words, from) { gap_precedes(length, words, from - 1, to) }
}

proof fn is_no_dead_end(length: Int, words: [Piece], pieces: [Piece], at: Int) {
  require are_filled_in(length, words, pieces), 0 <= at <= length
  claim is_reached(pieces, at) == leads_on(length, pieces, at)

  if is_reached(words, at) and not leads_on(length, words, at) {
    gap_follows(length, words, at, at + 1)
  }

  if leads_on(length, words, at) and not is_reached(words, at) {
    gap_precedes(length, words, at - 1, at)
  }
}

pub proof fn filling_leaves_no_dead_end(length: Int, words: [Piece], pieces: [Piece]) {
  require are_filled_in(length, words, pieces)
  claim has_no_dead_end(length, pieces)

  prove every at in 0..=length { is_reached(pieces, at) == leads_on(length, pieces, at) } by {
    is_no_dead_end(length, words, pieces, at)
  }
}

pub proof fn order_is_ignored(length: Int, a: [Piece], b: [Piece]) {
  require every word in a { b.has(word) }, every word in b { a.has(word) }
  claim every at in 0..length { is_in_gap(length, a, at) == is_in_gap(length, b, at) }
}
