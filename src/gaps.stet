// Finds the characters that words strand, which are the ones that may pass through.
import ./lattice { Piece, has_no_dead_end, is_reached, leads_on }

// A gap starts where a word ends, ends where one starts, and holds no whole word. The text's own
// ends bound gaps too.
pub spec fn is_gap(length: Int, words: [Piece], from: Int, to: Int) -> Bool {
  is_reached(words, from)
    and leads_on(length, words, to)
    and every word in words { word.start < from or word.end > to }
}

pub spec fn is_in_gap(length: Int, words: [Piece], at: Int) -> Bool {
  any from in 0..=at {
    any to in at + 1..=length { is_gap(length, words, from, to) }
  }
}

// Says of each character whether it lies in a gap. So no word is offered as missing characters
// unless other words strand each of them.
pub fn find_stranded(length: Size, words: [Piece]) -> List<Bool> {
  proved require every word in words { word.end <= length }
  claim result.size == length
  claim every at in 0..length { result[at] == is_in_gap(length, words, at) }

  var is_word_end = List.filled(length + 1, false)
  for done, word in words {
    invariant every at in 0..=length {
      is_word_end[at] == any one in words[..done] { one.end == at }
    }

    is_word_end[word.end] = true
  }

  first_start = least_from(length, words, length, word => word.start)
  first_end = least_from(length, words, length + 1, word => word.end)

  // It's enough to try the narrowest gap around each character.
  var is_stranded = List<Bool>(), gap_start = 0
  for at in 0..length {
    invariant is_stranded.size == at
    invariant 0 <= gap_start <= at and is_reached(words, gap_start)
    invariant every word in words { word.end <= gap_start or word.end >= at }

    if is_word_end[at] { gap_start = at }
    gap_end = first_start[at + 1]
    prove at < gap_end <= length and leads_on(length, words, gap_end)

    // It's a gap if every word that starts in it runs past its end.
    prove (first_end[gap_start] > gap_end) == is_gap(length, words, gap_start, gap_end)
    is_stranded.push(first_end[gap_start] > gap_end)
  }

  is_stranded
}

// For each position, the least key among the words that start there or later, or else `limit`.
fn least_from(length: Size, words: [Piece], limit: Int, key: fn(Piece) -> Int) -> List<Int> {
  claim result.size == length + 1
  claim every at in 0..=length {
    every word in words { word.start < at or result[at] <= key(word) }
  }

  claim every at in 0..=length {
    result[at] == limit or any word in words { word.start >= at and result[at] == key(word) }
  }

  var least = List.filled(length + 1, limit)
  for done, word in words {
    invariant every one in words[..done] { one.start <= length and least[one.start] <= key(one) }

    least[word.start] = min(least[word.start], key(word))
  }

  for next in reverse 0..length { least[next] = min(least[next], least[next + 1]) }

  least
}

// Whether these are the words, and a piece for each character that they strand.
pub spec fn are_filled_in(length: Int, words: [Piece], pieces: [Piece]) -> Bool {
  (every word in words { word.end <= length and pieces.has(word) })
    and (every piece in pieces {
      words.has(piece) or (piece.end == piece.start + 1 and is_in_gap(length, words, piece.start))
    })
    and every at in 0..length {
      if is_in_gap(length, words, at) {
        any piece in pieces { piece.start == at and piece.end == at + 1 }
      }
    }
}

proof fn gap_follows(length: Int, words: [Piece], from: Int, to: Int) {
  require 0 <= from < to <= length, is_reached(words, from)
  require every word in words { not (from <= word.start < to) }
  claim is_in_gap(length, words, from)
  decreases length - to

  if not leads_on(length, words, to) { gap_follows(length, words, from, to + 1) }
}

proof fn gap_precedes(length: Int, words: [Piece], from: Int, to: Int) {
  require 0 <= from < to <= length, leads_on(length, words, to)
  require every word in words { not (from < word.end <= to) }
  claim is_in_gap(length, words, to - 1)
  decreases from

  if not is_reached(words, from) { gap_precedes(length, words, from - 1, to) }
}

proof fn is_no_dead_end(length: Int, words: [Piece], pieces: [Piece], at: Int) {
  require are_filled_in(length, words, pieces), 0 <= at <= length
  claim is_reached(pieces, at) == leads_on(length, pieces, at)

  if is_reached(words, at) and not leads_on(length, words, at) {
    gap_follows(length, words, at, at + 1)
  }

  if leads_on(length, words, at) and not is_reached(words, at) {
    gap_precedes(length, words, at - 1, at)
  }
}

pub proof fn filling_leaves_no_dead_end(length: Int, words: [Piece], pieces: [Piece]) {
  require are_filled_in(length, words, pieces)
  claim has_no_dead_end(length, pieces)

  prove every at in 0..=length { is_reached(pieces, at) == leads_on(length, pieces, at) } by {
    is_no_dead_end(length, words, pieces, at)
  }
}

pub proof fn order_is_ignored(length: Int, a: [Piece], b: [Piece]) {
  require every word in a { b.has(word) }, every word in b { a.has(word) }
  claim every at in 0..length { is_in_gap(length, a, at) == is_in_gap(length, b, at) }
}
