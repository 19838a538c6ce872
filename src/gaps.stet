// Finds the characters that words strand, which are the ones that may pass through.
part proofs/gaps

import ./lattice { Piece, has_no_dead_end, is_reached, leads_on }

// A gap starts where a word ends, ends where one starts, and holds no whole word. The text's own
// ends bound gaps too.
pub spec fn is_gap(length: Int, words: [Piece], from: Int, to: Int) -> Bool {
  is_reached(words, from)
    and leads_on(length, words, to)
    and every word in words { word.start < from or word.end > to }
}

pub spec fn is_in_gap(length: Int, words: [Piece], at: Int) -> Bool {
  any from in 0..=at {
    any to in at + 1..=length { is_gap(length, words, from, to) }
  }
}

// Says of each character whether it lies in a gap. So no word is offered as missing characters
// unless other words strand each of them.
pub fn find_stranded(length: Size, words: [Piece]) -> List<Bool> {
  proved require every word in words { word.end <= length }
  claim result.size == length
  claim every at in 0..length { result[at] == is_in_gap(length, words, at) }

  var is_word_end = List.filled(length + 1, false)
  for done, word in words {
    invariant every at in 0..=length {
      is_word_end[at] == any one in words[..done] { one.end == at }
    }

    is_word_end[word.end] = true
  }

  first_start = least_from(length, words, length, word => word.start)
  first_end = least_from(length, words, length + 1, word => word.end)

  // It's enough to try the narrowest gap around each character.
  var is_stranded = List<Bool>(), gap_start = 0
  for at in 0..length {
    invariant is_stranded.size == at
    invariant 0 <= gap_start <= at and is_reached(words, gap_start)
    invariant every word in words { word.end <= gap_start or word.end >= at }

    if is_word_end[at] { gap_start = at }
    gap_end = first_start[at + 1]
    prove at < gap_end <= length and leads_on(length, words, gap_end)

    // It's a gap if every word that starts in it runs past its end.
    prove (first_end[gap_start] > gap_end) == is_gap(length, words, gap_start, gap_end)
    is_stranded.push(first_end[gap_start] > gap_end)
  }

  is_stranded
}

// For each position, the least key among the words that start there or later, or else `limit`.
fn least_from(length: Size, words: [Piece], limit: Int, key: fn(Piece) -> Int) -> List<Int> {
  claim result.size == length + 1
  claim every at in 0..=length {
    every word in words { word.start < at or result[at] <= key(word) }
  }

  claim every at in 0..=length {
    result[at] == limit or any word in words { word.start >= at and result[at] == key(word) }
  }

  var least = List.filled(length + 1, limit)
  for done, word in words {
    invariant every one in words[..done] { one.start <= length and least[one.start] <= key(one) }

    least[word.start] = min(least[word.start], key(word))
  }

  for next in reverse 0..length { least[next] = min(least[next], least[next + 1]) }

  least
}
