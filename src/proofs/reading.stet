// Why the default cost of a missing character can't make the conversion overlook a word.
part of reading

// Whatever the dictionary's costs are, a word that's found is never passed through whole.
pub proof fn no_word_passes_through(sentence: Str, words: Dictionary, word: Piece) {
  spec whole = Lattice.new(sentence, words, words.default_unknown_cost())

  require whole.pieces.has(word), not word.is_missing

  claim if Reading.new(whole) returns found { not is_passed_through(word, found.division()) }

  // If it were, then a division with the word would be cheaper than the cheapest.
  if Reading.new(whole) returns found and is_passed_through(word, found.division()) {
    word_is_cheaper(whole, word, found.division(), 0)
    lattice.path_is_short(whole, with_word(found.division(), word), 0)
  }
}

spec fn is_passed_through(word: Piece, path: [Piece]) -> Bool {
  every at in word.start..word.end { lattice.passes_through(path, at) }
}

// The path with the word in place of the missing characters that spell it.
spec fn with_word(path: [Piece], word: Piece) -> [Piece] {
  first = path.first() else return []
  if first.end <= word.start { return [first] + with_word(path[1..], word) }
  if first.end < word.end { with_word(path[1..], word) } else { [word] + path[1..] }
}

// `from` may be inside the word, so that this can step through its characters.
proof fn word_is_cheaper(whole: Lattice, word: Piece, path: [Piece], from: Int) {
  require whole.pieces.has(word), whole.is_path(path, from), from < word.end
  require every piece in whole.pieces {
    if piece.is_missing { piece.cost > max(word.cost, 0) }
  }

  require every at in max(from, word.start)..word.end { lattice.passes_through(path, at) }

  claim whole.is_path(with_word(path, word), min(from, word.start))
  claim total_cost(with_word(path, word)) < total_cost(path)

  stays_ahead(whole, path[1..], path[0].end)
  prove lattice.passes_through(path, max(from, word.start))
  if path[0].end < word.end { word_is_cheaper(whole, word, path[1..], path[0].end) }
}

proof fn stays_ahead(whole: Lattice, path: [Piece], from: Int) {
  require whole.is_path(path, from)
  claim every piece in path { piece.start >= from }

  if path.size > 0 { stays_ahead(whole, path[1..], path[0].end) }
}
