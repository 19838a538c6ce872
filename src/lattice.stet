// All the ways to divide a text. Positions count the characters that a reader sees, so a boundary
// never separates a character from its accent or variation selector.
part cutting, proofs/lattice

import unicode
import ./cost { Cost }
import ./dictionary { Dictionary }
import ./gaps

// A dictionary word at one place in the text, or a missing character that passes through.
pub data Piece { start: Size, end: Size, output: Text, cost: Cost, is_missing: Bool = false }
  where start < end

pub type Lattice { pub readonly characters: List<Text>, pub readonly pieces: List<Piece> }
  claim every piece in @pieces { piece.end <= @characters.size }
  claim every j in 0..@pieces.size {
    every i in 0..j { @pieces[i].start <= @pieces[j].start }
  }
  claim has_no_dead_end(@characters.size, @pieces)
  claim have_own_spans(@pieces)
  // A missing character passes through unchanged.
  claim every piece in @pieces {
    if piece.is_missing {
      piece.end == piece.start + 1 and piece.output == @characters[piece.start]
    }
  }

pub fn Lattice.new(sentence: Str, words: Dictionary, unknown_cost: Cost) -> Lattice {
  claim result.characters.join("") == sentence

  // The words that are found are just the dictionary's, with their replacements and costs.
  claim every piece in result.pieces {
    if piece.is_missing {
      piece.cost == unknown_cost
    } else {
      is_word(piece, result.characters, words)
    }
  }

  claim if lengths_agree(result.characters, words) {
    every piece: Piece {
      if is_word(piece, result.characters, words) { result.pieces.has(piece) }
    }
  }

  // A character passes through just if the words leave it in a gap.
  claim every at in 0..result.characters.size {
    passes_through(result.pieces, at) == gaps.is_in_gap(
      result.characters.size,
      result.pieces.filter(piece => not piece.is_missing),
      at,
    )
  }

  characters = characters_of(sentence)
  var pieces = find_words(characters, words)
  spec found = pieces
  is_stranded = gaps.find_stranded(characters.size, pieces)
  for start, output in characters {
    // No word is lost, and all that's added is stranded characters.
    invariant every piece in found { pieces.has(piece) }
    invariant every piece in pieces {
      if piece.is_missing {
        piece.start < start
          and is_stranded[piece.start]
          and piece.end == piece.start + 1
          and piece.output == characters[piece.start]
          and piece.cost == unknown_cost
      } else {
        found.has(piece)
      }
    }

    // Every stranded character so far has been added.
    invariant every at in 0..start {
      if is_stranded[at] { passes_through(pieces, at) }
    }

    if is_stranded[start] {
      pieces.push(Piece { start, end: start + 1, output, cost: unknown_cost, is_missing: true })
    }
  }

  spec unsorted = pieces
  pieces.sort_by_int(piece => piece.start)
  prove every piece in pieces { unsorted.has(piece) }

  // Sorting loses no piece.
  prove every piece in unsorted { pieces.has(piece) }

  // So the same characters still pass through.
  prove every at in 0..characters.size { passes_through(pieces, at) == is_stranded[at] }
  proof gaps.filling_leaves_no_dead_end(characters.size, found, pieces)
  proof gaps.order_is_ignored(characters.size, found, pieces.filter(piece => not piece.is_missing))
  Lattice { characters, pieces }
}

// Whether these pieces are the lattice's, and cover each character from a position on exactly once
// and in order.
pub spec fn Lattice.is_path(self, path: [Piece], from: Int) -> Bool {
  if path.size == 0 { return from == @characters.size }
  @pieces.has(path[0]) and path[0].start == from and @is_path(path[1..], path[0].end)
}

pub spec fn Lattice.is_division(self, path: [Piece]) -> Bool { @is_path(path, 0) }

pub spec fn is_reached(pieces: [Piece], at: Int) -> Bool {
  at == 0 or any piece in pieces { piece.end == at }
}

pub spec fn leads_on(length: Int, pieces: [Piece], at: Int) -> Bool {
  at == length or any piece in pieces { piece.start == at }
}

// Whether a path can go on from wherever it gets to, both forward and backward.
pub spec fn has_no_dead_end(length: Int, pieces: [Piece]) -> Bool {
  opaque
  every at in 0..=length { is_reached(pieces, at) == leads_on(length, pieces, at) }
}

pub spec fn passes_through(pieces: [Piece], at: Int) -> Bool {
  any piece in pieces { piece.is_missing and piece.start == at }
}

pub spec fn have_own_spans(pieces: [Piece]) -> Bool {
  opaque
  every a in pieces {
    every b in pieces {
      if a.start == b.start and a.end == b.end { a == b }
    }
  }
}

pub fn Lattice.length(self) -> Size { @characters.size }

pub fn Lattice.source(self) -> Text { @characters.join("") }

pub fn Lattice.source_of(self, piece: Piece) -> Text {
  @characters[piece.start..piece.end].join("")
}

fn characters_of(sentence: Str) -> List<Text> {
  claim result.join("") == sentence

  var characters = List<Text>(), graphemes = unicode.graphemes(sentence)
  while not graphemes.rest.is_empty() {
    invariant characters.join("") + graphemes.rest == sentence

    characters.push(graphemes.next() else panic("text that isn't empty has a character"))
  }

  characters
}

// Whether the dictionary lists the characters that a piece covers, with its output and its cost.
pub spec fn is_word(piece: Piece, characters: [Text], words: Dictionary) -> Bool {
  piece.end <= characters.size and not piece.is_missing and any word, entry in words.entries {
    word == characters[piece.start..piece.end].join("")
      and entry.replacement == piece.output
      and entry.cost == piece.cost
  }
}

// Whether a word has as many characters by itself as it has in the text. Unicode's rules see to
// that, but the proofs can't follow the library that applies them.
pub spec fn lengths_agree(characters: [Text], words: Dictionary) -> Bool {
  every word, _ in words.entries {
    every piece: Piece {
      if piece.end <= characters.size and word == characters[piece.start..piece.end].join("") {
        unicode.grapheme_count(word) == piece.end - piece.start
      }
    }
  }
}

fn find_words(characters: [Text], words: Dictionary) -> List<Piece> {
  claim every piece in result { is_word(piece, characters, words) }
  claim if lengths_agree(characters, words) {
    every piece: Piece {
      if is_word(piece, characters, words) { result.has(piece) }
    }
  }

  var found = List<Piece>()
  for start in 0..characters.size {
    for tried, length in words.word_lengths {
      invariant every piece: Piece {
        if lengths_agree(characters, words)
            and is_word(piece, characters, words)
            and not found.has(piece) {
          piece.start > start
            or (piece.start == start
              and not words.word_lengths[..tried].has(piece.end - piece.start))
        }
      }

      end = start + length
      if end > characters.size { break }
      if words.entries.get(characters[start..end].join("")) is some(entry) {
        found.push(Piece { start, end, output: entry.replacement, cost: entry.cost })
      }
    }
  }

  found
}

// The number of divisions can double with each character, so it's only counted this far.
const most_counted = 9999

pub type Count = exactly(Int) | too_many

fn Count.plus(self, other: Count) -> Count {
  if self is :exactly(a) and other is :exactly(b) and a + b <= most_counted {
    :exactly(a + b)
  } else {
    :too_many
  }
}

pub fn Count.label(self) -> Text {
  match self {
    :exactly(count) => "{count}"
    :too_many => "{most_counted}+"
  }
}

pub fn Lattice.division_count(self) -> Count {
  var ways_to = List.filled(@length() + 1, Count.exactly(0))
  ways_to[0] = :exactly(1)
  for piece in @pieces {
    ways_to[piece.end] = ways_to[piece.end].plus(ways_to[piece.start])
  }

  ways_to[@length()]
}
