// Cuts a sentence into stretches. How one stretch is divided has no effect on another.
part of lattice

pub fn Lattice.stretches(self) -> List<Lattice> {
  // Each character is kept once and in order, and so are the pieces that cover it.
  claim result.flat_map(stretch => stretch.characters) == @characters
  claim @is_cut_into(result)

  // There's a cut wherever no piece crosses.
  claim every stretch in result {
    is_crossed_throughout(stretch.pieces, 0, stretch.characters.size)
  }

  var stretches = List<Lattice>(), from = 0, to = 0, first = 0
  for index, piece in @pieces {
    invariant 0 <= first <= index and 0 <= from <= to <= @characters.size
    invariant @is_cut(from, first) and is_reached(@pieces, to)
    invariant every done in 0..index { @pieces[done].end <= to }
    invariant if first == index {
      from == to
    } else {
      index < @pieces.size and @pieces[index].start < to
    }

    invariant is_crossed_throughout(@pieces, from, to)
    invariant stretches.flat_map(stretch => stretch.characters) == @characters[..from]
    invariant @starts_with(stretches) and total_length(stretches) == from

    to = max(to, piece.end)
    next = index + 1
    if next == @pieces.size or @pieces[next].start >= to {
      // Pieces are sorted by their starts, so no later one reaches back across `to`.
      prove @is_cut(to, next)
      stretch = @part(from, to, first, next)
      proof part_is_crossed(self, stretch, from, first)
      stretches.push(stretch)
      from = to
      first = next
    }
  }

  stretches
}

// The characters from..to, with the pieces first..next that cover them, counted from 0 again.
fn Lattice.part(self, from: Size, to: Size, first: Size, next: Size) -> Lattice {
  require every piece in @pieces[first..next] { from <= piece.start and piece.end <= to }
  proved require from < to and @is_cut(from, first) and @is_cut(to, next)
  claim result.characters == @characters[from..to] and @has_part(result, from)

  pieces = @pieces[first..next].map(piece => Piece {
    ..piece,
    start: piece.start - from,
    end: piece.end - from,
  })

  prove every at in 0..to - from {
    leads_on(to - from, pieces, at) == leads_on(@characters.size, @pieces, from + at)
  }

  Lattice { characters: @characters[from..to], pieces }
}

// The same piece, this many characters later. It stays put if that's no position.
pub spec fn Piece.moved(self, distance: Int) -> Piece {
  (start, end) = (@start + distance, @end + distance)
  if 0 <= start and end <= 1 << 56 { Piece { ..self, start, end } } else { self }
}

// Whether `part` has this lattice's characters from a position on, and just the pieces that start
// among them.
pub spec fn Lattice.has_part(self, part: Lattice, from: Int) -> Bool {
  opaque
  to = from + part.characters.size
  0 <= from < to <= @characters.size
    and part.characters == @characters[from..to]
    and (every piece in part.pieces { @pieces.has(piece.moved(from)) })
    and every piece in @pieces {
      if from <= piece.start < to { part.pieces.has(piece.moved(-from)) }
    }
}

pub spec fn total_length(parts: [Lattice]) -> Int { parts.sum(part => part.characters.size) }

pub spec fn Lattice.starts_with(self, parts: [Lattice]) -> Bool {
  opaque
  every index, part in parts { @has_part(part, total_length(parts[..index])) }
}

pub spec fn Lattice.is_cut_into(self, parts: [Lattice]) -> Bool {
  @starts_with(parts) and total_length(parts) == @characters.size
}

pub spec fn is_crossed(pieces: [Piece], at: Int) -> Bool {
  any piece in pieces { piece.start < at < piece.end }
}

pub spec fn is_crossed_throughout(pieces: [Piece], from: Int, to: Int) -> Bool {
  every at in from + 1..to { is_crossed(pieces, at) }
}
