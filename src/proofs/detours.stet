// Why each detour is whole on one side, and neither side has a dead end.
part of detours

spec fn are_in_order(pieces: [Piece]) -> Bool {
  every j in 0..pieces.size {
    every i in 0..j { pieces[i].start <= pieces[j].start }
  }
}

spec fn are_unchosen(stretch: Stretch, others: [Piece]) -> Bool {
  (every piece in others { stretch.lattice.pieces.has(piece) })
    and every piece in stretch.lattice.pieces { stretch.chosen.has(piece) or others.has(piece) }
}

spec fn keeps(stretch: Stretch, piece: Piece, rest: Effects?) -> Bool {
  stretch.wording.fits(piece) and rest is some(effects) and effects.can_keep
}

spec fn changes(stretch: Stretch, piece: Piece, rest: Effects?) -> Bool {
  not stretch.wording.fits(piece) or (rest is some(effects) and effects.can_change)
}

spec fn are_before(stretch: Stretch, pieces: [Piece], before: [Effects]) -> Bool {
  before.size == stretch.lattice.characters.size + 1 and every at, effects in before {
    if is_on_middle(stretch, at) {
      effects.can_keep and not effects.can_change
    } else {
      effects.can_keep == (any last in pieces {
        last.end == at and keeps(stretch, last, before.get(last.start))
      })
        and effects.can_change == (any last in pieces {
          last.end == at and changes(stretch, last, before.get(last.start))
        })
    }
  }
}

spec fn are_after(stretch: Stretch, pieces: [Piece], after: [Effects]) -> Bool {
  after.size == stretch.lattice.characters.size + 1 and every at, effects in after {
    if is_on_middle(stretch, at) {
      effects.can_keep and not effects.can_change
    } else {
      effects.can_keep == (any next in pieces {
        next.start == at and keeps(stretch, next, after.get(next.end))
      })
        and effects.can_change == (any next in pieces {
          next.start == at and changes(stretch, next, after.get(next.end))
        })
    }
  }
}

// What sort_into_sides has worked out.
spec data Sorting {
  stretch: Stretch,
  others: List<Piece>,
  before: List<Effects>,
  after: List<Effects>,
  above: List<Piece>,
  below: List<Piece>,
}

spec fn Sorting.goes_above(self, piece: Piece) -> Bool {
  changes(@stretch, piece, @before.get(piece.start))
    or changes(@stretch, piece, @after.get(piece.end))
}

spec fn Sorting.goes_below(self, piece: Piece) -> Bool {
  keeps(@stretch, piece, @before.get(piece.start)) and keeps(@stretch, piece, @after.get(piece.end))
}

spec fn Sorting.is_right(self) -> Bool {
  are_unchosen(@stretch, @others)
    and are_before(@stretch, @others, @before)
    and are_after(@stretch, @others, @after)
    and (every piece in @above { @others.has(piece) and @goes_above(piece) })
    and (every piece in @below { @others.has(piece) and @goes_below(piece) })
    and (every piece in @others {
      if @goes_above(piece) { @above.has(piece) }
    })
    and (every piece in @others {
      if @goes_below(piece) { @below.has(piece) }
    })
}

proof fn path_has_no_break(stretch: Stretch, path: [Piece], from: Int, at: Int) {
  require stretch.lattice.is_path(path, from)
  claim leads_on(stretch.lattice.characters.size, path, at)
    == (at == from or any piece in path { piece.end == at })

  if path.size > 0 { path_has_no_break(stretch, path[1..], path[0].end, at) }
}

pub proof fn middle_is_reached(stretch: Stretch, at: Int) {
  claim is_on_middle(stretch, at) == is_reached(stretch.chosen, at)

  path_has_no_break(stretch, stretch.chosen, 0, at)
}

pub proof fn chosen_are_on_middle(stretch: Stretch) {
  claim every piece in stretch.chosen { stretch.lattice.pieces.has(piece) }
  claim every piece in stretch.chosen { is_on_middle(stretch, piece.end) } by {
    middle_is_reached(stretch, piece.end)
  }

  lattice.path_has_own_pieces(stretch.lattice, stretch.chosen, 0)
}

// The rest of a detour is above if any of the detour changes the wording, and otherwise below.
proof fn leg_is_on_one_side(sorting: Sorting, path: [Piece]) {
  spec stretch = sorting.stretch

  require sorting.is_right(), path.size > 0, stretch.lattice.is_path(path, path[0].start)
  require sorting.others.has(path[0])

  spec before = sorting.before.get(path[0].start)
  spec after = sorting.after.get(path[0].end)
  spec is_above = has_first_leg(stretch, sorting.above, path)
  claim if changes(stretch, path[0], before) { is_above }
  claim if every piece in first_leg(stretch, path) { stretch.wording.fits(piece) } {
    keeps(stretch, path[0], after)
      and if keeps(stretch, path[0], before) { has_first_leg(stretch, sorting.below, path) }
  } else {
    changes(stretch, path[0], after) and is_above
  }

  if not is_on_middle(stretch, path[0].end) { leg_is_on_one_side(sorting, path[1..]) }
}

proof fn piece_is_connected(sorting: Sorting, piece: Piece) {
  require sorting.is_right(), sorting.others.has(piece)
  claim if sorting.goes_above(piece) { is_connected(sorting.stretch, sorting.above, piece) }
  claim if sorting.goes_below(piece) { is_connected(sorting.stretch, sorting.below, piece) }

  lattice.goes_on(sorting.stretch.lattice, piece.start)
  lattice.goes_on(sorting.stretch.lattice, piece.end)
  middle_is_reached(sorting.stretch, piece.start)
}

proof fn sides_are_whole(sorting: Sorting) {
  spec stretch = sorting.stretch

  require sorting.is_right()

  claim every piece in sorting.above { is_connected(stretch, sorting.above, piece) } by {
    piece_is_connected(sorting, piece)
  }

  claim every piece in sorting.below { is_connected(stretch, sorting.below, piece) } by {
    piece_is_connected(sorting, piece)
  }

  claim every path: List<Piece> {
    if leaves_middle(stretch, path) {
      has_first_leg(stretch, stretch.chosen, path)
        or has_first_leg(stretch, sorting.above, path)
        or has_first_leg(stretch, sorting.below, path)
    }
  } by {
    if sorting.others.has(path[0]) {
      leg_is_on_one_side(sorting, path)
    } else {
      chosen_are_on_middle(stretch)
    }
  }
}
