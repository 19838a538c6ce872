// Packs an open stretch's pieces into lanes around the chosen division.
part proofs/lanes

import ./detours { are_connected, has_first_leg, leaves_middle }
import ./lattice { Piece }
import ./reading { Stretch }

// Lane 0 has the chosen division. Like y in a picture, lanes are negative above it.
pub data Placed { piece: Piece, lane: Int }

// The pieces above the middle (-1), on it (0) or below it (1).
pub spec fn on_side(placed: [Placed], side: Int) -> [Piece] {
  placed.filter(one => one.lane.sign() == side).map(one => one.piece)
}

pub spec fn are_apart(placed: [Placed]) -> Bool {
  every j, b in placed {
    every i in 0..j {
      placed[i].lane != b.lane
        or placed[i].piece.end <= b.piece.start
        or b.piece.end <= placed[i].piece.start
    }
  }
}

// Whether each leg of every division is whole on one side.
pub spec fn hold_every_leg(stretch: Stretch, placed: [Placed]) -> Bool {
  opaque
  every path: List<Piece> {
    if leaves_middle(stretch, path) {
      any side in -1..=1 { has_first_leg(stretch, on_side(placed, side), path) }
    }
  }
}

// A collapsed stretch shows only its chosen division.
pub fn place(stretch: Stretch) -> List<Placed> {
  claim every one in result { stretch.lattice.pieces.has(one.piece) }
  claim on_side(result, 0) == stretch.chosen
  claim if stretch.is_open {
    hold_every_leg(stretch, result)
  } else {
    every one in result { one.lane == 0 }
  }

  claim every side in -1..=1 { are_connected(stretch, on_side(result, side)) }
  claim are_apart(result)

  chosen = place_chosen(stretch)
  proof chosen_are_connected(stretch)
  proof all_on_one_side(chosen, 0)
  if not stretch.is_open { return chosen }

  boundaries = detours.chosen_boundaries(stretch)
  (above, below) = detours.sort_into_sides(stretch, boundaries)
  upper = place_on_side(above, boundaries, stretch.lattice.length(), side: -1)
  lower = place_on_side(below, boundaries, stretch.lattice.length(), side: 1)
  spec all = chosen + upper + lower

  // Each of the three lists fills one side, so what's known of the sides holds of their sum.
  proof {
    all_on_one_side(upper, -1)
    all_on_one_side(lower, 1)
    sides_join(chosen, upper, lower, -1)
    sides_join(chosen, upper, lower, 0)
    sides_join(chosen, upper, lower, 1)
    order_is_ignored(stretch, above, on_side(all, -1))
    order_is_ignored(stretch, below, on_side(all, 1))
  }

  chosen + upper + lower
}

fn place_chosen(stretch: Stretch) -> List<Placed> {
  claim pieces_of(result) == stretch.chosen and every one in result { one.lane == 0 }
  claim are_apart(result) by { path_is_in_order(stretch, stretch.chosen, 0) }

  stretch.chosen.map(piece => Placed { piece, lane: 0 })
}

fn place_on_side(pieces: [Piece], boundaries: Set<Size>, length: Size, side: Int) -> List<Placed> {
  proved require side == -1 or side == 1
  claim have_same_pieces(pieces, pieces_of(result))
  claim are_apart(result) and every one in result { one.lane.sign() == side }

  pack(join_into_runs(pieces, boundaries), length, side)
}

// Pieces that follow one another in a detour, and so read best in one lane.
data Run { start: Size, end: Size, pieces: List<Piece> }

// The shortest piece continues the run that was extended last, so that runs nest and seldom cross.
fn join_into_runs(pieces: [Piece], boundaries: Set<Size>) -> List<Run> {
  claim every run in result {
    run.is_in_order() and every piece in run.pieces { pieces.has(piece) }
  }

  claim every piece in pieces { is_in_a_run(result, piece) }

  var runs = List<Run>(), ending_at = Map<Size, List<Size>>()
  sorted = pieces.sorted_by(one => (one.start, one.end))
  for done, piece in sorted {
    invariant every one in sorted[..done] { is_in_a_run(runs, one) }
    invariant every at, waiting in ending_at {
      every j, run in waiting {
        run < runs.size and runs[run].end == at and every i in 0..j { waiting[i] != run }
      }
    }

    index = ending_at.get_or_insert(piece.start, []).pop() else runs.size
    if index == runs.size {
      runs.push(Run { start: piece.start, end: piece.start, pieces: [] })
    }

    prove runs[index].end == piece.start
    prove every _, waiting in ending_at { not waiting.has(index) }
    runs[index].pieces.push(piece)
    runs[index].end = piece.end

    if not boundaries.has(piece.end) { ending_at.get_or_insert(piece.end, []).push(index) }
  }

  runs
}

// Gives each run the innermost lane that has room. Short runs go first, so that long ones arch over
// them.
fn pack(runs: [Run], length: Size, side: Int) -> List<Placed> {
  proved require side == -1 or side == 1, every run in runs { run.is_in_order() }
  claim every one in result { one.lane.sign() == side and is_in_a_run(runs, one.piece) }
  claim every run in runs { are_placed(result, run.pieces) }
  claim are_apart(result)

  var placed = List<Placed>(), taken = List<List<Bool>>()
  sorted = runs.sorted_by(one => one.end - one.start)
  for done, run in sorted {
    invariant every earlier in sorted[..done] { are_placed(placed, earlier.pieces) }
    invariant every one in placed {
      every at in one.piece.start..one.piece.end { is_taken(taken, one.lane.abs() - 1, at) }
    }

    spec was_taken = taken
    depth = reserve_lane(edit taken, run, length)
    lane = side * (depth + 1)
    prove lane.abs() - 1 == depth and lane.sign() == side
    prove every one in placed {
      every piece in run.pieces {
        if one.lane == lane { one.piece.end <= piece.start or piece.end <= one.piece.start }
      }
    } by {
      prove not is_taken(was_taken, depth, max(one.piece.start, piece.start))
        or one.piece.start >= piece.end
    }

    add_run(edit placed, run, lane)
  }

  placed
}

fn add_run(edit placed: List<Placed>, run: Run, lane: Int) {
  claim placed == old placed + run.pieces.map(piece => Placed { piece, lane })
  claim are_placed(placed, run.pieces)
  claim every one in old placed { placed.has(one) }

  for piece in run.pieces { placed.push(Placed { piece, lane }) }
}

// Marks a run's characters in the first lane where they're all free, and returns its depth.
fn reserve_lane(edit taken: List<List<Bool>>, run: Run, length: Size) -> Size {
  claim every at in run.start..run.end {
    is_taken(taken, result, at) and not is_taken(old taken, result, at)
  }

  claim every other: Int {
    every at: Int {
      if is_taken(old taken, other, at) { is_taken(taken, other, at) }
    }
  }

  depth = taken.find_where(lane => not lane[run.start..run.end].has(true)) else taken.size
  if depth == taken.size { taken.push(List.filled(length, false)) }
  for at in run.start..run.end { taken[depth][at] = true }
  depth
}
