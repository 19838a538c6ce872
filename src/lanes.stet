// Packs an open stretch's pieces into lanes around the chosen division.
//
// A detour leaves the chosen division at one of its boundaries, and ends at the next one that it
// meets. Every division is made of chosen pieces and detours. A detour goes above if one of its
// pieces changes the wording, and below otherwise. So no path has to cross the chosen words, and a
// piece that's in both kinds of detour is placed once on each side.
import ./lattice { Piece }
import ./reading { Stretch }

// Lane 0 has the chosen division. Like y in a picture, lanes are negative above it.
pub data Placed { piece: Piece, lane: Int }

// A collapsed stretch shows only its chosen division.
pub fn place(stretch: Stretch) -> List<Placed> {
  chosen = stretch.chosen.map(piece => Placed { piece, lane: 0 })
  if not stretch.is_open { return chosen }

  boundaries = chosen_boundaries(stretch)
  (above, below) = sort_into_sides(stretch, boundaries)
  chosen
    + pack(join_into_runs(above, boundaries), stretch.lattice.length(), side: -1)
    + pack(join_into_runs(below, boundaries), stretch.lattice.length(), side: 1)
}

pub fn chosen_boundaries(stretch: Stretch) -> Set<Size> {
  Set.of(stretch.chosen.map(piece => piece.start) + [stretch.lattice.length()])
}

// What the ways along part of a detour can do to the wording.
data Effects { can_keep: Bool, can_change: Bool }

fn Effects.then(self, next: Effects) -> Effects {
  Effects { can_keep: @can_keep and next.can_keep, can_change: @can_change or next.can_change }
}

fn Effects.either(self, other: Effects) -> Effects {
  Effects { can_keep: @can_keep or other.can_keep, can_change: @can_change or other.can_change }
}

fn effects_of(stretch: Stretch, piece: Piece) -> Effects {
  fits = stretch.wording.fits(piece)
  Effects { can_keep: fits, can_change: not fits }
}

fn sort_into_sides(stretch: Stretch, boundaries: Set<Size>) -> (List<Piece>, List<Piece>) {
  chosen = Set.of(stretch.chosen.map(piece => (piece.start, piece.end)))
  others = stretch.lattice.pieces.filter(piece => not chosen.has((piece.start, piece.end)))

  // The effects from a detour's start to each position, and from there to its end.
  initial = List.filled_by(stretch.lattice.length() + 1, at => {
    Effects { can_keep: boundaries.has(at), can_change: false }
  })

  var before = copy initial, after = initial
  for piece in others {
    if boundaries.has(piece.end) { continue }
    through = before[piece.start].then(effects_of(stretch, piece))
    before[piece.end] = before[piece.end].either(through)
  }

  for piece in reverse others {
    if boundaries.has(piece.start) { continue }
    through = effects_of(stretch, piece).then(after[piece.end])
    after[piece.start] = after[piece.start].either(through)
  }

  var above = List<Piece>(), below = List<Piece>()
  for piece in others {
    through = before[piece.start].then(effects_of(stretch, piece)).then(after[piece.end])
    if through.can_change { above.push(piece) }
    if through.can_keep { below.push(piece) }
  }

  (above, below)
}

// Pieces that follow one another in a detour, and so read best in one lane.
data Run { start: Size, end: Size, pieces: List<Piece> }

// The shortest piece continues the run that was extended last, so that runs nest and seldom cross.
fn join_into_runs(pieces: [Piece], boundaries: Set<Size>) -> List<Run> {
  var runs = List<Run>(), ending_at = Map<Size, List<Size>>()
  for piece in pieces.sorted_by(one => (one.start, one.end)) {
    index = ending_at.get_or_insert(piece.start, []).pop() else runs.size
    if index == runs.size {
      runs.push(Run { start: piece.start, end: piece.start, pieces: [] })
    }

    runs[index].pieces.push(piece)
    runs[index].end = piece.end
    if not boundaries.has(piece.end) { ending_at.get_or_insert(piece.end, []).push(index) }
  }

  runs
}

// Gives each run the innermost lane that has room. Short runs go first, so that long ones arch over
// them.
fn pack(runs: [Run], length: Size, side: Int) -> List<Placed> {
  var placed = List<Placed>(), taken = List<List<Bool>>()
  for run in runs.sorted_by(one => one.end - one.start) {
    depth = taken.find_where(lane => not lane[run.start..run.end].has(true)) else taken.size
    if depth == taken.size { taken.push(List.filled(length, false)) }
    for at in run.start..run.end { taken[depth][at] = true }
    for piece in run.pieces { placed.push(Placed { piece, lane: side * (depth + 1) }) }
  }

  placed
}
