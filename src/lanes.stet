// Packs an open stretch's pieces into lanes around the chosen division.
import ./detours
import ./lattice { Piece }
import ./reading { Stretch }

// Lane 0 has the chosen division. Like y in a picture, lanes are negative above it.
pub data Placed { piece: Piece, lane: Int }

// A collapsed stretch shows only its chosen division.
pub fn place(stretch: Stretch) -> List<Placed> {
  chosen = stretch.chosen.map(piece => Placed { piece, lane: 0 })
  if not stretch.is_open { return chosen }

  boundaries = detours.chosen_boundaries(stretch)
  (above, below) = detours.sort_into_sides(stretch, boundaries)
  chosen
    + pack(join_into_runs(above, boundaries), stretch.lattice.length(), side: -1)
    + pack(join_into_runs(below, boundaries), stretch.lattice.length(), side: 1)
}

// Pieces that follow one another in a detour, and so read best in one lane.
data Run { start: Size, end: Size, pieces: List<Piece> }

// The shortest piece continues the run that was extended last, so that runs nest and seldom cross.
fn join_into_runs(pieces: [Piece], boundaries: Set<Size>) -> List<Run> {
  var runs = List<Run>(), ending_at = Map<Size, List<Size>>()
  for piece in pieces.sorted_by(one => (one.start, one.end)) {
    index = ending_at.get_or_insert(piece.start, []).pop() else runs.size
    if index == runs.size {
      runs.push(Run { start: piece.start, end: piece.start, pieces: [] })
    }

    runs[index].pieces.push(piece)
    runs[index].end = piece.end
    if not boundaries.has(piece.end) { ending_at.get_or_insert(piece.end, []).push(index) }
  }

  runs
}

// Gives each run the innermost lane that has room. Short runs go first, so that long ones arch over
// them.
fn pack(runs: [Run], length: Size, side: Int) -> List<Placed> {
  var placed = List<Placed>(), taken = List<List<Bool>>()
  for run in runs.sorted_by(one => one.end - one.start) {
    depth = taken.find_where(lane => not lane[run.start..run.end].has(true)) else taken.size
    if depth == taken.size { taken.push(List.filled(length, false)) }
    for at in run.start..run.end { taken[depth][at] = true }
    for piece in run.pieces { placed.push(Placed { piece, lane: side * (depth + 1) }) }
  }

  placed
}
