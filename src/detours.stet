// Decides which side of the chosen division each other piece goes on.
//
// A detour leaves the chosen division at one of its boundaries, and ends at the next one that it
// meets. Every division is made of chosen pieces and detours. A detour goes above if one of its
// pieces changes the wording, and below otherwise. So no path has to cross the chosen words, and a
// piece that's in both kinds of detour is placed once on each side.
part proofs/detours

import ./lattice { Piece, is_reached, leads_on }
import ./reading { Stretch }

// Whether the chosen division has a boundary here.
pub spec fn is_on_middle(stretch: Stretch, at: Int) -> Bool {
  leads_on(stretch.lattice.characters.size, stretch.chosen, at)
}

pub fn chosen_boundaries(stretch: Stretch) -> Set<Size> {
  claim every at: Size { result.has(at) == is_on_middle(stretch, at) }

  Set.of(stretch.chosen.map(piece => piece.start) + [stretch.lattice.length()])
}

// Whether a path runs from a boundary of the chosen division to the stretch's end.
pub spec fn leaves_middle(stretch: Stretch, path: [Piece]) -> Bool {
  path.size > 0
    and is_on_middle(stretch, path[0].start)
    and stretch.lattice.is_path(path, path[0].start)
}

// A path as far as the next boundary of the chosen division.
pub spec fn first_leg(stretch: Stretch, path: [Piece]) -> [Piece] {
  first = path.first() else return []
  if is_on_middle(stretch, first.end) { [first] } else { [first] + first_leg(stretch, path[1..]) }
}

pub spec fn has_first_leg(stretch: Stretch, side: [Piece], path: [Piece]) -> Bool {
  every piece in first_leg(stretch, path) { side.has(piece) }
}

// Whether each of these pieces leads to another of them or to the middle, at both of its ends.
pub spec fn are_connected(stretch: Stretch, side: [Piece]) -> Bool {
  opaque
  every piece in side { is_connected(stretch, side, piece) }
}

pub spec fn is_connected(stretch: Stretch, side: [Piece], piece: Piece) -> Bool {
  (is_on_middle(stretch, piece.start) or any last in side { last.end == piece.start })
    and (is_on_middle(stretch, piece.end) or any next in side { next.start == piece.end })
}

// Returns the pieces that go above, and those that go below.
pub fn sort_into_sides(stretch: Stretch, boundaries: Set<Size>) -> (List<Piece>, List<Piece>) {
  proved require every at: Size { boundaries.has(at) == is_on_middle(stretch, at) }
  claim every piece in result.0 + result.1 { stretch.lattice.pieces.has(piece) }
  claim are_connected(stretch, result.0) and are_connected(stretch, result.1)

  // Each detour is whole on one side.
  claim every path: List<Piece> {
    if leaves_middle(stretch, path) {
      has_first_leg(stretch, stretch.chosen, path)
        or has_first_leg(stretch, result.0, path)
        or has_first_leg(stretch, result.1, path)
    }
  }

  others = unchosen(stretch)
  before = effects_before(stretch, others, boundaries)
  after = effects_after(stretch, others, boundaries)
  above = others.filter(piece => effects_through(stretch, before, piece, after).can_change)
  below = others.filter(piece => effects_through(stretch, before, piece, after).can_keep)
  proof sides_are_whole(Sorting { stretch, others, before, after, above, below })
  (above, below)
}

fn unchosen(stretch: Stretch) -> List<Piece> {
  claim are_unchosen(stretch, result) and are_in_order(result)

  chosen = Set.of(stretch.chosen.map(piece => (piece.start, piece.end)))
  proof chosen_are_on_middle(stretch)
  prove every piece in stretch.lattice.pieces {
    chosen.has((piece.start, piece.end)) == stretch.chosen.has(piece)
  }

  stretch.lattice.pieces.filter(piece => not chosen.has((piece.start, piece.end)))
}

// What the ways along part of a detour can do to the wording.
data Effects { can_keep: Bool, can_change: Bool }

fn Effects.then(self, next: Effects) -> Effects {
  Effects { can_keep: @can_keep and next.can_keep, can_change: @can_change or next.can_change }
}

fn Effects.either(self, other: Effects) -> Effects {
  Effects { can_keep: @can_keep or other.can_keep, can_change: @can_change or other.can_change }
}

fn effects_of(stretch: Stretch, piece: Piece) -> Effects {
  fits = stretch.wording.fits(piece)
  Effects { can_keep: fits, can_change: not fits }
}

fn effects_through(stretch: Stretch, before: [Effects], piece: Piece, after: [Effects]) -> Effects {
  before[piece.start].then(effects_of(stretch, piece)).then(after[piece.end])
}

// Before any piece is tried, there's just the empty way at each of the chosen boundaries.
fn initial_effects(length: Size, boundaries: Set<Size>) -> List<Effects> {
  List.filled_by(length + 1, at => Effects { can_keep: boundaries.has(at), can_change: false })
}

// The effects from a detour's start to each position.
fn effects_before(stretch: Stretch, others: [Piece], boundaries: Set<Size>) -> List<Effects> {
  proved require every at: Size { boundaries.has(at) == is_on_middle(stretch, at) }
  proved require are_in_order(others), are_unchosen(stretch, others)
  claim are_before(stretch, others, result)

  var before = initial_effects(stretch.lattice.length(), boundaries)
  for index, piece in others {
    invariant are_before(stretch, others[..index], before)

    if boundaries.has(piece.end) { continue }
    through = before[piece.start].then(effects_of(stretch, piece))
    before[piece.end] = before[piece.end].either(through)
  }

  before
}

// The effects from each position to a detour's end.
fn effects_after(stretch: Stretch, others: [Piece], boundaries: Set<Size>) -> List<Effects> {
  proved require every at: Size { boundaries.has(at) == is_on_middle(stretch, at) }
  proved require are_in_order(others), are_unchosen(stretch, others)
  claim are_after(stretch, others, result)

  var after = initial_effects(stretch.lattice.length(), boundaries)
  for index, piece in reverse others {
    invariant are_after(stretch, others[index..], after)

    if boundaries.has(piece.start) { continue }
    through = effects_of(stretch, piece).then(after[piece.end])
    after[piece.start] = after[piece.start].either(through)
  }

  after
}
