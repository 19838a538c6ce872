// Why a sentence's divisions are just those of its stretches, joined end to end.
part of reading

pub proof fn chosen_path_adds_up(stretches: [Stretch], from: Int) {
  claim total_cost(chosen_path(stretches, from))
    == stretches.sum(stretch => total_cost(stretch.chosen))
  claim spelled_by(chosen_path(stretches, from))
    == stretches.flat_map(stretch => stretch.wording.text.bytes)

  if stretches.first() is some(first) {
    chosen_path_adds_up(stretches[1..], from + first.lattice.characters.size)
  }
}

proof fn paths_join(
  whole: Lattice,
  part: Lattice,
  from: Int,
  path: [Piece],
  at: Int,
  rest: [Piece],
) {
  require whole.has_part(part, from), part.is_path(path, at)
  require whole.is_path(rest, from + part.characters.size)
  claim whole.is_path(joined(path, from, rest), from + at)

  if path.size > 0 { paths_join(whole, part, from, path[1..], path[0].end, rest) }
}

// A sentence's path as far as `to`, counted from `from`, and then what's left of it.
spec fn split(path: [Piece], from: Int, to: Int) -> ([Piece], [Piece]) {
  if path.size == 0 or path[0].start >= to { return ([], path) }
  (inside, rest) = split(path[1..], from, to)
  ([path[0].moved(-from)] + inside, rest)
}

proof fn path_splits(whole: Lattice, part: Lattice, from: Int, path: [Piece], at: Int) {
  spec to = from + part.characters.size
  spec halves = split(path, from, to)

  require whole.has_part(part, from), whole.is_path(path, at), from <= at <= to

  claim part.is_path(halves.0, at - from) and whole.is_path(halves.1, to)
  claim joined(halves.0, from, halves.1) == path

  if at < to { path_splits(whole, part, from, path[1..], path[0].end) }
}

// Whether these are the sentence's stretches from a position on.
spec fn are_rest_of(whole: Lattice, stretches: [Stretch], from: Int) -> Bool {
  first = stretches.first() else return from == whole.characters.size
  whole.has_part(first.lattice, from)
    and are_rest_of(whole, stretches[1..], from + first.lattice.characters.size)
}

proof fn cut_leaves_rest(whole: Lattice, stretches: [Stretch], index: Int) {
  spec parts = stretches.map(stretch => stretch.lattice)

  require whole.is_cut_into(parts), 0 <= index <= stretches.size

  claim are_rest_of(whole, stretches[index..], total_length(parts[..index]))

  decreases stretches.size - index

  if index < stretches.size { cut_leaves_rest(whole, stretches, index + 1) }
}

proof fn chosen_rest_is_path(whole: Lattice, stretches: [Stretch], from: Int) {
  require are_rest_of(whole, stretches, from)
  claim whole.is_path(chosen_path(stretches, from), from)

  if stretches.first() is some(first) {
    to = from + first.lattice.characters.size
    chosen_rest_is_path(whole, stretches[1..], to)
    paths_join(whole, first.lattice, from, first.chosen, 0, chosen_path(stretches[1..], to))
  }
}

// Whether a path costs no less than the chosen one, and has its wording unless a stretch is open.
pub spec fn is_accounted_for(path: [Piece], stretches: [Stretch], from: Int) -> Bool {
  chosen = chosen_path(stretches, from)
  total_cost(chosen) <= total_cost(path)
    and (spelled_by(path) == spelled_by(chosen) or any stretch in stretches { stretch.is_open })
}

proof fn rest_is_accounted_for(whole: Lattice, stretches: [Stretch], from: Int, path: [Piece]) {
  require are_rest_of(whole, stretches, from), whole.is_path(path, from)
  require every stretch in stretches { not stretch.is_decided }
  claim is_accounted_for(path, stretches, from)

  if stretches.first() is some(first) {
    to = from + first.lattice.characters.size
    (inside, rest) = split(path, from, to)
    path_splits(whole, first.lattice, from, path, from)
    lattice.path_is_short(first.lattice, inside, 0)
    rest_is_accounted_for(whole, stretches[1..], to, rest)
  }
}

// This holds whichever wordings the editor has picked.
pub proof fn stretches_divide_sentence(whole: Lattice, stretches: [Stretch]) {
  require whole.is_cut_into(stretches.map(stretch => stretch.lattice))
  claim whole.is_division(chosen_path(stretches, 0))

  cut_leaves_rest(whole, stretches, 0)
  chosen_rest_is_path(whole, stretches, 0)
}

pub proof fn stretches_decide_sentence(whole: Lattice, stretches: [Stretch]) {
  require whole.is_cut_into(stretches.map(stretch => stretch.lattice))
  require every stretch in stretches { not stretch.is_decided }
  claim whole.is_division(chosen_path(stretches, 0))
  claim every path: List<Piece> {
    if whole.is_division(path) { is_accounted_for(path, stretches, 0) }
  }

  cut_leaves_rest(whole, stretches, 0)
  stretches_divide_sentence(whole, stretches)
  prove every path: List<Piece> {
    if whole.is_division(path) { is_accounted_for(path, stretches, 0) }
  } by {
    rest_is_accounted_for(whole, stretches, 0, path)
  }
}
