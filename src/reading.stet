// How each stretch of a sentence is converted, and whether it's opened.
part proofs/joining, proofs/reading

import ./cheapest { total_cost }
import ./cost { Cost }
import ./dictionary { Dictionary }
import ./lattice { Lattice, Piece, total_length }
import ./spelling
import ./wording { Alignment, spelled_by }

pub type Stretch {
  pub readonly lattice: Lattice,
  pub readonly chosen: List<Piece>,
  pub readonly wording: Alignment,
  pub readonly is_open: Bool,
  pub readonly is_decided: Bool = false,  // whether the editor picked the wording
}
  claim @lattice.is_division(@chosen) and @wording.text.bytes == spelled_by(@chosen)
  claim @is_open or not @is_decided
  // No division is cheaper than the chosen one, unless it lacks the wording that the editor picked.
  claim every path: List<Piece> {
    if @lattice.is_division(path) and (not @is_decided or spelled_by(path) == @wording.text.bytes) {
      total_cost(@chosen) <= total_cost(path)
    }
  }
  // A collapsed stretch hides no other wording.
  claim every path: List<Piece> {
    if @lattice.is_division(path) and not @is_open { spelled_by(path) == @wording.text.bytes }
  }
  // An open stretch really has another wording.
  claim if @is_open {
    any path: List<Piece> {
      @lattice.is_division(path) and spelled_by(path) != @wording.text.bytes
    }
  }

fn Stretch.new(take part: Lattice) -> Stretch {
  claim identical(result.lattice, old part) and not result.is_decided

  chosen = cheapest.division(part)
  alignment = wording.align(part, chosen)
  is_open = not alignment.is_only
  Stretch { lattice: part, chosen, wording: alignment, is_open }
}

// Gives the stretch the editor's wording, or returns false if no division has it. A collapsed
// stretch has nothing to decide.
pub fn Stretch.reword(edit self, wanted: Str) -> Bool {
  claim result == (old self).can_have(wanted)
  claim if result { @is_reworded(old self, wanted) } else { identical(self, old self) }

  if not @is_open { return wanted == @wording.text }
  chosen = spelling.division_giving(@lattice, wanted) else return false
  @wording = wording.align(@lattice, chosen)
  @chosen = chosen
  @is_decided = true
  true
}

pub spec fn Stretch.can_have(self, wanted: Str) -> Bool {
  any path: List<Piece> {
    @lattice.is_division(path) and spelled_by(path) == wanted.bytes
  }
}

// Whether this is what a stretch becomes when the editor gives it a wording.
pub spec fn Stretch.is_reworded(self, before: Stretch, wanted: Str) -> Bool {
  @wording.text == wanted
    and if before.is_open {
      @is_decided and identical(@lattice, before.lattice)
    } else {
      identical(self, before)
    }
}

pub fn Stretch.cost(self) -> Cost {
  claim result == total_cost(@chosen)

  @chosen.sum(piece => piece.cost)
}

// `line` is where the sentence is in the input, counted from 1.
pub data Reading { line: Int, stretches: List<Stretch> }

// The reading that the costs alone give.
pub fn Reading.new(sentence: Lattice, line: Int = 1) -> Reading {
  claim result.line == line and every stretch in result.stretches { not stretch.is_decided }
  claim sentence.is_cut_into(result.stretches.map(stretch => stretch.lattice))

  // The stretches' choices make up a division of the whole sentence, and none is cheaper.
  claim sentence.is_division(result.division())
  claim every path: List<Piece> {
    if sentence.is_division(path) { total_cost(result.division()) <= total_cost(path) }
  }

  // If the sentence could be worded another way, the editor is shown an open stretch.
  claim every path: List<Piece> {
    if sentence.is_division(path) and spelled_by(path) != spelled_by(result.division()) {
      any stretch in result.stretches { stretch.is_open }
    }
  }

  parts = sentence.stretches()
  stretches = parts.map(part => Stretch.new(part))
  proof stretches_decide_sentence(sentence, stretches)
  Reading { line, stretches }
}

pub spec fn Reading.division(self) -> [Piece] { chosen_path(@stretches, 0) }

// The chosen pieces of these stretches, at their places in the sentence.
pub spec fn chosen_path(stretches: [Stretch], from: Int) -> [Piece] {
  first = stretches.first() else return []
  joined(first.chosen, from, chosen_path(stretches[1..], from + first.lattice.characters.size))
}

// A path of the stretch that starts at `from`, and then the rest of a path of its sentence.
pub spec fn joined(path: [Piece], from: Int, rest: [Piece]) -> [Piece] {
  claim total_cost(result) == total_cost(path) + total_cost(rest)
  claim spelled_by(result) == spelled_by(path) + spelled_by(rest)

  if path.size == 0 { rest } else { [path[0].moved(from)] + joined(path[1..], from, rest) }
}

// The character of its line that each stretch starts at, counted from 1. A worksheet's rows are
// written with these, and choices are matched against them, so the two agree.
pub fn Reading.starts(self) -> List<Int> {
  claim result.size == @stretches.size
  claim every index, start in result { start == start_of(self, index) }

  var starts = List<Int>(), character = 1
  for index, stretch in @stretches {
    invariant character == start_of(self, index)

    starts.push(character)
    character += stretch.lattice.length()
  }

  starts
}

pub spec fn start_of(sentence: Reading, index: Int) -> Int {
  1 + sentence.stretches.first_items(max(index, 0)).sum(stretch => stretch.lattice.characters.size)
}

pub fn Reading.decided_count(self) -> Int { @stretches.count(stretch => stretch.is_decided) }

pub fn Reading.converted(self) -> Text {
  claim result.bytes == spelled_by(@division()) by { chosen_path_adds_up(@stretches, 0) }

  @stretches.map(stretch => stretch.wording.text).join("")
}

pub fn Reading.cost(self) -> Cost {
  claim result == total_cost(@division()) by { chosen_path_adds_up(@stretches, 0) }

  @stretches.sum(stretch => stretch.cost())
}
