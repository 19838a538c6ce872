// What's decided about a sentence: how each stretch is converted, and whether it's opened.
import ./cheapest { total_cost }
import ./cost { Cost }
import ./lattice { Lattice, Piece }
import ./wording { Alignment, spelled_by }

pub type Stretch {
  pub readonly lattice: Lattice,
  pub readonly chosen: List<Piece>,
  pub readonly wording: Alignment,
  pub readonly is_open: Bool,
}
  claim @lattice.is_division(@chosen) and @wording.text.bytes == spelled_by(@chosen)
  // No division is cheaper than the chosen one.
  claim every path: List<Piece> {
    if @lattice.is_division(path) { total_cost(@chosen) <= total_cost(path) }
  }
  // A collapsed stretch hides no other wording.
  claim every path: List<Piece> {
    if @lattice.is_division(path) and not @is_open { spelled_by(path) == @wording.text.bytes }
  }

fn Stretch.new(take part: Lattice) -> Stretch {
  chosen = cheapest.division(part)
  alignment = wording.align(part, chosen)
  is_open = not part.pieces.all(piece => alignment.fits(piece))
  prove every path: List<Piece> {
    if part.is_division(path) {
      every piece in path { part.pieces.has(piece) }
    }
  } by {
    path_has_own_pieces(part, path, 0)
  }

  Stretch { lattice: part, chosen, wording: alignment, is_open }
}

proof fn path_has_own_pieces(part: Lattice, path: [Piece], at: Int) {
  require part.is_path(path, at)
  claim every piece in path { part.pieces.has(piece) }

  if path.size > 0 { path_has_own_pieces(part, path[1..], path[0].end) }
}

pub fn Stretch.cost(self) -> Cost { @chosen.sum(piece => piece.cost) }

pub data Reading { stretches: List<Stretch> }

pub fn Reading.new(sentence: Lattice) -> Reading {
  Reading { stretches: sentence.stretches().map(part => Stretch.new(part)) }
}

pub fn Reading.source(self) -> Text { @stretches.map(stretch => stretch.lattice.source()).join("") }

pub fn Reading.converted(self) -> Text { @stretches.map(stretch => stretch.wording.text).join("") }

pub fn Reading.cost(self) -> Cost { @stretches.sum(stretch => stretch.cost()) }
