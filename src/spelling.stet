// Finds the cheapest division that gives a certain wording, without listing the divisions.
//
// An offset is how many bytes of the wording a path has spelled.
import ./cheapest { total_cost }
import ./cost { Cost }
import ./lattice { Lattice, Piece }
import ./wording { spelled_by }

// Of divisions that tie, this picks the one with the longer word where they first differ.
pub fn division(stretch: Lattice, wanted: Str) -> List<Piece>? {
  claim if result is some(path) {
    stretch.is_division(path) and spelled_by(path) == wanted.bytes
  }

  claim every other: List<Piece> {
    if stretch.is_division(other) and spelled_by(other) == wanted.bytes {
      result is some(path) and total_cost(path) <= total_cost(other)
    }
  }

  routes = routes_to_end(stretch, wanted.bytes, offset_ranges(stretch))
  if not routes[0].has(0) { return none }

  var path = List<Piece>(), at: Size = 0, offset = 0
  while at < stretch.length() {
    first = routes[at].get(offset)?.first else panic("every route leads on to the end")
    piece = stretch.pieces[first]
    path.push(piece)
    at = piece.end
    offset += piece.output.size
  }

  path
}

// The cheapest way from a position and an offset to the end of both the stretch and the wording.
// `first` is the index of its first piece, if any.
data Route { cost: Cost, first: Size? }

// A position's routes, by their offsets.
type Routes = Map<Int, Route>

fn routes_to_end(stretch: Lattice, wanted: [u8], ranges: [OffsetRange?]) -> List<Routes> {
  var routes = List.filled(stretch.length() + 1, Routes())
  routes[stretch.length()][wanted.size] = Route { cost: 0, first: none }
  for index, piece in reverse stretch.pieces {
    // Pieces are sorted by their starts, so the routes from a piece's end are final when it's
    // tried.
    for to, rest in copy routes[piece.end] {
      from = to - piece.output.size
      if not is_in_range(from, ranges[piece.start]) { continue }
      if wanted[from..to] != piece.output.bytes { continue }

      total = piece.cost + rest.cost
      is_better = match routes[piece.start].get(from) {
        some(Route { cost: best, first: some(first) }) =>
          total < best or (total == best and piece.end > stretch.pieces[first].end)
        else => true
      }

      if is_better {
        routes[piece.start][from] = Route { cost: total, first: index }
      }
    }
  }

  routes
}

data OffsetRange { least: Int, most: Int }

fn is_in_range(offset: Int, range: OffsetRange?) -> Bool {
  range is some(known) and known.least <= offset <= known.most
}

// How little and how much the paths to each position spell. A route from outside that range is of
// no use, and a wording that repeats itself would have thousands of them at each position.
fn offset_ranges(stretch: Lattice) -> List<OffsetRange?> {
  var ranges: List<OffsetRange?> = [OffsetRange { least: 0, most: 0 }]
  ranges.grow_by(stretch.length(), none)
  for piece in stretch.pieces {
    before = ranges[piece.start] else panic("a path gets to every piece")
    (least, most) = (before.least + piece.output.size, before.most + piece.output.size)
    ranges[piece.end] = match ranges[piece.end] {
      some(known) => OffsetRange { least: min(least, known.least), most: max(most, known.most) }
      none => OffsetRange { least, most }
    }
  }

  ranges
}
