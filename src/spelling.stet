// Finds the cheapest division that gives a certain wording, without listing the divisions.
//
// An offset is how many bytes of the wording a path has spelled.
part proofs/spelling

import ./cheapest { total_cost }
import ./lattice { Lattice, Piece }
import ./routing { Route }
import ./wording { spelled_by }

// Returns none if no division gives the wording.
pub fn division_giving(stretch: Lattice, wanted: Str) -> List<Piece>? {
  claim if result is some(path) {
    stretch.is_division(path) and spelled_by(path) == wanted.bytes
  }

  claim every other: List<Piece> {
    if stretch.is_division(other) and spelled_by(other) == wanted.bytes {
      result is some(path) and total_cost(path) <= total_cost(other)
    }
  }

  ranges = offset_ranges(stretch)
  routes = routes_to_end(stretch, wanted.bytes, ranges)
  prove every other: List<Piece> {
    if stretch.is_division(other) and spelled_by(other) == wanted.bytes {
      routes[0].get(0) is some(route) and route.cost <= total_cost(other)
    }
  } by {
    route_is_cheapest(stretch, wanted.bytes, ranges, routes, other, 0, 0)
  }

  if not routes[0].has(0) { return none }
  proof route_is_real(stretch, wanted.bytes, routes, 0, 0)

  var path = List<Piece>(), at: Size = 0, offset = 0
  while at < stretch.length() {
    invariant path + route_path(stretch, routes, at, offset) == route_path(stretch, routes, 0, 0)

    first = routes[at].get(offset)?.first else panic("every route leads on to the end")
    piece = stretch.pieces[first]
    path.push(piece)
    at = piece.end
    offset += piece.output.size
  }

  path
}

// For each offset, the cheapest route from a position that spells the rest of the wording.
type Routes = Map<Int, Route>

fn routes_to_end(stretch: Lattice, wanted: [u8], ranges: [OffsetRange?]) -> List<Routes> {
  require ranges.size == stretch.length() + 1
  claim are_real(stretch, wanted, result)
  claim every piece in stretch.pieces {
    cannot_improve(result[piece.start], piece, result[piece.end], wanted, ranges[piece.start])
  }

  var routes = List.filled(stretch.length() + 1, Routes())
  routes[stretch.length()][wanted.size] = Route { cost: 0, first: none }
  for index, piece in reverse stretch.pieces {
    // Pieces are sorted by their starts, so the routes from a piece's end are final when it's
    // tried.
    invariant are_real(stretch, wanted, routes)
    invariant every at in 0..stretch.length() {
      routes[at].is_empty() or (index < stretch.pieces.size and stretch.pieces[index].start <= at)
    }

    invariant every done in stretch.pieces[index..] {
      cannot_improve(routes[done.start], done, routes[done.end], wanted, ranges[done.start])
    }

    range = ranges[piece.start]
    try_piece(edit routes[piece.start], stretch.pieces, index, routes[piece.end], wanted, range)
  }

  routes
}

// Puts a piece in front of each onward route whose wording it leads up to.
fn try_piece(
  edit routes: Routes,
  pieces: [Piece],
  index: Size,
  onward: Routes,
  wanted: [u8],
  range: OffsetRange?,
) {
  require index < pieces.size
  claim cannot_improve(routes, pieces[index], onward, wanted, range)
  claim every from, before in old routes {
    routes.get(from) is some(route) and route.cost <= before.cost
  }

  claim every from, route in routes {
    (old routes).get(from) == route
      or (route.first == index and continues(route, from, pieces[index], onward, wanted))
  }

  piece = pieces[index]
  for to, rest in onward {
    from = to - piece.output.size
    if not is_in_range(from, range) or wanted[from..to] != piece.output.bytes { continue }

    route = Route { cost: piece.cost + rest.cost, first: index }
    if route.beats(routes.get(from), pieces) { routes[from] = route }
  }
}

data OffsetRange { least: Int, most: Int }

fn is_in_range(offset: Int, range: OffsetRange?) -> Bool {
  range is some(known) and known.least <= offset <= known.most
}

// How little and how much the paths to each position spell. A route from outside that range is of
// no use, and a wording that repeats itself would have thousands of them at each position.
fn offset_ranges(stretch: Lattice) -> List<OffsetRange?> {
  claim result.size == stretch.length() + 1 and is_in_range(0, result[0])
  claim every piece in stretch.pieces { leaves_room(result, piece) }

  var ranges: List<OffsetRange?> = [OffsetRange { least: 0, most: 0 }]
  ranges.grow_by(stretch.length(), none)
  for piece in stretch.pieces {
    before = ranges[piece.start] else panic("a path gets to every piece")
    (least, most) = (before.least + piece.output.size, before.most + piece.output.size)
    ranges[piece.end] = match ranges[piece.end] {
      some(known) => OffsetRange { least: min(least, known.least), most: max(most, known.most) }
      none => OffsetRange { least, most }
    }
  }

  ranges
}
