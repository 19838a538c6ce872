// Why the routes lead along the cheapest division that gives a wording.
part of spelling

spec fn has_at(wanted: [u8], from: Int, piece: Piece) -> Bool {
  to = from + piece.output.size
  0 <= from and to <= wanted.size and wanted[from..to] == piece.output.bytes
}

// Whether a route spells the piece and then takes an onward route, and costs what they do.
spec fn continues(route: Route, from: Int, piece: Piece, onward: Routes, wanted: [u8]) -> Bool {
  has_at(wanted, from, piece)
    and onward.get(from + piece.output.size) is some(rest)
    and route.cost == piece.cost + rest.cost
}

spec fn are_real(stretch: Lattice, wanted: [u8], routes: [Routes]) -> Bool {
  length = stretch.characters.size
  routes.size == length + 1
    and routes[length].has(wanted.size)
    and (every from, route in routes[length] {
      from == wanted.size and route.cost == 0 and route.first is none
    })
    and every at in 0..length {
      every from, route in routes[at] {
        route.first is some(first)
          and stretch.pieces.get(first) is some(piece)
          and piece.start == at
          and continues(route, from, piece, routes[piece.end], wanted)
      }
    }
}

spec fn cannot_improve(
  routes: Routes,
  piece: Piece,
  onward: Routes,
  wanted: [u8],
  range: OffsetRange?,
) -> Bool {
  every to, rest in onward {
    from = to - piece.output.size
    if has_at(wanted, from, piece) and is_in_range(from, range) {
      routes.get(from) is some(route) and route.cost <= piece.cost + rest.cost
    }
  }
}

// Whether the range at a piece's end takes in all that the piece can lead to.
spec fn leaves_room(ranges: [OffsetRange?], piece: Piece) -> Bool {
  ranges.get(piece.start) is some(some(before))
    and ranges.get(piece.end) is some(some(after))
    and after.least <= before.least + piece.output.size
    and before.most + piece.output.size <= after.most
}

spec fn route_path(stretch: Lattice, routes: [Routes], at: Int, from: Int) -> [Piece] {
  decreases routes.size - at

  here = routes.get(at) else return []
  some(Route { first: some(first), .. }) = here.get(from) else return []
  piece = stretch.pieces.get(first) else return []
  if not (at < piece.end < routes.size) { return [] }
  [piece] + route_path(stretch, routes, piece.end, from + piece.output.size)
}

proof fn route_is_real(stretch: Lattice, wanted: [u8], routes: [Routes], at: Int, from: Int) {
  spec path = route_path(stretch, routes, at, from)

  require are_real(stretch, wanted, routes), 0 <= at < routes.size, routes[at].has(from)

  claim stretch.is_path(path, at)
  claim 0 <= from <= wanted.size and spelled_by(path) == wanted[from..]
  claim routes[at].get(from) is some(route) and route.cost == total_cost(path)

  decreases routes.size - at

  if routes[at].get(from)?.first is some(first) {
    piece = stretch.pieces[first]
    route_is_real(stretch, wanted, routes, piece.end, from + piece.output.size)
  }
}

proof fn route_is_cheapest(
  stretch: Lattice,
  wanted: [u8],
  ranges: [OffsetRange?],
  routes: [Routes],
  path: [Piece],
  at: Int,
  from: Int,
) {
  require are_real(stretch, wanted, routes), ranges.size == routes.size
  require every piece in stretch.pieces {
    leaves_room(ranges, piece)
      and cannot_improve(routes[piece.start], piece, routes[piece.end], wanted, ranges[piece.start])
  }

  require stretch.is_path(path, at), 0 <= at < routes.size
  require 0 <= from <= wanted.size,
    spelled_by(path) == wanted[from..],
    is_in_range(from, ranges[at])
  claim routes[at].get(from) is some(route) and route.cost <= total_cost(path)

  if path.size > 0 {
    to = from + path[0].output.size
    prove has_at(wanted, from, path[0]) and spelled_by(path[1..]) == wanted[to..]
    route_is_cheapest(stretch, wanted, ranges, routes, path[1..], path[0].end, to)
  }
}
