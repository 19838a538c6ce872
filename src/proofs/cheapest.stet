// Why the routes lead along the cheapest division.
part of cheapest

// Each route takes a piece and then another route, and costs what they do.
spec fn are_real(stretch: Lattice, routes: [Route?]) -> Bool {
  routes.size == stretch.characters.size + 1
    and routes[stretch.characters.size] is some(last)
    and last.cost == 0
    and every at in 0..stretch.characters.size { is_real(stretch.pieces, routes, at) }
}

spec fn is_real(pieces: [Piece], routes: [Route?], at: Int) -> Bool {
  some(some(route)) = routes.get(at) else return true
  route.first is some(first)
    and pieces.get(first) is some(piece)
    and piece.start == at
    and routes.get(piece.end) is some(some(rest))
    and route.cost == piece.cost + rest.cost
}

spec fn cannot_improve(routes: [Route?], piece: Piece) -> Bool {
  some(some(rest)) = routes.get(piece.end) else return true
  routes[piece.start] is some(route) and route.cost <= piece.cost + rest.cost
}

spec fn route_path(stretch: Lattice, routes: [Route?], at: Int) -> [Piece] {
  decreases routes.size - at

  some(some(Route { first: some(first), .. })) = routes.get(at) else return []
  piece = stretch.pieces.get(first) else return []
  if at < piece.end < routes.size { [piece] + route_path(stretch, routes, piece.end) } else { [] }
}

proof fn route_is_real(stretch: Lattice, routes: [Route?], at: Int) {
  require are_real(stretch, routes), 0 <= at < routes.size, routes[at] is not none
  claim stretch.is_path(route_path(stretch, routes, at), at)
  claim routes[at] is some(route) and route.cost == total_cost(route_path(stretch, routes, at))
  decreases routes.size - at

  if at < stretch.characters.size and routes[at]?.first is some(first) {
    route_is_real(stretch, routes, stretch.pieces[first].end)
  }
}

proof fn route_is_cheapest(stretch: Lattice, routes: [Route?], path: [Piece], at: Int) {
  require are_real(stretch, routes), stretch.is_path(path, at)
  require every piece in stretch.pieces { cannot_improve(routes, piece) }
  claim routes.get(at) is some(some(route)) and route.cost <= total_cost(path)

  if path.size > 0 { route_is_cheapest(stretch, routes, path[1..], path[0].end) }
}
