// Picks the division that the conversion uses.
part proofs/cheapest

import ./lattice { Lattice, Piece }
import ./routing { Route }

pub spec fn total_cost(path: [Piece]) -> Int {
  claim result == path.sum(piece => piece.cost)

  if path.size == 0 { 0 } else { path[0].cost + total_cost(path[1..]) }
}

pub fn division(stretch: Lattice) -> List<Piece> {
  claim stretch.is_division(result)
  claim every other: List<Piece> {
    if stretch.is_division(other) { total_cost(result) <= total_cost(other) }
  }

  routes = routes_to_end(stretch)
  var path = List<Piece>(), at: Size = 0
  while at < stretch.length() {
    invariant path + route_path(stretch, routes, at) == route_path(stretch, routes, 0)

    first = routes[at]?.first else panic("every piece leads on to the end")
    path.push(stretch.pieces[first])
    at = stretch.pieces[first].end
  }

  proof route_is_real(stretch, routes, 0)
  prove every other: List<Piece> {
    if stretch.is_division(other) { total_cost(path) <= total_cost(other) }
  } by {
    route_is_cheapest(stretch, routes, other, 0)
  }

  path
}

// The cheapest route from each position.
fn routes_to_end(stretch: Lattice) -> List<Route?> {
  claim are_real(stretch, result)
  claim every piece in stretch.pieces { cannot_improve(result, piece) }
  claim result[0] is not none by {
    lattice.gets_to_end(stretch, 0)
    route_is_cheapest(stretch, result, stretch.path_from(0), 0)
  }

  var routes = List<Route?>()
  routes.grow_by(stretch.length(), none)
  routes.push(Route { cost: 0, first: none })
  for index, piece in reverse stretch.pieces {
    // Pieces are sorted by their starts, so the route from a piece's end is final when it's tried.
    invariant every done in index..stretch.pieces.size {
      cannot_improve(routes, stretch.pieces[done])
    }

    rest = routes[piece.end] else continue
    route = Route { cost: piece.cost + rest.cost, first: index }
    if route.beats(routes[piece.start], stretch.pieces) { routes[piece.start] = route }
  }

  routes
}
