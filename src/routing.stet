// What the searches in cheapest.stet and spelling.stet have in common. Each works back from the end
// of a stretch, and keeps the best route from each place.
import ./cost { Cost }
import ./lattice { Piece }

// A way on to the end. `first` is the index of its first piece, and is none at the end itself.
pub data Route { cost: Cost, first: Size? }

// Whether this is better than the best route so far from the same place. Of two that cost the same,
// the one that starts with the longer word is better. So of divisions that tie, the one with the
// longer word where they first differ is chosen.
pub fn Route.beats(self, best: Route?, pieces: [Piece]) -> Bool {
  rival = best else return true
  if @cost != rival.cost { return @cost < rival.cost }
  @first is some(own) and rival.first is some(other) and pieces[own].end > pieces[other].end
}
