// Relatives for a test to generate.
import ./descent { Pair }
import ./kinship
import ./model
import ./village { Depth, Seat, Village }

// Any two generations, and someone in the later one with any of their ancestors in the earlier.
pub data Kin { seed: Int, depths: (Depth, Depth), descendant: Seat, place: u16 }

pub fn Kin.pair(self, history: Village) -> Pair {
  top = max(max(@depths.0, @depths.1), 1)
  bottom = min(min(@depths.0, @depths.1), top - 1)
  tree = model.tree_row(history, bottom, @descendant, top)
  Pair { top, ancestor: tree[Int(@place) % tree.size], bottom, descendant: @descendant }
}

// Two villagers, and any of the stretches that they share.
pub data Comparison { seed: Int, own: Seat, apart: Seat, stretch: u8 }

pub fn Comparison.other(self) -> Seat { (@own + max(@apart, 1)) % 36 }

// The first of them and the ancestor in whom that stretch meets, or none if they share nothing.
pub fn Comparison.pair(self, history: Village) -> Pair? {
  stretches = kinship.shared_stretches(history, @own, @other())
  if stretches.is_empty() { return none }
  place = stretches[Int(@stretch) % stretches.size].meeting
  Pair { top: place.depth, ancestor: place.strand.seat, bottom: 0, descendant: @own }
}
