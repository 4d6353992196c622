// Chooses what to drop when the server is keeping too much. Whoever made the most loses one, so
// that a flood pushes out only the flooder's.
import ./room { Address }

// Each item has the address that made it, and a stamp that's lower for an older one. Returns the
// index of the oldest item among those whose address made the most.
pub fn first_to_go<Stamp: Ordered + Plain>(items: [(Address, Stamp)]) -> Size? {
  var made = Map<Address, Int>()
  for (maker, _) in items { made.increment(maker) }
  items.find_min_by(
    ((maker, stamp)) => (-(made.get(maker) else panic("each maker was counted")), stamp)
  )
}
