// How many carts some trays take, in a form for proofs. None of this is built. The stacking and the
// quick count are each proved to give this number, and so they agree with each other.
//
// `counts` has the number of trays of each height, by that height. `rooms` has the inches that are
// left on each of a row of carts.
import ./profile { CartTerms }
import ./units { Inches }

part proofs/cart_model

pub spec fn carts_needed(counts: [Int], terms: CartTerms) -> Int {
  require counts.size == 121

  rooms_down_to(counts, terms, 1).count(room => room < terms.height)
}

// What's left once the shelves that are at least this tall are loaded. It starts with an empty cart
// for every tray, which is always enough.
pub spec fn rooms_down_to(counts: [Int], terms: CartTerms, height: Int) -> [Int] {
  require counts.size == 121 and height >= 1
  decreases terms.height + 1 - height

  if height > terms.height { return alike(counts.sum(), terms.height) }
  shelves = shelves_down_to(counts, terms, height) - shelves_down_to(counts, terms, height + 1)
  with_shelves(rooms_down_to(counts, terms, height + 1), height, shelves)
}

// How many shelves are at least this tall.
pub spec fn shelves_down_to(counts: [Int], terms: CartTerms, height: Int) -> Int {
  require counts.size == 121 and 1 <= height <= terms.height + 1

  counts[height..terms.height + 1].sum().ceil_div(terms.trays_per_shelf)
}

// Loads some shelves of one height. Each cart in turn takes as many as it has room for.
pub spec fn with_shelves(rooms: [Int], height: Int, shelves: Int) -> [Int] {
  require height >= 1
  claim result.size == rooms.size
  claim if shelves == 0 { result == rooms }

  room = rooms.first() else return []
  taken = min(shelves, max(room, 0) / height)
  [room - taken * height] + with_shelves(rooms[1..], height, shelves - taken)
}

// A row of carts that all have the same room.
pub spec fn alike(carts: Int, room: Int) -> [Int] {
  claim result.size == max(carts, 0)
  claim every each_room in result { each_room == room }

  range_list(0, carts).map(_ => room)
}

// Loads shelves of these heights in turn, each on the first cart that has room for it.
pub spec fn one_by_one(rooms: [Int], heights: [Inches]) -> [Int] {
  claim result.size == rooms.size

  last = heights.last() else return rooms
  with_shelves(one_by_one(rooms, heights[..heights.size - 1]), last, 1)
}
