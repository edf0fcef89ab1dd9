// Shows that the stacking takes as many carts as cart_model.stet says.
part of stacking

spec fn heights_of(shelves: [Shelf]) -> [Inches] { shelves.map(shelf => shelf.height) }

// How many trays are at least this tall.
spec fn trays_down_to(trays: [Tray], height: Int) -> Int {
  trays.count(tray => tray.height >= height)
}

// This is the height of the tray that's at that place, when the tallest come first.
spec fn is_height_at(height: Int, trays: [Tray], at: Int) -> Bool {
  every least in 1..=121 { (height >= least) == (at < trays_down_to(trays, least)) }
}

// There are just enough shelves, and each is as tall as the first tray that falls to it.
spec fn are_filled_from(shelves: [Shelf], trays: [Tray], size: Int) -> Bool {
  (shelves.size - 1) * size < trays.size <= shelves.size * size
    and every i, shelf in shelves { is_height_at(shelf.height, trays, i * size) }
}

proof fn tallest_come_first(sorted: [Tray], trays: [Tray], at: Int) {
  require is_permutation(sorted, trays) and 0 <= at < sorted.size
  require every j in 0..sorted.size {
    every i in 0..j { sorted[i].height >= sorted[j].height }
  }

  claim is_height_at(sorted[at].height, trays, at)
}

// The room that the model leaves on a row of empty carts, once it has loaded these shelves.
spec fn rooms_after(shelves: [Shelf], row_size: Int, cart_height: Int) -> [Int] {
  one_by_one(alike(row_size, cart_height), heights_of(shelves))
}

// The carts are as full as the model's, on any row that's sure to be long enough.
spec fn are_loaded_from(carts: [Cart], shelves: [Shelf], cart_height: Int) -> Bool {
  (every cart in carts { cart.height() > 0 }) and every row_size: Size {
    row_size < shelves.size
      or are_rooms_on(rooms_after(shelves, row_size, cart_height), carts, cart_height)
  }
}

// These carts come first in the row, and the rest of it is empty.
spec fn are_rooms_on(rooms: [Int], carts: [Cart], cart_height: Int) -> Bool {
  carts.size <= rooms.size and every i, room in rooms {
    room == if i < carts.size { cart_height - carts[i].height() } else { cart_height }
  }
}

spec fn height_at(carts: [Cart], at: Int) -> Int { carts.get(at)?.height() else 0 }

proof fn loads_one_more(before: [Cart], after: [Cart], done: [Shelf], shelf: Shelf, top: Int) {
  spec at = before.find_where(cart => cart.height() + shelf.height <= top) else before.size

  require are_loaded_from(before, done, top) and before.size <= done.size and shelf.height <= top
  require after.size == max(before.size, at + 1)
  require every i, cart in after {
    cart.height() == height_at(before, i) + (if i == at { Int(shelf.height) } else { 0 })
  }

  claim are_loaded_from(after, done + [shelf], top)

  prove heights_of(done + [shelf])[..done.size] == heights_of(done)
  prove every row_size: Size {
    if row_size > done.size {
      are_rooms_on(rooms_after(done + [shelf], row_size, top), after, top)
    }
  } by {
    cart_model.takes_the_first_fit(rooms_after(done, row_size, top), shelf.height, at)
  }
}

proof fn counts_add_up(trays: [Tray], from: Int, top: Int) {
  require 0 <= from <= top + 1 <= 121 and every tray in trays { tray.height <= top }
  claim counts_of(trays)[from..top + 1].sum() == trays_down_to(trays, from)
  decreases top + 1 - from

  if from <= top { counts_add_up(trays, from + 1, top) }
}

proof fn follows_the_model(trays: [Tray], shelves: [Shelf], carts: [Cart], terms: CartTerms) {
  require every tray in trays { tray.height <= terms.height }
  require are_filled_from(shelves, trays, terms.trays_per_shelf)
    and shelves.size <= trays.size <= Size.largest()
  require are_loaded_from(carts, shelves, terms.height)
  claim carts.size == carts_needed(counts_of(trays), terms)

  rooms = rooms_after(shelves, trays.size, terms.height)
  prove are_rooms_on(rooms, carts, terms.height)
  prove rooms[..carts.size].count(room => room < terms.height) == carts.size
  prove rooms[carts.size..].count(room => room < terms.height) == 0
  prove rooms.count(room => room < terms.height) == carts.size

  counts = counts_of(trays)
  counts_add_up(trays, 0, 120)
  prove counts.sum() == trays.size
  prove every height in 1..=terms.height + 1 {
    cart_model.shelves_down_to(counts, terms, height)
      == trays_down_to(trays, height).ceil_div(terms.trays_per_shelf)
  } by {
    counts_add_up(trays, height, terms.height)
  }

  prove cart_model.are_shelves_for(heights_of(shelves), counts, terms)
  prove trays_down_to(trays, 1) == trays.size
  prove cart_model.shelves_down_to(counts, terms, 1) == shelves.size
  cart_model.loads_by_height(heights_of(shelves), counts, terms, 1)
}
