part of cart_model

pub proof fn alike_joins(first: Int, second: Int, room: Int) {
  require first >= 0 and second >= 0
  claim alike(first + second, room) == alike(first, room) + alike(second, room)
}

// If there are enough shelves, each of a run of carts takes all that it can.
pub proof fn run_fills(carts: Int, room: Int, rest: [Int], height: Int, shelves: Int) {
  require carts >= 0 and room >= 0 and height >= 1 and shelves >= carts * (room / height)
  claim with_shelves(alike(carts, room) + rest, height, shelves)
    == alike(carts, room % height) + with_shelves(rest, height, shelves - carts * (room / height))
  decreases carts

  if carts > 0 {
    run_fills(carts - 1, room, rest, height, shelves - room / height)
  }
}

// The last few shelves all go on the next cart.
pub proof fn run_takes_the_last(carts: Int, room: Int, rest: [Int], height: Int, shelves: Int) {
  require carts >= 1 and room >= 0 and height >= 1 and 0 <= shelves <= room / height
  claim with_shelves(alike(carts, room) + rest, height, shelves)
    == alike(1, room - shelves * height) + alike(carts - 1, room) + rest
}

// One shelf goes on the first cart that has room for it.
pub proof fn takes_the_first_fit(rooms: [Int], height: Int, at: Int) {
  require height >= 1 and 0 <= at < rooms.size and rooms[at] >= height
  require every i in 0..at { rooms[i] < height }
  claim with_shelves(rooms, height, 1) == rooms.with_item_at(at, rooms[at] - height)
  decreases at

  if at > 0 { takes_the_first_fit(rooms[1..], height, at - 1) }
}

proof fn one_more_shelf(rooms: [Int], height: Int, shelves: Int) {
  require height >= 1 and shelves >= 0
  claim with_shelves(with_shelves(rooms, height, shelves), height, 1)
    == with_shelves(rooms, height, shelves + 1)
  decreases rooms.size

  if rooms.first() is some(room) {
    taken = min(shelves, max(room, 0) / height)
    one_more_shelf(rooms[1..], height, shelves - taken)
  }
}

// Shelves of one height end up in the same places, whether they're loaded together or in turn.
proof fn loads_together(rooms: [Int], heights: [Inches], from: Int, to: Int, height: Int) {
  require height >= 1 and 0 <= from <= to <= heights.size
  require every i in from..to { heights[i] == height }
  claim one_by_one(rooms, heights[..to])
    == with_shelves(one_by_one(rooms, heights[..from]), height, to - from)
  decreases to

  if to > from {
    loads_together(rooms, heights, from, to - 1, height)
    one_more_shelf(one_by_one(rooms, heights[..from]), height, to - 1 - from)
  }
}

// These are the heights of the shelves that the trays fill, tallest first.
pub spec fn are_shelves_for(heights: [Inches], counts: [Int], terms: CartTerms) -> Bool {
  counts.size == 121 and every height in 1..=terms.height + 1 {
    0 <= shelves_down_to(counts, terms, height) <= heights.size and every i in 0..heights.size {
      (heights[i] >= height) == (i < shelves_down_to(counts, terms, height))
    }
  }
}

pub proof fn loads_by_height(heights: [Inches], counts: [Int], terms: CartTerms, height: Int) {
  require are_shelves_for(heights, counts, terms) and 1 <= height <= terms.height + 1
  claim rooms_down_to(counts, terms, height) == one_by_one(
    alike(counts.sum(), terms.height),
    heights[..shelves_down_to(counts, terms, height)],
  )
  decreases terms.height + 1 - height

  if height <= terms.height {
    loads_by_height(heights, counts, terms, height + 1)
    from = shelves_down_to(counts, terms, height + 1)
    to = shelves_down_to(counts, terms, height)
    loads_together(alike(counts.sum(), terms.height), heights, from, to, height)
  }
}
