part of cart_model

pub proof fn alike_joins(first: Int, second: Int, room: Int) {
  require first >= 0 and second >= 0
  claim alike(first + second, room) == alike(first, room) + alike(second, room)
}

// If there are enough shelves, each of a run of carts takes all that it can.
pub proof fn run_fills(carts: Int, room: Int, rest: [Int], height: Int, shelves: Int) {
  require carts >= 0 and room >= 0 and height >= 1 and shelves >= carts * (room / height)
  claim with_shelves(alike(carts, room) + rest, height, shelves)
    == alike(carts, room % height) + with_shelves(rest, height, shelves - carts * (room / height))
  decreases carts

  if carts > 0 {
    prove (alike(carts, room) + rest)[1..] == alike(carts - 1, room) + rest
    prove shelves >= room / height
    run_fills(carts - 1, room, rest, height, shelves - room / height)
    alike_joins(1, carts - 1, room % height)
  }
}

// The last few shelves all go on the next cart.
pub proof fn run_takes_the_last(carts: Int, room: Int, rest: [Int], height: Int, shelves: Int) {
  require carts >= 1 and room >= 0 and height >= 1 and 0 <= shelves <= room / height
  claim with_shelves(alike(carts, room) + rest, height, shelves)
    == alike(1, room - shelves * height) + alike(carts - 1, room) + rest

  prove (alike(carts, room) + rest)[1..] == alike(carts - 1, room) + rest
}
