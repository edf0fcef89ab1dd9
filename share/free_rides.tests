import ./orders { Picks, cart, listing, order_of, picks_of }

fn rides(listings: [Listed], picks: Picks) -> List<Text> {
  find(order_of(cart, listings, picks), listings).map(ride => "{ride.trays} {ride.listed.id}")
}

const nursery = [
  listing("maple", 55, 90),
  listing("rose", 25, 40),
  listing("sage", 12, 18),
  listing("pansy", 5, 12),
]

expect rides(nursery, Map()).is_empty()

test "trays ride in the gaps on a shelf, and on new shelves under the cart's top" {
  // Two shelves of roses leave 10 inches, and two places beside the roses.
  expect rides(nursery, picks_of([("rose", 6)])) == ["10 pansy", "2 rose", "2 sage"]
}

test "a tray taller than any that's picked can ride, if its shelf has room to grow" {
  expect rides(nursery, picks_of([("pansy", 5)])) == ["43 pansy", "16 sage", "8 rose", "3 maple"]
}

test "nothing rides on a full cart" {
  expect rides(nursery, picks_of([("maple", 4), ("pansy", 4)])).is_empty()
}

test "no more ride than are in stock and not yet picked" {
  scarce = [listing("rose", 25, 40, stock: 6), listing("pansy", 5, 12, stock: 3)]
  expect rides(scarce, picks_of([("rose", 6), ("pansy", 1)])) == ["2 pansy"]
}

test "no more ride than an order can have" {
  expect rides([listing("pansy", 5, 12, stock: 2_000)], picks_of([("pansy", 998)])) == ["2 pansy"]
}

data Sample { height: Int, picked: Int, spare: Int }
  where 4 <= height <= 60 and 0 <= picked <= 9 and 0 <= spare <= 30

test "taking any part of a ride costs no more delivery, and one more tray would" (
  samples: [Sample; 5],
) {
  board = List.filled_by(5, i => {
    listing("{i}", samples[i].height, 10, stock: samples[i].picked + samples[i].spare)
  })

  picks = picks_of(List.filled_by(5, i => (board[i].id, samples[i].picked)))
  order = order_of(cart, board, picks)
  found = find(order, board)

  for i, listed in board {
    free = found.first_where(ride => ride.listed == listed)?.trays else 0
    expect free <= samples[i].spare
    for extra in 1..=min(free + 1, samples[i].spare) {
      var more = copy picks
      more[listed.id] = samples[i].picked + extra
      is_free = order_of(cart, board, more).bill().delivery <= order.bill().delivery
      expect is_free == (extra <= free)
    }
  }
}

// Five of these can come to the 1,000 trays that an order may have.
data Lot { height: Inches, picked: Int, spare: Int }
  where 0 <= picked <= 200 and 0 <= spare <= 2_500

test "on any cart, and in an order of any size, a ride is free and is as large as it can be" (
  lots: [Lot; 5],
  terms: CartTerms,
) {
  board = List.filled_by(5, i => {
    // Every height is folded into the cart, so that none is wasted as too tall.
    listing("{i}", 1 + lots[i].height % terms.height, 10, stock: lots[i].picked + lots[i].spare)
  })

  picks = picks_of(List.filled_by(5, i => (board[i].id, lots[i].picked)))
  order = order_of(terms, board, picks)
  (found, bill) = (find(order, board), order.bill())

  for i, listed in board {
    free = found.first_where(ride => ride.listed == listed)?.trays else 0
    most = min(lots[i].spare, 1_000 - bill.trays)
    expect free <= most
    for extra in [free / 2, free, free + 1] {
      if extra > most { continue }
      var more = copy picks
      more[listed.id] = lots[i].picked + extra
      expect (order_of(terms, board, more).carts().size <= bill.carts) == (extra <= free)
    }
  }
}

test "a plant that's taller than the cart never rides" {
  expect rides([listing("oak", 61, 90), listing("rose", 60, 40)], picks_of([("rose", 3)]))
    == ["1 rose"]
}

test "hundreds of half-empty carts, with every height on offer, are still quick to fill" {
  board = List.filled_by(120, i => listing("{i + 1}", i + 1, 10, stock: 1_000))
  trees = picks_of(List.filled_by(60, i => ("{i + 61}", 7)))
  order = order_of(CartTerms { height: 120, trays_per_shelf: 1, charge: 45 }, board, trees)
  found = find(order, board)
  expect found.size == 59 and found[0].trays == 580
  expect found[58].listed.id == "59" and found[58].trays == 7
}
