// Finds the listings that would ride in an order's empty spaces at no extra charge.
import ./cart_count { Tally }
import ./cart_model { carts_needed }
import ./orders { Bill, Line, Order, Picks, has_heights_of, max_trays, order_of, picked_of_height }
import ./plants { Listed, are_distinct }
import ./profile { CartTerms }
import ./units { Inches }

part proofs/free_rides

// Up to this many more trays of a listing fit on the carts that the order already takes.
pub data FreeRide { listed: Listed, trays: Int }

// The bill once the whole ride is added. That can have fewer carts, since a tray that's added can
// make the shelves pack better.
pub fn FreeRide.bill_with(self, order: Order) -> Bill {
  added = Line { listing_id: @listed.id, plant: @listed.plant, trays: @trays }
  Order { ..order, lines: order.lines + [added] }.bill()
}

// Each ride assumes that no other is taken. Those that add the most trays come first.
pub fn find(order: Order, listings: [Listed]) -> List<FreeRide> {
  claim every ride in result {
    listings.has(ride.listed)
      and ride.trays > 0
      and is_all_that_rides(order, ride.listed, ride.trays)
  }

  // No listing is left out if even one tray of it would ride.
  claim every listed in listings {
    result.any(ride => ride.listed == listed) or is_all_that_rides(order, listed, 0)
  }

  loaded = tally_of(order)
  most = max_trays - order.tray_count()
  var rides = List<FreeRide>(), room_by_height = Map<Int, Int>()
  for done, listed in listings {
    invariant every height, room in room_by_height {
      1 <= height <= 120 and is_room_for(order.counts(), height, order.cart, most, room)
    }

    invariant every earlier in listings[..done] {
      rides.any(ride => ride.listed == earlier) or is_all_that_rides(order, earlier, 0)
    }

    height = listed.plant.height
    if height > order.cart.height { continue }
    if not room_by_height.has(height) {
      room_by_height[height] = room_for(loaded, height, order.cart, most)
    }

    unpicked = listed.stock - order.trays_of(listed.id)
    trays = min(unpicked, room_by_height.get(height) else panic("it was just added"))
    if trays > 0 { rides.push(FreeRide { listed, trays }) }
  }

  rides.sort_by(ride => (-ride.trays, -ride.listed.plant.height))
  rides
}

fn tally_of(order: Order) -> Tally {
  claim result.counts == order.counts()

  var loaded = Tally()
  for line in order.lines { loaded.add(line.plant.height, line.trays) }

  loaded
}

// How many more trays of one height the carts can take, up to `most`. A gap in the drawing doesn't
// tell us, since a new tray pushes each shorter one along, which can make other shelves taller. So
// this counts the carts again for each tray, and stops at the first that takes another.
fn room_for(loaded: Tally, height: Inches, cart: CartTerms, most: Int) -> Int {
  claim is_room_for(loaded.counts, height, cart, most, result)

  paid_for = loaded.carts(cart)
  var room = 0
  while room < most and carts_with(loaded, height, room + 1, cart) <= paid_for { room += 1 }

  room
}

fn carts_with(loaded: Tally, height: Inches, extra: Int, cart: CartTerms) -> Int {
  claim result == carts_needed(with_trays(loaded.counts, height, extra), cart)

  var fuller = loaded
  fuller.add(height, extra)
  fuller.carts(cart)
}

// ## What's proved of a ride

// A buyer who adds some or all of a ride to their picks is billed no more for delivery. This does
// what the page would, and is only here to be proved.
pub fn costs_no_more(
  cart: CartTerms,
  listings: [Listed],
  picks: Picks,
  ride: FreeRide,
  extra: Int,
) -> Bool {
  claim if are_distinct(listings) { result }

  order = order_of(cart, listings, picks)
  if not (find(order, listings).has(ride) and 1 <= extra <= ride.trays) { return true }

  var more = copy picks
  more[ride.listed.id] = order.trays_of(ride.listed.id) + extra
  fuller = order_of(cart, listings, more)
  proof if are_distinct(listings) {
    adds_to_one_count(listings, picks, more, order, fuller, ride.listed, extra)
  }

  fuller.bill().delivery <= order.bill().delivery
}

// That many trays fit on the cart, are in stock, and keep the order within its limit. No part of
// them takes another cart, and one more would.
spec fn is_all_that_rides(order: Order, listed: Listed, trays: Int) -> Bool {
  if listed.plant.height > order.cart.height { return trays == 0 }
  unpicked = listed.stock - order.trays_of(listed.id)
  most = min(unpicked, max_trays - order.lines.sum(line => Int(line.trays)))
  is_room_for(order.counts(), listed.plant.height, order.cart, most, trays)
}

spec fn is_room_for(counts: [Int], height: Int, cart: CartTerms, most: Int, room: Int) -> Bool {
  counts.size == 121
    and 0 <= height < 121
    and 0 <= room <= max(most, 0)
    and (every extra in 1..=room { not takes_another_cart(counts, height, extra, cart) })
    and (room >= most or takes_another_cart(counts, height, room + 1, cart))
}

spec fn takes_another_cart(counts: [Int], height: Int, extra: Int, cart: CartTerms) -> Bool {
  require counts.size == 121 and 0 <= height < 121

  carts_needed(with_trays(counts, height, extra), cart) > carts_needed(counts, cart)
}

spec fn with_trays(counts: [Int], height: Int, extra: Int) -> [Int] {
  require 0 <= height < counts.size

  counts.with_item_at(height, counts[height] + extra)
}
