// Finds the listings that would ride in an order's empty spaces at no extra charge.
import ./cart_count { Tally }
import ./orders { Order, max_trays }
import ./plants { Listed }
import ./profile { CartTerms }
import ./units { Inches }

// Up to this many more trays of a listing fit on the carts that the order already takes.
pub data FreeRide { listed: Listed, trays: Int }

// Each ride assumes that no other is taken. Those that add the most trays come first.
pub fn find(order: Order, listings: [Listed]) -> List<FreeRide> {
  var loaded = Tally()
  for line in order.lines { loaded.add(line.plant.height, line.trays) }

  most = max_trays - order.lines.sum(line => Int(line.trays))
  var rides = List<FreeRide>(), room_by_height = Map<Int, Int>()
  for listed in listings {
    height = listed.plant.height
    if not room_by_height.has(height) {
      room_by_height[height] = room_for(loaded, height, order.cart, most)
    }

    unpicked = listed.stock - order.trays_of(listed.id)
    trays = min(unpicked, room_by_height.get(height) else panic("it was just added"))
    if trays > 0 { rides.push(FreeRide { listed, trays }) }
  }

  rides.sort_by(ride => (-ride.trays, -ride.listed.plant.height))
  rides
}

// How many more trays of one height the carts can take, up to `most`. A gap in the drawing doesn't
// tell us, since a new tray pushes each shorter one along, which can make other shelves taller. So
// this counts the carts again for each tray, and stops at the first that takes another.
fn room_for(loaded: Tally, height: Inches, cart: CartTerms, most: Int) -> Int {
  claim every extra in 1..=result {
    carts_with(loaded, height, extra, cart) <= loaded.carts(cart)
  }

  claim result >= most or carts_with(loaded, height, result + 1, cart) > loaded.carts(cart)

  paid_for = loaded.carts(cart)
  var room = 0
  while room < most and carts_with(loaded, height, room + 1, cart) <= paid_for { room += 1 }

  room
}

fn carts_with(loaded: Tally, height: Inches, extra: Int, cart: CartTerms) -> Int {
  var fuller = loaded
  fuller.add(height, extra)
  fuller.carts(cart)
}
