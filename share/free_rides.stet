// Finds the listings that would ride in an order's empty spaces at no extra charge.
import ./orders { Order, max_trays }
import ./plants { Listed }
import ./profile { CartTerms }
import ./stacking { Tray }
import ./units { Inches }

// Up to this many more trays of a listing fit on the carts that the order already takes.
pub data FreeRide { listed: Listed, trays: Int }

// Each ride assumes that no other is taken. Those that add the most trays come first.
pub fn find(order: Order, listings: [Listed]) -> List<FreeRide> {
  loaded = order.trays()
  var rides = List<FreeRide>(), room_by_height = Map<Int, Int>()
  for listed in listings {
    height = listed.plant.height
    if not room_by_height.has(height) {
      room_by_height[height] = room_for(loaded, height, order.cart)
    }

    unpicked = listed.stock - order.trays_of(listed.id)
    trays = min(unpicked, room_by_height.get(height) else panic("it was just added"))
    if trays > 0 { rides.push(FreeRide { listed, trays }) }
  }

  rides.sort_by(ride => (-ride.trays, -ride.listed.plant.height))
  rides
}

// How many more trays of one height the carts can take. A gap in the drawing doesn't tell us, since
// a new tray pushes each shorter one along, which can make other shelves taller. So this stacks
// everything again for each count, and stops at the first that takes another cart.
fn room_for(loaded: [Tray], height: Inches, cart: CartTerms) -> Int {
  claim every extra in 1..=result {
    carts_with(loaded, height, extra, cart) <= carts_with(loaded, height, 0, cart)
  }

  claim loaded.size + result >= max_trays
    or carts_with(loaded, height, result + 1, cart) > carts_with(loaded, height, 0, cart)

  paid_for = carts_with(loaded, height, 0, cart)
  var room = 0
  while loaded.size + room < max_trays and carts_with(loaded, height, room + 1, cart) <= paid_for {
    room += 1
  }

  room
}

fn carts_with(loaded: [Tray], height: Inches, extra: Size, cart: CartTerms) -> Int {
  var trays: List<Tray> = copy loaded
  trays.grow_by(extra, Tray { line: -1, height })
  stacking.stack(trays, cart).size
}
