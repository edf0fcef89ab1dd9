import ./plants { Price, Stock }
import ./profile { ShelfSize }
import ./units { Inches }

pub const cart = CartTerms { height: 60, trays_per_shelf: 4, charge: 45 }

// The listing's id is the plant's name.
pub fn listing(name: Str, height: Inches, price: Price, stock: Stock = 500) -> Listed {
  plant = Plant { name, contents: "", category: :annual, color: :pink, height, price }
  Listed { id: name, plant, stock }
}

pub fn picks_of(counts: [(Text, TrayCount)]) -> Picks { Map.of(counts, count => count) }

const listings = [listing("pansy", 6, 12.5), listing("rose", 30, 40), listing("sage", 12, 18)]

test "an order has what was picked and is still listed, tallest first" {
  order = order_of(cart, listings, picks_of([("pansy", 3), ("gone", 9), ("sage", 0), ("rose", 2)]))
  expect order.lines.map(line => "{line.trays} {line.plant.name}") == ["2 rose", "3 pansy"]
  expect order.trays().map(tray => tray.line) == [0, 0, 1, 1, 1]
}

test "delivery is charged for each cart, and shared among the trays" {
  // Two shelves of roses fill a cart, so the last rose and the pansies take a second.
  bill = order_of(cart, listings, picks_of([("rose", 9), ("pansy", 5)])).bill()
  expect bill == Bill { trays: 14, carts: 2, plants: 422.5, delivery: 90 }
  expect bill.total() == 512.5 and bill.per_tray() == 36.61
  expect bill.delivery_per_tray() == 6.43 and bill.delivered_price(listings[0].plant) == 18.93
}

test "an empty order costs nothing" {
  bill = order_of(cart, listings, Map()).bill()
  expect bill.carts == 0 and bill.total() == 0 and bill.per_tray() == 0
}

test "a full cart of one plant has no room for another tray" (
  height: Inches,
  cart_height: Inches,
  trays_per_shelf: ShelfSize,
) {
  terms = CartTerms { ..cart, height: max(height, cart_height), trays_per_shelf }
  only = [listing("only", height, 7)]
  full = full_cart_bill(only[0].plant, terms)
  if full.trays >= max_trays { return }

  expect order_of(terms, only, picks_of([("only", full.trays)])).bill() == full
  expect order_of(terms, only, picks_of([("only", full.trays + 1)])).bill().carts == 2
}
