// Whether a grower can fill an order.
import ../share/orders { Line, Order }
import ./state { State }

// Returns why the grower can't deliver the order as it was stacked, or none if they can. A new
// price is no obstacle, and nor is a shorter plant or a larger cart.
pub fn obstacle(db: State, grower_id: Str, order: Order) -> Text? {
  cart = db.cart_of(grower_id) else return "The grower has no cart."
  if cart.height < order.cart.height or cart.trays_per_shelf < order.cart.trays_per_shelf {
    return "The cart is smaller than when these trays were stacked."
  }

  for line in order.lines {
    if line_obstacle(db, grower_id, order, line) is some(reason) { return reason }
  }

  none
}

fn line_obstacle(db: State, grower_id: Str, order: Order, line: Line) -> Text? {
  listing = db.listings.get((grower_id, line.listing_id))
    else return "{line.plant.name} is no longer on the board."
  if listing.stock < order.trays_of(line.listing_id) { return listing.describe_stock() }
  if listing.plant.height > line.plant.height {
    return "{line.plant.name} has grown to {listing.plant.height} inches since these trays were stacked."
  }

  none
}
