// Whether a grower can fill an order, and taking its trays out of stock.
import ../share/orders { Line, Order }
import ./state { Listing, State, Terms }

// The store's rules would all hold if every offer were refused, so this says just when one isn't.
pub spec fn can_be_sold(db: State, terms: Terms, now: Moment) -> Bool {
  not state.is_past(terms.deliver_on, now)
    and db.disabled.row(terms.buyer_id) is none
    and db.disabled.row(terms.grower_id) is none
    and can_fill(db, terms.grower_id, terms.order)
}

spec fn can_fill(db: State, grower_id: Str, order: Order) -> Bool {
  db.cart_of(grower_id) is some(current)
    and current.height >= order.cart.height
    and current.trays_per_shelf >= order.cart.trays_per_shelf
    and every line in order.lines {
      db.listings.row((grower_id, line.listing_id)) is some(listing)
        and listing.stock >= order.trays_of(line.listing_id)
        and listing.plant.height <= line.plant.height
        and listing.plant.name == line.plant.name
        and listing.plant.contents == line.plant.contents
        and listing.plant.category == line.plant.category
        and listing.plant.color == line.plant.color
    }
}

// Returns why an offer can't be accepted now, or none if it can.
pub fn refusal(db: State, terms: Terms, now: Moment) -> Text? {
  claim (result is none) == can_be_sold(db, terms, now)

  if state.is_past(terms.deliver_on, now) { return "Its delivery day has passed." }
  if db.disabled.has(terms.buyer_id) { return "The buyer's account has been disabled." }
  if db.disabled.has(terms.grower_id) { return "The grower's account has been disabled." }
  obstacle(db, terms.grower_id, terms.order)
}

// Returns why the grower can't deliver the order as it was stacked, or none if they can. A new
// price is no obstacle, and nor is a shorter plant or a larger cart.
fn obstacle(db: State, grower_id: Str, order: Order) -> Text? {
  claim (result is none) == can_fill(db, grower_id, order)

  cart = db.cart_of(grower_id) else return "The grower has no cart."
  if cart.height < order.cart.height or cart.trays_per_shelf < order.cart.trays_per_shelf {
    return "The cart is smaller than when these trays were stacked."
  }

  for line in order.lines {
    if line_obstacle(db, grower_id, order, line) is some(reason) { return reason }
  }

  none
}

fn line_obstacle(db: State, grower_id: Str, order: Order, line: Line) -> Text? {
  listing = db.listings.get((grower_id, line.listing_id))
    else return "{line.plant.name} is no longer on the board."
  if not listing.plant.is_same_as(line.plant) {
    return "The listing for {line.plant.name} has changed since the offer was made."
  }

  if listing.stock < order.trays_of(line.listing_id) { return listing.describe_stock() }
  if listing.plant.height > line.plant.height {
    return "{line.plant.name} has grown to {listing.plant.height} inches since these trays were stacked."
  }

  none
}

pub fn has_stock_for_both(db: State, grower_id: Str, first: Order, second: Order) -> Bool {
  first.lines.all(line => {
    db.listings.get((grower_id, line.listing_id)) is some(listing)
      and line.trays + second.trays_of(line.listing_id) <= listing.stock
  })
}

// The caller has made sure that there's no obstacle.
pub fn take_stock(edit db: State, grower_id: Str, order: Order) {
  claim every id: Text {
    if (old db).listings.row((grower_id, id)) is some(had) {
      db.listings.row((grower_id, id)) is some(left)
        and left.plant == had.plant
        and left.stock == had.stock - order.trays_of(id)
    }
  }

  // No other row changes, and no plant does.
  claim every key: (Text, Text) {
    db.listings.row(key)?.plant == (old db).listings.row(key)?.plant
  }

  claim every key: (Text, Text) {
    (key.0 == grower_id and order.lines.any(line => line.listing_id == key.1))
      or db.listings.row(key) == (old db).listings.row(key)
  }

  for done, line in order.lines {
    invariant every id: Text {
      if (old db).listings.row((grower_id, id)) is some(had) {
        db.listings.row((grower_id, id)) is some(left)
          and left.plant == had.plant
          and left.stock == had.stock - orders.trays_in(order.lines[..done], id)
      }
    }

    listing = db.listings.get((grower_id, line.listing_id)) else panic("it has just been seen")
    db.listings.put((grower_id, line.listing_id), Listing {
      ..listing,
      stock: listing.stock - line.trays,
    })
  }
}
