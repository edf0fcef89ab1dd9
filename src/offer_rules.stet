// What `State.rules` asks of each offer. These are written apart from the mutations' own checks, so
// that one slip can't change both.
import ./state { Offer, State, Terms }

// The offer is on the grower's cart, for plants just as they're listed, and its bill is right.
pub fn is_as_listed(db: State, terms: Terms) -> Bool {
  db.cart_of(terms.grower_id) == terms.order.cart
    and terms.bill == terms.order.bill()
    and terms.order.lines.all(
      line => db.listings.get((terms.grower_id, line.listing_id))?.plant == line.plant
    )
}

// `was` is none for a new offer.
pub fn may_change_outcome(user_id: Str, was: Offer?, now: Offer?) -> Bool {
  if was?.outcome == now?.outcome { return true }
  waiting = was else return false
  waiting.outcome is none and match now?.outcome?.verdict {
    some(:withdrawn) => user_id == waiting.terms.buyer_id
    else => user_id == waiting.terms.grower_id
  }
}

pub fn count_sale(offer: Offer?) -> Int {
  if offer?.outcome?.verdict == :accepted { 1 } else { 0 }
}

// The terms of an offer that this change accepts.
pub fn new_sale(was: Offer?, now: Offer?) -> Terms? {
  if count_sale(now) > count_sale(was) { now?.terms } else { none }
}

pub fn takes_every_tray(before: State, after: State, sale: Terms) -> Bool {
  sale.order.lines.all(line => {
    key = (sale.grower_id, line.listing_id)
    before.listings.get(key) is some(had)
      and after.listings.get(key) is some(left)
      and had.stock - left.stock == sale.order.trays_of(line.listing_id)
  })
}

// The cart is no smaller than when the offer was made, and no plant is taller.
pub fn still_fits(db: State, sale: Terms) -> Bool {
  db.cart_of(sale.grower_id) is some(cart)
    and cart.height >= sale.order.cart.height
    and cart.trays_per_shelf >= sale.order.cart.trays_per_shelf
    and sale.order.lines.all(line => {
      db.listings.get((sale.grower_id, line.listing_id)) is some(listing)
        and listing.plant.height <= line.plant.height
    })
}
