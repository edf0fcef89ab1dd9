// What `State.rules` asks of each offer. These are written apart from the mutations' own checks, so
// that one slip can't change both.
import ./state { State, Terms }

// The offer is on the grower's cart, for plants just as they're listed, and its bill is right.
pub fn is_as_listed(db: State, terms: Terms) -> Bool {
  db.cart_of(terms.grower_id) == terms.order.cart
    and terms.bill == terms.order.bill()
    and terms.order.lines.all(
      line => db.listings.get((terms.grower_id, line.listing_id))?.plant == line.plant
    )
}
