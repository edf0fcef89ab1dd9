// What `State.rules` asks of a change to the offers. These are written apart from the mutations'
// own checks, so that one slip can't change both. They look inside private rows, so the claim in
// main.stet lets nothing else call them.
import server/private_rows { Private }
import ../share/plants { Plant }
import ./access
import ./state { Offer, State, Terms }

// A buyer's offer is on the grower's cart, for plants just as they're listed, and its bill is
// right.
pub fn are_made_as_listed(before: State, after: State, user_id: Str) -> Bool {
  all_new_from_buyers(before, after, terms => {
    terms.buyer_id == user_id
      and before.is_buyer(user_id)
      and before.cart_of(terms.grower_id) == terms.order.cart
      and terms.bill == terms.order.bill()
      and terms.order.lines.all(line => {
        before.listings.get((terms.grower_id, line.listing_id))?.plant == line.plant
      })
  })
}

// A new offer has from 1 to 1,000 trays, and no listing is in it twice.
pub fn are_well_formed(before: State, after: State) -> Bool {
  all_new_offers(before, after, terms => {
    order = terms.order
    not order.lines.is_empty()
      and order.lines.sum(line => Int(line.trays)) <= 1_000
      and order.lines.all(line => order.trays_of(line.listing_id) == line.trays)
  })
}

// Of each plant that the grower lists, a buyer's offer has just as many trays as they had picked.
pub fn are_made_as_picked(before: State, after: State) -> Bool {
  all_new_from_buyers(before, after, terms => is_as_picked(before, terms))
}

fn is_as_picked(db: State, terms: Terms) -> Bool {
  spec counts_agree = every id: Text {
    terms.order.trays_of(id) == access.picked(db, terms.buyer_id, terms.grower_id, id)
  }

  claim if counts_agree { result }

  stored = db.picks.get((terms.buyer_id, terms.grower_id))
  picks = stored?.read(private_rows.read_as(terms.buyer_id))
  db.listings.all()
    .under(terms.grower_id)
    .keys()
    .all(key => { terms.order.trays_of(key.1) == (picks?.get(key.1) else 0) })
}

pub fn have_the_buyers_address(before: State, after: State) -> Bool {
  all_new_from_buyers(before, after, terms => {
    before.businesses.get(terms.buyer_id) is some(buyer) and terms.deliver_to == buyer.profile.place
  })
}

// Removing an offer counts as changing its terms.
pub fn keep_their_terms(before: State, after: State) -> Bool {
  after.offers.all_changes(before.offers, (_, was, now) => {
    was is none or offer_in(was)?.terms == offer_in(now)?.terms
  })
}

// Its sender withdraws it, and the other side does anything else. Only a grower counters.
pub fn are_closed_once(before: State, after: State, user_id: Str) -> Bool {
  after.offers.all_changes(before.offers, (_, was, now) => {
    outcome = offer_in(now)?.outcome
    if outcome == offer_in(was)?.outcome { return true }
    Offer { terms, outcome: none } = offer_in(was) else return false
    is_withdrawn = outcome?.verdict == :withdrawn
    if terms.counter_to is none {
      user_id == if is_withdrawn { terms.buyer_id } else { terms.grower_id }
    } else {
      outcome?.verdict != :countered
        and user_id == if is_withdrawn { terms.grower_id } else { terms.buyer_id }
    }
  })
}

// Each listing's stock falls by just the trays that were sold.
pub fn take_every_tray(before: State, after: State) -> Bool {
  all_sales(before, after, (_, sale) => sale.order.lines.all(line => {
    key = (sale.grower_id, line.listing_id)
    before.listings.get(key) is some(had)
      and after.listings.get(key) is some(left)
      and had.stock - left.stock == sale.order.trays_of(line.listing_id)
  }))
}

// A sale changes no listing that isn't in it, and only the stock of those that are.
pub fn take_nothing_else(before: State, after: State) -> Bool {
  all_sales(before, after, (_, sale) => {
    after.listings.all_changes(before.listings, (key, had, left) => {
      is_sold = key.0 == sale.grower_id and sale.order.lines.any(line => line.listing_id == key.1)
      if is_sold { had?.plant == left?.plant } else { had == left }
    })
  })
}

// Making, declining, withdrawing or countering an offer leaves every listing as it was.
pub fn take_nothing_unless_accepted(before: State, after: State) -> Bool {
  after.offers.all_changes(before.offers, (_, was, now) => {
    is_new_sale(was, now) or after.listings.all_changes(before.listings, (_, _, _) => false)
  })
}

// Stock can't go below zero. So with the rules above, the only way left to sell a tray twice would
// be for two offers to be accepted together, and count the same fall in stock.
pub fn are_sold_singly(before: State, after: State) -> Bool {
  all_sales(before, after, (id, _) => all_sales(before, after, (other_id, _) => other_id == id))
}

// The day hasn't passed, the cart is no smaller than in the offer, and no plant is taller.
pub fn are_deliverable(before: State, after: State, now: Moment) -> Bool {
  all_sales(before, after, (_, sale) => {
    cart = before.cart_of(sale.grower_id) else return false
    not state.is_past(sale.deliver_on, now)
      and cart.height >= sale.order.cart.height
      and cart.trays_per_shelf >= sale.order.cart.trays_per_shelf
      and sale.order.lines.all(line => {
        before.listings.get((sale.grower_id, line.listing_id)) is some(listing)
          and listing.plant.height <= line.plant.height
      })
  })
}

// Each listing in a sale is still the plant that was offered for, in all but its height and price.
pub fn sell_what_was_offered_for(before: State, after: State) -> Bool {
  all_sales(before, after, (_, sale) => sale.order.lines.all(line => {
    before.listings.get((sale.grower_id, line.listing_id)) is some(listing)
      and Plant { ..listing.plant, height: line.plant.height, price: line.plant.price }
        == line.plant
  }))
}

// No offer is made or accepted while either side is disabled. It can still be declined or
// withdrawn.
pub fn leave_out_the_disabled(before: State, after: State) -> Bool {
  after.offers.all_changes(before.offers, (_, was, now) => {
    terms = offer_in(now)?.terms else return true
    is_a_deal = was is none or is_new_sale(was, now)
    not (is_a_deal
      and (before.disabled.has(terms.buyer_id) or before.disabled.has(terms.grower_id)))
  })
}

// Tests the terms of each offer that this change makes.
pub fn all_new_offers(before: State, after: State, rule: fn(Terms) -> Bool) -> Bool {
  after.offers.all_changes(before.offers, (_, was, now) => {
    offer = offer_in(now) else return true
    was is not none or rule(offer.terms)
  })
}

// The same, leaving out counter-offers, which counter_rules.stet tests.
fn all_new_from_buyers(before: State, after: State, rule: fn(Terms) -> Bool) -> Bool {
  all_new_offers(before, after, terms => terms.counter_to is not none or rule(terms))
}

// Tests the id and the terms of each offer that this change accepts.
fn all_sales(before: State, after: State, rule: fn(Text, Terms) -> Bool) -> Bool {
  after.offers.all_changes(before.offers, (id, was, now) => {
    offer = offer_in(now) else return true
    not is_new_sale(was, now) or rule(id, offer.terms)
  })
}

pub fn is_new_sale(was: Private<Offer>?, now: Private<Offer>?) -> Bool {
  offer_in(now)?.outcome?.verdict == :accepted and offer_in(was)?.outcome?.verdict != :accepted
}

// Looks inside a saved offer, whoever's it is.
pub fn offer_in(row: Private<Offer>?) -> Offer? {
  stored = try row
  try stored.read(private_rows.read_as(stored.owner))
}
