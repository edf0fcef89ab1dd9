// What `State.rules` asks of counter-offers, besides all that offer_rules.stet asks of any offer.
// Like those, these are written apart from the mutations' checks and prices.
import time
import ../share/orders { Line }
import ../share/plants { Plant }
import ../share/profile { CartTerms }
import ./access
import ./offer_rules { offer_in }
import ./state { Offer, State, Terms }

// It's from the grower of a buyer's offer that was still open, and is to that buyer.
pub fn answer_an_open_offer(before: State, after: State, user_id: Str, now: Moment) -> Bool {
  all_new_counters(before, after, (first, counter) => {
    first.outcome is none
      and first.terms.counter_to is none
      and not state.is_past(first.terms.deliver_on, now)
      and first.terms.grower_id == user_id
      and counter.grower_id == user_id
      and counter.buyer_id == first.terms.buyer_id
  })
}

// Making a counter-offer closes the buyer's offer as countered, nothing else does, and each then
// names the other. An offer is closed only once, so the two can't both be sold.
pub fn replace_their_offer(before: State, after: State) -> Bool {
  after.offers.all_changes(before.offers, (id, was, now) => {
    offer = offer_in(now) else return true
    if was is none {
      first_id = offer.terms.counter_to else return true
      outcome = offer_in(after.offers.get(first_id))?.outcome else return false
      return outcome.verdict is :countered and outcome.counter_id == id
    }

    outcome = offer.outcome else return true
    if outcome == offer_in(was)?.outcome { return true }
    counter_id = outcome.counter_id else return outcome.verdict is not :countered
    not before.offers.has(counter_id)
      and offer_in(after.offers.get(counter_id))?.terms.counter_to == id
  })
}

// Each counter-offer's first offer is closed, as countered by it.
pub spec fn are_paired(db: State) -> Bool {
  every id: Text {
    if access.saved_offer(db, id)?.terms.counter_to is some(first_id) {
      access.saved_offer(db, first_id)?.outcome is some(outcome)
        and outcome.verdict is :countered
        and outcome.counter_id == id
    }
  }
}

// That's so of any data that has no counter-offers, and `State.rules` says that it then stays so.
pub proof fn never_make_two_sales(db: State, id: Text, other_id: Text) {
  require are_paired(db)
  claim if access.saved_offer(db, id)?.terms.counter_to is some(first_id) {
    access.saved_offer(db, first_id)?.outcome?.verdict != :accepted
      and (other_id == id or access.saved_offer(db, other_id)?.terms.counter_to != first_id)
  }
}

// The buyer never pays more for a plant that they had asked for, or for a cart.
pub fn raise_no_price(before: State, after: State) -> Bool {
  all_new_counters(before, after, (first, counter) => {
    counter.order.cart.charge <= first.terms.order.cart.charge and counter.order.lines.all(line => {
      first.terms.order.lines.all(
        asked => not keeps(line, asked) or line.plant.price <= asked.plant.price
      )
    })
  })
}

// It's on today's cart, for plants as they're listed, with every tray in stock and the right bill.
// Only a price or the charge may differ from today's, by being the first offer's lower one.
pub fn are_made_from_stock(before: State, after: State) -> Bool {
  all_new_counters(before, after, (first, counter) => {
    cart = before.cart_of(counter.grower_id) else return false
    counter.order.cart
        == CartTerms { ..cart, charge: min(cart.charge, first.terms.order.cart.charge) }
      and counter.bill == counter.order.bill()
      and counter.order.lines.all(line => {
        listing = before.listings.get((counter.grower_id, line.listing_id)) else return false
        price = line.plant.price
        line.plant == Plant { ..listing.plant, price }
          and line.trays <= listing.stock
          and price <= listing.plant.price
          and (price == listing.plant.price
            or first.terms.order.lines.any(
              asked => keeps(line, asked) and asked.plant.price == price
            ))
      })
  })
}

// An offer that was saved without an address is for the buyer's current one.
pub fn keep_to_the_delivery(before: State, after: State) -> Bool {
  all_new_counters(before, after, (first, counter) => {
    place = first.terms.deliver_to
      else before.businesses.get(counter.buyer_id)?.profile.place
      else return false
    counter.deliver_to == place
      and time.days_between(first.terms.deliver_on, counter.deliver_on) <= 30
  })
}

// A sale is of terms that the buyer sent themselves, or else it's the buyer who is accepting them.
pub fn sell_only_what_the_buyer_agreed(before: State, after: State, user_id: Str) -> Bool {
  after.offers.all_changes(before.offers, (_, was, now) => {
    offer = offer_in(now) else return true
    is_the_buyers = if offer.terms.counter_to is none {
      was is none
    } else {
      offer_rules.is_new_sale(was, now)
    }

    not is_the_buyers or user_id == offer.terms.buyer_id
  })
}

// Whether this change is that buyer's acceptance of a counter-offer, and touches no other offer.
pub fn is_accepted_by(before: State, after: State, user_id: Str) -> Bool {
  changes_no_offer = after.offers.all_changes(before.offers, (_, _, _) => false)
  not changes_no_offer and after.offers.all_changes(before.offers, (_, was, now) => {
    terms = offer_in(now)?.terms else return false
    offer_rules.is_new_sale(was, now) and terms.counter_to is not none and terms.buyer_id == user_id
  })
}

// The two are from the same listing, and are the same plant in all but its height and price.
fn keeps(line: Line, asked: Line) -> Bool {
  asked.listing_id == line.listing_id
    and Plant { ..asked.plant, height: line.plant.height, price: line.plant.price } == line.plant
}

// Tests each counter-offer that this change makes, beside the offer that it answers, as that was.
fn all_new_counters(before: State, after: State, rule: fn(Offer, Terms) -> Bool) -> Bool {
  offer_rules.all_new_offers(before, after, counter => {
    first_id = counter.counter_to else return true
    offer_in(before.offers.get(first_id)) is some(first) and rule(first, counter)
  })
}
