// A grower answers a buyer's offer with one of their own.
import calls { Seen }
import time
import server/backend { Tx, User }
import server/private_rows { Private }
import ../share/counter_offers { cart_for, changes, listings_for, max_days_later }
import ../share/orders { Order, Picks, order_of }
import ../share/profile { Note }
import ./access
import ./answers
import ./offer_mail
import ./offers
import ./picks
import ./selling
import ./state { Offer, Outcome, State, Terms }

// Only the counts are taken from `seen`. The order is built again from the saved listings, and has
// to come out the same, so that no grower sends a price that they made up or weren't shown.
export mutation send(
  user: User,
  edit db: State,
  edit tx: Tx,
  offer_id: Text,
  seen: Seen<Order>,
  deliver_on: time.Date,
  note: Note,
) -> Text {
  first = answers.waiting_terms(db, user, offer_id, :countered, tx.now)
  wanted = Map.of(seen.value.lines, line => (line.listing_id, line.trays))
  order = proposed_order(db, user, first.order, wanted)
  seen.check_unchanged(
    order,
    message: "Your plants, prices or cart have changed. Check the counter-offer, and send it again.",
  )
  check_day(deliver_on, first.deliver_on, tx.now)

  has_same_order = order.cart == first.order.cart and changes(first.order, order).is_empty()
  if has_same_order and deliver_on == first.deliver_on {
    fail calls.invalid("That's just what they offered. Change the trays or the day, or accept it.")
  }

  terms = Terms {
    buyer_id: first.buyer_id,
    grower_id: user.id,
    order,
    bill: order.bill(),
    deliver_on,
    deliver_to: first.deliver_to else db.profile_of(first.buyer_id).place,
    note,
    made_at: tx.now,
    counter_to: offer_id,
  }

  if selling.refusal(db, terms, tx.now) is some(reason) { fail calls.invalid(reason) }

  id = tx.new_id()
  db.offers.insert(id, Private(first.buyer_id, Offer { terms }))
  outcome = Outcome { verdict: :countered, reply: "", at: tx.now, counter_id: id }
  answers.close(edit db, offer_id, first, outcome)
  offer_mail.tell(db, edit tx, first.buyer_id, id, :counter_made)
  id
}

fn proposed_order(db: State, user: User, first: Order, wanted: Picks) -> Order {
  cart = cart_for(first, access.own_cart(db, user))
  order = order_of(cart, listings_for(first, access.listings_of(db, user.id)), wanted)
  if order.lines.is_empty() {
    fail calls.invalid("A counter-offer needs at least one tray from your listings.")
  }

  picks.check_total(order.lines.sum(line => Int(line.trays)))
  order
}

fn check_day(day: time.Date, buyers_day: time.Date, now: Moment) {
  offers.check_day(day, now)
  if time.days_between(buyers_day, day) > max_days_later {
    fail calls.invalid(
      "Choose a day at most {max_days_later} days after the buyer's.",
      field: "deliver_on",
    )
  }
}
