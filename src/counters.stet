// A grower answers a buyer's offer with one of their own.
import calls { Seen }
import time
import server/backend { Tx, User }
import server/private_rows { Private }
import ../share/counter_offers { cart_for, changes, is_fairly_priced, listings_for, max_days_later }
import ../share/orders { Order, max_trays, order_of }
import ../share/profile { Note }
import ./access
import ./answers
import ./offer_mail
import ./offers
import ./picks
import ./selling
import ./state { Offer, Outcome, State, Terms }

// Only the counts are taken from `seen`. The order is built again from the saved listings, and has
// to come out the same, so that no grower sends a price that they made up or weren't shown.
export mutation send(
  user: User,
  edit db: State,
  edit tx: Tx,
  offer_id: Text,
  seen: Seen<Order>,
  deliver_on: time.Date,
  note: Note,
) -> Text {
  first = answers.terms_to_close(db, user, offer_id, :countered, tx.now)
  order = proposed_order(db, user, first.order, seen.value)
  check_proposal(first, order, seen, deliver_on, tx.now)

  terms = Terms {
    buyer_id: first.buyer_id,
    grower_id: user.id,
    order,
    bill: order.bill(),
    deliver_on,
    deliver_to: access.address_for(db, first),
    note,
    made_at: tx.now,
    counter_to: offer_id,
  }

  if selling.refusal(db, terms, tx.now) is some(reason) { fail calls.invalid(reason) }

  id = tx.new_id()
  outcome = Outcome { verdict: :countered, reply: "", at: tx.now, counter_id: id }
  save_both(edit db, offer_id, Offer { terms: first, outcome }, id, Offer { terms })
  offer_mail.tell(db, edit tx, first.buyer_id, id, :counter_made)
  id
}

fn save_both(edit db: State, first_id: Str, first: Offer, counter_id: Str, counter: Offer) {
  claim (old db).offers.row(counter_id) is none
  claim identical(access.saved_offer(db, first_id), some(first))
  claim first_id == counter_id or identical(access.saved_offer(db, counter_id), some(counter))
  claim every id: Text {
    id == first_id or id == counter_id or identical(db.offers.row(id), (old db).offers.row(id))
  }

  db.offers.insert(counter_id, Private(counter.terms.buyer_id, counter))
  db.offers.put(first_id, Private(first.terms.buyer_id, first))
}

fn proposed_order(db: State, user: User, first: Order, seen: Order) -> Order {
  claim if succeeds {
    db.cart_of(user.id) is some(today) and result.cart == cart_for(first, today)
  }

  claim if succeeds {
    not result.lines.is_empty() and result.lines.sum(line => Int(line.trays)) <= max_trays
  }

  claim if succeeds {
    every line in result.lines {
      db.listings.row((user.id, line.listing_id)) is some(listing)
        and is_fairly_priced(first, line.listing_id, line.plant, listing.plant)
        and line.trays == result.trays_of(line.listing_id)
    }
  }

  wanted = Map.of(seen.lines, line => (line.listing_id, line.trays))
  cart = cart_for(first, access.own_cart(db, user))
  order = order_of(cart, listings_for(first, access.listings_of(db, user.id)), wanted)
  if order.lines.is_empty() {
    fail calls.invalid("A counter-offer needs at least one tray from your listings.")
  }

  picks.check_total(order.tray_count())
  order
}

fn check_proposal(first: Terms, order: Order, seen: Seen<Order>, day: time.Date, now: Moment) {
  claim if succeeds { time.days_between(first.deliver_on, day) <= 30 }

  seen.check_unchanged(
    order,
    message: "Your plants, prices or cart have changed. Check the counter-offer, and send it again.",
  )

  offers.check_day(day, now)
  if time.days_between(first.deliver_on, day) > max_days_later {
    fail calls.invalid(
      "Choose a day at most {max_days_later} days after the buyer's.",
      field: "deliver_on",
    )
  }

  has_same_order = order.cart == first.order.cart and changes(first.order, order).is_empty()
  if has_same_order and day == first.deliver_on {
    fail calls.invalid("That's just what they offered. Change the trays or the day, or accept it.")
  }
}

// What's sent is just what the grower was shown. This is only here to be proved.
pub fn sends_what_was_seen(
  user: User,
  edit db: State,
  edit tx: Tx,
  offer_id: Text,
  seen: Seen<Order>,
  day: time.Date,
  note: Note,
) -> Text {
  claim if succeeds {
    access.saved_offer(db, result)?.terms is some(sent)
      and sent.order == seen.value
      and (sent.deliver_on, sent.note) == (day, note)
  }

  send(user, edit db, edit tx, offer_id, seen, day, note)
}
