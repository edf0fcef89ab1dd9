// A buyer makes an offer of what they've picked.
import calls { Seen }
import time
import server/backend { Tx, User }
import server/private_rows { Private }
import ../share/orders { Order, max_trays, order_of }
import ../share/profile { Note }
import ./access
import ./offer_mail
import ./picks
import ./selling
import ./state { Offer, State, Terms }

// This keeps one account from flooding the growers.
const max_offers_a_day = 50

// The order is built from the saved picks and listings. `seen` is only compared with it, so that
// nobody offers a price or a cart that they weren't shown.
export mutation make(
  user: User,
  edit db: State,
  edit tx: Tx,
  grower_id: Text,
  seen: Seen<Order>,
  deliver_on: time.Date,
  note: Note,
) -> Text {
  order = picked_order(db, user, grower_id)
  seen.check_unchanged(
    order,
    message: "Your picks, or the grower's prices or cart, have changed. Check the offer, and send it again.",
  )
  check_day(deliver_on, tx.now)

  terms = Terms {
    buyer_id: user.id,
    grower_id,
    order,
    bill: order.bill(),
    deliver_on,
    deliver_to: access.own_business(db, user).profile.place,
    note,
    made_at: tx.now,
  }

  // Nobody makes an offer that couldn't be accepted straight away.
  if selling.refusal(db, terms, tx.now) is some(reason) { fail calls.invalid(reason) }
  check_daily_limit(db, user, tx.now)

  id = tx.new_id()
  db.offers.insert(id, Private(user.id, Offer { terms }))
  db.picks.remove((user.id, grower_id))
  offer_mail.tell(db, edit tx, grower_id, id, :made)
  id
}

fn picked_order(db: State, user: User, grower_id: Str) -> Order {
  claim if succeeds {
    db.is_buyer(user.id) and db.cart_of(grower_id) == result.cart
  }

  claim if succeeds {
    not result.lines.is_empty() and result.lines.sum(line => Int(line.trays)) <= max_trays
  }

  claim if succeeds {
    every line in result.lines {
      db.listings.row((grower_id, line.listing_id))?.plant == line.plant
        and line.trays == result.trays_of(line.listing_id)
    }
  }

  claim if succeeds {
    every id: Text {
      result.trays_of(id) == access.picked(db, user.id, grower_id, id)
    }
  }

  access.check_is_buyer(db, user)
  cart = access.grower(db, grower_id).cart
  order = order_of(cart, access.listings_of(db, grower_id), access.own_picks(db, user, grower_id))
  if order.lines.is_empty() {
    fail calls.invalid("You have no trays picked from this grower.")
  }

  picks.check_total(order.tray_count())
  order
}

pub fn check_day(day: time.Date, now: Moment) {
  if state.is_past(day, now) {
    fail calls.invalid("That day has passed.", field: "deliver_on")
  }

  if time.days_between(time.date(now), day) > 366 {
    fail calls.invalid("Choose a day within a year.", field: "deliver_on")
  }
}

fn check_daily_limit(db: State, user: User, now: Moment) {
  recent = access.offers(db, user).count((_, offer) => {
    not offer.terms.is_counter() and offer.terms.made_at > now - 24h
  })

  if recent >= max_offers_a_day {
    fail calls.invalid("You can make {max_offers_a_day} offers in a day. Try again tomorrow.")
  }
}
