// A saved state to try the store's rules on, with no server.
import server/private_rows { Private }
import server/saved_state
import ../../share/orders { Line, Order, TrayCount, picks_of }
import ../../share/profile { CartTerms }
import ../offer_rules { offer_in }
import ../state { Business, Listing, Offer, Outcome, State, Terms, Verdict }
import ./deals { march }
import ./market { a_buyer, a_grower, a_plant, usual_cart }

// Gil and Gus are growers, and Bea and Bo are buyers. Gil lists pansies and roses, and each
// buyer has made Gil an offer, whose id is their own, and has picked the same trays again.
pub fn sample_state() -> State {
  var sample = State {}
  for id in ["gil", "gus"] {
    sample.businesses.insert(id, Business { profile: a_grower(id) })
  }

  for id in ["bea", "bo"] {
    sample.businesses.insert(id, Business { profile: a_buyer(id) })
  }

  sample.listings.insert(("gil", "pansy"), Listing { plant: a_plant("Pansy", 6), stock: 10 })
  sample.listings.insert(("gil", "rose"), Listing { plant: a_plant("Rose", 30), stock: 10 })
  for id in ["bea", "bo"] {
    put_offer(edit sample, id, Offer { terms: terms_from(id) })
    pick(edit sample, id, [("rose", 6), ("pansy", 2)])
  }

  sample
}

// Six of Gil's ten roses, and two of the pansies.
pub fn terms_from(buyer_id: Str) -> Terms {
  lines: List<Line> = [
    Line { listing_id: "rose", plant: a_plant("Rose", 30), trays: 6 },
    Line { listing_id: "pansy", plant: a_plant("Pansy", 6), trays: 2 },
  ]
  order = Order { cart: usual_cart, lines }
  made_at = march(1).start_of_day()
  Terms {
    buyer_id,
    grower_id: "gil",
    order,
    bill: order.bill(),
    deliver_on: march(12),
    deliver_to: a_buyer(buyer_id).place,
    note: "",
    made_at,
  }
}

// Returns the name of the first rule that stops `user_id` from making this edit to the sample.
pub fn broken_rule(
  user_id: Str,
  role: Int = 0,
  before: State = sample_state(),
  now: Moment = march(2).start_of_day(),
  make_edit: fn(edit State),
) -> Text? {
  var after = copy before, tx = saved_state.fake_tx(user_id, now, role)
  make_edit(edit after)
  saved_state.run_rules(before, after, edit tx)
  tx.broken_rule.map(rule => Text(rule.text()))
}

// ## Edits, with none of the mutations' checks

pub fn put_offer(edit db: State, id: Str, offer: Offer) {
  db.offers.put(id, Private(offer.terms.buyer_id, offer))
}

pub fn close(edit db: State, id: Str, verdict: Verdict, counter_id: Text? = none) {
  terms = offer_in(db.offers.get(id))?.terms else panic("there is such an offer")
  outcome = Outcome { verdict, reply: "", at: Moment.epoch(), counter_id }
  put_offer(edit db, id, Offer { terms, outcome })
}

pub fn pick(edit db: State, buyer_id: Str, counts: [(Text, TrayCount)]) {
  db.picks.put((buyer_id, "gil"), Private(buyer_id, picks_of(counts)))
}

pub fn list_maple(edit db: State, grower_id: Str, height: Int) {
  db.listings.put((grower_id, "maple"), Listing { plant: a_plant("Maple", height), stock: 1 })
}

pub fn set_gils_cart(edit db: State, cart: CartTerms) {
  db.businesses.put("gil", Business { profile: a_grower("gil", cart: cart) })
}

// Gil might make any of these edits by themselves, but none is part of selling roses and pansies.
pub fn tamper(edit db: State, way: Int) {
  match way {
    0 => _ = db.listings.update(("gil", "maple"), listing => { listing.stock = 0 })
    1 => _ = db.listings.update(("gil", "maple"), listing => { listing.stock = 2 })
    2 => _ = db.listings.update(("gil", "rose"), listing => { listing.plant.price = 1 })
    3 => db.listings.remove(("gil", "maple"))
    else => db.listings.put(("gil", "oak"), Listing { plant: a_plant("Oak", 50), stock: 1 })
  }
}
