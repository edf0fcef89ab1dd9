// Makes offers and counter-offers for a scene, by calling the server.
import calls { Seen }
import time
import server/scenarios { TestClient, wait }
import ../../share/counter_offers { cart_for, listings_for }
import ../../share/offer_stage { Stage }
import ../../share/orders { Order, TrayCount, order_of }
import ../answers
import ../board
import ../counters
import ../inbox
import ../listings
import ../offers
import ./market { Nursery, change_listing, change_profile, new_buyer, new_nursery }

// A scene starts on March 1.
pub fn march(day: Int) -> time.Date { time.Date.of(2027, 3, day) else panic("it's in March") }

// An offer is for March 12 unless a test says otherwise. This waits until the morning of the 14th,
// if that hasn't come yet.
pub fn wait_past_the_usual_day() { wait(max(march(14).start_of_day() + 9h - Clock.now(), 0s)) }

// ## Buyers' offers

// The order that the buyer's page would show them.
pub fn order_for(nursery: Nursery, buyer: TestClient) -> Order {
  shop = buyer.send(Server.board.shop(nursery.id))
  order_of(shop.cart, shop.listings, nursery.picks_of(buyer))
}

// Picks these trays, offers for them, and returns the offer's id.
pub fn make_offer(
  nursery: Nursery,
  buyer: TestClient,
  wanted: [(Text, Int)],
  day: time.Date = march(12),
  note: Str = "",
) -> Text {
  for (listing_id, trays) in wanted { nursery.pick(buyer, listing_id, trays) }
  send_offer(nursery, buyer, order_for(nursery, buyer), day: day, note: note)
}

pub fn send_offer(
  nursery: Nursery,
  buyer: TestClient,
  seen: Order,
  day: time.Date = march(12),
  note: Str = "",
) -> Text {
  buyer.send(Server.offers.make(nursery.id, Seen.of(seen), day, note))
}

// Gil's nursery, Bo, and the id of Bo's offer of $465.00 for 8 roses and 8 pansies, on March 12.
pub fn new_deal() -> (Nursery, TestClient, Text) {
  (nursery, bo) = (new_nursery(), new_buyer("Bo"))
  first =
    make_offer(nursery, bo, [(nursery.rose, 8), (nursery.pansy, 8)], note: "Before 9, please.")
  (nursery, bo, first)
}

// ## Counter-offers

// The order that the grower's page would show them.
pub fn draft(nursery: Nursery, offer_id: Str, wanted: [(Text, Int)]) -> Order {
  first = nursery.gil.send(Server.inbox.one(offer_id)).order
  today = nursery.gil.send(Server.listings.mine())
  counts = Map.of(wanted, ((id, trays)) => (id, TrayCount(trays)))
  order_of(cart_for(first, today.cart), listings_for(first, today.listings), counts)
}

// Proposes these trays, and returns the counter-offer's id.
pub fn counter(
  nursery: Nursery,
  offer_id: Str,
  wanted: [(Text, Int)],
  day: time.Date = march(12),
  note: Str = "",
) -> Text {
  propose(nursery.gil, offer_id, draft(nursery, offer_id, wanted), day: day, note: note)
}

pub fn propose(
  person: TestClient,
  offer_id: Str,
  seen: Order,
  day: time.Date = march(12),
  note: Str = "",
) -> Text {
  person.send(Server.counters.send(offer_id, Seen.of(seen), day, note))
}

// ## Stages

pub fn stage(person: TestClient, id: Str) -> Stage { person.send(Server.inbox.one(id)).stage }

// Takes a waiting offer or counter-offer to this stage. It's blocked by selling out its tallest
// plant, and countered with one tray of that. To expire, it has to be for the usual day.
pub fn bring_to(nursery: Nursery, buyer: TestClient, id: Str, wanted: Stage) {
  if wanted is :expired { return wait_past_the_usual_day() }

  offer = buyer.send(Server.inbox.one(id))
  (sender, recipient) = if offer.is_sender { (buyer, nursery.gil) } else { (nursery.gil, buyer) }
  tallest = offer.order.lines[0].listing_id
  match wanted {
    :waiting | :expired => {}
    :blocked => change_listing(nursery.gil, tallest, it => it.stock = 0)
    :accepted => recipient.send(Server.answers.accept(id, ""))
    :declined => recipient.send(Server.answers.decline(id, ""))
    :withdrawn => sender.send(Server.answers.withdraw(id))
    :countered => _ = counter(nursery, id, [(tallest, 1)])
  }
}

// ## Businesses with phones and addresses

// Bo's offer of $465.00 is waiting, and Bea's of $117.00 has been accepted.
pub data Contacts { nursery: Nursery, bo: TestClient, bea: TestClient, bos_offer: Text }

pub fn new_contacts() -> Contacts {
  (nursery, bo, bea) = (new_nursery(), new_buyer("Bo"), new_buyer("Bea"))
  change_profile(nursery.gil, it => it.phone = "555-0100")
  change_profile(bo, it => {
    (it.place, it.phone, it.note) = ("12 Mill Road", "555-0199", "Gate code 4471")
  })

  change_profile(bea, it => { (it.place, it.phone) = ("7 Quarry Lane", "(555) 0142 x3") })
  bos_offer = make_offer(nursery, bo, [(nursery.rose, 8), (nursery.pansy, 8)])
  nursery.gil.send(Server.answers.accept(make_offer(nursery, bea, [(nursery.sage, 4)]), ""))
  Contacts { nursery, bo, bea, bos_offer }
}
