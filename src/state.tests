// These tests break each rule in `State.rules` on purpose. The mutations never do, so nothing else
// would notice if a rule were weakened or removed.
import ../share/orders { Line, TrayCount }
import ./helpers/deals { march }
import ./helpers/market { a_buyer, a_grower, usual_cart }
import ./helpers/samples {
  broken_rule, close, list_maple, pick, put_offer, sample_state, set_gils_cart, tamper, terms_from,
}

test "only staff can set someone else's name" {
  rule = "only staff can set someone else's name"
  expect broken_rule("bea", db => db.names.put("bea", "Bea")) is none
  expect broken_rule("bo", db => db.names.put("bea", "Bea")) == rule
  expect broken_rule("bo", Role.staff.rank(), db => db.names.put("bea", "Bea")) is none
}

test "only staff disable an account" {
  expect broken_rule("gus", db => db.disabled.put("gil", Moment.epoch()))
    == "only staff disable an account"
  expect broken_rule("gus", Role.staff.rank(), db => db.disabled.put("gil", Moment.epoch())) is none
}

test "only its owner changes a business" {
  rule = "only its owner changes a business"
  expect broken_rule("bea", db => db.businesses.put("bea", Business { profile: a_buyer("New") }))
    is none
  expect broken_rule("bo", db => db.businesses.put(each("bea", "new"), Business {
    profile: a_buyer("New"),
  })) == rule
}

test "a business stays a grower or a buyer" {
  rule = "a business stays a grower or a buyer"
  expect broken_rule("bea", db => db.businesses.put("bea", Business { profile: a_grower("bea") }))
    == rule
  expect broken_rule("bea", db => db.businesses.remove("bea")) == rule
}

test "only its grower changes a listing" {
  rule = "only its grower changes a listing, or a buyer who accepts their counter-offer"
  expect broken_rule("gil", db => list_maple(edit db, "gil", 60)) is none
  expect broken_rule("gus", db => list_maple(edit db, "gil", 60)) == rule
  expect broken_rule("gus", db => db.listings.remove(("gil", "rose"))) == rule
}

test "every listed tray fits on its grower's cart" {
  rule = "every listed tray fits on its grower's cart"
  expect broken_rule("gil", db => list_maple(edit db, "gil", 61)) == rule
  expect broken_rule("bea", db => list_maple(edit db, "bea", 1)) == rule
  expect broken_rule("gil", db => set_gils_cart(edit db, CartTerms { ..usual_cart, height: 30 }))
    is none
  expect broken_rule("gil", db => set_gils_cart(edit db, CartTerms { ..usual_cart, height: 29 }))
    == rule
}

test "only their buyer changes picks" {
  (rule, beas) = ("only their buyer changes picks", Private("bea", Picks()))
  expect broken_rule("bea", db => db.picks.put(("bea", "gil"), beas)) is none
  expect broken_rule("bo", db => db.picks.put((each("bea", "bo"), "gil"), beas)) == rule
}

test "a buyer offers in their own name, at the listed prices" {
  rule = "a buyer offers in their own name, at the listed prices"
  expect broken_rule("bea", db => put_offer(edit db, "new", Offer { terms: terms_from("bea") }))
    is none
  expect broken_rule("bo", db => put_offer(edit db, "new", Offer { terms: terms_from("bea") }))
    == rule
  expect broken_rule("gus", db => put_offer(edit db, "new", Offer { terms: terms_from("gus") }))
    == rule

  var terms = terms_from("bea")
  cheat = each(0..4)
  if cheat == 0 { terms.order.lines[1].plant.price = 1 }
  if cheat == 1 { terms.order.cart.charge = 1 }
  if cheat == 2 { terms.grower_id = "gus" }
  terms.bill = terms.order.bill()
  if cheat == 3 {
    terms.bill = Order { ..terms.order, cart: CartTerms { ..usual_cart, charge: 0 } }.bill()
  }

  expect broken_rule("bea", db => put_offer(edit db, "new", Offer { terms })) == rule
}

// The rule that's broken if Bea picks some trays and then offers for these, with the right bill.
fn broken_by_offer(picked: [(Text, TrayCount)], offered: [(Text, TrayCount)]) -> Text? {
  var before = sample_state(), terms = terms_from("bea")
  pick(edit before, "bea", picked)
  terms.order.lines = offered.map(((listing_id, trays)) => {
    listing = before.listings.get(("gil", listing_id)) else panic("Gil lists it")
    Line { listing_id, plant: listing.plant, trays }
  })

  terms.bill = terms.order.bill()
  broken_rule("bea", before: before, db => put_offer(edit db, "new", Offer { terms }))
}

test "an offer has 1 to 1,000 trays, and no listing twice" {
  rule = "an offer has 1 to 1,000 trays, and no listing twice"
  expect broken_by_offer([], []) == rule
  expect broken_by_offer([("rose", 1)], [("rose", 1)]) is none
  expect broken_by_offer([("rose", 999), ("pansy", 1)], [("rose", 999), ("pansy", 1)]) is none
  expect broken_by_offer([("rose", 999), ("pansy", 2)], [("rose", 999), ("pansy", 2)]) == rule
  expect broken_by_offer([("rose", 3)], [("rose", 3), ("rose", each(1, 3))]) == rule
}

test "an offer is just what its buyer picked" {
  rule = "an offer is just what its buyer picked"
  expect broken_by_offer([("rose", 3)], [("rose", each(2, 4))]) == rule
  expect broken_by_offer([("rose", 3)], [("rose", 3), ("pansy", 1)]) == rule
  expect broken_by_offer([("rose", 3), ("pansy", 1)], [("rose", 3)]) == rule
  expect broken_by_offer([("rose", 3), ("pansy", 0), ("removed", 5)], [("rose", 3)]) is none

  // Bo has picked these trays, but Bea hasn't.
  var unpicked = sample_state()
  unpicked.picks.remove(("bea", "gil"))
  offer = Offer { terms: terms_from("bea") }
  expect broken_rule("bea", before: unpicked, db => put_offer(edit db, "new", offer)) == rule
}

test "an offer is for its buyer's address" {
  elsewhere: Place? = each(none, some(a_buyer("bo").place))
  offer = Offer { terms: Terms { ..terms_from("bea"), deliver_to: elsewhere } }
  expect broken_rule("bea", db => put_offer(edit db, "new", offer))
    == "an offer is for its buyer's address"
}

test "an offer's terms never change" {
  (rule, user) = ("an offer's terms never change", each("bea", "gil"))
  later = Terms { ..terms_from("bea"), deliver_on: march(20) }
  expect broken_rule(user, db => put_offer(edit db, "bea", Offer { terms: later })) == rule
  expect broken_rule(user, db => db.offers.remove("bea")) == rule
}

fn sell(edit db: State, buyer_id: Str, roses_left: Stock = 4, pansies_left: Stock = 8) {
  close(edit db, buyer_id, :accepted)
  _ = db.listings.update(("gil", "rose"), listing => { listing.stock = roses_left })
  _ = db.listings.update(("gil", "pansy"), listing => { listing.stock = pansies_left })
}

test "an offer is closed once, and by the right side" {
  rule = "an offer is closed once, and by the right side"
  expect broken_rule("gil", db => close(edit db, "bea", :declined)) is none
  expect broken_rule("bea", db => close(edit db, "bea", :withdrawn)) is none
  expect broken_rule(each("gil", "bo"), db => close(edit db, "bea", :withdrawn)) == rule
  expect broken_rule(each("bea", "gus"), db => close(edit db, "bea", :declined)) == rule
  expect broken_rule("bea", db => close(edit db, "bea", :accepted)) == rule

  var sold = sample_state()
  sell(edit sold, "bea")
  expect broken_rule("bea", before: sold, db => close(edit db, "bea", :withdrawn)) == rule
  expect broken_rule("gil", before: sold, db => put_offer(edit db, "bea", Offer {
    terms: terms_from("bea"),
  })) == rule
}

test "accepting an offer takes every tray in it out of stock" {
  rule = "accepting an offer takes every tray in it out of stock"
  expect broken_rule("gil", db => sell(edit db, "bea")) is none
  expect broken_rule("gil", db => sell(edit db, "bea", pansies_left: each(7, 9, 10))) == rule

  // Only four roses are left for Bo.
  var sold = sample_state()
  sell(edit sold, "bea")
  expect broken_rule("gil", before: sold, db => sell(edit db, "bo", roses_left: 0, pansies_left: 6))
    == rule
}

test "accepting an offer takes nothing else" {
  var stocked = sample_state()
  list_maple(edit stocked, "gil", 50)
  way = each(0..5)
  expect broken_rule("gil", before: stocked, db => tamper(edit db, way)) is none
  expect broken_rule("gil", before: stocked, db => sell(edit db, "bea")) is none

  both = broken_rule("gil", before: stocked, db => {
    sell(edit db, "bea")
    tamper(edit db, way)
  })

  expect both == "accepting an offer takes nothing else"
}

test "an offer takes nothing unless it's accepted" {
  sold_and_declined = broken_rule("gil", db => {
    sell(edit db, "bea", roses_left: each(4, 10, 16))
    close(edit db, "bea", :declined)
  })

  expect sold_and_declined == "an offer takes nothing unless it's accepted"
}

test "offers are accepted one at a time" {
  both = broken_rule("gil", db => {
    for buyer_id in ["bea", "bo"] { sell(edit db, buyer_id) }
  })

  expect both == "offers are accepted one at a time"
}

test "an offer is accepted in time, and while it still fits its carts" {
  rule = "an offer is accepted in time, and while it still fits its carts"
  expect broken_rule("gil", now: march(14).start_of_day(), db => sell(edit db, "bea")) == rule

  var changed = sample_state()
  match each(0..3) {
    0 => set_gils_cart(edit changed, CartTerms { ..usual_cart, height: 59 })
    1 => set_gils_cart(edit changed, CartTerms { ..usual_cart, trays_per_shelf: 3 })
    else => _ = changed.listings.update(("gil", "pansy"), listing => { listing.plant.height = 7 })
  }

  expect broken_rule("gil", before: changed, db => sell(edit db, "bea")) == rule
}

test "a sale is of the plants that were offered for" {
  var changed = sample_state()
  way = each(0..6)
  _ = changed.listings.update(("gil", "pansy"), listing => match way {
    0 => listing.plant.name = "pansy"
    1 => listing.plant.contents = "6 pots"
    2 => listing.plant.category = :herb
    3 => listing.plant.color = :blue
    4 => listing.plant.height = 5
    else => listing.plant.price = 11
  })

  broken: Text? = if way < 4 { "a sale is of the plants that were offered for" } else { none }
  expect broken_rule("gil", before: changed, db => sell(edit db, "bea")) == broken
  expect broken_rule("gil", before: changed, db => close(edit db, "bea", :declined)) is none
}

test "nobody trades with a disabled account" {
  var shut_out = sample_state()
  who = each("bea", "gil", "bo")
  shut_out.disabled.put(who, Moment.epoch())
  broken: Text? = if who == "bo" { none } else { "nobody trades with a disabled account" }
  offer = Offer { terms: terms_from("bea") }
  expect broken_rule("bea", before: shut_out, db => put_offer(edit db, "new", offer)) == broken
  expect broken_rule("gil", before: shut_out, db => sell(edit db, "bea")) == broken

  // The other side can still get rid of the offer.
  expect broken_rule("gil", before: shut_out, db => close(edit db, "bea", :declined)) is none
  expect broken_rule("bea", before: shut_out, db => close(edit db, "bea", :withdrawn)) is none
}
