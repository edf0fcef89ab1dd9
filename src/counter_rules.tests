// These break each rule about counter-offers on purpose, as state.tests does for the rest.
import ./helpers/deals { march }
import ./helpers/market { a_buyer, a_plant, usual_cart }
import ./helpers/samples {
  broken_rule, close, list_maple, put_offer, sample_state, set_gils_cart, tamper, terms_from,
}
import ./state { Business, Verdict }

// Gil's answer to Bea's offer has five roses in place of six.
fn proposal(change: fn(edit Terms)) -> Terms {
  var terms = Terms { ..terms_from("bea"), counter_to: "bea" }
  terms.order.lines[0].trays = 5
  change(edit terms)
  Terms { ..terms, bill: terms.order.bill() }
}

fn usual_proposal() -> Terms {
  proposal(_ => {})
}

fn send(edit db: State, terms: Terms, id: Str = "counter") {
  put_offer(edit db, id, Offer { terms })
  close(edit db, terms.counter_to else "bea", :countered, counter_id: id)
}

fn broken_by(terms: Terms, before: State = sample_state()) -> Text? {
  broken_rule("gil", before: before, db => send(edit db, terms))
}

fn countered_state() -> State {
  var countered = sample_state()
  send(edit countered, usual_proposal())
  countered
}

fn sell(edit db: State, pansies_left: Int = 8) {
  close(edit db, "counter", :accepted)
  _ = db.listings.update(("gil", "rose"), listing => { listing.stock = 5 })
  _ = db.listings.update(("gil", "pansy"), listing => { listing.stock = pansies_left })
}

test "a counter-offer is its grower's answer to an open offer" {
  rule = "a counter-offer is its grower's answer to an open offer"
  expect broken_by(usual_proposal()) is none
  expect broken_by(proposal(it => it.buyer_id = "bo")) == rule
  expect broken_by(proposal(it => it.grower_id = "gus")) == rule
  expect broken_rule("gil", now: march(14).start_of_day(), db => send(edit db, usual_proposal()))
    == rule

  // None of these touches the first offer, which another rule would object to.
  (user, first_id) = each(("bea", "bea"), ("gus", "bea"), ("gil", "counter"), ("gil", "missing"))
  offer = Offer { terms: proposal(it => it.counter_to = first_id) }
  before = if first_id == "counter" { countered_state() } else { sample_state() }
  expect broken_rule(user, before: before, db => put_offer(edit db, "new", offer)) == rule

  second = Offer { terms: usual_proposal() }
  expect broken_rule("gil", before: countered_state(), db => put_offer(edit db, "new", second))
    == rule
}

test "an offer is countered just as its counter-offer is made" {
  broken = broken_rule("gil", db => {
    way = each(0..6)
    if way < 4 { send(edit db, usual_proposal()) }
    match way {
      0 => put_offer(edit db, "bea", Offer { terms: terms_from("bea") })
      1 => close(edit db, "bea", :declined, counter_id: "counter")
      2 => send(edit db, usual_proposal(), id: "second")
      3 => close(edit db, "bo", :countered, counter_id: "counter")
      4 => close(edit db, "bea", :countered)
      else => close(edit db, "bea", :countered, counter_id: "bo")
    }
  })

  expect broken == "an offer is countered just as its counter-offer is made"
}

test "a counter-offer raises no price" {
  rule = "a counter-offer raises no price"
  var dearer = sample_state()
  set_gils_cart(edit dearer, CartTerms { ..usual_cart, charge: 60 })
  _ = dearer.listings.update(("gil", "rose"), listing => { listing.plant.price = 11 })
  expect broken_by(usual_proposal(), before: dearer) is none
  expect broken_by(proposal(it => it.order.cart.charge = 60), before: dearer) == rule
  expect broken_by(proposal(it => it.order.lines[0].plant.price = 11), before: dearer) == rule

  // The listing is now for another plant, so nothing holds its price down.
  tea_rose = a_plant("Tea rose", 30, price: 11)
  _ = dearer.listings.update(("gil", "rose"), listing => { listing.plant = tea_rose })
  expect broken_by(proposal(it => it.order.lines[0].plant = tea_rose), before: dearer) is none
}

test "a counter-offer is of today's stock, at the lower prices" {
  rule = "a counter-offer is of today's stock, at the lower prices"
  var changed = sample_state()
  match each(0..8) {
    0 => set_gils_cart(edit changed, CartTerms { ..usual_cart, charge: 44 })
    1 => set_gils_cart(edit changed, CartTerms { ..usual_cart, charge: 45, height: 61 })
    2 => _ = changed.listings.update(("gil", "rose"), listing => { listing.plant.price = 9 })
    3 => _ = changed.listings.update(("gil", "rose"), listing => { listing.plant.height = 29 })
    4 => _ = changed.listings.update(("gil", "rose"), listing => { listing.plant.color = :red })
    5 => _ = changed.listings.update(("gil", "rose"), listing => { listing.stock = 4 })
    6 => changed.listings.remove(("gil", "rose"))
    else => {
      expect broken_by(proposal(it => it.order.lines[0].plant.price = 9)) == rule
      expect broken_by(Terms { ..usual_proposal(), bill: terms_from("bea").bill }) == rule
      return
    }
  }

  expect broken_by(usual_proposal(), before: changed) == rule
}

test "a counter-offer is for the same address, within 30 days" {
  rule = "a counter-offer is for the same address, within 30 days"
  expect broken_by(proposal(it => it.deliver_on = march(12).plus_days(30) else never)) is none
  expect broken_by(proposal(it => it.deliver_on = march(12).plus_days(31) else never)) == rule

  var moved = sample_state()
  moved.businesses.put("bea", Business { profile: a_buyer("Far") })
  to_new_address = proposal(it => it.deliver_to = "1 Far Road")
  expect broken_by(usual_proposal(), before: moved) is none
  expect broken_by(to_new_address, before: moved) == rule

  put_offer(edit moved, "bea", Offer { terms: Terms { ..terms_from("bea"), deliver_to: none } })
  expect broken_by(to_new_address, before: moved) is none
  expect broken_by(proposal(it => it.deliver_to = none), before: moved) == rule
}

test "only its buyer accepts or declines a counter-offer, and only its grower withdraws it" {
  (rule, before) = ("an offer is closed once, and by the right side", countered_state())
  expect broken_rule("bea", before: before, db => sell(edit db)) is none
  expect broken_rule("gil", before: before, db => sell(edit db)) == rule
  for user in ["bea", "gil", "bo"] {
    for (verdict, allowed) in [(Verdict.declined, "bea"), (:withdrawn, "gil"), (:countered, "")] {
      expect broken_rule(user, before: before, db => close(edit db, "counter", verdict))
        == if user == allowed { none } else { some(Text(rule)) }
    }
  }

  expect broken_rule("gil", before: before, db => close(edit db, "bea", :accepted)) == rule
}

test "a buyer changes listings only by accepting a counter-offer, and takes just its trays" {
  rule = "only its grower changes a listing, or a buyer who accepts their counter-offer"
  var before = countered_state()
  list_maple(edit before, "gil", 50)
  way = each(0..5)
  expect broken_rule("bo", before: before, db => sell(edit db)) == rule
  expect broken_rule("bea", before: before, db => sell(edit db, pansies_left: 10))
    == "accepting an offer takes every tray in it out of stock"

  for verdict in [Verdict.accepted, :declined] {
    broken = broken_rule("bea", before: before, db => {
      if verdict is :accepted { sell(edit db) } else { close(edit db, "counter", verdict) }
      tamper(edit db, way)
    })

    expect broken
      == if verdict is :accepted { "accepting an offer takes nothing else" } else { rule }
  }
}

// Earlier rules already stop these, so this one is asked by itself.
test "a buyer is sold only what they sent or accepted" {
  before = countered_state()
  var sold = copy before, offered = copy before
  sell(edit sold)
  put_offer(edit offered, "new", Offer { terms: terms_from("bea") })
  for after in [sold, offered] {
    expect sell_only_what_the_buyer_agreed(before, after, "bea")
    expect not sell_only_what_the_buyer_agreed(before, after, each("gil", "bo"))
  }
}
