// The offers that a user has made, or been made, as their screens show them.
import fields
import time
import server/backend { Now, User }
import ../share/offer_stage { Stage }
import ../share/orders { Bill, Order }
import ../share/plants { Plant }
import ../share/profile { Phone, Place, Profile }
import ../share/units { Usd }
import ./access
import ./offer_fates { ended_unsold, may_yet_be_delivered }
import ./selling
import ./state { Offer, Outcome, State, Terms }

// Whose answer an offer is waiting for.
pub type Awaited = you | other_side | nobody

// `other` is the name of the business on the other side, and `phone` is theirs, or is empty if
// there's none to show. Only a grower's rows have the `address` that the offer is for.
pub data OfferRow {
  id: Text,
  other: Text,
  address: Place?,
  phone: Phone,
  is_counter: Bool,
  stage: Stage,
  awaited: Awaited,
  deliver_on: time.Date,
  trays: Int,
  carts: Int,
  per_tray: Usd,
  total: Usd,
}

pub OfferRow is fields.Fields

// Those that are open come first, and then the newest.
export query list(user: User, now: Now, db: State) -> List<OfferRow> {
  claim if succeeds {
    every row in result { access.is_party_to(db, user.id, row.id) }
  }

  claim if succeeds {
    every id: Text {
      if access.is_party_to(db, user.id, id) { result.any(row => row.id == id) }
    }
  }

  // A row's figures, name, address and phone all come from its own offer.
  claim if succeeds {
    every row in result {
      access.saved_offer(db, row.id) is some(saved)
        and sums_up(row, saved.terms)
        and has_contact(db, user.id, row, saved, now)
    }
  }

  rows = access.offers(db, user).map((id, offer) => row_for(db, user, id, offer, now))
  rows.reversed().sorted_by(row => not row.stage.is_open())
}

fn row_for(db: State, user: User, id: Str, offer: Offer, now: Moment) -> OfferRow {
  claim result.id == id and sums_up(result, offer.terms)
  claim has_contact(db, user.id, result, offer, now)

  Terms { grower_id, bill, deliver_on, .. } = offer.terms
  (is_grower, stage) = (grower_id == user.id, stage_of(db, offer, now))
  other = if is_grower { access.buyer_of(db, user, offer, now) } else { db.profile_of(grower_id) }
  OfferRow {
    id,
    other: other.name,
    address: if is_grower { other.place } else { none },
    phone: other.phone,
    is_counter: offer.terms.is_counter(),
    stage,
    awaited: awaited_by(user, offer.terms, stage),
    deliver_on,
    trays: bill.trays,
    carts: bill.carts,
    per_tray: bill.per_tray(),
    total: bill.total(),
  }
}

spec fn sums_up(row: OfferRow, terms: Terms) -> Bool {
  (row.is_counter, row.deliver_on) == (terms.is_counter(), terms.deliver_on)
    and (row.trays, row.carts) == (terms.bill.trays, terms.bill.carts)
    and (row.per_tray, row.total) == (terms.bill.per_tray(), terms.bill.total())
}

// A grower has the offer's address, and the buyer's current phone until it ends unsold. A buyer has
// the grower's current phone.
spec fn has_contact(db: State, user_id: Str, row: OfferRow, offer: Offer, now: Moment) -> Bool {
  if user_id != offer.terms.grower_id {
    grower = db.businesses.row(offer.terms.grower_id)?.profile else return false
    return row.other == grower.name and row.phone == grower.phone and row.address is none
  }

  buyer = db.businesses.row(offer.terms.buyer_id)?.profile else return false
  is_hidden = user_id != offer.terms.buyer_id and ended_unsold(offer, now)
  row.other == buyer.name
    and row.address == some(offer.terms.deliver_to else buyer.place)
    and (if is_hidden { row.phone == "" } else { row.phone == buyer.phone })
}

// How many offers are waiting for this user's answer. Every screen asks for this.
export query waiting_count(user: User, now: Now, db: State) -> Int {
  access.offers_to_answer(db, user, now).size
}

pub data OpenOffer { key id: Text, is_counter: Bool, trays: Int, total: Usd, deliver_on: time.Date }

// What a buyer could still be sold by this grower, oldest first. A new offer is in addition to
// these.
export query open_with(user: User, now: Now, db: State, grower_id: Text) -> List<OpenOffer> {
  // Each is an open offer between the two, with its own figures.
  claim if succeeds {
    every row in result {
      access.saved_offer(db, row.id) is some(saved)
        and (saved.terms.buyer_id, saved.terms.grower_id) == (user.id, grower_id)
        and saved.outcome is none
        and not state.is_past(saved.terms.deliver_on, now)
        and (row.is_counter, row.deliver_on) == (saved.terms.is_counter(), saved.terms.deliver_on)
        and (row.trays, row.total) == (saved.terms.bill.trays, saved.terms.bill.total())
    }
  }

  // None is left out that has yet to end in a sale or without one.
  claim if succeeds {
    every id: Text {
      if access.saved_offer(db, id) is some(saved)
          and (saved.terms.buyer_id, saved.terms.grower_id) == (user.id, grower_id) {
        saved.outcome?.verdict == :accepted
          or ended_unsold(saved, now)
          or result.any(row => row.id == id)
      }
    }
  }

  var open = access.offers_to_buy_from(db, user, grower_id)
  open.retain((_, offer) => offer.is_open(now))
  open.map((id, offer) => {
    Terms { bill, deliver_on, .. } = offer.terms
    is_counter = offer.terms.is_counter()
    OpenOffer { id, is_counter, trays: bill.trays, total: bill.total(), deliver_on }
  })
}

// Another offer or counter-offer, which could no longer be filled if this one were accepted.
pub data Rival { key id: Text, buyer: Text, total: Usd, is_counter: Bool }

// The buyer's offer that a counter-offer answers.
pub data FirstOffer { id: Text, order: Order, bill: Bill, deliver_on: time.Date, note: Text }

// A listing that no longer describes the plant that was offered for.
pub data Relisting { key id: Text, was: Plant, now: Plant }

// `buyer` has the address that the offer is for, and `has_buyer_moved` says that they've changed
// theirs since. `obstacle` says why an offer is blocked. Only its grower is shown any rivals. A
// counter-offer has a `first`, and its own `note` is the grower's.
pub data OfferDetails {
  is_grower: Bool,
  is_sender: Bool,
  buyer: Profile,
  has_buyer_moved: Bool,
  grower: Profile,
  grower_id: Text,
  order: Order,
  bill: Bill,
  deliver_on: time.Date,
  note: Text,
  made_at: Moment,
  first: FirstOffer?,
  stage: Stage,
  obstacle: Text?,
  rivals: List<Rival>,
  relistings: List<Relisting>,
  outcome: Outcome?,
}

export query one(user: User, now: Now, db: State, id: Text) -> OfferDetails {
  // The saved terms never change, so neither does what the two sides read of the deal.
  claim if succeeds {
    access.saved_offer(db, id) is some(saved) and shows(result, saved.terms)
  }

  // A counter-offer is compared with the buyer's offer as that was saved.
  claim if succeeds and access.saved_offer(db, id)?.terms.counter_to is some(first_id) {
    access.saved_offer(db, first_id) is some(saved)
      and result.first is some(first)
      and (first.order, first.bill) == (saved.terms.order, saved.terms.bill)
      and (first.deliver_on, first.note) == (saved.terms.deliver_on, saved.terms.note)
  }

  // Until an offer ends unsold, its grower has the buyer's current phone.
  claim if succeeds and access.saved_offer(db, id) is some(saved) {
    if user.id != saved.terms.buyer_id and ended_unsold(saved, now) {
      result.buyer.phone == ""
    } else {
      result.buyer.phone == db.businesses.row(saved.terms.buyer_id)?.profile.phone
    }
  }

  // They have the current notes for the driver just while a delivery may still be to come.
  claim if succeeds and access.saved_offer(db, id) is some(saved) {
    if user.id == saved.terms.buyer_id or may_yet_be_delivered(saved, now) {
      result.buyer.note == db.businesses.row(saved.terms.buyer_id)?.profile.note
    } else {
      result.buyer.note == ""
    }
  }

  offer = access.offer(db, user, id)
  (terms, stage) = (offer.terms, stage_of(db, offer, now))
  OfferDetails {
    is_grower: terms.grower_id == user.id,
    is_sender: terms.sender_id() == user.id,
    buyer: access.buyer_of(db, user, offer, now),
    has_buyer_moved: access.has_buyer_moved(db, terms),
    grower: db.profile_of(terms.grower_id),
    grower_id: terms.grower_id,
    order: terms.order,
    bill: terms.bill,
    deliver_on: terms.deliver_on,
    note: terms.note,
    made_at: terms.made_at,
    first: first_offer(db, user, terms),
    stage,
    obstacle: if stage is :blocked { selling.refusal(db, terms, now) } else { none },
    rivals: if stage is :waiting { rivals_of(db, user, id, terms.order, now) } else { [] },
    relistings: if stage is :blocked { relistings_in(db, terms) } else { [] },
    outcome: offer.outcome,
  }
}

spec fn shows(details: OfferDetails, terms: Terms) -> Bool {
  details.order == terms.order
    and details.bill == terms.bill
    and details.deliver_on == terms.deliver_on
    and details.note == terms.note
    and (terms.deliver_to is none or terms.deliver_to == details.buyer.place)
}

fn first_offer(db: State, user: User, counter: Terms) -> FirstOffer? {
  id = try counter.counter_to
  Terms { order, bill, deliver_on, note, .. } = access.offer(db, user, id).terms
  FirstOffer { id, order, bill, deliver_on, note }
}

fn rivals_of(db: State, user: User, id: Str, order: Order, now: Moment) -> List<Rival> {
  var rivals = List<Rival>()
  for other_id, other in access.offers_on_own_stock(db, user, now) {
    terms = other.terms
    if other_id == id or selling.refusal(db, terms, now) is not none { continue }
    if not selling.has_stock_for_both(db, terms.grower_id, order, terms.order) {
      rivals.push(Rival {
        id: other_id,
        buyer: access.buyer_of(db, user, other, now).name,
        total: terms.bill.total(),
        is_counter: terms.is_counter(),
      })
    }
  }

  rivals
}

// An offer's obstacle is only the first that was found, so these are all listed beside it.
fn relistings_in(db: State, terms: Terms) -> List<Relisting> {
  terms.order.lines.filter_map(line => {
    now = try db.listings.get((terms.grower_id, line.listing_id))?.plant
    if now.is_same_as(line.plant) { return none }
    Relisting { id: line.listing_id, was: line.plant, now }
  })
}

fn stage_of(db: State, offer: Offer, now: Moment) -> Stage {
  claim result.is_open() == offer.is_open(now)

  if offer.is_open(now) {
    return if selling.refusal(db, offer.terms, now) is none { :waiting } else { :blocked }
  }

  match offer.outcome?.verdict {
    some(:accepted) => :accepted
    some(:declined) => :declined
    some(:withdrawn) => :withdrawn
    some(:countered) => :countered
    none => :expired
  }
}

fn awaited_by(user: User, terms: Terms, stage: Stage) -> Awaited {
  if not stage.is_open() { return :nobody }
  if terms.recipient_id() == user.id { :you } else { :other_side }
}
