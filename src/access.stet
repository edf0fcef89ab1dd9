// Who may see and do what. Queries and mutations get their rows from these functions, and don't
// test the user themselves.
import calls
import server/backend { User }
import server/private_rows { Private }
import server/store
import ../share/orders { Picks }
import ../share/plants { Listed, are_distinct }
import ../share/profile { CartTerms, Place, Profile }
import ./state { Business, Listing, Offer, OfferIndexes, State, Terms, Verdict }

// ## Businesses

pub fn own_business(db: State, user: User) -> Business {
  db.businesses.get(user.id) else fail calls.forbidden("Set up your business first.")
}

// This refuses anyone who isn't a grower.
pub fn own_cart(db: State, user: User) -> CartTerms {
  db.cart_of(user.id) else fail calls.forbidden("That's only for growers.")
}

pub fn is_buyer(db: State, user: User) -> Bool { db.is_buyer(user.id) }

pub fn check_is_buyer(db: State, user: User) {
  if not is_buyer(db, user) { fail calls.forbidden("That's only for garden centers.") }
}

pub data Grower { id: Text, profile: Profile, cart: CartTerms }

// A grower's details are for everyone who is signed in. A buyer's aren't.
pub fn growers(db: State) -> List<Grower> {
  db.businesses.all().keys().filter_map(id => find_grower(db, id))
}

pub fn grower(db: State, id: Str) -> Grower {
  find_grower(db, id) else fail calls.not_found("That grower isn't on the board.")
}

fn find_grower(db: State, id: Str) -> Grower? {
  if db.disabled.has(id) { return none }
  business = try db.businesses.get(id)
  Grower { id, profile: business.profile, cart: try business.profile.cart() }
}

// ## Listings
// Everyone who is signed in may read every listing, but only its grower may change it.

pub fn listings_of(db: State, grower_id: Str) -> List<Listed> {
  claim every listed in result {
    db.listings.row((grower_id, listed.id))?.plant == listed.plant
  }

  // Each of the grower's listings is there, once.
  claim are_distinct(result)
  claim every id: Text {
    if db.listings.row((grower_id, id)) is not none { result.any(listed => listed.id == id) }
  }

  db.listings.all().under(grower_id).to_list().map(((key, listing)) => listing.shown(key.1))
}

pub fn listing(db: State, grower_id: Str, id: Str) -> Listing {
  _ = grower(db, grower_id)
  db.listings.get((grower_id, id)) else fail calls.not_found("That's no longer on the board.")
}

pub fn own_listing(db: State, user: User, id: Str) -> Listing {
  db.listings.get((user.id, id)) else fail calls.not_found("You have no such listing.")
}

// ## Picks

// The user's picks from one grower, without those whose listings have been removed.
pub fn own_picks(db: State, user: User, grower_id: Str) -> Picks {
  claim before private_rows.read_as(owner) { owner == user.id }
  claim every id: Text {
    (result.get(id) else 0) == picked(db, user.id, grower_id, id)
  }

  stored = db.picks.get((user.id, grower_id)) else return Map()
  var picks: Picks = stored.read(private_rows.read_as(user.id)) else return Map()
  picks.retain((listing_id, _) => db.listings.has((grower_id, listing_id)))
  picks
}

// How many trays of a listing a buyer has picked. That's none once it's off the board.
pub spec fn picked(db: State, buyer_id: Str, grower_id: Str, listing_id: Str) -> Int {
  if db.listings.row((grower_id, listing_id)) is none { return 0 }
  stored = db.picks.row((buyer_id, grower_id)) else return 0
  picks = stored.read(private_rows.read_as(buyer_id)) else return 0
  picks.get(listing_id) else 0
}

// ## Offers
// Only an offer's buyer and its grower may see it. To anyone else, it doesn't exist.

// Looks inside a saved offer, if it's the user's.
pub fn read_offer(user: User, stored: Private<Offer>) -> Offer? {
  claim if result is some(found) {
    user.id == found.terms.buyer_id or user.id == found.terms.grower_id
  }

  found = try stored.read(private_rows.read_as(stored.owner))
  if user.id == found.terms.buyer_id or user.id == found.terms.grower_id { found } else { none }
}

pub fn offer(db: State, user: User, id: Str) -> Offer {
  if db.offers.get(id) is some(stored) and read_offer(user, stored) is some(found) { return found }
  fail calls.not_found("You have no such offer.")
}

pub fn offer_to_close(db: State, user: User, id: Str, verdict: Verdict) -> Offer {
  found = offer(db, user, id)
  closer_id = if verdict is :withdrawn {
    found.terms.sender_id()
  } else {
    found.terms.recipient_id()
  }

  is_counter = found.terms.is_counter()
  if user.id != closer_id or (is_counter and verdict is :countered) {
    fail calls.forbidden(who_may_close(is_counter, verdict))
  }

  found
}

table who_may_close(is_counter: Bool, verdict: Verdict) -> Str {
  false | :withdrawn => "Only the buyer can withdraw an offer."
  false | :countered => "Only the grower can propose changes to an offer."
  false | _          => "Only the grower can accept or decline an offer."
  true  | :withdrawn => "Only the grower can withdraw a counter-offer."
  true  | :countered => "A counter-offer can't be countered."
  true  | _          => "Only the buyer can accept or decline a counter-offer."
}

// The offer as it's saved, whoever may see it.
pub spec fn saved_offer(db: State, id: Str) -> Offer? {
  stored = try db.offers.row(id)
  try stored.read(private_rows.read_as(stored.owner))
}

pub spec fn is_party_to(db: State, user_id: Str, offer_id: Str) -> Bool {
  terms = saved_offer(db, offer_id)?.terms else return false
  user_id == terms.buyer_id or user_id == terms.grower_id
}

// The offers that the user has made or been made, by id.
pub fn offers(db: State, user: User) -> Map<Text, Offer> {
  claim every id, _ in result { is_party_to(db, user.id, id) }
  claim every id, saved in result { identical(saved_offer(db, id), some(saved)) }
  claim if succeeds {
    every id: Text {
      if is_party_to(db, user.id, id) { result.has(id) }
    }
  }

  var found = Map<Text, Offer>()
  for row in db.offers.all_with_key(it => it.party, user.id) {
    invariant every id: Text {
      if is_party_to(db, user.id, id) { found.has(id) or _rest.rows_left().has(id) }
    }

    if read_offer(user, row.value()) is some(saved) { found[row.key()] = saved }
  }

  found
}

// The offers and counter-offers for the user to buy from this grower, by id.
pub fn offers_to_buy_from(db: State, user: User, grower_id: Str) -> Map<Text, Offer> {
  var found = offers(db, user)
  found.retain((_, it) => it.terms.buyer_id == user.id and it.terms.grower_id == grower_id)
  found
}

// The open offers and counter-offers that were sent to the user, by id.
pub fn offers_to_answer(db: State, user: User, now: Moment) -> Map<Text, Offer> {
  open_offers_in(db, user, now, it => it.waiting_for)
}

// The open offers and counter-offers for the user's own plants, by id. A buyer has none.
pub fn offers_on_own_stock(db: State, user: User, now: Moment) -> Map<Text, Offer> {
  open_offers_in(db, user, now, it => it.wants_stock_of)
}

// The open offers that an index has under the user's id. It has those that have expired too.
fn open_offers_in(
  db: State,
  user: User,
  now: Moment,
  index: fn(OfferIndexes) -> read store.Index<Text>,
) -> Map<Text, Offer> {
  var found = Map<Text, Offer>()
  for row in db.offers.all_with_key(index, user.id) {
    saved = read_offer(user, row.value()) else continue
    if saved.is_open(now) { found[row.key()] = saved }
  }

  found
}

// ## An offer's buyer
// All that a grower sees of a buyer comes from here.

// The buyer, at the address that the offer is for. Its grower only has their phone while it's open,
// or once it's accepted. So too their notes for the driver, but only until its day has passed.
pub fn buyer_of(db: State, user: User, saved: Offer, now: Moment) -> Profile {
  (buyer, place) = (db.profile_of(saved.terms.buyer_id), address_for(db, saved.terms))
  if user.id == saved.terms.buyer_id { return Profile { ..buyer, place } }

  has_phone = saved.is_open(now) or saved.outcome?.verdict == :accepted
  has_note = has_phone and not state.is_past(saved.terms.deliver_on, now)
  Profile {
    name: buyer.name,
    place,
    phone: if has_phone { buyer.phone } else { "" },
    note: if has_note { buyer.note } else { "" },
    trade: buyer.trade,
  }
}

// An offer that was saved without an address is for the buyer's current one.
pub fn address_for(db: State, terms: Terms) -> Place {
  terms.deliver_to else db.profile_of(terms.buyer_id).place
}

pub fn has_buyer_moved(db: State, terms: Terms) -> Bool {
  address_for(db, terms) != db.profile_of(terms.buyer_id).place
}
