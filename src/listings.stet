// A grower's own listings.
import calls { Edit, Seen }
import server/backend { Now, Tx, User }
import ../share/plants { Listed, Plant, Supply }
import ../share/profile { CartTerms }
import ./access
import ./state { Listing, State }

// A buyer's page gets all of a grower's listings at once.
const max_listings = 500

// `open_offers` is how many offers and counter-offers are waiting on each listing, by its id, if
// any are.
pub data Inventory { cart: CartTerms, listings: List<Listed>, open_offers: Map<Text, Int> }

export query mine(user: User, now: Now, db: State) -> Inventory {
  cart = access.own_cart(db, user)
  var open_offers = Map<Text, Int>()
  for _, offer in access.offers_on_own_stock(db, user, now) {
    for line in offer.terms.order.lines { open_offers.get_or_insert(line.listing_id, 0) += 1 }
  }

  Inventory { cart, listings: access.listings_of(db, user.id), open_offers }
}

export mutation add(user: User, edit db: State, edit tx: Tx, supply: Supply) -> Text {
  check_fits(supply.plant, access.own_cart(db, user))
  if db.listings.count_under(user.id) >= max_listings {
    fail calls.invalid("You can have {max_listings} listings. Remove one to make room for this.")
  }

  id = tx.new_id()
  db.listings.insert((user.id, id), Listing { plant: supply.plant, stock: supply.stock })
  id
}

// A sale changes the stock, so the Edit stops an old form from putting sold trays back.
export mutation update(user: User, edit db: State, id: Text, change: Edit<Supply>) -> Supply {
  cart = access.own_cart(db, user)
  saved = access.own_listing(db, user, id)
  supply = change.over(Supply { plant: saved.plant, stock: saved.stock })
  check_fits(supply.plant, cart)
  db.listings.put((user.id, id), Listing { plant: supply.plant, stock: supply.stock })
  supply
}

// A form is only saved if the stock is still what it began with, and then saves just what was
// typed. This is only here to be proved.
pub fn refuses_an_old_form(
  user: User,
  edit db: State,
  id: Text,
  shown: Supply,
  typed: Supply,
) -> Bool fails nothing {
  claim result

  stock_before = db.listings.get((user.id, id))?.stock
  _ = update(user, edit db, id, Edit.of(shown, typed)) catch _ {
    return db.listings.get((user.id, id))?.stock == stock_before
  }

  stock_before == shown.stock and db.listings.get((user.id, id))?.stock == typed.stock
}

export mutation remove(user: User, edit db: State, seen: Seen<Listed>) {
  _ = access.own_cart(db, user)
  id = seen.value.id
  seen.check_unchanged(access.own_listing(db, user, id).shown(id))
  db.listings.remove((user.id, id))
}

fn check_fits(plant: Plant, cart: CartTerms) {
  if plant.height > cart.height {
    fail calls.invalid("That's taller than your {cart.height}-inch cart.", field: "plant.height")
  }
}
