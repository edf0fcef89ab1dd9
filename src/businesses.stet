// A user's own business, which is a grower or a garden center.
import calls { Edit }
import server/backend { User }
import ../share/profile { CartTerms, Profile }
import ./access
import ./state { Business, Listing, State }

// This is none until the user has set one up.
export query mine(user: User, db: State) -> Profile? { db.businesses.get(user.id)?.profile }

export mutation set_up(user: User, edit db: State, profile: Profile) {
  if db.businesses.has(user.id) { fail calls.invalid("You've already set up your business.") }
  save(edit db, user.id, profile)
}

export mutation update(user: User, edit db: State, change: Edit<Profile>) -> Profile {
  saved = access.own_business(db, user)
  profile = change.over(saved.profile)
  if profile.is_grower() != saved.profile.is_grower() {
    fail calls.invalid("An account either grows or buys. To do both, create a second one.")
  }

  save(edit db, user.id, profile)
  profile
}

fn save(edit db: State, id: Str, profile: Profile) {
  if profile.cart() is some(cart) { check_holds_listings(db, id, cart) }
  db.businesses.put(id, Business { profile })
}

fn check_holds_listings(db: State, grower_id: Str, cart: CartTerms) {
  listings = db.listings.all().under(grower_id).values()
  if listings.first_where(it => it.plant.height > cart.height) is some(Listing { plant, .. }) {
    fail calls.invalid(
      "{plant.name} is {plant.height} inches tall. Change or remove that listing first.",
      field: "trade.grower.height",
    )
  }
}
