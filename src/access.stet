// Who may see and do what. Queries and mutations get their rows from these functions, and don't
// test the user themselves.
import calls
import server/backend { User }
import ../share/plants { Listed }
import ../share/profile { CartTerms }
import ./state { Business, Listing, State }

// ## Businesses

pub fn own_business(db: State, user: User) -> Business {
  db.businesses.get(user.id) else fail calls.forbidden("Set up your business first.")
}

// This refuses anyone who isn't a grower.
pub fn own_cart(db: State, user: User) -> CartTerms {
  db.cart_of(user.id) else fail calls.forbidden("That's only for growers.")
}

// ## Listings
// Everyone who is signed in may read every listing, but only its grower may change it.

pub fn listings_of(db: State, grower_id: Str) -> List<Listed> {
  db.listings.all().under(grower_id).map(row => row.value().shown(row.key().1))
}

pub fn own_listing(db: State, user: User, id: Str) -> Listing {
  db.listings.get((user.id, id)) else fail calls.not_found("You have no such listing.")
}
