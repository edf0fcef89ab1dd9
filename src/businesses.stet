// A user's own business, which is a grower or a garden center.
import calls { Edit }
import server/backend { User }
import ../share/profile { Profile }
import ./access
import ./state { Business, State }

// This is none until the user has set one up.
export query mine(user: User, db: State) -> Profile? { db.businesses.get(user.id)?.profile }

export mutation set_up(user: User, edit db: State, profile: Profile) {
  if db.businesses.has(user.id) { fail calls.invalid("You've already set up your business.") }
  db.businesses.insert(user.id, Business { profile })
}

export mutation update(user: User, edit db: State, change: Edit<Profile>) -> Profile {
  saved = access.own_business(db, user)
  profile = change.over(saved.profile)
  if profile.is_grower() != saved.profile.is_grower() {
    fail calls.invalid("An account either grows or buys. To do both, create a second one.")
  }

  db.businesses.put(user.id, Business { profile })
  profile
}
