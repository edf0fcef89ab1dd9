// Who may see and do what. Queries and mutations get their rows from these functions, and don't
// test the user themselves.
import calls
import server/backend { User }
import ./state { Business, State }

pub fn own_business(db: State, user: User) -> Business {
  db.businesses.get(user.id) else fail calls.forbidden("Set up your business first.")
}
