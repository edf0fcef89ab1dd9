// What `State.rules` asks of a change to the businesses, the listings or the picks.
import ./state { State }

pub fn only_own_business(before: State, after: State, user_id: Str) -> Bool {
  after.businesses.all_changes(before.businesses, (id, _, _) => id == user_id)
}

// Removing a business counts as changing its trade.
pub fn keep_their_trade(before: State, after: State) -> Bool {
  after.businesses.all_changes(before.businesses, (_, was, now) => {
    was is none or was?.profile.is_grower() == now?.profile.is_grower()
  })
}

pub fn only_own_listings(before: State, after: State, user_id: Str) -> Bool {
  after.listings.all_changes(before.listings, (key, _, _) => key.0 == user_id)
}

// This can be broken by a taller tray, or by a lower cart.
pub fn trays_fit(before: State, after: State) -> Bool {
  none_too_tall = after.listings.all_changes(before.listings, (key, was, now) => {
    height = now?.plant.height else return true
    height == was?.plant.height or (after.cart_of(key.0) is some(cart) and height <= cart.height)
  })

  none_too_low = after.businesses.all_changes(before.businesses, (id, _, _) => {
    cart = after.cart_of(id) else return true
    after.listings.all().under(id).values().all(listing => listing.plant.height <= cart.height)
  })

  none_too_tall and none_too_low
}

pub fn only_own_picks(before: State, after: State, user_id: Str) -> Bool {
  after.picks.all_changes(before.picks, (key, _, now) => {
    key.0 == user_id and (now is none or now?.owner == user_id)
  })
}
