// The trays that a buyer has picked from each grower, and hasn't yet made an offer for. Picking a
// tray doesn't reserve it.
import calls
import server/backend { User }
import server/private_rows { Private }
import ../share/orders { Picks, TrayCount, max_trays, too_many_trays }
import ./access
import ./state { State }

export query from_grower(user: User, db: State, grower_id: Text) -> Picks {
  access.own_picks(db, user, grower_id)
}

// How many trays the user has picked, by the grower's id.
export query totals(user: User, db: State) -> Map<Text, Int> {
  grower_ids = db.picks.all().under(user.id).keys().map(key => key.1)
  Map.of(grower_ids, id => (id, total(access.own_picks(db, user, id))))
}

// This takes the new count and not a step, since the screen may be out of date.
export mutation set(
  user: User,
  edit db: State,
  listing_id: Text,
  grower_id: Text,
  trays: TrayCount,
) {
  access.check_is_buyer(db, user)
  listing = access.listing(db, grower_id, listing_id)
  var picks = access.own_picks(db, user, grower_id)

  // Stock may have been sold since it was picked, and the buyer has to be able to come down to it.
  if trays > listing.stock and trays > (picks.get(listing_id) else 0) {
    fail calls.invalid(listing.describe_stock())
  }

  picks[listing_id] = trays
  save(edit db, user, grower_id, picks)
}

export mutation clear(user: User, edit db: State, grower_id: Text) {
  db.picks.remove((user.id, grower_id))
}

// Picks an earlier offer's trays again, on top of any other picks, to reorder or to amend it.
export mutation repeat(user: User, edit db: State, offer_id: Text) {
  terms = access.offer(db, user, offer_id).terms
  access.check_is_buyer(db, user)
  lines = terms.order.lines.filter(line => db.listings.has((terms.grower_id, line.listing_id)))
  if lines.is_empty() {
    fail calls.invalid("None of those plants are on the board now.")
  }

  var picks = access.own_picks(db, user, terms.grower_id)
  for line in lines { picks[line.listing_id] = line.trays }
  save(edit db, user, terms.grower_id, picks)
}

fn save(edit db: State, user: User, grower_id: Str, take picks: Picks) {
  picks.retain((_, trays) => trays > 0)
  check_total(total(picks))
  if picks.is_empty() {
    db.picks.remove((user.id, grower_id))
  } else {
    db.picks.put((user.id, grower_id), Private(user.id, picks))
  }
}

pub fn check_total(trays: Int) {
  if trays > max_trays { fail calls.invalid(too_many_trays) }
}

fn total(picks: Picks) -> Int { picks.values().sum(trays => Int(trays)) }
