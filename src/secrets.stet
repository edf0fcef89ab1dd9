// Proofs that a query's reply, or its refusal, doesn't depend on what's private to someone else.
// Each asks once, changes the secret, and asks again. Nothing calls them.
import calls { CallError }
import error
import server/backend { Now, User }
import server/private_rows { Private }
import ../share/orders { Picks }
import ../share/profile { Note, Phone }
import ./access
import ./inbox
import ./offer_fates { ended_unsold, may_yet_be_delivered }
import ./picks
import ./state { Offer, State }

type Reply<T> = sent(T) | refused(CallError) | failed(error.Error)

fn reply_of<T>(query: fn() -> T fails CallError | error.Error) -> Reply<T> {
  :sent(query() catch failure {
    return match failure {
      CallError(refusal) => :refused(refusal)
      error.Error(fault) => :failed(fault)
    }
  })
}

// Another buyer's picks make no difference to those that a user is shown.
pub fn hides_picks(
  user: User,
  edit db: State,
  grower_id: Text,
  key: (Text, Text),
  secret: Private<Picks>,
) -> ProofOnly<Bool> fails nothing {
  claim result

  if key.0 == user.id { return proof_only(true) }
  before = reply_of(() => picks.from_grower(user, db, grower_id))
  db.picks.put(key, secret)
  after = reply_of(() => picks.from_grower(user, db, grower_id))
  proof_only(identical(before, after))
}

// Asking for someone else's offer is just like asking for one that doesn't exist.
pub fn hides_an_offer(
  user: User,
  now: Now,
  edit db: State,
  id: Text,
  secret: Offer,
) -> ProofOnly<Bool> fails nothing {
  claim result

  if user.id == secret.terms.buyer_id or user.id == secret.terms.grower_id {
    return proof_only(true)
  }

  db.offers.remove(id)
  before = reply_of(() => inbox.one(user, now, db, id))
  db.offers.put(id, Private(secret.terms.buyer_id, secret))
  after = reply_of(() => inbox.one(user, now, db, id))
  proof_only(identical(before, after))
}

// With no delivery to come, nothing in an offer depends on its buyer's notes for the driver. If it
// has ended unsold, nothing depends on their phone either.
pub fn hides_a_buyers_contact(
  user: User,
  now: Now,
  edit db: State,
  id: Text,
  phone: Phone,
  note: Note,
) -> ProofOnly<Bool> fails nothing {
  claim result

  stored = db.offers.get(id) else return proof_only(true)
  offer = access.read_offer(user, stored) else return proof_only(true)
  buyer_id = offer.terms.buyer_id
  if user.id == buyer_id or may_yet_be_delivered(offer, now) { return proof_only(true) }
  var buyer = db.businesses.get(buyer_id) else return proof_only(true)
  before = reply_of(() => inbox.one(user, now, db, id))
  buyer.profile.note = note
  if ended_unsold(offer, now) { buyer.profile.phone = phone }
  db.businesses.put(buyer_id, buyer)
  after = reply_of(() => inbox.one(user, now, db, id))
  proof_only(identical(before, after))
}
