// Closing an offer or a counter-offer: its sender withdraws it, or the other side accepts or
// declines it. Its terms never change and it's closed only once, so its id is enough to say what
// the person decided on.
import calls
import server/backend { Tx, User }
import server/private_rows { Private }
import ../share/profile { Note }
import ./access
import ./offer_mail { Event }
import ./selling
import ./state { Offer, Outcome, State, Terms, Verdict }

// This is one transaction, so no other sale can come between looking at the stock and taking it.
export mutation accept(user: User, edit db: State, edit tx: Tx, id: Text, reply: Note) {
  terms = terms_to_close(db, user, id, :accepted, tx.now)
  if selling.refusal(db, terms, tx.now) is some(reason) {
    fail calls.invalid("This offer can't be accepted. {reason}")
  }

  selling.take_stock(edit db, terms.grower_id, terms.order)
  close(edit db, id, terms, Outcome { verdict: :accepted, reply, at: tx.now })
  event: Event = if terms.is_counter() { :counter_accepted } else { :accepted }
  offer_mail.tell(db, edit tx, terms.sender_id(), id, event)
}

export mutation decline(user: User, edit db: State, edit tx: Tx, id: Text, reply: Note) {
  terms = terms_to_close(db, user, id, :declined, tx.now)
  close(edit db, id, terms, Outcome { verdict: :declined, reply, at: tx.now })
  event: Event = if terms.is_counter() { :counter_declined } else { :declined }
  offer_mail.tell(db, edit tx, terms.sender_id(), id, event)
}

export mutation withdraw(user: User, edit db: State, edit tx: Tx, id: Text) {
  terms = terms_to_close(db, user, id, :withdrawn, tx.now)
  close(edit db, id, terms, Outcome { verdict: :withdrawn, reply: "", at: tx.now })
  event: Event = if terms.is_counter() { :counter_withdrawn } else { :withdrawn }
  offer_mail.tell(db, edit tx, terms.recipient_id(), id, event)
}

// This refuses an offer that isn't open, and says why.
pub fn terms_to_close(db: State, user: User, id: Str, verdict: Verdict, now: Moment) -> Terms {
  offer = access.offer_to_close(db, user, id, verdict)
  if offer.outcome is some(outcome) {
    fail calls.invalid("This offer has already been {outcome.verdict.name}.")
  }

  if state.is_past(offer.terms.deliver_on, now) {
    fail calls.invalid("This offer has expired. Its delivery day has passed.")
  }

  offer.terms
}

fn close(edit db: State, id: Str, terms: Terms, outcome: Outcome) {
  db.offers.put(id, Private(terms.buyer_id, Offer { terms, outcome }))
}

// A good offer is never turned away, and no other gets through. This is only here to be proved. As
// claims on `accept` itself, these get in the way of proving the store's rules.
pub fn accepts_just_good_offers(user: User, edit db: State, edit tx: Tx, id: Text, reply: Note) {
  claim succeeds == may_accept(old db, user, id, old tx.now)
  claim if succeeds { access.saved_offer(db, id)?.outcome?.verdict == :accepted }

  accept(user, edit db, edit tx, id, reply)
}

// The offer was sent to this user, is still waiting, and can be filled.
spec fn may_accept(db: State, user: User, id: Str, now: Moment) -> Bool {
  offer = access.saved_offer(db, id) else return false
  Terms { buyer_id, grower_id, counter_to, .. } = offer.terms
  user.id == (if counter_to is none { grower_id } else { buyer_id })
    and offer.outcome is none
    and selling.can_be_sold(db, offer.terms, now)
}
