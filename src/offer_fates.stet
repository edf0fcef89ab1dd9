// What has become of an offer, as the claims in inbox.stet and secrets.stet put it. Only proofs use
// these. They're written apart from `Offer.is_open` and `access.buyer_of`, which they check.
import ./state { Offer }

// The offer is open or accepted, and its day hasn't passed.
pub fn may_yet_be_delivered(offer: Offer, now: Moment) -> Bool {
  offer.outcome?.verdict is none | some(:accepted)
    and not state.is_past(offer.terms.deliver_on, now)
}

// The offer was declined, withdrawn or countered, or has expired.
pub fn ended_unsold(offer: Offer, now: Moment) -> Bool {
  claim result == (offer.outcome?.verdict != :accepted and not may_yet_be_delivered(offer, now))

  match offer.outcome {
    some(outcome) => outcome.verdict is :declined | :withdrawn | :countered
    none => state.is_past(offer.terms.deliver_on, now)
  }
}
