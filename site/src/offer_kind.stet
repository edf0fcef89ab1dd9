// An offer's screen shows a buyer's offer or a grower's counter-offer. These are their words.
import ../../src/inbox { OfferDetails }

// `source_of_address` is the offer that the buyer gave their address with.
pub table Kind  | title: Str      | noun: Str       | source_of_address: Str {
  offer         | "Offer"         | "offer"         | "this offer"
  counter_offer | "Counter-offer" | "counter-offer" | "the first offer"
}

pub fn kind_of(offer: OfferDetails) -> Kind {
  if offer.first is none { :offer } else { :counter_offer }
}
