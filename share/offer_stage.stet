// How far an offer or a counter-offer has got.

// An offer is `blocked` while it's open and the grower can't fill it.
pub type Stage = waiting | blocked | accepted | declined | withdrawn | countered | expired

// This is the server's `Offer.is_open`, for code that has only the stage.
pub fn Stage.is_open(self) -> Bool { self is :waiting | :blocked }
