// What a grower can propose in answer to a buyer's order, which is called `first` here.
import ./orders { Line, Order, Picks }
import ./plants { Listed, Plant }
import ./profile { CartTerms }

// A counter-offer's day is at most this long after the buyer's.
pub const max_days_later = 30

// Today's cart, at no more than the first offer's charge.
pub fn cart_for(first: Order, today: CartTerms) -> CartTerms {
  CartTerms { ..today, charge: min(today.charge, first.cart.charge) }
}

// Today's listings, with each plant that's in the first offer at no more than its price there.
pub fn listings_for(first: Order, today: [Listed]) -> List<Listed> {
  today.map(listed => {
    line = line_for(first, listed.id, listed.plant) else return listed
    price = min(listed.plant.price, line.plant.price)
    Listed { ..listed, plant: Plant { ..listed.plant, price } }
  })
}

// The first offer's trays, as far as the grower still has them.
pub fn starting_picks(first: Order, today: [Listed]) -> Picks {
  var picks: Picks = Map()
  for listed in today {
    line = line_for(first, listed.id, listed.plant) else continue
    picks[listed.id] = min(line.trays, listed.stock)
  }

  picks
}

pub type Change = added(Line) | dropped(Line) | changed(was: Line, now: Line)

// Each plant that differs between the two orders. Those of the first offer come first.
pub fn changes(first: Order, counter: Order) -> List<Change> {
  var found = List<Change>()
  for was in first.lines {
    match line_for(counter, was.listing_id, was.plant) {
      none => found.push(:dropped(was))
      some(now) => if now != was { found.push(:changed(was, now)) }
    }
  }

  for now in counter.lines {
    if line_for(first, now.listing_id, now.plant) is none { found.push(:added(now)) }
  }

  found
}

// A listing that has become another plant doesn't match its old line.
fn line_for(order: Order, listing_id: Str, plant: Plant) -> Line? {
  order.lines.first_where(line => line.listing_id == listing_id and line.plant.is_same_as(plant))
}
