// What a grower can propose in answer to a buyer's order, which is called `first` here.
import ./orders { Line, Order, Picks }
import ./plants { Listed, Plant }
import ./profile { CartTerms }

// A counter-offer's day is at most this long after the buyer's.
pub const max_days_later = 30

// Today's cart, at no more than the first offer's charge.
pub fn cart_for(first: Order, today: CartTerms) -> CartTerms {
  CartTerms { ..today, charge: min(today.charge, first.cart.charge) }
}

// Today's listings, with each plant that's in the first offer at no more than its price there.
pub fn listings_for(first: Order, today: [Listed]) -> List<Listed> {
  claim result.size == today.size
  claim every i, listed in result {
    listed.id == today[i].id
      and listed.stock == today[i].stock
      and is_fairly_priced(first, listed.id, listed.plant, today[i].plant)
  }

  today.map(listed => Listed { ..listed, plant: plant_for(first, listed) })
}

fn plant_for(first: Order, listed: Listed) -> Plant {
  claim is_fairly_priced(first, listed.id, result, listed.plant)

  var price = listed.plant.price
  for line in first.lines {
    if line.is_for(listed.id, listed.plant) { price = min(price, line.plant.price) }
  }

  Plant { ..listed.plant, price }
}

// The plant is as it's listed, at the lowest of that price and any that the buyer offered for it.
pub spec fn is_fairly_priced(first: Order, listing_id: Str, plant: Plant, listed: Plant) -> Bool {
  plant == Plant { ..listed, price: plant.price }
    and plant.price <= listed.price
    and (every line in first.lines {
      not line.is_for(listing_id, listed) or plant.price <= line.plant.price
    })
    and (plant.price == listed.price or any line in first.lines {
      line.is_for(listing_id, listed) and plant.price == line.plant.price
    })
}

// The first offer's trays, as far as the grower still has them.
pub fn starting_picks(first: Order, today: [Listed]) -> Picks {
  var picks: Picks = Map()
  for listed in today {
    line = line_for(first, listed.id, listed.plant) else continue
    picks[listed.id] = min(line.trays, listed.stock)
  }

  picks
}

pub type Change = added(Line) | dropped(Line) | changed(was: Line, now: Line)

// Each plant that differs between the two orders. Those of the first offer come first.
pub fn changes(first: Order, counter: Order) -> List<Change> {
  spec has_no_listing_twice = every a in counter.lines {
    every b in counter.lines { a.listing_id != b.listing_id or a == b }
  }

  // Nothing that the buyer asked for is dropped or changed without their being told.
  claim every was in first.lines {
    counter.lines.has(was)
      or result.has(:dropped(was))
      or any now in counter.lines { result.has(:changed(was, now)) }
  }

  // Nor is anything slipped in.
  claim if has_no_listing_twice {
    every now in counter.lines {
      first.lines.has(now)
        or result.has(:added(now))
        or any was in first.lines { result.has(:changed(was, now)) }
    }
  }

  var found = List<Change>()
  for done, was in first.lines {
    invariant if has_no_listing_twice {
      every earlier in first.lines[..done] {
        every now in counter.lines {
          not now.is_for(earlier.listing_id, earlier.plant)
            or now == earlier
            or found.has(:changed(earlier, now))
        }
      }
    }

    match line_for(counter, was.listing_id, was.plant) {
      none => found.push(:dropped(was))
      some(now) => if now != was { found.push(:changed(was, now)) }
    }
  }

  for now in counter.lines {
    if line_for(first, now.listing_id, now.plant) is none { found.push(:added(now)) }
  }

  found
}

fn line_for(order: Order, listing_id: Str, plant: Plant) -> Line? {
  order.lines.first_where(line => line.is_for(listing_id, plant))
}
