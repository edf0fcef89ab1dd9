// The trays that a buyer wants from one grower, and what they cost once they're delivered.
import bytes { Bytes }
import json { Json }
import ./cart_model { carts_needed }
import ./plants { Listed, Plant, are_distinct }
import ./profile { CartTerms }
import ./stacking { Cart, Tray }
import ./units { Usd }

// This is about a truckload. It keeps an order quick to stack and to draw.
pub const max_trays = 1_000

pub const too_many_trays = "An offer can have up to {max_trays.with_commas()} trays."

pub type TrayCount = Int where 0 <= it <= max_trays, "Enter from 0 to 1,000 trays."

// How many trays a buyer has picked, by the listing's id.
pub type Picks = Map<Text, TrayCount>

pub data Line { listing_id: Text, plant: Plant, trays: TrayCount } where trays > 0

pub data Order { cart: CartTerms, lines: List<Line> }
  where lines.all(line => line.plant.height <= cart.height)

// The tallest plant comes first. A pick whose listing has been removed is left out.
pub fn order_of(cart: CartTerms, listings: [Listed], picks: Picks) -> Order {
  claim result.cart == cart
  claim every line in result.lines {
    any listed in listings { listed.id == line.listing_id and listed.plant == line.plant }
  }

  // Each line has just the count that was picked, and no pick is left out or put in twice.
  claim every line in result.lines { picks.get(line.listing_id) == line.trays }
  claim if are_distinct(listings) {
    every listed in listings { result.trays_of(listed.id) == (picks.get(listed.id) else 0) }
  }

  claim has_heights_of(result.lines, listings, picks)
  claim every i in 1..result.lines.size {
    result.lines[i - 1].plant.height >= result.lines[i].plant.height
  }

  var lines = List<Line>()
  for done, listed in listings {
    invariant if are_distinct(listings) {
      every id: Text {
        trays_in(lines, id)
          == if listings[..done].any(it => it.id == id) { picks.get(id) else 0 } else { 0 }
      }
    }

    trays = picks.get(listed.id) else 0
    if trays > 0 {
      lines.push(Line { listing_id: listed.id, plant: listed.plant, trays })
    }
  }

  lines.sort_by(line => -line.plant.height)
  Order { cart, lines }
}

// The lines have as many trays of each height as were picked.
pub spec fn has_heights_of(lines: [Line], listings: [Listed], picks: Picks) -> Bool {
  every height in 0..121 {
    trays_of_height(lines, height) == listings.sum(it => picked_of_height(it, picks, height))
  }
}

pub spec fn picked_of_height(listed: Listed, picks: Picks, height: Int) -> Int {
  if listed.plant.height == height { picks.get(listed.id) else 0 } else { 0 }
}

// The claims and the store's rules add the lines up for themselves, so that they check this.
pub fn Order.tray_count(self) -> Int { @lines.sum(line => Int(line.trays)) }

pub fn Order.trays_of(self, listing_id: Str) -> Int { trays_in(@lines, listing_id) }

pub fn trays_in(lines: [Line], listing_id: Str) -> Int {
  lines.sum(line => if line.listing_id == listing_id { Int(line.trays) } else { 0 })
}

// How many trays there are of each height, by that height.
pub spec fn Order.counts(self) -> [Int] {
  claim result.size == 121
  claim every height in 0..121 { result[height] == trays_of_height(@lines, height) }

  range_list(0, 121).map(height => trays_of_height(@lines, height))
}

pub spec fn trays_of_height(lines: [Line], height: Int) -> Int {
  lines.sum(line => if line.plant.height == height { Int(line.trays) } else { 0 })
}

pub fn Order.trays(self) -> List<Tray> {
  // Each line gives just as many trays as it asks for, and they're of its plant's height.
  claim every index, line in @lines {
    result.count(tray => tray == Tray { line: index, height: line.plant.height }) == line.trays
  }

  claim result.size == @lines.sum(line => Int(line.trays))
  claim every height in 0..121 {
    result.count(tray => tray.height == height) == trays_of_height(@lines, height)
  }

  var trays = List<Tray>()
  for index, line in @lines {
    trays.grow_by(line.trays, Tray { line: index, height: line.plant.height })
  }

  trays
}

pub fn Order.carts(self) -> List<Cart> { stacking.stack(@trays(), @cart) }

// Only this file can make a bill or change one, so no screen can work out a cost of its own.
pub type Bill {
  pub readonly trays: Int,
  pub readonly carts: Int,
  pub readonly plants: Usd,
  pub readonly delivery: Usd,
}

pub Bill is Json
pub Bill is Bytes

pub fn Order.bill(self) -> Bill {
  // Delivery is the charge for each cart that's drawn, and the plants cost their price a tray.
  claim result.carts == @carts().size and result.carts == carts_needed(@counts(), @cart)
  claim result.delivery.units == @cart.charge.units * result.carts
  claim result.plants.units == @lines.sum(line => line.plant.price.units * line.trays)

  // Nobody pays for a tray that isn't on a cart, or for a cart that carries nothing.
  claim result.trays == @lines.sum(line => Int(line.trays))
  claim result.trays == @carts().sum(cart => stacking.trays_on(cart.shelves))
  claim result.carts <= result.trays and (result.carts == 0) == @lines.is_empty()

  carts = @carts().size
  Bill {
    trays: @tray_count(),
    carts,
    plants: @lines.sum(line => line.cost()),
    delivery: @cart.charge * carts,
  }
}

// A listing that has become another plant doesn't match its old line.
pub fn Line.is_for(self, listing_id: Str, plant: Plant) -> Bool {
  @listing_id == listing_id and @plant.is_same_as(plant)
}

pub fn Line.cost(self) -> Usd {
  claim result.units == @plant.price.units * @trays

  @plant.price * @trays
}

pub fn Bill.total(self) -> Usd {
  claim result.units == @plants.units + @delivery.units

  @plants + @delivery
}

// The average cost of a tray, with its delivery.
pub fn Bill.per_tray(self) -> Usd {
  claim is_nearest_share(result.units, @plants.units + @delivery.units, @trays)

  share(@total(), @trays)
}

// Every tray bears the same part of the delivery charge, whatever its height.
pub fn Bill.delivery_per_tray(self) -> Usd {
  claim is_nearest_share(result.units, @delivery.units, @trays)

  share(@delivery, @trays)
}

pub fn Bill.delivered_price(self, plant: Plant) -> Usd {
  claim is_nearest_share(result.units - plant.price.units, @delivery.units, @trays)

  plant.price + @delivery_per_tray()
}

// The bill for a cart that's full of just this plant, which lets a buyer compare growers.
pub fn full_cart_bill(plant: Plant, cart: CartTerms) -> Bill {
  trays = cart.height / plant.height * cart.trays_per_shelf
  Bill { trays, carts: 1, plants: plant.price * trays, delivery: cart.charge }
}

// A tray's share is to the nearest cent. With no trays there's nothing to pay.
spec fn is_nearest_share(cents: Int, all_cents: Int, trays: Int) -> Bool {
  if trays > 0 { -trays <= 2 * (cents * trays - all_cents) <= trays } else { cents == 0 }
}

fn share(amount: Usd, trays: Int) -> Usd {
  claim is_nearest_share(result.units, amount.units, trays)

  if trays < 1 { 0 } else { amount.div(trays, :half_up) }
}
