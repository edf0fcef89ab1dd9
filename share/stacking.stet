// Stacks trays onto shelves, and shelves onto carts. The page stacks a buyer's picks as they
// change, and the server stacks them again for an offer.
import ./cart_model { alike, carts_needed, one_by_one }
import ./profile { CartTerms, ShelfSize }
import ./units { Inches }

part proofs/stacking

// `line` says which of an order's lines the tray is from.
pub data Tray { line: Int, height: Inches }

pub data Shelf { height: Inches, trays: List<Tray> }

// The shelves go from the bottom up.
pub data Cart { shelves: List<Shelf> }

pub fn Cart.height(self) -> Int { @shelves.sum(shelf => Int(shelf.height)) }

pub fn stack(trays: [Tray], terms: CartTerms) -> List<Cart> {
  require trays.all(tray => tray.height <= terms.height)

  // No cart is empty or too tall, and no shelf is too full.
  claim every cart in result {
    not cart.shelves.is_empty()
      and cart.shelves.sum(shelf => Int(shelf.height)) <= terms.height
      and every shelf in cart.shelves { is_sound(shelf, terms.trays_per_shelf) }
  }

  // The tallest go first: no tray could move to a taller shelf, into a gap or for a shorter tray.
  claim every cart in result {
    every other_cart in result {
      every taller in cart.shelves {
        every lower in other_cart.shelves {
          if taller.height > lower.height {
            is_full_down_to(taller, terms.trays_per_shelf, lower.height)
          }
        }
      }
    }
  }

  // On each cart, the shelves get no taller from the bottom up.
  claim every cart in result { is_tallest_first(cart.shelves) }

  // Nobody pays for a later cart to carry a shelf that an earlier one has room for.
  claim wastes_no_gap(result, terms.height)

  // No tray is left behind, or loaded twice.
  claim every tray: Tray {
    result.sum(cart => copies_on(cart.shelves, tray)) == trays.count(other => other == tray)
  }

  claim result.sum(cart => trays_on(cart.shelves)) == trays.size
  claim result.size <= trays.size

  // The number of carts depends only on how many trays there are of each height.
  claim result.size == carts_needed(counts_of(trays), terms)

  shelves = fill_shelves(trays, terms.trays_per_shelf)
  carts = load_carts(shelves, terms.height)
  proof follows_the_model(trays, shelves, carts, terms)
  carts
}

// How many trays there are of each height, by that height.
pub spec fn counts_of(trays: [Tray]) -> [Int] {
  claim result.size == 121
  claim every height in 0..121 { result[height] == trays.count(tray => tray.height == height) }

  range_list(0, 121).map(height => trays.count(tray => tray.height == height))
}

// A shelf is within its tray count, and is exactly as tall as its tallest tray.
spec fn is_sound(shelf: Shelf, size: Int) -> Bool {
  1 <= shelf.trays.size <= size
    and shelf.trays[0].height == shelf.height
    and every tray in shelf.trays { tray.height <= shelf.height }
}

spec fn is_full_down_to(shelf: Shelf, size: Int, height: Int) -> Bool {
  shelf.trays.size == size and every tray in shelf.trays { tray.height >= height }
}

spec fn is_tallest_first(shelves: [Shelf]) -> Bool {
  every j in 0..shelves.size {
    every i in 0..j { shelves[i].height >= shelves[j].height }
  }
}

spec fn wastes_no_gap(carts: [Cart], cart_height: Int) -> Bool {
  every later in 0..carts.size {
    every earlier in 0..later {
      every shelf in carts[later].shelves { carts[earlier].height() + shelf.height > cart_height }
    }
  }
}

pub spec fn trays_on(shelves: [Shelf]) -> Int { shelves.sum(shelf => shelf.trays.size) }

spec fn copies_on(shelves: [Shelf], tray: Tray) -> Int {
  shelves.sum(shelf => shelf.trays.count(other => other == tray))
}

// The tallest trays share a shelf, then the next tallest, and so on. That wastes the least height.
fn fill_shelves(trays: [Tray], size: ShelfSize) -> List<Shelf> {
  claim every shelf in result { is_sound(shelf, size) }
  claim every shelf in result {
    any tray in trays { tray.height == shelf.height }
  }

  claim every j in 0..result.size {
    every i in 0..j { is_full_down_to(result[i], size, result[j].height) }
  }

  claim every tray: Tray {
    copies_on(result, tray) == trays.count(other => other == tray)
  }

  claim trays_on(result) == trays.size and result.size <= trays.size
  claim is_tallest_first(result)
  claim are_filled_from(result, trays, size)

  tallest_first = trays.sorted_by(tray => -tray.height)
  var shelves = List<Shelf>()
  for done, tray in tallest_first {
    invariant every shelf in shelves { is_sound(shelf, size) }
    invariant every shelf in shelves {
      any other in trays { other.height == shelf.height }
    }

    invariant every other: Tray {
      copies_on(shelves, other) == tallest_first[..done].count(it => it == other)
    }

    invariant every i in 0..shelves.size - 1 { shelves[i].trays.size == size }
    invariant every j in 0..shelves.size {
      every i in 0..j { is_full_down_to(shelves[i], size, shelves[j].height) }
    }

    invariant every shelf in shelves {
      every other in shelf.trays { done > 0 and other.height >= tallest_first[done - 1].height }
    }

    invariant done == (shelves.size - 1) * size + (shelves.last()?.trays.size else size)
    invariant every i, shelf in shelves {
      i * size < done and shelf.height == tallest_first[i * size].height
    }

    if shelves.last() is some(last) and last.trays.size < size {
      shelves[shelves.size - 1].trays.push(tray)
    } else {
      shelves.push(Shelf { height: tray.height, trays: [tray] })
    }
  }

  prove every i, shelf in shelves { is_height_at(shelf.height, trays, i * size) } by {
    tallest_come_first(tallest_first, trays, i * size)
  }

  shelves
}

// Each shelf goes on the first cart that has room, so short ones fill the gaps over tall ones.
fn load_carts(shelves: [Shelf], cart_height: Inches) -> List<Cart> {
  proved require every shelf in shelves { shelf.height <= cart_height }
  claim every cart in result { not cart.shelves.is_empty() and cart.height() <= cart_height }
  claim every cart in result {
    every shelf in cart.shelves { shelves.has(shelf) }
  }

  claim every tray: Tray {
    result.sum(cart => copies_on(cart.shelves, tray)) == copies_on(shelves, tray)
  }

  claim result.sum(cart => trays_on(cart.shelves)) == trays_on(shelves)
  claim result.size <= shelves.size
  claim wastes_no_gap(result, cart_height)
  claim are_loaded_from(result, shelves, cart_height)
  claim if is_tallest_first(shelves) {
    every cart in result { is_tallest_first(cart.shelves) }
  }

  var carts = List<Cart>()
  for done, shelf in shelves {
    invariant carts.size <= done and are_loaded_from(carts, shelves[..done], cart_height)
    invariant if is_tallest_first(shelves) {
      every cart in carts {
        is_tallest_first(cart.shelves)
          and every lower in cart.shelves { done > 0 and lower.height >= shelves[done - 1].height }
      }
    }

    spec before = carts
    match carts.find_where(cart => cart.height() + shelf.height <= cart_height) {
      some(roomy) => carts[roomy].shelves.push(shelf)
      none => carts.push(Cart { shelves: [shelf] })
    }

    proof loads_one_more(before, carts, shelves[..done], shelf, cart_height)
  }

  carts
}
