// Counts the carts that stacking.stet would load, without loading them. Finding the free rides asks
// this thousands of times, so it deals with all the shelves of one height at once.
import ./cart_model { alike, carts_needed, rooms_down_to, with_shelves }
import ./profile { CartTerms }
import ./units { Inches }

part proofs/cart_count

// How many trays there are of each height, by that height.
pub type Tally { pub readonly counts: [Int; 121] = [0; 121] }
  claim every count in @counts { count >= 0 }

pub fn Tally.new() -> Tally { Tally {} }
pub fn Tally.add(edit self, height: Inches, trays: Size) { @counts[height] += trays }

// Carts that are next to each other, and have the same height to spare.
data Run { carts: Int, room: Int }

// The room on each cart.
spec fn rooms_of(runs: [Run]) -> [Int] { runs.flat_map(run => alike(run.carts, run.room)) }

spec fn are_sound(runs: [Run]) -> Bool {
  every run in runs { run.carts >= 0 and run.room >= 0 }
}

pub fn Tally.carts(self, terms: CartTerms) -> Int {
  claim result == carts_needed(@counts, terms)

  // There could be a cart for every tray. Those that stay empty aren't counted.
  var runs: List<Run> = [Run { carts: @counts.sum(), room: terms.height }]
  var trays = 0
  for height in reverse 1..=terms.height {
    invariant trays == @counts[height + 1..terms.height + 1].sum()
    invariant are_sound(runs) and rooms_of(runs) == rooms_down_to(@counts, terms, height + 1)

    shelves_before = trays.ceil_div(terms.trays_per_shelf)
    trays += @counts[height]
    shelves = trays.ceil_div(terms.trays_per_shelf) - shelves_before
    if shelves > 0 { runs = load(runs, height, shelves) }
  }

  proof counts_the_loaded(runs, terms.height)
  runs.sum(run => if run.room < terms.height { run.carts } else { 0 })
}

// A run splits into the carts that take all they can, one that takes the last few, and the rest.
fn load(runs: [Run], height: Int, shelves: Int) -> List<Run> {
  proved require are_sound(runs) and height >= 1 and shelves >= 0
  claim are_sound(result) and rooms_of(result) == with_shelves(rooms_of(runs), height, shelves)

  var loaded = List<Run>(), left = shelves
  for done, run in runs {
    invariant left >= 0 and are_sound(loaded)
    invariant rooms_of(loaded) + with_shelves(rooms_of(runs[done..]), height, left)
      == with_shelves(rooms_of(runs), height, shelves)

    spec rest = rooms_of(runs[done + 1..])
    prove rooms_of(runs[done..]) == alike(run.carts, run.room) + rest
    per_cart = run.room / height
    if per_cart == 0 or left == 0 {
      proof if per_cart == 0 {
        cart_model.run_fills(run.carts, run.room, rest, height, left)
      }

      loaded.push(run)
      continue
    }

    filled = min(run.carts, left / per_cart)
    proof cart_model.alike_joins(filled, run.carts - filled, run.room)
    spec unfilled = alike(run.carts - filled, run.room) + rest
    proof cart_model.run_fills(filled, run.room, unfilled, height, left)
    left -= filled * per_cart
    if filled > 0 { loaded.push(Run { carts: filled, room: run.room % height }) }

    var untouched = run.carts - filled
    if untouched > 0 and left > 0 {
      proof cart_model.run_takes_the_last(untouched, run.room, rest, height, left)
      loaded.push(Run { carts: 1, room: run.room - left * height })
      (untouched, left) = (untouched - 1, 0)
    }

    if untouched > 0 { loaded.push(Run { carts: untouched, room: run.room }) }
  }

  loaded
}
