// Counts the carts that stacking.stet would load, without loading them. Finding the free rides asks
// this thousands of times, so it deals with all the shelves of one height at once.
import ./profile { CartTerms }
import ./units { Inches }

// How many trays there are of each height, by that height.
pub type Tally { counts: [Int; 121] = [0; 121] }

pub fn Tally.new() -> Tally { Tally {} }
pub fn Tally.add(edit self, height: Inches, trays: Int) { @counts[height] += trays }

// Carts that are next to each other, and have the same height to spare.
data Run { carts: Int, room: Int }

pub fn Tally.carts(self, terms: CartTerms) -> Int {
  // There could be a cart for every tray. Those that stay empty aren't counted.
  var runs: List<Run> = [Run { carts: @counts.sum(), room: terms.height }]
  var trays = 0
  for height in reverse 1..=terms.height {
    shelves_before = trays.ceil_div(terms.trays_per_shelf)
    trays += @counts[height]
    shelves = trays.ceil_div(terms.trays_per_shelf) - shelves_before
    if shelves > 0 { runs = load(runs, height, shelves) }
  }

  runs.sum(run => if run.room < terms.height { run.carts } else { 0 })
}

// A run splits into the carts that take all they can, one that takes the last few, and the rest.
fn load(runs: [Run], height: Int, shelves: Int) -> List<Run> {
  var loaded = List<Run>(), left = shelves
  for run in runs {
    per_cart = run.room / height
    if per_cart == 0 or left == 0 {
      loaded.push(run)
      continue
    }

    filled = min(run.carts, left / per_cart)
    left -= filled * per_cart
    if filled > 0 { loaded.push(Run { carts: filled, room: run.room % height }) }

    var untouched = run.carts - filled
    if untouched > 0 and left > 0 {
      loaded.push(Run { carts: 1, room: run.room - left * height })
      (untouched, left) = (untouched - 1, 0)
    }

    if untouched > 0 { loaded.push(Run { carts: untouched, room: run.room }) }
  }

  loaded
}
