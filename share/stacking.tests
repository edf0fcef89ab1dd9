// Each tray's line is its position among those that are given.
fn stacked(heights: [Inches], cart_height: Inches, trays_per_shelf: ShelfSize) -> List<Cart> {
  trays = List.filled_by(heights.size, line => Tray { line, height: heights[line] })
  stack(trays, CartTerms { height: cart_height, trays_per_shelf, charge: 0 })
}

// The heights of the trays on each shelf, with a bar between carts.
fn sketch(carts: [Cart]) -> Text {
  carts
    .map(
      cart => cart.shelves.map(shelf => shelf.trays.map(it => "{it.height}").join("+")).join(" ")
    )
    .join(" | ")
}

expect stacked([], 60, 4).is_empty()
expect sketch(stacked([5, 20, 8, 20, 12], 60, 2)) == "20+20 12+8 5"

test "a cart can be filled to its very top, and one more inch takes another" {
  expect sketch(stacked([30, 20, 10], 60, 1)) == "30 20 10"
  expect sketch(stacked([30, 20, 11], 60, 1)) == "30 20 | 11"
  expect sketch(stacked([60, 60], 60, 1)) == "60 | 60"
}

test "a short shelf goes back to fill the gap on an earlier cart" {
  expect sketch(stacked([40, 40, 15, 15, 5], 60, 1)) == "40 15 5 | 40 15"
}

test "trays of one height stay in the order that they were given" {
  expect stacked([6, 9, 6, 9], 60, 4)[0].shelves[0].trays.map(it => it.line) == [1, 3, 0, 2]
}

// This loads one cart at a time, as a person would, with the tallest shelf that still fits.
fn load_by_hand(heights: [Inches], cart_height: Int, trays_per_shelf: ShelfSize) -> Text {
  tallest_first = heights.sorted().reversed()
  var waiting = List<List<Inches>>(), carts = List<Text>()
  for shelf in tallest_first.chunks(trays_per_shelf) { waiting.push(copy shelf) }

  while not waiting.is_empty() {
    var room = cart_height, loaded = List<Text>()
    while waiting.find_where(shelf => shelf[0] <= room) is some(next) {
      shelf = waiting.remove(next)
      room -= shelf[0]
      loaded.push(shelf.map(height => "{height}").join("+"))
    }

    carts.push(loaded.join(" "))
  }

  carts.join(" | ")
}

test "any trays are stacked as they would be by hand" (
  heights: List<Inches>,
  cart_height: Inches,
  trays_per_shelf: ShelfSize,
) {
  fitting = heights.filter(height => height <= cart_height)
  expect sketch(stacked(fitting, cart_height, trays_per_shelf))
    == load_by_hand(fitting, cart_height, trays_per_shelf)
}
