import ./orders { cart, listing, order_of, picks_of }

const listed = [
  listing("rose", 25, 40, stock: 9),
  listing("sage", 12, 18, stock: 20),
  listing("pansy", 5, 12.5, stock: 40),
]

fn first_order() -> Order {
  order_of(cart, listed, picks_of([("rose", 8), ("pansy", 8)]))
}

fn describe(order: Order) -> List<Text> {
  order.lines.map(line => "{line.trays} {line.plant.name} at {line.plant.price}")
}

fn start_from(today: [Listed]) -> List<Text> {
  first = first_order()
  describe(order_of(cart, listings_for(first, today), starting_picks(first, today)))
}

test "a kept plant and a cart cost the lower of two prices, and any other plant its listed one" {
  today = [listing("rose", 26, 50), listing("sage", 12, 20), listing("pansy", 5, 11)]
  order = order_of(
    cart_for(first_order(), CartTerms { ..cart, charge: 60 }),
    listings_for(first_order(), today),
    picks_of([("rose", 8), ("pansy", 8), ("sage", 1)]),
  )

  expect describe(order) == ["8 rose at 40.00", "1 sage at 20.00", "8 pansy at 11.00"]
  expect order.lines[0].plant.height == 26 and order.bill().carts == 2
  expect order.bill().total() == 518
}

test "a counter-offer is on today's cart, and passes on a lower charge" {
  today = CartTerms { height: 50, trays_per_shelf: 6, charge: 30 }
  expect cart_for(first_order(), today) == today
}

test "a listing that has become another plant, or another listing of one, is at its listed price" {
  hydrangea = Listed { ..listing("hydrangea", 25, 55), id: "rose" }
  second_rose = Listed { ..listing("rose", 30, 55), id: "tall rose" }
  expect listings_for(first_order(), [hydrangea, second_rose]) == [hydrangea, second_rose]
}

test "a counter-offer starts from what's left of the offer's trays" {
  (sage, pansy) = (listed[1], listed[2])
  expect start_from(listed) == ["8 rose at 40.00", "8 pansy at 12.50"]
  expect start_from([listing("rose", 26, 50, stock: 6), sage, pansy])
    == ["6 rose at 40.00", "8 pansy at 12.50"]

  hydrangea = Listed { ..listing("hydrangea", 25, 55), id: "rose" }
  for in_its_place in [listing("rose", 25, 40, stock: 0), hydrangea, sage] {
    expect start_from([in_its_place, pansy]) == ["8 pansy at 12.50"]
  }

  expect start_from([]).is_empty()
}

test "the changes are the plants that are added, dropped, or differ in count, height or price" {
  first = first_order()
  (rose, pansy) = (first.lines[0], first.lines[1])
  expect changes(first, Order { cart, lines: [pansy, rose] }).is_empty()

  var other = copy rose
  way = each(0..5)
  match way {
    0 => other.trays = 6
    1 => other.plant.height = 26
    2 => other.plant.price = 39
    3 => other.plant.color = :red
    else => other.listing_id = "second rose"
  }

  expected: List<Change> = if way < 3 {
    [:changed(rose, other)]
  } else {
    [:dropped(rose), :added(other)]
  }

  expect changes(first, Order { cart, lines: [other, pansy] }) == expected
}
