import test_tabs { becomes_true, css, wait }
import server/scenarios
import ../share/profile { CartTerms }
import ./account { joined }
import ./helpers/market { change_listing, list, listed, new_buyer, new_grower, new_nursery }
import ./helpers/page { bill_shown, column, type_trays }
import ./listings
import ./main { play }

test "each buyer's picks are their own, and reserve nothing" with scenarios {
  play(() => {
    (nursery, bea, bo) = (new_nursery(), new_buyer("Bea"), new_buyer("Bo"))
    nursery.pick(bea, nursery.rose, 9)
    nursery.pick(bea, nursery.pansy, 3)
    nursery.pick(bo, nursery.rose, 8)
    expect bea.send(Server.picks.totals()).get(nursery.id) == 12
    expect listed(nursery.gil, nursery.rose).stock == 9

    bea.send(Server.picks.clear(nursery.id))
    expect nursery.picks_of(bea).is_empty() and nursery.picks_of(bo).get(nursery.rose) == 8
    nursery.pick(bo, nursery.rose, 0)
    expect bo.send(Server.picks.totals()).is_empty()
  })
}

test "only a buyer picks, and only what that grower lists" with scenarios {
  play(() => {
    (nursery, other, bea) = (new_nursery(), new_nursery(name: "Gus"), new_buyer("Bea"))
    for outsider in [copy nursery.gil, copy other.gil, joined("ann")] {
      expect nursery.pick(outsider, nursery.rose, 1) fails e and e.kind is :forbidden
    }

    expect nursery.pick(bea, other.rose, 1) fails e and e.kind is :not_found
  })
}

test "a buyer can't pick more than is left, but can always pick fewer" with scenarios {
  play(() => {
    (nursery, bea) = (new_nursery(), new_buyer("Bea"))
    expect nursery.pick(bea, nursery.rose, 10) fails e
      and e.message == "Rose has only 9 trays left."
    nursery.pick(bea, nursery.rose, 9)
    change_listing(nursery.gil, nursery.rose, it => it.stock = 0)
    nursery.pick(bea, nursery.rose, 8)
    expect nursery.pick(bea, nursery.rose, 9) fails e and e.message == "Rose is sold out."
  })
}

test "picks come to at most 1,000 trays, not counting a listing that's gone" with scenarios {
  play(() => {
    (nursery, bea) = (new_nursery(), new_buyer("Bea"))
    plugs = list(nursery.gil, "Plugs", 3, 9, 5_000)
    nursery.pick(bea, plugs, 999)
    nursery.pick(bea, nursery.rose, 1)
    expect nursery.pick(bea, nursery.rose, 2) fails e and e.message.contains("up to 1,000 trays")

    nursery.gil.send(Server.listings.remove(calls.Seen.of(listed(nursery.gil, plugs))))
    nursery.pick(bea, nursery.rose, 2)
    expect bea.send(Server.picks.totals()).get(nursery.id) == 2
  })
}

// ## Through the page

test "a buyer picks trays, sees what they cost, and finds them again later"
    with scenarios, test_tabs {
  play(() => {
    (_, bea) = (new_nursery(), new_buyer("Bea"))
    tab = bea.open_tab("/")
    tab.click(css(".grower"))
    type_trays(tab, "Rose", 9)
    for _ in 0..3 { tab.click("One more Pansy") }
    tab.click("One less Pansy")
    expect bill_shown(tab) == ["$385.00", "$90.00", "$475.00", "$43.18"]
    expect tab.texts(css(".bill dt"))[..2] == ["11 trays of plants", "Delivery, 2 carts at $45.00"]
    expect tab.is_visible("$8.18 of it is delivery") and tab.is_disabled("One more Rose")
    expect tab.texts(css(".figure small")) == ["$20.68 delivered", "$48.18 delivered"]

    expect column(tab, 2) == ["5 in", "25 in", "12 in"] and column(tab, 4)[2] == "$18.00"

    phone = bea.open_tab("/", browser: "phone")
    expect phone.is_visible("11 trays picked")
    phone.resize(390, 800)
    phone.click(css(".grower"))
    expect phone.texts(css(".running-total :is(span, strong)"))
      == ["11 trays on 2 carts", "$43.18 a tray"]
    expect phone.texts(css(".plant .narrow-only"))[0] == "$12.50 · 5 in · 40 left"
    tab.click("Start over")
    tab.click("Empty them")
    expect bill_shown(tab).is_empty() and tab.value("Trays of Rose") == "0"
  })
}

test "a plant on the board leads to its grower, with that plant found" with scenarios, test_tabs {
  play(() => {
    (_, tab) = (new_nursery(), new_buyer("Bea").open_tab("/"))
    tab.click(css(".row-link", text: "Sage Pink"))
    expect tab.texts(css("h1")) == ["Gil Nursery"] and column(tab, 1) == ["Sage Pink"]
  })
}

test "a buyer is told when there are fewer than they want" with scenarios, test_tabs {
  play(() => {
    nursery = new_nursery()
    tab = new_buyer("Bea").open_tab("/growers/{nursery.id}")
    type_trays(tab, "Rose", 50)
    expect tab.is_visible("You can have up to 9 trays of Rose.")
      and tab.value("Trays of Rose") == "9"
    change_listing(nursery.gil, nursery.rose, it => it.stock = 4)
    expect becomes_true(5s, () => column(tab, 3) == ["40", "Only 4", "20"])
    wait(1s)
    tab.click("One less Rose")
    expect tab.value("Trays of Rose") == "4"

    // What has sold out is listed only until it's taken off.
    change_listing(nursery.gil, nursery.rose, it => it.stock = 0)
    expect becomes_true(5s, () => column(tab, 3) == ["40", "Sold out", "20"])
    wait(1s)
    tab.click("One less Rose")
    expect column(tab, 1) == ["Pansy Pink", "Sage Pink"]
  })
}

test "a pick shows at once, and goes back if it can't be saved" with scenarios, test_tabs {
  play(() => {
    nursery = new_nursery()
    tab = new_buyer("Bea").open_tab("/growers/{nursery.id}")
    tab.set_network(:offline)
    for _ in 0..2 { tab.click("One more Sage") }
    expect bill_shown(tab) == ["$36.00", "$45.00", "$81.00", "$40.50"]
    wait(2m)
    expect tab.value("Trays of Sage") == "0" and bill_shown(tab).is_empty()
  })
}

test "a grower can look at another's plants, but isn't offered any" with scenarios, test_tabs {
  play(() => {
    nursery = new_nursery()
    tab = new_grower("Gus").open_tab("/growers/{nursery.id}")
    expect column(tab, 1) == ["Pansy Pink", "Rose Pink", "Sage Pink"]
      and not tab.is_visible("One more Rose")
  })
}

fn drawn(cart: Int, shelf: Int, part: Str) -> Text {
  css(".carts figure:nth-child({cart}) .shelf:nth-of-type({shelf}) {part}")
}

test "the carts are drawn to scale, with each tray in its place" with scenarios, test_tabs {
  play(() => {
    (nursery, bea) = (new_nursery(), new_buyer("Bea"))
    tab = bea.open_tab("/growers/{nursery.id}")
    expect tab.texts(css(".carts .headroom")) == ["60 in free"]
    for (name, trays) in [("Pansy", 4), ("Rose", 9), ("Sage", 2)] { type_trays(tab, name, trays) }

    expect tab.texts(css("figcaption"))
      == ["Cart 1 · 11 trays · 55 of 60 in", "Cart 2 · 4 trays · 25 of 60 in"]
    expect tab.texts(css(".carts .measure")) == ["25 in", "25 in", "5 in", "25 in"]
    expect tab.texts(css(".carts .headroom")) == ["5 in free", "35 in free"]
    expect tab.count(css(".carts .tray")) == 15 and tab.count(css(".carts .gap")) == 1
    mixed = [1, 2, 3, 4].map(
      place => tab.attribute(drawn(2, 1, ".tray:nth-child({place})"), "data-tip") else ""
    )
    expect mixed == ["Rose, 25 in", "Sage, 12 in", "Sage, 12 in", "Pansy, 5 in"]

    // The first cart's pansies stand 50 inches up, and reach to 55.
    cart = tab.bounding_box(css(".carts figure:first-child .backdrop"))
    pansy = tab.bounding_box(drawn(1, 3, ".tray:nth-child(3) rect"))
    inch = cart.height / 60.0
    expect ((pansy.y - cart.y) / inch).round() == 5.0 and (pansy.height / inch).round() == 5.0
    expect ((pansy.x - cart.x) / cart.width * 4.0).round() == 2.0

    // The sage isn't stretched to the height of the rose beside it.
    expect (tab.bounding_box(drawn(2, 1, ".tray:nth-child(2)")).height / inch).round() == 12.0
  })
}

test "the empty spaces are offered, and filling them costs no more delivery"
    with scenarios, test_tabs {
  play(() => {
    nursery = new_nursery()
    _ = (list(nursery.gil, "Maple", 55, 90, 5), list(nursery.gil, "Mint", 6, 15, 1))
    tab = new_buyer("Bea").open_tab("/growers/{nursery.id}")
    type_trays(tab, "Rose", 6)
    expect column(tab, 1) == ["Maple Pink", "Mint Pink", "Pansy Pink", "Rose Pink", "Sage Pink"]
    expect column(tab, 6) == ["", "+1", "+10", "+2", "+2"]
    expect tab.texts(css(".free-rides strong")) == ["Pansy", "Rose", "Sage"]
    expect tab.texts(css(".free-rides small"))[0]
      == "5 in · $12.50 · delivery falls to $2.81 a tray"
    expect tab.is_visible("The table marks 1 more under “Rides free”.")

    tab.click("Fill the space with Rose")
    expect tab.value("Trays of Rose") == "8"
    tab.click("Add 8 Pansy")
    expect bill_shown(tab) == ["$420.00", "$45.00", "$465.00", "$29.06"]
    expect tab.is_visible("Nothing else would fit without another cart.")
  })
}

test "two rides that are each free can take another cart together" with scenarios, test_tabs {
  play(() => {
    nursery = new_nursery()
    tab = new_buyer("Bo").open_tab("/growers/{nursery.id}")
    type_trays(tab, "Rose", 6)
    expect bill_shown(tab)[2] == "$285.00"
    expect tab.texts(css(".free-rides :is(strong, button)"))
      == ["Pansy", "+10", "Rose", "+2", "Sage", "+2"]

    for (name, trays) in [("Sage", 2), ("Pansy", 10)] { type_trays(tab, name, trays) }
    expect tab.is_visible("Delivery, 2 carts at $45.00") and bill_shown(tab)[2] == "$491.00"
  })
}

test "trays go tallest first, even where another arrangement would save a cart"
    with scenarios, test_tabs {
  play(() => {
    nursery = new_nursery()
    _ = (list(nursery.gil, "Lilac", 24, 50, 8), list(nursery.gil, "Phlox", 18, 30, 16))
    tab = new_buyer("Bea").open_tab("/growers/{nursery.id}")
    for (name, trays) in [("Lilac", 8), ("Phlox", 16)] { type_trays(tab, name, trays) }
    expect tab.is_visible("Delivery, 3 carts at $45.00") and bill_shown(tab)[1] == "$135.00"
  })
}

test "a ride that saves a whole cart is quoted at what it will cost" with scenarios, test_tabs {
  play(() => {
    gil = new_grower("Gil", cart: CartTerms { height: 60, trays_per_shelf: 2, charge: 45 })
    _ = (list(gil, "Maple", 31, 90, 3), list(gil, "Rose", 26, 40, 1))
    _ = (list(gil, "Phlox", 18, 30, 8), list(gil, "Sage", 11, 18, 8))
    tab = new_buyer("Bea").open_tab("/")
    tab.click(css(".grower"))
    for (name, trays) in [("Maple", 2), ("Rose", 1), ("Phlox", 8), ("Sage", 8)] {
      type_trays(tab, name, trays)
    }

    // A third maple takes the rose onto its shelf, and then the rest pack onto three carts.
    expect tab.is_visible("Delivery, 4 carts at $45.00")
    quote = tab.texts(css(".free-rides small"))
    tab.click("Add 1 Maple")
    expect tab.is_visible("Delivery, 3 carts at $45.00")
      and tab.is_visible("$6.75 of it is delivery")
    expect quote == ["31 in · $90.00 · delivery falls to $6.75 a tray"]
  })
}

test "at the limit on trays, a buyer isn't told that a half-empty cart is full"
    with scenarios, test_tabs {
  play(() => {
    (nursery, bea) = (new_nursery(), new_buyer("Bea"))

    // A cart takes 80 of these, so the thirteenth has 40.
    nursery.pick(bea, list(nursery.gil, "Plugs", 3, 9, 5_000), 999)
    tab = bea.open_tab("/growers/{nursery.id}")
    tab.click("Fill the space with Plugs")
    expect tab.texts(css(".carts .headroom")) == ["30 in free"]
    expect tab.texts(css(".free-rides p")) == ["An offer can have up to 1,000 trays."]
  })
}
