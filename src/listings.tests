import test_tabs { css }
import server/scenarios
import ./account { signed_in }
import ./answers
import ./businesses
import ./helpers/deals { make_offer, wait_past_the_usual_day }
import ./helpers/market {
  a_grower, change_listing, list, listed, new_buyer, new_grower, new_nursery, usual_cart,
}
import ./helpers/page { column, warnings_for }
import ./main { play }

test "only a grower lists plants, and nobody else changes them" with scenarios {
  play(() => {
    (gil, gus, bea) = (new_grower("Gil"), new_grower("Gus"), new_buyer("Bea"))
    pansy = listed(gil, list(gil, "Pansy", 6, 12, 40))
    supply = Supply { plant: pansy.plant, stock: 40 }
    expect bea.send(Server.listings.add(supply)) fails e and e.message == "That's only for growers."
    for other in [gus, bea] {
      emptied = Edit.of(supply, Supply { ..supply, stock: 0 })
      expect other.send(Server.listings.update(pansy.id, emptied)) fails _
      expect other.send(Server.listings.remove(Seen.of(pansy))) fails _
    }

    expect gil.send(Server.listings.mine()).listings == [pansy]
  })
}

test "a tray may be as tall as the cart, but no taller" with scenarios {
  play(() => {
    gil = new_grower("Gil")
    maple = list(gil, "Maple", 60, 80, 5)
    too_tall = "That's taller than your 60-inch cart."
    expect list(gil, "Oak", 61, 80, 5) fails e and e.message == too_tall
    expect change_listing(gil, maple, it => it.plant.height = 61) fails e and e.message == too_tall
  })
}

test "a cart can't be made lower than a tray that's listed" with scenarios {
  play(() => {
    gil = new_grower("Gil")
    _ = list(gil, "Maple", 50, 80, 5)
    lowered = each(49, 50)
    change =
      Edit.of(a_grower("Gil"), a_grower("Gil", cart: CartTerms { ..usual_cart, height: lowered }))
    if lowered == 50 {
      _ = gil.send(Server.businesses.update(change))
    } else {
      expect gil.send(Server.businesses.update(change)) fails e
        and e.message == "Maple is 50 inches tall. Change or remove that listing first."
    }
  })
}

test "a listing isn't removed from a screen that's out of date" with scenarios {
  play(() => {
    gil = new_grower("Gil")
    pansy = listed(gil, list(gil, "Pansy", 6, 12, 0))
    change_listing(gil, pansy.id, it => it.stock = 80)
    expect gil.send(Server.listings.remove(Seen.of(pansy))) fails e
      and e.code == "changed_elsewhere"
    gil.send(Server.listings.remove(Seen.of(listed(gil, pansy.id))))
    expect gil.send(Server.listings.mine()).listings.is_empty()
  })
}

test "a grower has at most 500 listings" with scenarios {
  set_time_limit(2m)
  play(() => {
    gil = new_grower("Gil")
    for number in 1..=500 { _ = list(gil, "Plant {number}", 6, 12, 1) }
    expect list(gil, "One more", 6, 12, 1) fails e and e.message.contains("500 listings")
  })
}

// ## Through the page

test "a grower lists a plant, is told of a mistake, edits it and removes it"
    with scenarios, test_tabs {
  play(() => {
    gil = new_grower("Gil")
    _ = list(gil, "Zinnia", 9, 14.25, 0)
    tab = gil.open_tab("/")
    tab.click("Stock")
    expect tab.has_text(css("hgroup"), "60 in tall · 4 trays a shelf · $45.00 a cart")
    tab.click("List a plant")
    tab.type("Plant name", "Basil")
    tab.type("Kind of plant", "herb")
    tab.type("Tray height", "61")
    tab.type("Price per tray", "12.50")
    tab.type("Quantity", "1200")
    tab.click("Add to the board")
    expect tab.texts(css(".field-error")) == ["That's taller than your 60-inch cart."]
    tab.type("Tray height", "7")
    tab.click("Add to the board")
    expect column(tab, 1) == ["Basil Foliage", "Zinnia Pink"]
      and column(tab, 2) == ["Herbs", "Annuals"]
    expect column(tab, 3) == ["7 in", "9 in"] and column(tab, 4) == ["$12.50", "$14.25"]
    expect column(tab, 5) == ["1,200", "Sold out"]

    tab.click("Edit Zinnia")
    tab.type("Quantity", "30")
    tab.click("Save")
    expect column(tab, 5) == ["1,200", "30"]

    tab.click("Remove Basil")
    tab.click("Remove")
    expect column(tab, 1) == ["Zinnia Pink"]
  })
}

test "a sale that's made while a listing's form is open isn't undone by saving it"
    with scenarios, test_tabs {
  play(() => {
    nursery = new_nursery()
    offer = make_offer(nursery, new_buyer("Bea"), [(nursery.rose, 7)])
    tab = nursery.gil.open_tab("/stock")
    tab.click("Edit Rose")
    tab.type("Price per tray", "50")

    // The page stops the form if it has heard of the sale, and otherwise the server does.
    has_heard = each(true, false)
    if not has_heard { tab.set_network(:offline) }
    nursery.gil.send(Server.answers.accept(offer, ""))
    test_tabs.wait(1s)
    tab.click("Save")
    tab.set_network(:ok)
    test_tabs.wait(20s)
    refusal = if has_heard { "That wasn't saved" } else { "That didn't go through" }
    expect tab.has_text(css("dialog"), refusal) and tab.value("Quantity") == "2"

    tab.click("Save")
    rose = listed(nursery.gil, nursery.rose)
    expect rose.stock == 2 and rose.plant.price == 50
  })
}

test "a listing's form warns of the offers that are waiting on it, and of no others"
    with scenarios, test_tabs {
  play(() => {
    (nursery, bo) = (new_nursery(), new_buyer("Bo"))
    (gil, pansies) = (copy nursery.gil, [(copy nursery.pansy, 1)])
    gil.send(Server.answers.accept(make_offer(nursery, bo, pansies), ""))
    gil.send(Server.answers.decline(make_offer(nursery, bo, pansies), ""))
    bo.send(Server.answers.withdraw(make_offer(nursery, bo, pansies)))
    _ = make_offer(nursery, bo, [(nursery.rose, 4), (nursery.sage, 1)])
    _ = make_offer(nursery, bo, [(nursery.rose, 9)])

    // The second can't be filled for now, but is still waiting.
    change_listing(gil, nursery.rose, it => it.stock = 8)
    tab = gil.open_tab("/stock")
    expect warnings_for(tab, "Rose") == ["2 offers are waiting on this listing"]
    expect warnings_for(tab, "Sage") == ["1 offer is waiting on this listing"]
    expect warnings_for(tab, "Pansy").is_empty()

    // An offer may come while the form is open.
    tab.click("Edit Pansy")
    tab.type("Plant name", "Viola")
    _ = make_offer(nursery, bo, pansies)
    test_tabs.wait(3s)
    expect tab.has_text(css("dialog .alert"), "If you change its name, contents, kind or color")
    tab.click("Save")
    expect listed(gil, nursery.pansy).plant.name == "Viola"

    tab.close()
    wait_past_the_usual_day()
    expect warnings_for(signed_in("Gil").open_tab("/stock"), "Rose").is_empty()
  })
}

test "a buyer is offered no stock screen, and is refused one" with scenarios, test_tabs {
  play(() => {
    tab = new_buyer("Bea").open_tab("/")
    expect not tab.is_visible("Stock")
    tab.visit("/stock")
    expect tab.is_visible("That's only for growers.")
  })
}
