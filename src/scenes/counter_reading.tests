// What each side is shown of a counter-offer once it's sent.
import test_tabs { css, wait }
import server/scenarios
import ../../share/profile { CartTerms }
import ../answers
import ../helpers/deals { counter, make_offer, march, new_deal }
import ../helpers/market { change_cart, change_listing, new_buyer, stock, usual_cart }
import ../helpers/page {
  bill_shown, changes_shown, column, comparison, press_and_confirm, stage_shown, warnings_for,
}
import ../main { play }

with scenarios, test_tabs

test "a listing's form warns of an open counter-offer, and not of the offer that it closed" {
  play(() => {
    (nursery, bo, first) = new_deal()
    id = counter(nursery, first, [(nursery.pansy, 8), (nursery.sage, 1)])
    tab = nursery.gil.open_tab("/stock")
    for name in ["Pansy", "Sage"] {
      expect warnings_for(tab, name) == ["1 offer is waiting on this listing"]
    }

    expect warnings_for(tab, "Rose").is_empty()

    bo.send(Server.answers.decline(id, ""))
    wait(3s)
    expect warnings_for(tab, "Sage").is_empty()
  })
}

test "a buyer sees new heights, prices and carts, and accepts at the counter-offer's total" {
  play(() => {
    (nursery, bo, first) = new_deal()
    gil = copy nursery.gil
    change_listing(gil, nursery.rose, it => { (it.plant.height, it.plant.price) = (26, 50) })
    change_listing(gil, nursery.pansy, it => it.plant.price = 11)
    change_listing(gil, nursery.sage, it => it.plant.price = 20)
    change_cart(gil, CartTerms { ..usual_cart, charge: 60 })
    _ = counter(
      nursery,
      first,
      [(nursery.rose, 8), (nursery.pansy, 8), (nursery.sage, 1)],
      note: "They grew.",
    )

    tab = bo.open_tab("/offers/{first}")
    expect stage_shown(tab) == "Countered" and bill_shown(tab)[2] == "$465.00"
    expect tab.has_text(css(".alert"), "Gil Nursery countered this offer on Mar 1, 2027.")
    expect not tab.is_visible("Withdraw") and tab.count(css(".changes")) == 0
    tab.click("See the counter-offer")
    expect tab.texts(css("h1")) == ["Counter-offer from Gil Nursery"]
      and not tab.is_visible("Withdraw")
    expect changes_shown(tab) == [
      "Changed: Rose (Pink), 25 → 26 in",
      "Changed: Pansy (Pink), $12.50 → $11.00 a tray",
      "Added: Sage (Pink), 1 tray at $20.00 · 12 in · Annuals",
    ]

    expect comparison(tab) == ["1 → 2", "$465.00 → $518.00", "$29.06 → $30.47"]
    expect column(tab, 4) == ["$40.00", "$20.00", "$11.00"]
      and tab.is_visible("Delivery, 2 carts at $45.00")
    expect tab.texts(css(".remark:not(.contact) > *"))
      == ["The buyer's note", "Before 9, please.", "The grower's note", "They grew."]

    change_listing(gil, nursery.pansy, it => it.plant.price = 15)
    tab.type("Reply to the grower", "Fine by me.")
    tab.click("Accept")
    expect tab.is_visible("Buy 17 trays for $518.00?")
    tab.click("Buy them")
    expect bill_shown(tab)[2] == "$518.00" and stock(nursery) == [32, 19, 1]

    selling = gil.open_tab(tab.address())
    expect selling.texts(css("h1")) == ["Counter-offer to Bo Gardens"]
    expect selling.is_visible(
      "Bo Gardens accepted this counter-offer on Mar 1, 2027. “Fine by me.”"
    )
    selling.click("See the first offer")
    expect selling.address() == "/offers/{first}" and not selling.is_visible("Accept")
  })
}

test "a new day, charge or size of cart is shown, and either side can end the counter-offer" {
  play(() => {
    (nursery, bo, first) = new_deal()
    change_cart(nursery.gil, CartTerms { height: 72, trays_per_shelf: 5, charge: 29 })
    id = counter(nursery, first, [(nursery.rose, 8), (nursery.pansy, 8)], day: march(19))
    (buying, selling) = (bo.open_tab("/offers/{id}"), nursery.gil.open_tab("/offers/{id}"))
    expect changes_shown(buying).is_empty() and not selling.is_visible("Accept")
    expect comparison(buying) == [
      "1 → 1", "$465.00 → $449.00", "$29.06 → $28.06", "Mar 12, 2027 → Mar 19, 2027",
      "$45.00 → $29.00", "60 in, 4 a shelf → 72 in, 5 a shelf",
    ]

    if each(true, false) {
      press_and_confirm(buying, "Decline", "Decline it")
      expect buying.is_visible("Bo Gardens declined this counter-offer on Mar 1, 2027.")
    } else {
      press_and_confirm(selling, "Withdraw", "Withdraw it")
      expect selling.is_visible("Gil Nursery withdrew this counter-offer on Mar 1, 2027.")
    }
  })
}

test "a buyer can pick the trays of either the offer or its counter-offer again" {
  play(() => {
    (nursery, bo, first) = new_deal()
    id = counter(nursery, first, [(nursery.rose, 6), (nursery.sage, 2)])
    is_first = each(true, false)
    tab = bo.open_tab("/offers/{if is_first { first } else { id }}")
    tab.click("Pick these again")
    picked: List<Text> = if is_first { ["8", "8", "0"] } else { ["6", "0", "2"] }
    expect ["Rose", "Pansy", "Sage"].map(name => tab.value("Trays of {name}")) == picked
  })
}

test "a grower is warned when an offer and a counter-offer want the same trays, and a buyer isn't" {
  play(() => {
    (nursery, bo, first) = new_deal()
    id = counter(nursery, first, [(nursery.rose, 6), (nursery.pansy, 8)])
    beas = make_offer(nursery, new_buyer("Bea"), [(nursery.rose, 4)])
    selling = nursery.gil.open_tab("/offers/{beas}")
    expect selling.texts(css(".rivals")) == [
      "If you accept this, there won't be enough left for your counter-offer to Bo Gardens ($385.00).",
    ]
    selling.click("Bo Gardens ($385.00)")
    expect selling.texts(css(".rivals"))
      == ["If they accept this, there won't be enough left for Bea Gardens ($205.00)."]

    buying = bo.open_tab("/offers/{id}")
    expect buying.count(css(".alert")) == 0
    nursery.gil.send(Server.answers.accept(beas, ""))
    wait(3s)
    expect stage_shown(buying) == "Can't be filled" and buying.is_disabled("Accept")
    expect bo.send(Server.answers.accept(id, "")) fails e
      and e.message.contains("Rose has only 5 trays left.")
    expect stock(nursery) == [40, 20, 5]
    buying.click("See the first offer")
    for secret in ["Bea Gardens", beas[..]] { expect not buying.received_text().contains(secret) }
  })
}
