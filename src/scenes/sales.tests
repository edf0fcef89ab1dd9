// An offer's screen: how it's answered, and what it says when it can't be filled.
import calls { Seen }
import test_tabs { becomes_true, css, wait }
import server/scenarios { TestClient }
import ../../share/plants { Plant }
import ../account { signed_in }
import ../answers
import ../helpers/deals { make_offer, new_deal, wait_past_the_usual_day }
import ../helpers/market { Nursery, change_listing, listed, new_buyer, new_nursery, stock }
import ../helpers/page { bill_shown, column, press_and_confirm, stage_shown, type_trays }
import ../inbox
import ../listings
import ../main { play }
import ../people
import ../picks

with scenarios, test_tabs

test "a buyer sends an offer, the grower accepts it, and both see the same bill" {
  play(() => {
    (nursery, bea) = (new_nursery(), new_buyer("Bea"))
    buying = bea.open_tab("/growers/{nursery.id}")
    for (name, trays) in [("Pansy", 2), ("Rose", 9)] { type_trays(buying, name, trays) }
    buying.click("Review the offer")
    bill: List<Text> = ["$385.00", "$90.00", "$475.00", "$43.18"]
    expect bill_shown(buying) == bill and buying.texts(css(".destination p")) == ["1 Bea Road"]
    buying.type("Deliver on", "2027-03-12")
    buying.type("Note for the grower", "Early, please.")
    buying.click("Send the offer")
    expect stage_shown(buying) == "Waiting" and not buying.is_visible("Accept")

    expect buying.texts(css(".contact > *")) == ["Ships from", "Gil Nursery", "Gilton"]

    selling = nursery.gil.open_tab(buying.address())
    expect selling.texts(css("h1")) == ["Offer from Bea Gardens"] and bill_shown(selling) == bill
    expect selling.is_visible("For Friday, March 12, 2027") and selling.is_visible("Early, please.")
    expect selling.texts(css(".contact > *")) == ["Deliver to", "Bea Gardens", "1 Bea Road"]
    expect column(selling, 1) == ["Rose Pink", "Pansy Pink"] and column(selling, 3) == ["9", "2"]
    expect column(selling, 2) == ["25 in", "5 in"]
    expect column(selling, 4) == ["$40.00", "$12.50"] and column(selling, 5) == ["$48.18", "$20.68"]
    expect column(selling, 6) == ["$360.00", "$25.00"] and not selling.is_visible("Withdraw")
    expect selling.texts(css(".carts .measure")) == ["25 in", "25 in", "25 in"]
    expect selling.texts(css(".loading-list h3, .loading-list li")) == [
      "Cart 1",
      "25 in: 4 × Rose (Pink)",
      "25 in: 4 × Rose (Pink)",
      "Cart 2",
      "25 in: 1 × Rose (Pink) 2 × Pansy (Pink)",
    ]

    selling.type("Reply to the buyer", "See you at 7.")
    selling.click("Accept")
    expect selling.is_visible("Sell 11 trays for $475.00?")
    selling.click("Sell them")
    expect becomes_true(5s, () => stage_shown(buying) == "Accepted")
    expect buying.is_visible("Gil Nursery accepted this offer on Mar 1, 2027. “See you at 7.”")
    expect not buying.is_visible("Withdraw") and stock(nursery) == [38, 20, 0]
  })
}

test "a grower whose acceptance is overtaken by a withdrawal is told so" {
  play(() => {
    (nursery, bea) = (new_nursery(), new_buyer("Bea"))
    address: Text = "/offers/{make_offer(nursery, bea, [(nursery.rose, 6)])}"
    (buying, selling) = (bea.open_tab(address), nursery.gil.open_tab(address))
    selling.set_network(:late_request(3s))
    press_and_confirm(selling, "Accept", "Sell them")
    press_and_confirm(buying, "Withdraw", "Withdraw it")
    wait(10s)
    expect selling.is_visible("This offer has already been withdrawn.")
    expect buying.is_visible("Bea Gardens withdrew this offer on Mar 1, 2027.")
      and stock(nursery)[2] == 9
  })
}

test "an offer that nobody answers expires" {
  play(() => {
    nursery = new_nursery()
    id = make_offer(nursery, new_buyer("Bea"), [(nursery.rose, 3)])
    wait_past_the_usual_day()
    tab = signed_in("Gil").open_tab("/offers/{id}")
    expect stage_shown(tab) == "Expired" and not tab.is_visible("Accept")
    expect tab.count(css("nav .count")) == 0
  })
}

test "a buyer picks an offer's trays again, and has to come down to what's left" {
  play(() => {
    (nursery, bea) = (new_nursery(), new_buyer("Bea"))
    id = make_offer(nursery, bea, [(nursery.rose, 6), (nursery.pansy, 2)])
    nursery.gil.send(Server.answers.accept(id, ""))
    nursery.pick(bea, nursery.sage, 1)
    expect nursery.gil.send(Server.picks.repeat(id)) fails e and e.kind is :forbidden
    expect new_buyer("Bo").send(Server.picks.repeat(id)) fails e and e.kind is :not_found

    tab = bea.open_tab("/offers/{id}")
    tab.click("Pick these again")
    expect ["Rose", "Pansy", "Sage"].map(name => tab.value("Trays of {name}")) == ["6", "2", "1"]
    expect tab.is_visible("You've picked more Rose than the 3 left.")
    expect not tab.is_visible("Review the offer")
    tab.click("One less Rose")
    expect tab.is_visible("Review the offer")

    for gone in [copy nursery.rose, copy nursery.pansy] {
      nursery.gil.send(Server.listings.remove(Seen.of(listed(nursery.gil, gone))))
    }

    expect bea.send(Server.picks.repeat(id)) fails e and e.message.contains("None of those plants")
  })
}

// ## Offers for the same trays

test "when stock goes to one buyer, the other's offer says why it can't be filled" {
  play(() => {
    (nursery, bea, bo) = (new_nursery(), new_buyer("Bea"), new_buyer("Bo"))
    (beas, bos) =
      (make_offer(nursery, bea, [(nursery.rose, 6)]), make_offer(nursery, bo, [(nursery.rose, 4)]))
    (buying, selling) = (bo.open_tab("/offers/{bos}"), nursery.gil.open_tab("/offers/{bos}"))
    nursery.gil.send(Server.answers.accept(beas, ""))
    expect becomes_true(5s, () => stage_shown(buying) == "Can't be filled")
    expect buying.has_text(css(".alert"), "Rose has only 3 trays left.")
    wait(3s)
    expect selling.is_disabled("Accept")
    selling.type("Reply to the buyer", "Sorry.")
    press_and_confirm(selling, "Decline", "Decline it")
    expect selling.is_visible("Gil Nursery declined this offer on Mar 1, 2027. “Sorry.”")
    expect stage_shown(selling) == "Declined" and stock(nursery)[2] == 3
  })
}

test "a grower is warned of the offers that accepting one would leave short" {
  play(() => {
    (nursery, bea) = (new_nursery(), new_buyer("Bea"))
    id = make_offer(nursery, bea, [(nursery.rose, 6), (nursery.pansy, 1)])
    _ = make_offer(nursery, new_buyer("Bo"), [(nursery.rose, 4)])
    _ = make_offer(nursery, new_buyer("Cy"), [(nursery.rose, 3), (nursery.sage, 20)])

    // Di's offer is short already, so it isn't this one that would stop it.
    _ = make_offer(nursery, new_buyer("Di"), [(nursery.rose, 9), (nursery.pansy, 40)])
    change_listing(nursery.gil, nursery.pansy, it => it.stock = 39)
    expect nursery.gil.open_tab("/offers/{id}").texts(css(".rivals"))
      == ["If you accept this, there won't be enough left for Bo Gardens ($205.00)."]
    expect bea.send(Server.inbox.one(id)).rivals.is_empty()
  })
}

test "the warning skips an offer while that can't be filled for another reason" {
  play(() => {
    (nursery, _, bos) = new_deal()
    _ = make_offer(nursery, new_buyer("Bea"), [(nursery.rose, 6), (nursery.sage, 4)])
    tab = nursery.gil.open_tab("/offers/{bos}")
    warning = "If you accept this, there won't be enough left for Bea Gardens ($402.00)."
    expect tab.texts(css(".rivals")) == [warning]

    change_listing(nursery.gil, nursery.sage, it => it.plant.name = "Garden sage")
    expect becomes_true(5s, () => tab.count(css(".rivals")) == 0)
    change_listing(nursery.gil, nursery.sage, it => it.plant.name = "Sage")
    expect becomes_true(5s, () => tab.texts(css(".rivals")) == [warning])
  })
}

// ## Listings that change under an offer

// Bo offers $223.00 for four roses and a tray of sage.
fn bos_offer(nursery: Nursery, bo: TestClient) -> Text {
  make_offer(nursery, bo, [(nursery.rose, 4), (nursery.sage, 1)])
}

test "a sold-out listing that's reused for another plant can't sell its old one again" {
  play(() => {
    (nursery, bea, bo) = (new_nursery(), new_buyer("Bea"), new_buyer("Bo"))
    (bos, beas) = (bos_offer(nursery, bo), make_offer(nursery, bea, [(nursery.rose, 9)]))
    nursery.gil.send(Server.answers.accept(beas, ""))
    change_listing(nursery.gil, nursery.rose, it => {
      (it.plant.name, it.plant.height, it.plant.price, it.stock) = ("Tomato", 14, 19, 50)
    })

    expect nursery.gil.send(Server.answers.accept(bos, "")) fails e and e.kind is :invalid
    expect stock(nursery) == [40, 20, 50]
    for side in [copy nursery.gil, bo] {
      tab = side.open_tab("/offers/{bos}")
      expect stage_shown(tab) == "Can't be filled"
      expect tab.texts(css(".relisting"))
        == ["The listing for “Rose” (Annuals, Pink) is now for “Tomato” (Annuals, Pink)."]
      tab.visit("/offers")
      expect column(tab, 2)[0] == "Can't be filled"
    }

    sale = bea.open_tab("/offers/{beas}")
    expect stage_shown(sale) == "Accepted" and sale.count(css(".relisting")) == 0
    expect column(sale, 1) == ["Rose Pink"] and column(sale, 3) == ["9"]
  })
}

test "a sale is refused if its listing is renamed while the grower is confirming it" {
  play(() => {
    nursery = new_nursery()
    selling = nursery.gil.open_tab("/offers/{bos_offer(nursery, new_buyer("Bo"))}")
    selling.click("Accept")
    other_tab = nursery.gil.open_tab("/stock")
    other_tab.click("Edit Rose")
    other_tab.type("Plant name", "Tea rose")
    other_tab.click("Save")
    wait(3s)
    selling.click("Sell them")
    expect stock(nursery) == [40, 20, 9] and stage_shown(selling) == "Can't be filled"
    expect selling.has_text(css("#notices"), "This offer can't be accepted.")
  })
}

test "a change to what a listing is blocks its offers until it's changed back" {
  play(() => {
    nursery = new_nursery()
    id = bos_offer(nursery, new_buyer("Bo"))
    changed = each("name", "contents", "category", "color")
    sage = listed(nursery.gil, nursery.sage).plant

    // A field that's added to a plant won't compile until it has a case here.
    Plant { name, contents, category, color, height, price } = sage
    plant = Plant {
      name: if changed == "name" { "sage" } else { name },
      contents: if changed == "contents" { "6 pots" } else { contents },
      category: if changed == "category" { :herb } else { category },
      color: if changed == "color" { :blue } else { color },
      height,
      price,
    }

    change_listing(nursery.gil, nursery.sage, it => it.plant = plant)
    tab = nursery.gil.open_tab("/offers/{id}")
    expect stage_shown(tab) == "Can't be filled" and tab.is_disabled("Accept")
    expect tab.count(css(".relisting")) == 1
    expect nursery.gil.send(Server.answers.accept(id, "")) fails e and e.kind is :invalid

    change_listing(nursery.gil, nursery.sage, it => it.plant = sage)
    wait(3s)
    expect stage_shown(tab) == "Waiting" and tab.count(css(".alert")) == 0
    press_and_confirm(tab, "Accept", "Sell them")
    expect stock(nursery) == [40, 19, 5]
  })
}

test "each changed listing is named, whatever else is in the way, until the offer is closed" {
  play(() => {
    (nursery, bo) = (new_nursery(), new_buyer("Bo"))
    id = make_offer(nursery, bo, [(nursery.rose, 4), (nursery.sage, 1), (nursery.pansy, 1)])
    nursery.gil.send(Server.listings.remove(Seen.of(listed(nursery.gil, nursery.rose))))
    change_listing(nursery.gil, nursery.sage, it => it.plant.name = "Sage ")
    change_listing(nursery.gil, nursery.pansy, it => {
      (it.plant.contents, it.plant.category, it.plant.color) = ("6 pots", :herb, :blue)
    })

    is_declined = each(true, false)
    if not is_declined {
      signed_in("admin").send(Server.people.set_disabled(nursery.id, true))
    }

    tab = bo.open_tab("/offers/{id}")
    expect tab.texts(css(".relisting")) == [
      "The listing for “Sage” (Annuals, Pink) is now for “Sage ” (Annuals, Pink).",
      "The listing for “Pansy” (Annuals, Pink) is now for “Pansy” (“6 pots”, Herbs, Blue).",
    ]

    if is_declined {
      nursery.gil.send(Server.answers.decline(id, ""))
      wait(3s)
    } else {
      press_and_confirm(tab, "Withdraw", "Withdraw it")
    }

    expect stage_shown(tab) == if is_declined { "Declined" } else { "Withdrawn" }
    expect tab.count(css(".relisting")) == 0
  })
}

test "a new price or a lower height blocks nothing" {
  play(() => {
    nursery = new_nursery()
    id = bos_offer(nursery, new_buyer("Bo"))
    change_listing(nursery.gil, nursery.rose, it => {
      (it.plant.price, it.plant.height) = (50, 20)
    })

    tab = nursery.gil.open_tab("/offers/{id}")
    expect stage_shown(tab) == "Waiting" and tab.count(css(".alert")) == 0
    press_and_confirm(tab, "Accept", "Sell them")
    expect stage_shown(tab) == "Accepted" and bill_shown(tab)[2] == "$223.00"
  })
}
