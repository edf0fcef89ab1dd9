// The screen where a grower writes a counter-offer.
import calls { Seen }
import test_tabs { BrowserTab, css, wait }
import server/scenarios
import ../../share/profile { CartTerms }
import ../answers
import ../helpers/deals { counter, make_offer, new_deal, stage }
import ../helpers/market {
  change_cart, change_listing, list, listed, new_buyer, new_nursery, stock, usual_cart,
}
import ../helpers/page {
  bill_shown, changes_shown, column, comparison, press_and_confirm, stage_shown, start_writing,
  type_trays,
}
import ../inbox
import ../listings
import ../main { play }

with scenarios, test_tabs

fn counts(tab: BrowserTab, names: [Str]) -> List<Text> {
  names.map(name => tab.value("Trays of {name}"))
}

test "a grower who is short of roses fills the shelf with sage, and the buyer accepts" {
  play(() => {
    (nursery, bo, first) = new_deal()
    nursery.gil.send(
      Server.answers.accept(make_offer(nursery, new_buyer("Bea"), [(nursery.rose, 3)]), "")
    )
    expect stage(bo, first) is :blocked
    selling = start_writing(nursery, first)
    expect counts(selling, ["Rose", "Pansy", "Sage"]) == ["6", "8", "0"]
    expect bill_shown(selling) == ["$340.00", "$45.00", "$385.00", "$27.50"]
    expect selling.count(css(".carts figure")) == 1 and selling.value("Deliver on") == "2027-03-12"
    selling.click("Add 2 Sage")
    selling.type("Note for the buyer", "Sage would fill the shelf.")
    selling.click("Send the counter-offer")
    expect selling.texts(css("h1")) == ["Counter-offer to Bo Gardens"]
      and selling.count(css("#notices")) == 0
    expect stage(bo, first) is :countered and stock(nursery) == [40, 20, 6]

    buying = bo.open_tab(selling.address())
    expect changes_shown(buying) == [
      "Changed: Rose (Pink), 8 → 6 trays",
      "Added: Sage (Pink), 2 trays at $18.00 · 12 in · Annuals",
    ]
    expect comparison(buying) == ["1 → 1", "$465.00 → $421.00", "$29.06 → $26.31"]
    expect buying.is_visible("Sage would fill the shelf.")
      and not buying.is_visible("Propose changes")
    press_and_confirm(buying, "Accept", "Buy them")
    expect stock(nursery) == [32, 18, 0]
    buying.click("Offers")
    expect buying.texts(css(".stats dd")) == ["0", "16", "1", "$421.00"]
  })
}

test "a listing that has become another plant is left out, and is added at its own price" {
  play(() => {
    (nursery, bo, first) = new_deal()
    change_listing(nursery.gil, nursery.rose, it => {
      (it.plant.name, it.plant.price) = ("Hydrangea", 55)
    })

    selling = start_writing(nursery, first)
    expect counts(selling, ["Hydrangea", "Pansy"]) == ["0", "8"]
      and bill_shown(selling)[2] == "$145.00"
    type_trays(selling, "Hydrangea", 4)
    selling.click("Send the counter-offer")
    buying = bo.open_tab(selling.address())
    expect bill_shown(buying)[2] == "$365.00"
    expect changes_shown(buying) == [
      "Dropped: Rose (Pink), 8 trays at $40.00 · 25 in · Annuals",
      "Added: Hydrangea (Pink), 4 trays at $55.00 · 25 in · Annuals",
    ]

    selling.click("Stock")
    selling.click("Edit Hydrangea")
    selling.type("Plant name", "Rose")
    expect selling.has_text(css("dialog .alert"), "1 offer is waiting on this listing.")
    selling.click("Save")
    wait(3s)
    expect stage_shown(buying) == "Can't be filled" and buying.count(css(".relisting")) == 1
    id = bo.send(Server.inbox.one(first)).outcome?.counter_id else never
    expect bo.send(Server.answers.accept(id, "")) fails e
      and e.message.contains("has changed since")
    expect nursery.gil.send(Server.answers.accept(first, "")) fails e
      and e.message.contains("countered")
    expect stock(nursery) == [40, 20, 9]
  })
}

test "a plant that's kept has the offer's lower price for every tray, even those that are added" {
  play(() => {
    (nursery, _, first) = new_deal()
    change_listing(nursery.gil, nursery.rose, it => { (it.plant.price, it.stock) = (50, 12) })
    tab = start_writing(nursery, first)
    type_trays(tab, "Rose", 12)
    tab.click("Send the counter-offer")
    expect stage_shown(tab) == "Waiting"
    expect column(tab, 3) == ["12", "8"] and column(tab, 4) == ["$40.00", "$12.50"]
    expect changes_shown(tab) == ["Changed: Rose (Pink), 8 → 12 trays"]
    expect comparison(tab)[..2] == ["1 → 2", "$465.00 → $670.00"]
  })
}

test "a plant that's removed and listed again is left out, and is added at its new price" {
  play(() => {
    (nursery, bo, first) = new_deal()
    nursery.gil.send(Server.listings.remove(Seen.of(listed(nursery.gil, nursery.rose))))
    _ = list(nursery.gil, "Rose", 25, 50, 9)
    selling = start_writing(nursery, first)
    expect counts(selling, ["Rose", "Pansy"]) == ["0", "8"]
    type_trays(selling, "Rose", 8)
    selling.click("Send the counter-offer")

    buying = bo.open_tab(selling.address())
    expect stage_shown(buying) == "Waiting" and bill_shown(buying)[2] == "$545.00"
    expect changes_shown(buying) == [
      "Dropped: Rose (Pink), 8 trays at $40.00 · 25 in · Annuals",
      "Added: Rose (Pink), 8 trays at $50.00 · 25 in · Annuals",
    ]
  })
}

test "a counter-offer with one tray fewer can take another cart, and cost more" {
  play(() => {
    nursery = new_nursery()
    change_cart(nursery.gil, CartTerms { ..usual_cart, trays_per_shelf: 2 })
    first = make_offer(nursery, new_buyer("Bo"), [
      (list(nursery.gil, "Maple", 31, 30, 3), 3),
      (list(nursery.gil, "Lilac", 26, 40, 1), 1),
      (list(nursery.gil, "Phlox", 18, 30, 8), 8),
      (list(nursery.gil, "Mint", 11, 18, 8), 8),
    ])

    tab = start_writing(nursery, first)
    tab.click("One less Maple")
    tab.click("Send the counter-offer")
    expect stage_shown(tab) == "Waiting"
    expect changes_shown(tab) == ["Changed: Maple (Pink), 3 → 2 trays"]
    expect comparison(tab)[..2] == ["3 → 4", "$649.00 → $664.00"]
  })
}

test "a price that changes while a counter-offer is being written stops it once" {
  play(() => {
    (nursery, bo, first) = new_deal()
    tab = start_writing(nursery, first)
    type_trays(tab, "Rose", 6)

    // A step in another tab waits for this one to catch up, and a plain call doesn't.
    has_heard = each(true, false)
    if has_heard {
      other_tab = nursery.gil.open_tab("/stock")
      other_tab.click("Edit Pansy")
      other_tab.type("Price per tray", "11")
      other_tab.click("Save")
      wait(3s)
    } else {
      tab.set_network(:late_request(2s))
      change_listing(nursery.gil, nursery.pansy, it => it.plant.price = 11)
    }

    expect bill_shown(tab)[2] == if has_heard { "$373.00" } else { "$385.00" }
    tab.click("Send the counter-offer")
    wait(10s)
    expect stage(bo, first) is :waiting and tab.has_text(css("form"), "changed")
    expect bill_shown(tab)[2] == "$373.00"

    tab.set_network(:ok)
    tab.click("Send the counter-offer")
    expect stage_shown(tab) == "Waiting" and bill_shown(tab)[2] == "$373.00"
  })
}

test "sending is stopped once by a change to its plants or cart, and not by any other" {
  set_time_limit(2m)
  play(() => {
    (nursery, bo, first) = new_deal()
    (gil, tab) = (copy nursery.gil, start_writing(nursery, first))
    way = each(0..7)
    match way {
      0 => change_listing(gil, nursery.rose, it => it.plant.height = 26)
      1 => change_listing(gil, nursery.rose, it => it.plant.name = "Hydrangea")
      2 => gil.send(Server.listings.remove(Seen.of(listed(gil, nursery.rose))))
      3 => change_cart(gil, CartTerms { ..usual_cart, trays_per_shelf: 5 })
      4 => change_listing(gil, nursery.rose, it => it.plant.price = 50)
      5 => change_listing(gil, nursery.sage, it => it.plant.price = 1)
      else => change_listing(gil, nursery.rose, it => it.stock = 8)
    }

    // The grower carries on, without having noticed.
    wait(3s)
    tab.click("One less Pansy")
    tab.click("Review and send")
    tab.click("Send the counter-offer")
    if way < 4 {
      expect stage(bo, first) is :waiting | :blocked and tab.has_text(css("form"), "changed")
      wait(1s)
      tab.click("Send the counter-offer")
    }

    expect stage_shown(tab) == "Waiting" and stage(bo, first) is :countered
  })
}

test "an offer that's withdrawn while its counter-offer is being written gets none" {
  play(() => {
    (nursery, bo, first) = new_deal()
    tab = start_writing(nursery, first)
    type_trays(tab, "Rose", 6)
    has_heard = each(true, false)
    if not has_heard { tab.set_network(:late_request(2s)) }
    bo.send(Server.answers.withdraw(first))
    if not has_heard { tab.click("Send the counter-offer") }
    wait(10s)
    expect tab.is_visible("This offer is now “Withdrawn”, so you can't propose changes to it.")
    expect not tab.is_visible("Send the counter-offer") and bo.send(Server.inbox.list()).size == 1
  })
}

test "a counter-offer is sent once, whatever the network does" {
  play(() => {
    (nursery, bo, first) = new_deal()
    tab = start_writing(nursery, first)
    tab.type("Deliver on", "2027-04-11")
    tab.set_network(
      each(:lost_request(1), :lost_reply(1), :repeat(5s)),
      only: "/_calls/counters/send",
    )
    tab.click("Send the counter-offer")
    wait(45s)
    expect stage_shown(tab) == "Waiting" and tab.is_visible("For Sunday, April 11, 2027")
    expect bo.send(Server.inbox.list()).size == 2 and tab.count(css("#notices")) == 0
  })
}

test "a grower is told why a counter-offer won't do, and can mend it" {
  play(() => {
    (nursery, bo, first) = new_deal()
    _ = list(nursery.gil, "Plugs", 3, 9, 5_000)
    tab = start_writing(nursery, first)
    tab.type("Note for the buyer", "Hello.")
    tab.click("Send the counter-offer")
    expect tab.has_text(css("form"), "That's just what they offered.")

    type_trays(tab, "Plugs", 985)
    expect tab.is_visible("An offer can have up to 1,000 trays.")
      and counts(tab, ["Plugs"]) == ["0"]
    for name in ["Rose", "Pansy"] { type_trays(tab, name, 0) }
    tab.click("Send the counter-offer")
    expect tab.has_text(css("form"), "needs at least one tray")

    type_trays(tab, "Rose", 6)
    change_listing(nursery.gil, nursery.rose, it => it.stock = 5)
    wait(3s)
    tab.click("Send the counter-offer")
    expect tab.has_text(css("form"), "Rose has only 5 trays left.")
    wait(1s)
    tab.click("One less Rose")
    tab.click("Send the counter-offer")
    expect bill_shown(tab)[2] == "$245.00"
      and tab.is_visible("Hello.")
      and stage(bo, first) is :countered
  })
}

test "after a reload or a detour, the counts and the bill both start over" {
  play(() => {
    (nursery, _, first) = new_deal()
    tab = start_writing(nursery, first)
    type_trays(tab, "Rose", 6)
    tab.type("Deliver on", "2027-03-19")
    if each(true, false) {
      tab.reload()
    } else {
      tab.click("Back to the offer")
      tab.click("Propose changes")
    }

    expect counts(tab, ["Rose", "Pansy"]) == ["8", "8"] and bill_shown(tab)[2] == "$465.00"
    expect tab.value("Deliver on") == "2027-03-12" and comparison(tab).size == 3
  })
}

test "only the grower of a buyer's offer gets a form to counter it" {
  play(() => {
    (nursery, bo, first) = new_deal()
    expect not bo.open_tab("/offers/{first}").is_visible("Propose changes")
    expect bo.open_tab("/offers/{first}/counter").is_visible("That's only for growers.")
    tab = nursery.gil.open_tab("/offers/{counter(nursery, first, [(nursery.rose, 6)])}")
    expect not tab.is_visible("Propose changes")
    tab.visit("{tab.address()}/counter")
    expect tab.is_visible("A counter-offer can't be countered.")
  })
}
