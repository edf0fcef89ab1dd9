import tasks
import test_tabs { BrowserTab, css }
import server/scenarios { kill, start, wait }
import ../share/orders { Line, picks_of }
import ../share/profile { CartTerms }
import ./account { signed_in }
import ./helpers/deals {
  bring_to, counter, draft, make_offer, march, open_deal, propose, stage, wait_past_the_usual_day,
}
import ./helpers/market {
  Nursery, change_cart, change_listing, list, listed, new_buyer, open_nursery, stock, usual_cart,
}
import ./helpers/page {
  bill_shown, column, press_and_confirm, stage_shown, start_writing, type_trays, warnings_for,
}
import ./inbox { Stage }
import ./listings
import ./main { play }
import ./people { id_of }

fn april(day: Int) -> time.Date { time.Date.of(2027, 4, day) else panic("it's in April") }

test "a counter-offer closes the offer as it was, and takes stock only when the buyer accepts"
    with scenarios {
  play(() => {
    (nursery, bo, first) = open_deal()
    offered = bo.send(Server.inbox.one(first))
    id = counter(nursery, first, [(nursery.rose, 6), (nursery.pansy, 8), (nursery.sage, 2)])
    closed = bo.send(Server.inbox.one(first))
    expect closed.stage is :countered and closed.outcome?.counter_id == id
    expect (closed.order, closed.bill, closed.note) == (offered.order, offered.bill, offered.note)
    expect stage(bo, id) is :waiting and stock(nursery) == [40, 20, 9]

    bo.send(Server.answers.accept(id, "Thank you."))
    sale = nursery.gil.send(Server.inbox.one(id))
    expect sale.stage is :accepted and sale.outcome?.reply == "Thank you."
    expect sale.bill.total() == 421 and stock(nursery) == [32, 18, 3]
    expect stage(bo, first) is :countered
  })
}

test "a counter-offer needs the grower's own trays in stock, a change, and a day in time"
    with scenarios {
  play(() => {
    (nursery, bo, first) = open_deal()
    (gil, other) = (copy nursery.gil, open_nursery(name: "Gus"))
    same = [(copy nursery.rose, 8), (copy nursery.pansy, 8)]
    expect counter(nursery, first, []) fails e and e.message.contains("at least one tray")
    expect counter(nursery, first, [(nursery.rose, 10)]) fails e
      and e.message == "Rose has only 9 trays left."
    expect counter(nursery, first, same, note: "Hello.") fails e
      and e.message.contains("just what they offered")
    expect counter(nursery, first, same, day: april(12)) fails e
      and e.message.contains("at most 30 days")

    var mixed = draft(nursery, first, same)
    mixed.lines.push(Line {
      listing_id: other.pansy,
      plant: listed(other.gil, other.pansy).plant,
      trays: 1,
    })

    expect propose(gil, first, mixed, day: march(13)) fails e and e.code == "changed_elsewhere"
    expect stage(bo, first) is :waiting and bo.send(Server.inbox.list()).size == 1

    id = counter(nursery, first, same, day: april(11))
    made = bo.send(Server.inbox.one(id))
    expect made.bill.total() == 465 and made.deliver_on == april(11)
  })
}

test "only the buyer answers a counter-offer, only the grower withdraws it, and nobody counters it"
    with scenarios {
  play(() => {
    (nursery, bo, first) = open_deal()
    (gil, seen) = (copy nursery.gil, draft(nursery, first, [(nursery.rose, 1)]))
    expect propose(bo, first, seen) fails e and e.kind is :forbidden
    id = counter(nursery, first, [(nursery.rose, 6)])
    answering = [Server.answers.accept(id, ""), Server.answers.decline(id, "")]
    for call in answering { expect gil.send(call) fails e and e.kind is :forbidden }
    expect bo.send(Server.answers.withdraw(id)) fails e and e.kind is :forbidden
    for side in [copy gil, copy bo] {
      expect propose(side, id, seen) fails e and e.message == "A counter-offer can't be countered."
    }

    for outsider in [new_buyer("Bea"), open_nursery(name: "Gus").gil, signed_in("admin")] {
      expect outsider.send(Server.inbox.one(id)) fails e and e.kind is :not_found
      expect propose(outsider, first, seen) fails e and e.kind is :not_found
      for call in answering[..] + [Server.answers.withdraw(id)] {
        expect outsider.send(call) fails e and e.kind is :not_found
      }
    }

    expect stage(bo, id) is :waiting and stock(nursery) == [40, 20, 9]
  })
}

test "nothing reopens a countered offer, whatever becomes of its counter-offer" with scenarios {
  play(() => {
    (nursery, bo, first) = open_deal()
    (gil, id) = (copy nursery.gil, counter(nursery, first, [(nursery.rose, 1)]))
    ending: Stage = each(:accepted, :declined, :withdrawn, :waiting)
    bring_to(nursery, bo, id, ending)

    closed = "This offer has already been countered."
    expect counter(nursery, first, [(nursery.rose, 2)]) fails e and e.message == closed
    expect gil.send(Server.answers.accept(first, "")) fails e and e.message == closed
    expect gil.send(Server.answers.decline(first, "")) fails e and e.message == closed
    expect bo.send(Server.answers.withdraw(first)) fails e and e.message == closed
    expect stock(nursery) == [40, 20, if ending is :accepted { 8 } else { 9 }]
  })
}

test "no grower sends a price that they weren't shown, or one that they made up" with scenarios {
  play(() => {
    (nursery, _, first) = open_deal()
    var seen = draft(nursery, first, [(nursery.rose, 6), (nursery.pansy, 8)])
    match each(0..6) {
      0 => change_listing(nursery.gil, nursery.pansy, it => it.plant.price = 11)
      1 => change_cart(nursery.gil, CartTerms { ..usual_cart, charge: 44 })
      2 => nursery.gil.send(Server.listings.remove(Seen.of(listed(nursery.gil, nursery.rose))))
      3 => seen.lines[0].plant.price = 39
      4 => seen.cart.charge = 46
      else => seen.lines.push(copy seen.lines[1])
    }

    expect propose(nursery.gil, first, seen) fails e and e.code == "changed_elsewhere"
  })
}

test "a higher price is no change, but a lower one is, and so is a new height or cart"
    with scenarios {
  play(() => {
    (nursery, _, first) = open_deal()
    same = [(copy nursery.rose, 8), (copy nursery.pansy, 8)]
    change_listing(nursery.gil, nursery.rose, it => it.plant.price = 50)
    change_cart(nursery.gil, CartTerms { ..usual_cart, charge: 60 })
    expect counter(nursery, first, same) fails e and e.message.contains("just what they offered")
    match each(0..4) {
      0 => change_listing(nursery.gil, nursery.pansy, it => it.plant.price = 12)
      1 => change_listing(nursery.gil, nursery.pansy, it => it.plant.height = 6)
      2 => change_cart(nursery.gil, CartTerms { ..usual_cart, height: 59 })
      else => change_cart(nursery.gil, CartTerms { ..usual_cart, charge: 44 })
    }

    expect stage(nursery.gil, counter(nursery, first, same)) is :waiting
  })
}

test "a counter-offer has at most 1,000 trays, and a day that an offer could have" with scenarios {
  play(() => {
    (nursery, bo) = (open_nursery(), new_buyer("Bo"))
    plugs = list(nursery.gil, "Plugs", 3, 9, 5_000)
    next_march = time.Date.of(2028, 3, 1) else never
    first = make_offer(nursery, bo, [(plugs, 1)], day: next_march)
    expect counter(nursery, first, [(plugs, 1_000), (nursery.rose, 1)]) fails e
      and e.message.contains("up to 1,000 trays")
    expect counter(nursery, first, [(plugs, 2)], day: next_march.plus_days(1) else never) fails e
      and e.message.contains("within a year")
    wait(30h)
    expect counter(nursery, first, [(plugs, 2)], day: march(1)) fails e
      and e.message == "That day has passed."
    _ = counter(nursery, first, [(plugs, 1_000)], day: march(2))
  })
}

test "an expired offer can't be countered, and a counter-offer expires by its own day"
    with scenarios {
  play(() => {
    (early, bo, first) = open_deal()
    wanted = [(copy early.rose, 1)]
    unanswered = make_offer(early, bo, wanted)
    later = counter(early, first, wanted, day: march(20))
    sooner = counter(early, make_offer(early, bo, wanted, day: march(20)), wanted)
    wait_past_the_usual_day()

    (nursery, buyer) = (Nursery { ..early, gil: signed_in("Gil") }, signed_in("Bo"))
    expect counter(nursery, unanswered, wanted, day: march(20)) fails e
      and e.message.contains("has expired")
    expect buyer.send(Server.answers.accept(sooner, "")) fails e
      and e.message.contains("has expired")
    buyer.send(Server.answers.accept(later, ""))
    expect [first, sooner, later].map(id => stage(buyer, id)) == [:countered, :expired, :accepted]
  })
}

test "a counter-offer is neither made nor accepted while either side is disabled" with scenarios {
  play(() => {
    (nursery, bo, first) = open_deal()
    (admin, wanted) = (signed_in("admin"), [(copy nursery.rose, 6)])
    admin.send(Server.people.set_disabled(id_of(admin, "Bo"), true))
    expect counter(nursery, first, wanted) fails e
      and e.message == "The buyer's account has been disabled."

    admin.send(Server.people.set_disabled(id_of(admin, "Bo"), false))
    (id, buyer) = (counter(nursery, first, wanted), signed_in("Bo"))
    admin.send(Server.people.set_disabled(nursery.id, true))
    expect stage(buyer, id) is :blocked
    expect buyer.send(Server.answers.accept(id, "")) fails e
      and e.message.contains("grower's account has been disabled")
    buyer.send(Server.answers.decline(id, ""))
  })
}

test "a counter-offer leaves the buyer's picks and their 50 offers alone, and awaits them"
    with scenarios {
  play(() => {
    (nursery, bo, first) = open_deal()
    for _ in 0..48 { _ = make_offer(nursery, bo, [(nursery.rose, 1)]) }
    nursery.pick(bo, nursery.sage, 3)
    sides = [copy nursery.gil, copy bo]
    expect sides.map(side => side.send(Server.inbox.waiting_count())) == [49, 0]

    _ = counter(nursery, first, [(nursery.rose, 6)])
    expect sides.map(side => side.send(Server.inbox.waiting_count())) == [48, 1]
    expect nursery.picks_of(bo) == picks_of([(nursery.sage, 3)])
    expect bo.send(Server.inbox.one(make_offer(nursery, bo, []))).bill.total() == 99
    expect make_offer(nursery, bo, [(nursery.rose, 1)]) fails e and e.message.contains("50 offers")
  })
}

test "if a counter-offer and a rival are accepted at once, exactly one goes through"
    with scenarios {
  set_time_limit(2m)
  play(() => {
    (nursery, bo, first) = open_deal()
    id = counter(nursery, first, [(nursery.rose, 6), (nursery.pansy, 8)])
    beas = make_offer(nursery, new_buyer("Bea"), [(nursery.rose, 4)])
    calls_made = [(copy nursery.gil, beas), (bo, id)]
    replies = simulate(only: [], () => tasks.map(calls_made, ((person, offer_id)) => {
      person.post_call(Server.answers.accept(offer_id, ""))
    }))

    outcome = (replies[0].status(), replies[1].status(), stock(nursery))
    expect outcome is (200, 400, [40, 20, 5]) | (400, 200, [32, 20, 3])
  })
}

test "countering is all or nothing, and happens once, if the server crashes or its disk fails"
    with scenarios {
  set_time_limit(2m)
  play(() => {
    (nursery, bo, first) = open_deal()
    seen = draft(nursery, first, [(nursery.rose, 6)])
    same_call = nursery.gil.with_header("idempotency-key", "the-counter-offer")
    _ = simulate(
      () => same_call.post_call(Server.counters.send(first, Seen.of(seen), march(12), ""))
    )
    expect bo.send(Server.inbox.list()).map(row => row.stage) is [:waiting] | [:waiting, :countered]
    id = propose(same_call, first, seen)
    kill()
    start([])
    expect bo.send(Server.inbox.list()).map(row => (row.id, row.stage))
      == [(id, :waiting), (first, :countered)]
  })
}

// ## Through the page

test "both lists have the offer and its counter-offer, say who is awaited, and count one sale"
    with scenarios, test_tabs {
  play(() => {
    (nursery, bo, first) = open_deal()
    _ = make_offer(nursery, bo, [(nursery.sage, 1)])
    id = counter(nursery, first, [(nursery.rose, 6), (nursery.pansy, 8), (nursery.sage, 2)])
    (selling, buying) = (nursery.gil.open_tab("/offers"), bo.open_tab("/offers"))
    expect column(selling, 8) == ["The buyer", "You", "Nobody"]
    expect column(buying, 8) == ["You", "The grower", "Nobody"]
    for tab in [copy selling, copy buying] {
      expect tab.texts(css("nav .count")) == ["1"]
      expect column(tab, 2) == ["Waiting", "Waiting", "Countered"]
      expect column(tab, 7) == ["$421.00", "$63.00", "$465.00"]
      expect tab.texts(css("tbody tr:first-child .counter-tag")) == ["Counter-offer"]
      expect tab.count(css(".counter-tag")) == 1
    }

    bo.send(Server.answers.accept(id, ""))
    test_tabs.wait(3s)
    expect buying.count(css("nav .count")) == 0
    for tab in [selling, buying] {
      expect tab.texts(css(".stats dd")) == ["1", "16", "1", "$421.00"]
    }
  })
}

test "a listing's form warns of an open counter-offer, and not of the offer that it closed"
    with scenarios, test_tabs {
  play(() => {
    (nursery, bo, first) = open_deal()
    id = counter(nursery, first, [(nursery.pansy, 8), (nursery.sage, 1)])
    tab = nursery.gil.open_tab("/stock")
    for name in ["Pansy", "Sage"] {
      expect warnings_for(tab, name) == ["1 offer is waiting on this listing"]
    }

    expect warnings_for(tab, "Rose").is_empty()

    bo.send(Server.answers.decline(id, ""))
    test_tabs.wait(3s)
    expect warnings_for(tab, "Sage").is_empty()
  })
}

// Such as "Changed: Rose (Pink), 8 → 6 trays".
fn changes_shown(tab: BrowserTab) -> List<Text> {
  (names, details) = (tab.texts(css(".changes li strong")), tab.texts(css(".changes .detail")))
  (badges, colors) = (tab.texts(css(".changes .badge")), tab.texts(css(".changes small")))
  List.filled_by(badges.size, i => "{badges[i]}: {names[i]} ({colors[i]}), {details[i]}")
}

// The carts, the total and the cost per tray, and then any new day, charge or size of cart.
fn comparison(tab: BrowserTab) -> List<Text> { tab.texts(css(".comparison dd")) }

test "a buyer sees new heights, prices and carts, and accepts at the counter-offer's total"
    with scenarios, test_tabs {
  play(() => {
    (nursery, bo, first) = open_deal()
    gil = copy nursery.gil
    change_listing(gil, nursery.rose, it => { (it.plant.height, it.plant.price) = (26, 50) })
    change_listing(gil, nursery.pansy, it => it.plant.price = 11)
    change_listing(gil, nursery.sage, it => it.plant.price = 20)
    change_cart(gil, CartTerms { ..usual_cart, charge: 60 })
    _ = counter(
      nursery,
      first,
      [(nursery.rose, 8), (nursery.pansy, 8), (nursery.sage, 1)],
      note: "They grew.",
    )

    tab = bo.open_tab("/offers/{first}")
    expect stage_shown(tab) == "Countered" and bill_shown(tab)[2] == "$465.00"
    expect tab.has_text(css(".alert"), "Gil Nursery countered this offer on Mar 1, 2027.")
    expect not tab.is_visible("Withdraw") and tab.count(css(".changes")) == 0
    tab.click("See the counter-offer")
    expect tab.texts(css("h1")) == ["Counter-offer from Gil Nursery"]
      and not tab.is_visible("Withdraw")
    expect changes_shown(tab) == [
      "Changed: Rose (Pink), 25 → 26 in",
      "Changed: Pansy (Pink), $12.50 → $11.00 a tray",
      "Added: Sage (Pink), 1 tray at $20.00 · 12 in · Annuals",
    ]

    expect comparison(tab) == ["1 → 2", "$465.00 → $518.00", "$29.06 → $30.47"]
    expect column(tab, 4) == ["$40.00", "$20.00", "$11.00"]
      and tab.is_visible("Delivery, 2 carts at $45.00")
    expect tab.texts(css(".remark:not(.contact) > *"))
      == ["The buyer's note", "Before 9, please.", "The grower's note", "They grew."]

    change_listing(gil, nursery.pansy, it => it.plant.price = 15)
    tab.type("Reply to the grower", "Fine by me.")
    tab.click("Accept")
    expect tab.is_visible("Buy 17 trays for $518.00?")
    tab.click("Buy them")
    expect bill_shown(tab)[2] == "$518.00" and stock(nursery) == [32, 19, 1]

    selling = gil.open_tab(tab.address())
    expect selling.texts(css("h1")) == ["Counter-offer to Bo Gardens"]
    expect selling.is_visible(
      "Bo Gardens accepted this counter-offer on Mar 1, 2027. “Fine by me.”"
    )
    selling.click("See the first offer")
    expect selling.address() == "/offers/{first}" and not selling.is_visible("Accept")
  })
}

test "a new day, charge or size of cart is shown, and either side can end the counter-offer"
    with scenarios, test_tabs {
  play(() => {
    (nursery, bo, first) = open_deal()
    change_cart(nursery.gil, CartTerms { height: 72, trays_per_shelf: 5, charge: 29 })
    id = counter(nursery, first, [(nursery.rose, 8), (nursery.pansy, 8)], day: march(19))
    (buying, selling) = (bo.open_tab("/offers/{id}"), nursery.gil.open_tab("/offers/{id}"))
    expect changes_shown(buying).is_empty() and not selling.is_visible("Accept")
    expect comparison(buying) == [
      "1 → 1", "$465.00 → $449.00", "$29.06 → $28.06", "Mar 12, 2027 → Mar 19, 2027",
      "$45.00 → $29.00", "60 in, 4 a shelf → 72 in, 5 a shelf",
    ]

    if each(true, false) {
      press_and_confirm(buying, "Decline", "Decline it")
      expect buying.is_visible("Bo Gardens declined this counter-offer on Mar 1, 2027.")
    } else {
      press_and_confirm(selling, "Withdraw", "Withdraw it")
      expect selling.is_visible("Gil Nursery withdrew this counter-offer on Mar 1, 2027.")
    }
  })
}

test "a buyer can pick the trays of either the offer or its counter-offer again"
    with scenarios, test_tabs {
  play(() => {
    (nursery, bo, first) = open_deal()
    id = counter(nursery, first, [(nursery.rose, 6), (nursery.sage, 2)])
    is_first = each(true, false)
    tab = bo.open_tab("/offers/{if is_first { first } else { id }}")
    tab.click("Pick these again")
    picked: List<Text> = if is_first { ["8", "8", "0"] } else { ["6", "0", "2"] }
    expect ["Rose", "Pansy", "Sage"].map(name => tab.value("Trays of {name}")) == picked
  })
}

test "a grower is warned when an offer and a counter-offer want the same trays, and a buyer isn't"
    with scenarios, test_tabs {
  play(() => {
    (nursery, bo, first) = open_deal()
    id = counter(nursery, first, [(nursery.rose, 6), (nursery.pansy, 8)])
    beas = make_offer(nursery, new_buyer("Bea"), [(nursery.rose, 4)])
    selling = nursery.gil.open_tab("/offers/{beas}")
    expect selling.texts(css(".rivals")) == [
      "If you accept this, there won't be enough left for your counter-offer to Bo Gardens ($385.00).",
    ]
    selling.click("Bo Gardens ($385.00)")
    expect selling.texts(css(".rivals"))
      == ["If they accept this, there won't be enough left for Bea Gardens ($205.00)."]

    buying = bo.open_tab("/offers/{id}")
    expect buying.count(css(".alert")) == 0
    nursery.gil.send(Server.answers.accept(beas, ""))
    test_tabs.wait(3s)
    expect stage_shown(buying) == "Can't be filled" and buying.is_disabled("Accept")
    expect bo.send(Server.answers.accept(id, "")) fails e
      and e.message.contains("Rose has only 5 trays left.")
    expect stock(nursery) == [40, 20, 5]
    buying.click("See the first offer")
    for secret in ["Bea Gardens", beas[..]] { expect not buying.received_text().contains(secret) }
  })
}

// ## Writing one on the page

fn counts(tab: BrowserTab, names: [Str]) -> List<Text> {
  names.map(name => tab.value("Trays of {name}"))
}

test "a grower who is short of roses fills the shelf with sage, and the buyer accepts"
    with scenarios, test_tabs {
  play(() => {
    (nursery, bo, first) = open_deal()
    nursery.gil.send(
      Server.answers.accept(make_offer(nursery, new_buyer("Bea"), [(nursery.rose, 3)]), "")
    )
    expect stage(bo, first) is :blocked
    selling = start_writing(nursery, first)
    expect counts(selling, ["Rose", "Pansy", "Sage"]) == ["6", "8", "0"]
    expect bill_shown(selling) == ["$340.00", "$45.00", "$385.00", "$27.50"]
    expect selling.count(css(".carts figure")) == 1 and selling.value("Deliver on") == "2027-03-12"
    selling.click("Add 2 Sage")
    selling.type("Note for the buyer", "Sage would fill the shelf.")
    selling.click("Send the counter-offer")
    expect selling.texts(css("h1")) == ["Counter-offer to Bo Gardens"]
      and selling.count(css("#notices")) == 0
    expect stage(bo, first) is :countered and stock(nursery) == [40, 20, 6]

    buying = bo.open_tab(selling.address())
    expect changes_shown(buying) == [
      "Changed: Rose (Pink), 8 → 6 trays",
      "Added: Sage (Pink), 2 trays at $18.00 · 12 in · Annuals",
    ]
    expect comparison(buying) == ["1 → 1", "$465.00 → $421.00", "$29.06 → $26.31"]
    expect buying.is_visible("Sage would fill the shelf.")
      and not buying.is_visible("Propose changes")
    press_and_confirm(buying, "Accept", "Buy them")
    expect stock(nursery) == [32, 18, 0]
    buying.click("Offers")
    expect buying.texts(css(".stats dd")) == ["0", "16", "1", "$421.00"]
  })
}

test "a listing that has become another plant is left out, and is added at its own price"
    with scenarios, test_tabs {
  play(() => {
    (nursery, bo, first) = open_deal()
    change_listing(nursery.gil, nursery.rose, it => {
      (it.plant.name, it.plant.price) = ("Hydrangea", 55)
    })

    selling = start_writing(nursery, first)
    expect counts(selling, ["Hydrangea", "Pansy"]) == ["0", "8"]
      and bill_shown(selling)[2] == "$145.00"
    type_trays(selling, "Hydrangea", 4)
    selling.click("Send the counter-offer")
    buying = bo.open_tab(selling.address())
    expect bill_shown(buying)[2] == "$365.00"
    expect changes_shown(buying) == [
      "Dropped: Rose (Pink), 8 trays at $40.00 · 25 in · Annuals",
      "Added: Hydrangea (Pink), 4 trays at $55.00 · 25 in · Annuals",
    ]

    selling.click("Stock")
    selling.click("Edit Hydrangea")
    selling.type("Plant name", "Rose")
    expect selling.has_text(css("dialog .alert"), "1 offer is waiting on this listing.")
    selling.click("Save")
    test_tabs.wait(3s)
    expect stage_shown(buying) == "Can't be filled" and buying.count(css(".relisting")) == 1
    id = bo.send(Server.inbox.one(first)).outcome?.counter_id else never
    expect bo.send(Server.answers.accept(id, "")) fails e
      and e.message.contains("has changed since")
    expect nursery.gil.send(Server.answers.accept(first, "")) fails e
      and e.message.contains("countered")
    expect stock(nursery) == [40, 20, 9]
  })
}

test "a price that changes while a counter-offer is being written stops it once"
    with scenarios, test_tabs {
  play(() => {
    (nursery, bo, first) = open_deal()
    tab = start_writing(nursery, first)
    type_trays(tab, "Rose", 6)

    // A step in another tab waits for this one to catch up, and a plain call doesn't.
    has_heard = each(true, false)
    if has_heard {
      other_tab = nursery.gil.open_tab("/stock")
      other_tab.click("Edit Pansy")
      other_tab.type("Price per tray", "11")
      other_tab.click("Save")
      test_tabs.wait(3s)
    } else {
      tab.set_network(:late_request(2s))
      change_listing(nursery.gil, nursery.pansy, it => it.plant.price = 11)
    }

    expect bill_shown(tab)[2] == if has_heard { "$373.00" } else { "$385.00" }
    tab.click("Send the counter-offer")
    test_tabs.wait(10s)
    expect stage(bo, first) is :waiting and tab.has_text(css("form"), "changed")
    expect bill_shown(tab)[2] == "$373.00"

    tab.set_network(:ok)
    tab.click("Send the counter-offer")
    expect stage_shown(tab) == "Waiting" and bill_shown(tab)[2] == "$373.00"
  })
}

test "sending is stopped once by a change to its plants or cart, and not by any other"
    with scenarios, test_tabs {
  set_time_limit(2m)
  play(() => {
    (nursery, bo, first) = open_deal()
    (gil, tab) = (copy nursery.gil, start_writing(nursery, first))
    way = each(0..7)
    match way {
      0 => change_listing(gil, nursery.rose, it => it.plant.height = 26)
      1 => change_listing(gil, nursery.rose, it => it.plant.name = "Hydrangea")
      2 => gil.send(Server.listings.remove(Seen.of(listed(gil, nursery.rose))))
      3 => change_cart(gil, CartTerms { ..usual_cart, trays_per_shelf: 5 })
      4 => change_listing(gil, nursery.rose, it => it.plant.price = 50)
      5 => change_listing(gil, nursery.sage, it => it.plant.price = 1)
      else => change_listing(gil, nursery.rose, it => it.stock = 8)
    }

    // The grower carries on, without having noticed.
    test_tabs.wait(3s)
    tab.click("One less Pansy")
    tab.click("Review and send")
    tab.click("Send the counter-offer")
    if way < 4 {
      expect stage(bo, first) is :waiting | :blocked and tab.has_text(css("form"), "changed")
      test_tabs.wait(1s)
      tab.click("Send the counter-offer")
    }

    expect stage_shown(tab) == "Waiting" and stage(bo, first) is :countered
  })
}

test "an offer that's withdrawn while its counter-offer is being written gets none"
    with scenarios, test_tabs {
  play(() => {
    (nursery, bo, first) = open_deal()
    tab = start_writing(nursery, first)
    type_trays(tab, "Rose", 6)
    has_heard = each(true, false)
    if not has_heard { tab.set_network(:late_request(2s)) }
    bo.send(Server.answers.withdraw(first))
    if not has_heard { tab.click("Send the counter-offer") }
    test_tabs.wait(10s)
    expect tab.is_visible("This offer is now “Withdrawn”, so you can't propose changes to it.")
    expect not tab.is_visible("Send the counter-offer") and bo.send(Server.inbox.list()).size == 1
  })
}

test "a counter-offer is sent once, whatever the network does" with scenarios, test_tabs {
  play(() => {
    (nursery, bo, first) = open_deal()
    tab = start_writing(nursery, first)
    tab.type("Deliver on", "2027-04-11")
    tab.set_network(
      each(:lost_request(1), :lost_reply(1), :repeat(5s)),
      only: "/_calls/counters/send",
    )
    tab.click("Send the counter-offer")
    test_tabs.wait(45s)
    expect stage_shown(tab) == "Waiting" and tab.is_visible("For Sunday, April 11, 2027")
    expect bo.send(Server.inbox.list()).size == 2 and tab.count(css("#notices")) == 0
  })
}

test "a grower is told why a counter-offer won't do, and can mend it" with scenarios, test_tabs {
  play(() => {
    (nursery, bo, first) = open_deal()
    _ = list(nursery.gil, "Plugs", 3, 9, 5_000)
    tab = start_writing(nursery, first)
    tab.type("Note for the buyer", "Hello.")
    tab.click("Send the counter-offer")
    expect tab.has_text(css("form"), "That's just what they offered.")

    type_trays(tab, "Plugs", 985)
    expect tab.is_visible("An offer can have up to 1,000 trays.")
      and counts(tab, ["Plugs"]) == ["0"]
    for name in ["Rose", "Pansy"] { type_trays(tab, name, 0) }
    tab.click("Send the counter-offer")
    expect tab.has_text(css("form"), "needs at least one tray")

    type_trays(tab, "Rose", 6)
    change_listing(nursery.gil, nursery.rose, it => it.stock = 5)
    test_tabs.wait(3s)
    tab.click("Send the counter-offer")
    expect tab.has_text(css("form"), "Rose has only 5 trays left.")
    test_tabs.wait(1s)
    tab.click("One less Rose")
    tab.click("Send the counter-offer")
    expect bill_shown(tab)[2] == "$245.00"
      and tab.is_visible("Hello.")
      and stage(bo, first) is :countered
  })
}

test "after a reload or a detour, the counters and the bill both start over"
    with scenarios, test_tabs {
  play(() => {
    (nursery, _, first) = open_deal()
    tab = start_writing(nursery, first)
    type_trays(tab, "Rose", 6)
    tab.type("Deliver on", "2027-03-19")
    if each(true, false) {
      tab.reload()
    } else {
      tab.click("Back to the offer")
      tab.click("Propose changes")
    }

    expect counts(tab, ["Rose", "Pansy"]) == ["8", "8"] and bill_shown(tab)[2] == "$465.00"
    expect tab.value("Deliver on") == "2027-03-12" and comparison(tab).size == 3
  })
}

test "only the grower of a buyer's offer gets a form to counter it" with scenarios, test_tabs {
  play(() => {
    (nursery, bo, first) = open_deal()
    expect not bo.open_tab("/offers/{first}").is_visible("Propose changes")
    expect bo.open_tab("/offers/{first}/counter").is_visible("That's only for growers.")
    tab = nursery.gil.open_tab("/offers/{counter(nursery, first, [(nursery.rose, 6)])}")
    expect not tab.is_visible("Propose changes")
    tab.visit("{tab.address()}/counter")
    expect tab.is_visible("A counter-offer can't be countered.")
  })
}
