import tasks
import test_tabs { BrowserTab, css }
import server/scenarios { TestClient, anonymous, wait }
import ../share/offer_stage { Stage }
import ../share/profile { CartTerms }
import ./account { sign_in_by_form, signed_in }
import ./helpers/deals { bring_to, counter, make_offer, march, order_for, send_offer }
import ./helpers/market { Nursery, change_listing, listed, new_buyer, new_grower, new_nursery }
import ./helpers/page { bill_shown, column, press_and_confirm, stage_shown, type_trays }
import ./inbox
import ./main { play }
import ./people { id_of }

test "an offer keeps its prices, clears the picks, and takes no stock" with scenarios {
  play(() => {
    (nursery, bea) = (new_nursery(), new_buyer("Bea"))
    id = make_offer(nursery, bea, [(nursery.rose, 9), (nursery.pansy, 2)])
    change_listing(nursery.gil, nursery.rose, it => it.plant.price = 99)

    made = nursery.gil.send(Server.inbox.one(id))
    expect made.bill.trays == 11 and made.bill.carts == 2
    expect made.bill.plants == 385 and made.bill.delivery == 90
    expect made.order.lines[0].plant.price == 40 and made.buyer.place == "1 Bea Road"
    expect nursery.picks_of(bea).is_empty() and listed(nursery.gil, nursery.rose).stock == 9
  })
}

test "only its buyer and its grower can open an offer" with scenarios {
  play(() => {
    (nursery, bea) = (new_nursery(), new_buyer("Bea"))
    id = make_offer(nursery, bea, [(nursery.rose, 1)])
    expect bea.send(Server.inbox.one(id)).grower.name == "Gil Nursery"
    for outsider in [new_buyer("Bo"), new_grower("Gus"), signed_in("admin")] {
      expect outsider.send(Server.inbox.one(id)) fails e and e.kind is :not_found
    }

    expect anonymous().send(Server.inbox.one(id)) fails e and e.kind is :signed_out
  })
}

test "nobody offers a price that they weren't shown, or one that they made up" with scenarios {
  play(() => {
    (nursery, bea) = (new_nursery(), new_buyer("Bea"))
    nursery.pick(bea, nursery.rose, 2)
    seen = order_for(nursery, bea)
    free_delivery = Order { ..seen, cart: CartTerms { ..seen.cart, charge: 0 } }
    expect send_offer(nursery, bea, free_delivery) fails e and e.code == "changed_elsewhere"
    change_listing(nursery.gil, nursery.rose, it => it.plant.price = 41)
    expect send_offer(nursery, bea, seen) fails e and e.code == "changed_elsewhere"
  })
}

test "an offer needs a buyer, and trays that are in stock, and is sent once" with scenarios {
  play(() => {
    (nursery, bea) = (new_nursery(), new_buyer("Bea"))
    nursery.pick(bea, nursery.rose, 5)
    seen = order_for(nursery, bea)
    expect send_offer(nursery, nursery.gil, seen) fails e and e.kind is :forbidden
    change_listing(nursery.gil, nursery.rose, it => it.stock = 4)
    expect send_offer(nursery, bea, seen) fails e and e.message == "Rose has only 4 trays left."
    change_listing(nursery.gil, nursery.rose, it => it.stock = 5)
    _ = send_offer(nursery, bea, seen)
    expect send_offer(nursery, bea, seen) fails e and e.message.contains("no trays picked")
  })
}

test "the delivery day is from today to a year from now" with scenarios {
  play(() => {
    (nursery, bea) = (new_nursery(), new_buyer("Bea"))
    nursery.pick(bea, nursery.rose, 1)
    seen = order_for(nursery, bea)
    wait(30h)
    expect send_offer(nursery, bea, seen, day: march(1)) fails e
      and e.message == "That day has passed."
    far_off = time.Date.of(each(2029, 9999), 12, 31) else never
    expect send_offer(nursery, bea, seen, day: far_off) fails e
      and e.message.contains("within a year")
    _ = send_offer(nursery, bea, seen, day: march(2))
  })
}

test "a buyer makes at most 50 offers in a day" with scenarios {
  play(() => {
    (nursery, bea) = (new_nursery(), new_buyer("Bea"))
    for _ in 0..50 { _ = make_offer(nursery, bea, [(nursery.rose, 1)]) }
    expect make_offer(nursery, bea, [(nursery.rose, 1)]) fails e and e.message.contains("50 offers")
    wait(25h)
    _ = make_offer(nursery, bea, [(nursery.rose, 1)])
  })
}

test "an offer that's sent as either side is disabled is made before that, or is refused"
    with scenarios {
  play(() => {
    (nursery, bea, admin) = (new_nursery(), new_buyer("Bea"), signed_in("admin"))
    nursery.pick(bea, nursery.rose, 1)
    offering = Server.offers.make(nursery.id, Seen.of(order_for(nursery, bea)), march(12), "")
    who = each("Bea", "Gil")
    disabling = Server.people.set_disabled(id_of(admin, who), true)
    replies = simulate(only: [], () => tasks.map_index(2, i => {
      if i == 0 { admin.post_call(disabling) } else { bea.post_call(offering) }
    }))

    other_side = if who == "Bea" { nursery.gil } else { bea }
    offers_made = other_side.send(Server.inbox.list()).size
    expect replies[0].status() == 200
    expect (who[..], replies[1].status(), offers_made) is (_, 200, 1)
      | ("Bea", 401, 0)
      | ("Gil", 404, 0)
  })
}

// ## Through the page

test "a price that changes during the review stops the offer once" with scenarios, test_tabs {
  play(() => {
    (nursery, bea) = (new_nursery(), new_buyer("Bea"))
    nursery.pick(bea, nursery.rose, 2)
    tab = bea.open_tab("/growers/{nursery.id}/offer")
    tab.type("Deliver on", "2027-03-12")
    change_listing(nursery.gil, nursery.rose, it => it.plant.price = 50)
    wait(3s)
    tab.click("Send the offer")
    expect tab.has_text(css("body"), "has changed since") and bill_shown(tab)[0] == "$100.00"
    wait(1s)
    tab.click("Send the offer")
    expect stage_shown(tab) == "Waiting"
  })
}

test "a pick follows its listing into the offer, even once that's another plant"
    with scenarios, test_tabs {
  play(() => {
    (nursery, bo) = (new_nursery(), new_buyer("Bo"))
    nursery.pick(bo, nursery.rose, 4)
    nursery.pick(bo, nursery.sage, 2)
    change_listing(nursery.gil, nursery.rose, it => {
      (it.plant.name, it.plant.height, it.plant.price) = ("Tomato", 14, 19)
    })

    tab = bo.open_tab("/growers/{nursery.id}/offer")
    expect column(tab, 1) == ["Tomato Pink", "Sage Pink"] and column(tab, 3) == ["4", "2"]
    expect bill_shown(tab)[2] == "$157.00"
    tab.type("Deliver on", "2027-03-12")
    tab.click("Send the offer")
    expect stage_shown(tab) == "Waiting" and bill_shown(tab)[2] == "$157.00"
    expect column(tab, 1) == ["Tomato Pink", "Sage Pink"] and column(tab, 3) == ["4", "2"]
  })
}

test "an offer is sent once, whatever the network does" with scenarios, test_tabs {
  play(() => {
    (nursery, bea) = (new_nursery(), new_buyer("Bea"))
    nursery.pick(bea, nursery.rose, 2)
    tab = bea.open_tab("/growers/{nursery.id}/offer")
    tab.type("Deliver on", "2027-03-12")
    tab.set_network(
      each(:lost_request(1), :lost_reply(1), :repeat(5s)),
      only: "/_calls/offers/make",
    )
    tab.click("Send the offer")
    wait(45s)
    expect stage_shown(tab) == "Waiting" and bea.send(Server.inbox.list()).size == 1
  })
}

fn day_and_note(tab: BrowserTab) -> (Text, Text) {
  (tab.value("Deliver on"), tab.value("Note for the grower"))
}

// This goes by links, since loading an address starts the page afresh.
fn review(tab: BrowserTab, nursery: Nursery, roses: Int) {
  tab.click("Board")
  tab.click(css(".grower[href$='{nursery.id}']"))
  type_trays(tab, "Rose", roses)
  tab.click("Review the offer")
}

test "the day and the note wait while the trays are changed, and go with the offer"
    with scenarios, test_tabs {
  play(() => {
    (gil, gus, bea) = (new_nursery(), new_nursery(name: "Gus"), new_buyer("Bea"))
    tab = bea.open_tab("/")
    review(tab, gil, 4)
    tab.type("Deliver on", "2027-03-09")
    tab.type("Note for the grower", "Before 9, please.")
    tab.click("Change the trays")
    tab.click("One more Rose")
    tab.click("Review the offer")
    expect day_and_note(tab) == ("2027-03-09", "Before 9, please.")
    expect bill_shown(tab)[2] == "$245.00" and tab.count(css("#notices")) == 0

    review(tab, gus, 1)
    expect day_and_note(tab) == ("", "")
    review(tab, gil, 5)
    tab.click("Send the offer")
    expect tab.is_visible("For Tuesday, March 9, 2027") and tab.is_visible("Before 9, please.")
    review(tab, gil, 1)
    expect day_and_note(tab) == ("", "")
  })
}

type Detour = back_button | another_grower | start_over | refused_send | other_screens

test "an unsent day or note outlasts any detour in its tab" with scenarios, test_tabs {
  set_time_limit(2m)
  play(() => {
    (gil, gus, bea) = (new_nursery(), new_nursery(name: "Gus"), new_buyer("Bea"))
    tab = bea.open_tab("/")
    review(tab, gil, 4)
    detour = Detour.all[each(0..Detour.all.size)]

    // The first day has passed, and the second is left blank.
    for (day, note) in [("2027-02-01", ""), ("", "Before 9.\nRing twice.")] {
      tab.type("Deliver on", day)
      tab.type("Note for the grower", note)
      match detour {
        :back_button => {
          tab.click("Change the trays")
          tab.back()
        }
        :another_grower => {
          review(tab, gus, 1)
          expect day_and_note(tab) == ("", "")
          tab.type("Deliver on", "2027-03-20")
          tab.type("Note for the grower", "For Gus.")
          tab.click("Send the offer")
        }
        :start_over => {
          tab.click("Change the trays")
          tab.click("Start over")
          tab.click("Empty them")
          tab.back()
          expect tab.is_visible("You have no trays picked from this grower.")

          // With no form to put it in, Stet quotes what was typed.
          tab.click("Dismiss")
        }
        :refused_send => tab.click("Send the offer")
        :other_screens => for _ in 0..5 {
          tab.click("Offers")
          tab.click("Business")
        }
      }

      if detour is not :back_button { review(tab, gil, 5) }
      expect day_and_note(tab) == (day, note)
      expect tab.texts(css("#notices")) == []
    }
  })
}

test "an unsent day and note go when the buyer signs out" with scenarios, test_tabs {
  set_time_limit(2m)
  play(() => {
    (gil, bea, _) = (new_nursery(), new_buyer("Bea"), new_buyer("Bo"))
    tab = bea.open_tab("/")
    review(tab, gil, 4)
    tab.type("Deliver on", "2027-03-09")
    tab.type("Note for the grower", "Before 9, please.")
    tab.click("Change the trays")
    (if each(true, false) { tab } else { bea.open_tab("/") }).click("Sign out")
    sign_in_by_form(tab, each("Bea", "Bo"), "a-password")
    review(tab, gil, 5)
    expect day_and_note(tab) == ("", "") and not tab.has_text(css("body"), "Before 9")
  })
}

// ## Offers that still stand

// What the review says of each offer that's already open with its grower.
fn offers_named(tab: BrowserTab) -> List<Text> { tab.texts(css(".standing li")) }

test "a buyer who picks a waiting offer's trays again is told that it still stands"
    with scenarios, test_tabs {
  play(() => {
    (nursery, bo) = (new_nursery(), new_buyer("Bo"))
    first = make_offer(nursery, bo, [(nursery.sage, 8)])
    tab = bo.open_tab("/offers/{first}")
    tab.click("Pick these again")
    tab.click("One more Sage")
    tab.click("Review the offer")
    expect bill_shown(tab)[2] == "$207.00"
    expect offers_named(tab) == ["Your offer: 8 trays, $189.00, for March 12, 2027"]
    expect tab.has_text(css(".standing"), "This offer is in addition")

    withdraws = each(true, false)
    if withdraws {
      tab.click(css(".standing a"))
      expect tab.address() == "/offers/{first}"
      press_and_confirm(tab, "Withdraw", "Withdraw it")
      tab.back()
      expect tab.count(css(".standing")) == 0 and column(tab, 3) == ["9"]
    }

    tab.type("Deliver on", "2027-03-12")
    tab.click("Send the offer")
    expect bo.send(Server.inbox.list()).map(row => (row.trays, row.stage))
      == [(9, :waiting), (8, if withdraws { :withdrawn } else { :waiting })]
  })
}

test "the review names a counter-offer, even one that can't be filled, and not what it closed"
    with scenarios, test_tabs {
  play(() => {
    (nursery, bo) = (new_nursery(), new_buyer("Bo"))
    id = counter(nursery, make_offer(nursery, bo, [(nursery.sage, 8)]), [(nursery.sage, 6)])
    tab = bo.open_tab("/growers/{nursery.id}")
    type_trays(tab, "Pansy", 4)
    tab.click("Review the offer")
    named: List<Text> = ["Their counter-offer: 6 trays, $153.00, for March 12, 2027"]
    expect offers_named(tab) == named

    change_listing(nursery.gil, nursery.sage, it => it.stock = 5)
    test_tabs.wait(3s)
    expect offers_named(tab) == named
    tab.click(css(".standing a"))
    expect tab.address() == "/offers/{id}" and stage_shown(tab) == "Can't be filled"
  })
}

// A waiting offer or counter-offer, whose plant or day lets it be blocked or expire while those
// that are meant for other stages don't.
fn offer_meant_for(stage: Stage, nursery: Nursery, buyer: TestClient, is_counter: Bool) -> Text {
  plant = if stage is :blocked { copy nursery.sage } else { copy nursery.pansy }
  day = if stage is :expired { march(12) } else { march(20) }
  first = make_offer(nursery, buyer, [(copy plant, 2)], day: day)
  if is_counter { counter(nursery, first, [(plant, 1)], day: day) } else { first }
}

test "of every kind of offer between any two, a review links to just those that its buyer could be sold"
    with scenarios, test_tabs {
  set_time_limit(2m)
  play(() => {
    nurseries = [new_nursery(), new_nursery(name: "Gus")]
    var open = Map<(Text, Text), List<Text>>(), made = Map<Text, List<Text>>()
    var plans = List<(Nursery, TestClient, Text, Stage)>()
    for name in ["Bo", "Bea"] {
      buyer = new_buyer(name)
      for nursery in nurseries {
        // Each counter-offer leaves a countered offer behind it.
        for stage in Stage.all.filter(it => it is not :countered) {
          for is_counter in [false, true] {
            id = offer_meant_for(stage, nursery, buyer, is_counter)
            plans.push((nursery, buyer, id, stage))
            made.get_or_insert(name, []).push(id)
            if stage is :waiting | :blocked {
              open.get_or_insert((name, nursery.id), []).push("/offers/{id}")
            }
          }
        }

        nursery.pick(buyer, nursery.rose, 1)
      }
    }

    // Every offer is made before any plant sells out, or any day passes.
    for (nursery, buyer, id, stage) in plans { bring_to(nursery, buyer, id, stage) }

    for (name, stranger) in [("Bo", "Bea"), ("Bea", "Bo")] {
      tab = signed_in(name).open_tab("/")
      for nursery in nurseries {
        tab.visit("/growers/{nursery.id}/offer")
        links = List.filled_by(offers_named(tab).size, i => {
          tab.attribute(css(".standing li:nth-child({i + 1}) a"), "href") else ""
        })

        expect links == open[(name, nursery.id)]
      }

      received = tab.received_text()
      expect not made[stranger].any(id => received.contains(id))
    }
  })
}
