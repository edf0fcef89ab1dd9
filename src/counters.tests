import tasks
import server/scenarios { kill, start, wait }
import ../share/offer_stage { Stage }
import ../share/orders { Line, picks_of }
import ../share/profile { CartTerms }
import ./account { signed_in }
import ./helpers/deals {
  bring_to, counter, draft, make_offer, march, new_deal, propose, stage, wait_past_the_usual_day,
}
import ./helpers/market {
  Nursery, change_cart, change_listing, list, listed, new_buyer, new_nursery, stock, usual_cart,
}
import ./inbox
import ./listings
import ./main { play }
import ./people { id_of }

fn april(day: Int) -> time.Date { time.Date.of(2027, 4, day) else panic("it's in April") }

test "a counter-offer closes the offer as it was, and takes stock only when the buyer accepts"
    with scenarios {
  play(() => {
    (nursery, bo, first) = new_deal()
    offered = bo.send(Server.inbox.one(first))
    id = counter(nursery, first, [(nursery.rose, 6), (nursery.pansy, 8), (nursery.sage, 2)])
    closed = bo.send(Server.inbox.one(first))
    expect closed.stage is :countered and closed.outcome?.counter_id == id
    expect (closed.order, closed.bill, closed.note) == (offered.order, offered.bill, offered.note)
    expect stage(bo, id) is :waiting and stock(nursery) == [40, 20, 9]

    bo.send(Server.answers.accept(id, "Thank you."))
    sale = nursery.gil.send(Server.inbox.one(id))
    expect sale.stage is :accepted and sale.outcome?.reply == "Thank you."
    expect sale.bill.total() == 421 and stock(nursery) == [32, 18, 3]
    expect stage(bo, first) is :countered
  })
}

test "a counter-offer needs the grower's own trays in stock, a change, and a day in time"
    with scenarios {
  play(() => {
    (nursery, bo, first) = new_deal()
    (gil, other) = (copy nursery.gil, new_nursery(name: "Gus"))
    same = [(copy nursery.rose, 8), (copy nursery.pansy, 8)]
    expect counter(nursery, first, []) fails e and e.message.contains("at least one tray")
    expect counter(nursery, first, [(nursery.rose, 10)]) fails e
      and e.message == "Rose has only 9 trays left."
    expect counter(nursery, first, same, note: "Hello.") fails e
      and e.message.contains("just what they offered")
    expect counter(nursery, first, same, day: april(12)) fails e
      and e.message.contains("at most 30 days")

    var mixed = draft(nursery, first, same)
    mixed.lines.push(Line {
      listing_id: other.pansy,
      plant: listed(other.gil, other.pansy).plant,
      trays: 1,
    })

    expect propose(gil, first, mixed, day: march(13)) fails e and e.code == "changed_elsewhere"
    expect stage(bo, first) is :waiting and bo.send(Server.inbox.list()).size == 1

    id = counter(nursery, first, same, day: april(11))
    made = bo.send(Server.inbox.one(id))
    expect made.bill.total() == 465 and made.deliver_on == april(11)
  })
}

test "only the buyer answers a counter-offer, only the grower withdraws it, and nobody counters it"
    with scenarios {
  play(() => {
    (nursery, bo, first) = new_deal()
    (gil, seen) = (copy nursery.gil, draft(nursery, first, [(nursery.rose, 1)]))
    expect propose(bo, first, seen) fails e and e.kind is :forbidden
    id = counter(nursery, first, [(nursery.rose, 6)])
    answering = [Server.answers.accept(id, ""), Server.answers.decline(id, "")]
    for call in answering { expect gil.send(call) fails e and e.kind is :forbidden }
    expect bo.send(Server.answers.withdraw(id)) fails e and e.kind is :forbidden
    for side in [copy gil, copy bo] {
      expect propose(side, id, seen) fails e and e.message == "A counter-offer can't be countered."
    }

    for outsider in [new_buyer("Bea"), new_nursery(name: "Gus").gil, signed_in("admin")] {
      expect outsider.send(Server.inbox.one(id)) fails e and e.kind is :not_found
      expect propose(outsider, first, seen) fails e and e.kind is :not_found
      for call in answering[..] + [Server.answers.withdraw(id)] {
        expect outsider.send(call) fails e and e.kind is :not_found
      }
    }

    expect stage(bo, id) is :waiting and stock(nursery) == [40, 20, 9]
  })
}

test "nothing reopens a countered offer, whatever becomes of its counter-offer" with scenarios {
  play(() => {
    (nursery, bo, first) = new_deal()
    (gil, id) = (copy nursery.gil, counter(nursery, first, [(nursery.rose, 1)]))
    ending: Stage = each(:accepted, :declined, :withdrawn, :waiting)
    bring_to(nursery, bo, id, ending)

    closed = "This offer has already been countered."
    expect counter(nursery, first, [(nursery.rose, 2)]) fails e and e.message == closed
    expect gil.send(Server.answers.accept(first, "")) fails e and e.message == closed
    expect gil.send(Server.answers.decline(first, "")) fails e and e.message == closed
    expect bo.send(Server.answers.withdraw(first)) fails e and e.message == closed
    expect stock(nursery) == [40, 20, if ending is :accepted { 8 } else { 9 }]
  })
}

test "no grower sends a price that they weren't shown, or one that they made up" with scenarios {
  play(() => {
    (nursery, _, first) = new_deal()
    var seen = draft(nursery, first, [(nursery.rose, 6), (nursery.pansy, 8)])
    match each(0..6) {
      0 => change_listing(nursery.gil, nursery.pansy, it => it.plant.price = 11)
      1 => change_cart(nursery.gil, CartTerms { ..usual_cart, charge: 44 })
      2 => nursery.gil.send(Server.listings.remove(Seen.of(listed(nursery.gil, nursery.rose))))
      3 => seen.lines[0].plant.price = 39
      4 => seen.cart.charge = 46
      else => seen.lines.push(copy seen.lines[1])
    }

    expect propose(nursery.gil, first, seen) fails e and e.code == "changed_elsewhere"
  })
}

test "a higher price is no change, but a lower one is, and so is a new height or cart"
    with scenarios {
  play(() => {
    (nursery, _, first) = new_deal()
    same = [(copy nursery.rose, 8), (copy nursery.pansy, 8)]
    change_listing(nursery.gil, nursery.rose, it => it.plant.price = 50)
    change_cart(nursery.gil, CartTerms { ..usual_cart, charge: 60 })
    expect counter(nursery, first, same) fails e and e.message.contains("just what they offered")
    match each(0..4) {
      0 => change_listing(nursery.gil, nursery.pansy, it => it.plant.price = 12)
      1 => change_listing(nursery.gil, nursery.pansy, it => it.plant.height = 6)
      2 => change_cart(nursery.gil, CartTerms { ..usual_cart, height: 59 })
      else => change_cart(nursery.gil, CartTerms { ..usual_cart, charge: 44 })
    }

    expect stage(nursery.gil, counter(nursery, first, same)) is :waiting
  })
}

test "a counter-offer has at most 1,000 trays, and a day that an offer could have" with scenarios {
  play(() => {
    (nursery, bo) = (new_nursery(), new_buyer("Bo"))
    plugs = list(nursery.gil, "Plugs", 3, 9, 5_000)
    next_march = time.Date.of(2028, 3, 1) else never
    first = make_offer(nursery, bo, [(plugs, 1)], day: next_march)
    expect counter(nursery, first, [(plugs, 1_000), (nursery.rose, 1)]) fails e
      and e.message.contains("up to 1,000 trays")
    expect counter(nursery, first, [(plugs, 2)], day: next_march.plus_days(1) else never) fails e
      and e.message.contains("within a year")
    wait(30h)
    expect counter(nursery, first, [(plugs, 2)], day: march(1)) fails e
      and e.message == "That day has passed."
    _ = counter(nursery, first, [(plugs, 1_000)], day: march(2))
  })
}

test "an expired offer can't be countered, and a counter-offer expires by its own day"
    with scenarios {
  play(() => {
    (early, bo, first) = new_deal()
    wanted = [(copy early.rose, 1)]
    unanswered = make_offer(early, bo, wanted)
    later = counter(early, first, wanted, day: march(20))
    sooner = counter(early, make_offer(early, bo, wanted, day: march(20)), wanted)
    wait_past_the_usual_day()

    (nursery, buyer) = (Nursery { ..early, gil: signed_in("Gil") }, signed_in("Bo"))
    expect counter(nursery, unanswered, wanted, day: march(20)) fails e
      and e.message.contains("has expired")
    expect buyer.send(Server.answers.accept(sooner, "")) fails e
      and e.message.contains("has expired")
    buyer.send(Server.answers.accept(later, ""))
    expect [first, sooner, later].map(id => stage(buyer, id)) == [:countered, :expired, :accepted]
  })
}

test "a counter-offer is neither made nor accepted while either side is disabled" with scenarios {
  play(() => {
    (nursery, bo, first) = new_deal()
    (admin, wanted) = (signed_in("admin"), [(copy nursery.rose, 6)])
    admin.send(Server.people.set_disabled(id_of(admin, "Bo"), true))
    expect counter(nursery, first, wanted) fails e
      and e.message == "The buyer's account has been disabled."

    admin.send(Server.people.set_disabled(id_of(admin, "Bo"), false))
    (id, buyer) = (counter(nursery, first, wanted), signed_in("Bo"))
    admin.send(Server.people.set_disabled(nursery.id, true))
    expect stage(buyer, id) is :blocked
    expect buyer.send(Server.answers.accept(id, "")) fails e
      and e.message.contains("grower's account has been disabled")
    buyer.send(Server.answers.decline(id, ""))
  })
}

test "a counter-offer leaves the buyer's picks and their 50 offers alone, and awaits them"
    with scenarios {
  play(() => {
    (nursery, bo, first) = new_deal()
    for _ in 0..48 { _ = make_offer(nursery, bo, [(nursery.rose, 1)]) }
    nursery.pick(bo, nursery.sage, 3)
    sides = [copy nursery.gil, copy bo]
    expect sides.map(side => side.send(Server.inbox.waiting_count())) == [49, 0]

    _ = counter(nursery, first, [(nursery.rose, 6)])
    expect sides.map(side => side.send(Server.inbox.waiting_count())) == [48, 1]
    expect nursery.picks_of(bo) == picks_of([(nursery.sage, 3)])
    expect bo.send(Server.inbox.one(make_offer(nursery, bo, []))).bill.total() == 99
    expect make_offer(nursery, bo, [(nursery.rose, 1)]) fails e and e.message.contains("50 offers")
  })
}

test "if a counter-offer and a rival are accepted at once, exactly one goes through"
    with scenarios {
  set_time_limit(2m)
  play(() => {
    (nursery, bo, first) = new_deal()
    id = counter(nursery, first, [(nursery.rose, 6), (nursery.pansy, 8)])
    beas = make_offer(nursery, new_buyer("Bea"), [(nursery.rose, 4)])
    calls_made = [(copy nursery.gil, beas), (bo, id)]
    replies = simulate(only: [], () => tasks.map(calls_made, ((person, offer_id)) => {
      person.post_call(Server.answers.accept(offer_id, ""))
    }))

    outcome = (replies[0].status(), replies[1].status(), stock(nursery))
    expect outcome is (200, 400, [40, 20, 5]) | (400, 200, [32, 20, 3])
  })
}

test "countering is all or nothing, and happens once, if the server crashes or its disk fails"
    with scenarios {
  set_time_limit(2m)
  play(() => {
    (nursery, bo, first) = new_deal()
    seen = draft(nursery, first, [(nursery.rose, 6)])
    same_call = nursery.gil.with_header("idempotency-key", "the-counter-offer")
    _ = simulate(
      () => same_call.post_call(Server.counters.send(first, Seen.of(seen), march(12), ""))
    )
    expect bo.send(Server.inbox.list()).map(row => row.stage) is [:waiting] | [:waiting, :countered]
    id = propose(same_call, first, seen)
    kill()
    start([])
    expect bo.send(Server.inbox.list()).map(row => (row.id, row.stage))
      == [(id, :waiting), (first, :countered)]
  })
}
