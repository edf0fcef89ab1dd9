import tasks
import server/scenarios { TestClient, kill, start, wait }
import ../share/plants { Supply }
import ../share/profile { CartTerms }
import ./account { signed_in }
import ./board
import ./helpers/deals { make_offer }
import ./helpers/market {
  change_cart, change_listing, listed, new_buyer, new_grower, new_nursery, stock, usual_cart,
}
import ./inbox
import ./listings
import ./main { play }
import ./people { id_of }

fn accept_as(person: TestClient, id: Str) { person.send(Server.answers.accept(id, "")) }

fn verdict(person: TestClient, id: Str) -> Verdict? {
  person.send(Server.inbox.one(id)).outcome?.verdict
}

test "accepting takes every tray, and an offer that's then short takes none" with scenarios {
  play(() => {
    (nursery, bea, bo) = (new_nursery(), new_buyer("Bea"), new_buyer("Bo"))
    beas = make_offer(nursery, bea, [(nursery.pansy, 37), (nursery.rose, 2)])
    bos = make_offer(nursery, bo, [(nursery.rose, 7), (nursery.sage, 5), (nursery.pansy, 4)])
    accept_as(nursery.gil, beas)
    expect stock(nursery) == [3, 20, 7] and verdict(bea, beas) == :accepted

    expect accept_as(nursery.gil, bos) fails e
      and e.message == "This offer can't be accepted. Pansy has only 3 trays left."
    expect stock(nursery) == [3, 20, 7] and verdict(bo, bos) is none

    change_listing(nursery.gil, nursery.pansy, it => it.stock = 4)
    accept_as(nursery.gil, bos)
    expect stock(nursery) == [0, 15, 0]
  })
}

test "of five offers for four roses each, accepted at once, exactly two go through" with scenarios {
  set_time_limit(2m)
  play(() => {
    nursery = new_nursery()
    ids = ["Bea", "Bo", "Cy", "Di", "Ed"].map(name => {
      make_offer(nursery, new_buyer(name), [(nursery.rose, 4), (nursery.pansy, 1)])
    })

    replies = simulate(only: [], () => {
      tasks.map_index(ids.size, i => nursery.gil.post_call(Server.answers.accept(ids[i], "")))
    })

    expect replies.map(reply => reply.status()).sorted() == [200, 200, 400, 400, 400]
    expect stock(nursery) == [38, 20, 1]
  })
}

test "if an offer is withdrawn as it's accepted, just one of those happens" with scenarios {
  play(() => {
    (nursery, bea) = (new_nursery(), new_buyer("Bea"))
    id = make_offer(nursery, bea, [(nursery.rose, 4)])
    replies = simulate(only: [], () => tasks.map_index(2, i => {
      if i == 0 {
        nursery.gil.post_call(Server.answers.accept(id, ""))
      } else {
        bea.post_call(Server.answers.withdraw(id))
      }
    }))

    outcome = (replies[0].status(), replies[1].status(), verdict(bea, id), stock(nursery)[2])
    expect outcome is (200, 400, some(:accepted), 5) | (400, 200, some(:withdrawn), 9)
  })
}

test "a sale is all or nothing, and is made once, if the server crashes or its disk fails"
    with scenarios {
  set_time_limit(2m)
  play(() => {
    (nursery, bea) = (new_nursery(), new_buyer("Bea"))
    id = make_offer(nursery, bea, [(nursery.rose, 4), (nursery.pansy, 10)])
    same_call = nursery.gil.with_header("idempotency-key", "the-sale")
    _ = simulate(() => same_call.post_call(Server.answers.accept(id, "")))
    expect stock(nursery) == if verdict(bea, id) is none { [40, 20, 9] } else { [30, 20, 5] }
    accept_as(same_call, id)
    kill()
    start([])
    expect stock(nursery) == [30, 20, 5] and verdict(bea, id) == :accepted
  })
}

test "only the grower answers an offer, and only the buyer withdraws it" with scenarios {
  play(() => {
    (nursery, bea) = (new_nursery(), new_buyer("Bea"))
    id = make_offer(nursery, bea, [(nursery.rose, 4)])
    (accepting, declining) = (Server.answers.accept(id, ""), Server.answers.decline(id, ""))
    for call in [copy accepting, copy declining] {
      expect bea.send(call) fails e and e.kind is :forbidden
    }

    expect nursery.gil.send(Server.answers.withdraw(id)) fails e and e.kind is :forbidden
    for outsider in [new_grower("Gus"), new_buyer("Bo"), signed_in("admin")] {
      for call in [copy accepting, copy declining, Server.answers.withdraw(id)] {
        expect outsider.send(call) fails e and e.kind is :not_found
      }
    }
  })
}

test "an offer is closed once, and only accepting it takes stock" with scenarios {
  play(() => {
    (nursery, bea) = (new_nursery(), new_buyer("Bea"))
    id = make_offer(nursery, bea, [(nursery.rose, 4)])
    closings = [
      (copy nursery.gil, Server.answers.accept(id, "")),
      (copy nursery.gil, Server.answers.decline(id, "")),
      (copy bea, Server.answers.withdraw(id)),
    ]
    first = each(0..3)
    closings[first].0.send(closings[first].1)
    for (person, call) in closings {
      expect person.send(call) fails e
        and e.message == "This offer has already been {Verdict.all[first].name}."
    }

    expect stock(nursery)[2] == if first == 0 { 5 } else { 9 }
  })
}

test "an offer can be accepted until its delivery day has ended everywhere" with scenarios {
  play(() => {
    (nursery, bea) = (new_nursery(), new_buyer("Bea"))
    (early, late) =
      (make_offer(nursery, bea, [(nursery.rose, 1)]), make_offer(nursery, bea, [(nursery.rose, 1)]))
    wait(24h * 12 + 2h + 55m)
    gil = signed_in("Gil")
    accept_as(gil, early)
    wait(10m)
    expect accept_as(gil, late) fails e and e.message.contains("Its delivery day has passed.")
    expect gil.send(Server.answers.decline(late, "")) fails e and e.message.contains("has expired")
    expect signed_in("Bea").send(Server.answers.withdraw(late)) fails e
      and e.message.contains("has expired")
  })
}

test "an offer isn't accepted once its trays wouldn't fit as they were stacked" with scenarios {
  play(() => {
    (nursery, bea) = (new_nursery(), new_buyer("Bea"))
    (gil, id) =
      (copy nursery.gil, make_offer(nursery, bea, [(nursery.rose, 8), (nursery.pansy, 8)]))
    for smaller in [
      CartTerms { ..usual_cart, height: 59 },
      CartTerms { ..usual_cart, trays_per_shelf: 3 },
    ] {
      change_cart(gil, smaller)
      expect accept_as(gil, id) fails e and e.message.contains("The cart is smaller")
    }

    change_cart(gil, CartTerms { height: 61, trays_per_shelf: 5, charge: 99 })
    change_listing(gil, nursery.pansy, it => it.plant.height = 6)
    expect accept_as(gil, id) fails e and e.message.contains("Pansy has grown to 6 inches")

    change_listing(gil, nursery.pansy, it => it.plant.height = 4)
    accept_as(gil, id)
    expect bea.send(Server.inbox.one(id)).bill.delivery == 45
  })
}

test "an offer for a listing that has been removed can only be declined" with scenarios {
  play(() => {
    (nursery, bea) = (new_nursery(), new_buyer("Bea"))
    id = make_offer(nursery, bea, [(nursery.rose, 1), (nursery.sage, 1)])
    nursery.gil.send(Server.listings.remove(calls.Seen.of(listed(nursery.gil, nursery.sage))))
    expect accept_as(nursery.gil, id) fails e
      and e.message.contains("Sage is no longer on the board.")
    nursery.gil.send(Server.answers.decline(id, "Frost got it."))
    expect bea.send(Server.inbox.one(id)).outcome?.reply == "Frost got it."
      and stock(nursery) == [40, 9]
  })
}

test "a form that was opened before a sale can't put the sold trays back" with scenarios {
  play(() => {
    (nursery, bea) = (new_nursery(), new_buyer("Bea"))
    was = Supply { plant: listed(nursery.gil, nursery.rose).plant, stock: 9 }
    accept_as(nursery.gil, make_offer(nursery, bea, [(nursery.rose, 9)]))
    var dearer = copy was
    dearer.plant.price = 50
    expect nursery.gil.send(
      Server.listings.update(nursery.rose, calls.Edit.of(was, dearer))
    ) fails _
    expect stock(nursery)[2] == 0
  })
}

test "nobody trades with an account while it's disabled" with scenarios {
  play(() => {
    (nursery, bea, admin) = (new_nursery(), new_buyer("Bea"), signed_in("admin"))
    id = make_offer(nursery, bea, [(nursery.rose, 1)])
    admin.send(Server.people.set_disabled(nursery.id, true))
    expect bea.send(Server.board.growers()).is_empty()
    expect bea.send(Server.board.shop(nursery.id)) fails e and e.kind is :not_found
    expect nursery.pick(bea, nursery.rose, 1) fails e and e.kind is :not_found
    expect bea.send(Server.inbox.one(id)).obstacle == "The grower's account has been disabled."

    admin.send(Server.people.set_disabled(nursery.id, false))
    expect bea.send(Server.board.growers()).size == 1
    admin.send(Server.people.set_disabled(id_of(admin, "Bea"), true))
    expect accept_as(signed_in("Gil"), id) fails e
      and e.message.contains("buyer's account has been disabled")
  })
}
