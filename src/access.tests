import calls { Edit, Seen }
import server/access_test { Customer }
import server/request_search
import server/scenarios { TestClient, anonymous }
import server/two_worlds
import ./account { joined, signed_in }
import ./answers
import ./businesses
import ./helpers/deals { counter, make_offer, march, wait_past_the_usual_day }
import ./helpers/market { Nursery, a_buyer, change_listing, list, listed, new_buyer, new_nursery }
import ./inbox
import ./listings
import ./main { play }
import ./people { invited }
import ./picks

// This fails if a user can see or change what's another's, or use what's only for staff. It finds
// each export by itself, so only what the app is meant to share is listed here.
test "each route keeps users apart" with scenarios {
  set_time_limit(5m)
  access_test.run(play, set_up_users, [
    :shared("/_calls/account/join"),
    :shared("/_calls/reset/*"),
    :shared("/_calls/board/*"),

    // A buyer may pick from any grower, and make them an offer.
    :shared_input("/_calls/picks/* /_calls/offers/make", "grower_id"),
    :shared_input("/_calls/picks/set", "listing_id"),
  ])
}

test "no request breaks a rule, or gets a 500" (seed: request_search.Seed) with scenarios {
  set_time_limit(5m)
  request_search.run(play, seed, set_up_users)
}

// The first test lets a `:shared` route send anything. These play a scene twice, changing only a
// secret, and fail if any route then sends an outsider something different.
test "nobody else can tell what a buyer has picked, not even the grower" with scenarios {
  set_time_limit(5m)
  two_worlds.run(play, worlds => {
    (nursery, bea, bo) = (new_nursery(), new_buyer("Bea"), new_buyer("Bo"))
    trade_every_way(nursery, bo)
    _ = worlds.secretly(
      owner: bea,
      outsiders: [copy nursery.gil, bo, signed_in("admin")],
      () => bea.post_call(Server.picks.set(nursery.rose, nursery.id, 3)),
    )
  })
}

test "nobody but the grower can tell what a buyer has offered" with scenarios {
  set_time_limit(5m)
  two_worlds.run(play, worlds => {
    (nursery, other, bea, bo) =
      (new_nursery(), new_nursery(name: "Gus"), new_buyer("Bea"), new_buyer("Bo"))
    trade_every_way(other, bo)
    _ = make_offer(nursery, bo, [(nursery.rose, 5)])
    _ = counter(nursery, make_offer(nursery, bo, [(nursery.rose, 8)]), [(nursery.rose, 6)])
    _ = bo.send(Server.inbox.open_with(nursery.id))
    _ = worlds.secretly_either(
      owner: bea,
      outsiders: [copy other.gil, bo, signed_in("admin")],
      () => bea.post_call(Server.inbox.one(make_offer(nursery, bea, [(nursery.rose, 9)]))),
      () => bea.post_call(Server.inbox.one(make_offer(nursery, bea, [(nursery.sage, 1)]))),
    )
  })
}

test "a buyer's address is hidden from growers that they've made no offer to" with scenarios {
  set_time_limit(5m)
  two_worlds.run(play, worlds => {
    (nursery, bea, bo) = (new_nursery(), new_buyer("Bea"), new_buyer("Bo"))
    trade_every_way(nursery, bo)
    nursery.pick(bea, nursery.rose, 1)
    _ = worlds.secretly(owner: bea, outsiders: [copy nursery.gil, bo], () => move(bea))
  })
}

test "a buyer's phone and driver's notes are hidden once their offers have ended unsold"
    with scenarios {
  set_time_limit(5m)
  two_worlds.run(play, worlds => {
    (nursery, other) = (new_nursery(), new_nursery(name: "Gus"))
    wanted = [(copy nursery.rose, 8)]
    expired = make_offer(nursery, new_buyer("Bea"), wanted)
    wait_past_the_usual_day()

    (gil, bea, bo) = (signed_in("Gil"), signed_in("Bea"), new_buyer("Bo"))
    (declined, withdrawn) = (
      make_offer(nursery, bea, wanted, day: march(20)),
      make_offer(nursery, bea, wanted, day: march(20)),
    )
    gil.send(Server.answers.decline(declined, ""))
    bea.send(Server.answers.withdraw(withdrawn))

    // Each of these is countered, and the counter-offer is then declined or withdrawn.
    signed_in_again = Nursery { ..nursery, gil: copy gil }
    firsts = List.filled_by(2, _ => make_offer(nursery, bea, wanted, day: march(20)))
    counters = firsts.map(id => counter(signed_in_again, id, wanted, day: march(21)))
    bea.send(Server.answers.decline(counters[0], ""))
    gil.send(Server.answers.withdraw(counters[1]))
    for id in firsts + counters { _ = gil.send(Server.inbox.one(id)) }

    // Neither Gil's offers from another buyer count, nor Bea's to another grower.
    gil.send(
      Server.answers.accept(make_offer(nursery, bo, [(nursery.sage, 1)], day: march(20)), "")
    )
    _ = make_offer(nursery, bo, wanted, day: march(20))
    _ = make_offer(other, bea, [(other.rose, 1)], day: march(20))
    for id in [expired, declined, withdrawn] { _ = gil.send(Server.inbox.one(id)) }
    was = a_buyer("Bea")
    change = Edit.of(was, Profile { ..was, phone: "555-0199", note: "Gate code 4471" })
    _ = worlds.secretly(
      owner: bea,
      outsiders: [gil, bo],
      () => bea.post_call(Server.businesses.update(change)),
    )
  })
}

test "a buyer's driver's notes are hidden once the days of their sales have passed" with scenarios {
  set_time_limit(5m)
  two_worlds.run(play, worlds => {
    (nursery, other, buyer) = (new_nursery(), new_nursery(name: "Gus"), new_buyer("Bea"))
    wanted = [(copy nursery.sage, 2)]
    sale = make_offer(nursery, buyer, wanted)
    nursery.gil.send(Server.answers.accept(sale, ""))
    first = make_offer(nursery, buyer, wanted, day: march(20))
    counter_sale = counter(nursery, first, wanted, day: march(12))
    buyer.send(Server.answers.accept(counter_sale, ""))

    // Bea's open offer to another grower doesn't count.
    _ = make_offer(other, buyer, [(other.rose, 1)], day: march(20))
    wait_past_the_usual_day()

    (gil, bea) = (signed_in("Gil"), signed_in("Bea"))

    // Nor does a later offer that ended unsold. If the secret were the first mutation after the
    // wait, the two worlds would draw different session tokens, whatever it was.
    gil.send(Server.answers.decline(make_offer(nursery, bea, wanted, day: march(20)), ""))
    for id in [sale, first, counter_sale] { _ = gil.send(Server.inbox.one(id)) }
    was = a_buyer("Bea")
    change = Edit.of(was, Profile { ..was, note: "Pond St gate code 9921" })
    _ = worlds.secretly(
      owner: bea,
      outsiders: [gil],
      () => bea.post_call(Server.businesses.update(change)),
    )
  })
}

test "only staff can tell what a member's email address is" with scenarios {
  set_time_limit(5m)
  two_worlds.run(play, worlds => {
    (admin, (bo, _)) = (signed_in("admin"), invited("bo"))
    _ = worlds.secretly_either(
      owner: admin,
      outsiders: [bo, anonymous()],
      () => admin.post_call(Server.people.invite("Ann", "ann@example.com", :member)),
      () => admin.post_call(Server.people.invite("Ann", "amy@example.com", :member)),
    )
  })
}

// List what a lower role may use after `except`, so that a route that's added later is refused too.
const only_for_admins = """
  /_calls/people/* except /_calls/people/list /_calls/people/invite /_calls/people/withdraw
  /_calls/people/set_disabled
  """

// This is called for each of two pairs of a grower and a buyer, on one server. If the test can't
// make an export work, it prints a line to add here, and a release waits for that.
fn set_up_users(name: Str) -> Customer {
  (signed_out, admin) = (joined("old-{name}"), signed_in("admin"))
  expect signed_out.post("/_calls/sign_out", "").status() == 204
  ((clerk, _), (leaver, leaver_id)) =
    (invited("clerk-{name}", :staff), invited("left-{name}", :staff))
  (nursery, buyer) = (new_nursery(name: "grower-{name}"), new_buyer(name))
  trade_every_way(nursery, buyer)
  Customer {
    people: [copy nursery.gil, buyer],
    staff: [copy admin, copy clerk],
    staff_only: ["/_calls/people/*"],
    refused: [(signed_out, "/_calls/account/my_name"), (clerk, only_for_admins)],
    leavers: [(leaver, admin.new_call(Server.people.set_disabled(leaver_id, true)))],
  }
}

// Sends each mutation once, which shows the tests above how, and leaves an offer, a counter-offer
// and a pick open.
fn trade_every_way(nursery: Nursery, buyer: TestClient) {
  (grower, wanted) = (copy nursery.gil, [(copy nursery.rose, 2), (copy nursery.pansy, 1)])
  grower.send(Server.listings.remove(Seen.of(listed(grower, list(grower, "Mint", 6, 15, 2)))))
  change_listing(grower, nursery.sage, it => it.stock = 2)
  grower.send(Server.answers.accept(make_offer(nursery, buyer, wanted), ""))
  grower.send(Server.answers.decline(make_offer(nursery, buyer, wanted), ""))
  buyer.send(Server.answers.withdraw(make_offer(nursery, buyer, wanted)))
  fewer = [(copy nursery.rose, 1)]
  buyer.send(Server.answers.accept(counter(nursery, make_offer(nursery, buyer, wanted), fewer), ""))
  _ = counter(nursery, make_offer(nursery, buyer, wanted), fewer)
  buyer.send(Server.picks.repeat(make_offer(nursery, buyer, wanted)))
  _ = buyer.send(Server.inbox.open_with(nursery.id))
  for owner in [grower, copy buyer] { _ = move(owner) }
}

fn move(owner: TestClient) -> scenarios.Reply {
  was = owner.send(Server.businesses.mine()) else panic("they have a business")
  owner.post_call(Server.businesses.update(Edit.of(was, Profile {
    ..was,
    place: "Upper {was.place}",
  })))
}
