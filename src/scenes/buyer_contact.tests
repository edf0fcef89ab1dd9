// What an offer's screen gives of its buyer's address, phone and notes for the driver.
import test_tabs { css, wait }
import server/backend
import server/scenarios
import ../../share/offer_stage { Stage }
import ../../share/profile { Profile }
import ../account { signed_in }
import ../answers
import ../helpers/deals {
  Contacts, bring_to, counter, make_offer, march, new_contacts, new_deal, stage,
  wait_past_the_usual_day,
}
import ../helpers/market {
  Nursery, a_buyer, change_profile, move_to, new_buyer, new_nursery, stock,
}
import ../helpers/page { phones_shown, stage_shown }
import ../helpers/samples { put_offer, sample_state, terms_from }
import ../inbox
import ../main { play }
import ../state { Business, Offer, Terms }

with scenarios, test_tabs

test "a sale goes to the address that the grower agreed to, wherever the buyer moves" {
  play(() => {
    (nursery, bea) = (new_nursery(), new_buyer("Bea"))
    selling = nursery.gil.open_tab("/offers/{make_offer(nursery, bea, [(nursery.rose, 6)])}")
    selling.click("Accept")
    moves_first = each(true, false)
    if moves_first { move_to(bea, "9 Far Lane") }
    selling.click("Sell them")
    if not moves_first { move_to(bea, "9 Far Lane") }
    wait(3s)
    expect stage_shown(selling) == "Accepted"
    expect selling.texts(css(".contact > *")) == ["Deliver to", "Bea Gardens", "1 Bea Road"]
  })
}

test "after a buyer moves, just their earlier offers say so" {
  play(() => {
    (nursery, bea) = (new_nursery(), new_buyer("Bea"))
    earlier = make_offer(nursery, bea, [(nursery.rose, 1)])
    move_to(bea, "9 Far Lane")
    later = make_offer(nursery, bea, [(nursery.rose, 1)])
    tab = (if each(true, false) { nursery.gil } else { bea }).open_tab("/offers/{earlier}")
    expect tab.texts(css(".moved")) == [
      "Bea Gardens has changed their address since making this offer. It's still for 1 Bea Road.",
    ]

    tab.visit("/offers/{later}")
    expect tab.count(css(".moved")) == 0
    expect nursery.gil.send(Server.inbox.one(later)).buyer.place == "9 Far Lane"
  })
}

test "an offer that was saved without an address opens with the buyer's current one" {
  var db = sample_state()
  put_offer(edit db, "bo", Offer { terms: Terms { ..terms_from("bo"), deliver_to: none } })
  db.businesses.put("bo", Business { profile: Profile { ..a_buyer("bo"), place: "3 Pond Street" } })
  offer = inbox.one(backend.fake_user(each("gil", "bo")), march(2).start_of_day(), db, "bo")
  expect offer.buyer.place == "3 Pond Street" and not offer.has_buyer_moved
}

test "a grower sees the phone while an offer is open or accepted, and the notes until its day" {
  play(() => {
    (nursery, bo) = (new_nursery(), new_buyer("Bo"))
    change_profile(nursery.gil, it => it.phone = "555-0142")
    change_profile(bo, it => { (it.phone, it.note) = ("555-0199", "Gate code 4471") })
    id = make_offer(nursery, bo, [(nursery.rose, 4), (nursery.sage, 1)], note: "Early, please.")
    stage = Stage.all[each(0..Stage.all.size)]
    bring_to(nursery, bo, id, stage)

    // A sale keeps the phone after its day.
    if stage is :accepted { wait_past_the_usual_day() }
    is_open = stage is :waiting | :blocked
    selling = signed_in("Gil").open_tab("/offers/{id}")
    expect selling.texts(css(".contact p"))[..2] == ["Bo Gardens", "1 Bo Road"]
    expect selling.is_visible("Early, please.")
    for (secret, is_shown) in [
      ("555-0199", is_open or stage is :accepted),
      ("Gate code 4471", is_open),
    ] {
      expect selling.is_visible(secret) == is_shown
      expect selling.received_text().contains(secret) == is_shown
    }

    buying = signed_in("Bo").open_tab("/offers/{id}")
    expect buying.texts(css(".contact p")) == ["Gil Nursery", "Gilton", "555-0142"]
  })
}

test "a sale gives the driver's notes until its day has passed, and the phone for good" {
  set_time_limit(2m)
  play(() => {
    Contacts { nursery, bo, bos_offer, .. } = new_contacts()
    is_counter = each(false, true)

    // The counter-offer is for a day sooner than the buyer's, and goes by its own.
    sale = if is_counter {
      bo.send(Server.answers.withdraw(bos_offer))
      first = make_offer(nursery, bo, [(nursery.rose, 8)], day: march(20))
      counter(nursery, first, [(nursery.rose, 6)], day: march(12))
    } else {
      bos_offer
    }

    (if is_counter { bo } else { copy nursery.gil }).send(Server.answers.accept(sale, ""))
    wait(march(13).start_of_day() + 12h - 1m - Clock.now())
    (gil, buyer) = (signed_in("Gil"), signed_in("Bo"))
    left_open = gil.open_tab("/offers/{sale}", browser: "left open")
    expect left_open.texts(css(".contact p"))
      == ["Bo Gardens", "12 Mill Road", "555-0199", "Gate code 4471"]
    wait(65s)
    expect left_open.texts(css(".contact p")) == ["Bo Gardens", "12 Mill Road", "555-0199"]

    change_profile(buyer, it => {
      (it.place, it.phone, it.note) = ("3 Pond Street", "555-0300", "Pond St gate code 9921")
    })

    tab = gil.open_tab("/offers")
    expect phones_shown(tab).has("555-0300")
    tab.visit("/offers/{sale}")
    old_sale: List<Text> = ["Bo Gardens", "12 Mill Road", "555-0300"]
    expect tab.texts(css(".contact p")) == old_sale
    for code in ["code 4471", "code 9921"] { expect not tab.received_text().contains(code) }

    tab.visit("/offers/{make_offer(nursery, buyer, [(nursery.pansy, 4)], day: march(30))}")
    expect tab.texts(css(".contact p"))
      == ["Bo Gardens", "3 Pond Street", "555-0300", "Pond St gate code 9921"]
    tab.visit("/offers/{sale}")
    expect tab.texts(css(".contact p")) == old_sale
  })
}

test "a counter-offer is for the offer's address, and gives the phone only while open or accepted" {
  set_time_limit(2m)
  play(() => {
    (nursery, bo, first) = new_deal()
    change_profile(bo, it => { (it.phone, it.note) = ("555-0199", "Gate code 4471") })
    move_to(bo, "9 Far Lane")
    id = counter(nursery, first, [(nursery.rose, 6), (nursery.pansy, 8)])
    ending: Stage = each(:waiting, :accepted, :declined, :withdrawn, :expired)
    bring_to(nursery, bo, id, ending)
    if ending is :accepted { wait_past_the_usual_day() }
    (gil, secrets) = (signed_in("Gil"), ["555-0199", "Gate code 4471"])
    tab = gil.open_tab("/offers/{first}")
    expect stage_shown(tab) == "Countered" and stage(gil, id) == ending
    for secret in secrets { expect not tab.received_text().contains(secret) }

    tab.click("See the counter-offer")
    expect tab.texts(css(".contact p"))[..2] == ["Bo Gardens", "1 Bo Road"]
    expect tab.is_visible("Before 9, please.")
    is_live = ending is :waiting | :accepted
    for (secret, is_shown) in [(secrets[0], is_live), (secrets[1], ending is :waiting)] {
      expect tab.is_visible(secret) == is_shown and tab.received_text().contains(secret) == is_shown
    }

    expect tab.count(css(".moved")) == if is_live { 1 } else { 0 }
    expect stock(Nursery { ..nursery, gil })
      == if ending is :accepted { [32, 20, 3] } else { [40, 20, 9] }
  })
}
