// A reply that isn't sent yet stays as its writer last left it.
import random
import test_tabs { BrowserTab, css }
import server/scenarios
import ../account { sign_in_by_form }
import ../helpers/deals { counter, make_offer, new_deal }
import ../helpers/market { change_profile, new_buyer }
import ../helpers/page { bill_shown, column, press_and_confirm, stage_shown }
import ../inbox
import ../main { play }

with scenarios, test_tabs

// This goes by links, since loading an address starts the page afresh.
fn open_from_list(tab: BrowserTab, offer_id: Str) {
  tab.click(css(`nav a[href="/offers"]`))
  tab.click(css(".row-link[href='/offers/{offer_id}']"))
}

test "the reply starts off the counter-offer's note" {
  play(() => {
    (nursery, bo, first) = new_deal()
    change_profile(nursery.gil, it => it.phone = "555-0100")
    selling = nursery.gil.open_tab("/offers/{first}")
    selling.type("Reply to the buyer", "I have only six roses.")
    selling.click("Propose changes")
    expect selling.value("Note for the buyer") == "I have only six roses."
    for _ in 0..2 { selling.click("One less Rose") }
    selling.click("Send the counter-offer")
    expect stage_shown(selling) == "Waiting" and bill_shown(selling)[2] == "$385.00"

    buying = bo.open_tab(selling.address())
    expect buying.texts(css(".remark:has(+ .answer) > *"))
      == ["The grower's note", "I have only six roses."]
    buying.visit("/offers")
    expect column(buying, 7) == ["$385.00", "$465.00"]
    expect buying.texts(css("tbody .phone")) == ["555-0100", "555-0100"]

    // The reply was sent, so there's nothing to warn of.
    selling.click("See the first offer")
    expect selling.count(css("#notices")) == 0
  })
}

test "a reply is still there after proposing changes and going back, and on no other offer" {
  set_time_limit(2m)
  play(() => {
    (nursery, _, first) = new_deal()
    _ = make_offer(nursery, new_buyer("Bea"), [(nursery.sage, 4)])
    longest = "Only six.\n".repeat(50)
    tab = nursery.gil.open_tab("/offers/{first}")
    for reply in [longest[..], "", "Or five?"] {
      tab.type("Reply to the buyer", reply)
      tab.click("Propose changes")
      expect tab.value("Note for the buyer") == reply
      if reply == longest { tab.back() } else { tab.click("Back to the offer") }
      expect tab.value("Reply to the buyer") == reply and tab.count(css("#notices")) == 0
    }

    tab.click(css(`nav a[href="/offers"]`))
    tab.click("Bea Gardens")
    expect tab.value("Reply to the buyer") == ""
    tab.click("Propose changes")
    expect tab.value("Note for the buyer") == ""
  })
}

test "a reply that was deleted stays deleted, and the buyer gets the one that was left" {
  play(() => {
    (nursery, bo, first) = new_deal()
    beas = make_offer(nursery, new_buyer("Bea"), [(nursery.sage, 4)])
    (tab, field) = (nursery.gil.open_tab("/offers/{first}"), "Reply to the buyer")
    tab.type(field, "I have only six roses.")
    tab.click("Propose changes")
    tab.click("Back to the offer")
    tab.type(field, "")
    tab.click("Stock")
    open_from_list(tab, first)
    expect tab.value(field) == ""

    tab.type(field, "All eight are ready.")
    tab.click("Stock")
    open_from_list(tab, beas)
    expect tab.value(field) == ""
    open_from_list(tab, first)
    expect tab.value(field) == "All eight are ready." and tab.count(css("#notices")) == 0
    press_and_confirm(tab, "Accept", "Sell them")
    expect bo.open_tab("/offers/{first}").texts(css(".alert"))
      == ["Gil Nursery accepted this offer on Mar 1, 2027. “All eight are ready.”"]
  })
}

type Detour =
  | another_offer
  | back_button
  | forward_button
  | earlier_visit
  | other_screens
  | not_sure
  | first_offer

// Leaves the offer that the tab shows, and comes back. `other` is another that has a reply to
// write.
fn take_detour(tab: BrowserTab, detour: Detour, id: Str, other: Str) {
  match detour {
    :another_offer => {
      open_from_list(tab, other)
      tab.type(css(".answer textarea"), "For the other offer.")
      open_from_list(tab, id)
    }
    :back_button => {
      tab.click("Business")
      tab.back()
    }
    :forward_button => {
      tab.back()
      tab.forward()
    }
    :earlier_visit => {
      reply = tab.value(css(".answer textarea"))
      tab.type(css(".answer textarea"), "On the earlier visit.")
      open_from_list(tab, id)
      tab.type(css(".answer textarea"), reply)
      for _ in 0..2 { tab.back() }
    }
    :other_screens => {
      for screen in ["Board", "Business", "Board", "Business"] { tab.click(screen) }
      open_from_list(tab, id)
    }
    :not_sure => press_and_confirm(tab, "Decline", "Cancel")
    :first_offer => if tab.is_visible("Propose changes") {
      tab.click("Propose changes")
      tab.type("Note for the buyer", "For the counter-offer.")
      tab.click("Back to the offer")
    } else {
      tab.click("See the first offer")
      tab.click("See the counter-offer")
    }
  }
}

test "either side's reply is as they last left it after any detour, and that's what is sent" {
  set_time_limit(3m)
  play(() => {
    (nursery, bo, first) = new_deal()
    var ids = [first, make_offer(nursery, bo, [(nursery.sage, 4)])]
    is_buyer = each(false, true)
    if is_buyer {
      for edit id in ids { id = counter(nursery, id, [(nursery.rose, 1)]) }
    }

    tab = (if is_buyer { copy bo } else { copy nursery.gil }).open_tab("/")
    field = css(".answer textarea")
    open_from_list(tab, ids[0])
    for detour in Detour.all {
      for reply in ["Yes.", "", "No, {detour.name}.\nCall me. "] {
        tab.type(field, reply)
        take_detour(tab, detour, ids[0], ids[1])
        expect (detour, tab.value(field)) == (detour, reply) and tab.texts(css("#notices")) == []
      }
    }

    press_and_confirm(tab, "Accept", if is_buyer { "Buy them" } else { "Sell them" })
    open_from_list(tab, ids[1])
    press_and_confirm(tab, "Decline", "Decline it")
    expect ids.map(id => bo.send(Server.inbox.one(id)).outcome?.reply else "")
      == ["No, first_offer.\nCall me. ", "For the other offer."]
    expect tab.texts(css("#notices")) == []
  })
}

test "neither a reload nor a sign-out brings back a reply that was deleted or rewritten" {
  set_time_limit(2m)
  play(() => {
    (nursery, bo, first) = new_deal()
    (tab, field) = (nursery.gil.open_tab("/offers/{first}"), "Reply to the buyer")
    tab.type(field, "I have only six roses.")
    take_detour(tab, :first_offer, first, "")
    tab.type(field, each("", "All eight are ready."))
    tab.click("Stock")
    if each(true, false) {
      tab.reload()
    } else {
      tab.click("Sign out")
      sign_in_by_form(tab, "Gil", "a-password")
    }

    open_from_list(tab, first)
    expect tab.value(field) == "" and not tab.has_text(css("body"), "only six")
    press_and_confirm(tab, "Accept", "Sell them")
    expect bo.send(Server.inbox.one(first)).outcome?.reply == ""
  })
}

test "on a random walk through the history, each reply is always as it was last left" {
  set_time_limit(3m)
  play(() => {
    (nursery, bo, first) = new_deal()
    ids = [first, make_offer(nursery, bo, [(nursery.sage, 4)])]
    (tab, field) = (nursery.gil.open_tab("/"), css(".answer textarea"))
    var rng = random.new(each(2, 3)), left = Map<Text, Text>(), steps_back = 0, steps_on = 0
    for step in 0..80 {
      match rng.below(6) {
        0 | 1 => if steps_back > 0 {
          tab.back()
          (steps_back, steps_on) = (steps_back - 1, steps_on + 1)
        }
        2 | 3 => if steps_on > 0 {
          tab.forward()
          (steps_back, steps_on) = (steps_back + 1, steps_on - 1)
        }
        else => {
          is_in_list = tab.address() == "/offers"
          target = if is_in_list { "/offers/{ids[rng.below(2)]}" } else { "/offers" }
          tab.click(css("a[href='{target}']"))
          (steps_back, steps_on) = (steps_back + 1, 0)
        }
      }

      if tab.count(field) == 1 {
        expect tab.value(field) == (left.get(tab.address()) else "")
        if rng.below(3) > 0 {
          left[tab.address()] = if rng.below(2) == 0 { "" } else { "Reply {step}" }
          tab.type(field, left[tab.address()])
        }
      }

      expect tab.texts(css("#notices")) == []
    }
  })
}
