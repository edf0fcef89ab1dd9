// What becomes of a count that's typed, on both screens where trays are picked.
import test_tabs { BrowserTab, css, wait }
import server/scenarios { TestClient }
import ../answers
import ../helpers/deals { make_offer, new_deal, stage }
import ../helpers/market { Nursery, change_listing, list, listed, new_buyer, new_nursery }
import ../helpers/page { bill_shown, click_once, column, stage_shown, start_writing, type_trays }
import ../main { play }

with scenarios, test_tabs

// ## Reading a count

test "a count that can't be used doesn't stay in its field" {
  play(() => {
    nursery = new_nursery()
    tab = new_buyer("Bea").open_tab("/growers/{nursery.id}")
    type_trays(tab, "Rose", 9)
    tab.type("Trays of Rose", each("50", "lots", "2.5"))
    tab.press("tab")
    expect tab.value("Trays of Rose") == "9" and bill_shown(tab)[0] == "$360.00"
    tab.type("Trays of Rose", "")
    tab.press("tab")
    expect tab.value("Trays of Rose") == "0" and bill_shown(tab).is_empty()
  })
}

test "a count that isn't a whole number of 0 or more changes nothing, and commas are read" {
  play(() => {
    (nursery, bea) = (new_nursery(), new_buyer("Bea"))
    plugs = list(nursery.gil, "Plugs", 3, 9, 5_000)
    tab = bea.open_tab("/growers/{nursery.id}")
    type_trays(tab, "Plugs", 12)
    key = each("enter", "tab")
    for typed in ["-3", "2.5", "lots"] {
      tab.type("Trays of Plugs", typed)
      tab.press(key)
      expect tab.value("Trays of Plugs") == "12" and nursery.picks_of(bea).get(plugs) == 12
      expect tab.is_visible("Plugs stays at 12 trays. Enter a whole number from 0 to 1,000.")
      wait(10s)
      expect not tab.has_text(css("body"), "Enter a whole number")
    }

    tab.type("Trays of Plugs", "1,000")
    tab.press(key)
    expect nursery.picks_of(bea).get(plugs) == 1_000 and bill_shown(tab)[2] == "$9,585.00"
    expect tab.is_visible("Delivery, 13 carts at $45.00")
  })
}

const spellings: List<Text> = [
  "7", " 7 ", "007", "+7", "-7", "-0", "0", "7.0", "7.5", "7,5", "7e1", "0x7", "٧", "７", "7 trays",
  "1,000", "1.000", "1 000", "10,00", ",100", "100,", "2,500", "-1,000", "1,000.0",
  "99999999999999999999",
]

test "the tray picker reads a number just as a listing's Quantity does" {
  set_time_limit(3m)
  play(() => {
    (nursery, bea) = (new_nursery(), new_buyer("Bea"))
    plugs = list(nursery.gil, "Plugs", 3, 9, 5_000)
    (buying, selling) = (bea.open_tab("/growers/{nursery.id}"), nursery.gil.open_tab("/stock"))
    for typed in spellings {
      selling.click("Edit Sage")
      selling.type("Quantity", typed)
      selling.click("Save")
      is_refused = selling.count(css(".field-error")) > 0
      if is_refused { selling.click("Cancel") }
      quantity = listed(nursery.gil, nursery.sage).stock

      type_trays(buying, "Plugs", 12)
      buying.type("Trays of Plugs", typed)
      buying.press("enter")
      picked = nursery.picks_of(bea).get(plugs) else 0
      expect (typed, Int(picked)) == (typed, if is_refused { 12 } else { min(quantity, 1_000) })
      expect buying.has_text(css("body"), "Enter a whole number") == is_refused
      wait(10s)
    }
  })
}

// ## A buyer's picks

test "one click opens the review with the count that was typed" {
  play(() => {
    (nursery, bo) = (new_nursery(), new_buyer("Bo"))
    nursery.pick(bo, nursery.sage, 4)
    tab = bo.open_tab("/growers/{nursery.id}")
    tab.resize(1280, 900)
    tab.type("Trays of Rose", "8")
    if each(false, true) { tab.set_network(:late_request(1s)) }
    click_once(tab, "Review the offer")
    wait(3s)
    expect tab.texts(css("h1")) == ["Your offer to Gil Nursery"]
    expect tab.texts(css(".bill dt"))[..2] == ["12 trays of plants", "Delivery, 2 carts at $45.00"]
    expect bill_shown(tab)[2] == "$482.00" and tab.texts(css("#notices")) == []

    // Going back doesn't enter the count again.
    tab.type("Deliver on", "2027-03-12")
    tab.click("Send the offer")
    tab.back()
    expect tab.value("Trays of Rose") == "0" and nursery.picks_of(bo).is_empty()
    expect tab.texts(css("#notices")) == []
  })
}

test "a typed count is saved once, and a press in the table builds on it" {
  play(() => {
    (nursery, bo) = (new_nursery(), new_buyer("Bo"))
    tab = bo.open_tab("/growers/{nursery.id}")
    tab.type("Trays of Sage", "13")
    expect bill_shown(tab)[0] == "$234.00" and nursery.picks_of(bo).is_empty()
    (button, trays) = each(("One more Sage", 14), ("One less Sage", 12), ("Add 7 Sage", 20))
    click_once(tab, button)
    expect tab.value("Trays of Sage") == "{trays}"
    expect nursery.picks_of(bo).get(nursery.sage) == trays
  })
}

test "a buyer is told if the trays are sold while they're typing their count" {
  play(() => {
    (nursery, bo) = (new_nursery(), new_buyer("Bo"))
    nursery.pick(bo, nursery.sage, 4)
    tab = bo.open_tab("/growers/{nursery.id}")
    tab.type("Trays of Rose", "8")
    if each(true, false) {
      change_listing(nursery.gil, nursery.rose, it => it.stock = 5)
      wait(3s)
      click_once(tab, "Review the offer")
      expect tab.has_text(css("#notices"), "You can have up to 5 trays of Rose.")
      expect tab.texts(css("h1")) == ["Gil Nursery"] and tab.value("Trays of Rose") == "5"
    } else {
      // Only the server can tell, so the review opens, with what it did save.
      tab.set_network(:late_request(1s))
      click_once(tab, "Review the offer")
      change_listing(nursery.gil, nursery.rose, it => it.stock = 5)
      wait(10s)
      expect tab.has_text(css("#notices"), "Rose has only 5 trays left.")
      expect column(tab, 1) == ["Sage Pink"]
    }
  })
}

test "a field that's entered and left again keeps its count" {
  play(() => {
    (nursery, bo) = (new_nursery(), new_buyer("Bo"))
    tab = bo.open_tab("/growers/{nursery.id}")
    type_trays(tab, "Sage", 5)
    tab.click("One more Sage")
    for key in ["tab", "enter", "enter", "tab"] {
      tab.press_in("Trays of Sage", key)
      expect tab.value("Trays of Sage") == "6" and nursery.picks_of(bo).get(nursery.sage) == 6
    }
  })
}

test "starting over forgets a count that couldn't be taken" {
  play(() => {
    nursery = new_nursery()
    tab = new_buyer("Bo").open_tab("/growers/{nursery.id}")
    tab.type("Trays of Rose", "99")
    tab.click("Start over")
    tab.click("Empty them")
    wait(1s)
    tab.click("One more Sage")
    tab.click("Review the offer")
    expect column(tab, 1) == ["Sage Pink"]
  })
}

// ## A counter-offer

test "one click sends a counter-offer with the count that was typed, and brings no warning" {
  play(() => {
    (nursery, _, first) = new_deal()
    tab = start_writing(nursery, first)
    tab.resize(1280, 900)
    tab.type("Trays of Rose", "6")
    if each(false, true) { tab.press("enter") }
    click_once(tab, "Send the counter-offer")
    expect tab.texts(css("h1")) == ["Counter-offer to Bo Gardens"]
    expect column(tab, 3) == ["6", "8"] and bill_shown(tab)[2] == "$385.00"
    expect tab.texts(css("#notices")) == []
  })
}

test "a counter-offer isn't sent with a count that can't be taken as typed, and the page says why" {
  play(() => {
    (nursery, bo, first) = new_deal()
    tab = start_writing(nursery, first)
    tab.resize(1280, 900)
    (typed, reason) = each(
      ("lots", "Rose stays at 8 trays. Enter a whole number from 0 to 9."),
      ("99", "You can have up to 9 trays of Rose."),
    )

    tab.type("Trays of Pansy", "7")
    tab.type("Trays of Rose", typed)
    click_once(tab, "Send the counter-offer")
    expect stage(bo, first) is :waiting and tab.has_text(css("body"), reason)

    tab.type("Trays of Rose", "6")
    click_once(tab, "Send the counter-offer")
    expect stage_shown(tab) == "Waiting" and column(tab, 3) == ["6", "7"]
    expect tab.texts(css("#notices")) == []
  })
}

test "a count that was taken brings no warning when the offer is withdrawn under it" {
  play(() => {
    (nursery, bo, first) = new_deal()
    tab = start_writing(nursery, first)
    tab.type("Trays of Rose", "6")
    tab.press(each("enter", "tab"))
    bo.send(Server.answers.withdraw(first))
    wait(3s)
    expect tab.has_text(css(".alert"), "Withdrawn") and tab.texts(css("#notices")) == []
  })
}

// ## Both screens

// Gil writing a counter-offer or Bo picking trays, with 8 roses and 8 pansies to start from.
data Screen { tab: BrowserTab, is_buyer: Bool, button: Text }

fn start_picking(nursery: Nursery, bo: TestClient, is_buyer: Bool) -> Screen {
  wanted = [(copy nursery.rose, 8), (copy nursery.pansy, 8)]
  if is_buyer {
    for (id, trays) in wanted { nursery.pick(bo, id, trays) }
    return Screen {
      tab: bo.open_tab("/growers/{nursery.id}"),
      is_buyer,
      button: "Review the offer",
    }
  }

  tab = nursery.gil.open_tab("/offers/{make_offer(nursery, bo, wanted)}/counter")
  tab.type("Deliver on", "2027-03-13")
  Screen { tab, is_buyer, button: "Send the counter-offer" }
}

// How many trays of this plant were sent or are under review, or none if the press went nowhere.
fn Screen.trays_passed_on(self, name: Str) -> Int? {
  if @tab.count(css(".order-sheet")) == 0 { return none }
  row = column(@tab, 1).find("{name} Pink") else return 0
  column(@tab, 3)[row].to_int()
}

test "leaving a count's field moves no control, so the press that leaves it can't miss" {
  set_time_limit(3m)
  play(() => {
    (nursery, bo) = (new_nursery(), new_buyer("Bo"))
    _ = list(nursery.gil, "Plugs", 3, 9, 5_000)
    tab = start_picking(nursery, bo, each(false, true)).tab
    tab.resize(each(1280, 390), 2400)

    // Sage sells out while it's picked.
    type_trays(tab, "Sage", 2)
    change_listing(nursery.gil, nursery.sage, it => it.stock = 0)
    wait(3s)
    controls = css("main :is(a, button, input, textarea)")
    for (name, typed) in [
      ("Sage", "0"), ("Rose", "6"), ("Plugs", "200"), ("Plugs", "999"), ("Rose", "99"),
      ("Pansy", "lots"), ("Plugs", ""), ("Rose", "0"), ("Pansy", "0"), ("Pansy", "1"),
    ] {
      tab.type("Trays of {name}", typed)
      before = tab.bounding_boxes(controls)
      tab.click(css("h1"))
      expect (name, typed, tab.bounding_boxes(controls) == before) == (name, typed, true)
    }
  })
}

type Leaving = click | double_click | enter | tab_key | elsewhere

test "however its field is left, a count is passed on as it was left there, or nothing is" {
  set_time_limit(3m)
  play(() => {
    (nursery, bo) = (new_nursery(), new_buyer("Bo"))
    _ = list(nursery.gil, "Plugs", 3, 9, 5_000)
    (is_buyer, leaving) = (each(false, true), Leaving.all[each(0..Leaving.all.size)])

    // Each has the count that its field comes to show, and any reason that it isn't as typed.
    entries: List<(Text, Text, Int, Text?)> = [
      ("Rose", "6", 6, none),
      ("Rose", "", 0, none),
      ("Rose", "99", 9, "You can have up to 9 trays of Rose."),
      ("Rose", "2.5", 8, "Rose stays at 8 trays. Enter a whole number from 0 to 9."),
      ("Plugs", "985", 0, "An offer can have up to 1,000 trays."),
    ]

    for (name, typed, shown, objection) in entries {
      screen = start_picking(nursery, bo, is_buyer)
      tab = copy screen.tab
      tab.resize(1280, 1400)
      tab.type("Trays of {name}", typed)
      match leaving {
        :enter => tab.press("enter")
        :tab_key => tab.press("tab")
        :elsewhere => tab.click(css("h1"))
        :click | :double_click => {}
      }

      if leaving is :double_click {
        tab.double_click(screen.button)
      } else {
        click_once(tab, screen.button)
      }

      // After Enter, the field's writer is still in it, and leaves it as it has been put right.
      if objection is some(reason) and leaving is not :enter {
        wait(10s)
        expect (typed, screen.trays_passed_on(name)) == (typed, none)
        expect tab.has_text(css("body"), reason) and tab.value("Trays of {name}") == "{shown}"
        click_once(tab, screen.button)
      }

      expect (typed, screen.trays_passed_on(name)) == (typed, some(shown))
      expect tab.texts(css("#notices")) == []
      tab.close()
    }
  })
}
