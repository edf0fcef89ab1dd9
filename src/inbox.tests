import calls { Seen }
import test_tabs { BrowserTab, becomes_true, css, wait }
import server/scenarios { TestClient }
import ./account { signed_in }
import ./answers
import ./helpers/deals {
  Contacts, bring_to, counter, make_offer, march, new_contacts, wait_past_the_usual_day,
}
import ./helpers/market {
  Nursery, a_buyer, change_listing, change_profile, listed, move_to, new_buyer, new_grower,
  open_nursery, stock,
}
import ./helpers/page {
  bill_shown, column, phones_shown, press_and_confirm, stage_shown, type_trays,
}
import ./helpers/samples { put_offer, sample_state, terms_from }
import ./listings
import ./main { play }
import ./people
import ./picks
import ./state { Business }

with scenarios, test_tabs

// The other side's name in each row of the list of offers.
fn names_shown(tab: BrowserTab) -> List<Text> { tab.texts(css("tbody .row-link")) }

test "a buyer sends an offer, the grower accepts it, and both see the same bill" {
  play(() => {
    (nursery, bea) = (open_nursery(), new_buyer("Bea"))
    buying = bea.open_tab("/growers/{nursery.id}")
    for (name, trays) in [("Pansy", 2), ("Rose", 9)] { type_trays(buying, name, trays) }
    buying.click("Review the offer")
    bill: List<Text> = ["$385.00", "$90.00", "$475.00", "$43.18"]
    expect bill_shown(buying) == bill and buying.texts(css(".destination p")) == ["1 Bea Road"]
    buying.type("Deliver on", "2027-03-12")
    buying.type("Note for the grower", "Early, please.")
    buying.click("Send the offer")
    expect stage_shown(buying) == "Waiting" and not buying.is_visible("Accept")

    expect buying.texts(css(".contact > *")) == ["Ships from", "Gil Nursery", "Gilton"]

    selling = nursery.gil.open_tab(buying.address())
    expect selling.texts(css("h1")) == ["Offer from Bea Gardens"] and bill_shown(selling) == bill
    expect selling.is_visible("For Friday, March 12, 2027") and selling.is_visible("Early, please.")
    expect selling.texts(css(".contact > *")) == ["Deliver to", "Bea Gardens", "1 Bea Road"]
    expect column(selling, 1) == ["Rose Pink", "Pansy Pink"] and column(selling, 3) == ["9", "2"]
    expect column(selling, 2) == ["25 in", "5 in"]
    expect column(selling, 4) == ["$40.00", "$12.50"] and column(selling, 5) == ["$48.18", "$20.68"]
    expect column(selling, 6) == ["$360.00", "$25.00"] and not selling.is_visible("Withdraw")
    expect selling.texts(css(".carts .measure")) == ["25 in", "25 in", "25 in"]
    expect selling.texts(css(".loading-list h3, .loading-list li")) == [
      "Cart 1",
      "25 in: 4 × Rose (Pink)",
      "25 in: 4 × Rose (Pink)",
      "Cart 2",
      "25 in: 1 × Rose (Pink) 2 × Pansy (Pink)",
    ]

    selling.type("Reply to the buyer", "See you at 7.")
    selling.click("Accept")
    expect selling.is_visible("Sell 11 trays for $475.00?")
    selling.click("Sell them")
    expect becomes_true(5s, () => stage_shown(buying) == "Accepted")
    expect buying.is_visible("Gil Nursery accepted this offer on Mar 1, 2027. “See you at 7.”")
    expect not buying.is_visible("Withdraw") and stock(nursery) == [38, 20, 0]
  })
}

test "a price that changes during the review stops the offer once" {
  play(() => {
    (nursery, bea) = (open_nursery(), new_buyer("Bea"))
    nursery.pick(bea, nursery.rose, 2)
    tab = bea.open_tab("/growers/{nursery.id}/offer")
    tab.type("Deliver on", "2027-03-12")
    change_listing(nursery.gil, nursery.rose, it => it.plant.price = 50)
    wait(3s)
    tab.click("Send the offer")
    expect tab.has_text(css("body"), "has changed since") and bill_shown(tab)[0] == "$100.00"
    wait(1s)
    tab.click("Send the offer")
    expect stage_shown(tab) == "Waiting"
  })
}

test "an offer is sent once, whatever the network does" {
  play(() => {
    (nursery, bea) = (open_nursery(), new_buyer("Bea"))
    nursery.pick(bea, nursery.rose, 2)
    tab = bea.open_tab("/growers/{nursery.id}/offer")
    tab.type("Deliver on", "2027-03-12")
    tab.set_network(
      each(:lost_request(1), :lost_reply(1), :repeat(5s)),
      only: "/_calls/offers/make",
    )
    tab.click("Send the offer")
    wait(45s)
    expect stage_shown(tab) == "Waiting" and bea.send(Server.inbox.list()).size == 1
  })
}

test "when stock goes to one buyer, the other's offer says why it can't be filled" {
  play(() => {
    (nursery, bea, bo) = (open_nursery(), new_buyer("Bea"), new_buyer("Bo"))
    (beas, bos) =
      (make_offer(nursery, bea, [(nursery.rose, 6)]), make_offer(nursery, bo, [(nursery.rose, 4)]))
    (buying, selling) = (bo.open_tab("/offers/{bos}"), nursery.gil.open_tab("/offers/{bos}"))
    nursery.gil.send(Server.answers.accept(beas, ""))
    expect becomes_true(5s, () => stage_shown(buying) == "Can't be filled")
    expect buying.has_text(css(".alert"), "Rose has only 3 trays left.")
    wait(3s)
    expect selling.is_disabled("Accept")
    selling.type("Reply to the buyer", "Sorry.")
    press_and_confirm(selling, "Decline", "Decline it")
    expect selling.is_visible("Gil Nursery declined this offer on Mar 1, 2027. “Sorry.”")
    expect stage_shown(selling) == "Declined" and stock(nursery)[2] == 3
  })
}

test "a grower whose acceptance is overtaken by a withdrawal is told so" {
  play(() => {
    (nursery, bea) = (open_nursery(), new_buyer("Bea"))
    address: Text = "/offers/{make_offer(nursery, bea, [(nursery.rose, 6)])}"
    (buying, selling) = (bea.open_tab(address), nursery.gil.open_tab(address))
    selling.set_network(:late_request(3s))
    press_and_confirm(selling, "Accept", "Sell them")
    press_and_confirm(buying, "Withdraw", "Withdraw it")
    wait(10s)
    expect selling.is_visible("This offer has already been withdrawn.")
    expect buying.is_visible("Bea Gardens withdrew this offer on Mar 1, 2027.")
      and stock(nursery)[2] == 9
  })
}

test "each side's list has just their offers, and counts only sales in its totals" {
  play(() => {
    (nursery, bea, bo) = (open_nursery(), new_buyer("Bea"), new_buyer("Bo"))
    _ = make_offer(nursery, bo, [(nursery.rose, 3)])
    _ = make_offer(nursery, bo, [(nursery.sage, 1)])
    for wanted in [(copy nursery.rose, 9), (copy nursery.pansy, 4)] {
      nursery.gil.send(Server.answers.accept(make_offer(nursery, bea, [wanted]), ""))
    }

    nursery.gil.send(Server.answers.decline(make_offer(nursery, bea, [(nursery.sage, 5)]), ""))

    selling = nursery.gil.open_tab("/offers")
    expect selling.texts(css("nav .count")) == ["2"]
    expect names_shown(selling)
      == ["Bo Gardens", "Bo Gardens", "Bea Gardens", "Bea Gardens", "Bea Gardens"]
    expect column(selling, 2) == ["Waiting", "Can't be filled", "Declined", "Accepted", "Accepted"]
    expect selling.texts(css(".stats dd")) == ["2", "13", "3", "$545.00"]

    buying = bea.open_tab("/")
    buying.click("Offers")
    expect names_shown(buying) == ["Gil Nursery", "Gil Nursery", "Gil Nursery"]
    expect column(buying, 3)[0] == "Mar 12, 2027"
    expect column(buying, 4) == ["5", "4", "9"] and column(buying, 5) == ["1", "1", "2"]
    expect column(buying, 6) == ["$27.00", "$23.75", "$50.00"]
    expect column(buying, 7) == ["$135.00", "$95.00", "$450.00"]
    expect bo.open_tab("/offers").count(css("nav .count")) == 0
  })
}

test "an offer that nobody answers expires" {
  play(() => {
    nursery = open_nursery()
    id = make_offer(nursery, new_buyer("Bea"), [(nursery.rose, 3)])
    wait_past_the_usual_day()
    tab = signed_in("Gil").open_tab("/offers/{id}")
    expect stage_shown(tab) == "Expired" and not tab.is_visible("Accept")
    expect tab.count(css("nav .count")) == 0
  })
}

test "a list with no offers says what to do" {
  play(() => {
    expect new_buyer("Bea").open_tab("/offers").has_text(css(".empty"), "Choose a grower")
  })
}

test "a grower is warned of the offers that accepting one would leave short" {
  play(() => {
    (nursery, bea) = (open_nursery(), new_buyer("Bea"))
    id = make_offer(nursery, bea, [(nursery.rose, 6), (nursery.pansy, 1)])
    _ = make_offer(nursery, new_buyer("Bo"), [(nursery.rose, 4)])
    _ = make_offer(nursery, new_buyer("Cy"), [(nursery.rose, 3), (nursery.sage, 20)])

    // Di's offer is short already, so it isn't this one that would stop it.
    _ = make_offer(nursery, new_buyer("Di"), [(nursery.rose, 9), (nursery.pansy, 40)])
    change_listing(nursery.gil, nursery.pansy, it => it.stock = 39)
    expect nursery.gil.open_tab("/offers/{id}").texts(css(".rivals"))
      == ["If you accept this, there won't be enough left for Bo Gardens ($205.00)."]
    expect bea.send(Server.inbox.one(id)).rivals.is_empty()
  })
}

// Bo offers $223.00 for four roses and a tray of sage.
fn bos_offer(nursery: Nursery, bo: TestClient) -> Text {
  make_offer(nursery, bo, [(nursery.rose, 4), (nursery.sage, 1)])
}

test "a sold-out listing that's reused for another plant can't sell its old one again" {
  play(() => {
    (nursery, bea, bo) = (open_nursery(), new_buyer("Bea"), new_buyer("Bo"))
    (bos, beas) = (bos_offer(nursery, bo), make_offer(nursery, bea, [(nursery.rose, 9)]))
    nursery.gil.send(Server.answers.accept(beas, ""))
    change_listing(nursery.gil, nursery.rose, it => {
      (it.plant.name, it.plant.height, it.plant.price, it.stock) = ("Tomato", 14, 19, 50)
    })

    expect nursery.gil.send(Server.answers.accept(bos, "")) fails e and e.kind is :invalid
    expect stock(nursery) == [40, 20, 50]
    for side in [copy nursery.gil, bo] {
      tab = side.open_tab("/offers/{bos}")
      expect stage_shown(tab) == "Can't be filled"
      expect tab.texts(css(".relisting"))
        == ["The listing for “Rose” (Annuals, Pink) is now for “Tomato” (Annuals, Pink)."]
      tab.visit("/offers")
      expect column(tab, 2)[0] == "Can't be filled"
    }

    sale = bea.open_tab("/offers/{beas}")
    expect stage_shown(sale) == "Accepted" and sale.count(css(".relisting")) == 0
    expect column(sale, 1) == ["Rose Pink"] and column(sale, 3) == ["9"]
  })
}

test "a sale is refused if its listing is renamed while the grower is confirming it" {
  play(() => {
    nursery = open_nursery()
    selling = nursery.gil.open_tab("/offers/{bos_offer(nursery, new_buyer("Bo"))}")
    selling.click("Accept")
    other_tab = nursery.gil.open_tab("/stock")
    other_tab.click("Edit Rose")
    other_tab.type("Plant name", "Tea rose")
    other_tab.click("Save")
    wait(3s)
    selling.click("Sell them")
    expect stock(nursery) == [40, 20, 9] and stage_shown(selling) == "Can't be filled"
    expect selling.has_text(css("#notices"), "This offer can't be accepted.")
  })
}

test "a change to what a listing is blocks its offers until it's changed back" {
  play(() => {
    nursery = open_nursery()
    id = bos_offer(nursery, new_buyer("Bo"))
    changed = each("name", "contents", "category", "color")
    sage = listed(nursery.gil, nursery.sage).plant

    // A field that's added to a plant won't compile until it has a case here.
    Plant { name, contents, category, color, height, price } = sage
    plant = Plant {
      name: if changed == "name" { "sage" } else { name },
      contents: if changed == "contents" { "6 pots" } else { contents },
      category: if changed == "category" { :herb } else { category },
      color: if changed == "color" { :blue } else { color },
      height,
      price,
    }

    change_listing(nursery.gil, nursery.sage, it => it.plant = plant)
    tab = nursery.gil.open_tab("/offers/{id}")
    expect stage_shown(tab) == "Can't be filled" and tab.is_disabled("Accept")
    expect tab.count(css(".relisting")) == 1
    expect nursery.gil.send(Server.answers.accept(id, "")) fails e and e.kind is :invalid

    change_listing(nursery.gil, nursery.sage, it => it.plant = sage)
    wait(3s)
    expect stage_shown(tab) == "Waiting" and tab.count(css(".alert")) == 0
    press_and_confirm(tab, "Accept", "Sell them")
    expect stock(nursery) == [40, 19, 5]
  })
}

test "each changed listing is named, whatever else is in the way, until the offer is closed" {
  play(() => {
    (nursery, bo) = (open_nursery(), new_buyer("Bo"))
    id = make_offer(nursery, bo, [(nursery.rose, 4), (nursery.sage, 1), (nursery.pansy, 1)])
    nursery.gil.send(Server.listings.remove(Seen.of(listed(nursery.gil, nursery.rose))))
    change_listing(nursery.gil, nursery.sage, it => it.plant.name = "Sage ")
    change_listing(nursery.gil, nursery.pansy, it => {
      (it.plant.contents, it.plant.category, it.plant.color) = ("6 pots", :herb, :blue)
    })

    is_declined = each(true, false)
    if not is_declined {
      signed_in("admin").send(Server.people.set_disabled(nursery.id, true))
    }

    tab = bo.open_tab("/offers/{id}")
    expect tab.texts(css(".relisting")) == [
      "The listing for “Sage” (Annuals, Pink) is now for “Sage ” (Annuals, Pink).",
      "The listing for “Pansy” (Annuals, Pink) is now for “Pansy” (“6 pots”, Herbs, Blue).",
    ]

    if is_declined {
      nursery.gil.send(Server.answers.decline(id, ""))
      wait(3s)
    } else {
      press_and_confirm(tab, "Withdraw", "Withdraw it")
    }

    expect stage_shown(tab) == if is_declined { "Declined" } else { "Withdrawn" }
    expect tab.count(css(".relisting")) == 0
  })
}

test "a new price or a lower height blocks nothing" {
  play(() => {
    nursery = open_nursery()
    id = bos_offer(nursery, new_buyer("Bo"))
    change_listing(nursery.gil, nursery.rose, it => {
      (it.plant.price, it.plant.height) = (50, 20)
    })

    tab = nursery.gil.open_tab("/offers/{id}")
    expect stage_shown(tab) == "Waiting" and tab.count(css(".alert")) == 0
    press_and_confirm(tab, "Accept", "Sell them")
    expect stage_shown(tab) == "Accepted" and bill_shown(tab)[2] == "$223.00"
  })
}

test "a buyer picks an offer's trays again, and has to come down to what's left" {
  play(() => {
    (nursery, bea) = (open_nursery(), new_buyer("Bea"))
    id = make_offer(nursery, bea, [(nursery.rose, 6), (nursery.pansy, 2)])
    nursery.gil.send(Server.answers.accept(id, ""))
    nursery.pick(bea, nursery.sage, 1)
    expect nursery.gil.send(Server.picks.repeat(id)) fails e and e.kind is :forbidden
    expect new_buyer("Bo").send(Server.picks.repeat(id)) fails e and e.kind is :not_found

    tab = bea.open_tab("/offers/{id}")
    tab.click("Pick these again")
    expect ["Rose", "Pansy", "Sage"].map(name => tab.value("Trays of {name}")) == ["6", "2", "1"]
    expect tab.is_visible("You've picked more Rose than the 3 left.")
    expect not tab.is_visible("Review the offer")
    tab.click("One less Rose")
    expect tab.is_visible("Review the offer")

    for gone in [copy nursery.rose, copy nursery.pansy] {
      nursery.gil.send(Server.listings.remove(Seen.of(listed(nursery.gil, gone))))
    }

    expect bea.send(Server.picks.repeat(id)) fails e and e.message.contains("None of those plants")
  })
}

// ## Phones and addresses in the list

// Each row's address and phone, as the server sends them.
fn contacts_sent(person: TestClient) -> List<Text> {
  person.send(Server.inbox.list()).map(row => "{row.address else "none"} | {row.phone}")
}

test "a grower's row has the phone just while its offer is open or accepted, and a buyer's always" {
  set_time_limit(2m)
  play(() => {
    Contacts { nursery, bo, bos_offer, .. } = new_contacts()
    stage = Stage.all[each(0..Stage.all.size)]
    bring_to(nursery, bo, bos_offer, stage)

    // A sale keeps the phone after its day.
    if stage is :accepted { wait_past_the_usual_day() }
    row = signed_in("Gil").send(Server.inbox.list()).first_where(it => it.id == bos_offer)
      else panic("no offer leaves the list")
    expect row.stage == stage and row.address == "12 Mill Road"
    expect row.phone == if stage is :waiting | :blocked | :accepted { "555-0199" } else { "" }
    expect contacts_sent(signed_in("Bo"))
      == List.filled(if stage is :countered { 2 } else { 1 }, Text("none | 555-0100"))
  })
}

test "a counter-offer's row has the first offer's address, and the phone until it ends unsold" {
  play(() => {
    Contacts { nursery, bo, bos_offer, .. } = new_contacts()
    move_to(bo, "3 Pond Street")
    id = counter(nursery, bos_offer, [(nursery.rose, 6)])
    expect contacts_sent(nursery.gil)
      == ["12 Mill Road | 555-0199", "7 Quarry Lane | (555) 0142 x3", "12 Mill Road | "]

    is_sold = each(true, false)
    bring_to(nursery, bo, id, if is_sold { :accepted } else { :declined })
    expect contacts_sent(nursery.gil)[0]
      == if is_sold { "12 Mill Road | 555-0199" } else { "12 Mill Road | " }
    expect contacts_sent(bo) == ["none | 555-0100", "none | 555-0100"]
  })
}

test "the row of an offer that was saved without an address has the buyer's current one" {
  var db = sample_state()
  put_offer(edit db, "bea", Offer { terms: Terms { ..terms_from("bea"), deliver_to: none } })
  for id in ["bea", "bo"] {
    db.businesses.put(id, Business { profile: Profile { ..a_buyer(id), place: "3 Pond Street" } })
  }

  rows = list(backend.fake_user("gil"), march(2).start_of_day(), db)
  expect rows.map(row => "{row.id}: {row.address else "none"}")
    == ["bo: 1 bo Road", "bea: 3 Pond Street"]
}

fn addresses_shown(tab: BrowserTab) -> List<Text> { tab.texts(css("tbody .address")) }

fn search(tab: BrowserTab, words: Str) -> List<Text> {
  tab.type("Search", words)
  wait(1s)
  names_shown(tab)
}

test "a grower's list has each address and phone, and no driver's notes" {
  play(() => {
    tab = new_contacts().nursery.gil.open_tab("/offers")
    expect names_shown(tab) == ["Bo Gardens", "Bea Gardens"]
    expect addresses_shown(tab) == ["12 Mill Road", "7 Quarry Lane"]
    expect phones_shown(tab) == ["555-0199", "(555) 0142 x3"]
    expect not tab.received_text().contains("Gate code")
    expect tab.texts(css(".stats dd")) == ["1", "4", "1", "$117.00"]

    // They can be selected, which the row's link would otherwise prevent.
    for text in ["12 Mill Road", "555-0199"] { tab.double_click(css("tbody div", text: text)) }
    expect tab.address() == "/offers"
    tab.click("Bo Gardens")
    expect tab.texts(css("h1")) == ["Offer from Bo Gardens"]
  })
}

test "the search finds a row by any part of its phone or address" {
  play(() => {
    tab = new_contacts().nursery.gil.open_tab("/offers")
    for words in ["0199", "555-0199", "5-01", "12 mill road", "ILL RO"] {
      expect search(tab, words) == ["Bo Gardens"]
    }

    for words in ["QUARRY", "(555) 0142 x3", "5) 01", "X3", "bea"] {
      expect search(tab, words) == ["Bea Gardens"]
    }

    expect search(tab, "4471").is_empty()
    expect search(tab, "555") == ["Bo Gardens", "Bea Gardens"]
    tab.click("Filter by Status")
    tab.click(css("label", showing: "Accepted"))
    expect names_shown(tab) == ["Bea Gardens"]
  })
}

test "a row follows the buyer's phone, and keeps its offer's address" {
  play(() => {
    Contacts { nursery, bo, .. } = new_contacts()
    tab = nursery.gil.open_tab("/offers")
    change_profile(bo, it => { (it.phone, it.place) = ("555-0123", "3 Pond Street") })
    expect becomes_true(5s, () => phones_shown(tab) == ["555-0123", "(555) 0142 x3"])
    expect addresses_shown(tab) == ["12 Mill Road", "7 Quarry Lane"]
    expect search(tab, "0199").is_empty() and search(tab, "Pond").is_empty()

    _ = make_offer(nursery, bo, [(nursery.pansy, 4)])
    wait(3s)
    expect search(tab, "") == ["Bo Gardens", "Bo Gardens", "Bea Gardens"]
    expect addresses_shown(tab) == ["3 Pond Street", "12 Mill Road", "7 Quarry Lane"]
    expect phones_shown(tab) == ["555-0123", "555-0123", "(555) 0142 x3"]
  })
}

test "a row that can't be filled has both, and a phone that's cleared leaves its place empty" {
  play(() => {
    Contacts { nursery, bea, .. } = new_contacts()
    change_listing(nursery.gil, nursery.rose, it => it.stock = 6)
    change_profile(bea, it => it.phone = "")
    tab = nursery.gil.open_tab("/offers")
    expect column(tab, 2) == ["Can't be filled", "Accepted"]
    expect addresses_shown(tab) == ["12 Mill Road", "7 Quarry Lane"]
    expect phones_shown(tab) == ["555-0199"]
  })
}

test "once an offer is declined, its row loses the phone, and the search can't find it by that" {
  play(() => {
    Contacts { nursery, bos_offer, .. } = new_contacts()
    tab = nursery.gil.open_tab("/offers")
    expect search(tab, "0199") == ["Bo Gardens"]
    nursery.gil.send(Server.answers.decline(bos_offer, ""))
    expect becomes_true(5s, () => names_shown(tab).is_empty())
    expect search(tab, "Mill") == ["Bo Gardens"] and phones_shown(tab).is_empty()
  })
}

test "a buyer's list has the grower's phone, and nobody's has anything from another's offer" {
  play(() => {
    Contacts { nursery, bo, .. } = new_contacts()
    tab = bo.open_tab("/offers")
    expect names_shown(tab) == ["Gil Nursery"] and phones_shown(tab) == ["555-0100"]
    expect addresses_shown(tab).is_empty()
    change_profile(nursery.gil, it => it.phone = "555-0111")
    expect becomes_true(5s, () => phones_shown(tab) == ["555-0111"])
    expect search(tab, "0111") == ["Gil Nursery"] and search(tab, "0100").is_empty()
    for secret in ["Bea Gardens", "Quarry", "0142 x3"] {
      expect not tab.received_text().contains(secret)
    }

    expect new_grower("Gus").send(Server.inbox.list()).is_empty()
  })
}

const long_address = "Loading dock 4, behind the old cannery, 18250 Southwest Scholls Ferry Road, Building C, Suite 1200, Beaverton, Washington County, Oregon 97007-1234, by the silo"

test "the longest name, address and phone wrap, and leave the status and the total in sight" {
  set_time_limit(2m)
  play(() => {
    (nursery, cy) = (new_contacts().nursery, new_buyer("Cy"))
    (address, phone): (Text, Text) = if each(true, false) {
      (long_address, "+1 (503) 555-0142 extension 12")
    } else {
      ("W".repeat(160), "8".repeat(30))
    }

    expect (address.size, phone.size) == (160, 30)
    change_profile(cy, it => {
      (it.name, it.place, it.phone) = ("W".repeat(60), address, phone)
    })

    _ = make_offer(nursery, cy, [(nursery.pansy, 4)])
    tab = nursery.gil.open_tab("/offers")
    for width in [1280, 800, 390] {
      tab.resize(width, 900)
      expect addresses_shown(tab)[0] == address and phones_shown(tab)[0] == phone
      expect column(tab, 2)[0] == "Waiting" and column(tab, 7)[0] == "$95.00"
      expect not tab.overflows_horizontally(css("html"))
      for part in [".address", ".phone", "> :nth-child(2)", "> :nth-child(7)"] {
        target = css("tbody tr:first-child {part}")
        box = tab.bounding_box(target)
        expect box.x >= 0.0 and box.x + box.width <= F64(width)
        expect not tab.overflows_horizontally(target)
      }
    }

    expect search(tab, address) == ["W".repeat(60)]
  })
}
