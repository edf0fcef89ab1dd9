// The list of offers. The tests of one offer's screen are in src/scenes.
import test_tabs { BrowserTab, becomes_true, css, wait }
import server/scenarios { TestClient }
import ./account { signed_in }
import ./answers
import ./helpers/deals {
  Contacts, bring_to, counter, make_offer, march, new_contacts, new_deal, wait_past_the_usual_day,
}
import ./helpers/market {
  a_buyer, change_listing, change_profile, move_to, new_buyer, new_grower, new_nursery,
}
import ./helpers/page { column, phones_shown }
import ./helpers/samples { put_offer, sample_state, terms_from }
import ./main { play }
import ./state { Business }

with scenarios, test_tabs

// The other side's name in each row of the list of offers.
fn names_shown(tab: BrowserTab) -> List<Text> { tab.texts(css("tbody .row-link")) }

test "each side's list has just their offers, and counts only sales in its totals" {
  play(() => {
    (nursery, bea, bo) = (new_nursery(), new_buyer("Bea"), new_buyer("Bo"))
    _ = make_offer(nursery, bo, [(nursery.rose, 3)])
    _ = make_offer(nursery, bo, [(nursery.sage, 1)])
    for wanted in [(copy nursery.rose, 9), (copy nursery.pansy, 4)] {
      nursery.gil.send(Server.answers.accept(make_offer(nursery, bea, [wanted]), ""))
    }

    nursery.gil.send(Server.answers.decline(make_offer(nursery, bea, [(nursery.sage, 5)]), ""))

    selling = nursery.gil.open_tab("/offers")
    expect selling.texts(css("nav .count")) == ["2"]
    expect names_shown(selling)
      == ["Bo Gardens", "Bo Gardens", "Bea Gardens", "Bea Gardens", "Bea Gardens"]
    expect column(selling, 2) == ["Waiting", "Can't be filled", "Declined", "Accepted", "Accepted"]
    expect selling.texts(css(".stats dd")) == ["2", "13", "3", "$545.00"]

    buying = bea.open_tab("/")
    buying.click("Offers")
    expect names_shown(buying) == ["Gil Nursery", "Gil Nursery", "Gil Nursery"]
    expect column(buying, 3)[0] == "Mar 12, 2027"
    expect column(buying, 4) == ["5", "4", "9"] and column(buying, 5) == ["1", "1", "2"]
    expect column(buying, 6) == ["$27.00", "$23.75", "$50.00"]
    expect column(buying, 7) == ["$135.00", "$95.00", "$450.00"]
    expect bo.open_tab("/offers").count(css("nav .count")) == 0
  })
}

test "both lists have the offer and its counter-offer, say who is awaited, and count one sale" {
  play(() => {
    (nursery, bo, first) = new_deal()
    _ = make_offer(nursery, bo, [(nursery.sage, 1)])
    id = counter(nursery, first, [(nursery.rose, 6), (nursery.pansy, 8), (nursery.sage, 2)])
    (selling, buying) = (nursery.gil.open_tab("/offers"), bo.open_tab("/offers"))
    expect column(selling, 8) == ["The buyer", "You", "Nobody"]
    expect column(buying, 8) == ["You", "The grower", "Nobody"]
    for tab in [copy selling, copy buying] {
      expect tab.texts(css("nav .count")) == ["1"]
      expect column(tab, 2) == ["Waiting", "Waiting", "Countered"]
      expect column(tab, 7) == ["$421.00", "$63.00", "$465.00"]
      expect tab.texts(css("tbody tr:first-child .counter-tag")) == ["Counter-offer"]
      expect tab.count(css(".counter-tag")) == 1
    }

    bo.send(Server.answers.accept(id, ""))
    wait(3s)
    expect buying.count(css("nav .count")) == 0
    for tab in [selling, buying] {
      expect tab.texts(css(".stats dd")) == ["1", "16", "1", "$421.00"]
    }
  })
}

test "a list with no offers says what to do" {
  play(() => {
    expect new_buyer("Bea").open_tab("/offers").has_text(css(".empty"), "Choose a grower")
  })
}

// ## Phones and addresses in the list

// Each row's address and phone, as the server sends them.
fn contacts_sent(person: TestClient) -> List<Text> {
  person.send(Server.inbox.list()).map(row => "{row.address else "none"} | {row.phone}")
}

test "a grower's row has the phone just while its offer is open or accepted, and a buyer's always" {
  set_time_limit(2m)
  play(() => {
    Contacts { nursery, bo, bos_offer, .. } = new_contacts()
    stage = Stage.all[each(0..Stage.all.size)]
    bring_to(nursery, bo, bos_offer, stage)

    // A sale keeps the phone after its day.
    if stage is :accepted { wait_past_the_usual_day() }
    row = signed_in("Gil").send(Server.inbox.list()).first_where(it => it.id == bos_offer)
      else panic("no offer leaves the list")
    expect row.stage == stage and row.address == "12 Mill Road"
    expect row.phone == if stage is :waiting | :blocked | :accepted { "555-0199" } else { "" }
    expect contacts_sent(signed_in("Bo"))
      == List.filled(if stage is :countered { 2 } else { 1 }, Text("none | 555-0100"))
  })
}

test "a counter-offer's row has the first offer's address, and the phone until it ends unsold" {
  play(() => {
    Contacts { nursery, bo, bos_offer, .. } = new_contacts()
    move_to(bo, "3 Pond Street")
    id = counter(nursery, bos_offer, [(nursery.rose, 6)])
    expect contacts_sent(nursery.gil)
      == ["12 Mill Road | 555-0199", "7 Quarry Lane | (555) 0142 x3", "12 Mill Road | "]

    is_sold = each(true, false)
    bring_to(nursery, bo, id, if is_sold { :accepted } else { :declined })
    expect contacts_sent(nursery.gil)[0]
      == if is_sold { "12 Mill Road | 555-0199" } else { "12 Mill Road | " }
    expect contacts_sent(bo) == ["none | 555-0100", "none | 555-0100"]
  })
}

test "the row of an offer that was saved without an address has the buyer's current one" {
  var db = sample_state()
  put_offer(edit db, "bea", Offer { terms: Terms { ..terms_from("bea"), deliver_to: none } })
  for id in ["bea", "bo"] {
    db.businesses.put(id, Business { profile: Profile { ..a_buyer(id), place: "3 Pond Street" } })
  }

  rows = list(backend.fake_user("gil"), march(2).start_of_day(), db)
  expect rows.map(row => "{row.id}: {row.address else "none"}")
    == ["bo: 1 bo Road", "bea: 3 Pond Street"]
}

fn addresses_shown(tab: BrowserTab) -> List<Text> { tab.texts(css("tbody .address")) }

fn search(tab: BrowserTab, words: Str) -> List<Text> {
  tab.type("Search", words)
  wait(1s)
  names_shown(tab)
}

test "a grower's list has each address and phone, and no driver's notes" {
  play(() => {
    tab = new_contacts().nursery.gil.open_tab("/offers")
    expect names_shown(tab) == ["Bo Gardens", "Bea Gardens"]
    expect addresses_shown(tab) == ["12 Mill Road", "7 Quarry Lane"]
    expect phones_shown(tab) == ["555-0199", "(555) 0142 x3"]
    expect not tab.received_text().contains("Gate code")
    expect tab.texts(css(".stats dd")) == ["1", "4", "1", "$117.00"]

    // They can be selected, which the row's link would otherwise prevent.
    for text in ["12 Mill Road", "555-0199"] { tab.double_click(css("tbody div", text: text)) }
    expect tab.address() == "/offers"
    tab.click("Bo Gardens")
    expect tab.texts(css("h1")) == ["Offer from Bo Gardens"]
  })
}

test "the search finds a row by any part of its phone or address" {
  play(() => {
    tab = new_contacts().nursery.gil.open_tab("/offers")
    for words in ["0199", "555-0199", "5-01", "12 mill road", "ILL RO"] {
      expect search(tab, words) == ["Bo Gardens"]
    }

    for words in ["QUARRY", "(555) 0142 x3", "5) 01", "X3", "bea"] {
      expect search(tab, words) == ["Bea Gardens"]
    }

    expect search(tab, "4471").is_empty()
    expect search(tab, "555") == ["Bo Gardens", "Bea Gardens"]
    tab.click("Filter by Status")
    tab.click(css("label", showing: "Accepted"))
    expect names_shown(tab) == ["Bea Gardens"]
  })
}

test "a row follows the buyer's phone, and keeps its offer's address" {
  play(() => {
    Contacts { nursery, bo, .. } = new_contacts()
    tab = nursery.gil.open_tab("/offers")
    change_profile(bo, it => { (it.phone, it.place) = ("555-0123", "3 Pond Street") })
    expect becomes_true(5s, () => phones_shown(tab) == ["555-0123", "(555) 0142 x3"])
    expect addresses_shown(tab) == ["12 Mill Road", "7 Quarry Lane"]
    expect search(tab, "0199").is_empty() and search(tab, "Pond").is_empty()

    _ = make_offer(nursery, bo, [(nursery.pansy, 4)])
    wait(3s)
    expect search(tab, "") == ["Bo Gardens", "Bo Gardens", "Bea Gardens"]
    expect addresses_shown(tab) == ["3 Pond Street", "12 Mill Road", "7 Quarry Lane"]
    expect phones_shown(tab) == ["555-0123", "555-0123", "(555) 0142 x3"]
  })
}

test "a row that can't be filled has both, and a phone that's cleared leaves its place empty" {
  play(() => {
    Contacts { nursery, bea, .. } = new_contacts()
    change_listing(nursery.gil, nursery.rose, it => it.stock = 6)
    change_profile(bea, it => it.phone = "")
    tab = nursery.gil.open_tab("/offers")
    expect column(tab, 2) == ["Can't be filled", "Accepted"]
    expect addresses_shown(tab) == ["12 Mill Road", "7 Quarry Lane"]
    expect phones_shown(tab) == ["555-0199"]
  })
}

test "once an offer is declined, its row loses the phone, and the search can't find it by that" {
  play(() => {
    Contacts { nursery, bos_offer, .. } = new_contacts()
    tab = nursery.gil.open_tab("/offers")
    expect search(tab, "0199") == ["Bo Gardens"]
    nursery.gil.send(Server.answers.decline(bos_offer, ""))
    expect becomes_true(5s, () => names_shown(tab).is_empty())
    expect search(tab, "Mill") == ["Bo Gardens"] and phones_shown(tab).is_empty()
  })
}

test "a buyer's list has the grower's phone, and nobody's has anything from another's offer" {
  play(() => {
    Contacts { nursery, bo, .. } = new_contacts()
    tab = bo.open_tab("/offers")
    expect names_shown(tab) == ["Gil Nursery"] and phones_shown(tab) == ["555-0100"]
    expect addresses_shown(tab).is_empty()
    change_profile(nursery.gil, it => it.phone = "555-0111")
    expect becomes_true(5s, () => phones_shown(tab) == ["555-0111"])
    expect search(tab, "0111") == ["Gil Nursery"] and search(tab, "0100").is_empty()
    for secret in ["Bea Gardens", "Quarry", "0142 x3"] {
      expect not tab.received_text().contains(secret)
    }

    expect new_grower("Gus").send(Server.inbox.list()).is_empty()
  })
}

const long_address = "Loading dock 4, behind the old cannery, 18250 Southwest Scholls Ferry Road, Building C, Suite 1200, Beaverton, Washington County, Oregon 97007-1234, by the silo"

test "the longest name, address and phone wrap, and leave the status and the total in sight" {
  set_time_limit(2m)
  play(() => {
    (nursery, cy) = (new_contacts().nursery, new_buyer("Cy"))
    (address, phone): (Text, Text) = if each(true, false) {
      (long_address, "+1 (503) 555-0142 extension 12")
    } else {
      ("W".repeat(160), "8".repeat(30))
    }

    expect (address.size, phone.size) == (160, 30)
    change_profile(cy, it => {
      (it.name, it.place, it.phone) = ("W".repeat(60), address, phone)
    })

    _ = make_offer(nursery, cy, [(nursery.pansy, 4)])
    tab = nursery.gil.open_tab("/offers")
    for width in [1280, 800, 390] {
      tab.resize(width, 900)
      expect addresses_shown(tab)[0] == address and phones_shown(tab)[0] == phone
      expect column(tab, 2)[0] == "Waiting" and column(tab, 7)[0] == "$95.00"
      expect not tab.overflows_horizontally(css("html"))
      for part in [".address", ".phone", "> :nth-child(2)", "> :nth-child(7)"] {
        target = css("tbody tr:first-child {part}")
        box = tab.bounding_box(target)
        expect box.x >= 0.0 and box.x + box.width <= F64(width)
        expect not tab.overflows_horizontally(target)
      }
    }

    expect search(tab, address) == ["W".repeat(60)]
  })
}
