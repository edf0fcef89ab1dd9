// Listings can share a name, so the loading list and every table give colors and contents too.
import test_tabs { BrowserTab, css, in_row }
import server/scenarios
import ../../share/plants { Color, Plant, Price, Supply }
import ../answers
import ../helpers/deals { counter, make_offer }
import ../helpers/market { Nursery, a_plant, change_listing, listed, new_buyer, new_nursery }
import ../helpers/page { bill_shown, column, stage_shown }
import ../listings
import ../main { play }

with scenarios, test_tabs

fn list_petunia(nursery: Nursery, color: Color, contents: Str, price: Price = 20) -> Text {
  plant = Plant { ..a_plant("Petunia", 10, price: price), color, contents }
  nursery.gil.send(Server.listings.add(Supply { plant, stock: 20 }))
}

fn shelves_shown(tab: BrowserTab) -> List<Text> { tab.texts(css(".loading-list li")) }

test "three petunias are told apart in words, from picking them to a counter-offer" {
  play(() => {
    (nursery, bo) = (new_nursery(), new_buyer("Bo"))
    _ = (list_petunia(nursery, :red, "18 pots"), list_petunia(nursery, :white, "18 pots"))
    _ = list_petunia(nursery, :white, "6 baskets", price: 35)
    (red, white, baskets) = ("Red, 18 pots", "White, 18 pots", "White, 6 baskets")
    buying = bo.open_tab("/growers/{nursery.id}")
    for (words, trays) in [(red, 6), (white, 2), (baskets, 3)] {
      buying.type(in_row(words, "Trays of Petunia"), "{trays}")
      buying.press("enter")
    }

    buying.click("Review the offer")
    buying.type("Deliver on", "2027-03-12")
    buying.click("Send the offer")
    expect bill_shown(buying)[2] == "$310.00"

    selling = nursery.gil.open_tab(buying.address())
    for (width, is_printing) in [(800, true), (390, false), (1280, false)] {
      selling.resize(width, 900)
      selling.set_printing(is_printing)
      expect selling.texts(css("tbody .plant")) == [red, white, baskets].map(it => "Petunia {it}")
      expect shelves_shown(selling) == [
        "10 in: 4 × Petunia (Red, 18 pots)",
        "10 in: 2 × Petunia (Red, 18 pots) 2 × Petunia (White, 18 pots)",
        "10 in: 3 × Petunia (White, 6 baskets)",
      ]

      expect not selling.overflows_horizontally(css("html, .loading-list"))
    }

    selling.click("Propose changes")
    selling.click(in_row(red, "One less Petunia"))
    selling.click(in_row(white, "One more Petunia"))
    selling.click("Send the counter-offer")
    expect stage_shown(selling) == "Waiting"
      and selling.texts(css(".changes .plant"))
        == ["Petunia Red, 18 pots 6 → 5 trays", "Petunia White, 18 pots 2 → 3 trays"]
  })
}

test "a sale gives a plant's color and contents as they were when it was offered for" {
  play(() => {
    nursery = new_nursery()
    red = list_petunia(nursery, :red, "18 pots")
    id = make_offer(nursery, new_buyer("Bo"), [(red, 4)])
    nursery.gil.send(Server.answers.accept(id, ""))
    if each(true, false) {
      change_listing(nursery.gil, red, it => {
        (it.plant.color, it.plant.contents) = (:pink, "6 pots")
      })
    }

    tab = nursery.gil.open_tab("/offers/{id}")
    expect bill_shown(tab)[2] == "$125.00" and column(tab, 1) == ["Petunia Red, 18 pots"]
    expect shelves_shown(tab) == ["10 in: 4 × Petunia (Red, 18 pots)"]
  })
}

// Each of these texts has just one plant's words, and each plant is in one of them.
fn tells_apart(texts: [Text], plants: [Plant]) -> Bool {
  texts.size == plants.size and plants.all(plant => {
    texts.count(text => text.contains(plant.color.label) and text.contains(plant.contents)) == 1
  })
}

test "wherever trays are picked, offered, changed or loaded, each has its own color and contents" {
  set_time_limit(2m)
  play(() => {
    (nursery, bo) = (new_nursery(), new_buyer("Bo"))
    for id in [copy nursery.pansy, copy nursery.sage, copy nursery.rose] {
      change_listing(nursery.gil, id, it => it.stock = 0)
    }

    // Each fills a shelf. The counter-offer drops the first, adds the last and changes the rest.
    ids = Color.all.flat_map(color => {
      ["18 pots", "W".repeat(60)].map(contents => list_petunia(nursery, color, contents))
    })

    plants = ids.map(id => listed(nursery.gil, id).plant)
    first = make_offer(nursery, bo, ids[..ids.size - 1].map(id => (copy id, 1)))
    buying = bo.open_tab("/growers/{nursery.id}")
    selling = nursery.gil.open_tab("/offers/{first}/counter")
    for tab in [copy buying, copy selling] {
      expect tells_apart(tab.texts(css("tbody .plant")), plants)
    }

    for id in ids { nursery.pick(bo, id, 4) }
    buying.visit("/growers/{nursery.id}/offer")
    expect tells_apart(column(buying, 1), plants) and tells_apart(shelves_shown(buying), plants)

    selling.visit("/offers/{counter(nursery, first, ids[1..].map(id => (copy id, 4)))}")
    for (width, is_printing) in [(1280, false), (390, false), (800, true)] {
      selling.resize(width, 900)
      selling.set_printing(is_printing)
      expect tells_apart(selling.texts(css(".changes li")), plants)
      expect tells_apart(column(selling, 1), plants[1..])
      expect tells_apart(shelves_shown(selling), plants[1..])
      expect not selling.overflows_horizontally(css("html, .plant, .loading-list li"))
    }

    // The carts have room for one more tray of anything, and the first three are listed.
    nursery.pick(bo, ids[0], 3)
    buying.visit("/growers/{nursery.id}")
    expect tells_apart(buying.texts(css(".free-rides li")), plants[..3])
  })
}
