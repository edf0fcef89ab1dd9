import test_tabs { css }
import server/scenarios { anonymous }
import ./account { joined }
import ./helpers/market { change_listing, list, new_buyer, new_grower }
import ./helpers/page { column }
import ./main { play }

// Gus's pansies are listed for less than Gil's, but cost more once they're delivered.
fn stock_the_board() {
  gil = new_grower("Gil")
  _ = (list(gil, "Pansy", 7, 12, 40), list(gil, "Aster", 9, 20, 0))
  change_listing(gil, list(gil, "Rose", 25, 40, 9), it => it.plant.category = :shrub)
  gus = new_grower("Gus", cart: CartTerms { height: 50, trays_per_shelf: 2, charge: 70 })
  _ = list(gus, "Pansy mix", 7, 11, 15)
  _ = list(new_grower("Sol"), "Sage", 9, 20, 0)
}

test "the board shows who has what, and its cost on a full cart" with scenarios, test_tabs {
  play(() => {
    stock_the_board()
    tab = new_buyer("Bea").open_tab("/")
    expect tab.texts(css(".grower h2")) == ["Gil Nursery", "Gus Nursery"]
    expect tab.texts(css(".grower p")) == [
      "Gilton · 2 plants",
      "60 in tall · 4 trays a shelf · $45.00 a cart",
      "Guston · 1 plant",
      "50 in tall · 2 trays a shelf · $70.00 a cart",
    ]
    expect column(tab, 1) == ["Pansy Pink", "Pansy mix Pink", "Rose Pink"]
    expect column(tab, 2) == ["Gil Nursery", "Gus Nursery", "Gil Nursery"]
    expect column(tab, 4) == ["7 in", "7 in", "25 in"]
    expect column(tab, 5) == ["40", "15", "9"] and column(tab, 6) == ["32", "14", "8"]
    expect column(tab, 7) == ["$12.00", "$11.00", "$40.00"]
    expect column(tab, 8) == ["$13.41", "$16.00", "$45.63"]
  })
}

test "a buyer searches, filters and sorts the board" with scenarios, test_tabs {
  play(() => {
    stock_the_board()
    tab = new_buyer("Bea").open_tab("/")
    tab.click("Price")
    expect column(tab, 1) == ["Pansy mix Pink", "Pansy Pink", "Rose Pink"]
    tab.visit("/?sort=-delivered")
    expect column(tab, 1) == ["Rose Pink", "Pansy mix Pink", "Pansy Pink"]
    tab.visit("/?search=gil+PANSY")
    expect column(tab, 1) == ["Pansy Pink"]
    tab.visit("/?filter=plant.category:shrub")
    expect column(tab, 1) == ["Rose Pink"]
  })
}

test "a newcomer is asked to set up, and a visitor sees nothing" with scenarios, test_tabs {
  play(() => {
    tab = joined("ann").open_tab("/")
    expect tab.is_visible("No grower has listed any plants yet.")
    tab.click("Set up your business")
    expect tab.address() == "/business"
    expect anonymous().send(Server.board.growers()) fails e and e.kind is :signed_out
    expect anonymous().send(Server.board.plants(Query {})) fails e and e.kind is :signed_out
  })
}

test "the board finds the longest name, and refuses a search that's far longer" with scenarios {
  play(() => {
    (name, bea) = ("🌷".repeat(80), new_buyer("Bea"))
    _ = list(new_grower("Gil"), name, 7, 12, 40)
    expect bea.send(Server.board.plants(Query { search: name })).total == 1

    words = List.filled_by(1_000, number => "{number}").join(each(" ", ","))
    for query in [Query { search: words }, Query { filter: words }, Query { sort: words }] {
      expect bea.send(Server.board.plants(query)) fails e
        and e.message == "That search is too long."
    }
  })
}

test "the board sorts by each of its columns" with scenarios {
  play(() => {
    stock_the_board()
    _ = list(new_grower("Ada"), "Viola", 4, 30, 12)
    bea = new_buyer("Bea")
    for (sort, expected) in [
      ("grower", "Viola, Pansy, Rose, Pansy mix"),
      ("plant.category", "Pansy, Pansy mix, Viola, Rose"),
      ("plant.height", "Viola, Pansy, Pansy mix, Rose"),
      ("plant.price", "Pansy mix, Pansy, Viola, Rose"),
      ("stock", "Rose, Viola, Pansy mix, Pansy"),
      ("per_cart", "Rose, Pansy mix, Pansy, Viola"),
    ] {
      rows = bea.send(Server.board.plants(Query { sort })).rows
      expect rows.map(row => row.plant.name).join(", ") == expected
    }
  })
}
