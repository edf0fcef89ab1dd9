import test_tabs { css, open_tab }
import server/scenarios { anonymous }
import ./account { join_by_form }
import ./helpers/market { a_buyer, a_grower, new_buyer }
import ./main { play }

test "a business is set up once, and stays the same kind" with scenarios {
  play(() => {
    bea = new_buyer("Bea")
    expect bea.send(Server.businesses.set_up(a_grower("Bea"))) fails e
      and e.message == "You've already set up your business."
    expect bea.send(Server.businesses.update(Edit.of(a_buyer("Bea"), a_grower("Bea")))) fails e
      and e.message.contains("either grows or buys")
    expect bea.send(Server.businesses.mine()) == a_buyer("Bea")
    expect anonymous().send(Server.businesses.mine()) fails e and e.kind is :signed_out
  })
}

// ## Through the page

test "a grower joins, states their cart, and is told of a mistake in it" with scenarios, test_tabs {
  play(() => {
    tab = open_tab("/business")
    join_by_form(tab, "gil")
    tab.click(css("input[value=grower]"))
    tab.type("Business name", "Gil Nursery")
    tab.type("Where you ship from", "Gilton")
    tab.type("Cart height", "60")
    tab.type("Trays per shelf", "0")
    tab.type("Delivery per cart", "45")
    tab.click("Set up my business")
    expect tab.is_visible("A shelf can hold from 1 to 20 trays.")
    tab.type("Trays per shelf", "4")
    tab.click("Set up my business")
    expect tab.address() == "/stock"
    tab.visit("/business")
    expect tab.value("Cart height") == "60" and tab.value("Trays per shelf") == "4"
    expect tab.value("Delivery per cart") == "45.00"
  })
}

test "a buyer changes their address, and isn't asked about a cart" with scenarios, test_tabs {
  play(() => {
    bea = new_buyer("Bea")
    tab = bea.open_tab("/business")
    expect not tab.is_visible("Cart height")
    expect tab.has_text(css("form"), "your notes for the driver while that offer is open")
    tab.type("Delivery address", "2 Mill Lane")
    tab.click("Save")
    expect bea.send(Server.businesses.mine())?.place == "2 Mill Lane"
  })
}

test "signing out clears every tab" with scenarios, test_tabs {
  play(() => {
    bea = new_buyer("Bea")
    (first, second) = (bea.open_tab("/business"), bea.open_tab("/account"))
    expect first.has_text(css("body"), "Bea Gardens")
    second.click("Sign out")
    expect first.is_visible("Sign in") and not first.has_text(css("body"), "Bea Gardens")
  })
}
