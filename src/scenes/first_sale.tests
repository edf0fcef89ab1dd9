// The example in README.md, step by step. If one of the two changes, change the other.
import calls { Edit }
import test_tabs { BrowserTab, css, open_tab }
import server/scenarios
import ../account { join_by_form }
import ../helpers/page { bill_shown, column, press_and_confirm, type_trays }
import ../main { play }

with scenarios, test_tabs

// Joins in a browser of their own, and fills in what every business has.
fn start_setting_up(name: Str, trade: Str, business: Str) -> BrowserTab {
  tab = open_tab("/", browser: name)
  join_by_form(tab, name)
  tab.click("Set up your business")
  tab.click(css("input[value={trade}]"))
  tab.type("Business name", business)
  tab
}

fn list_by_form(tab: BrowserTab, name: Str, height: Int, price: Str, quantity: Int) {
  tab.click("List a plant")
  tab.type("Plant name", name)
  tab.type("Color", "pink")
  tab.type("Tray height", "{height}")
  tab.type("Price per tray", price)
  tab.type("Quantity", "{quantity}")
  tab.click("Add to the board")
}

test "an empty board gets its first sale, which stands after the trays are put back" {
  set_time_limit(2m)
  play(() => {
    gil = start_setting_up("gil", "grower", "Gil Nursery")
    gil.type("Where you ship from", "Gilton")
    gil.type("Cart height", "60")
    gil.type("Trays per shelf", "4")
    gil.type("Delivery per cart", "45")
    gil.click("Set up my business")
    list_by_form(gil, "Rose", 25, "40.00", 9)
    list_by_form(gil, "Sage", 12, "18.00", 20)
    list_by_form(gil, "Pansy", 5, "12.50", 40)

    bo = start_setting_up("bo", "buyer", "Bo Gardens")
    bo.type("Delivery address", "12 Mill Road")
    bo.click("Set up my business")
    bo.click(css(".grower"))
    type_trays(bo, "Rose", 8)
    expect bill_shown(bo) == ["$320.00", "$45.00", "$365.00", "$45.63"]
    expect bo.texts(css(".free-rides strong")) == ["Pansy"]
    bo.click("Add 8 Pansy")
    expect bill_shown(bo) == ["$420.00", "$45.00", "$465.00", "$29.06"]
    expect bo.count(css(".carts figure")) == 1
    bo.click("Review the offer")
    bo.type("Deliver on", "2027-03-12")
    bo.click("Send the offer")

    gil.click(css(`nav a[href="/offers"]`))
    gil.click("Bo Gardens")
    press_and_confirm(gil, "Accept", "Sell them")
    gil.click("Stock")
    expect column(gil, 1) == ["Pansy Pink", "Rose Pink", "Sage Pink"]
    expect column(gil, 5) == ["32", "1", "20"]

    for (name, quantity) in [("Rose", "9"), ("Pansy", "40")] {
      gil.click("Edit {name}")
      gil.type("Quantity", quantity)
      gil.click("Save")
    }

    expect column(gil, 5) == ["40", "9", "20"]
    for tab in [gil, bo] {
      tab.click("Offers")
      expect column(tab, 2) == ["Accepted"]
      expect tab.texts(css(".stats dd")) == ["0", "16", "1", "$465.00"]
    }
  })
}
