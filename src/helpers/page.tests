// Reads and works the page, in a scene's tab.
import test_tabs { BrowserTab, css, wait }
import ./market { Nursery }

// ## Reading

// The cells of one of a table's columns, which count from 1.
pub fn column(tab: BrowserTab, number: Int) -> List<Text> {
  tab.texts(css("tbody tr > :nth-child({number})"))
}

// The cost of the plants, the delivery, the total, and the delivered cost per tray.
pub fn bill_shown(tab: BrowserTab) -> List<Text> { tab.texts(css(".bill dd")) }

pub fn stage_shown(tab: BrowserTab) -> Text { tab.texts(css("hgroup .badge")).join("") }

// The phones in the list of offers. A row with none to show adds nothing to this.
pub fn phones_shown(tab: BrowserTab) -> List<Text> {
  tab.texts(css("tbody .phone")).filter(phone => not phone.is_empty())
}

// Such as "Changed: Rose (Pink), 8 → 6 trays".
pub fn changes_shown(tab: BrowserTab) -> List<Text> {
  (names, details) = (tab.texts(css(".changes li strong")), tab.texts(css(".changes .detail")))
  (badges, colors) = (tab.texts(css(".changes .badge")), tab.texts(css(".changes small")))
  List.filled_by(badges.size, i => "{badges[i]}: {names[i]} ({colors[i]}), {details[i]}")
}

// The carts, the total and the cost per tray, and then any new day, charge or size of cart.
pub fn comparison(tab: BrowserTab) -> List<Text> { tab.texts(css(".comparison dd")) }

// The first sentence of each warning in a listing's form.
pub fn warnings_for(tab: BrowserTab, name: Str) -> List<Text> {
  tab.click("Edit {name}")
  warnings = tab.texts(css("dialog .alert")).map(warning => Text(warning.cut('.').0))
  tab.click("Cancel")
  warnings
}

// ## Pressing and typing

pub fn press_and_confirm(tab: BrowserTab, button: Str, confirmation: Str) {
  tab.click(button)
  tab.click(confirmation)
}

// The pointer stays where it is between the press and the release, as a person's does.
pub fn click_once(tab: BrowserTab, target: Str) {
  tab.hover(target)
  tab.pointer_down()
  wait(100ms)
  tab.pointer_up()
}

pub fn type_trays(tab: BrowserTab, name: Str, trays: Int) {
  tab.type("Trays of {name}", "{trays}")
  tab.press("enter")
}

// Gil's tab, on the screen where they answer this offer with a counter-offer.
pub fn start_writing(nursery: Nursery, offer_id: Str) -> BrowserTab {
  tab = nursery.gil.open_tab("/offers/{offer_id}")
  tab.click("Propose changes")
  tab
}
