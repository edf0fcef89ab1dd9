// How amounts are written on every screen.
import locale
import ../../share/plants { Plant }
import ../../share/profile { CartTerms }
import ../../share/units { Usd }

pub fn dollars(amount: Usd) -> Text { locale.money(amount, "USD") }
pub fn inches(height: Int) -> Text { "{height} in" }
pub fn trays(count: Int) -> Text { count.with_noun("tray", "trays") }

pub fn carts(count: Int) -> Text { count.with_noun("cart", "carts") }

pub fn cart_terms(cart: CartTerms) -> Text {
  "{cart.height} in tall · {trays(cart.trays_per_shelf)} a shelf · {dollars(cart.charge)} a cart"
}

// Such as "Red, 18 pots". Listings can share a name, so this goes with it wherever trays are
// listed.
pub fn color_and_contents(plant: Plant) -> Text {
  if plant.contents.is_blank() { return plant.color.label }
  "{plant.color.label}, {plant.contents}"
}
