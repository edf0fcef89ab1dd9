// How amounts are written on every screen.
import locale
import ../../share/profile { CartTerms }
import ../../share/units { Usd }

pub fn dollars(amount: Usd) -> Text { locale.money(amount, "USD") }
pub fn inches(height: Int) -> Text { "{height} in" }
pub fn trays(count: Int) -> Text { count.with_noun("tray", "trays") }

pub fn carts(count: Int) -> Text { count.with_noun("cart", "carts") }

pub fn cart_terms(cart: CartTerms) -> Text {
  "{cart.height} in tall · {trays(cart.trays_per_shelf)} a shelf · {dollars(cart.charge)} a cart"
}
