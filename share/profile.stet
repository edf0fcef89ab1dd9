// What a grower or a garden center says about itself.
import ./units { Inches, Usd }

pub type BusinessName = Text
  where not it.is_blank() and it.char_count() <= 60, "Enter a name of up to 60 characters."

pub type Place = Text
  where not it.is_blank() and it.char_count() <= 160, "Enter a place, in up to 160 characters."

pub type Phone = Text where it.char_count() <= 30, "Keep the phone number to 30 characters."
pub type Note = Text where it.char_count() <= 500, "Keep this to 500 characters."
pub type ShelfSize = Int where 1 <= it <= 20, "A shelf can hold from 1 to 20 trays."
pub type Charge = Usd where 0 <= it <= 5_000, "Enter a charge from 0 to 5,000 dollars."

// A grower's cart, and what they charge to deliver each one.
pub data CartTerms { height: Inches, trays_per_shelf: ShelfSize, charge: Charge }

pub type Trade = buyer | grower(CartTerms)

// A grower's `place` is where they ship from, and a buyer's is where they take deliveries.
pub data Profile { name: BusinessName, place: Place, phone: Phone, note: Note, trade: Trade }

// This is none for a garden center.
pub fn Profile.cart(self) -> CartTerms? {
  if @trade is :grower(cart) { cart } else { none }
}

pub fn Profile.is_grower(self) -> Bool { @trade is :grower(_) }
