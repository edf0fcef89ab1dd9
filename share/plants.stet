// What a listing says about a tray of plants.
import fields
import ./units { Inches, Usd }

pub table Category | label: Str {
  annual           | "Annuals"
  perennial        | "Perennials"
  vegetable        | "Vegetables"
  herb             | "Herbs"
  grass            | "Grasses"
  shrub            | "Shrubs"
}

// The color of a plant's flowers or fruit, which is how it's drawn.
pub table Color | label: Str | paint: Literal {
  green         | "Foliage"  | "#8fc46a"
  white         | "White"    | "#fbf6e6"
  yellow        | "Yellow"   | "#f6c51e"
  orange        | "Orange"   | "#f28a24"
  red           | "Red"      | "#dc3a34"
  pink          | "Pink"     | "#ef7fb2"
  purple        | "Purple"   | "#9160cf"
  blue          | "Blue"     | "#4f8be0"
}

pub type PlantName = Text
  where not it.is_blank() and it.char_count() <= 80, "Name the plant, in up to 80 characters."

pub type Contents = Text where it.char_count() <= 60, "Keep this to 60 characters."
pub type Price = Usd where 0 < it <= 5_000, "Enter a price from 0.01 to 5,000 dollars."
pub type Stock = Int where 0 <= it <= 100_000, "Enter a whole number from 0 to 100,000."

// The height and the price are those of one tray, and `contents` is such as "18 four-inch pots".
pub data Plant {
  name: PlantName,
  contents: Contents,
  category: Category,
  color: Color,
  height: Inches,
  price: Price,
}

// Heights and prices move. Any other difference, even in spelling, makes it another plant.
pub fn Plant.is_same_as(self, other: Plant) -> Bool {
  Plant { ..self, height: other.height, price: other.price } == other
}

// `stock` is the number of trays that haven't been sold.
pub data Supply { plant: Plant, stock: Stock }

// A listing, as anyone on the board sees it.
pub data Listed { key id: Text, plant: Plant, stock: Stock }

pub Listed is fields.Fields

pub spec fn are_distinct(listings: [Listed]) -> Bool {
  every j in 0..listings.size {
    every i in 0..j { listings[i].id != listings[j].id }
  }
}
