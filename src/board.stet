// What everyone who is signed in can browse: the growers, and all the plants that they have.
import calls
import fields
import text_search
import extra/data_table { Query, ServerPage }
import extra/text_order
import server/backend { User }
import ../share/orders { full_cart_bill }
import ../share/plants { Listed, Plant }
import ../share/profile { CartTerms, Profile }
import ../share/units { Usd }
import ./access
import ./access { Grower }
import ./state { State }

// `showcase` is a few of the grower's plants, to draw.
pub data GrowerCard {
  key id: Text,
  name: Text,
  place: Text,
  cart: CartTerms,
  plant_count: Int,
  showcase: List<Plant>,
}

// `per_cart` and `delivered` are for a cart that's full of this plant alone.
pub data BoardRow {
  id: Text,
  plant: Plant,
  stock: Int,
  grower_id: Text,
  grower: Text,
  per_cart: Int,
  delivered: Usd,
}

pub BoardRow is fields.Fields

pub data Shop { profile: Profile, cart: CartTerms, listings: List<Listed>, may_buy: Bool }

const showcase_size = 6

// Reading a query takes time by the square of its parts. This has room for the longest name,
// contents and grower together, with every kind ticked.
const max_query_bytes = 2_000

// A grower is on the board while they have something to sell.
export query growers(_user: User, db: State) -> List<GrowerCard> {
  var cards = access.growers(db).map(grower => card_for(db, grower))
  cards.retain(card => card.plant_count > 0)
  text_order.sort_by(edit cards, card => card.name)
  cards
}

export query plants(_user: User, db: State, query: Query) -> ServerPage<BoardRow> {
  if query.search.size + query.filter.size + query.sort.size > max_query_bytes {
    fail calls.invalid("That search is too long.")
  }

  (words, kinds) = (query.search_words(), query.filter_values("plant.category"))
  var rows = List<BoardRow>()
  for grower in access.growers(db) {
    for listed in in_stock(db, grower) {
      if not kinds.is_empty() and not kinds.has(listed.plant.category.name) { continue }
      searched = "{listed.plant.name} {listed.plant.contents} {grower.profile.name}"
      if words.all(word => text_search.contains(searched, word)) {
        rows.push(row_for(grower, listed))
      }
    }
  }

  order = query.order("plant.name")
  sort_rows(edit rows, order.field)
  if order.is_descending { rows.reverse() }
  query.page_of(rows)
}

export query shop(user: User, db: State, grower_id: Text) -> Shop {
  grower = access.grower(db, grower_id)
  Shop {
    profile: grower.profile,
    cart: grower.cart,
    listings: access.listings_of(db, grower_id),
    may_buy: access.is_buyer(db, user),
  }
}

fn in_stock(db: State, grower: Grower) -> List<Listed> {
  access.listings_of(db, grower.id).filter(listed => listed.stock > 0)
}

fn card_for(db: State, grower: Grower) -> GrowerCard {
  for_sale = in_stock(db, grower)
  GrowerCard {
    id: grower.id,
    name: grower.profile.name,
    place: grower.profile.place,
    cart: grower.cart,
    plant_count: for_sale.size,
    showcase: for_sale[..min(for_sale.size, showcase_size)].map(listed => listed.plant),
  }
}

fn row_for(grower: Grower, listed: Listed) -> BoardRow {
  bill = full_cart_bill(listed.plant, grower.cart)
  BoardRow {
    id: listed.id,
    plant: listed.plant,
    stock: listed.stock,
    grower_id: grower.id,
    grower: grower.profile.name,
    per_cart: bill.trays,
    delivered: bill.per_tray(),
  }
}

// Ties go by the plant's name.
fn sort_rows(edit rows: List<BoardRow>, field: Str) {
  text_order.sort_by(edit rows, row => row.plant.name)
  match field {
    "grower" => text_order.sort_by(edit rows, row => row.grower)
    "plant.category" => rows.sort_by(row => row.plant.category.label)
    "plant.height" => rows.sort_by(row => row.plant.height)
    "plant.price" => rows.sort_by(row => row.plant.price)
    "stock" => rows.sort_by(row => row.stock)
    "per_cart" => rows.sort_by(row => row.per_cart)
    "delivered" => rows.sort_by(row => row.delivered)
    else => {}
  }
}
