// Sets up businesses, listings and picks for a scene, by calling the server.
import calls { Edit }
import server/scenarios { TestClient }
import ../../share/orders { Picks, TrayCount }
import ../../share/plants { Listed, Plant, Price, Stock, Supply }
import ../../share/profile { CartTerms, Profile }
import ../../share/units { Inches }
import ../account { joined }
import ../board
import ../businesses
import ../listings
import ../picks

// ## Businesses

// Most scenes use this cart. Its numbers are unlike each other, so that a mix-up shows.
pub const usual_cart = CartTerms { height: 60, trays_per_shelf: 4, charge: 45 }

pub fn a_grower(name: Str, cart: CartTerms = usual_cart) -> Profile {
  Profile { name: "{name} Nursery", place: "{name}ton", phone: "", note: "", trade: :grower(cart) }
}

pub fn a_buyer(name: Str) -> Profile {
  Profile { name: "{name} Gardens", place: "1 {name} Road", phone: "", note: "", trade: :buyer }
}

pub fn new_grower(name: Str, cart: CartTerms = usual_cart) -> TestClient {
  grower = joined(name)
  grower.send(Server.businesses.set_up(a_grower(name, cart: cart)))
  grower
}

pub fn new_buyer(name: Str) -> TestClient {
  buyer = joined(name)
  buyer.send(Server.businesses.set_up(a_buyer(name)))
  buyer
}

pub fn change_profile(owner: TestClient, change: fn(edit Profile)) {
  was = owner.send(Server.businesses.mine()) else panic("they have a business")
  var now = copy was
  change(edit now)
  _ = owner.send(Server.businesses.update(Edit.of(was, now)))
}

pub fn move_to(owner: TestClient, place: Str) { change_profile(owner, it => it.place = place) }

pub fn change_cart(grower: TestClient, cart: CartTerms) {
  change_profile(grower, it => it.trade = :grower(cart))
}

// ## Listings

pub fn a_plant(name: Str, height: Inches, price: Price = 10) -> Plant {
  Plant { name, contents: "", category: :annual, color: :pink, height, price }
}

// Returns the new listing's id.
pub fn list(grower: TestClient, name: Str, height: Inches, price: Price, stock: Stock) -> Text {
  grower.send(Server.listings.add(Supply { plant: a_plant(name, height, price: price), stock }))
}

pub fn listed(grower: TestClient, id: Str) -> Listed {
  grower.send(Server.listings.mine()).listings.first_where(it => it.id == id)
    else panic("it isn't listed")
}

pub fn change_listing(grower: TestClient, id: Str, change: fn(edit Supply)) {
  Listed { plant, stock, .. } = listed(grower, id)
  was = Supply { plant, stock }
  var now = copy was
  change(edit now)
  _ = grower.send(Server.listings.update(id, Edit.of(was, now)))
}

// ## The usual nursery

// Gil the grower, with 40 trays of pansies, 20 of sage and 9 of roses.
pub data Nursery { gil: TestClient, id: Text, pansy: Text, sage: Text, rose: Text }

pub fn new_nursery(name: Str = "Gil") -> Nursery {
  gil = new_grower(name)
  pansy = list(gil, "Pansy", 5, 12.5, 40)
  sage = list(gil, "Sage", 12, 18, 20)
  rose = list(gil, "Rose", 25, 40, 9)
  card = gil.send(Server.board.growers()).first_where(it => it.name == "{name} Nursery")
    else panic("they have plants to sell")
  Nursery { gil, id: card.id, pansy, sage, rose }
}

pub fn Nursery.pick(self, buyer: TestClient, listing_id: Str, trays: TrayCount) {
  buyer.send(Server.picks.set(listing_id, @id, trays))
}

pub fn Nursery.picks_of(self, buyer: TestClient) -> Picks {
  buyer.send(Server.picks.from_grower(@id))
}

// The trays of pansies, sage and roses that are left, which start at 40, 20 and 9.
pub fn stock(nursery: Nursery) -> List<Int> {
  nursery.gil.send(Server.listings.mine()).listings.map(it => Int(it.stock))
}
