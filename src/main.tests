// Scenes run the real main on a simulated network, disk and clock.
import calls { Seen }
import test_tabs { BrowserTab, css, open_tab }
import server/scenarios { TestClient }
import ../share/orders { order_of }
import ../share/plants { Category, Color, Plant, Price, Supply }
import ../share/profile { CartTerms, Profile }
import ../share/units { Inches }
import ./account { joined }
import ./board
import ./businesses
import ./helpers/deals { march }
import ./listings
import ./offers
import ./picks

// Starts the server and runs a scene. Put any settings that the server needs here, as in "LIMIT=5".
pub fn play(scene: fn()) {
  settings: [Str] = [
    "ADMIN_EMAIL=admin@example.com",
    "ADMIN_PASSWORD=a-password",
    "SMTP={scenarios.mail_relay_address("smtp")}",
    "MAIL_FROM=app@example.com",
    "SITE_URL=https://app.example",
  ]

  scenarios.run(main, settings: settings, scene)
}

// ## A realistic board
// To look at a screen, try `spring().buyer.open_tab("/").screenshot("board")` in `stet eval`.

data Season { grower: TestClient, buyer: TestClient, grower_id: Text }

const catalog: List<(Text, Text, Category, Color, Inches, Price)> = [
  ("Pansy ‘Matrix Blue’", "8 six-packs", :annual, :blue, 5, 14.5),
  ("Marigold ‘Bonanza’", "8 six-packs", :annual, :orange, 7, 13.75),
  ("Geranium ‘Calliope Red’", "10 4.5-inch pots", :annual, :red, 11, 32),
  ("Lavender ‘Hidcote’", "8 quart pots", :perennial, :purple, 13, 38),
  ("Tomato ‘Sun Gold’", "18 3.5-inch pots", :vegetable, :orange, 12, 27),
  ("Genovese basil", "18 3.5-inch pots", :herb, :green, 6, 24.5),
  ("Hydrangea ‘Little Quick Fire’", "2 three-gallon pots", :shrub, :pink, 24, 54),
  ("Feather reed grass ‘Karl Foerster’", "6 gallon pots", :grass, :yellow, 22, 42),
  ("Sweet alyssum", "8 six-packs", :annual, :white, 4, 12.25),
  ("Delphinium ‘Guardian’", "6 gallon pots", :perennial, :blue, 19, 45),
]

fn new_business(
  person: Str,
  profile: Profile,
  first_plant: Int = 0,
  plant_count: Int = 0,
) -> TestClient {
  owner = joined(person)
  owner.send(Server.businesses.set_up(profile))
  for i in first_plant..first_plant + plant_count {
    (name, contents, category, color, height, price) = catalog[i % catalog.size]
    plant = Plant { name, contents, category, color, height, price }
    _ = owner.send(Server.listings.add(Supply { plant, stock: 12 + i * 17 % 60 }))
  }

  owner
}

fn nursery(name: Str, place: Str, cart: CartTerms) -> Profile {
  note = "We deliver within 80 miles, on Tuesdays and Fridays."
  Profile { name, place, phone: "555-0142", note, trade: :grower(cart) }
}

fn spring() -> Season {
  tall = CartTerms { height: 72, trays_per_shelf: 5, charge: 65 }
  low = CartTerms { height: 60, trays_per_shelf: 4, charge: 40 }
  grower =
    new_business("Marta", nursery("Alder Creek Growers", "Aurora, OR", tall), plant_count: 10)
  _ = new_business(
    "Sam",
    nursery("Blue Heron Nursery", "Boring, OR", low),
    first_plant: 5,
    plant_count: 6,
  )
  _ = new_business(
    "Yuki",
    nursery("Two Rivers Farm", "Canby, OR", tall),
    first_plant: 3,
    plant_count: 4,
  )
  buyer = new_business("Dana", Profile {
    name: "Hawthorne Garden Center",
    place: "410 Orchard Street, Portland, OR",
    phone: "555-0177",
    note: "Use the side gate, before 9.",
    trade: :buyer,
  })

  season = Season { grower, buyer, grower_id: buyer.send(Server.board.growers())[0].id }
  season.pick([(0, 8), (2, 7), (3, 5), (4, 5), (6, 4), (7, 3)])
  season
}

// Each pick is a plant's place in the catalog, and a number of trays.
fn Season.pick(self, picks: [(Int, Int)]) {
  listings = @buyer.send(Server.board.shop(@grower_id)).listings
  for (place, trays) in picks {
    @buyer.send(Server.picks.set(listings[place].id, @grower_id, trays))
  }
}

// Offers what has been picked, and returns the offer's address.
fn Season.make_offer(self) -> Text {
  shop = @buyer.send(Server.board.shop(@grower_id))
  order = order_of(shop.cart, shop.listings, @buyer.send(Server.picks.from_grower(@grower_id)))
  note = "Before the weekend sale, please."
  "/offers/{@buyer.send(Server.offers.make(@grower_id, Seen.of(order), march(12), note))}"
}

test "every screen fits on a phone" with scenarios, test_tabs {
  set_time_limit(2m)
  play(() => {
    season = spring()
    (buying, selling) = (season.buyer.open_tab("/"), season.grower.open_tab("/", browser: "other"))
    shop: Text = "/growers/{season.grower_id}"
    expect fits_a_phone(buying, ["/", copy shop, "{shop}/offer", "/business"])
    offer = season.make_offer()
    expect fits_a_phone(selling, [
      "/stock",
      "/business",
      "/account",
      copy offer,
      "/offers",
      "{offer}/counter",
    ])

    propose_changes(selling)
    expect fits_a_phone(buying, [selling.address(), offer, "/offers"])
    expect fits_a_phone(open_tab("/", browser: "visitor"), ["/", "/forgot-password"])
  })
}

// The tab is where a counter-offer is written, and is left at the one that's sent.
fn propose_changes(tab: BrowserTab) {
  tab.click("One less Pansy ‘Matrix Blue’")
  tab.click("One more Sweet alyssum")
  tab.type("Deliver on", "2027-03-19")
  tab.click("Send the counter-offer")
  expect tab.has_text(css("h1"), "Counter-offer to")
}

fn fits_a_phone(tab: BrowserTab, addresses: [Text]) -> Bool {
  tab.resize(360, 740)
  addresses.all(address => {
    tab.visit(address)
    not tab.overflows_horizontally(css("html"))
  })
}

test "a panel with one cart or two has room for its last line at 1280 by 800"
    with scenarios, test_tabs {
  play(() => {
    season = spring()
    carts = each(2, 1)
    if carts == 1 { season.pick([(0, 0), (2, 0), (4, 0)]) }
    tab = season.buyer.open_tab("/growers/{season.grower_id}")
    tab.resize(1280, 800)
    expect tab.count(css(".carts figure")) == carts
    panel = tab.bounding_box(css("#carts"))
    last_line = tab.bounding_box(css(".free-rides > p"))
    expect last_line.y + last_line.height + 8.0 <= panel.y + panel.height
    expect panel.height <= 800.0 - tab.bounding_box(css(".shell > header")).height
  })
}

test "nothing that a buyer or a grower presses breaks the page" with scenarios, test_tabs {
  set_time_limit(3m)
  play(() => {
    season = spring()
    offer = season.make_offer()
    season.pick([(1, 6), (6, 2)])
    tab = match each(0..5) {
      0 => season.buyer.open_tab("/growers/{season.grower_id}")
      1 => season.grower.open_tab(offer)
      2 => season.grower.open_tab("/stock")
      3 => season.grower.open_tab("{offer}/counter")
      else => {
        selling = season.grower.open_tab("{offer}/counter", browser: "other")
        propose_changes(selling)
        season.buyer.open_tab(selling.address())
      }
    }

    tab.run_random_steps(40)
  })
}
