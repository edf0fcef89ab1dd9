// What a visitor sees: what the board is for, and the form for signing in or joining.
import icons { Icon }
import ../../share/orders { Line, Order, TrayCount }
import ../../share/plants { Category, Color, Plant, PlantName }
import ../../share/profile { CartTerms }
import ../../share/units { Inches }
import ./cart_drawing { CartDrawings }
import ./sign_in { SignInForm }

pub view Welcome() {
  <main class="welcome">
    <div class="pitch">
      <p class="wordmark"><Icon name={icons.sprout}/>"Fill the Cart"</p>
      <h1>"You pay for the whole cart. Why ship air?"</h1>
      <p>
        "Growers list their spring trays. Garden centers pick what they want, watch it stack up, and see what else would ride along at no extra delivery charge."
      </p>
      <div aria-hidden="true"><CartDrawings order={illustration()}/></div>
    </div>
    <SignInForm/>
  </main>
}

fn illustration() -> Order {
  Order {
    cart: CartTerms { height: 60, trays_per_shelf: 5, charge: 0 },
    lines: [
      sample("Hydrangea", :shrub, :pink, 21, 2),
      sample("Reed grass", :grass, :yellow, 20, 1),
      sample("Delphinium", :perennial, :blue, 18, 2),
      sample("Lavender", :perennial, :purple, 14, 3),
      sample("Tomato", :vegetable, :red, 13, 2),
      sample("Geranium", :annual, :red, 10, 3),
      sample("Marigold", :annual, :orange, 8, 4),
      sample("Pansy", :annual, :purple, 6, 1),
    ],
  }
}

fn sample(
  name: PlantName,
  category: Category,
  color: Color,
  height: Inches,
  trays: TrayCount,
) -> Line {
  Line {
    listing_id: name,
    plant: Plant { name, contents: "", category, color, height, price: 1 },
    trays,
  }
}
