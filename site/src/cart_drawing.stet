// Draws loaded carts to scale. One unit is an inch, the origin is the left end of a cart's bottom
// shelf, and up is negative.
import ../../share/orders { Line, Order }
import ../../share/profile { CartTerms }
import ../../share/stacking { Cart, Shelf }
import ./format { inches, trays }
import ./plant_label { TrayArt }
import ./sketches { tray_width }

// An order with no trays gets one empty cart, to show what there is to fill.
pub view CartDrawings(order: Order) {
  live carts: List<Cart> = if order.lines.is_empty() {
    [Cart { shelves: [] }]
  } else {
    order.carts()
  }

  <div class="carts" class.several={@carts.size > 1} class.many={@carts.size > 4}>
    for i, cart in @carts key i {
      <figure>
        <CartDrawing cart={cart} terms={order.cart} lines={order.lines} number={i + 1}/>
        <figcaption>
          <strong>"Cart {i + 1}"</strong>
          " · {trays(cart.shelves.sum(shelf => shelf.trays.size))}"
          <span>" · {cart.height()} of {inches(order.cart.height)}"</span>
        </figcaption>
      </figure>
    }
  </div>
}

view CartDrawing(cart: Cart, terms: CartTerms, lines: [Line], number: Int) {
  live width = F64(terms.trays_per_shelf) * tray_width
  live height = F64(terms.height)
  live headroom = terms.height - cart.height()

  // The text and the wheels go by this, so that they look the same on a cart of any size.
  live em = max(max(@height, @width * 0.8), 30.0) / 17.0

  <svg
    viewBox="{-@em} {-@height - @em * 0.6} {@width + @em * 4.6} {@height + @em * 3.0}"
    font-size="{@em}"
    role="img"
    aria-label="Cart {number}"
  >
    <rect class="backdrop" y="{-@height}" width="{@width}" height="{@height}"/>
    if F64(@headroom) >= @em * 1.4 {
      <text class="headroom" x="{@width / 2.0}" y="{F64(@headroom) / 2.0 - @height}">
        "{inches(@headroom)} free"
      </text>
    }
    for i, shelf in cart.shelves key i {
      floor = Cart { shelves: cart.shelves[..i] }.height()
      <g class="shelf" transform="translate(0 {-floor})">
        <ShelfDrawing shelf={shelf} size={terms.trays_per_shelf} lines={lines} em={@em}/>
      </g>
    }
    <path
      class="frame"
      stroke-width="{@em * 0.25}"
      d="M-0.5 0.4V{-@height - 0.4}H{@width + 0.5}V0.4Z"
    />
    for x in [@em * 1.2, @width - @em * 1.2] key "{x}" {
      <circle class="wheel" cx="{x}" cy="{0.4 + @em}" r="{@em * 0.6}" stroke-width="{@em * 0.45}"/>
    }
  </svg>
}

view ShelfDrawing(shelf: Shelf, size: Int, lines: [Line], em: F64) {
  live width = F64(size) * tray_width
  live height = F64(shelf.height)

  for place in 0..size {
    if shelf.trays.get(place) is some(tray) and lines.get(tray.line) is some(line) {
      <g
        class="tray"
        transform="translate({F64(place) * tray_width} 0)"
        data-tip="{line.plant.name}, {inches(tray.height)}"
      >
        <rect y="{-tray.height}" width="{tray_width}" height="{tray.height}"/>
        <TrayArt plant={line.plant} height={tray.height}/>
      </g>
    } else {
      <rect
        class="gap"
        x="{F64(place) * tray_width + 0.7}"
        y="{-@height * 0.9}"
        width="{tray_width - 1.4}"
        height="{@height * 0.8}"
        rx="0.8"
      />
    }
  }
  <path class="board" d="M0 {-@height}H{@width}"/>
  <text class="measure" x="{@width + em * 0.7}" y="{-@height / 2.0}" font-size="{min(em, @height)}">
    {inches(shelf.height)}
  </text>
}
