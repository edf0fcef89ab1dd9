// One grower's plants, where a buyer picks trays and watches the carts fill.
import icons { Icon }
import widgets/dialog
import ../../share/free_rides
import ../../share/free_rides { FreeRide }
import ../../share/orders { Bill, Order, Picks, order_of }
import ../../src/board { Shop }
import ../../src/picks
import ./bill_summary { BillSummary }
import ./cart_drawing { CartDrawings }
import ./format { cart_terms, carts, dollars, trays }
import ./free_ride_list { FreeRideList }
import ./layout { Shell }
import ./shop_table { ShopTable }
import ./tray_picker { tray_picker }

// `find` is what the table is first searched for, as when the buyer chose a plant on the board.
view ShopScreen(id: Text, find: Text = "") at "/growers/{id}" in Shell {
  live shop = await Server.board.shop(id)
  live saved = await Server.picks.from_grower(id)
  live order = order_of(@shop.cart, @shop.listings, @picker.shown)
  live rides = free_rides.find(@order, @shop.listings)

  // A pick shows at once, and goes back if the server refuses it.
  live picked = {
    var latest: Picks = copy @saved
    for call in Server.picks.set.pending { latest[call.args.listing_id] = call.args.trays }
    latest
  }

  live picker = tray_picker(
    @shop.listings,
    @picked,
    on.pick: Server.picks.set(value.listing_id, id, value.trays),
  )

  <title>{@shop.profile.name}</title>
  <main class="flow">
    <ShopHeader shop={@shop}/>
    <div class="workbench">
      <ShopTable
        listings={@shop.listings}
        may_pick={@shop.may_buy}
        order={@order}
        rides={@rides}
        picker={@picker}
        find={find}
      />
      <CartPanel grower_id={id} shop={@shop} order={@order} rides={@rides} picker={@picker}/>
    </div>
    if not @order.lines.is_empty() { <RunningTotal bill={@order.bill()}/> }
  </main>
}

view ShopHeader(shop: Shop) {
  <hgroup>
    <h1>{shop.profile.name}</h1>
    <p class="facts">
      <span><Icon name={icons.map_pin}/>{shop.profile.place}</span>
      <span><Icon name={icons.truck}/>{cart_terms(shop.cart)}</span>
      if not shop.profile.phone.is_blank() {
        <span><Icon name={icons.phone}/>{shop.profile.phone}</span>
      }
    </p>
    if not shop.profile.note.is_blank() { <p>{shop.profile.note}</p> }
  </hgroup>
}

view CartPanel(grower_id: Str, shop: Shop, order: Order, rides: [FreeRide], picker: tray_picker) {
  <aside id="carts" class="card side-panel" aria-label="Your carts">
    <header>
      <h2>
        if shop.may_buy { "Your carts" } else { "The cart" }
      </h2>
      if not order.lines.is_empty() {
        <button
          class="ghost small"
          on.click={
            if await dialog.confirm(
              "Take every tray off?",
              accept: "Empty them",
              is_destructive: true,
            ) {
              picker.forget_objections()
              await Server.picks.clear(grower_id)
            }
          }
        >
          "Start over"
        </button>
      }
    </header>
    <CartDrawings order={order}/>
    if not shop.may_buy {
      <p class="muted">"Only a garden center's account can pick trays."</p>
    } else if order.lines.is_empty() {
      <p class="muted">"Pick some trays, and they'll be stacked here, tallest first."</p>
    } else {
      <BillSummary bill={order.bill()} cart={order.cart}/>
      if shop.listings.first_where(it => order.trays_of(it.id) > it.stock) is some(scarce) {
        <p class="alert warning">
          "You've picked more {scarce.plant.name} than the {scarce.stock} left."
        </p>
      } else {
        <a
          class="button primary"
          href="/growers/{grower_id}/offer"
          on.click={picker.check_as_typed() catch objection {
            event.prevent_default()
            fail objection
          }}
        >
          "Review the offer"
        </a>
      }
      <FreeRideList order={order} rides={rides} on.pick={picker.choose(value)}/>
    }
  </aside>
}

// On a small screen the carts are below the table, so this keeps the main figures in view.
pub view RunningTotal(bill: Bill) {
  <a class="running-total" href="#carts">
    <span>"{trays(bill.trays)} on {carts(bill.carts)}"</span>
    <strong>"{dollars(bill.per_tray())} a tray"</strong>
    <Icon name={icons.shopping_cart}/>
  </a>
}
