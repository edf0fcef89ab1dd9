// One grower's plants, where a buyer picks trays and watches the carts fill.
import icons { Icon }
import widgets/dialog
import ../../share/orders { Picks }
import ../../share/plants { Listed }
import ../../src/board { Shop }
import ../../src/picks
import ./format { cart_terms }
import ./layout { Shell }
import ./tray_picker { tray_picker }
import ./workbench { Workbench }

// `find` is what the table is first searched for, as when the buyer chose a plant on the board.
view ShopScreen(id: Text, find: Text = "") at "/growers/{id}" in Shell {
  live shop = await Server.board.shop(id)
  live saved = await Server.picks.from_grower(id)

  // A pick shows at once, and goes back if the server refuses it.
  live picked = {
    var latest: Picks = copy @saved
    for call in Server.picks.set.pending { latest[call.args.listing_id] = call.args.trays }
    latest
  }

  live picker = tray_picker(
    @shop.cart,
    @shop.listings,
    @picked,
    on.pick: Server.picks.set(value.listing_id, id, value.trays),
  )

  <title>{@shop.profile.name}</title>
  <main class="flow">
    <ShopHeader shop={@shop}/>
    <Workbench
      listings={@shop.listings}
      picker={@picker}
      label="Your carts"
      hint={
        if @shop.may_buy {
          "Pick some trays, and they'll be stacked here, tallest first."
        } else {
          "Only a garden center's account can pick trays."
        }
      }
      may_pick={@shop.may_buy}
      find={find}
    >
      view heading() {
        <CartsHeading grower_id={id} may_buy={@shop.may_buy} picker={@picker}/>
      }
      view next_step() {
        <ReviewLink grower_id={id} listings={@shop.listings} picker={@picker}/>
      }
    </Workbench>
  </main>
}

view ShopHeader(shop: Shop) {
  <hgroup>
    <h1>{shop.profile.name}</h1>
    <p class="facts">
      <span><Icon name={icons.map_pin}/>{shop.profile.place}</span>
      <span><Icon name={icons.truck}/>{cart_terms(shop.cart)}</span>
      if not shop.profile.phone.is_blank() {
        <span><Icon name={icons.phone}/>{shop.profile.phone}</span>
      }
    </p>
    if not shop.profile.note.is_blank() { <p>{shop.profile.note}</p> }
  </hgroup>
}

view CartsHeading(grower_id: Str, may_buy: Bool, picker: tray_picker) {
  <header>
    <h2>
      if may_buy { "Your carts" } else { "The cart" }
    </h2>
    if not picker.order.lines.is_empty() {
      <button
        class="ghost small"
        on.click={
          if await dialog.confirm(
            "Take every tray off?",
            accept: "Empty them",
            is_destructive: true,
          ) {
            picker.forget_objections()
            await Server.picks.clear(grower_id)
          }
        }
      >
        "Start over"
      </button>
    }
  </header>
}

// A warning takes its place while more of a plant is picked than is left.
view ReviewLink(grower_id: Str, listings: [Listed], picker: tray_picker) {
  if listings.first_where(it => picker.order.trays_of(it.id) > it.stock) is some(scarce) {
    <p class="alert warning">
      "You've picked more {scarce.plant.name} than the {scarce.stock} left."
    </p>
  } else {
    <a
      class="button primary"
      href="/growers/{grower_id}/offer"
      on.click={picker.check_as_typed() catch objection {
        event.prevent_default()
        fail objection
      }}
    >
      "Review the offer"
    </a>
  }
}
