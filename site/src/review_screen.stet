// Where a buyer looks over their picks, chooses a day, and sends the offer.
import calls
import locale
import router
import ../../share/orders { Order, order_of }
import ../../src/board
import ../../src/businesses
import ../../src/inbox { OpenOffer }
import ../../src/offers
import ../../src/picks
import ./bill_summary { BillSummary }
import ./format { dollars, trays }
import ./layout { Field, Shell }
import ./order_sheet { OrderSheet }

// What an offer's form has in it.
data Unsent { day: Text = "", note: Text = "" }

// By the grower's id. This outlasts the form, so that a buyer can leave to change their trays.
// Signing out loads the page afresh, which empties it.
var unsent = Map<Text, Unsent>()

view ReviewScreen(id: Text) at "/growers/{id}/offer" in Shell {
  live shop = await Server.board.shop(id)
  live picked = await Server.picks.from_grower(id)
  live mine = await Server.businesses.mine()
  live open = await Server.inbox.open_with(id)
  live order = order_of(@shop.cart, @shop.listings, @picked)
  live bill = @order.bill()

  <title>"Your offer to {@shop.profile.name}"</title>
  <main class="flow">
    <header>
      <h1>"Your offer to {@shop.profile.name}"</h1>
      <a class="button" href="/growers/{id}">"Change the trays"</a>
    </header>
    if @order.lines.is_empty() {
      <p class="empty">"You have no trays picked from this grower."</p>
    } else {
      if not @open.is_empty() { <OpenOffers open={@open}/> }
      <div class="workbench">
        <OrderSheet order={@order} bill={@bill}/>
        <aside class="card side-panel">
          <BillSummary bill={@bill} cart={@order.cart}/>
          if @mine is some(buyer) {
            <div class="remark destination"><h3>"Deliver to"</h3><p>{buyer.place}</p></div>
          }
          <OfferForm grower_id={id} order={@order} grower_note={@shop.profile.note}/>
        </aside>
      </div>
    }
  </main>
}

view OpenOffers(open: [OpenOffer]) {
  <div class="alert warning standing">
    <div>
      <p>
        <strong>"This offer is in addition to what's already open with this grower."</strong>
        " Each has its own delivery charge, and you could be sold them all. To replace one, withdraw or decline it first."
      </p>
      <ul>
        for offer in open {
          whose = if offer.is_counter { "Their counter-offer" } else { "Your offer" }
          <li>
            <a href="/offers/{offer.id}">
              "{whose}: {trays(offer.trays)}, {dollars(offer.total)}, for {locale.date(offer.deliver_on, :long)}"
            </a>
          </li>
        }
      </ul>
    </div>
  </div>
}

view OfferForm(grower_id: Str, order: Order, grower_note: Str) {
  live decision = calls.deciding_on(order)
  live typed = @unsent.get(grower_id) else Unsent {}
  var today = locale.local_date(Clock.now())

  <form
    on.submit={
      id = await Server.offers.make(grower_id, @decision.seen, form)
      _ = @unsent.swap_remove(grower_id)
      router.replace("/offers/{id}")
    }
  >
    <Field
      label="Deliver on"
      name="deliver_on"
      type="date"
      min={@today.map(day => "{day}")}
      required
      value={@typed.day}
      on.input={@unsent[grower_id] = Unsent { ..@typed, day: value }}
    />
    if not grower_note.is_blank() { <p class="muted">"The grower says: {grower_note}"</p> }
    <label>
      "Note for the grower"
      <textarea
        name="note"
        value={@typed.note}
        on.input={@unsent[grower_id] = Unsent { ..@typed, note: value }}
      ></textarea>
    </label>
    <button class="primary">"Send the offer"</button>
    <p class="muted">
      "Nothing is held for you until they accept. You can withdraw it until then."
    </p>
  </form>
}
