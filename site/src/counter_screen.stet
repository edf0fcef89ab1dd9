// Where a grower writes a counter-offer. It's kept only in this screen until it's sent.
import calls
import locale
import router
import time
import ../../share/counter_offers { cart_for, listings_for, max_days_later, starting_picks }
import ../../src/counters
import ../../src/inbox { OfferDetails }
import ../../src/listings { Inventory }
import ./change_summary { ChangeSummary }
import ./layout { Field, Shell }
import ./offer_kind { kind_of }
import ./remark { Remark }
import ./replies { reply_to }
import ./stages
import ./tray_picker { tray_picker }
import ./workbench { Workbench }

view CounterScreen(id: Text) at "/offers/{id}/counter" in Shell {
  live offer = await Server.inbox.one(id)
  live inventory = await Server.listings.mine()
  live heading = "Your counter-offer to {@offer.buyer.name}"

  <title>{@heading}</title>
  <main class="flow">
    <header>
      <hgroup>
        <h1>{@heading}</h1>
        <p>
          "The plants that they asked for, and each cart, cost the lower of the offer's price and today's."
        </p>
      </hgroup>
      <button on.click={router.push("/offers/{id}")}>"Back to the offer"</button>
    </header>
    if kind_of(@offer) is :counter_offer {
      <p class="alert warning">"A counter-offer can't be countered."</p>
    } else if not @offer.stage.is_open() {
      <p class="alert warning">
        "This offer is now “{stages.label(@offer.stage)}”, so you can't propose changes to it."
      </p>
    } else {
      <Proposal first_id={id} first={@offer} inventory={@inventory}/>
    }
  </main>
}

view Proposal(first_id: Str, first: OfferDetails, inventory: Inventory) {
  var picked = starting_picks(first.order, inventory.listings)
  live listings = listings_for(first.order, inventory.listings)
  live picker = tray_picker(
    cart_for(first.order, inventory.cart),
    @listings,
    @picked,
    on.pick: @picked[value.listing_id] = value.trays,
  )

  <Workbench
    listings={@listings}
    picker={@picker}
    label="The carts"
    hint="Add some trays, and they'll be stacked here, tallest first."
  >
    view next_step() { <a class="button" href="#send">"Review and send"</a> }
  </Workbench>
  <Review first_id={first_id} first={first} picker={@picker}/>
}

view Review(first_id: Str, first: OfferDetails, picker: tray_picker) {
  live decision = calls.deciding_on(picker.order)
  var day: time.Date? = first.deliver_on
  var note = reply_to(first_id)
  var today = locale.local_date(Clock.now())

  <div id="send" class="workbench">
    <ChangeSummary
      first_order={first.order}
      first_bill={first.bill}
      first_day={first.deliver_on}
      order={picker.order}
      bill={picker.bill}
      day={@day}
    />
    <div class="card side-panel">
      <h2>"Your answer"</h2>
      <Remark title="The buyer's note" note={first.note}/>
      <form
        on.submit={
          picker.check_as_typed()
          id = await Server.counters.send(first_id, @decision.seen, form)
          router.replace("/offers/{id}")
        }
      >
        // The buyer's own day may be yesterday here, and not yet have ended everywhere.
        <Field
          label="Deliver on"
          name="deliver_on"
          type="date"
          min={@today.map(it => "{min(it, first.deliver_on)}")}
          max={first.deliver_on.plus_days(max_days_later).map(it => "{it}")}
          required
          value={edit @day}
        />
        <label>"Note for the buyer" <textarea name="note" value={edit @note}></textarea></label>
        <button class="primary">"Send the counter-offer"</button>
        <p class="muted">
          "This closes their offer for good, and holds no stock. If they accept, that's the sale. You can withdraw it until then."
        </p>
      </form>
    </div>
  </div>
}
