// How a counter-offer differs from the buyer's offer.
import locale
import time
import ../../share/counter_offers { Change, changes }
import ../../share/orders { Bill, Line, Order }
import ../../share/profile { CartTerms }
import ./format { dollars, inches, trays }
import ./plant_label { PlantLabel }

// `day` is none while a grower has yet to choose one.
pub view ChangeSummary(
  first_order: Order,
  first_bill: Bill,
  first_day: time.Date,
  order: Order,
  bill: Bill,
  day: time.Date?,
) {
  live (was, now) = (first_order.cart, order.cart)

  <section class="card changes">
    <h2>"What differs from the first offer"</h2>
    <dl class="comparison">
      <Compared label="Carts" was="{first_bill.carts}" now="{bill.carts}"/>
      <Compared label="Total" was={dollars(first_bill.total())} now={dollars(bill.total())}/>
      <Compared
        label="Delivered cost per tray"
        was={dollars(first_bill.per_tray())}
        now={dollars(bill.per_tray())}
      />
      if day is some(chosen) and chosen != first_day {
        <Compared label="Deliver on" was={locale.date(first_day)} now={locale.date(chosen)}/>
      }
      if @was.charge != @now.charge {
        <Compared label="Delivery per cart" was={dollars(@was.charge)} now={dollars(@now.charge)}/>
      }
      if size_of(@was) != size_of(@now) {
        <Compared label="Cart size" was={size_of(@was)} now={size_of(@now)}/>
      }
    </dl>
    <ul>
      for i, change in changes(first_order, order) key i { <li><PlantChange change={change}/></li> }
    </ul>
  </section>
}

view Compared(label: Str, was: Str, now: Str) {
  <div class.differs={was != now}><dt>{label}</dt><dd>"{was} → " <strong>{now}</strong></dd></div>
}

view PlantChange(change: Change) {
  match change {
    :added(line) => {
      <span class="badge success">"Added"</span>
      <PlantLabel plant={line.plant}><span class="detail">{describe(line)}</span></PlantLabel>
    }
    :dropped(line) => {
      <span class="badge danger">"Dropped"</span>
      <PlantLabel plant={line.plant}><span class="detail">{describe(line)}</span></PlantLabel>
    }
    :changed(was, now) => {
      <span class="badge warning">"Changed"</span>
      <PlantLabel plant={now.plant}><span class="detail">{differences(was, now)}</span></PlantLabel>
    }
  }
}

// The kind may be all that tells an added plant from a dropped one.
fn describe(line: Line) -> Text {
  plant = line.plant
  "{trays(line.trays)} at {dollars(plant.price)} · {inches(plant.height)} · {plant.category.label}"
}

// Such as "8 → 6 trays · 25 → 26 in".
fn differences(was: Line, now: Line) -> Text {
  var parts = List<Text>()
  if was.trays != now.trays { parts.push("{was.trays} → {trays(now.trays)}") }
  if was.plant.height != now.plant.height {
    parts.push("{was.plant.height} → {inches(now.plant.height)}")
  }

  if was.plant.price != now.plant.price {
    parts.push("{dollars(was.plant.price)} → {dollars(now.plant.price)} a tray")
  }

  parts.join(" · ")
}

fn size_of(cart: CartTerms) -> Text { "{inches(cart.height)}, {cart.trays_per_shelf} a shelf" }
