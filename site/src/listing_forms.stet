// The dialogs in which a grower adds a listing, or changes one.
import editing { Draft }
import widgets/dialog
import widgets/toasts
import ../../share/plants { Category, Color, Listed, Supply }
import ../../src/listings
import ./layout { AmountField, Field }

pub view NewListing(on.close) {
  var draft = Draft<Supply>.blank().preset((edit new) => {
    new.plant.category.set(:annual)
    new.plant.color.set(:green)
  })

  <dialog.Dialog aria-label="List a plant" class="roomy" on.close={on.close()}>
    <h2>"List a plant"</h2>
    <form
      edits={edit @draft}
      key={1}
      on.submit={
        _ = await Server.listings.add(form)
        toasts.show("It's on the board.", kind: :success)
        await on.close()
      }
    >
      <SupplyFields supply={edit @draft}/>
      <footer>
        <button class="primary">"Add to the board"</button>
        <button type="button" on.click={on.close()}>"Cancel"</button>
      </footer>
    </form>
  </dialog.Dialog>
}

pub view EditListing(listed: Listed, open_offers: Int, on.close) {
  var draft = Draft.of(Supply { plant: listed.plant, stock: listed.stock })

  <dialog.Dialog aria-label="Edit a listing" class="roomy" on.close={on.close()}>
    <h2>"Edit a listing"</h2>
    <form
      edits={edit @draft}
      key={listed.id}
      on.submit={
        await Server.listings.update(listed.id, form)
        await on.close()
      }
    >
      <SupplyFields supply={edit @draft}/>
      if open_offers > 0 {
        <p class="alert warning">
          "{open_offers.with_noun("offer is", "offers are")} waiting on this listing. "
          "If you change its name, contents, kind or color, even to mend a spelling, no such offer can be accepted until you change it back."
        </p>
      }
      <p class="muted">
        "Offers that are waiting keep their prices. If you raise the height, those that include this plant can't be accepted."
      </p>
      <footer>
        <button class="primary">"Save"</button>
        <button type="button" on.click={on.close()}>"Cancel"</button>
      </footer>
    </form>
  </dialog.Dialog>
}

view SupplyFields(edit supply: Draft<Supply>) {
  <Field label="Plant name" value={edit @supply.plant.name} required autofocus/>
  <Field
    label="What's in a tray"
    value={edit @supply.plant.contents}
    placeholder="18 four-inch pots"
  />
  <div class="field-row">
    <label>
      "Kind of plant"
      <select value={edit @supply.plant.category}>
        for category in Category.all { <option value={category.name}>{category.label}</option> }
      </select>
    </label>
    <label>
      "Color"
      <select value={edit @supply.plant.color}>
        for color in Color.all { <option value={color.name}>{color.label}</option> }
      </select>
    </label>
  </div>
  <div class="field-row">
    <AmountField label="Tray height" unit="inches" value={edit @supply.plant.height}/>
    <AmountField label="Price per tray" unit="dollars" value={edit @supply.plant.price}/>
    <AmountField label="Quantity" unit="trays" value={edit @supply.stock}/>
  </div>
  <p class="muted">"Measure from the bottom of the tray, and add any clearance that it needs."</p>
}
