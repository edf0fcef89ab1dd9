// Where someone sets up their business, and later changes its details.
import editing { Draft }
import router
import widgets/toasts
import ../../share/profile { Profile, CartTerms }
import ../../src/businesses
import ./layout { AmountField, Field, Shell }

view BusinessScreen() at "/business" in Shell {
  live mine = await Server.businesses.mine()

  <title>"Your business"</title>
  <main class="flow narrow">
    if @mine is some(profile) { <ProfileEditor profile={profile}/> } else { <SetUpForm/> }
  </main>
}

view SetUpForm() {
  var draft = Draft<Profile>.blank()

  <h1>"Set up your business"</h1>
  <form
    edits={edit @draft}
    key={1}
    on.submit={
      is_grower = @draft.trade.grower.is_on()
      await Server.businesses.set_up(form)
      router.push(if is_grower { "/stock" } else { "/" })
    }
  >
    <fieldset class="trades">
      <legend>"What do you do? This can't be changed later."</legend>
      <label class="card">
        <input type="radio" name="trade" value="buyer" checked={edit @draft.trade}/>
        <span>
          <strong>"I buy for a garden center"</strong><small>"Pick trays and make offers."</small>
        </span>
      </label>
      <label class="card">
        <input type="radio" name="trade" value="grower" checked={edit @draft.trade}/>
        <span><strong>"I'm a grower"</strong><small>"List trays and answer offers."</small></span>
      </label>
    </fieldset>
    if @draft.trade.buyer.is_on() or @draft.trade.grower.is_on() {
      <ProfileFields profile={edit @draft}/>
      <footer><button class="primary">"Set up my business"</button></footer>
    }
  </form>
}

view ProfileEditor(profile: Profile) {
  var draft = Draft.of(profile)

  <h1>
    if profile.is_grower() { "Your nursery" } else { "Your garden center" }
  </h1>
  <form
    edits={edit @draft}
    key={1}
    on.submit={
      await Server.businesses.update(form)
      toasts.show("Your details are saved.", kind: :success)
    }
  >
    <ProfileFields profile={edit @draft}/>
    <footer><button class="primary">"Save"</button></footer>
  </form>
}

view ProfileFields(edit profile: Draft<Profile>) {
  live is_grower = @profile.trade.grower.is_on()

  <Field label="Business name" value={edit @profile.name} required autocomplete="organization"/>
  <Field
    label={if @is_grower { "Where you ship from" } else { "Delivery address" }}
    value={edit @profile.place}
    required
  />
  <Field label="Phone" type="tel" value={edit @profile.phone} autocomplete="tel"/>
  <label>
    if @is_grower { "Where and when you deliver" } else { "Notes for the driver" }
    <textarea value={edit @profile.note}></textarea>
  </label>
  if @is_grower {
    <p class="muted">"Everyone who signs in can see these details."</p>
    <CartFields cart={edit @profile.trade.grower}/>
  } else {
    <p class="muted">
      "A grower sees your name and address only once you've made them an offer, and each offer keeps the address that it was made for. "
      "They see your phone and your notes for the driver while that offer is open, and after they accept it, but not once it's declined, withdrawn, countered or expired. "
      "The same goes for their counter-offer, while it's open and after you accept it. "
      "Once a sale's delivery day has passed, it still gives them your phone, but not your notes for the driver."
    </p>
  }
}

view CartFields(edit cart: Draft<CartTerms>) {
  <h2>"Your delivery cart"</h2>
  <div class="field-row">
    <AmountField label="Cart height" unit="inches" value={edit @cart.height}/>
    <AmountField label="Trays per shelf" unit="trays" value={edit @cart.trays_per_shelf}/>
    <AmountField label="Delivery per cart" unit="dollars" value={edit @cart.charge}/>
  </div>
}
