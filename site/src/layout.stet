// What the screens share.
import avatar { Avatar }
import icons { Icon }
import router
import widgets/dialog
import widgets/toasts
import widgets/tooltips
import ../../src/account
import ../../src/businesses
import ../../src/inbox
import ./sign_in { SignInAgain }

// Goes around every screen, including those that a visitor sees.
pub view Layout(children: view()) {
  <title>"Fill the Cart"</title>
  if Server.session_ended { <SignInAgain/> }

  // An invisible screen keeps its typing and its scroll position.
  <div class.signed-out={Server.session_ended}>children()</div>
  <dialog.ConfirmDialog/>
  <toasts.ToastList/>
  <tooltips.Tooltips/>

  // The last title wins, and the screen's may be private.
  if Server.session_ended { <title>"Sign in again"</title> }
}

// Goes around the screens that are a single form and need no account.
pub view Plain(children: view()) in Layout { <main class="flow narrow">children()</main> }

// Goes around the screens that need an account.
pub view Shell(children: view()) in Layout {
  live name = await Server.account.my_name()
  live business = await Server.businesses.mine()
  live waiting = await Server.inbox.waiting_count()
  live section = router.segments().first() else ""

  task live { await Server.follow_changes() }

  <div class="shell">
    <header>
      <a class="brand" href="/"><Icon name={icons.sprout}/>"Fill the Cart"</a>
      <nav>
        <a href="/" aria-current={if @section is "" | "growers" { "page" }}>
          <Icon name={icons.layout_grid}/>
          "Board"
        </a>
        if @business?.is_grower() == true {
          <a href="/stock" aria-current={if @section == "stock" { "page" }}>
            <Icon name={icons.flower_2}/>
            "Stock"
          </a>
        }
        if @business is not none {
          <a href="/offers" aria-current={if @section == "offers" { "page" }}>
            <Icon name={icons.handshake}/>
            <span>
              "Offers" if @waiting > 0 { <span class="count">{@waiting}</span> }
            </span>
          </a>
        }
        <a href="/business" aria-current={if @section == "business" { "page" }}>
          <Icon name={icons.store}/>
          "Business"
        </a>
      </nav>
      <div class="row">
        <a class="account-link" href="/account" aria-label="Your account">
          <span class="wide-only">{@business?.name else @name}</span>
          <Avatar name={@name}/>
        </a>
        <button class="ghost small" on.click={Server.sign_out("/")}>"Sign out"</button>
      </div>
    </header>
    children()
  </div>
}

// An input and its label. If what's typed is refused, Stet puts the reason after the label, inside
// the div.
pub view Field(label: Str, ...input) {<div><label>{label} <input .../></label></div>}

// A field for a number, with its unit beside it.
pub view AmountField(label: Str, unit: Str, ...input) {
  <div>
    <label>
      {label}
      <span class="input">
        <input aria-label={label} inputmode="decimal" required .../>
        <span class="muted">{unit}</span>
      </span>
    </label>
  </div>
}
