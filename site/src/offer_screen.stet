// One offer or counter-offer, as its buyer or its grower sees it.
import icons { Icon }
import locale
import router
import ../../src/inbox { OfferDetails }
import ../../src/picks
import ./answer_form { AnswerForm, WithdrawButton }
import ./bill_summary { BillSummary }
import ./change_summary { ChangeSummary }
import ./layout { Shell }
import ./offer_kind { kind_of }
import ./offer_news { News }
import ./order_sheet { OrderSheet }
import ./remark { Contact, Remark }
import ./stages { StageBadge }

view OfferScreen(id: Text) at "/offers/{id}" in Shell {
  live offer = await Server.inbox.one(id)
  live other = if @offer.is_grower { @offer.buyer } else { @offer.grower }
  live kind = kind_of(@offer)
  live heading = "{@kind.title} {if @offer.is_sender { "to" } else { "from" }} {@other.name}"

  <title>{@heading}</title>
  <main class="flow">
    <header>
      <hgroup>
        <h1>{@heading}</h1>
        <p class="facts">
          <StageBadge stage={@offer.stage}/>
          <span>"For {locale.date(@offer.deliver_on, :full)}"</span>
          <span>"Made {locale.moment_date(@offer.made_at)}"</span>
          if @offer.first is some(first) {
            <a class="screen-only" href="/offers/{first.id}">"See the first offer"</a>
          }
        </p>
      </hgroup>
      <div class="row screen-only">
        <button class="ghost" on.click={Window.print()}><Icon name={icons.printer}/>"Print"</button>
        if not @offer.is_grower {
          <button
            on.click={
              await Server.picks.repeat(id)
              router.push("/growers/{@offer.grower_id}")
            }
          >
            "Pick these again"
          </button>
        }
      </div>
    </header>
    <News offer={@offer}/>
    if @offer.first is some(first) {
      <ChangeSummary
        first_order={first.order}
        first_bill={first.bill}
        first_day={first.deliver_on}
        order={@offer.order}
        bill={@offer.bill}
        day={@offer.deliver_on}
      />
    }
    <div class="workbench">
      <OrderSheet order={@offer.order} bill={@offer.bill}/>
      <aside class="card side-panel">
        <BillSummary bill={@offer.bill} cart={@offer.order.cart}/>
        <Contact
          title={if @offer.is_grower { "Deliver to" } else { "Ships from" }}
          profile={@other}
        />
        <Notes offer={@offer}/>
        if @offer.stage.is_open() {
          if @offer.is_sender {
            <WithdrawButton id={id} kind={@kind}/>
          } else {
            <AnswerForm id={id} offer={@offer}/>
          }
        }
      </aside>
    </div>
  </main>
}

// An offer's own note is its sender's.
view Notes(offer: OfferDetails) {
  if offer.first is some(first) {
    <Remark title="The buyer's note" note={first.note}/>
    <Remark title="The grower's note" note={offer.note}/>
  } else {
    <Remark title="The buyer's note" note={offer.note}/>
  }
}
