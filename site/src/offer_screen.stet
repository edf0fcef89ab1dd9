// One offer or counter-offer, as its buyer or its grower sees it.
import icons { Icon }
import locale
import router
import widgets/dialog
import ../../share/plants { Plant }
import ../../src/answers
import ../../src/inbox { OfferDetails }
import ../../src/picks
import ./bill_summary { BillSummary }
import ./change_summary { ChangeSummary }
import ./format { dollars, trays }
import ./layout { Shell }
import ./order_sheet { OrderSheet }
import ./remark { Contact, Remark }
import ./replies { ReplyField, reply_to }
import ./stages { StageBadge }

view OfferScreen(id: Text) at "/offers/{id}" in Shell {
  live offer = await Server.inbox.one(id)
  live other = if @offer.is_grower { @offer.buyer } else { @offer.grower }
  live kind = if @offer.first is none { "Offer" } else { "Counter-offer" }
  live heading = "{@kind} {if @offer.is_sender { "to" } else { "from" }} {@other.name}"

  <title>{@heading}</title>
  <main class="flow">
    <header>
      <hgroup>
        <h1>{@heading}</h1>
        <p class="facts">
          <StageBadge stage={@offer.stage}/>
          <span>"For {locale.date(@offer.deliver_on, :full)}"</span>
          <span>"Made {locale.moment_date(@offer.made_at)}"</span>
          if @offer.first is some(first) {
            <a class="screen-only" href="/offers/{first.id}">"See the first offer"</a>
          }
        </p>
      </hgroup>
      <div class="row screen-only">
        <button class="ghost" on.click={Window.print()}><Icon name={icons.printer}/>"Print"</button>
        if not @offer.is_grower {
          <button
            on.click={
              await Server.picks.repeat(id)
              router.push("/growers/{@offer.grower_id}")
            }
          >
            "Pick these again"
          </button>
        }
      </div>
    </header>
    <News offer={@offer}/>
    for relisting in @offer.relistings {
      <p class="alert warning relisting">
        "The listing for {describe(relisting.was)} is now for {describe(relisting.now)}."
      </p>
    }
    if @offer.has_buyer_moved and (@offer.stage.is_open() or @offer.stage is :accepted) {
      which = if @offer.first is none { "this offer" } else { "the first offer" }
      <p class="alert warning moved">
        "{@offer.buyer.name} has changed their address since making {which}. It's still for {@offer.buyer.place}."
      </p>
    }
    if @offer.first is some(first) {
      <ChangeSummary
        first={first}
        order={@offer.order}
        bill={@offer.bill}
        deliver_on={@offer.deliver_on}
      />
    }
    <div class="workbench">
      <OrderSheet order={@offer.order} bill={@offer.bill}/>
      <aside class="card side-panel">
        <BillSummary bill={@offer.bill} cart={@offer.order.cart}/>
        <Contact
          title={if @offer.is_grower { "Deliver to" } else { "Ships from" }}
          profile={@other}
        />
        <Remark title="The buyer's note" note={@offer.first?.note else @offer.note}/>
        if @offer.first is not none { <Remark title="The grower's note" note={@offer.note}/> }
        if @offer.stage.is_open() {
          if @offer.is_sender {
            <WithdrawButton id={id} noun={noun(@offer)}/>
          } else {
            <AnswerForm id={id} offer={@offer}/>
          }
        }
      </aside>
    </div>
  </main>
}

fn noun(offer: OfferDetails) -> Text {
  if offer.first is none { "offer" } else { "counter-offer" }
}

// What has become of the offer, if there's anything to say.
view News(offer: OfferDetails) {
  if offer.obstacle is some(reason) {
    <p class="alert warning">"This {noun(offer)} can't be accepted as things stand. {reason}"</p>
  } else if not offer.rivals.is_empty() {
    <p class="alert warning rivals">
      <span>
        "If {if offer.is_sender { "they" } else { "you" }} accept this, there won't be enough left for "
        for i, rival in offer.rivals {
          if i > 0 { " or " }
          if rival.is_counter { "your counter-offer to " }
          <a href="/offers/{rival.id}">"{rival.buyer} ({dollars(rival.total)})"</a>
        }
        "."
      </span>
    </p>
  } else if offer.stage is :expired {
    <p class="alert">"Its delivery day passed with no answer, so no trays were sold."</p>
  } else if offer.outcome is some(outcome) {
    (sender, recipient) = if offer.first is none {
      (offer.buyer.name, offer.grower.name)
    } else {
      (offer.grower.name, offer.buyer.name)
    }

    who = if outcome.verdict is :withdrawn { sender } else { recipient }
    did = if outcome.verdict is :withdrawn { "withdrew" } else { outcome.verdict.name }
    <p class="alert" class.success={outcome.verdict is :accepted}>
      <span>
        "{who} {did} this {noun(offer)} on {locale.moment_date(outcome.at)}."
        if not outcome.reply.is_blank() { " “{outcome.reply}”" }
        if outcome.counter_id is some(counter_id) {
          " " <a href="/offers/{counter_id}">"See the counter-offer"</a>
        }
      </span>
    </p>
  }
}

// Such as “Sage” (“18 pots”, Herbs, Purple). The quotes show up a stray space.
fn describe(plant: Plant) -> Text {
  contents = if plant.contents.is_empty() { "" } else { "“{plant.contents}”, " }
  "“{plant.name}” ({contents}{plant.category.label}, {plant.color.label})"
}

view AnswerForm(id: Str, offer: OfferDetails) {
  live reply = reply_to(id)

  <div class="stack answer screen-only">
    <ReplyField
      offer_id={id}
      label="Reply to the {if offer.is_grower { "buyer" } else { "grower" }}"
    />
    <div class="row">
      <button
        class="primary"
        disabled={offer.stage is :blocked}
        on.click={
          verb = if offer.is_grower { "Sell" } else { "Buy" }
          question = "{verb} {trays(offer.bill.trays)} for {dollars(offer.bill.total())}?"
          detail = if offer.is_grower {
            "They'll all come out of your stock. This can't be undone."
          } else {
            "That's the sale, for delivery to {offer.buyer.place}. This can't be undone."
          }

          if await dialog.confirm(question, detail: detail, accept: "{verb} them") {
            await Server.answers.accept(id, @reply)
          }
        }
      >
        "Accept"
      </button>
      <button
        on.click={
          if await dialog.confirm(
            "Decline this {noun(offer)}?",
            accept: "Decline it",
            is_destructive: true,
          ) {
            await Server.answers.decline(id, @reply)
          }
        }
      >
        "Decline"
      </button>
    </div>
    if offer.first is none {
      <button on.click={router.push("/offers/{id}/counter")}>"Propose changes"</button>
    }
  </div>
}

view WithdrawButton(id: Str, noun: Str) {
  <button
    class="screen-only"
    on.click={
      if await dialog.confirm(
        "Withdraw this {noun}?",
        accept: "Withdraw it",
        is_destructive: true,
      ) {
        await Server.answers.withdraw(id)
      }
    }
  >
    "Withdraw"
  </button>
}
