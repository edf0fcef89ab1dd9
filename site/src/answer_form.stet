// The controls for closing an open offer: its recipient answers it, or its sender withdraws it.
import router
import widgets/dialog
import ../../src/answers
import ../../src/inbox { OfferDetails }
import ./format { dollars, trays }
import ./offer_kind { Kind, kind_of }
import ./replies { ReplyField, reply_to }

pub view AnswerForm(id: Str, offer: OfferDetails) {
  live kind = kind_of(offer)
  live reply = reply_to(id)

  <div class="stack answer screen-only">
    <ReplyField
      offer_id={id}
      label="Reply to the {if offer.is_grower { "buyer" } else { "grower" }}"
    />
    <div class="row">
      <button
        class="primary"
        disabled={offer.stage is :blocked}
        on.click={
          verb = if offer.is_grower { "Sell" } else { "Buy" }
          question = "{verb} {trays(offer.bill.trays)} for {dollars(offer.bill.total())}?"
          detail = if offer.is_grower {
            "They'll all come out of your stock. This can't be undone."
          } else {
            "That's the sale, for delivery to {offer.buyer.place}. This can't be undone."
          }

          if await dialog.confirm(question, detail: detail, accept: "{verb} them") {
            await Server.answers.accept(id, @reply)
          }
        }
      >
        "Accept"
      </button>
      <button
        on.click={
          if await dialog.confirm(
            "Decline this {@kind.noun}?",
            accept: "Decline it",
            is_destructive: true,
          ) {
            await Server.answers.decline(id, @reply)
          }
        }
      >
        "Decline"
      </button>
    </div>
    if @kind is :offer {
      <button on.click={router.push("/offers/{id}/counter")}>"Propose changes"</button>
    }
  </div>
}

pub view WithdrawButton(id: Str, kind: Kind) {
  <button
    class="screen-only"
    on.click={
      if await dialog.confirm(
        "Withdraw this {kind.noun}?",
        accept: "Withdraw it",
        is_destructive: true,
      ) {
        await Server.answers.withdraw(id)
      }
    }
  >
    "Withdraw"
  </button>
}
