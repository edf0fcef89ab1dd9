// The notices at the top of an offer's screen.
import locale
import ../../share/plants { Plant }
import ../../src/inbox { OfferDetails }
import ./format { dollars }
import ./offer_kind { kind_of }

pub view News(offer: OfferDetails) {
  <Status offer={offer}/>
  for relisting in offer.relistings {
    <p class="alert warning relisting">
      "The listing for {describe(relisting.was)} is now for {describe(relisting.now)}."
    </p>
  }
  if offer.has_buyer_moved and (offer.stage.is_open() or offer.stage is :accepted) {
    <p class="alert warning moved">
      "{offer.buyer.name} has changed their address since making {kind_of(offer).source_of_address}. It's still for {offer.buyer.place}."
    </p>
  }
}

// What has become of the offer, if there's anything to say.
view Status(offer: OfferDetails) {
  live kind = kind_of(offer)

  if offer.obstacle is some(reason) {
    <p class="alert warning">"This {@kind.noun} can't be accepted as things stand. {reason}"</p>
  } else if not offer.rivals.is_empty() {
    <p class="alert warning rivals">
      <span>
        "If {if offer.is_sender { "they" } else { "you" }} accept this, there won't be enough left for "
        for i, rival in offer.rivals {
          if i > 0 { " or " }
          if rival.is_counter { "your counter-offer to " }
          <a href="/offers/{rival.id}">"{rival.buyer} ({dollars(rival.total)})"</a>
        }
        "."
      </span>
    </p>
  } else if offer.stage is :expired {
    <p class="alert">"Its delivery day passed with no answer, so no trays were sold."</p>
  } else if offer.outcome is some(outcome) {
    (sender, recipient) = match @kind {
      :offer => (offer.buyer.name, offer.grower.name)
      :counter_offer => (offer.grower.name, offer.buyer.name)
    }

    who = if outcome.verdict is :withdrawn { sender } else { recipient }
    did = if outcome.verdict is :withdrawn { "withdrew" } else { outcome.verdict.name }
    <p class="alert" class.success={outcome.verdict is :accepted}>
      <span>
        "{who} {did} this {@kind.noun} on {locale.moment_date(outcome.at)}."
        if not outcome.reply.is_blank() { " “{outcome.reply}”" }
        if outcome.counter_id is some(counter_id) {
          " " <a href="/offers/{counter_id}">"See the counter-offer"</a>
        }
      </span>
    </p>
  }
}

// Such as “Sage” (“18 pots”, Herbs, Purple). The quotes show up a stray space.
fn describe(plant: Plant) -> Text {
  contents = if plant.contents.is_empty() { "" } else { "“{plant.contents}”, " }
  "“{plant.name}” ({contents}{plant.category.label}, {plant.color.label})"
}
