// What the server saves, and the rules that it follows. Rows are held in memory, and each change is
// synced to a log on disk before the reply is sent.
import time
import server/members
import server/private_rows { Private }
import server/saved_state
import server/store
import ../share/orders { Bill, Order, Picks }
import ../share/plants { Listed, Plant, Stock }
import ../share/profile { CartTerms, Note, Place, Profile }
import ./board_rules
import ./counter_rules
import ./offer_rules
import ./roles { Role }

// A form shows the message that follows each `where`.
pub type UserName = Text
  where not it.is_blank() and it.char_count() <= 100, "Enter a name of up to 100 characters."

// Whatever is added here is kept from the page, which can read and set only the profile.
pub data Business { profile: Profile }

// `stock` is the number of trays that haven't been sold.
pub data Listing { plant: Plant, stock: Stock }

pub fn Listing.shown(self, id: Str) -> Listed { Listed { id, plant: @plant, stock: @stock } }

pub fn Listing.describe_stock(self) -> Text {
  if @stock == 0 { return "{@plant.name} is sold out." }
  "{@plant.name} has only {@stock.with_noun("tray", "trays")} left."
}

// An offer has its own copy of the plants, the cart and the buyer's address, so it reads the same
// after they change. `deliver_to` is only none in an offer that an earlier release saved.
// In a grower's counter-offer, `counter_to` is the id of the buyer's offer. `note` is the sender's.
pub data Terms {
  buyer_id: Text,
  grower_id: Text,
  order: Order,
  bill: Bill,
  deliver_on: time.Date,
  deliver_to: Place? = none,
  note: Note,
  made_at: Moment,
  counter_to: Text? = none,
}

pub fn Terms.is_counter(self) -> Bool { @counter_to is not none }

pub fn Terms.sender_id(self) -> Text {
  if @is_counter() { @grower_id } else { @buyer_id }
}

pub fn Terms.recipient_id(self) -> Text {
  if @is_counter() { @buyer_id } else { @grower_id }
}

// The server doesn't know anyone's time zone, so a day is past once it has ended everywhere. That's
// at noon UTC on the next day.
pub fn is_past(day: time.Date, now: Moment) -> Bool {
  claim if day.year < 9999 { result == (now >= day.start_of_day() + 36h) }

  day < time.date(now - 12h)
}

pub type Verdict = accepted | declined | withdrawn | countered

// An offer that was countered has its counter-offer's id.
pub data Outcome { verdict: Verdict, reply: Note, at: Moment, counter_id: Text? = none }

// An offer gets an outcome when it's closed. One that expires never does.
pub data Offer { terms: Terms, outcome: Outcome? = none }

// "Open" always means this: nobody has closed it, and its day hasn't passed.
pub fn Offer.is_open(self, now: Moment) -> Bool {
  @outcome is none and not is_past(@terms.deliver_on, now)
}

// An offer with no outcome is `waiting_for` one side's answer, and `wants_stock_of` its grower.
pub data OfferIndexes {
  party: store.Index<Text>,
  waiting_for: store.Index<Text>,
  wants_stock_of: store.Index<Text>,
}

pub OfferIndexes is store.Indexes<Text, Private<Offer>> {
  fn add_keys(edit self, _id: Text, stored: Private<Offer>) {
    offer = stored.read_for_index(@party)
    @party.add(offer.terms.buyer_id)
    @party.add(offer.terms.grower_id)
    if offer.outcome is none {
      @waiting_for.add(offer.terms.recipient_id())
      @wants_stock_of.add(offer.terms.grower_id)
    }
  }
}

pub type State {
  // By user id. Show these to others, and not email addresses.
  pub names: store.Table<Text, UserName> = store.Table(),
  pub businesses: store.Table<Text, Business> = store.Table(),  // by user id

  // When each disabled account was disabled, by user id. Nobody can trade with those.
  pub disabled: store.Table<Text, Moment> = store.Table(),

  // By the grower's id, and then its own.
  pub listings: store.Table<(Text, Text), Listing> = store.Table(),

  // By the buyer's id, and then the grower's.
  pub picks: store.Table<(Text, Text), Private<Picks>> = store.Table(),

  // By id. A row's owner is its buyer.
  pub offers: store.Table<Text, Private<Offer>, store.InMemory, OfferIndexes> = store.Table(),
}

pub State is store.Tables

// The id has to be a business's, as those in an offer are.
pub fn State.profile_of(self, user_id: Str) -> Profile {
  @businesses.get(user_id)?.profile else panic("a business is never removed")
}

// This is none for anyone but a grower.
pub fn State.cart_of(self, user_id: Str) -> CartTerms? { @businesses.get(user_id)?.profile.cart() }

pub fn State.is_buyer(self, user_id: Str) -> Bool {
  @businesses.get(user_id) is some(business) and business.profile.trade is :buyer
}

pub const database = saved_state.Database<State>.new()

// Users sign in with an email address that they've shown is theirs. Their session is in a cookie.
pub const store_options: saved_state.Options = saved_state.Options {
  members: members.Options {
    token_transport: :cookie,
    names: :confirmed_emails,
    // So that an admin who leaves can be removed by another. Any admin can then demote or disable
    // the rest, so say that in your README.
    top_role: Role.admin.rank(),
  },
}

pub State is saved_state.Stored {
  keeps_members = true
  keeps_jobs = true
  staff_role = Role.staff.rank()  // The lowest rank for an export that takes `Staff`.

  // This runs after every change, whichever mutation, job or sign-up made it. If a rule is broken,
  // nothing is saved.
  fn rules(before: State, after: State, edit tx: saved_state.Tx) {
    // A new table won't compile until it's listed here. Give it a rule, here or in one of the
    // files of rules.
    State { names, disabled, businesses: _, listings: _, picks: _, offers: _ } = after

    only_own_name = names.all_changes(before.names, (member_id, _, _) => member_id == tx.user_id)
    tx.guard_rule(
      "only staff can set someone else's name",
      only_own_name or tx.role >= Role.staff.rank(),
    )

    tx.guard_rule(
      "only staff disable an account",
      tx.role >= Role.staff.rank() or disabled.all_changes(before.disabled, (_, _, _) => false),
    )

    // `stet prove` shows that no mutation breaks any of the rest. Each takes three steps: work the
    // rule out, guard the change with it, and require that it held. A `proved require` never runs,
    // so the guard can't go inside it. A helper could take the last two steps, but then all the
    // rules would be one claim, and a proof that failed wouldn't say which of them was broken.
    own_business = board_rules.only_own_business(before, after, tx.user_id)
    kept_own_business = tx.keeps_rule("only its owner changes a business", own_business)
    proved require kept_own_business

    same_trade = board_rules.keep_their_trade(before, after)
    kept_same_trade = tx.keeps_rule("a business stays a grower or a buyer", same_trade)
    proved require kept_same_trade

    // The rules about sales, below, hold such a buyer to just the counter-offer's trays.
    own_listings = board_rules.only_own_listings(before, after, tx.user_id)
      or counter_rules.is_accepted_by(before, after, tx.user_id)
    kept_own_listings = tx.keeps_rule(
      "only its grower changes a listing, or a buyer who accepts their counter-offer",
      own_listings,
    )
    proved require kept_own_listings

    trays_fit = board_rules.trays_fit(before, after)
    kept_trays_fit = tx.keeps_rule("every listed tray fits on its grower's cart", trays_fit)
    proved require kept_trays_fit

    own_picks = board_rules.only_own_picks(before, after, tx.user_id)
    kept_own_picks = tx.keeps_rule("only their buyer changes picks", own_picks)
    proved require kept_own_picks

    as_listed = offer_rules.are_made_as_listed(before, after, tx.user_id)
    kept_as_listed =
      tx.keeps_rule("a buyer offers in their own name, at the listed prices", as_listed)
    proved require kept_as_listed

    well_formed = offer_rules.are_well_formed(before, after)
    kept_well_formed =
      tx.keeps_rule("an offer has 1 to 1,000 trays, and no listing twice", well_formed)
    proved require kept_well_formed

    as_picked = offer_rules.are_made_as_picked(before, after)
    kept_as_picked = tx.keeps_rule("an offer is just what its buyer picked", as_picked)
    proved require kept_as_picked

    addressed = offer_rules.have_the_buyers_address(before, after)
    kept_addressed = tx.keeps_rule("an offer is for its buyer's address", addressed)
    proved require kept_addressed

    same_terms = offer_rules.keep_their_terms(before, after)
    kept_same_terms = tx.keeps_rule("an offer's terms never change", same_terms)
    proved require kept_same_terms

    closed_once = offer_rules.are_closed_once(before, after, tx.user_id)
    kept_closed_once = tx.keeps_rule("an offer is closed once, and by the right side", closed_once)
    proved require kept_closed_once

    every_tray = offer_rules.take_every_tray(before, after)
    kept_every_tray =
      tx.keeps_rule("accepting an offer takes every tray in it out of stock", every_tray)
    proved require kept_every_tray

    nothing_else = offer_rules.take_nothing_else(before, after)
    kept_nothing_else = tx.keeps_rule("accepting an offer takes nothing else", nothing_else)
    proved require kept_nothing_else

    only_sales = offer_rules.take_nothing_unless_accepted(before, after)
    kept_only_sales = tx.keeps_rule("an offer takes nothing unless it's accepted", only_sales)
    proved require kept_only_sales

    sold_singly = offer_rules.are_sold_singly(before, after)
    kept_sold_singly = tx.keeps_rule("offers are accepted one at a time", sold_singly)
    proved require kept_sold_singly

    deliverable = offer_rules.are_deliverable(before, after, tx.now)
    kept_deliverable =
      tx.keeps_rule("an offer is accepted in time, and while it still fits its carts", deliverable)
    proved require kept_deliverable

    same_plants = offer_rules.sell_what_was_offered_for(before, after)
    kept_same_plants = tx.keeps_rule("a sale is of the plants that were offered for", same_plants)
    proved require kept_same_plants

    both_enabled = offer_rules.leave_out_the_disabled(before, after)
    kept_both_enabled = tx.keeps_rule("nobody trades with a disabled account", both_enabled)
    proved require kept_both_enabled

    answers_offer = counter_rules.answer_an_open_offer(before, after, tx.user_id, tx.now)
    kept_answers_offer =
      tx.keeps_rule("a counter-offer is its grower's answer to an open offer", answers_offer)
    proved require kept_answers_offer

    linked = counter_rules.replace_their_offer(before, after)
    kept_linked = tx.keeps_rule("an offer is countered just as its counter-offer is made", linked)
    proved require kept_linked

    no_dearer = counter_rules.raise_no_price(before, after)
    kept_no_dearer = tx.keeps_rule("a counter-offer raises no price", no_dearer)
    proved require kept_no_dearer

    from_stock = counter_rules.are_made_from_stock(before, after)
    kept_from_stock =
      tx.keeps_rule("a counter-offer is of today's stock, at the lower prices", from_stock)
    proved require kept_from_stock

    same_delivery = counter_rules.keep_to_the_delivery(before, after)
    kept_same_delivery =
      tx.keeps_rule("a counter-offer is for the same address, within 30 days", same_delivery)
    proved require kept_same_delivery

    agreed = counter_rules.sell_only_what_the_buyer_agreed(before, after, tx.user_id)
    kept_agreed = tx.keeps_rule("a buyer is sold only what they sent or accepted", agreed)
    proved require kept_agreed

    if not tx.skips_proof {
      proved require if counter_rules.are_paired(before) { counter_rules.are_paired(after) }
    }
  }
}
