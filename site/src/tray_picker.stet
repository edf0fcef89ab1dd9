// What becomes of the counts that someone types or presses, where trays are picked.
import calls
import widgets/toasts
import ../../share/orders { Picks, TrayCount, max_trays, order_of, too_many_trays }
import ../../share/plants { Listed, Stock }
import ../../share/profile { CartTerms }
import ./format

// A listing's new count of trays.
pub data Pick { listing_id: Text, trays: TrayCount }

type Objection = not_a_count | too_many | over_the_total

// `objection` says why this isn't the count that was wanted.
data Count { trays: TrayCount, objection: Objection? }

// `wanted` is none for text that isn't a whole number, and `others` is the trays of other listings.
fn count_for(wanted: Int?, picked: TrayCount, stock: Stock, others: Size) -> Count {
  // No count is changed without a reason, and none that can be had is turned away.
  claim if result.objection is none { wanted == some(Int(result.trays)) }
  claim if wanted is some(trays) and 0 <= trays <= stock and others + trays <= max_trays {
    result.objection is none
  }

  // Nobody gets more than they had or asked for, or a new count that's out of stock or too large.
  claim result.trays == picked
    or (wanted is some(trays)
      and result.trays <= min(trays, stock)
      and others + result.trays <= max_trays)

  if wanted is not some(asked) or asked < 0 {
    return Count { trays: picked, objection: :not_a_count }
  }

  trays = min(asked, min(stock, max_trays))
  if others + trays > max_trays { return Count { trays: picked, objection: :over_the_total } }
  Count { trays, objection: if trays < asked { :too_many } else { none } }
}

fn explain(objection: Objection, listed: Listed, trays: Int) -> Text {
  (name, most) = (listed.plant.name, min(listed.stock, max_trays))
  match objection {
    :not_a_count =>
      "{name} stays at {format.trays(trays)}. Enter a whole number from 0 to {most.with_commas()}."
    :too_many => "You can have up to {format.trays(most)} of {name}."
    :over_the_total => too_many_trays
  }
}

// What was last typed. It's in progress until its field is left, or Enter is pressed there.
data Entry { listing_id: Text, wanted: Int?, is_in_progress: Bool = true }

// A count shows in the carts and the bill as it's typed, and is picked when its field is left. So
// nothing moves at that moment, which may be halfway through a click.
pub helper tray_picker(cart: CartTerms, listings: [Listed], picks: Picks, on.pick: Pick) {
  var entry: Entry? = none

  // Why a count wasn't taken as it was left, by the listing's id.
  var objections = Map<Text, Text>()

  // The picks, with the count that's being typed.
  live shown = {
    var all: Picks = copy picks
    if @entry is some(entry)
        and entry.is_in_progress
        and judge(entry.listing_id, entry.wanted) is some((trays, _)) {
      all[entry.listing_id] = trays
    }

    all
  }

  pub live order = order_of(cart, listings, @shown)
  pub live bill = @order.bill()

  pub fn was_last_typed(id: Str) -> Bool { @entry?.listing_id == id }
  pub fn is_being_typed(id: Str) -> Bool { was_last_typed(id) and @entry?.is_in_progress == true }

  pub fn type_in(listing_id: Str, wanted: Int?) { @entry = Entry { listing_id, wanted } }

  pub fn finish_typing() {
    if @entry is not some(entry) or not entry.is_in_progress { return }
    @entry = Entry { ..entry, is_in_progress: false }
    if pick(entry.listing_id, entry.wanted) is some(reason) {
      @objections[entry.listing_id] = reason
    }
  }

  // After Enter the writer is still in the field, and sees it put right, so that stops no press.
  pub fn confirm(listing_id: Str) {
    finish_typing()
    _ = @objections.swap_remove(listing_id)
  }

  // For a button that sets a count.
  pub fn choose(chosen: Pick) {
    finish_typing()
    @entry = none
    _ = pick(chosen.listing_id, chosen.trays)
  }

  // Stops one press that would pass the counts on, if any isn't as its writer left it.
  pub fn check_as_typed() {
    finish_typing()
    if @objections.is_empty() { return }
    forget_objections()
    fail calls.invalid("{@objections.values().join(" ")} Check the trays, and try again.")
  }

  // This waits, so that the second half of a double click is stopped too.
  pub action forget_objections() {
    skip if running

    await sleep(500ms)
    @objections.clear()
  }

  // Gives the reason if it's not the count that was wanted.
  fn pick(listing_id: Str, wanted: Int?) -> Text? {
    _ = @objections.swap_remove(listing_id)
    (trays, reason) = try judge(listing_id, wanted)
    if reason is none or trays != (picks.get(listing_id) else 0) {
      on.pick(Pick { listing_id, trays })
    }

    if reason is some(text) { toasts.show(text, kind: :warning) }
    reason
  }

  // This is none if the listing has been removed.
  fn judge(listing_id: Str, wanted: Int?) -> (TrayCount, Text?)? {
    listed = try listings.first_where(it => it.id == listing_id)
    others = listings.sum(it => if it.id == listing_id { 0 } else { Int(picks.get(it.id) else 0) })
    Count { trays, objection } =
      count_for(wanted, picks.get(listing_id) else 0, listed.stock, others)
    (trays, objection.map(it => explain(it, listed, trays)))
  }
}
