# Notes

## Open questions
None.

## Settled by the owner
- **Delivery is charged for each cart,** which is what makes an empty space worth filling.
- **Nobody types a price into an offer.** A buyer's is at the listed prices.
- **A shelf takes no height.** A grower who wants clearance adds it to the height of the tray.
- **A waiting offer holds no stock.** Several buyers can offer for the same trays, and the grower is
  warned when accepting one would leave another short.
- **Nobody is vetted.** Anyone with an email address can join as either kind of business, and staff
  can disable them afterward. Names aren't checked either, so one can copy another's, or put a link
  in the mail about an offer.
- **Stacking stays tallest first, even where another arrangement would save a cart.** With 60 inches
  and 4 trays a shelf, 8 trays of 24 inches and 16 of 18 take three carts, and would fit on two.
- **An offer's address can't be corrected.** The buyer withdraws it and sends another, or once it's
  accepted they tell the grower outside the app.
- **A sale can't be canceled.** If the two agree to drop one and the grower puts the trays back, it
  still shows as accepted and counts in both sides' totals.
- **Offers are never removed.** A grower's list reads them all, so thousands of very large ones
  would make it slow.
- **A counter-offer keeps a plant only if it's from the same listing.** A rose that's removed and
  listed again is at its new price, and the buyer sees one rose dropped and another added.
- **A grower's row for an offer that ended unsold has no phone.** It has its address, and a search
  for the number doesn't find it.

## Who may see and do what
- **A visitor** can join or sign in, and sees nothing of the board.
- **Anyone who is signed in** sees the board: each grower's details, cart and listings. They set
  up one business, a grower or a garden center, and it stays that kind.
- **A grower** changes their own details, cart and listings. They see the offers made to them,
  with the buyer's details, and accept, decline or counter each. They can withdraw a counter-offer
  that's still waiting. A declined, withdrawn, countered or expired offer shows the buyer's name,
  its address and its note, but no phone or driver's notes. A sale whose delivery day has passed
  shows the phone too, but no driver's notes.
- **A buyer** changes their own details, picks trays, and makes offers. They see their own picks
  and offers, and can withdraw an offer that's still waiting. They accept or decline the
  counter-offers made to them, and learn nothing of other buyers.
- **Staff and admins** invite and disable people, and admins give roles. That shows them nobody's
  picks or offers.

## Rules that always hold
Here and below, "an offer" takes in a counter-offer, and "a buyer's offer" doesn't.

1. Trays are stacked tallest first, and each shelf is as tall as its tallest tray.
2. No cart is loaded past its height, and no shelf past its tray count.
3. Every tray in an offer is on a cart, once.
4. Adding trays that are said to ride free never raises the delivery charge.
5. Accepting an offer takes every tray in it out of stock, or takes none, and it takes nothing else.
   Making, declining, withdrawing or countering one takes nothing.
6. Two buyers are never sold the same stock, and an old form can't put sold trays back.
7. A buyer's offer is made in their own name, at the grower's listed prices and on the grower's
   cart, for the buyer's address. No offer's trays, prices, day or address ever change.
8. Only the side that an offer was sent to accepts or declines it, only its sender withdraws it,
   and that's final.
9. An offer isn't accepted after its delivery day, or once its trays no longer fit as they were
   stacked.
10. Only its buyer and its grower can see an offer. Only the buyer can see their picks.
11. Nobody changes another's business or picks. Nor their listings, except that a buyer who accepts
    a grower's counter-offer takes just its trays, all or none.
12. Every listed tray fits on its grower's cart.
13. An offer has from 1 to 1,000 trays, with no listing twice. A buyer's has just those they picked.
14. The bill is each plant's price times its trays, plus the charge for each cart that's drawn.
15. No offer is made or accepted while its buyer or its grower is disabled.
16. An offer is never accepted out of a listing whose name, contents, kind or color isn't what the
    offer says.
17. A grower gets a buyer's phone and driver's notes only through an offer between the two that is
    still open or was accepted. They get the notes only until that offer's delivery day has passed.
18. A buyer is sold only what they themselves sent or accepted.
19. A counter-offer is made by the grower of a buyer's open offer, and closes that for good, as
    "Countered". So an offer has one at most, and the two never make two sales. A counter-offer
    can't be countered.
20. A counter-offer never raises the price of a plant that it keeps, or of a cart. Each costs the
    lower of the offer's price and today's. Any other plant is at its listed price.
21. A counter-offer is of the grower's own listings, at today's heights and on today's cart, with
    every tray in stock. It's for the offer's address, and a day at most 30 days after the buyer's.
22. In a list of offers, a row's address is always the one that its offer is for.
23. Nobody's list holds anything from an offer that isn't their own.
24. A buyer learns nothing of another buyer's offers.
25. A reply or a count that's sent is the one that its writer last left in the field.

## Other rules that a user would notice
- Heights are whole inches up to 120, and money is US dollars. A shelf holds 1 to 20 trays.
- Each shelf goes on the first cart with room for it, so a short one can top off an earlier cart.
- Every tray bears the same share of the delivery charge, rounded to the nearest cent. The total is
  exact, so it can differ by a few cents from the cost per tray times the trays.
- Each free ride assumes that no other is taken, and is never more than what's in stock.
- The board's "Delivered" figure is for a cart that's full of that one plant, whatever is in stock.
- The board refuses a search of over 2,000 bytes, counting its filter and its sort.
- A sold-out listing is hidden from the board, and so is a grower with nothing to sell.
- An offer is to one grower. A buyer makes at most 50 offers in 24 hours, not counting the
  counter-offers that they get, and a grower has at most 500 listings.
- If trays are sold while a grower is editing that listing, the save is stopped once, and the form
  shows the new quantity.
- Picks are saved for each grower until they're offered or cleared. A pick goes if its listing is
  removed. "Pick these again" sets the counts from an earlier offer, and keeps any other picks.
- The tray counter reads a number as a listing's Quantity does, commas and all. A blank or 0 clears
  the pick, and too large a count comes down to the most that's allowed. Anything that isn't a
  whole number of 0 or more leaves the pick as it was, and so does a count that would take the
  picks past 1,000 trays. Whenever a count isn't taken as typed, its writer is told why.
- A count shows in the carts and the bill as it's typed, and is picked at Enter or when its field is
  left. The next press works, with that count.
- If a field was left with a count that couldn't be taken as typed, "Review the offer" or "Send the
  counter-offer" is stopped once, and says why. It isn't if that count has been set again, or Enter
  was pressed in its field, where it's put right in front of its writer.
- If a buyer's count is only refused as it's saved, as when the trays have just been sold, the review
  still opens. It has the picks that were saved, and a notice says why.
- The day and the note of an offer that isn't sent yet are kept in that tab, for each grower. They
  go when the offer is sent, when the buyer signs out, or at a reload.
- The screen where a buyer reviews an offer names each open offer between them and that grower,
  oldest first, even one that can't be filled. It gives its trays, total and delivery day, links to
  it, and says that the new one is in addition. They can still send it, and nothing is withdrawn.
- Either side's reply stays just as it was last left, with its own offer and in that tab, until a
  reload or a sign-out.
- If the picks, the prices or the cart change while a buyer reviews an offer, it's stopped once so
  that they can look again.
- A delivery day is from today to a year ahead. It has passed once it has ended everywhere, at noon
  UTC the next day. An offer that's still waiting then expires, and nobody can close it.
- A waiting offer keeps its prices when the grower changes theirs. It shows as "Can't be filled"
  while stock is short, a plant is taller or removed, the cart is smaller, or either account is
  disabled, and it can be accepted again if that's put right.
- A plant's color and contents are given in words beside its name, in every table of plants, the
  free rides, the loading list and what differs in a counter-offer. No search finds a row by its
  color.
- An offer gives each plant as it was listed at the time. An open one also shows as "Can't be
  filled" while a listing's name, contents, kind or color differs from that, even by a capital or a
  space. Both sides are told what each such listing was and is, and changing it back puts it right.
- A listing's form warns of that whenever open offers include it, and says how many do.
- A grower is told which other open offers would be left short if a waiting one were accepted,
  whichever side would accept it.
- A buyer's picks follow their listing, whatever plant it becomes.
- An accepted offer can't be canceled here, and no payment is taken. A grower who agrees to cancel
  puts the trays back by editing the quantity.
- If a buyer changes their address, their open and accepted offers say so, and stay as they were.
  An offer from a release that didn't save addresses is taken to be for the buyer's current one, on
  its own screen and in the list.
- The other side is emailed once when an offer is made, accepted, declined or withdrawn. The mail
  names the business and links to the offer, and has no trays or prices.
- The number beside "Offers" counts the open offers that await that user's answer. Each side's list
  says whose answer an open offer awaits, and its totals count only what was accepted.
- A grower's list has each offer's address and the buyer's phone. A buyer's has the grower's phone,
  whatever became of the offer, and no address. A phone is today's, just as it was typed, and its
  place is empty if there's none to show. The driver's notes are in neither list. A phone or an
  address can be selected and copied, and a press anywhere else in its row opens the offer.
- The list's search finds a row by any part of the phone or the address that it shows, whatever the
  capitals. "5550199" doesn't find "555-0199".
- On a narrow screen the list still has both. A long one wraps, and leaves the status and the total
  in sight.
- A disabled grower's listings leave the board until they're enabled again. The other side can
  still decline or withdraw a disabled account's offer.

### Counter-offers
- "Propose changes" is on a buyer's offer that is "Waiting" or "Can't be filled". It starts from the
  offer's trays, each cut to the stock, without any listing that's removed or is now another plant.
  Its note starts as whatever was in "Reply to the buyer". What's written is lost on leaving that
  screen.
- A plant is kept if it's from the same listing, with the same name, contents, kind and color. All
  its trays get the lower price, even those beyond what the buyer asked for.
- The day may be earlier than the buyer's, within the limits on any delivery day.
- One that differs from the offer in nothing but its note is refused. A new height, a lower price or
  a cart of another size is a difference.
- If its prices, plants or cart change while it's being written, sending is stopped once. Its
  counts follow their listings meanwhile, as a buyer's picks do.
- It links to the buyer's offer, which links back, and it shows both sides' notes. It leaves the
  buyer's picks alone, and "Pick these again" works on both.
- Both sides see each plant that's added, dropped, or changed in count, height or price, any new day
  or cart, and the number of carts, the total and the delivered cost per tray, before and after. A
  listing that has become another plant shows as one dropped and one added.
- If the buyer's offer was saved without an address, the counter-offer keeps the one that they have
  when it's sent.
