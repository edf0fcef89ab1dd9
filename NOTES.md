# Notes

## Open questions
There are none.

## Settled by the owner
- **Delivery is charged for each cart,** which is what makes an empty space worth filling.
- **Offers are at the listed prices.**
- **A shelf takes no height.** A grower who wants clearance adds it to the height of the tray.
- **A waiting offer holds no stock.** Several buyers can offer for the same trays, and the grower is
  warned when accepting one would leave another short.
- **Nobody is vetted.** Anyone with an email address can join as either kind of business, and staff
  can disable them afterward. Names aren't checked either, so one can copy another's, or put a link
  in the mail about an offer.
- **Stacking stays tallest first, even where another arrangement would save a cart.** With 60 inches
  and 4 trays a shelf, 8 trays of 24 inches and 16 of 18 take three carts, and would fit on two.
- **An offer's address can't be corrected.** The buyer withdraws it and sends another, or once it's
  accepted they tell the grower outside the app.
- **A sale can't be canceled.** If the two agree to drop one and the grower puts the trays back, it
  still shows as accepted and counts in both sides' totals.
- **Offers are never removed.** A grower's list reads them all, so thousands of very large ones
  would make it slow.

## Who may see and do what
- **A visitor** can join or sign in, and sees nothing of the board.
- **Anyone who is signed in** sees the board: each grower's details, cart and listings. They set
  up one business, a grower or a garden center, and it stays that kind.
- **A grower** changes their own details, cart and listings. They see the offers made to them,
  with the buyer's details, and accept or decline each. A declined, withdrawn or expired offer
  shows the buyer's name, its address and its note, but no phone or driver's notes.
- **A buyer** changes their own details, picks trays, and makes offers. They see their own picks
  and offers, and can withdraw an offer that's still waiting.
- **Staff and admins** invite and disable people, and admins give roles. That shows them nobody's
  picks or offers.

## Rules that always hold
1. Trays are stacked tallest first, and each shelf is as tall as its tallest tray.
2. No cart is loaded past its height, and no shelf past its tray count.
3. Every tray in an offer is on a cart, once.
4. Adding trays that are said to ride free never raises the delivery charge.
5. Accepting an offer takes every tray in it out of stock, or takes none, and it takes nothing else.
   Making, declining or withdrawing one takes nothing.
6. Two buyers are never sold the same stock, and an old form can't put sold trays back.
7. An offer is made by a buyer in their own name, at the grower's listed prices and on the
   grower's cart, for the buyer's address. Its trays, prices, day and address never change.
8. Only its grower accepts or declines an offer, only its buyer withdraws it, and that's final.
9. An offer isn't accepted after its delivery day, or once its trays no longer fit as they were
   stacked.
10. Only its buyer and its grower can see an offer. Only the buyer can see their picks.
11. Nobody changes another's business, listings or picks.
12. Every listed tray fits on its grower's cart.
13. An offer has just the trays that its buyer picked: from 1 to 1,000, with no listing twice.
14. The bill is each plant's price times its trays, plus the charge for each cart that's drawn.
15. No offer is made or accepted while its buyer or its grower is disabled.
16. An offer is never accepted out of a listing whose name, contents, kind or color isn't what the
    buyer offered for.
17. A grower gets a buyer's phone and driver's notes only through an offer of that buyer's that is
    still open or was accepted.

## Other rules that a user would notice
- Heights are whole inches up to 120, and money is US dollars. A shelf holds 1 to 20 trays.
- Each shelf goes on the first cart with room for it, so a short one can top off an earlier cart.
- Every tray bears the same share of the delivery charge, rounded to the nearest cent. The total is
  exact, so it can differ by a few cents from the cost per tray times the trays.
- Each free ride assumes that no other is taken, and is never more than what's in stock.
- The board's "Delivered" figure is for a cart that's full of that one plant, whatever is in stock.
- The board refuses a search of over 2,000 bytes, counting its filter and its sort.
- A sold-out listing is hidden from the board, and so is a grower with nothing to sell.
- An offer is to one grower. A buyer makes at most 50 offers in 24 hours, and a grower has at most
  500 listings.
- If trays are sold while a grower is editing that listing, the save is stopped once, and the form
  shows the new quantity.
- Picks are saved for each grower until they're offered or cleared. A pick goes if its listing is
  removed. "Pick these again" sets the counts from an earlier offer, and keeps any other picks.
- The tray counter reads a number as a listing's Quantity does, commas and all. A blank or 0 clears
  the pick, and too large a count comes down to the most that's allowed. Anything that isn't a
  whole number of 0 or more leaves the pick as it was, and the buyer is told why.
- The day and the note of an offer that isn't sent yet are kept in that tab, for each grower. They
  go when the offer is sent, when the buyer signs out, or at a reload.
- If the picks, the prices or the cart change while a buyer reviews an offer, it's stopped once so
  that they can look again.
- A delivery day is from today to a year ahead. It has passed once it has ended everywhere, at noon
  UTC the next day. An offer that's still waiting then expires, and nobody can close it.
- A waiting offer keeps its prices when the grower changes theirs. It shows as "Can't be filled"
  while stock is short, a plant is taller or removed, the cart is smaller, or either account is
  disabled, and it can be accepted again if that's put right.
- An offer names each plant as it was listed at the time. An open one also shows as "Can't be
  filled" while a listing's name, contents, kind or color differs from that, even by a capital or a
  space. Both sides are told what each such listing was and is, and changing it back puts it right.
- A listing's form warns of that whenever open offers include it, and says how many do.
- A buyer's picks follow their listing, whatever plant it becomes.
- An accepted offer can't be canceled here, and no payment is taken. A grower who agrees to cancel
  puts the trays back by editing the quantity.
- If a buyer changes their address, their open and accepted offers say so, and stay as they were.
  An offer from a release that didn't save addresses shows the buyer's current one.
- The other side is emailed when an offer is made, accepted, declined or withdrawn. The mail names
  the business and links to the offer, and has no trays or prices.
- A disabled grower's listings leave the board until they're enabled again. The other side can
  still decline or withdraw a disabled account's offer.
