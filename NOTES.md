# Notes

## Open questions
The brief is silent on these. Each has the answer that the app gives today.

- **Is the delivery charge for each cart, or for each delivery?** For each cart. That's what makes
  an empty space worth filling.
- **May a buyer offer less than the listed price?** No. An offer is for certain trays on a certain
  day, at the listed prices.
- **Does a shelf take up any height itself?** No. A grower who wants clearance adds it to the
  height of the tray.
- **Should growers be vetted?** They aren't. Anyone with an email address can join as either kind
  of business, and staff can disable them afterward.

## Who may see and do what
- **A visitor** can join or sign in, and sees nothing of the board.
- **Anyone who is signed in** sees the board: each grower's details, cart and listings. They set
  up one business, a grower or a garden center, and it stays that kind.
- **A grower** changes their own details, cart and listings. They see the offers made to them,
  with the buyer's details, and accept or decline each.
- **A buyer** changes their own details, picks trays, and makes offers. They see their own picks
  and offers, and can withdraw an offer that's still waiting.
- **Staff and admins** invite and disable people, and admins give roles. That shows them nobody's
  picks or offers.

## Rules that always hold
1. Trays are stacked tallest first, and each shelf is as tall as its tallest tray.
2. No cart is loaded past its height, and no shelf past its tray count.
3. Every tray in an offer is on a cart, once.
4. Adding trays that are said to ride free never raises the delivery charge.
5. Accepting an offer takes every tray in it out of stock, or takes none.
6. Two buyers are never sold the same stock.
7. An offer is made by a buyer in their own name, at the grower's listed prices and on the
   grower's cart. Its trays, prices and day never change afterward.
8. Only its grower accepts or declines an offer, only its buyer withdraws it, and that's final.
9. An offer isn't accepted after its delivery day, or once its trays no longer fit as they were
   stacked.
10. Only its buyer and its grower can see an offer. Only the buyer can see their picks.
11. Nobody changes another's business, listings or picks.
12. Every listed tray fits on its grower's cart.
