# Notes

## Open questions
None.

## Rules that always hold
"An offer" takes in a counter-offer, and "a buyer's offer" doesn't. An offer is *open* while nobody
has closed it and its delivery day hasn't passed. It then shows as "Waiting" or "Can't be filled".

### Carts and bills
1. Trays are stacked tallest first, and each shelf is as tall as its tallest tray. Every tray in an
   offer is on a cart, once.
2. No cart is loaded past its height, and no shelf past its tray count. Every listed tray fits on
   its grower's cart.
3. The bill is each plant's price times its trays, plus the charge for each cart that's drawn.
4. Adding some or all of one free ride never raises the delivery charge.

### Offers and sales
5. An offer has from 1 to 1,000 trays, with no listing twice. Its trays, prices, day and address
   never change, and a list of offers gives that same address.
6. A buyer's offer is made in their own name and for their address. It has just the trays that they
   picked, at the grower's listed prices and on the grower's cart.
7. Only the side that an offer was sent to accepts or declines it, only its sender withdraws it,
   and that's final. So a buyer is sold only what they themselves sent or accepted.
8. Accepting an offer takes every tray in it out of stock, or takes none, and it takes nothing else.
   Making, declining, withdrawing or countering one takes nothing.
9. Two buyers are never sold the same stock, and an old form can't put sold trays back.
10. An offer isn't accepted after its delivery day, once its trays no longer fit as they were
    stacked, or out of a listing whose name, contents, kind or color isn't what the offer says.
11. No offer is made or accepted while its buyer or its grower is disabled.
12. A reply or a count that's sent is the one that its writer last left in the field.

### Counter-offers
13. A counter-offer is made by the grower of a buyer's open offer, and closes that for good, as
    "Countered". It can't itself be countered. So an offer has one at most, and the two never make
    two sales.
14. A counter-offer never raises the price of a plant that it keeps, or of a cart. Each costs the
    lower of the offer's price and today's. Any other plant is at its listed price.
15. A counter-offer is of the grower's own listings, at today's heights and on today's cart, with
    every tray in stock. It's for the offer's address, and a day at most 30 days after the buyer's.

### Who may see and do what
16. A visitor sees nothing of the board. Anyone who is signed in sees each grower's details, cart
    and listings, and may set up one business, which stays a grower or a garden center.
17. Only its buyer and its grower learn anything of an offer, in a list or anywhere else. Only the
    buyer sees their picks. Staff and admins are no exception.
18. Nobody changes another's business or picks. Nor their listings, except that a buyer who accepts
    a counter-offer takes its trays.
19. An offer gives its grower the buyer's name, and its own address and note. A grower gets a
    buyer's phone and driver's notes only through an offer between the two that's open or was
    accepted, and the notes only until that offer's delivery day has passed.

## Other rules that a user would notice

### Listings and the board
- Heights are whole inches up to 120, and money is US dollars. A shelf holds 1 to 20 trays, and a
  grower has at most 500 listings.
- A shelf takes no height. A grower who wants clearance adds it to the height of the tray.
- A sold-out listing is hidden from the board, and so is a grower who has nothing to sell or is
  disabled.
- The board refuses a search of over 2,000 bytes, counting its filter and its sort.
- A plant's color and contents are given in words beside its name, wherever trays are listed.
- If trays are sold while a grower is editing that listing, the save is stopped once, and the form
  shows the new quantity.
- A listing's form says how many open offers include it, and warns that making it another plant
  would hold them up.

### Picking trays
- Each shelf goes on the first cart with room for it, so a short one can top off an earlier cart.
- Every tray bears the same share of the delivery charge, rounded to the nearest cent. The total is
  exact, so it can differ by a few cents from the cost per tray times the trays.
- Picks are saved for each grower until they're offered or cleared. A pick goes if its listing is
  removed. "Pick these again" sets the counts from an earlier offer, and keeps any other picks.
- A count is read as a listing's Quantity is, commas and all. A blank or 0 clears the pick, and too
  large a count comes down to the most that's allowed. Anything that isn't a whole number of 0 or
  more leaves the pick as it was, and so does a count that would take the picks past 1,000 trays.
  Whenever a count isn't taken as typed, its writer is told why.
- A count shows in the carts and the bill as it's typed, and is picked at Enter or when its field is
  left. The next press works, with that count.
- If a field was left with a count that couldn't be taken as typed, "Review the offer" or "Send the
  counter-offer" is stopped once, and says why. It isn't if that count has been set again, or Enter
  was pressed in its field, where it's put right in front of its writer.
- If a buyer's count is only refused as it's saved, as when the trays have just been sold, the review
  still opens. It has the picks that were saved, and a notice says why.

### Making an offer
- An offer is to one grower. A buyer makes at most 50 in 24 hours, not counting the counter-offers
  that they get.
- A delivery day is from today to a year ahead. It has passed once it has ended everywhere, at noon
  UTC the next day. An offer that nobody has closed then expires, and nobody can close it.
- The day and the note of an offer that isn't sent yet are kept in that tab, for each grower. They
  go when the offer is sent, when the buyer signs out, or at a reload.
- The review names each open offer between that buyer and that grower, oldest first. It gives its
  trays, total and delivery day, links to it, and says that the new one is in addition.
- If the trays, the prices or the cart change while an offer is being reviewed or a counter-offer
  written, sending is stopped once so that its sender can look again.
- The other side is emailed once when an offer is made, accepted, declined or withdrawn. The mail
  names the business and links to the offer, and has no trays or prices.

### Answering an offer
- An offer gives each plant as it was listed at the time. An open one shows as "Can't be filled"
  while stock is short, a listing is removed, or rule 10 or 11 stands in its way. It can still be
  declined or withdrawn, and it can be accepted again if that's put right.
- If a listing in an open offer has become another plant, even by a capital, both sides are told
  what it was and is.
- On a waiting offer, the grower is told which other open offers would be left short if it were
  accepted, whichever side would accept it. The warning skips any that already can't be filled.
- Either side's reply stays just as it was last left, with its own offer and in that tab, until a
  reload or a sign-out.
- If a buyer changes their address, their open and accepted offers say so. An offer from a release
  that didn't save addresses is taken to be for the buyer's current one, and its counter-offer keeps
  the one that they have when it's sent.

### Writing a counter-offer
- "Propose changes" starts from the offer's trays, each cut to the stock, without any listing that's
  removed or is now another plant. Its note starts as whatever was in "Reply to the buyer". Its
  counts follow their listings, as picks do, and what's written is lost on leaving that screen.
- A plant is kept if it's from the same listing, with the same name, contents, kind and color. All
  its trays get the lower price, even those beyond what the buyer asked for.
- The day may be earlier than the buyer's.
- One that differs from the offer in nothing but its note is refused. A new height, a lower price or
  a cart of another size is a difference.
- It links to the buyer's offer, which links back, and it shows both sides' notes. It leaves the
  buyer's picks alone, and "Pick these again" works on both.
- Both sides see each plant that's added, dropped, or changed in count, height or price, any new day
  or cart, and the number of carts, the total and the delivered cost per tray, before and after. A
  plant that isn't kept shows as one dropped and one added.

### The list of offers
- The number beside "Offers" counts the open offers that await that user's answer. Each side's list
  says whose answer an open offer awaits, and its totals count only what was accepted.
- A grower's list has each offer's address, and the buyer's phone as far as rule 19 allows. A
  buyer's has the grower's phone, whatever became of the offer, and no address. A phone is today's,
  just as it was typed. The driver's notes are in neither list.
- A phone or an address can be selected and copied, and a press anywhere else in its row opens the
  offer. A long one wraps, and leaves the status and the total in sight, even on a narrow screen.
- The list's search finds a row by any part of the phone or the address that it shows, whatever the
  capitals. "5550199" doesn't find "555-0199".
