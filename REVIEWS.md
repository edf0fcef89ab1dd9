# Reviews

## 2027-01-09, at 5f15985
I found no wrong bill, no overloaded cart, no tray sold twice and no leak of someone else's offer. I found four bugs, all on the page, and saw each in Chromium against the built server.

**What I tried**
- 60 random carts and orders on the page, against a separate model of the shelves, the bill and the free rides. All agreed.
- 40 acceptances at once for the same 9 trays, a kill and a restart, a stranger's calls, and lost or late replies while sending an offer.
- A sale, a removal and a reload while a listing's form was open. Detours and reloads while writing a reply or a counter-offer.
- Odd prices, days, plant names and searches, with accents and punctuation. Screens from 390 to 1,280 pixels wide.
- An offer of 995 trays from 497 listings, picked, sent and countered on the page, where no step took a second. Printing one of 120 lines.
- A mail relay that was down across a restart, and then refused one address. The other mails each came once.

I didn't try a data folder from an earlier release. In a test that I didn't keep, an offer with no saved address opened with the buyer's current one, as it should.

### Bugs, worst first
Gil's cart is 60 inches tall, with 4 trays a shelf, at $45.00. He lists 9 Rose (25 in, $40.00), 20 Sage (12 in, $18.00) and 40 Pansy (5 in, $12.50). Bo's offer for 8 Rose and 8 Pansy is waiting.

**1. A reply that the grower deleted comes back, and goes to the buyer with the sale.**
- Input: on Bo's offer, Gil types the reply "I have only six roses.", and presses "Propose changes" and then "Back to the offer". He deletes the reply, looks at "Stock", opens the offer again from "Offers", and accepts it.
- Right: the reply is empty, as he left it. NOTES.md says that it "stays with its offer in that tab, until a reload or a sign-out".
- Seen: the deleted text is back in the field, with no notice, and the confirmation doesn't show it. Bo's sale of 8 roses reads "accepted this offer … “I have only six roses.”", and that can't be changed.
- Also: if he rewrites the reply instead, the old one replaces it after that detour. If he never pressed "Propose changes", the field comes back empty. In those two cases a notice quotes the text that was lost.

**2. The loading list can't tell apart listings that share a name.**
- Input: Gil has three 10-inch listings named Petunia: red "18 pots" and white "18 pots" at $20.00, and white "6 baskets" at $35.00. Bo offers for 6, 2 and 3 of them.
- Right: whoever loads or checks the cart can tell which trays go on each shelf. NOTES.md counts other contents or another color as another plant.
- Seen: the shelves read "4 × Petunia", "2 × Petunia, 2 × Petunia" and "3 × Petunia". The table above has the contents, but both "18 pots" rows are named alike. Nothing on the offer says in words which color was ordered, so only the drawings show it.

**3. A counter-offer that was sent is said to be perhaps unsaved.** The last ticket's closing note mentioned this too.
- Input: Gil presses "Propose changes", types 6 in "Trays of Rose", presses Enter, and sends it.
- Right: the counter-offer opens with no warning, since it was saved with 6 roses.
- Seen: it opens under "This page has changed, and your text may not have been saved. You had typed: “6”".

**4. A nearly empty cart is said to have no room.**
- Input: a grower's only listing is 3 Pansy, and a buyer picks all 3.
- Right: the buyer is told that the grower has nothing more to add, or is told nothing. The same message was mended for the limit of 1,000 trays, in 0a8e7ce.
- Seen: "Nothing else would fit without another cart.", under a cart that reads "5 of 60 in".

### For the owner to decide
NOTES.md or README.md allows each of these, but each could hurt a user.
- **Should an old sale keep giving the grower a buyer's newest driver's notes?** After a sale, Bo moved to 3 Pond Street, and wrote "Pond St gate code 9921". Gil's copy of the sale showed that code under "12 Mill Road", with Bo's new phone. Nothing ends this once the delivery is over.
- **Should "Pick these again" say what has changed?** Bo had bought Rose, Sage and Pansy. Gil then made the Rose listing into Tomato at $60.00, and removed Sage. The button picked 8 Tomato and left out the Sage, with no message. A counter-offer leaves such a listing out.
- **Should a listing's form say that a sale is why its quantity changed?** Gil typed 10 in place of 9 roses, and 8 were sold meanwhile. The save was stopped with "This changed to “1” while you were editing". "Keep mine" then listed 10, when he had 2.
- **Should a stray space let a counter-offer raise a price?** Gil renamed "Rose" to "Rose ", raised it to $60.00, and countered with 8 of it. It went through, shown as Rose dropped at $40.00 and Rose added at $60.00. The buyer does see the new total.
- **Should the board's "Delivered" figure allow for the stock?** With 3 Pansy left and nothing else listed, it showed $13.44. The least that a buyer could pay was $27.50 a tray.

### Noticed
Some screens scroll sideways: at 800 and 1,024 pixels when the user's own business has a name of 60 characters, and at 390 when a reply or a grower's note has a link of 80.
