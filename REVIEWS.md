# Reviews

## 2027-01-09, at 5f15985
I found no wrong bill, no overloaded cart, no tray sold twice and no leak of someone else's offer. I found four bugs, all on the page, and saw each in Chromium against the built server.

**What I tried**
- 60 random carts and orders on the page, against a separate model of the shelves, the bill and the free rides. All agreed.
- 40 acceptances at once for the same 9 trays, a kill and a restart, a stranger's calls, and lost or late replies while sending an offer.
- A sale, a removal and a reload while a listing's form was open. Detours and reloads while writing a reply or a counter-offer.
- Odd prices, days, plant names and searches, with accents and punctuation. Screens from 390 to 1,280 pixels wide.
- An offer of 995 trays from 497 listings, picked, sent and countered on the page, where no step took a second. Printing one of 120 lines.
- A mail relay that was down across a restart, and then refused one address. The other mails each came once.

I didn't try a data folder from an earlier release. In a test that I didn't keep, an offer with no saved address opened with the buyer's current one, as it should.

### Bugs, worst first
Gil's cart is 60 inches tall, with 4 trays a shelf, at $45.00. He lists 9 Rose (25 in, $40.00), 20 Sage (12 in, $18.00) and 40 Pansy (5 in, $12.50). Bo's offer for 8 Rose and 8 Pansy is waiting.

**1. A reply that the grower deleted comes back, and goes to the buyer with the sale.**
- Input: on Bo's offer, Gil types the reply "I have only six roses.", and presses "Propose changes" and then "Back to the offer". He deletes the reply, looks at "Stock", opens the offer again from "Offers", and accepts it.
- Right: the reply is empty, as he left it. NOTES.md says that it "stays with its offer in that tab, until a reload or a sign-out".
- Seen: the deleted text is back in the field, with no notice, and the confirmation doesn't show it. Bo's sale of 8 roses reads "accepted this offer … “I have only six roses.”", and that can't be changed.
- Also: if he rewrites the reply instead, the old one replaces it after that detour. If he never pressed "Propose changes", the field comes back empty. In those two cases a notice quotes the text that was lost.

**2. The loading list can't tell apart listings that share a name.**
- Input: Gil has three 10-inch listings named Petunia: red "18 pots" and white "18 pots" at $20.00, and white "6 baskets" at $35.00. Bo offers for 6, 2 and 3 of them.
- Right: whoever loads or checks the cart can tell which trays go on each shelf. NOTES.md counts other contents or another color as another plant.
- Seen: the shelves read "4 × Petunia", "2 × Petunia, 2 × Petunia" and "3 × Petunia". The table above has the contents, but both "18 pots" rows are named alike. Nothing on the offer says in words which color was ordered, so only the drawings show it.

**3. A counter-offer that was sent is said to be perhaps unsaved.** The last ticket's closing note mentioned this too.
- Input: Gil presses "Propose changes", types 6 in "Trays of Rose", presses Enter, and sends it.
- Right: the counter-offer opens with no warning, since it was saved with 6 roses.
- Seen: it opens under "This page has changed, and your text may not have been saved. You had typed: “6”".

**4. A nearly empty cart is said to have no room.**
- Input: a grower's only listing is 3 Pansy, and a buyer picks all 3.
- Right: the buyer is told that the grower has nothing more to add, or is told nothing. The same message was mended for the limit of 1,000 trays, in 0a8e7ce.
- Seen: "Nothing else would fit without another cart.", under a cart that reads "5 of 60 in".

### For the owner to decide
NOTES.md or README.md allows each of these, but each could hurt a user.
- **Should an old sale keep giving the grower a buyer's newest driver's notes?** After a sale, Bo moved to 3 Pond Street, and wrote "Pond St gate code 9921". Gil's copy of the sale showed that code under "12 Mill Road", with Bo's new phone. Nothing ends this once the delivery is over.
- **Should "Pick these again" say what has changed?** Bo had bought Rose, Sage and Pansy. Gil then made the Rose listing into Tomato at $60.00, and removed Sage. The button picked 8 Tomato and left out the Sage, with no message. A counter-offer leaves such a listing out.
- **Should a listing's form say that a sale is why its quantity changed?** Gil typed 10 in place of 9 roses, and 8 were sold meanwhile. The save was stopped with "This changed to “1” while you were editing". "Keep mine" then listed 10, when he had 2.
- **Should a stray space let a counter-offer raise a price?** Gil renamed "Rose" to "Rose ", raised it to $60.00, and countered with 8 of it. It went through, shown as Rose dropped at $40.00 and Rose added at $60.00. The buyer does see the new total.
- **Should the board's "Delivered" figure allow for the stock?** With 3 Pansy left and nothing else listed, it showed $13.44. The least that a buyer could pay was $27.50 a tray.

### Noticed
Some screens scroll sideways: at 800 and 1,024 pixels when the user's own business has a name of 60 characters, and at 390 when a reply or a grower's note has a link of 80.

## 2027-01-09, a second review, at 54b8044
I looked where the review above didn't, and didn't try its bugs again. I found no wrong bill, lost sale or leak. I found three small bugs, and saw each in Chromium against the built server.

**What I tried**
- Data folders from three earlier builds (330338c, c313ddd and 84f6806), with the old page left open across the upgrade. Offers, picks, stock and sessions all came through, and an old offer could be accepted or countered.
- A data file that was cut short, and a second server on the same folder. The server either warned or refused to start.
- Staff acting on admins and on themselves, repeated invitations, and disabling a grower while an offer was open on screen.
- A session that ended under a typed reply, another user signing in over it, and the mail's link while signed out.
- Picks and "Start over" on a slow or dead network, Back during a confirmation, a restart under a counter-offer, and an offer that expired on screen (in a test that I didn't keep).
- Prices typed in German, French and Arabic browsers, days typed key by key, and odd addresses for the board.
- 30,500 listings from 61 growers, and 500 open offers of 200 lines each. Reading the board, the list or an offer took the server a quarter of a second at most.

I didn't try `stet release`, backups, a touch screen or any other browser.

### Bugs, worst first
Gil's cart and listings, and Bo's waiting offer for 8 Rose and 8 Pansy, are as above.

**1. The warning that a sale would leave another offer short goes away while that offer is held up by something else.**
- Input: Bea also offers for 6 Rose and 4 Sage. Gil renames Sage to "Garden sage", which holds her offer up, and opens Bo's.
- Right: "If you accept this, there won't be enough left for Bea ($402.00)", as it read before. NOTES.md says that a grower "is told which other open offers would be left short", and hers is open, with every tray in stock.
- Seen: no warning. Gil accepts Bo's and changes the name back, which should put hers right. It now reads "Rose has only 1 tray left", and the sale can't be canceled.
- Also: it's the same if her offer is short of Sage alone, and he restocks that. A test has that case as deliberate, but NOTES.md doesn't allow for it.

**2. After a tray count is typed, the first press on "Send the counter-offer" or "Review the offer" can do nothing.**
- Input: at 1,280 by 900, Gil presses "Propose changes", types 6 in "Trays of Rose" with no Enter, and clicks "Send the counter-offer" with the mouse.
- Right: the counter-offer for 6 roses is sent, or he's told that it wasn't.
- Seen: the count is taken, but nothing is sent and there's no message. Bo's offer is still waiting.
- Also: a buyer with 4 Sage picked types 8 in "Trays of Rose", and clicks "Review the offer". The button moves from under the pointer, and the screen stays. With 4 in place of 8, it opens.

**3. A count that takes the picks past 1,000 trays is thrown away, and doesn't come down to what's allowed.**
- Input: Gil has 2,000 each of Pansy and Sage. Bo picks 600 Pansy, and types 600 in "Trays of Sage".
- Right: 400 Sage. NOTES.md says that "too large a count comes down to the most that's allowed", and 1,500 Pansy alone does come down to 1,000.
- Seen: Sage goes back to 0, with "An offer can have up to 1,000 trays." and "This page has changed, and your text may not have been saved". In a counter-offer it stays at 0 too.

### For the owner to decide
NOTES.md or README.md allows each of these, but each could hurt a user.
- **Should a buyer who changes a waiting offer be told that the first still stands?** Bo offered for 8 Sage, pressed "Pick these again", made it 9, and sent that. Neither the review nor the new offer mentioned the first. Gil accepted both, so Bo was sold 17 trays, with two delivery charges.
- **Should a counter-offer that only drops trays ever cost more?** On a 60-inch cart with 2 trays a shelf at $45.00, Bo offered for 3 Maple (31 in, $30.00), 1 Rose (26 in, $40.00), 8 Phlox (18 in, $30.00) and 8 Sage (11 in, $18.00). The grower had only 2 Maple, and sent the counter-offer as it started. It went from 3 carts to 4, and from $649.00 to $664.00, though its trays would fit on the same 3. Both sides do see those figures.
- **Should an offer from before addresses were saved get one when it's accepted?** Gil accepted such an offer after the upgrade, for 12 Mill Road. Bo then moved, and Gil's row for the sale read 3 Pond Street. Such an offer has no warning that the buyer has moved, and even a declined one shows the new address.

### Noticed
- The list of offers forgets its search when an offer is opened and Back is pressed. A search for "465" finds a total, but "$465.00" doesn't.
- A reply's line breaks are lost where it's shown, so a list runs together.
- After a reload with picks still on their way, the next pick is dropped once with "Your earlier try was saved, so this one wasn't sent", even if it's of another plant.
