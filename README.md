# Fill the Grower's Cart

A spring plant board. Growers list trays of plants, and state their cart's height, trays per shelf and delivery charge. A garden center's buyer picks trays and watches them stack onto carts, tallest first, with the delivered cost per tray and the listings that would ride in the empty spaces at no extra charge. The buyer sends an offer, and the grower accepts it, declines it, or proposes changes in a counter-offer, which the buyer then accepts or declines. Each side's list of offers has the other's phone, and a grower's has the addresses too. Each plant's color and contents are given in words, but listings that are alike in name, contents and color may still read alike, as they do in the loading list. NOTES.md has the rules, and the owner's answers to what the brief left open.

    stet run --watch    # serves it at http://127.0.0.1:8081, and prints the mail that it would send
    stet test           # checks the code and runs its tests, which need Node 22.15 or later and Chromium
    stet prove          # proves the claims
    stet accept         # records the stored types, after they change
    stet release        # writes a release of the server, with the page in it, to out/

It starts empty. To try it, create an account and set it up as a grower, and then create a buyer's in a private window. Anyone can join, with a code that's mailed to them. Staff can invite and disable members. Admins give roles, and can demote or disable each other.

## What's proved
The proofs are about calls that return, so they don't rule out a panic. They take the word of Stet's libraries for what the store does, and they stop short of what the page shows and sends. "An offer" takes in a counter-offer, and "a buyer's offer" doesn't.

**For the stacking, whatever the trays and the cart:**
- No cart is loaded past its height or any shelf past its tray count, and each shelf is just as tall as its tallest tray.
- Every tray is loaded exactly once, and an order gives the stacking just the trays that its lines ask for.
- Taller shelves are filled first, with the tallest trays, and go lower on their cart. No shelf is on a later cart if an earlier one has room for it. That isn't always the fewest carts possible.

**For the bill:**
- Delivery is the charge times the carts that the stacking loads, the plants cost their prices times their trays, and the total is the two together.
- The trays that are billed are as many as are on the carts. An order's costs per tray are right to the nearest cent.

**For the free rides, on any cart and any order:**
- Adding some or all of one ride to the picks never raises the delivery on the bill. Two rides together may.
- A ride is in stock, fits the cart, and keeps the order within 1,000 trays. It only stops short of those limits where one more tray would take another cart, and no listing is left out if a single tray of it would ride.

**For every change to the saved data, and checked again as it's saved:**
- Accepting an offer lowers each listing's stock by just the trays in it, and changes nothing else in any listing. Making, declining, withdrawing or countering an offer changes no listing.
- Stock can't go below zero, and offers are accepted one at a time, so a listing's tray isn't sold twice. The quantity that a grower types in is taken on trust.
- An offer is never accepted out of a listing whose name, contents, kind or color isn't what the offer says. A listing that's changed back counts as the same plant.
- A buyer's offer is made in their own name, for plants and a cart just as the grower lists them, with the bill above, and for the buyer's address. It has just the trays that they had picked, leaving out any listing that's been removed. A pick follows its listing, even if that has become another plant.
- An offer has from 1 to 1,000 trays, with no listing twice. Its trays, prices, day and address never change.
- Only the side that it was sent to accepts or declines it, only its sender withdraws it, and it's closed once. So a buyer is sold only what they sent or accepted.
- It isn't accepted after its day, which ends at noon UTC on the next, or once a plant in it is taller or the cart is smaller.
- It's neither made nor accepted while its buyer or its grower is disabled. That goes by the app's own record of disabled accounts, which is proved to be updated whenever one is disabled or enabled.
- Nobody changes another's business or picks. Nor their listings, except that a buyer who accepts a counter-offer takes its trays from its grower.
- No listing is made too tall for its grower's cart, or a cart too low for a listing.
- A counter-offer is made by the grower of a buyer's open offer, to that buyer, and closes that offer as countered. It can't itself be countered. So an offer has one at most, and the two never make two sales.
- A counter-offer never raises the charge for each cart, or the price of a plant that it keeps. Each is the lower of the offer's and today's. It may still take more carts.
- A plant counts as kept only if it's from the same listing, with exactly the same name, contents, kind and color. Any other is at its listed price, so a plant that's been respelled can cost more.
- A counter-offer is of the grower's own listings, at today's heights and on today's cart, with every tray in stock and the bill above. It's for the offer's address, and at most 30 days after its day.

No change may skip these proofs. They're about changes, and nothing checks rows that an earlier release saved.

**For opening, accepting and countering an offer, and for editing a listing:**
- Opening an offer gives the trays, bill, day, note and address that were saved with it. A counter-offer also gives the trays, bill, day and note that were saved with the buyer's offer. An offer that was saved without an address opens with the buyer's current one, but that's neither proved nor tested.
- When someone accepts, it goes through just if the offer was sent to them, is waiting and in time, is in stock, is for the plants that are listed and still fits, and neither side is disabled.
- Sending a counter-offer saves just the trays, prices, cart, day and note that came with the call.
- A listing's form isn't saved if the stock is no longer what the form began with, so an old form can't put sold trays back unnoticed. A grower who is stopped can still choose to save their own number.

**For the list of what differs in a counter-offer:** no plant is added, dropped, or changed in count, height or price without being in it. That it has nothing else, and how it's worded, are only tested.

**For the list of offers that the server sends:**
- It has a row for every offer that's the user's own, and for no other. A row's day, trays, carts and costs are that offer's, and its name is the other side's current one.
- In a grower's list, a row's address is the one that was saved with its offer, or the buyer's current one if none was. Its phone is the buyer's current one, or is empty once the offer is declined, withdrawn, countered or expired.
- In a buyer's list, a row has the grower's current phone, and no address.

**For the open offers that the server names when a buyer reviews another:** they're all of those between that buyer and that grower that are unanswered and in time, and no others. Each has its own trays, total and day.

**For the tray picker, given the number that was read from its field, the stock and the other picks:** it only gives a different count together with a reason, and it takes any count that's in stock and keeps the picks within 1,000 trays. It either keeps the old count, or gives no more than was asked for, within those limits.

**For privacy:**
- Only two functions, besides the store's rules and indexes, can look inside a saved offer or a buyer's picks. One gives an offer only to its buyer or its grower, and the other reads only the user's own picks.
- Opening someone else's offer gets the same reply as opening one that doesn't exist.
- Opening an offer that was declined, withdrawn or countered, or has expired, gives its grower neither the buyer's phone nor their notes for the driver, and nothing in the reply depends on those. Any other offer gives the current phone.
- Opening an offer gives its grower the buyer's current notes for the driver just while it's open or accepted and its delivery day hasn't passed. Otherwise nothing in the reply depends on them.
- The picks that a user is shown for a grower don't depend on anyone else's.
- That the other queries and mutations leak nothing, whether a buyer's phone or driver's notes, or by a count or a refusal, is only tested.

## What's only checked as it runs
Only staff can disable an account or set someone else's name. The store refuses any other such write.

## What's only tested
- That the store makes each mutation all or nothing, and one at a time, so that a refused acceptance leaves the stock alone. Scenes crash the server during a sale and during a counter-offer. Others race acceptances, withdrawals, counter-offers, an old form and a renamed listing in 600 generated runs, and compare every answer with a plain ledger.
- That a user's own offers and their list do open. The proofs say what's in them when they do.
- That a good offer can be made, declined, withdrawn or countered, that a pick saves the count that was sent, and the limits on days, offers a day and listings.
- The trays that a counter-offer starts from, that one which changes nothing but the note is refused, and that it leaves the buyer's picks and their 50 offers alone.
- That a buyer's offer is stopped if its trays, prices or cart aren't those that the buyer was shown, and that it saves the day and the note that they sent.
- The board's search, sorting and "Delivered" figure, the order of the free rides and the cost that's quoted for each, the stage that an offer shows, whose answer it awaits, the totals, the warnings on it and on a listing's form, and the mail.
- The order of the list of offers, its search, that no offer has two rows and so counts twice in the totals, that it has no driver's notes, and that a long address or phone wraps.
- That a reply stays as it was last left, is what's sent, and starts off a counter-offer's note.
- That a typed count is read rightly, that nothing moves as its field is left, and that it's what is sent or reviewed, or else the press is stopped with the reason.
- That the review shows the open offers that the server names, once each, and that each plant's color and contents are given in words, on a phone and in print too.
- Signing in, and that a disabled account is signed out and leaves the board.
- Everything on the page, including the drawings, that it gives the proved functions the right picks and listings, that it sends the counter-offer that it showed, and that a listing's form sends the stock that it began with. Scenes read its figures back, and compare them with answers that were worked out by hand. One compares the tray picker with a listing's Quantity. That a long side panel says it scrolls was only checked by eye.

## Finding your way
- share/ has what the page and the server both use. Start with stacking.stet, orders.stet and free_rides.stet. counter_offers.stet has a counter-offer's prices.
- share/cart_model.stet and share/proofs/ tie the quick count to the stacking. If you change how trays are stacked, change the model and cart_count.stet with it.
- src/ is the server. state.stet has the data and lists its rules, access.stet says who may see and do what, answers.stet is where a sale happens, and counters.stet sends a counter-offer. secrets.stet has proofs about privacy.
- site/ is the page, which starts in site/src/app.stet. tray_picker.stet takes the counts on both screens where trays are picked.
- `stet test --scripts` also opens the built server in Chromium, takes the largest offer and counter-offer through it, and times its answers to huge texts.

The page uses Stet's look, data tables, dialogs, toasts, tooltips, icons and avatar. It leaves out tabs, since the offers table's status filter does that job; relative times, since a delivery needs its exact day; diff_view, since it compares lines of text and a counter-offer differs by plants and figures; and zoomable and panes, since the carts fit the screen and each offer lists its shelves in words.

## Putting it online
Stet's pages are experimental, and `stet doc KNOWN.pages` lists their known bugs.

For a hosting service, run `stet release --verify --target x86_64-linux-gnu` and then `stet deploy docker`, which adds a Dockerfile and out/backup. Ship everything in out/, and give it these settings. `stet doc DEPLOY BACKUPS` has the rest.
- HOST=0.0.0.0 serves other machines, and PORT is 8080 by default. HOSTS lists the names that people call it by, separated by commas, such as notes.example.com or a router's nas.lan or nas.fritz.box. The server refuses any other, apart from an address or a local name such as localhost.
- STET_BEHIND_PROXY=https says that a proxy in front of it handles TLS. With no proxy, as on a local network, set it to `none`. Passwords and cookies then travel unencrypted.
- DATA is the folder that it saves in, which has to be on a disk that lasts. After the first start, set DATA_THERE=1, so that it won't start empty if that disk is missing. Back it up with `out/backup --from FOLDER --to NEW_FOLDER`, and never with cp.
- ADMIN_EMAIL and ADMIN_PASSWORD add an admin. Use an address that's yours, since its mail can reset the password. If no admin can sign in, a new address adds another.
- SMTP is the mail relay's HOST:PORT, and SMTP_LOGIN is user:password@HOST if it needs a login. MAIL_FROM is the sender's address, and SITE_URL is where a mail's links lead.
