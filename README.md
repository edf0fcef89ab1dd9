# Fill the Grower's Cart

This is a web app in which garden centers buy spring plants from growers. A grower charges for each cart that they deliver, so a buyer pays less for each tray when the carts are full. Tall plants leave room for fewer shelves, which makes that hard to judge.

Growers list their trays and describe their cart. As a buyer picks trays, the app stacks them tallest first, draws the carts, and shows what each tray costs delivered. It also lists the *free rides*, which are trays that would fill the empty spaces at no extra delivery charge. The buyer then sends an offer. The grower accepts it, declines it, or proposes changes in a *counter-offer*, which the buyer accepts or declines.

NOTES.md has the rules in full.

## From an empty board to a sale
Start the app from this folder, and open http://127.0.0.1:8081 once it's ready.

    stet run --watch

It saves its data in data/, and starts empty. Joining takes a code that's mailed to you. Until you set up mail, the code appears in the terminal where you ran that command, like this:

    mail: not sent, to "gil@example.com": "Your code to join"
    mail:   pa3k-tb3f-kvwj

1. **Join as Gil, the grower.** Press "Create an account", enter gil@example.com, a name and a password, and press "Join". Enter the code from the terminal, and press "Join" again.
2. **Describe the nursery.** Press "Set up your business", and choose "I'm a grower". Call it Gil Nursery, shipping from Gilton. Give it a cart height of 60, 4 trays per shelf and a delivery charge of 45, and press "Set up my business".
3. **List three plants.** For each, press "List a plant", fill in the form, and press "Add to the board".

   | Plant name | Color | Tray height | Price per tray | Quantity |
   |-|-|-|-|-|
   | Rose | Pink | 25 | 40.00 | 9 |
   | Sage | Pink | 12 | 18.00 | 20 |
   | Pansy | Pink | 5 | 12.50 | 40 |

4. **Join as Bo, the buyer.** In a private window, join as bo@example.com. Set up a business with "I buy for a garden center", and call it Bo Gardens, at 12 Mill Road.
5. **Fill the cart.** Open Gil Nursery on the board, and type 8 as the trays of Rose. The total is $365.00, or $45.63 a tray. The only free ride is Pansy, so press its "+8". The total is now $465.00, or $29.06 a tray, still on one cart.
6. **Make the offer.** Press "Review the offer", choose a day in the coming year, and press "Send the offer".
7. **Accept it.** In Gil's window, go to "Offers", open the one from Bo Gardens, and press "Accept" and then "Sell them". "Stock" now has 1 Rose, 20 Sage and 32 Pansy, and both lists of offers count 16 trays, 1 cart and $465.00.

## Known limits
- An open offer holds no stock, so several buyers can offer for the same trays. The grower is warned of the offers that a sale would leave short, but not of any that already can't be filled.
- A sale can't be canceled, and no payment is taken. If the grower puts the trays back by editing the quantities, it still shows as accepted and counts in both sides' totals.
- An offer's address can't be corrected. The buyer withdraws the offer and sends another, or tells the grower outside the app.
- Stacking tallest first doesn't always take the fewest carts, so a counter-offer that only drops a tray can take another cart and cost more. Two rides that are each free can also take another cart together.
- "Nothing else would fit without another cart" also appears under a cart that has room, when the grower's stock has run out.
- The board's "Delivered" figure is for a cart that's full of that one plant, even if too few trays are left to fill one.
- If trays are sold while a grower is editing that listing's quantity, the form says that it changed, but not why. "Keep mine" then keeps the number that they typed, which can list the sold trays again.
- Picks follow their listing, whatever plant it becomes. So does "Pick these again", which says nothing of a listing that has changed or gone.
- A plant that's respelled, even by a space, or removed and listed again, counts as another plant. A counter-offer can then charge more for it.
- Listings that are alike in name, contents and color read alike in the loading list.
- Nobody is vetted, and one business can copy another's name or put a link in its own, which then goes out in the mail. Staff can invite and disable members. Admins give roles, and can demote or disable each other.
- Offers are never removed, so thousands of very large ones would make a grower's list slow.

## What's proved
The proofs are about calls that return, so they don't rule out a panic. They take the word of Stet's libraries for what the store does, and they stop short of what the page shows and sends. "An offer" takes in a counter-offer, and "a buyer's offer" doesn't.

- **Carts.** Every tray is loaded once, tallest first. Each shelf is as tall as its tallest tray, and no cart or shelf is overloaded.
- **Bills.** The total is each plant's price times its trays, plus the charge for each cart that's loaded. An order's costs per tray are right to the nearest cent.
- **Free rides.** A ride is in stock, and adding some or all of one never raises the delivery charge. No listing is left out if one tray of it would ride.
- **Offers.** A buyer's offer has just the trays that they picked and that are still listed, at the listed prices and for their address. An offer's trays, prices, day and address never change. It's closed only once, by the right side, so a buyer is sold only what they sent or accepted.
- **Sales.** Accepting an offer takes just its trays out of stock, and no tray is sold twice. It goes through just if the offer was sent to that user, is open and in stock, is for the plants that are listed and still fits the cart, and neither side is recorded as disabled. A listing's form isn't saved if the stock isn't what the form began with, but a quantity that a grower types in is taken on trust.
- **Counter-offers.** An offer has one at most, and the two never make two sales. A counter-offer is in stock when it's made, and never raises the charge for a cart or the price of a plant that it keeps. No plant is added, dropped or changed without being in its list of what differs.
- **What the server sends.** A user's list has all of their offers and no others. A row, and an offer that's opened, have the figures that were saved with that offer. If an address was saved with it, that's the one that its grower is given. The open offers that are named in a review are just those between that buyer and that grower.
- **Privacy.** Opening someone else's offer is like opening one that doesn't exist, and the picks that a user is shown don't depend on anyone else's. Opening an offer gives its grower the buyer's phone only while it's open or accepted. The same goes for the driver's notes, which also stop once its day has passed. Nobody changes another's business, picks or listings, except that a buyer who accepts a counter-offer takes its trays.
- **Counts.** Given the number that was read from its field, the tray picker takes any count that's in stock and keeps the picks within 1,000 trays. It never gives a different count without a reason.

The rules about saved data are proved of every change, and are checked again as it's saved. Nothing checks rows that an earlier release saved. That only staff can disable an account or set someone else's name isn't proved, but is checked on every change.

## What's only tested
- Everything on the page is only tested, including the drawings, the replies, how a typed count is read, and that the page gives the proved functions the right picks and listings. Scenes read its figures back, and compare them with answers that were worked out by hand.
- That each change is all or nothing, and happens one at a time, is tested by crashing the server during a sale and a counter-offer, and by racing callers against a plain ledger.
- The tests check that a good offer can be made, opened, declined, withdrawn or countered, and that a buyer's offer is stopped if it isn't what they were shown.
- They check that the other queries and mutations leak nothing, and that an offer that was saved without an address opens with the buyer's current one.
- They also cover signing in, the mail, the limits on days, offers and listings, the searches and sorting, the totals, the warnings, the stage that an offer shows, and the trays that a counter-offer starts from.

## Working on it

    stet test           # checks the code and runs its tests, which need Node 22.15 or later and Chromium
    stet test FILE      # runs one file's tests, since all of them take minutes
    stet prove          # proves the claims
    stet accept         # records the stored types, after they change
    stet release        # writes a release of the server, with the page in it, to out/

- **share/** has what the page and the server both use. Start with stacking.stet, orders.stet and free_rides.stet. counter_offers.stet has a counter-offer's prices, and offer_stage.stet has an offer's stages.
- **src/** is the server. state.stet has the data and lists its rules, and access.stet says who may see and do what, including what a grower sees of a buyer. offers.stet makes an offer, counters.stet makes a counter-offer, answers.stet is where a sale happens, and inbox.stet shows them.
- **site/** is the page, which starts in site/src/app.stet. The two screens where trays are picked share workbench.stet, and tray_picker.stet takes their counts. offer_screen.stet shows one offer, with offer_news.stet, answer_form.stet and replies.stet.
- **The tests** of a file are beside it. src/scenes/ has those that follow one subject through the page, such as sales, replies or typed counts, and first_sale.tests there plays the example above. src/helpers/ has the helpers that they share, apart from `play` in main.tests and those for accounts in account.tests and people.tests.
- **test/** has the scripts that `stet test --scripts` runs on the built server. They open it in Chromium, take the largest offer and counter-offer through it, and time its answers to huge texts.

Some code is there to check the rest, and is kept apart from it however alike the two look. That goes for the three files of rules in src/, the spec functions, src/offer_fates.stet, the proofs about privacy in src/secrets.stet, and the ledger in src/selling.tests. Likewise, share/cart_model.stet and share/proofs/ tie the quick count of carts to the stacking. If you change how trays are stacked, change the model and cart_count.stet with it.

The page uses Stet's look, data tables, dialogs, toasts, tooltips, icons and avatar. It leaves out tabs, since the offers table's status filter does that job; relative times, since a delivery needs its exact day; diff_view, since it compares lines of text and a counter-offer differs by plants and figures; and zoomable and panes, since the carts fit the screen and each offer lists its shelves in words.

## Putting it online
Stet's pages are experimental, and `stet doc KNOWN.pages` lists their known bugs.

For a hosting service, run `stet release --verify --target x86_64-linux-gnu` and then `stet deploy docker`, which adds a Dockerfile and out/backup. Ship everything in out/, and give it these settings. `stet doc DEPLOY BACKUPS` has the rest.
- HOST=0.0.0.0 serves other machines, and PORT is 8080 by default. HOSTS lists the names that people call it by, separated by commas, such as notes.example.com or a router's nas.lan or nas.fritz.box. The server refuses any other, apart from an address or a local name such as localhost.
- STET_BEHIND_PROXY=https says that a proxy in front of it handles TLS. With no proxy, as on a local network, set it to `none`. Passwords and cookies then travel unencrypted.
- DATA is the folder that it saves in, which has to be on a disk that lasts. After the first start, set DATA_THERE=1, so that it won't start empty if that disk is missing. Back it up with `out/backup --from FOLDER --to NEW_FOLDER`, and never with cp.
- ADMIN_EMAIL and ADMIN_PASSWORD add an admin. Use an address that's yours, since its mail can reset the password. If no admin can sign in, a new address adds another.
- SMTP is the mail relay's HOST:PORT, and SMTP_LOGIN is user:password@HOST if it needs a login. MAIL_FROM is the sender's address, and SITE_URL is where a mail's links lead.
