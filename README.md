# Fill the Grower's Cart

A spring plant board. Growers list trays of plants, and state their cart's height, trays per shelf and delivery charge. A garden center's buyer picks trays and watches them stack onto carts, tallest first, with the delivered cost per tray and the listings that would ride in the empty spaces at no extra charge. The buyer sends an offer, and the grower accepts or declines it. NOTES.md has the rules, and the questions that the brief left open.

    stet run --watch    # serves it at http://127.0.0.1:8081, and prints the mail that it would send
    stet test           # checks the code and runs its tests, which need Node 22.15 or later and Chromium
    stet prove          # proves the claims
    stet accept         # records the stored types, after they change
    stet release        # writes a release of the server, with the page in it, to out/

It starts empty. To try it, create an account and set it up as a grower, and then create a buyer's in a private window. Anyone can join, with a code that's mailed to them. Staff can invite and disable members. Admins give roles, and can demote or disable each other.

## What's proved
**For the stacking, whatever the trays and the cart:**
- No cart is loaded past its height or any shelf past its tray count, and each shelf is just as tall as its tallest tray.
- Every tray is loaded exactly once, and an order gives the stacking just the trays that its lines ask for.
- Taller shelves are filled first, with the tallest trays. No shelf is on a later cart if an earlier one has room for it. That isn't always the fewest carts possible.

**For every mutation, and checked again on every write:**
- Accepting an offer lowers each listing's stock by just the trays in it. Stock can't go below zero, and offers are accepted one at a time, so a tray isn't sold twice. The quantity that a grower types in is taken on trust.
- An offer is made by a buyer in their own name, for plants and a cart just as the grower lists them. Its trays, prices and day never change.
- Only its grower accepts or declines it, only its buyer withdraws it, and it's closed once.
- It isn't accepted after its day, or once a plant in it is taller or the cart is smaller. Working out when a day ends is only tested.
- Nobody changes another's business, listings or picks, and no listing is made too tall for its grower's cart, or a cart too low for a listing.

**For privacy:** only two functions, besides the store's rules and indexes, can look inside a saved offer or a buyer's picks. One gives an offer only to its buyer or its grower, and the other reads only the user's own picks. That each query passes them the real user, and leaks nothing another way, is only tested.

## What's only tested
- The free rides. The search is proved to stop just before the first tray that takes another cart, but by a quick count of the carts. That this count matches the real stacking, and that each suggestion is free and in stock, is tested on generated orders.
- The bill's sums, the board's search and sorting, the mail, and disabling an account.
- That a good offer does get accepted, and that a refused one leaves the stock alone, including in races and crashes.
- Everything on the page, including the drawings. Scenes read its figures back, and compare them with answers that were worked out by hand.

## Finding your way
- share/ has what the page and the server both use. Start with stacking.stet, orders.stet and free_rides.stet.
- src/ is the server. state.stet has the data and lists its rules, access.stet says who may see and do what, and answers.stet is where a sale happens.
- site/ is the page, which starts in site/src/app.stet.
- `stet test --scripts` also opens the built server in Chromium, and takes the largest offer through it.

The page uses Stet's look, data tables, dialogs, toasts, tooltips, icons and avatar. It leaves out tabs, since the offers table's status filter does that job; relative times, since a delivery needs its exact day; and zoomable and panes, since the carts fit the screen and each offer lists its shelves in words.

## Putting it online
Stet's pages are experimental, and `stet doc KNOWN.pages` lists their known bugs.

For a hosting service, run `stet release --verify --target x86_64-linux-gnu` and then `stet deploy docker`, which adds a Dockerfile and out/backup. Ship everything in out/, and give it these settings. `stet doc DEPLOY BACKUPS` has the rest.
- HOST=0.0.0.0 serves other machines, and PORT is 8080 by default. HOSTS lists the names that people call it by, separated by commas, such as notes.example.com or a router's nas.lan or nas.fritz.box. The server refuses any other, apart from an address or a local name such as localhost.
- STET_BEHIND_PROXY=https says that a proxy in front of it handles TLS. With no proxy, as on a local network, set it to `none`. Passwords and cookies then travel unencrypted.
- DATA is the folder that it saves in, which has to be on a disk that lasts. After the first start, set DATA_THERE=1, so that it won't start empty if that disk is missing. Back it up with `out/backup --from FOLDER --to NEW_FOLDER`, and never with cp.
- ADMIN_EMAIL and ADMIN_PASSWORD add an admin. Use an address that's yours, since its mail can reset the password. If no admin can sign in, a new address adds another.
- SMTP is the mail relay's HOST:PORT, and SMTP_LOGIN is user:password@HOST if it needs a login. MAIL_FROM is the sender's address, and SITE_URL is where a mail's links lead.
