# Meet in the Middle

A classifieds board with no haggling. A seller sets a public asking price and a hidden lowest price, and each buyer gets three tries. The first offer to reach the lowest price buys the item, for halfway between the two, and the pair see each other's contact details. Members can report a listing, and moderators can take it down. NOTES.md has the rules, and the open questions.

    ADMIN_EMAIL=you@example.com ADMIN_PASSWORD=… stet run --watch    # http://127.0.0.1:8081
    stet prove && stet test --scripts

It needs Node 22.15 or later, and some tests need Chromium. It also starts with no settings, and then has no admin. Anyone can join, with a code that's mailed to them, or printed in the log if no mail is set up. The admin makes moderators under People, in the account menu. Admins can demote or disable each other.

## What's proved
For every change that the server can make, taking Stet's store on trust:
- An offer that reaches the lowest price buys the item, and no other does.
- The price is the midpoint, rounded down to a cent. It's never under the lowest price, or over the offer or the asking price.
- An item is sold at most once. After that, neither the sale nor the listing changes, except by a takedown.
- An account has at most three tries at a listing. Every answer costs one, and none is given back.
- Nobody offers in another's name, on their own item, or on one that's sold, withdrawn or taken down.
- Only its seller can edit a listing or its lowest price, and only a moderator can take one down or put it back.
- Nobody can edit another's contact details, or make a report in their name.

About secrets:
- An offer that's too low gets the same reply however far it missed by.
- What's sent for a listing's screen doesn't depend on the lowest price that someone else has saved. The sale has its own copy of that figure, and the function that opens a sale and its contact details does so only for the buyer and the seller.

## What's only tested
- That no other route gives away a lowest price, an offer, a sale's price, a phone number or a report. How long a reply takes isn't checked.
- That an allowed call isn't turned away, and that a listing is saved as it was typed.
- Offers that race, screens that are out of date, lost replies, crashes and restarts.
- Who can read a listing that's withdrawn or taken down.
- Search, photos, mail, accounts, and everything that the page shows, including its totals.

The page redraws each photo before it's uploaded, which drops where it was taken. The server keeps what it's sent, so a photo that's uploaded by a script keeps its metadata.

## Finding your way
- share/pricing.stet works out the price, and src/offers.stet takes an offer.
- src/state.stet and src/rules.stet have the tables and their rules, src/access.stet says who may see and do what, and src/secrecy.stet has the proofs about secrets.
- site/src/app.stet imports each screen.

The page uses Stet's look, data tables, sortable list, zoomable picture, uploads, icons, dialogs, toasts, tabs and menus. The board is a grid of pictures, so it takes only its pagination from data_table. It leaves out combobox, since ten categories fit a plain select; tooltips, since buyers on phones need the same hints, which are printed beside the fields; and shortcuts, since nothing here is done often enough to need one.

## Putting it online
Stet's pages are experimental. After a change to the saved types, run `stet accept` and commit saved/.

For a hosting service, run `stet release --verify --target x86_64-linux-gnu` and then `stet deploy docker`, which adds a Dockerfile and out/backup. Ship everything in out/, and give it these settings. `stet doc DEPLOY BACKUPS` has the rest.
- HOST=0.0.0.0 serves other machines, and PORT is 8080 by default. HOSTS lists the names that people call it by, separated by commas, such as notes.example.com or a router's nas.lan or nas.fritz.box. The server refuses any other, apart from an address or a local name such as localhost.
- STET_BEHIND_PROXY=https says that a proxy in front of it handles TLS. With no proxy, as on a local network, set it to `none`. Passwords and cookies then travel unencrypted.
- DATA is the folder that it saves in, which has to be on a disk that lasts. After the first start, set DATA_THERE=1, so that it won't start empty if that disk is missing. Back it up with `out/backup --from FOLDER --to NEW_FOLDER`, and never with cp.
- ADMIN_EMAIL and ADMIN_PASSWORD add an admin. Use an address that's yours, since its mail can reset the password. If no admin can sign in, a new address adds another.
- SMTP is the mail relay's HOST:PORT, and SMTP_LOGIN is user:password@HOST if it needs a login. MAIL_FROM is the sender's address, and SITE_URL is where a mail's links lead.
