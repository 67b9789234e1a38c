# Meet in the Middle

This is a classifieds board with no haggling. A seller sets a public asking price and a hidden lowest price, and each buyer gets three tries. The first offer to reach the lowest price buys the item, for halfway between the two. The pair then see all three figures and each other's contact details, and arrange the payment themselves.

The deal is open until the seller marks the item as handed over, or either of them calls it off. A seller can mark down all that they have for sale in one go. Members can report a listing, and moderators can take it down. NOTES.md has the full rules.

## Try a sale
You need Stet, and Node 22.15 or later. Start the server in this folder:

```sh
ADMIN_EMAIL=admin@example.com ADMIN_PASSWORD=try-it-at-home stet run
```

It saves in data/, and prints each mail in the terminal, since no mail is set up.

1. Open http://127.0.0.1:8080, press **Sign in or join**, and then press **Create an account**. Enter `ann@example.com`, the name `Ann` and the password `ann-sells-lamps`, and press **Join**. Enter the code that's printed under "Your code to join", and press **Join** again.
2. Press **Sell**. Enter the title `Lamp`, the pickup area `Docks`, an asking price of `100` and a lowest price of `60`. Press **Put it on the board**.
3. In a private window, join in the same way as `bo@example.com`, with the name `Bo` and the password `bo-needs-a-lamp`. Open the lamp.
4. Enter `50`, press **Make an offer**, and then press **Send offer**. Bo is told "Your offer of $50 was refused. You have 2 tries left."
5. Offer `80`. Bo is told "It's a deal! You bought it for $70.", and sees Ann's address. Her window shows the same deal, with his.

To make someone a moderator, sign in with the admin's address and password, and choose **People** in the account menu. Admins can demote or disable each other.

## What's proved
`stet prove` shows that these hold for every input.

**Offers**
- An offer is answered exactly when the item is someone else's, is for sale and is as the buyer saw it, the amount is at most the asking price, and the buyer has a try left, has had no deal on it called off, and has bought fewer than 10 items that day. Any other offer is sent back, and changes nothing.
- An answered offer buys the item if it reaches the lowest price, and is otherwise refused. The price is the midpoint, rounded down to a cent, and the answer is what was saved.
- Every answer costs one of the buyer's own three tries, and none is given back.

**Deals**
- A listing has at most one deal that isn't called off. While it does, the listing and its lowest price don't change, except by a takedown or its undoing.
- A deal's figures never change, and it ends at most once. While it's open, its seller can always hand it over, and its buyer or its seller can always call it off. Nobody else can do either, and neither changes any other deal or listing.
- Calling off only withdraws the listing, and leaves a true record that's never changed.

**Listings and accounts**
- Apart from that withdrawal, only its seller can edit a listing or its lowest price, and not while it's taken down. What they send is what's saved, and a lowest price is never above its asking price.
- A markdown takes the percentage off each of the caller's items that's for sale, unless it asks just $0.01, and changes nothing else, not even a date. It's sent back exactly when it would take one below its lowest price.
- Only a moderator can take a listing down or put it back. A seller can't undo another moderator's takedown, or remove the reports of their own listing.
- Nobody can edit another's contact details, or make a report in their name.
- By the app's own counts, nobody passes the limits on buying and listing, and no mailbox gets a second account, except by ADMIN_EMAIL.
- A photo is only added if the size that was read from its header is from 1 to 1,400 pixels a side.

**Secrets**
- An offer that's too low gets the same reply however far it missed by. Whether an offer is sent back, and in what words, doesn't depend on the lowest price.
- A listing's screen and its photos go to just those whom NOTES.md lets read it, and the board has only what's for sale. A deal's two people get its saved figures and each other's contact details.
- The board, a listing's screen, its edit form, My listings and My offers give away none of the following, even to a moderator:
  - another seller's lowest price, except the one that you bought at
  - the buyer, the figures or the record of a deal that you weren't in
  - the contact details of anyone with whom you have no deal, or only one that was called off

The proofs take Stet's store and sign-in on trust, and the rules about changes say nothing of rows that another release saved. They cover calls that return, as far as the server's reply, or for a photo, as far as choosing the file. They say nothing of how long a reply takes.

Two rules are instead checked on every change. Contact details are only removed with their account, and only staff can set someone else's name.

## What's only tested
`stet test --scripts` runs the tests, some of which need Chromium. They cover the rest:
- Everything that the page does is tested, including its totals, its searches, the order of photos, and its fit on a phone. Dialogs aren't measured.
- So are accounts, uploads, and all that's mailed, including that a markdown sends no mail.
- So is what the proofs rely on: counting purchases and listings, the limits of 200 listings a day and 1,000 for sale, recognizing a mailbox however it's spelled, reading a photo's size, giving each account its contact details, and telling the route for photos who is asking.
- Tests check that no other route gives away the secrets above, and that none gives away a refused offer or a report.
- They check that calls don't panic, that other allowed calls aren't turned away, and that no list misses a row or has it out of order. src/model.tests compares the server with a plain model, on generated steps.
- They try races, screens that are out of date, lost replies, crashes, a member who floods the board, and data that earlier releases saved.

## Known limits
- **Someone with a second mailbox gets fresh tries,** and ten more purchases a day. Only joining by invitation stops that, which you can set in share/joining.stet. Accounts that already shared a mailbox keep working, each with its own tries.
- **Some spellings count as a second mailbox.** These are a provider's own rules, such as b.o@ or bo-shop@ for bo@; aliases, second domains and domains that take mail for any name; a letter without its accent, ss for ß, or a Turkish ı or İ for i; and look-alikes from another script.
- **A seller who retypes an item as a new listing** gives everyone fresh tries.
- **A buyer who calls off has seen the lowest price at no cost,** and can pass it on. So the seller should think about changing it before selling again.
- **Anyone can tell that a deal was called off,** if they see a sold listing become withdrawn or go back on sale. A moderator who also watches the counts in People can guess who its buyer was, and who called it off. That includes one who is a former buyer.
- **One high lowest price stops a whole markdown,** until the seller changes it or withdraws the item. Stopping at that price would publish it, and skipping the item would hint at it. Other changes wait for a markdown, which took about 60 ms for 1,000 of the longest listings.
- **A title can mention a web address,** and a mail program may make that a link, below ours.
- **The count in the moderators' "Taken down" tab follows the search,** so it can say 0 while listings are down.
- **A search reads all that's for sale,** and anyone can search as often as they like. With 35,000 long listings, one took 1.6 s.
- **My listings, My offers and People are sent whole.** So are a listing's records to its seller, where 1,400 of the longest came to 2 MB and took 30 ms.
- **A member can store 3,000 photos, or 500 MB.** A sold listing can't change, so its photos count against that for good.
- **The server checks only a photo's header.** The page redraws each photo, which drops where it was taken, but one that's uploaded by a script keeps its metadata, and may be junk. Photos that were saved before the limit on their size stay.

## Putting it online
Stet's pages are experimental. Take a backup before you upgrade from a release in which deals couldn't end, since that one may refuse the newer data.

For a hosting service, run `stet release --verify --target x86_64-linux-gnu` and then `stet deploy docker`, which adds a Dockerfile and out/backup. Ship everything in out/, and give it these settings. `stet doc DEPLOY BACKUPS` has the rest.
- HOST=0.0.0.0 serves other machines, and PORT is 8080 by default. HOSTS lists the names that people call it by, separated by commas, such as market.example.com or nas.lan. The server refuses any other, apart from an address or a local name such as localhost.
- STET_BEHIND_PROXY=https says that a proxy in front of it handles TLS. With no proxy, as on a local network, set it to `none`. Passwords and cookies then travel unencrypted.
- DATA is the folder that it saves in, which has to be on a disk that lasts. After the first start, set DATA_THERE=1, so that it won't start empty if that disk is missing. Back it up with `out/backup --from FOLDER --to NEW_FOLDER`, and never with cp.
- ADMIN_EMAIL and ADMIN_PASSWORD add an admin, and without them there's none. Use a password of your own, and an address that's yours, since its mail can reset the password. If no admin can sign in, a new address adds another.
- SMTP is the mail relay's HOST:PORT, and SMTP_LOGIN is user:password@HOST if it needs a login. MAIL_FROM is the sender's address, and SITE_URL is where a mail's links lead.

## Finding your way
AGENTS.md says how to work on the code, and each file begins by saying what it's for.
- share/pricing.stet works out the price, src/offers.stet takes an offer, and src/endings.stet ends a deal.
- src/rows.stet, src/state.stet and src/rules.stet have the saved rows, their tables and their rules.
- src/access.stet says who may see and do what, and src/secrecy.stet has the proofs about secrets.
- src/helpers.tests has the steps that the tests share, and src/readme.tests plays the sale above.
- site/src/app.stet imports each screen.

The page uses Stet's look, data tables, sortable list, zoomable picture, uploads, icons, dialogs, toasts, tabs and menus. The board and the queue of reports are cards, so they take only their pagination from data_table. It leaves out combobox, since ten categories fit a plain select; tooltips, since buyers on phones need the same hints, which are printed beside the fields; and shortcuts, since nothing here is done often enough to need one.

The data tables need the opt-out `markup.attribute_text`, which package.stet allows to nothing else. They use it only for their columns' fixed headings, and src/tables.tests checks that nothing a member writes gets there. The server draws no table, and lists the opt-out only because it imports that package to page the takedowns.
