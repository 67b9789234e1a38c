# Meet in the Middle

A classifieds board with no haggling. A seller sets a public asking price and a hidden lowest price, and each buyer gets three tries. The first offer to reach the lowest price buys the item, for halfway between the two, and the pair see each other's contact details. The seller then marks the item as handed over. Until they do, either of the two can call the deal off, and the item can be sold to someone else. A seller can mark down all that they have for sale in one go. Members can report a listing, and moderators can take it down. NOTES.md has the rules.

    ADMIN_EMAIL=you@example.com ADMIN_PASSWORD=… stet run --watch    # http://127.0.0.1:8081
    stet prove && stet test --scripts

It needs Node 22.15 or later, and some tests need Chromium. It also starts with no settings, and then has no admin. Anyone can join, with a code that's mailed to them, or printed in the log if no mail is set up. The admin makes moderators under People, in the account menu. Admins can demote or disable each other.

## What's proved
For every change that the server can make:
- An offer that reaches the lowest price buys the item, and no other does.
- The price is the midpoint, rounded down to a cent. It's never under the lowest price, or over the offer or the asking price.
- A listing has at most one deal that isn't called off, and is only marked sold by its sale. While that deal stands, the lowest price and the listing don't change, except that the listing can be taken down and put back.
- A deal starts open and ends at most once, and its figures never change. Only its seller can hand it over, and only its buyer or its seller can call it off.
- Calling off only withdraws the listing, so it lifts no takedown. It leaves a record of the sale, who called it off and when, which is never changed or removed.
- A former buyer never offers on that listing again, so nobody buys from one twice.
- An account has at most three tries at a listing, and none is given back.
- No account buys more than 10 items in a day, lists more than 200 in a day, or has more than 1,000 for sale. Each limit is proved against the app's own count. That those counts miss nothing, such as a purchase that was called off, is only tested, and so are the figures 200 and 1,000.
- Nobody offers in another's name, on their own item, or on one that's sold, withdrawn or taken down.
- Only its seller can edit a listing or its lowest price, and not while it's taken down, apart from the withdrawal that calling off makes. A lowest price is never above its asking price.
- Only a moderator can take a listing down or put it back, and its seller can't undo another moderator's takedown.
- No account is added if the app finds another in the same mailbox, except an admin by ADMIN_EMAIL. That it looks up the right address, and finds the other account however that's spelled, is only tested. Known limits says which spellings it misses.
- Nobody can edit another's contact details, or make a report in their name. No seller can remove the reports of their own listing.

About making an offer:
- An offer is answered exactly when all of these hold:
  - The item is someone else's, is for sale, and still has the details and photos that the buyer saw.
  - The buyer has a try left, has had no deal on it called off, and has bought fewer than 10 items that day.
  - The amount is no more than the asking price.
- Any other offer is sent back, and changes nothing. Whether it's sent back, and in what words, doesn't depend on the lowest price.
- Every answer costs one try. "Bought" gives the price of the sale that was saved for that buyer, and "refused" means that the offer was too low and nothing was sold.
- An offer that's too low gets the same reply however far it missed by, and only its amount and its time are saved. No other call uses the code that tests an offer against a lowest price.

About ending a deal:
- A call works exactly when the deal that it names is open, and the caller is one who may end it that way. No role or takedown makes a difference. Any other call changes nothing.
- It changes no other deal or listing, and no offer or lowest price. A reason is saved as it was sent.
- Calling off doesn't bring its buyer back under the limit of 10 for the day that they bought it.

About what people are sent:
- A listing's screen and its photos go to just those whom NOTES.md lets read it. The board has only what's for sale, My listings only your own, and My offers only listings that you may read.
- On a listing's screen, in My listings and in My offers, a sale's buyer and seller get its saved figures and each other's contact details, and nobody else does. That every account has contact details to show is only tested.
- You're only shown the records of called-off deals that you were in, with their saved figures, time and reason. That none is missing, their order and the names in them are only tested.
- A listing's screen, its edit form, the board, My offers and My listings give away none of these, even in a refusal, and even to a moderator:
  - another seller's lowest price, except the one that you bought at
  - the buyer or the figures of a sale that you aren't in
  - the record of a called-off deal that you weren't in
  - someone's contact details, unless you have a deal with them that isn't called off

That doesn't hide everything. Anyone who sees a sold listing become withdrawn, or go back on sale, can tell that its deal was called off. Only its record is secret. And moderators see every member's email address in People.

About listing an item and changing it:
- A new listing is saved as it was sent. An edit saves what was typed, replies with that, and doesn't put a withdrawn item back on sale.
- Neither withdrawing an item nor changing its photos alters a price. A lowest price that's shown to its seller is the saved one.
- A photo is only added if the size that was read from its header is from 1 to 1,400 pixels a side. Reading that size never panics, but that it's read correctly is only tested.
- Withdrawing or taking down a listing takes it off the board. Another moderator's takedown replaces one that the seller made.

About a markdown:
- It takes the percentage off each item that the caller has for sale, rounded down to a cent, unless the item asks just $0.01. The reply is how many prices fell.
- It changes nothing else in the app's tables: no other listing, and no date, lowest price, try or deal. It never raises a price.
- It's sent back exactly when it would take one of those items below its lowest price, and then changes nothing. Otherwise the new prices don't depend on any lowest price.

### Where the proofs stop
- They take Stet's store and sign-in on trust, and the rules about changes say nothing of rows that another release saved.
- They're about calls that return. One that panics saves nothing and gets a 500.
- They end at the server's reply, and for a photo, at the function that picks the file.
- A new query isn't covered by the proofs about secrets until it's added to src/secrecy.stet. How long a reply takes isn't checked at all.

## What's checked at run time
A change that breaks one of these rules isn't saved:
- Contact details are only removed with their account, as when an invitation is withdrawn.
- Only staff can set someone else's name.

## What's only tested
- That no other route gives away a lowest price, a deal's buyer, figures or reason, or contact details, and that none at all gives away a refused offer or a report.
- That mail about a listing goes only to its seller, or to the other person when a deal is called off, and has no figures, reasons or contact details.
- That nothing a member types adds a line to a mail, or comes before our link.
- That the page names the deal that it showed, that an offer which bought is never shown or counted as refused, and the counts in People.
- That sales which were saved before deals could end are open deals. src/upgrade.tests starts on data that the old release wrote.
- That an offer doesn't panic, that every account has contact details, that the board and the lists miss nothing, and that the route for photos knows who is asking. src/model.tests compares these with a plain model, on generated steps.
- That someone who is joining learns that a mailbox has an account only by giving the right code.
- That a markdown refuses any percentage but a whole one from 1 to 50, sends no mail, names the right item when it's sent back, and counts once if it's sent twice.
- That other allowed calls aren't turned away.
- That a member who floods the board can be disabled, and that the board and the lists of reports and takedowns send only a page.
- Offers, endings and markdowns that race, screens that are out of date, lost replies, crashes and restarts.
- That photos are saved in the order that they were added, even after an outage. The page sees to that, and the server saves them as they come.
- That each table's search finds what its cells show, and that the screens fit a phone of 390 pixels when all that members type is at its longest. Dialogs aren't measured.
- Search, uploads, accounts, and everything that the page shows, including its totals.

## Known limits
A mailbox gets one account, so bo+1@ can't join once bo@ has. But a second real mailbox still gets fresh tries, and ten more purchases a day. Only joining by invitation stops that, which you can set in share/joining.stet.

When it compares addresses, the app ignores case, +tags, how an accented letter is composed, compatibility forms such as full width, and whether a domain is in its xn-- form. Accounts that shared a mailbox before then keep working, each with its own tries. Any other spelling still gets through, if its mail reaches the same person:
- a provider's own rules, such as b.o@ or bo-shop@ for bo@
- an alias, a second domain of the same provider, or a domain that takes mail for any name
- a letter without its accent, ss for ß, or a Turkish ı or İ for i
- a look-alike from another script, such as a Cyrillic е for e

Calling off a deal gives nobody a try back, but a seller who retypes an item as a new listing still gives everyone fresh tries. A buyer who calls off has seen the lowest price, at no cost. They can't offer again, but can pass on what they saw. So a seller should think about changing that before selling again.

A title can still mention a web address, and a mail program may make that a link. It comes below ours, on the line that begins "Listed as: ".

One item whose lowest price is too high stops a whole markdown, until its seller changes that price or withdraws it. NOTES.md says why. A markdown is one change, and other changes wait for it. With 1,000 of the longest listings, it took about 60 ms.

The counts in People name no listing. But a moderator who watches a sold listing become withdrawn just as two members' counts go up can guess who its buyer was, and which of the two called it off. That includes a moderator who is a former buyer of that listing. The counts give away no figures or reasons.

The count in the moderators' "Taken down" tab follows the search, so it can say 0 while listings are down.

A search reads all that's for sale, and anyone can search as often as they like. With 35,000 long listings, one took 1.6 s. My listings, My offers and People are sent whole, and not a page at a time. So are a listing's records to its seller, where 1,400 of the longest came to 2 MB and took 30 ms.

A member can store 3,000 photos, or 500 MB. A sold listing can't change, so its photos count against its seller's storage for good. A seller who fills it that way can add no more.

The page redraws each photo before it's uploaded, which drops where it was taken. The server takes only a JPEG or PNG of up to 1,400 pixels a side, but it checks only the header. So a photo that's uploaded by a script keeps its metadata, and the rest of it may be junk. Photos that were saved before that limit stay.

## Finding your way
- share/pricing.stet works out the price, src/offers.stet takes an offer, and src/markdowns.stet marks down a seller's items.
- src/endings.stet hands a deal over or calls it off. src/deals.stet shows one that stands, and src/call_offs.stet one that was called off.
- src/state.stet and src/rules.stet have the tables and their rules, src/access.stet says who may see and do what, and src/secrecy.stet has the proofs about secrets.
- src/rows.stet says which addresses are one mailbox, src/punycode.stet reads a domain's xn-- form, and src/pictures.stet reads a photo's size.
- site/src/app.stet imports each screen.

The page uses Stet's look, data tables, sortable list, zoomable picture, uploads, icons, dialogs, toasts, tabs and menus. The board and the queue of reports are cards, so they take only their pagination from data_table. It leaves out combobox, since ten categories fit a plain select; tooltips, since buyers on phones need the same hints, which are printed beside the fields; and shortcuts, since nothing here is done often enough to need one.

The data tables need the opt-out `markup.attribute_text`, and package.stet keeps all other code from using it. The only text that they put in an attribute of their own is each cell's `data-label`, which is its column's heading. Those headings are fixed in site/src, so nothing that a member writes gets there, and src/tables.tests checks that in all four tables. `stet review` lists the opt-out for the server too, but only because src/reports.stet imports that package to page the takedowns. The server draws no table.

## Putting it online
Stet's pages are experimental. After a change to the saved types, run `stet accept` and commit saved/. Take a backup before you upgrade from a release in which deals couldn't end, since that one may refuse the newer data.

For a hosting service, run `stet release --verify --target x86_64-linux-gnu` and then `stet deploy docker`, which adds a Dockerfile and out/backup. Ship everything in out/, and give it these settings. `stet doc DEPLOY BACKUPS` has the rest.
- HOST=0.0.0.0 serves other machines, and PORT is 8080 by default. HOSTS lists the names that people call it by, separated by commas, such as notes.example.com or a router's nas.lan or nas.fritz.box. The server refuses any other, apart from an address or a local name such as localhost.
- STET_BEHIND_PROXY=https says that a proxy in front of it handles TLS. With no proxy, as on a local network, set it to `none`. Passwords and cookies then travel unencrypted.
- DATA is the folder that it saves in, which has to be on a disk that lasts. After the first start, set DATA_THERE=1, so that it won't start empty if that disk is missing. Back it up with `out/backup --from FOLDER --to NEW_FOLDER`, and never with cp.
- ADMIN_EMAIL and ADMIN_PASSWORD add an admin. Use an address that's yours, since its mail can reset the password. If no admin can sign in, a new address adds another.
- SMTP is the mail relay's HOST:PORT, and SMTP_LOGIN is user:password@HOST if it needs a login. MAIL_FROM is the sender's address, and SITE_URL is where a mail's links lead.
