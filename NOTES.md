# Notes

No question about the spec is open.

## Rules that must always hold

### Roles and accounts
- A **visitor** may browse the board and read listings.
- A **member** may also list items, make offers, end their own deals and report a listing.
- A **moderator** may also read reports, take listings down, put them back, and invite or disable members. They see members' email addresses, but no lowest price, offer, sale or phone number that a member wouldn't. Of deals, they see only two counts for each member: those that the member called off, and those that the other person did.
- An **admin** is a moderator who also gives out roles.
- Nobody joins, or is invited, with a second address of a mailbox that has an invitation or an account, even one that's disabled or from an earlier release. No member loses their account by this. Two addresses are one mailbox if they're equal once everything from the first + up to the @ is dropped, ignoring case, how an accented letter is composed, compatibility forms such as full width, and whether the domain is in its xn-- form.
- Nobody can edit someone else's contact details, and they're only removed with their account.

### Listings
- Only its seller can change a listing, its photos or its lowest price, and not while it's taken down or has a deal that stands. The one exception is the withdrawal that calling off makes.
- A lowest price is never above its asking price. Only the seller sees it, except that a buyer sees the one that they bought at.
- A member lists at most 200 items in a day (in UTC), and has at most 1,000 for sale. So however much they list, they can be disabled.
- A markdown changes only the asking prices of the caller's own items, and never raises one. It counts once, even if a bad connection sends it twice. No new price depends on a lowest price, which can only stop the whole markdown, and nobody but the seller hears of that.
- Photos that are added together keep their order, whatever their sizes.

### Offers
- An offer that reaches the lowest price buys the item at once, and any other is refused. When two good offers arrive together, exactly one buys it.
- The price is halfway between the offer and the lowest price, rounded down to a whole cent. No seller gets less than their lowest price, and no buyer pays more than their offer or the asking price.
- Nobody gets more than three tries at one listing, and nothing gives a try back.
- Nobody makes an offer in someone else's name, on their own item, or on one that isn't for sale. Nobody buys an item whose listing has changed since they saw it.
- No account buys more than 10 items in a day (in UTC), whatever its role, even by offers that are sent together. Every sale counts, whatever has happened to it since, and a refused offer doesn't.
- A valid offer is always answered, and the answer is what was saved. It counts once, even if a bad connection sends it twice. One that bought is never shown or counted as refused.
- Only its buyer sees a refused offer. They're never told how close they came, or what the item later sold for. An offer that's sent back tells them nothing about the lowest price.

### Deals
- A listing has at most one deal that stands, which means one that isn't called off, and is only marked sold by its sale. A deal's figures never change. Only its two people see those, and each other's contact details.
- A deal starts open, and ends at most once. Only its seller can mark it as handed over, which is final. Only its buyer or its seller can call it off, whatever anyone's role.
- Ending a deal applies only to the deal that was shown. It never lifts a takedown, and disabling someone ends no deal.
- Calling off withdraws the listing, and changes nothing else about it. It leaves a record with no contact details, which only the deal's two people see, and which is never changed or removed. The former buyer can never offer on that listing again. They learn nothing of a later lowest price, or of a later deal's buyer, figures or reason, apart from what a moderator can guess from the counts in People.

### Moderation and mail
- Only a moderator can take a listing down or put it back. They can't put their own back if another moderator took it down, even if they had taken it down first.
- Only moderators see reports, and who made them. A seller never sees or clears those of their own listing, whatever their role.
- Mail has no figures or contact details, and doesn't say why a deal was called off. Nothing that a member types adds a line to it, or comes before our link.

## Other rules

### Accounts
- A second address of a mailbox is refused with "That mailbox already has an account." Someone who is joining hears that only after giving the right code, so a stranger can't learn who is a member. A first account may have a +tag, and ADMIN_EMAIL can add an admin at any new address.
- An invitation holds its mailbox until it's withdrawn, even once its link has expired. An older invitation to a second address of a mailbox can still be accepted, but can't be sent again.
- Disabling a member takes down all that they have for sale. A moderator can put each listing back once the member is enabled again.

### Listings
- Prices are in US dollars, from $0.01 to $1,000,000.
- A seller may change either price. Buyers aren't told that a lowest price has changed.
- A seller sees how many offers were refused. They're told before they list that a buyer will see the lowest price.
- Anyone can read a listing that's for sale or sold. A withdrawn one can be read by its seller, who can put it back on sale, by moderators and by people who made an offer on it.
- A listing that's taken down can be read only by its seller, its buyer, its former buyers and moderators, who all see the reason. It leaves other buyers' lists of offers. If it had sold, the sale stands.
- A member has one report for each listing, and a second replaces it. Reports go when they're dismissed, or when someone other than its seller takes the listing down. A moderator is shown up to 20 of a listing's reports at once, and dismissing those brings the next.

### Markdowns
- A member who has something for sale can mark it all down from My listings, by a percentage. Any but a whole one from 1 to 50 is sent back with "Enter a whole number from 1 to 50." It comes off the current asking price of each item, rounded down to a whole cent, unless the item asks just $0.01. The seller is told how many prices changed, as in "Marked down 3 items."
- A new price may equal the lowest price. If any would be below it, the whole markdown is sent back, with the title of one such item and how many others there are.

### Photos
- A listing has up to six photos, which are shown to whoever can read it. A new one has to be a JPEG or PNG whose header gives a width and a height from 1 to 1,400, which the page shrinks each one to. Anything else is refused with "A photo has to be a JPEG or PNG of up to 1,400 pixels a side."
- New photos go after any that were added earlier. If there's room for only some, the first ones are kept. One that can't be read, or is canceled, doesn't stop the rest. But while one still offers "Try again", later ones for that listing are held back with "An earlier photo hasn't been sent. Try that one again, or remove it."

### Offers
- An offer above the asking price is sent back to be corrected. An offer that's sent back for any reason, such as coming too late, costs no try.
- If a member can't offer, the listing's screen says why in place of the form. "Your deal on this item was called off." comes before any other reason, and hides their tries. "You can buy up to 10 items a day." comes after any other.

### Deals
- Both ways of ending a deal are on the listing's screen, and ask first. They work while the listing is taken down, or the other person is disabled. If the deal has ended, nothing changes, and the reply is "This deal has already ended."
- My listings and My offers say whether a deal is open or handed over. Its two people still see the figures and each other's contact details after a handover. Anyone else sees only that the item has sold.
- Calling off takes a reason of up to 300 characters that isn't blank. The listing's screen then shows the record: both names, the three figures, who called it off, when and why. The seller sees all of the listing's records, newest first, above the box for photos, and is warned that a former buyer knows the lowest price of that time. The former buyer's row in My offers always says "Called off". The deal counts in no total there or in My listings, and isn't "Still in play".

### Mail
- A seller is emailed a link when their item sells or is taken down, and the other person is when a deal is called off. Nobody who is disabled gets either. The title isn't in the subject, and comes last, on one line that begins "Listed as: ". There, each run of line breaks (U+2028 and U+2029 too) or other control characters becomes one space.

### Screens
- In My listings, My offers and People, a search finds a row by its words and prices as they're shown, such as "For sale" or "$1,200.50", but not by a date such as "2 days ago".
- On a phone, a listing's screen shows all of its pickup area, with no scrolling sideways.
