# Notes

## Rules that must always hold

### Who may see and do what
- **A visitor** may browse the board and read listings.
- **A member** may also list items, change, mark down or withdraw their own, make offers on other people's, end their own deals, and report a listing.
- **A moderator** may also read reports, take listings down, put them back, and invite or disable members. They see members' email addresses, but no lowest price, offer, sale or phone number that a member wouldn't. Of deals, they see only two counts for each member: those that the member called off, and those that the other person did. Every moderator sees those counts, even one who is a former buyer.
- **An admin** is a moderator who also gives out roles.

### Prices
- An offer that reaches the lowest price buys the item at once. Any other is refused.
- The price is halfway between the offer and the lowest price, rounded down to a whole cent.
- No seller gets less than their lowest price. No buyer pays more than they offered, or more than the asking price.
- A lowest price is never above its asking price.
- A markdown changes only the asking prices of the caller's own items, and never raises one. Lowest prices, tries and deals stay as they were.
- A markdown that's sent twice by a bad connection counts once.

### Offers and sales
- Nobody gets more than three tries at one listing, and a try is never given back, even by calling off a deal.
- A listing has at most one deal that isn't called off, and is only marked sold by its sale. When two good offers arrive together, exactly one buys it.
- A deal's figures never change. Nor do the lowest price and the description of what was sold, unless the deal is called off.
- Every sale starts as an open deal, and ends at most once. Only its seller can mark it as handed over, which is final. Only its buyer or its seller can call it off, whatever anyone's role.
- Ending a deal applies only to the deal that was shown. It never lifts a takedown, and disabling someone ends no deal.
- Calling off a deal withdraws its listing, and changes nothing else about it. Its record is never changed or removed.
- Nobody buys from the same listing twice, since a former buyer can never offer on it again.
- An offer that bought is never shown or counted as refused.
- Nobody makes an offer in someone else's name, on their own item, or on one that's sold, withdrawn or taken down.
- Nobody buys an item whose listing has changed since they saw it.
- No account buys more than 10 items in a day (in UTC), whatever its role, even by offers that are sent together. A sale counts even if it has since been called off or its listing taken down, and a refused offer doesn't.
- A valid offer is always answered, and the answer is what was saved.
- An offer that's sent twice by a bad connection counts once.

### Secrets
- Only the seller sees a lowest price, except that a buyer sees the one that they bought at.
- A refused buyer is never told how close they came. So they aren't told what the item later sold for, either.
- An offer that's sent back tells its buyer nothing about the lowest price.
- Which prices a markdown changes, and what to, never depends on a lowest price. That can only stop the whole markdown, which nobody but the seller hears of.
- Only its buyer sees a refused offer.
- Only the two people in a sale see its figures and each other's contact details. Once it's called off, only they see its record, which has no contact details. Only the record is secret: anyone who watches the listing may tell that a deal was called off.
- A former buyer learns nothing of a later lowest price, or of a later deal's buyer, figures or reason, apart from what a moderator can guess from the counts in People. A later buyer sees nothing of an earlier deal's record.
- Only moderators see reports, and who made them. A seller never sees or clears those of their own listing, whatever their role, so those wait for another moderator.
- Mail has no figures or contact details, and doesn't say why a deal was called off.

### Listings and people
- Nothing that a member types adds a line to a mail, or comes before our link.
- Only its seller can change a listing, its photos or its lowest price, and not while it's taken down. Calling off a deal is the exception, since either of its people can withdraw the listing that way, even then.
- Photos that are added together keep their order, whatever their sizes.
- Only a moderator can take a listing down or put it back. They can't put their own back if another moderator took it down, even if they had taken it down first.
- A member lists at most 200 items in a day (in UTC), and has at most 1,000 for sale. So however much they list, they can be disabled.
- Nobody joins, or is invited, with a second address of a mailbox that has an account, even a disabled one, or an open invitation. Two addresses are one mailbox if they're equal once everything from the first + up to the @ is dropped, ignoring case, how an accented letter is composed, a character's compatibility form (such as full width), and whether the domain is in its xn-- form. That holds for accounts from earlier releases too, and no member loses their account by it.
- Nobody can edit someone else's contact details, and they're only removed with their account.

## Other rules
- Prices are in US dollars, from $0.01 to $1,000,000.
- An offer above the asking price is sent back to be corrected. The asking price itself always buys the item.
- The buyer and the seller are both shown the offer, the lowest price and the price. Sellers are told so before they list.
- A seller sees how many offers were refused, but not whose or how much.
- A seller may change either price until the item sells, and again if the deal is called off. Buyers aren't told that a lowest price has changed, and get no new tries.
- A member who has something for sale can mark it all down from My listings, by a whole percentage from 1 to 50. Anything else is sent back with "Enter a whole number from 1 to 50."
- A markdown takes that much off the current asking price of each item that's for sale at that moment, rounded down to a whole cent. It leaves alone what's withdrawn, sold or taken down, and an item that asks $0.01, which can go no lower. The seller is told how many prices changed, as in "Marked down 3 items."
- A markdown that would take any item below its lowest price is sent back whole, and changes nothing. Stopping at that price would publish it, and skipping the item would hint at it. The seller is told the title of one such item, and how many others there are. A new price may equal the lowest price.
- To a buyer, a markdown is like any edit of an asking price. No mail is sent, and listings keep their dates.
- After a member's tenth purchase of the day, each of their offers is sent back with "You can buy up to 10 items a day.", and a listing's screen says that in place of the form. It costs no try. Any other reason that they can't offer on that listing comes first.
- An offer that comes too late, or that's sent back for a mistake, costs no try.
- Both ways of ending a deal are on the listing's screen, and ask first. They work while the listing is taken down, or the other person is disabled. If the deal has ended, nothing changes, and the reply is "This deal has already ended."
- After a handover, both people still see the figures and each other's contact details. Anyone else sees only that the item has sold.
- Calling off takes a reason of up to 300 characters that isn't blank. The listing's screen then shows both people a record: their names, the three figures, who called it off, when and why. The seller sees all of the listing's records, newest first, above the box for photos, and is warned that a former buyer knows the lowest price of that time.
- A buyer who calls off has seen the lowest price, and pays nothing for that.
- Each of a former buyer's offers is sent back with "Your deal on this item was called off.", before any other reason. The listing's screen says that in place of the form and their tries.
- My listings and My offers say whether a sale is open or handed over. A former buyer's row always says "Called off". A deal that's called off counts in no total there, and isn't "Still in play".
- In My listings, My offers and People, a search finds a row by its words and prices as they're shown, such as "For sale" or "$1,200.50". A date isn't found by words such as "2 days ago". Prices sort by amount.
- On a phone, a listing's screen shows all of its pickup area, with no scrolling sideways.
- A withdrawn listing can still be read by its seller, by moderators and by people who made an offer on it. Its seller can put it back on sale.
- A listing that's taken down can be read only by its seller, its buyer, its former buyers and moderators, who all see the reason. It leaves other buyers' lists of offers. If it had sold, the sale stands.
- A second address of a mailbox is refused with "That mailbox already has an account." Someone who is joining hears that only after giving the right code, so a stranger can't learn who is a member.
- An invitation holds its mailbox until it's withdrawn, even once its link has expired. An older invitation to a second address of a mailbox can still be accepted, but can't be sent again.
- A first account may have a +tag, which stays in its address. Accounts that already share a mailbox keep working, and ADMIN_EMAIL can add an admin at any new address.
- Disabling a member takes down all that they have for sale. A moderator can put each listing back once the member is enabled again.
- A member has one report for each listing, and a second replaces it. Reports go when they're dismissed, or when someone other than its seller takes the listing down.
- A moderator is shown up to 20 of a listing's reports at once. Dismissing those brings the next.
- The count in the moderators' "Taken down" tab follows the search.
- A listing has up to six photos, which are shown to whoever can read it. A member can store up to 3,000 photos, or 500 MB. Photos of sold items count against that for good.
- Photos are saved in the order that they were chosen or dropped, after any that were added earlier. If there's room for only some, the first ones are kept. One that can't be read, or is canceled, doesn't stop the rest.
- While a photo that couldn't be sent still offers "Try again", later ones for that listing are held back with "An earlier photo hasn't been sent. Try that one again, or remove it."
- A new photo has to be a JPEG or PNG whose header gives a width and a height from 1 to 1,400, which the page shrinks each one to. Anything else is refused with "A photo has to be a JPEG or PNG of up to 1,400 pixels a side.", and isn't saved.
- A seller is emailed a link when their item sells or is taken down. When a deal is called off, the other person is emailed one. Nobody who is disabled gets either.
- In a mail about a listing, our words and link come first. The title comes last, on one line that begins "Listed as: ". There, each run of line breaks (U+2028 and U+2029 too) or other control characters becomes one space. The subject has no title, and the saved title stays as it was typed.
