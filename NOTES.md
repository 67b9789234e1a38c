# Notes

## Open questions
- **Is an invitation still open once its link has expired?** Here it is, since it can be sent again. So it holds its mailbox until a moderator withdraws it.
- **May someone accept an older invitation to a second address of a mailbox?** Here they may, since it counts as an account that already shares its mailbox. It can't be sent again, and a moderator can withdraw it.

## Rules that must always hold

### Who may see and do what
- **A visitor** may browse the board and read listings.
- **A member** may also list items, change or withdraw their own, make offers on other people's, and report a listing.
- **A moderator** may also read reports, take listings down, put them back, and invite or disable members. They see members' email addresses, but no lowest price, offer, sale or phone number that a member wouldn't.
- **An admin** is a moderator who also gives out roles.

### Prices
- An offer that reaches the lowest price buys the item at once. Any other is refused.
- The price is halfway between the offer and the lowest price, rounded down to a whole cent.
- No seller gets less than their lowest price. No buyer pays more than they offered, or more than the asking price.
- A lowest price is never above its asking price.

### Offers and sales
- Nobody gets more than three tries at one listing, and a try is never given back.
- An item is sold only once, and is only marked sold by its sale. When two good offers arrive together, exactly one buys it.
- A sale is final. Its figures, the lowest price and the description of what was sold can't change.
- Nobody makes an offer in someone else's name, on their own item, or on one that's sold, withdrawn or taken down.
- Nobody buys an item whose listing has changed since they saw it.
- No account buys more than 10 items in a day (in UTC), whatever its role, even by offers that are sent together. A sale counts even if its listing has since been taken down, and a refused offer doesn't.
- A valid offer is always answered, and the answer is what was saved.
- An offer that's sent twice by a bad connection counts once.

### Secrets
- Only the seller sees a lowest price, until someone buys the item.
- A refused buyer is never told how close they came. So they aren't told what the item later sold for, either.
- An offer that's sent back tells its buyer nothing about the lowest price.
- Only its buyer sees a refused offer.
- Only the two people in a sale see its figures and each other's contact details.
- Only moderators see reports, and who made them. A seller never sees or clears those of their own listing, whatever their role, so those wait for another moderator.
- Mail has no figures or contact details.

### Listings and people
- Only its seller can change a listing, its photos or its lowest price, and not while it's taken down.
- Only a moderator can take a listing down or put it back. They can't put their own back if another moderator took it down, even if they had taken it down first.
- A member lists at most 200 items in a day (in UTC), and has at most 1,000 for sale. So however much they list, they can be disabled.
- Nobody joins, or is invited, with a second address of a mailbox that has an account, even a disabled one, or an open invitation. Two addresses are one mailbox if they're equal, ignoring case, once everything from the first + up to the @ is dropped.
- Nobody can edit someone else's contact details, and they're only removed with their account.

## Other rules
- Prices are in US dollars, from $0.01 to $1,000,000.
- An offer above the asking price is sent back to be corrected. The asking price itself always buys the item.
- The buyer and the seller are both shown the offer, the lowest price and the price. Sellers are told so before they list.
- A seller sees how many offers were refused, but not whose or how much.
- A seller may change either price until the item sells. Buyers aren't told that a lowest price has changed, and get no new tries.
- After a member's tenth purchase of the day, each of their offers is sent back with "You can buy up to 10 items a day.", and a listing's screen says that in place of the form. It costs no try. Any other reason that they can't offer on that listing comes first.
- An offer that comes too late, or that's sent back for a mistake, costs no try.
- A withdrawn listing can still be read by its seller, by moderators and by people who made an offer on it. Its seller can put it back on sale.
- A listing that's taken down can be read only by its seller, its buyer and moderators, who all see the reason. It leaves other buyers' lists of offers. If it had sold, the sale stands.
- A second address of a mailbox is refused with "That mailbox already has an account." Someone who is joining hears that only after giving the right code, so a stranger can't learn who is a member.
- A first account may have a +tag, which stays in its address. Accounts that already share a mailbox keep working, and ADMIN_EMAIL can add an admin at any new address.
- Disabling a member takes down all that they have for sale. A moderator can put each listing back once the member is enabled again.
- A member has one report for each listing, and a second replaces it. Reports go when they're dismissed, or when someone other than its seller takes the listing down.
- A moderator is shown up to 20 of a listing's reports at once. Dismissing those brings the next.
- A listing has up to six photos, which are shown to whoever can read it. A member can store up to 3,000 photos, or 500 MB.
- A new photo has to be a JPEG or PNG whose header gives a width and a height from 1 to 1,400, which the page shrinks each one to. Anything else is refused with "A photo has to be a JPEG or PNG of up to 1,400 pixels a side.", and isn't saved.
- A seller is emailed a link when their item sells or is taken down.
