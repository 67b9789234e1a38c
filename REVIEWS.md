# Reviews

The four bugs in the two reviews below have been fixed, and the owner has settled their questions. NOTES.md and README.md say what holds.

## 2027-01-08, at 2d5374e

Two bugs, both small. None was found in prices, tries, deals, markdowns or who sees what.

### Bugs
**1. One mailbox gets several accounts if its domain has an accent.**
- Input, by script: join as `bo@bücher.example`, then as `bo@xn--bcher-kva.example`, and then as `bo+1@bücher.example` with its ü written as u and U+0308. Give the mailed code each time.
- Right answer: the second and the third get "That mailbox already has an account." README.md says that a mailbox gets one account, and this isn't a second real mailbox: the server itself mails the first two codes to the very same address, `bo@xn--bcher-kva.example`, and the third to that with +1. NOTES.md's test for one mailbox (case and +tags) doesn't cover the second spelling, so it needs widening too.
- What it did: all three joined. On a lamp with a lowest price of $60, they made nine offers, from $52 to $60, and paid exactly $60. A member who was disabled under the first spelling came back under the second, and staff could invite the second while the first had an account. Likewise `é+1@example.com`, written as e and U+0301, joins beside `é@example.com`, though without the +1 the server calls those the same address.
- Also seen: `bo@ｅxample.com`, with a full-width e, joins beside `bo@example.com`, and so do other look-alike letters. Its code goes to the relay as typed. A relay that normalizes domains would deliver it to Bo, which would give any mailbox a great many accounts. No real relay was tried.

**2. Searching My listings for "For sale" finds nothing.**
- Input: Ann has a lamp for sale, and types `For sale` in the search box of My listings.
- Right answer: the lamp, whose Status says "For sale". "Sold", "Withdrawn" and "Taken down" each find their rows.
- What it did: "No results", under a total that says "For sale 1". It's found by `on sale`, which the screen doesn't show. In the same way `$100` finds no row that shows "$100", though `100` does.

### For the owner to decide
README.md or NOTES.md names each of these gaps, and each was tried.
- **One firm price blocks a markdown.** With 39 items that had room and one whose lowest price was its asking price, even 1% was sent back. This is the open question in NOTES.md.
- **Buying and calling off reveals a lowest price for nothing.** One account offered $100, saw the lowest price of $60 and the seller's email address, and called off. Once the item was back on sale, a second account paid exactly $60. The first can do that to ten listings a day, and each stays withdrawn until its seller puts it back.
- **Anyone can tell that a deal was called off.** A visitor saw a listing go from sold to withdrawn to for sale, which nothing else causes. So a later buyer can know that there was an earlier deal, though not whose or for what. NOTES.md says that they see nothing of it.

These are as README.md says, and the owner has already accepted them:
- A retyped listing gives fresh tries, and its former buyer bought it at exactly the lowest price.
- The counts in People showed which two members a called-off deal was between.
- A photo that was sent by script reached a visitor with its extra bytes.
- A search of 10,000 of the longest listings took 0.6 s. Sixteen at once took up to 1.4 s, and didn't delay an offer.

### What was tried
- **On the built server:** 60 races of 16 buyers and a markdown; 30 races of a handover and two call-offs; one markdown sent 20 times at once, and again after a kill; 12 photos at once; odd amounts, titles, searches, page numbers, addresses and file names; a moderator acting on higher ranks; ADMIN_EMAIL at an address that's in use; and a relay that defers one member's mail.
- **In scenes:** a markdown with lost replies, a two-minute outage, a double click, and a late copy of one that had been sent back; an offer whose reply is lost; an edit, a markdown, a withdrawal or Back while an offer is being confirmed; a markdown under an open edit form; prices typed with commas and spaces; the tables' totals, order and search; and the longest title on a phone.
- **At the limits,** in a scene: a member with 1,000 of the longest listings and 3,000 photos could mark down, fetch My listings and be disabled.

## 2027-01-08, at 75d76e5

A second look at the same code, mostly in Chromium against the built server. Two more bugs, both small. None was found in prices, tries, deals, accounts or who sees what. The two bugs above are still open.

### Bugs
**1. Photos that are added together are shuffled, so the wrong one goes on the board.**
- Input: on her listing, Ann presses "Add photos" and chooses IMG_1.jpg to IMG_6.jpg, in that order. Each is a JPEG of 4,032 by 3,024 pixels and about 3 MB, as from a phone.
- Right answer: they're saved in that order, with IMG_1.jpg on the board. The box says "Drop up to 6 here. The first one goes on the board."
- What it did: in 9 of 10 runs with the same files the order was different, such as 2, 3, 1, 4, 6, 5. In 5 of them IMG_2.jpg came first, and so was the board's picture. With one large picture followed by four smaller ones, the large one came fourth. Nothing is lost, and she can put them in order by hand if she notices.

**2. A long pickup area runs off a phone's screen.**
- Input: list an item in "Prospect Heights, near the Brooklyn Museum subway station", which has 57 of the 60 characters allowed. Open the listing on a screen that's 390 pixels wide.
- Right answer: all of it fits on the screen, as a long name or reason does.
- What it did: it's cut off at "subway st", and the whole page becomes 429 pixels wide. With 60 capital letters it was 609.

### For the owner to decide
- **Photos of sold items use up a member's storage for good.** NOTES.md allows 3,000 photos or 500 MB, and a sold listing can't be changed. A seller filled the 500 MB, and then sold and handed over all of those items. A photo for a new listing got "You don't have enough storage left for that.", and removing an old one got "This item has sold, so its listing can't change." That was by script, with large files. By the count, 500 sales with six photos each would do the same.
- **The count in "Taken down (2)" follows the search.** With two listings down, a search that matched neither made the tab say "Taken down (0)".

### What was tried
- **Buying:** a listing that's withdrawn, taken down or sold, and then retitled and put back, while a buyer is typing or confirming an offer; an edit followed by the buyer's own report and offer; ten tabs at once; and one offer's idempotency key used again with another amount, and by another member.
- **Forms:** prices typed in German, French and Arabic browsers; pressing Save or "Make an offer" before the scripts have loaded; a reload during an edit; a report's text after Cancel or a reload, which never got into a call-off's reason; double clicks on Withdraw and on removing a photo; and searching the board on a slow line.
- **Odd text:** markup, NUL, a byte-order mark and line breaks, each taken through a report, a dismissal, a takedown, an edit, a sale and its mail; reasons of only Unicode spaces; searches with curly quotes, wide spaces and other scripts; and odd query strings.
- **Accounts:** joining at an address that's invited or taken; an invitation that's sent again with a higher role, or disabled; a reset link after a new password or a disabling; a session that ends during an edit; Back after signing out; 100 races of two admins demoting each other; and 15 races of listing and being disabled.
- **Photos:** rotated, cut short and empty files; eight at once; a cached photo after a takedown; and five kills during uploads, which lost none that had been acknowledged.
- **Running it:** a sale with the relay down and then a kill, whose mail came after the restart; and HOSTS, DATA_THERE and a SITE_URL that ends in a slash. Backups weren't tried.
- **At size:** disabling a member whose 200 listings had 60,000 reports took 1.1 s. With 5,000 listings, 200 scripted boards following changes and about two new listings a second, the board answered within 0.13 s.
