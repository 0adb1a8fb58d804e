# Notes

## Open questions for the owner
The brief is silent on these, so each says what the app does today.

1. **May a bid be taken back, or a sale with bids be called off?** Neither. The brief says that a cell goes whole or in parts, and that each bid beats the last. So a mistyped or mischievous bid stands, and the seller has to settle it outside the app. The bid form repeats the amount, and warns of a raise that's five times what would win. But any stranger can wreck a sale with one bid of $100,000,000: nobody can beat it, the other side may be told that it needs more than a bid can be, and the seller can only close on it and list the cell again. The alternative is to let the seller strike out a bid.
2. **May someone bid less than a part's scrap value?** Yes, since the brief uses "scrap value where that is higher". Such a bid can't win, and the bidder is told so first. A bid that equals the scrap value wins the part.
3. **Who may sell?** Anyone with an account. A cell belongs to the one account that listed it, so a colleague can't close the sale, and nor can staff. Disabling an account leaves its bids standing, and its sales open to bids that nobody can close. Nobody can remove a sale that's spam.
4. **Is there a deadline?** No. A sale is open until its seller closes it.
5. **How much may one account add?** 200 cells, 5,000 bids and 100 questions a day, which is about 20 MB of rows at most. Someone with many accounts can still fill the server's memory, and then nobody can bid or close. Letting people in only by invitation would stop that (share/joining.stet).
6. **May staff bid?** Yes. So one of them can bid $1 more and then disable their rival, who can't answer and isn't mailed. The alternative is to bar staff and admins from bidding.
7. **Should a photo's location be removed?** It isn't. Every member gets the file as it was uploaded, and the seller is told so. This copy of Stet has no library to strip it, or to make a smaller cover for the list of sales.
8. **May two parts of a cell have the same name?** Yes, and one may be called "Whole cell". The mail, the bid history and what's owed go by name alone, so only the sale's table of parts tells them apart. The alternative is to refuse such a listing.

## Rules that must always hold

### The contest
- Each part counts for its best bid, or for its scrap value where that is higher. The parts' total is the sum of those.
- The cell goes whole if the best whole bid is at least the parts' total, so a tie goes to the whole bid. Otherwise it goes in parts. It never goes both ways.
- In parts, each part goes to its best bidder, or to scrap if nobody bid as much as its scrap value.
- A winner owes the sum of their own winning bids, and nobody else owes anything.
- The seller never gets less than the scrap value of the cell, and no bid ever lowers what they get.
- What a side is told that it needs is enough to take the lead, and a dollar less isn't.

### Bids
- Each new bid beats the current one for the same thing, however old the bidder's screen is.
- Nobody bids after closing.
- Nobody bids on their own cell, or in someone else's name.
- A bid that breaks none of those, and is within its bidder's allowance for the day, is accepted, with the lot and amount that were sent.
- A bid is saved once, and is never changed or removed.
- A sale's counts of bids and bidders, and its best bids, agree with its saved bids.

### Sales
- Nobody lists a cell in someone else's name.
- What's for sale, and its scrap values, never change while the sale exists.
- Only the seller closes a sale, and a closed sale never changes.
- Only the seller takes a sale down, and only while it's open and nobody has bid.

### Room for everyone
- In a day (UTC), one account adds at most 200 cells, 5,000 bids and 100 questions. A cell counts when its draft is first saved. A refused call doesn't count, and a removal gives nothing back.

### Who may see and do what
- **A visitor** may only sign in or join.
- **Anyone with an account** may see every sale and its bids, bid on other people's cells, and list their own.
- **A bidder** is known to everyone but the seller only by a number, such as "Bidder 2", which is given afresh in each sale, and is theirs alone throughout it.
- **A question** is seen only by its asker and the seller until it's answered. Then everyone sees it, without the asker's name. Only the seller answers, and an answer never changes.
- **A seller** alone sees and changes their drafts, and sees their bidders' names.
- **A seller and a winner** see each other's email address once the sale has closed.
- **Staff and admins** manage accounts, and so see everyone's name and address. In a sale they have no more rights than anyone else, apart from disabling those who take part in it.

## Other rules that a user would notice
- Amounts are in whole US dollars, up to $100,000,000, so a bid beats another by $1 or more.
- A cell has from 2 to 40 parts.
- What a seller has typed about a cell stays on their device until they save it, cancel or sign out.
- If a bid arrives as the seller is closing, they're shown the new result and asked again, unless they've ticked the box to close regardless.
- A sale that's taken down and opened again has a new address.
- The best bidder may raise their own bid, since their side may still be behind. One person may bid on both sides.
- A bidder is mailed when someone else outbids them, or takes the lead from a bid of theirs that was winning, but only once in a sale until they bid again. A bid under scrap value was never winning, so its side losing the lead sends no mail. Everyone who bid is mailed when it closes, unless their account is disabled. A warning that's still waiting to be sent is dropped once its reader bids again or the sale closes. Any mail is given up if the relay refuses it, or is down for three days.
- A cell has up to 8 photos of up to 8 MB each, which are fixed when its sale opens, including any that has just arrived from the seller's other device. One account can keep 2,000 of them, or 2 GB.
- A buyer can have 3 unanswered questions in a sale. A question is mailed to the seller, and its answer to the asker. Questions end at closing, and are deleted if the sale is taken down.
