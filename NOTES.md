# Notes

## Open questions for the owner
The brief is silent on these, so each says what the app does today.

1. **Is there a deadline?** No. A sale is open until its seller closes it.

## Rules that must always hold

### The contest
- Each part counts for its best bid, or for its scrap value where that is higher. The parts' total is the sum of those.
- The cell goes whole if the best whole bid is at least the parts' total, so a tie goes to the whole bid. Otherwise it goes in parts. It never goes both ways.
- In parts, each part goes to its best bidder, or to scrap if nobody bid as much as its scrap value.
- A winner owes the sum of their own winning bids, and nobody else owes anything.
- The seller never gets less than the scrap value of the cell, and no bid ever lowers what they get.
- What a side is told that it needs is enough to take the lead, and a dollar less isn't.

### Bids
- Each new bid beats the current one for the same thing, however old the bidder's screen is.
- Nobody bids after closing.
- Nobody bids on their own cell, or in someone else's name.
- Nobody who is barred from a sale bids in it.
- Nobody bids or asks in a paused sale. An open sale is paused just while its seller is disabled.
- Staff and admins don't bid. Bids from before they got the role stand.
- A bid that breaks none of those, and is within its bidder's allowance for the day, is accepted, with the lot and amount that were sent.
- A bid is saved once, and is never removed. Its lot, amount and bidder never change.
- A sale's counts of bids and bidders, and its best bids, agree with its saved bids.

### Striking out
- Only the seller strikes out a bid or bars a bidder, and only while the sale is open. Neither can be undone.
- A bar strikes out all of that bidder's bids in that sale.
- A struck bid never wins or costs its bidder anything. Each lot's best bid is its highest that isn't struck, and a new bid need only beat that.
- Nobody is shown a struck bid as one that they still hold.
- A strike or a bar changes no bidder's number, no allowance, and neither the count of bids nor of bidders.

### Sales
- Nobody lists a cell in someone else's name.
- What's for sale, and its scrap values, never change while the sale exists.
- No listing is saved or opened in which two parts share a name, or one is named "Whole cell", ignoring capitals and extra spaces.
- Only the seller closes a sale, and a closed sale never changes.
- Only the seller takes a sale down, and only while it's open and nobody has bid. A struck bid counts as a bid here.

### Room for everyone
- In a day (UTC), one account adds at most 200 cells, 5,000 bids and 100 questions. A cell counts when its draft is first saved. A refused call doesn't count, and a removal gives nothing back.

### Who may see and do what
- **A visitor** may only sign in or join.
- **Anyone with an account** may see every sale and its bids, and list their own cells. A member may bid on other people's.
- **A bidder** is known to everyone but the seller only by a number, such as "Bidder 2", which is given afresh in each sale, and is theirs alone throughout it.
- **A question** is seen only by its asker and the seller until it's answered. Then everyone sees it, without the asker's name. Only the seller answers, and an answer never changes.
- **A seller** alone sees and changes their drafts, and sees their bidders' names.
- **A seller and a winner** see each other's email address once the sale has closed.
- **Staff and admins** manage accounts, and so see everyone's name and address. They can't bid, and a sale's page tells them why. Otherwise they have no more rights in a sale than anyone else, apart from disabling those who take part in it.

## Other rules that a user would notice
- Amounts are in whole US dollars, up to $100,000,000, so a bid beats another by $1 or more. Where it would take more than that to win, a bidder is told that no single bid can win.
- A cell has from 2 to 40 parts. A listing that's refused for its parts' names is told the first part at fault. A sale that already has such names carries on, and a draft that has them opens once they've been put right.
- What a seller has typed about a cell stays on their device until they save it, cancel or sign out.
- If a bid arrives or is struck out as the seller is closing, they're shown the new result and asked again, unless they've ticked the box to close regardless.
- A paused sale is left out of the list of open sales and its search. Its page and "Your bids" say "Paused", and don't say why. Enabling its seller resumes it as it was, and nobody is mailed about either.
- A sale that's taken down and opened again has a new address.
- The best bidder may raise their own bid, since their side may still be behind. One person may bid on both sides.
- A bidder is mailed when someone else outbids them, or takes the lead from a bid of theirs that was winning, but only once in a sale until they bid again or are mailed about a strike. Everyone who bid is mailed when it closes, unless their account is disabled. A warning that's still waiting to be sent is dropped once its reader bids again or the sale closes. Any mail is given up if the relay refuses it, or is down for three days.
- The seller confirms each strike and each bar. A struck bid stays in the history, marked "Struck out" for everyone. A bar is on one account, which may still ask questions, and bid in other sales. Only the seller and that bidder are told of it.
- A strike or a bar sends one mail to its bidder, and one to anyone else who starts or stops winning a lot because of it, unless their account is disabled. That replaces any warning that's still waiting for them in that sale, and they can then be warned afresh. It's never dropped for a later mail, so it says how things stood just after the strike.
- A cell has up to 8 photos of up to 8 MB each, which are fixed when its sale opens, including any that has just arrived from the seller's other device. One account can keep 2,000 of them, or 2 GB.
- A buyer can have 3 unanswered questions in a sale. A question is mailed to the seller, and its answer to the asker. Questions end at closing, and are deleted if the sale is taken down.

### Decided by the owner
- **A buyer can't take back a bid.** The bid form repeats the amount, and warns of a raise that's five times what would win.
- **A bid may be less than a part's scrap value.** It can't win, and the bidder is told so first. They get no mail when their side loses the lead. A bid that equals the scrap value wins the part.
- **Anyone with an account may sell.** A cell belongs to the one account that listed it, so a colleague can't close the sale, and nor can staff. Disabling an account leaves its bids standing.
- **The daily allowances stay as they are,** at about 20 MB of rows at most. Someone with many accounts can still fill the server's memory, and then nobody can bid or close. Letting people in only by invitation would stop that (share/joining.stet).
- **A photo keeps its location.** Every member gets the file as it was uploaded, and the seller is told so.
