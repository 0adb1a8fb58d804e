# Notes
There are no open questions. Under each subject, **Always** has the rules that must always hold. **Also** has the others that a user would notice, where neither SPEC.md nor README.md gives them.

## Who wins
**Always**
- Each part counts for its best bid, or for its scrap value where that's higher. The cell goes whole if the best whole bid is at least the sum of those, and otherwise in parts. It never goes both ways.
- In parts, each part goes to its best bidder, or to scrap if nobody bid as much as its scrap value.
- A winner owes the sum of their own winning bids, and nobody else owes anything.
- The seller never gets less than the cell's scrap value, which is the sum of its parts', and no bid lowers what they get.
- What a side is told that it needs is enough to take the lead, and a dollar less isn't.

## Sales
**Always**
- Nobody lists a cell in someone else's name. What's for sale, its photos and its scrap values never change while the sale exists.
- No listing is saved or opened in which two parts share a name, or one is named "Whole cell", ignoring capitals and extra spaces.
- Only the account that listed a cell closes its sale, and a closed sale never changes. There is no deadline.
- Only the seller takes a sale down, and only while it's open and nobody has bid, even if that bid is struck out.
- An open sale is paused just while its seller is disabled. Nobody bids, sets a maximum, strikes or asks in it then.

**Also**
- A cell has from 2 to 40 parts. A listing that's refused for its parts' names is told the first part at fault. A sale that already has such names carries on, and a draft opens once they've been put right.
- A cell has up to 8 photos of up to 8 MB each, in the order in which they finished uploading. It opens with any that has just arrived from the seller's other device. One account can keep 2,000 photos, or 2 GB.
- What a seller has typed about a cell stays on their device until they save it, cancel or sign out.
- A sale that's taken down and opened again has a new address.
- A paused sale is left out of the list of open sales and its search. Its page and "Your bids" say "Paused", and not why. It resumes as it was, and nobody is mailed about either.
- If a bid arrives or is struck out as the seller is closing, they're shown the new result and asked again, unless they've ticked the box to close regardless.

## Bids
**Always**
- Each new bid beats the current one for the same thing, however old the bidder's screen is.
- Nobody bids after closing, on their own cell, in a sale that they're barred from, or while they're staff or an admin.
- Nobody bids in someone else's name. Only a buyer's own maximum bids for them.
- A bid that breaks no rule here is accepted, with the lot and amount that were sent.
- A bid is saved once, and is never removed or taken back. Its lot, amount and bidder never change, and it stands if its bidder is disabled or promoted.
- A sale's counts of bids and bidders, and its best bids, agree with its saved bids.

**Also**
- Amounts are in whole US dollars, up to $100,000,000. Where it would take more than that to win, a bidder is told that no single bid can win.
- The form accepts "$2,500" and "2500.00", and reads "2500,000" as $2,500,000. It repeats the amount, and warns of a raise that's five times what would win. It doesn't question a maximum.
- A bid may be less than a part's scrap value. It can't win, and the bidder is told so first.
- The best bidder may raise their own bid, and one person may bid on both sides.
- A sale's page tells staff and admins why they can't bid.

## Maximums
**Always**
- Only a buyer who may bid sets a maximum, with a bid or while they have an unstruck one on that lot. It has to reach the lot's scrap value and beat its best bid, including one that's sent with it. If it's refused, so is that bid.
- A buyer's maximums in a sale are all on one side, whole or parts.
- No automatic bid is above its buyer's maximum, and each beats the current bid for its lot.
- The same buyers win as if every maximum were bid in full. A tie on a lot goes to the bid already placed, and then to the maximum that was set or last changed earlier.
- Nobody else, not even the seller after closing, learns anything of a maximum except from the bids that it places. "Needs" and "would win" go by bids alone.
- Changing a maximum places no bid by hand, unless the buyer goes to the bid's box and enters one.
- Changing or removing a maximum changes none of its bids, and a later bid leaves the maximum alone. It ends if its buyer is disabled, or made staff or an admin.
- Maximums bid at once after each bid, new maximum, strike or bar, even against their own buyer's bid on the other side. Each places one bid at most, at its final amount, and none if it can't beat its lot's best bid.
  1. On each lot, lower maximums are bid in full, lowest first. The highest then takes or keeps the best bid as cheaply as it can, at scrap value or more. Where the highest are equal, the earliest is bid in full, and the others not at all.
  2. Find the side that would win if each lot's highest maximum were bid in full. The other side's are bid in full.
  3. The winning side adds only what it then needs. Parts share that equally, as if a dollar at a time from the first listed, passing over any with no maximum left.

**Also**
- A buyer sees their maximums on the sale's page and in "Your bids". One that has been reached or passed stays, since a strike can give it room again, so it has to be removed before they set one on the other side.
- A buyer can remove a maximum until the sale closes, even while it's paused or they have no bids left for the day. "Remove" asks first, and nothing on the page promises that its bids stand for good.
- An automatic bid is marked "Automatic" in the history, and is in the sale's count of bids. The losing side's come first, with the parts in the listing's order.
- "Bid" opens the form in the bid's box, and "Change" in the maximum's. After "Change", a suggested amount goes in the maximum's box, and the cursor goes back there if the maximum is refused or the buyer is beaten.
- The form says that a maximum may answer. If one has just beaten the buyer, on their lot or from the other side, it stays open and says so.
- While a buyer has a maximum on the other side that's above its lot's best bid, the form warns from the start that it may raise what they pay, and never says "You'd win". They may still bid.

## Strikes and bars
**Always**
- Only the seller strikes out a bid or bars a bidder, and only while the sale is open. Neither can be undone.
- One that the seller confirms acts on what its question named, however many bids have arrived.
- A strike ends its bidder's maximum on that lot. A bar strikes out all of that bidder's bids in that sale, and ends all of their maximums in it.
- Either also strikes out every automatic bid that was placed along with or after the first bid that it strikes. The remaining maximums then bid afresh.
- A struck bid never wins, costs its bidder anything, or is shown as one that they still hold. Each lot's best bid is its highest that isn't struck, and a new bid need only beat that.
- Neither changes a bidder's number or allowance, or the count of bidders. The count of bids only rises by those that are placed afresh.

**Also**
- The seller confirms each, and is told what it does to maximums and automatic bids, whether or not there are any. The question stays until it's answered. If it's too late by then, the seller is told why, and nothing changes.
- A struck bid stays in the history, marked "Struck out" for everyone.
- A bar is on one account, which may still ask questions, and bid in other sales. Only the seller and that bidder are told of it.

## Daily allowances
**Always**
- In a day (UTC), one account adds at most 200 cells, 5,000 bids and 100 questions. A cell counts when its draft is first saved. A refused call doesn't count, and a removal gives nothing back.
- Automatic bids use the allowance of whoever set them off, which after a strike or a bar is the seller. They're placed even past it.
- Someone with no bids left can't set a maximum, strike or bar until the next day, even where no bid would follow, and is told so. They can still close.

## Who may see what
**Always**
- A visitor may only sign in or join. Anyone with an account may see every sale and its bids, and list their own cells.
- Only its seller sees or changes a draft.
- A bidder is known to everyone but the seller only by a number, such as "Bidder 2". It's given afresh in each sale, and is theirs alone throughout it.
- A question is seen only by its asker and the seller until it's answered. Then everyone sees it, without the asker's name. Only the seller answers, and an answer never changes.
- A seller and a winner see each other's email address once the sale has closed.
- Staff and admins manage accounts, and so see everyone's name and address. They have no more rights in a sale than anyone else, apart from disabling those who take part in it.

**Also**
- The seller sees bidders by name alone. So two with one name look the same, and one who is named "You" is shown as "You".
- A buyer can have 3 unanswered questions in a sale. Questions end at closing, and are deleted if the sale is taken down.

## Mail
**Always**
- Being disabled never uses up a bidder's warning.

**Also**
- A bidder is warned when someone else outbids them, or takes the lead from a bid of theirs that was winning, which one under its scrap value never is. That goes by the result once maximums have bid, and the buyer who has just acted is never warned.
- They get one warning in a sale, until they bid by hand, set a maximum or are mailed about a strike or a bar. Any of those, or closing, drops a warning that's still waiting to be sent. An upgrade gives nobody a fresh one.
- A strike or a bar sends one mail to its bidder, and one to anyone else who starts or stops winning a lot because of it, once maximums have bid afresh. That mail is never dropped for a later one, so it says how things stood just then.
- Everyone who bid is mailed when a sale closes. A question is mailed to the seller, and its answer to the asker.
- Nobody is sent any of that while they're disabled. Enabling them mails nothing, not even that their maximums have ended.
- A mail is given up if the relay refuses it, or is down for three days.

## Downloading the bids
**Always**
- Anyone who can see a closed sale can download its bids. An open or paused sale has no download. Downloading changes nothing, and mails nobody.
- The file has each of the sale's bids once, oldest first, with the lot and amount that were saved.
- The rows marked "Won" are just the winning bids, and add up to what the winners owe.
- A row has an address only if its bid won. The seller's file has every bidder's name and each winner's address. Anyone else's has only their own, with "Bidder 2" and no address on other people's bids.

**Also**
- The CSV file is named after the cell's title, or its first 200 bytes. It's in UTF-8 with a byte-order mark and CR LF.
- Its columns are Bid, Time, Lot, Amount, Bidder, Email, Automatic and Result. Time is in UTC, as 2027-03-01 09:00:00, Amount has only digits, Automatic is "yes" or "no", and Result is "Won", "Struck out" or blank.
- A field that begins with =, +, - or @ gets an apostrophe in front, even if it's a number. One with a comma, a quote or a line break is quoted.
