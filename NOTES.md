# Notes

## Rules that must always hold

### The contest
- Each part counts for its best bid, or for its scrap value where that is higher. The parts' total is the sum of those.
- The cell goes whole if the best whole bid is at least the parts' total, so a tie goes to the whole bid. Otherwise it goes in parts. It never goes both ways.
- In parts, each part goes to its best bidder, or to scrap if nobody bid as much as its scrap value.
- A winner owes the sum of their own winning bids, and nobody else owes anything.
- The seller never gets less than the scrap value of the cell, and no bid ever lowers what they get.
- What a side is told that it needs is enough to take the lead, and a dollar less isn't.

### Bids
- Each new bid beats the current one for the same thing, however old the bidder's screen is.
- Nobody bids after closing.
- Nobody bids on their own cell, or in someone else's name. Only a buyer's own maximum bids for them.
- Nobody who is barred from a sale bids in it.
- Nobody bids, sets a maximum, strikes or asks in a paused sale. An open sale is paused just while its seller is disabled.
- Staff and admins don't bid. Bids from before they got the role stand.
- A bid that breaks none of those, and is within its bidder's allowance for the day, is accepted, with the lot and amount that were sent.
- A bid is saved once, and is never removed. Its lot, amount and bidder never change.
- A sale's counts of bids and bidders, and its best bids, agree with its saved bids.

### Maximums
- Only a buyer who may bid sets a maximum, with a bid or while they have an unstruck one on that lot. It has to beat the lot's best bid and reach its scrap value. If it's refused, so is the bid that was sent with it.
- A buyer's maximums in a sale are all on one side, whole or parts.
- No automatic bid is above its buyer's maximum, and each beats the current bid for its lot.
- The same buyers win as if every maximum were bid in full, with a tie on a lot going to the bid already placed, and then to the earlier maximum.
- Nobody else, not even the seller after closing, learns anything of a maximum except from the bids that it places. "Needs" and "would win" go by bids alone.
- Changing a maximum places no bid by hand, unless the buyer goes to the bid's box and enters one.
- Changing or removing a maximum changes none of its bids, and a later bid leaves the maximum alone. It ends if its buyer is disabled, or made staff or an admin.
- Maximums answer at once after each bid, new maximum, strike or bar. Each places one bid at most, at its final amount, and none if it can't beat its lot's best bid.
  1. On each lot, lower maximums are bid in full, lowest first. The highest then takes or keeps the best bid as cheaply as it can, at scrap value or more. Where the highest are equal, the one set earliest is bid in full, and the others not at all.
  2. Find the side that would win if each lot's highest maximum were bid in full. The other side's are bid in full.
  3. The winning side adds only what it then needs. Parts share that equally, as if a dollar at a time, in turn from the first listed, passing over any with no maximum left.

### Striking out
- Only the seller strikes out a bid or bars a bidder, and only while the sale is open. Neither can be undone.
- A strike or a bar that the seller confirms acts on what its question named, however many bids have arrived.
- A strike ends its bidder's maximum on that lot. A bar strikes out all of that bidder's bids in that sale, and ends all of their maximums in it.
- Either also strikes out every automatic bid that was placed along with or after the first bid that it strikes. The remaining maximums then bid afresh.
- A struck bid never wins or costs its bidder anything. Each lot's best bid is its highest that isn't struck, and a new bid need only beat that.
- Nobody is shown a struck bid as one that they still hold.
- A strike or a bar changes no bidder's number, no bidder's allowance and no count of bidders. The count of bids only rises by those that are placed afresh.

### Sales
- Nobody lists a cell in someone else's name.
- What's for sale, and its scrap values, never change while the sale exists.
- No listing is saved or opened in which two parts share a name, or one is named "Whole cell", ignoring capitals and extra spaces.
- Only the seller closes a sale, and a closed sale never changes.
- Only the seller takes a sale down, and only while it's open and nobody has bid. A struck bid counts as a bid here.

### Mail
- Being disabled never uses up a bidder's warning.

### Downloading the bids
- Anyone who can see a closed sale can download its bids. An open or paused sale has no download.
- The file has each of the sale's bids once, oldest first, with the lot and amount that were saved.
- The rows marked "Won" are just the winning bids, and add up to what the winners owe.
- A row has an address only if its bid won. The file gives its reader no name or address of anyone else's that the sale's page doesn't.
- Downloading changes nothing, and mails nobody.

### Room for everyone
- In a day (UTC), one account adds at most 200 cells, 5,000 bids and 100 questions. A cell counts when its draft is first saved. A refused call doesn't count, and a removal gives nothing back.
- Automatic bids use the allowance of the buyer whose bid or maximum set them off, but are placed even past it. A buyer with none left can't set a maximum.
- No strike or bar adds a bid without using the seller's allowance. Those bids are placed even past it. A seller with none left can't strike or bar until the next day, even where no bid would follow, and is told so. They can still close.

### Who may see and do what
- **A visitor** may only sign in or join.
- **Anyone with an account** may see every sale and its bids, and list their own cells. A member may bid on other people's.
- **A bidder** is known to everyone but the seller only by a number, such as "Bidder 2", which is given afresh in each sale, and is theirs alone throughout it.
- **A question** is seen only by its asker and the seller until it's answered. Then everyone sees it, without the asker's name. Only the seller answers, and an answer never changes.
- **A seller** alone sees and changes their drafts, and sees their bidders' names.
- **A seller and a winner** see each other's email address once the sale has closed.
- **Staff and admins** manage accounts, and so see everyone's name and address. They can't bid, and a sale's page tells them why. Otherwise they have no more rights in a sale than anyone else, apart from disabling those who take part in it.

## Other rules that a user would notice
- Amounts are in whole US dollars, up to $100,000,000, so a bid beats another by $1 or more. Where it would take more than that to win, a bidder is told that no single bid can win.
- The boxes for a bid and a maximum accept "$2,500" and "2500.00".
- A buyer sees their maximums on the sale's page and in "Your bids".
- "Remove" asks first. It says that the maximum's bids stand for now, but that if an earlier bid is struck out, they're struck out too and aren't placed again. Nothing on the page promises more.
- An automatic bid is marked "Automatic" in the history, and is in the sale's count of bids. The losing side's come first, with the parts in the listing's order. A maximum also answers its own buyer's bid on the other side.
- "Bid" opens the bid form in the bid's box, and "Change" in the maximum's. After "Change", a suggested amount goes in the maximum's box, and the cursor goes back there if the maximum is refused or the buyer is beaten.
- While a buyer has a maximum on the other side that's above its lot's best bid, the bid form warns from the start that it may answer and raise what they pay, and never says "You'd win". They may still bid.
- The bid form says that a maximum may answer. If one has just beaten the buyer, on their lot or from the other side, the form stays open and says so.
- A cell has from 2 to 40 parts. A listing that's refused for its parts' names is told the first part at fault. A sale that already has such names carries on, and a draft that has them opens once they've been put right.
- What a seller has typed about a cell stays on their device until they save it, cancel or sign out.
- If a bid arrives or is struck out as the seller is closing, they're shown the new result and asked again, unless they've ticked the box to close regardless.
- A paused sale is left out of the list of open sales and its search. Its page and "Your bids" say "Paused", and don't say why. Enabling its seller resumes it as it was, and nobody is mailed about either.
- A sale that's taken down and opened again has a new address.
- The best bidder may raise their own bid, since their side may still be behind. One person may bid on both sides.
- A bidder is mailed when someone else outbids them, or takes the lead from a bid of theirs that was winning, but only once in a sale until they bid again or are mailed about a strike. That goes by the result once maximums have answered, and the buyer who has just acted is never warned. Setting a maximum counts as bidding again, and an automatic bid doesn't. Someone who is disabled isn't warned, and enabling them mails nothing. An upgrade gives nobody a fresh warning. Everyone who bid is mailed when it closes, unless their account is disabled. A warning that's still waiting to be sent is dropped once its reader bids again or the sale closes. Any mail is given up if the relay refuses it, or is down for three days.
- The seller confirms each strike and each bar, and is told what it does to maximums and automatic bids, whether or not there are any. The question stays until it's answered. If what it named can no longer be done, the seller is told why, and nothing changes. A struck bid stays in the history, marked "Struck out" for everyone. A bar is on one account, which may still ask questions, and bid in other sales. Only the seller and that bidder are told of it.
- A strike or a bar sends one mail to its bidder, and one to anyone else who starts or stops winning a lot because of it, once maximums have bid afresh, unless their account is disabled. That replaces any warning that's still waiting for them in that sale, and they can then be warned afresh. It's never dropped for a later mail, so it says how things stood just after the strike.
- "Download the bids" gives a CSV file that's named after the cell's title, or its first 200 bytes. It's in UTF-8 with a byte-order mark and CR LF. Its columns are Bid, Time, Lot, Amount, Bidder, Email, Automatic and Result. Time is in UTC, as 2027-03-01 09:00:00, Amount has only digits, Automatic is "yes" or "no", and Result is "Won", "Struck out" or blank. A field that begins with =, +, - or @ gets an apostrophe in front, even if it's a number, and one with a comma, a quote or a line break is quoted.
- A cell has up to 8 photos of up to 8 MB each, which are fixed when its sale opens, including any that has just arrived from the seller's other device. One account can keep 2,000 of them, or 2 GB.
- A buyer can have 3 unanswered questions in a sale. A question is mailed to the seller, and its answer to the asker. Questions end at closing, and are deleted if the sale is taken down.

### Decided by the owner
- **There is no deadline.** A sale is open until its seller closes it, and a buyer can leave a maximum.
- **The bids that follow a strike or a bar are limited** by the seller's daily allowance, as "Room for everyone" says.
- **A maximum can't equal the bid that's sent with it.** That bid becomes the lot's best, and a maximum has to beat the best.
- **A maximum that has been reached or passed stays,** since a strike can give it room again. So it's still shown, and its buyer has to remove it before setting one on the other side.
- **The whole cell's scrap value is the sum of its parts'.** A maximum for the whole has to reach it.
- **A maximum that's changed counts as set at that moment.**
- **A buyer can remove a maximum until the sale closes,** even while it's paused or they have no bids left for the day.
- **A buyer can't take back a bid.** The bid form repeats the amount, and warns of a raise that's five times what would win.
- **A bid may be less than a part's scrap value.** It can't win, and the bidder is told so first. They get no mail when their side loses the lead. A bid that equals the scrap value wins the part.
- **Anyone with an account may sell.** A cell belongs to the one account that listed it, so a colleague can't close the sale, and nor can staff. Disabling an account leaves its bids standing.
- **The daily allowances stay as they are,** at about 20 MB of rows at most. Someone with many accounts can still fill the server's memory, and then nobody can bid or close. Letting people in only by invitation would stop that (share/joining.stet).
- **A photo keeps its location.** Every member gets the file as it was uploaded, and the seller is told so.
- **Only the seller's download names other bidders, or has their addresses.** Anyone else's has "Bidder 2" and no address on other people's bids.
- **A buyer's own rows in a download have their name,** and their address where they won.
- **No more fields get an apostrophe.** README.md gives the limit.
- A strike can uncover a maximum, and can take away the bids of one that has been removed. README.md gives both limits.
- Two bidders with one name look the same to the seller, and a buyer named "You" is shown as "You".
- A buyer isn't mailed when their maximum ends because they were disabled.
- A maximum that looks mistyped gets no warning, and "2500,000" is read as $2,500,000.
- Photos are kept in the order in which they finish uploading.
