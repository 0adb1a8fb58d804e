# Reviews
Each review says what was true at its commit. The bug below has since been fixed, and the owner has answered every question. NOTES.md has the rules as they are now.

## 2027-01-09, a second review, at commit 0c1afee
**One bug was found.** It only affects a buyer whose account has been disabled and enabled again.

Unless it says otherwise, the cell has an Arm, a Controller and a Fixture, with scrap values of $1,200, $300 and $500.

### The bug: a buyer who was outbid while disabled isn't warned after they're enabled
- **Input:** A bids $5,000 on the arm and $400 on the controller. An admin disables A, and B bids $500 on the controller. The admin enables A, who is still winning the arm. B then bids $5,001 on the arm.
- **Right answer:** A is mailed "You've been outbid" for the arm. NOTES.md says that a bidder is mailed when someone else outbids them, "but only once in a sale until they bid again", and A hasn't been mailed at all.
- **What it did:** it sent A no warning, in five minutes with a working relay. A's only mail about the sale came at closing: "None of your bids won." If B's $500 is left out, A is warned at once.

### What was tried
This review looked where the first didn't, on the built server, with Chromium and a mail relay on the same machine.
- **Accounts:** inviting an address that's taken, staff acting on an admin, a reused link, a reset or a demotion during a session, and odd addresses followed into the mail, the deals and the file.
- **Browsers:** nine tabs at once, a restart under an open page, Back after signing out, another person signing in on the same browser, a session that ends under the bid form, bids sent offline or slowly, and a 40-part cell on a phone.
- **Forms and lists:** 16 ways of writing an amount in four locales, one draft edited on two devices, half-typed answers as questions come and go, searches with accents and symbols, and paging through the history as bids arrive.
- **Photos:** 8,000,000 bytes and one more, an empty file, an SVG, and who can fetch one after its sale is taken down and the server restarts.
- **Mail:** a refused address and a deferred one didn't hold up a third. The deferred mail came five minutes later.
- **Size and damage:** the largest listing was edited and opened, and "Your bids" showed 400 such sales in under 2 s. The server refused to start on a data file that was cut short, altered or missing, and started on a linked folder.

Backups weren't tried, since this copy of Stet lacks the tool that `stet deploy docker` needs.

### For the owner to decide
Each of these was seen, and breaks no written rule, but could hurt someone. The worst is first.

1. **Should "Change" on a maximum start in the maximum's box?** A is winning the arm at $1,500, with a maximum of $2,500. A presses "Change" under "Your maximums", types 7000 and presses Enter. The cursor was in "Your bid", so A has bid $7,000 in public and can't take it back, and the maximum is still $2,500. The button did say "Bid $7,000".
2. **Should a new bid be able to cancel the seller's "Bar B from this sale?"** That question, or the one for a strike, goes away when its bid moves off the history's current page. In a cell of ten parts with scrap values of $100, A bids $100 on each with a maximum of $50,000, and B $2,000 on the whole. The seller pressed "Bar" three times, and each time a raise of $10 from B set off ten automatic bids and left only "This page changed before you could answer". For a page's last row, any one bid does it.
3. **Should the form question a maximum that looks mistyped?** It takes $1,800,000 with a bid of $1,500 and gives no warning, apart from repeating the amount on its button. It also reads "2500,000" as $2,500,000, which the box for a scrap value doesn't accept.
4. **Should photos keep the order in which they were chosen?** They're kept in the order in which they finish uploading. An 8 MB photo that was chosen first, with two small ones, came last, and so wasn't the cover. The seller can only mend that by removing the others and adding them again.

## 2027-01-09, at commit 5021179
**No bug was found.**

### What was tried
All of it was on the built server, with a mail relay on the same machine. No spreadsheet was at hand to open a download in.
- **Who wins:** 600 random sales of 40 steps each, with small amounts and many ties, against a model that was written afresh from NOTES.md. They had bids, maximums, strikes and bars. Each accept or refusal, each row of the seller's file and each sale's total agreed. Amounts of $100,000,000 and scrap values of $0 were tried by hand.
- **Strangers, repeats and races:** a visitor's download, another buyer's or an admin's strike, bar or close, a repeated call, and a paused sale. In 20 sales, six callers bid at once while the seller struck and closed, and the file had just the bids by hand that had been accepted.
- **Odd input:** quotes, line breaks, control characters and 4-byte letters in titles, names and questions, followed into the mail and the file. Also repeated and huge part ids, and odd page numbers.
- **Size and restarts:** a strike in a sale of 40,000 bids took 0.3 s. Its 18 MB file came whole at 100 KB/s, and was the same after a kill. Closing mail that was queued during an outage was sent after that restart.
- **The page, in Chromium:** sending a bid twice, closing as bids arrive, striking, downloading twice, ten photos at once, taking a sale down under an open bid form, and reloading with an answer half typed. A rival's page is sent nothing when a maximum is set.

### For the owner to decide
Each of these was seen, and follows the rules as they're written, but could hurt someone. The worst is first. The cell has an Arm, a Controller and a Fixture, with scrap values of $1,200, $300 and $500.

1. **Should a strike be able to show the seller a maximum at no risk?** A bids $2,000 on the whole with a maximum of $18,000. B, a friend or a second account of the seller's, bids $99,999,999 on the arm, so A's $18,000 is bid in full. The seller strikes out B's bid, and the $18,000 stays in the history for anyone to read. B then bids $17,200 on the arm, and A wins at $18,000 in place of $2,000. An honest mistake in a bid shows the maximum to every rival in the same way.
2. **Should striking one bid take away another buyer's win, once their maximum has gone?** C bids $100 on the fixture, A $1,200 on the arm with a maximum of $18,000, and B $14,800 on the whole. A's automatic $14,001 leads. A removes the maximum, and the page's message for that is "The bids that it placed stand." The seller strikes out C's $100, which never counted. A's $14,001 is struck out with it and isn't placed again, so B wins. A is mailed about it.
3. **Should the seller be able to tell two bidders with one name apart?** Two accounts named "Sam Lee" look the same in the seller's history and file, apart from a winner's address. The ticket says that Bidder "identifies who placed it", and only other people's files do that here, by number. A buyer named "You" is also shown to the seller as "You".
4. **Should a buyer be warned before bidding against their own maximum?** A leads with $14,001 on the arm and a maximum of $18,000, and C has $400 on the controller. A types $16,000 for the whole, and the form says "You'd win if the sale closed with this bid." A's own maximum then beats it, and A owes $15,101 for the arm.
5. **Should a buyer be told that their maximum has ended?** An admin disables A and enables them again. A's maximum has gone from the page, and no mail says so.
6. **Should more fields get an apostrophe?** This is NOTES.md's third question. The names `x;=1+1;`, and `=1+1` after a space or a tab, reach the seller's file unquoted and with no apostrophe. Some spreadsheets can be set to split at semicolons or tabs, or to trim spaces.

These gaps were also seen, and README.md or NOTES.md already accepts them:
- A barred bidder, or the seller, can bid through a second account, even one at the same mailbox, such as a+2@example.com.
- A seller with no bids left for the day can't strike out a $100,000,000 bid, so nobody else can bid on that lot until midnight UTC.
- Twelve accounts at one mailbox filled a 256 MB server in 5 seconds, and it then refused their bids for lack of room. Someone else's bid and a close still worked 3 seconds later.
