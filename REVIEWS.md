# Reviews

## 2027-01-09, at commit 5021179
**No bug was found.**

### What was tried
All of it was on the built server, with a mail relay on the same machine. No spreadsheet was at hand to open a download in.
- **Who wins:** 600 random sales of 40 steps each, with small amounts and many ties, against a model that was written afresh from NOTES.md. They had bids, maximums, strikes and bars. Each accept or refusal, each row of the seller's file and each sale's total agreed. Amounts of $100,000,000 and scrap values of $0 were tried by hand.
- **Strangers, repeats and races:** a visitor's download, another buyer's or an admin's strike, bar or close, a repeated call, and a paused sale. In 20 sales, six callers bid at once while the seller struck and closed, and the file had just the bids by hand that had been accepted.
- **Odd input:** quotes, line breaks, control characters and 4-byte letters in titles, names and questions, followed into the mail and the file. Also repeated and huge part ids, and odd page numbers.
- **Size and restarts:** a strike in a sale of 40,000 bids took 0.3 s. Its 18 MB file came whole at 100 KB/s, and was the same after a kill. Closing mail that was queued during an outage was sent after that restart.
- **The page, in Chromium:** sending a bid twice, closing as bids arrive, striking, downloading twice, ten photos at once, taking a sale down under an open bid form, and reloading with an answer half typed. A rival's page is sent nothing when a maximum is set.

### For the owner to decide
Each of these was seen, and follows the rules as they're written, but could hurt someone. The worst is first. The cell has an Arm, a Controller and a Fixture, with scrap values of $1,200, $300 and $500.

1. **Should a strike be able to show the seller a maximum at no risk?** A bids $2,000 on the whole with a maximum of $18,000. B, a friend or a second account of the seller's, bids $99,999,999 on the arm, so A's $18,000 is bid in full. The seller strikes out B's bid, and the $18,000 stays in the history for anyone to read. B then bids $17,200 on the arm, and A wins at $18,000 in place of $2,000. An honest mistake in a bid shows the maximum to every rival in the same way.
2. **Should striking one bid take away another buyer's win, once their maximum has gone?** C bids $100 on the fixture, A $1,200 on the arm with a maximum of $18,000, and B $14,800 on the whole. A's automatic $14,001 leads. A removes the maximum, and the page's message for that is "The bids that it placed stand." The seller strikes out C's $100, which never counted. A's $14,001 is struck out with it and isn't placed again, so B wins. A is mailed about it.
3. **Should the seller be able to tell two bidders with one name apart?** Two accounts named "Sam Lee" look the same in the seller's history and file, apart from a winner's address. The ticket says that Bidder "identifies who placed it", and only other people's files do that here, by number. A buyer named "You" is also shown to the seller as "You".
4. **Should a buyer be warned before bidding against their own maximum?** A leads with $14,001 on the arm and a maximum of $18,000, and C has $400 on the controller. A types $16,000 for the whole, and the form says "You'd win if the sale closed with this bid." A's own maximum then beats it, and A owes $15,101 for the arm.
5. **Should a buyer be told that their maximum has ended?** An admin disables A and enables them again. A's maximum has gone from the page, and no mail says so.
6. **Should more fields get an apostrophe?** This is NOTES.md's third question. The names `x;=1+1;`, and `=1+1` after a space or a tab, reach the seller's file unquoted and with no apostrophe. Some spreadsheets can be set to split at semicolons or tabs, or to trim spaces.

These gaps were also seen, and README.md or NOTES.md already accepts them:
- A barred bidder, or the seller, can bid through a second account, even one at the same mailbox, such as a+2@example.com.
- A seller with no bids left for the day can't strike out a $100,000,000 bid, so nobody else can bid on that lot until midnight UTC.
- Twelve accounts at one mailbox filled a 256 MB server in 5 seconds, and it then refused their bids for lack of room. Someone else's bid and a close still worked 3 seconds later.
