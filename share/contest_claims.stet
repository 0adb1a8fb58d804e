// What's proved of every contest. None of this runs.
import ./contest { Contest, Lot, PartPrice }
import ./money { Amount }

// This says what a part counts for in its own words, so that a slip in the code can't change both.
spec fn bid_or_scrap(part: PartPrice) -> Int {
  if part.best_bid is some(bid) and bid > part.scrap { bid } else { part.scrap }
}

pub proof fn higher_side_wins_and_ties_go_whole(contest: Contest) {
  spec total = contest.parts.sum(bid_or_scrap)
  claim contest.parts_total() == total
  claim (contest.leader() is :whole) == (contest.whole_bid is some(bid) and bid >= total)
  claim contest.proceeds() == max(contest.whole_bid else 0, total)
}

pub proof fn cell_never_goes_both_ways(contest: Contest, position: Size) {
  require position < contest.parts.size
  claim not (contest.is_winning(:whole) and contest.is_winning(:part(position)))
}

pub proof fn part_goes_to_a_bid_that_reaches_scrap(contest: Contest, position: Size) {
  require position < contest.parts.size

  spec part = contest.parts[position]
  claim contest.is_winning(:part(position))
    == (contest.leader() is :parts and part.best_bid is some(bid) and bid >= part.scrap)
}

pub proof fn seller_gets_at_least_scrap(contest: Contest) {
  claim contest.proceeds() >= contest.parts.sum(part => part.scrap)
}

pub proof fn no_bid_costs_the_seller(contest: Contest, lot: Lot, amount: Amount) {
  require contest.has(lot) and amount > (contest.best_bid(lot) else 0)
  claim contest.with_bid(lot, amount).proceeds() >= contest.proceeds()
}

// A side takes the lead when it adds what it's told that it needs, and not before.
pub proof fn needs_is_exact(contest: Contest, lot: Lot, amount: Amount) {
  require contest.has(lot) and amount > (contest.best_bid(lot) else 0)

  spec next = contest.with_bid(lot, amount)
  spec added = match lot {
    :whole => amount - (contest.whole_bid else 0)
    :part(_) => next.parts_total() - contest.parts_total()
  }

  claim (next.leader() == lot.side()) == (added >= contest.needs(lot.side()))
}

// The suggested bid is accepted and wins, and no lower one does both. If none is suggested, no bid
// does both.
pub proof fn bid_to_win_is_exact(contest: Contest, lot: Lot, amount: Amount) {
  require contest.has(lot)
  claim (amount > (contest.best_bid(lot) else 0) and contest.with_bid(lot, amount).is_winning(lot))
    == (contest.bid_to_win(lot) is some(suggested) and amount >= suggested)
}
