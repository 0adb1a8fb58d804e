// How someone's highest bid for a lot is doing.
import ./contest { Contest, Lot }
import ./money { Amount }

pub table Standing | while_open: Str       | once_closed: Str {
  winning          | "Winning"             | "Won"
  side_behind      | "Your side is behind" | "The other side won"
  below_scrap      | "Below scrap value"   | "Below scrap value"
  outbid           | "Outbid"              | "Outbid"
}

// This is for a bid that isn't struck out. No two of those for a lot are equal, so the amount is
// enough to tell whether it's the best.
pub fn standing_of(contest: Contest, lot: Lot, amount: Amount) -> Standing {
  require contest.has(lot)

  spec is_best = contest.best_bid(lot) == some(amount)
  spec is_under_scrap = lot is :part(position) and amount < contest.parts[position].scrap
  spec side_leads = (lot is :whole) == (contest.leader() is :whole)
  claim (result is :winning) == (is_best and contest.is_winning(lot))
  claim (result is :side_behind) == (is_best and not is_under_scrap and not side_leads)
  claim (result is :below_scrap) == (is_best and is_under_scrap)
  claim (result is :outbid) == (not is_best)

  if contest.best_bid(lot) != some(amount) { return :outbid }
  if lot is :part(position) and not contest.parts[position].has_buyer() { return :below_scrap }
  if contest.is_winning(lot) { :winning } else { :side_behind }
}
