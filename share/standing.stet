// How someone's highest bid for a lot is doing.
import ./contest { Contest, Lot }
import ./money { Amount }

pub table Standing | while_open: Str       | once_closed: Str {
  winning          | "Winning"             | "Won"
  side_behind      | "Your side is behind" | "The other side won"
  below_scrap      | "Below scrap value"   | "Below scrap value"
  outbid           | "Outbid"              | "Outbid"
}

// No two bids for a lot are equal, so the amount is enough to tell whether it's the best.
pub fn standing_of(contest: Contest, lot: Lot, amount: Amount) -> Standing {
  require contest.has(lot)
  claim (result is :winning) == (contest.best_bid(lot) == some(amount) and contest.is_winning(lot))

  if contest.best_bid(lot) != some(amount) { return :outbid }
  if lot is :part(position) and not contest.parts[position].has_buyer() { return :below_scrap }
  if contest.is_winning(lot) { :winning } else { :side_behind }
}
