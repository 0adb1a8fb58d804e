// How the screens put a contest into words.
import ../../share/contest { Contest, Lot }
import ../../share/money { Amount, dollars }
import ../../share/standing { Standing, standing_of }
import ../../src/sales { SaleView }

// How the cell goes, as in "whole for $5,000".
pub fn outcome(contest: Contest) -> Text {
  way = if contest.leader() is :whole {
    "whole"
  } else if contest.parts.any(part => part.has_buyer()) {
    "in parts"
  } else {
    "to scrap"
  }

  "{way} for {dollars(contest.proceeds())}"
}

pub fn verdict(contest: Contest) -> Text {
  "If it closed now, this cell would go {outcome(contest)}."
}

table tone_of(standing: Standing) -> Literal {
  :winning => "success"
  :outbid  => "danger"
  else     => "warning"
}

pub view StandingBadge(sale: SaleView, lot: Lot, my_bid: Amount?) {
  amount = my_bid else return
  standing = standing_of(sale.contest, lot, amount)

  <span class="badge {tone_of(standing)}">{standing.while_open}</span>
}
