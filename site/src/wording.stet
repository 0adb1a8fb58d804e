// How the screens put a contest into words.
import ../../share/contest { Contest, Lot }
import ../../share/money { Amount, dollars }
import ../../share/standing { Standing, standing_of }

// How the cell goes, as in "whole for $5,000".
pub fn outcome(contest: Contest) -> Text {
  way = if contest.leader() is :whole {
    "whole"
  } else if contest.parts.any(part => part.has_buyer()) {
    "in parts"
  } else {
    "to scrap"
  }

  "{way} for {dollars(contest.proceeds())}"
}

pub fn verdict(contest: Contest) -> Text {
  "If it closed now, this cell would go {outcome(contest)}."
}

table tone_of(standing: Standing) -> Literal {
  :winning => "success"
  :outbid  => "danger"
  else     => "warning"
}

// The user's highest bid for a lot, and how it's doing.
pub view OwnBid(contest: Contest, lot: Lot, amount: Amount) {
  live standing = standing_of(contest, lot, amount)

  <span class="own-bid badge {tone_of(@standing)}">
    "{dollars(amount)} · {@standing.while_open}"
  </span>
}
