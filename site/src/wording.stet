// How the screens put a contest into words.
import ../../share/contest { Contest, Lot }
import ../../share/money { Amount, dollars }
import ../../share/standing { Standing, standing_of }

// How the cell goes, as in "whole for $5,000".
pub fn outcome(contest: Contest) -> Text {
  way = if contest.leader() is :whole {
    "whole"
  } else if contest.parts.any(part => part.has_buyer()) {
    "in parts"
  } else {
    "to scrap"
  }

  "{way} for {dollars(contest.proceeds())}"
}

pub fn verdict(contest: Contest, is_closed: Bool) -> Text {
  if is_closed { return "This cell went {outcome(contest)}." }
  "If it closed now, this cell would go {outcome(contest)}."
}

pub fn short_verdict(contest: Contest, is_closed: Bool) -> Text {
  if is_closed { return "Went {outcome(contest)}" }
  match contest.leader() {
    :whole => "Parts need {dollars(contest.needs(:parts))} more"
    :parts => "Whole needs {dollars(contest.needs(:whole))} more"
  }
}

pub view StatusBadge(is_closed: Bool, is_paused: Bool) {
  if is_closed {
    <span class="badge">"Closed"</span>
  } else if is_paused {
    <span class="badge warning">"Paused"</span>
  } else {
    <span class="badge success">"Open for bids"</span>
  }
}

table tone_of(standing: Standing) -> Literal {
  :winning => "success"
  :outbid  => "danger"
  else     => "warning"
}

// The user's highest bid for a lot, and how it's doing.
pub view OwnBid(contest: Contest, lot: Lot, amount: Amount, is_closed: Bool) {
  live standing = standing_of(contest, lot, amount)
  live words = if is_closed { @standing.once_closed } else { @standing.while_open }

  <span class="own-bid badge {tone_of(@standing)}">"{dollars(amount)} · {@words}"</span>
}
