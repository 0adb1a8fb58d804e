// What the bid form tells a buyer about a lot, and about the bid that they've typed.
import ../../share/contest { Contest, Lot }
import ../../share/money { Amount, dollars }
import ../../share/standing { standing_of }
import ../../src/sales { SaleView }
import ./contest_bars { Comparison }
import ./own_maximums
import ./sale_lots { holds_best_bid }

pub fn going_price(sale: SaleView, lot: Lot) -> Text {
  contest = sale.contest
  whose = if holds_best_bid(sale, lot) { "yours, at " } else { "" }
  best = contest.best_bid(lot).map(amount => "The best bid is {whose}{dollars(amount)}.")
    else if sale.strike_count == 0 { "Nobody has bid yet." } else { "There's no bid to beat." }
  match lot {
    :whole => "{best} The parts add up to {dollars(contest.parts_total())}."
    :part(position) => "{best} Its scrap value is {dollars(contest.parts[position].scrap)}."
  }
}

pub view OwnMaximumWarning(sale: SaleView, lot: Lot) {
  if own_maximums.may_bid_against(sale, lot) {
    <p class="alert warning" role="status">
      "Your own maximum on the other side may answer this bid, and raise what you pay."
    </p>
  }
}

pub view Suggestions(sale: SaleView, lot: Lot, on.pick: Amount) {
  live has_best_bid = holds_best_bid(sale, lot)

  if @has_best_bid and sale.contest.is_winning(lot) {
    <p class="muted">"You're already winning. A higher bid would only widen your lead."</p>
  } else {
    <AmountButtons
      contest={sale.contest}
      lot={lot}
      has_best_bid={@has_best_bid}
      on.pick={on.pick(value)}
    />
  }
}

view AmountButtons(contest: Contest, lot: Lot, has_best_bid: Bool, on.pick: Amount) {
  // Anything under a part's scrap value can't win, so that isn't worth suggesting.
  live scrap = if lot is :part(position) { contest.parts[position].scrap } else { 0 }
  live lowest = contest.least_bid(lot).map(least => Amount(max(least, @scrap)))
  live to_win = contest.bid_to_win(lot)

  // Someone whose bid is already waiting on the others gains nothing by adding $1 to it.
  live is_waiting = has_best_bid and (contest.best_bid(lot) else 0) >= @scrap

  <div class="row suggestions">
    if @to_win is some(amount) {
      <button type="button" on.click={on.pick(amount)}>
        <strong>{dollars(amount)}</strong>
        " wins as things stand"
      </button>
    } else {
      <p class="muted">"No single bid can win as things stand."</p>
    }
    if lot is :part(_) and not @is_waiting and @lowest != @to_win and @lowest is some(amount) {
      <button type="button" on.click={on.pick(amount)}>
        <strong>{dollars(amount)}</strong>
        " wins if others add the rest"
      </button>
    }
  </div>
}

// The two sides as they would be with this bid, or as they are if it wouldn't be accepted.
pub view BidComparison(sale: SaleView, lot: Lot, typed: Amount?) {
  live would_be = if typed is some(amount) and amount > (sale.contest.best_bid(lot) else 0) {
    sale.contest.with_bid(lot, amount)
  } else {
    sale.contest
  }

  <Comparison contest={@would_be} listing={sale.listing}/>
}

// What this bid would do, or why the user can no longer bid.
pub view Forecast(sale: SaleView, lot: Lot, typed: Amount?) {
  if sale.closed_at is not none {
    <p class="alert danger" role="status">"The seller has just closed this sale."</p>
  } else if sale.bid_refusal is some(reason) {
    <p class="alert danger" role="status">{reason}</p>
  } else {
    <div class="forecast" role="status">
      if typed is some(amount) {
        (tone, words) = forecast(sale, lot, amount)
        <p class="alert {tone}">{words}</p>
        <SlipWarning contest={sale.contest} lot={lot} amount={amount}/>
      }
    </div>
  }
}

// A bid of this many times what it takes to win may have a digit too many. A first bid isn't
// questioned, since it's often far above the scrap value.
const suspicious_multiple = 5

view SlipWarning(contest: Contest, lot: Lot, amount: Amount) {
  if contest.best_bid(lot) is not none
      and contest.bid_to_win(lot) is some(to_win)
      and amount >= to_win * suspicious_multiple {
    <p class="alert warning">
      "Check the amount. It's far above the {dollars(to_win)} that would win now."
    </p>
  }
}

// What a bid would do, and the tone to say that in.
fn forecast(sale: SaleView, lot: Lot, amount: Amount) -> (Literal, Text) {
  contest = sale.contest
  least = contest.least_bid(lot)
    else return ("danger", "The best bid is already the most that a bid can be.")
  if amount < least {
    return ("danger", "It takes at least {dollars(least)} to beat the best bid.")
  }

  next = contest.with_bid(lot, amount)
  needs = dollars(next.needs(lot.side()))
  match standing_of(next, lot, amount) {
    :winning if own_maximums.may_bid_against(sale, lot) =>
      ("warning", "This bid would take the lead, but your own maximum may take it back.")
    :winning => ("success", "You'd win if the sale closed with this bid.")
    :below_scrap => ("warning", "That's under its scrap value, so it can't win or help your side.")
    else => ("warning", "You'd have the best bid, but your side would still need {needs} more.")
  }
}
