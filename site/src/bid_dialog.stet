// Where a buyer places a bid, and sees what it would do first.
import widgets/dialog
import widgets/toasts
import ../../share/contest { Contest, Lot }
import ../../share/money { Amount, dollars }
import ../../share/standing { standing_of }
import ../../src/bids
import ../../src/sales { SaleView }
import ./contest_bars { Comparison }
import ./typed_amount
import ./wording { view_of }

pub view BidDialog(sale: SaleView, lot: Lot, on.close) {
  var bid_text = ""
  live typed = typed_amount.read(@bid_text)
  live contest = sale.contest
  live has_best_bid = view_of(sale, lot).my_bid is some(mine) and @contest.best_bid(lot) == mine
  live title = if lot is :whole { "the whole cell" } else { lot.name_in(sale.listing) }
  live would_be = if @typed is some(amount) and amount > (@contest.best_bid(lot) else 0) {
    @contest.with_bid(lot, amount)
  } else {
    @contest
  }

  action place(amount: Text) {
    skip if running

    bid = typed_amount.require_in("amount", amount)
    _ = await Server.bids.place(sale.id, lot, bid)
    toasts.show("Your bid of {dollars(bid)} is in.", kind: :success)
    await on.close()
  }

  <dialog.Dialog aria-label="Bid on {@title}" class="bid-dialog" on.close={on.close()}>
    <form on.submit={place(form)}>
      <hgroup>
        <h2>"Bid on {@title}"</h2>
        <p>{going_price(sale, lot, is_mine: @has_best_bid)}</p>
      </hgroup>
      <div>
        <label>
          "Your bid ($)"
          <input
            name="amount"
            aria-label="Your bid ($)"
            inputmode="numeric"
            autocomplete="off"
            value={edit @bid_text}
            data-never-store=""
            autofocus
          />
          <small>"In whole dollars. A bid can't be taken back."</small>
        </label>
      </div>
      if @has_best_bid and @contest.is_winning(lot) {
        <p class="muted">"You're already winning. A higher bid would only widen your lead."</p>
      } else {
        <Suggestions
          contest={@contest}
          lot={lot}
          has_best_bid={@has_best_bid}
          on.pick={@bid_text = "{value}"}
        />
      }
      <Comparison contest={@would_be} listing={sale.listing}/>
      if sale.closed_at is not none {
        <p class="alert danger" role="status">"The seller has just closed this sale."</p>
      } else if sale.bid_refusal is some(reason) {
        <p class="alert danger" role="status">{reason}</p>
      } else {
        <Forecast contest={@contest} lot={lot} typed={@typed}/>
      }
      <footer>
        <button class="primary" disabled={not sale.may_bid}>
          if @typed is some(amount) { "Bid {dollars(amount)}" } else { "Place bid" }
        </button>
        <button type="button" on.click={on.close()}>"Cancel"</button>
      </footer>
    </form>
  </dialog.Dialog>
}

fn going_price(sale: SaleView, lot: Lot, is_mine: Bool) -> Text {
  contest = sale.contest
  whose = if is_mine { "yours, at " } else { "" }
  best = contest.best_bid(lot).map(amount => "The best bid is {whose}{dollars(amount)}.")
    else if sale.strike_count == 0 { "Nobody has bid yet." } else { "There's no bid to beat." }
  match lot {
    :whole => "{best} The parts add up to {dollars(contest.parts_total())}."
    :part(position) => "{best} Its scrap value is {dollars(contest.parts[position].scrap)}."
  }
}

view Suggestions(contest: Contest, lot: Lot, has_best_bid: Bool, on.pick: Amount) {
  // Anything under a part's scrap value can't win, so that isn't worth suggesting.
  live scrap = if lot is :part(position) { contest.parts[position].scrap } else { 0 }
  live lowest = contest.least_bid(lot).map(least => Amount(max(least, @scrap)))
  live to_win = contest.bid_to_win(lot)

  // Someone whose bid is already waiting on the others gains nothing by adding $1 to it.
  live is_waiting = has_best_bid and (contest.best_bid(lot) else 0) >= @scrap

  <div class="row suggestions">
    if @to_win is some(amount) {
      <button type="button" on.click={on.pick(amount)}>
        <strong>{dollars(amount)}</strong>
        " wins as things stand"
      </button>
    } else {
      <p class="muted">"No single bid can win as things stand."</p>
    }
    if lot is :part(_) and not @is_waiting and @lowest != @to_win and @lowest is some(amount) {
      <button type="button" on.click={on.pick(amount)}>
        <strong>{dollars(amount)}</strong>
        " wins if others add the rest"
      </button>
    }
  </div>
}

// A bid of this many times what it takes to win may have a digit too many. A first bid isn't
// questioned, since it's often far above the scrap value.
const suspicious_multiple = 5

view Forecast(contest: Contest, lot: Lot, typed: Amount?) {
  <div class="forecast" role="status">
    if typed is some(amount) {
      (tone, words) = forecast(contest, lot, amount)
      <p class="alert {tone}">{words}</p>
      if contest.best_bid(lot) is not none
          and contest.bid_to_win(lot) is some(to_win)
          and amount >= to_win * suspicious_multiple {
        <p class="alert warning">
          "Check the amount. It's far above the {dollars(to_win)} that would win now."
        </p>
      }
    }
  </div>
}

// What a bid would do, and the tone to say that in.
fn forecast(contest: Contest, lot: Lot, amount: Amount) -> (Literal, Text) {
  least = contest.least_bid(lot)
    else return ("danger", "The best bid is already the most that a bid can be.")
  if amount < least {
    return ("danger", "It takes at least {dollars(least)} to beat the best bid.")
  }

  next = contest.with_bid(lot, amount)
  needs = dollars(next.needs(lot.side()))
  match standing_of(next, lot, amount) {
    :winning => ("success", "You'd win if the sale closed with this bid.")
    :below_scrap => ("warning", "That's under its scrap value, so it can't win or help your side.")
    else => ("warning", "You'd have the best bid, but your side would still need {needs} more.")
  }
}
