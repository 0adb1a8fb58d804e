// Where a buyer places a bid, and sees what it would do first.
import widgets/dialog
import widgets/toasts
import ../../share/contest { Contest, Lot }
import ../../share/money { Amount, dollars }
import ../../share/standing { standing_of }
import ../../src/bidding { Defeat }
import ../../src/bids
import ../../src/maximums
import ../../src/sales { LotView, SaleView }
import ./contest_bars { Comparison }
import ./own_maximums
import ./typed_amount
import ./wording { view_of }

// What the form was opened for. A bid can't be taken back, so a form for changing a maximum never
// puts the cursor or an amount in the bid's box.
pub type Purpose = bid | change_maximum

pub view BidDialog(sale: SaleView, lot: Lot, purpose: Purpose, on.close) {
  var bid_text = ""
  var maximum_text = ""
  var defeat: Defeat? = none
  live own = view_of(sale, lot)
  live is_change = purpose is :change_maximum
  live is_maximum_alone = @bid_text.is_blank()
    and (@is_change or (not @maximum_text.is_blank() and @own.my_bid is not none))
  live typed = typed_amount.read(@bid_text)
  live contest = sale.contest
  live has_best_bid = @own.my_bid is some(mine) and @contest.best_bid(lot) == mine
  live faces_own_maximum = own_maximums.may_answer(sale, lot)
  live title = if lot is :whole { "the whole cell" } else { lot.name_in(sale.listing) }
  live would_be = if @typed is some(amount) and amount > (@contest.best_bid(lot) else 0) {
    @contest.with_bid(lot, amount)
  } else {
    @contest
  }

  action place(amount: Text, maximum: Text) {
    skip if running

    @defeat = none
    if @is_maximum_alone {
      most = typed_amount.require_in("maximum", maximum)
      reply = await Server.maximums.set(sale.id, lot, most)
      await finish(reply, "Your maximum of {dollars(most)} is set.")
    } else {
      bid = typed_amount.require_in("amount", amount)
      most = if maximum.is_blank() {
        none
      } else {
        some(typed_amount.require_in("maximum", maximum))
      }

      reply = await Server.bids.place(sale.id, lot, bid, most)
      await finish(reply, "Your bid of {dollars(bid)} is in.")
    }
  }

  // A buyer who has been beaten stays here, to read that and try again.
  fn finish(reply: Defeat?, success: Text) {
    if reply is none {
      toasts.show(success, kind: :success)
      await on.close()
    } else {
      (@defeat, @bid_text, @maximum_text) = (reply, "", "")
      if @is_change { Window.focus("maximum") }
    }
  }

  <dialog.Dialog aria-label="Bid on {@title}" class="bid-dialog" on.close={on.close()}>
    <form on.submit={place(form)}>
      <hgroup>
        <h2>"Bid on {@title}"</h2>
        <p>{going_price(sale, lot, is_mine: @has_best_bid)}</p>
      </hgroup>
      if @faces_own_maximum {
        <p class="alert warning" role="status">
          "Your own maximum on the other side may answer this bid, and raise what you pay."
        </p>
      }
      if @defeat is some(defeat) {
        <p class="alert warning defeat" role="alert">{defeat_words(defeat, lot)}</p>
      }
      <div>
        <label>
          "Your bid ($)"
          <input
            name="amount"
            aria-label="Your bid ($)"
            inputmode="numeric"
            autocomplete="off"
            value={edit @bid_text}
            data-never-store=""
            autofocus={not @is_change}
          />
          <small>
            "In whole dollars. A bid can't be taken back, and a maximum may answer it at once."
          </small>
        </label>
      </div>
      if @has_best_bid and @contest.is_winning(lot) {
        <p class="muted">"You're already winning. A higher bid would only widen your lead."</p>
      } else {
        <Suggestions
          contest={@contest}
          lot={lot}
          has_best_bid={@has_best_bid}
          on.pick={if @is_change { @maximum_text = "{value}" } else { @bid_text = "{value}" }}
        />
      }
      <MaximumField text={edit @maximum_text} own={@own} has_autofocus={@is_change}/>
      <Comparison contest={@would_be} listing={sale.listing}/>
      if sale.closed_at is not none {
        <p class="alert danger" role="status">"The seller has just closed this sale."</p>
      } else if sale.bid_refusal is some(reason) {
        <p class="alert danger" role="status">{reason}</p>
      } else {
        <Forecast
          contest={@contest}
          lot={lot}
          typed={@typed}
          faces_own_maximum={@faces_own_maximum}
        />
      }
      <footer>
        <button class="primary" disabled={not sale.may_bid}>
          {button_words(@typed, typed_amount.read(@maximum_text), @is_maximum_alone)}
        </button>
        <button type="button" on.click={on.close()}>"Cancel"</button>
      </footer>
    </form>
  </dialog.Dialog>
}

fn defeat_words(defeat: Defeat, lot: Lot) -> Text {
  match defeat {
    :outbid(amount) =>
      "Another buyer's maximum has just beaten you, with an automatic bid of {dollars(amount)}."
    :overtaken(total) => {
      side = if lot is :whole { "the parts" } else { "the whole bid" }
      "A maximum has just beaten you, by taking {side} to {dollars(total)}."
    }
  }
}

fn button_words(bid: Amount?, maximum: Amount?, is_maximum_alone: Bool) -> Text {
  match (bid, maximum) {
    (some(amount), some(most)) => "Bid {dollars(amount)}, and up to {dollars(most)}"
    (some(amount), none) => "Bid {dollars(amount)}"
    (none, some(most)) if is_maximum_alone => "Set a maximum of {dollars(most)}"
    (none, none) if is_maximum_alone => "Set maximum"
    else => "Place bid"
  }
}

view MaximumField(edit text: Text, own: LotView, has_autofocus: Bool) {
  <div>
    <label>
      "Your maximum ($), if you want one"
      <input
        id="maximum"
        name="maximum"
        aria-label="Your maximum ($)"
        inputmode="numeric"
        autocomplete="off"
        value={edit @text}
        data-never-store=""
        autofocus={has_autofocus}
      />
      <small class="maximum-hint">
        if own.my_maximum is some(most) {
          "It's {dollars(most)} now, and stays so if you leave this blank."
        } else {
          "We bid for you up to this, and show it to nobody. If you lose, it's bid in full."
        }
        if own.my_bid is not none { " You can set one with no new bid." }
      </small>
    </label>
  </div>
}

fn going_price(sale: SaleView, lot: Lot, is_mine: Bool) -> Text {
  contest = sale.contest
  whose = if is_mine { "yours, at " } else { "" }
  best = contest.best_bid(lot).map(amount => "The best bid is {whose}{dollars(amount)}.")
    else if sale.strike_count == 0 { "Nobody has bid yet." } else { "There's no bid to beat." }
  match lot {
    :whole => "{best} The parts add up to {dollars(contest.parts_total())}."
    :part(position) => "{best} Its scrap value is {dollars(contest.parts[position].scrap)}."
  }
}

view Suggestions(contest: Contest, lot: Lot, has_best_bid: Bool, on.pick: Amount) {
  // Anything under a part's scrap value can't win, so that isn't worth suggesting.
  live scrap = if lot is :part(position) { contest.parts[position].scrap } else { 0 }
  live lowest = contest.least_bid(lot).map(least => Amount(max(least, @scrap)))
  live to_win = contest.bid_to_win(lot)

  // Someone whose bid is already waiting on the others gains nothing by adding $1 to it.
  live is_waiting = has_best_bid and (contest.best_bid(lot) else 0) >= @scrap

  <div class="row suggestions">
    if @to_win is some(amount) {
      <button type="button" on.click={on.pick(amount)}>
        <strong>{dollars(amount)}</strong>
        " wins as things stand"
      </button>
    } else {
      <p class="muted">"No single bid can win as things stand."</p>
    }
    if lot is :part(_) and not @is_waiting and @lowest != @to_win and @lowest is some(amount) {
      <button type="button" on.click={on.pick(amount)}>
        <strong>{dollars(amount)}</strong>
        " wins if others add the rest"
      </button>
    }
  </div>
}

// A bid of this many times what it takes to win may have a digit too many. A first bid isn't
// questioned, since it's often far above the scrap value.
const suspicious_multiple = 5

view Forecast(contest: Contest, lot: Lot, typed: Amount?, faces_own_maximum: Bool) {
  <div class="forecast" role="status">
    if typed is some(amount) {
      (tone, words) = forecast(contest, lot, amount, faces_own_maximum)
      <p class="alert {tone}">{words}</p>
      if contest.best_bid(lot) is not none
          and contest.bid_to_win(lot) is some(to_win)
          and amount >= to_win * suspicious_multiple {
        <p class="alert warning">
          "Check the amount. It's far above the {dollars(to_win)} that would win now."
        </p>
      }
    }
  </div>
}

// What a bid would do, and the tone to say that in.
fn forecast(
  contest: Contest,
  lot: Lot,
  amount: Amount,
  faces_own_maximum: Bool,
) -> (Literal, Text) {
  least = contest.least_bid(lot)
    else return ("danger", "The best bid is already the most that a bid can be.")
  if amount < least {
    return ("danger", "It takes at least {dollars(least)} to beat the best bid.")
  }

  next = contest.with_bid(lot, amount)
  needs = dollars(next.needs(lot.side()))
  match standing_of(next, lot, amount) {
    :winning if faces_own_maximum =>
      ("warning", "This bid would take the lead, but your own maximum may take it back.")
    :winning => ("success", "You'd win if the sale closed with this bid.")
    :below_scrap => ("warning", "That's under its scrap value, so it can't win or help your side.")
    else => ("warning", "You'd have the best bid, but your side would still need {needs} more.")
  }
}
