// Where a buyer places a bid, and sees what it would do first.
import widgets/dialog
import widgets/toasts
import ../../share/contest { Lot }
import ../../share/money { Amount, dollars }
import ../../src/bidding { Defeat }
import ../../src/bids
import ../../src/maximums
import ../../src/sales { LotView, SaleView }
import ./bid_advice { BidComparison, Forecast, OwnMaximumWarning, Suggestions, going_price }
import ./sale_lots { view_of }
import ./typed_amount

// What the form was opened for. A bid can't be taken back, so a form for changing a maximum never
// puts the cursor or an amount in the bid's box.
pub type Purpose = bid | change_maximum

pub view BidDialog(sale: SaleView, lot: Lot, purpose: Purpose, on.close) {
  var bid_text = ""
  var maximum_text = ""
  var defeat: Defeat? = none
  live own = view_of(sale, lot)
  live is_change = purpose is :change_maximum
  live is_maximum_alone = @bid_text.is_blank()
    and (@is_change or (not @maximum_text.is_blank() and @own.my_bid is not none))
  live typed = typed_amount.read(@bid_text)
  live title = if lot is :whole { "the whole cell" } else { lot.name_in(sale.listing) }

  action place(amount: Text, maximum: Text) {
    skip if running

    @defeat = none
    if @is_maximum_alone {
      most = typed_amount.require_in("maximum", maximum)
      reply = await Server.maximums.set(sale.id, lot, most)
      await finish(reply, "Your maximum of {dollars(most)} is set.")
    } else {
      bid = typed_amount.require_in("amount", amount)
      most = if maximum.is_blank() {
        none
      } else {
        some(typed_amount.require_in("maximum", maximum))
      }

      reply = await Server.bids.place(sale.id, lot, bid, most)
      await finish(reply, "Your bid of {dollars(bid)} is in.")
    }
  }

  // A buyer who has been beaten stays here, to read that and try again.
  fn finish(reply: Defeat?, success: Text) {
    if reply is none {
      toasts.show(success, kind: :success)
      await on.close()
    } else {
      (@defeat, @bid_text, @maximum_text) = (reply, "", "")
      if @is_change { Window.focus("maximum") }
    }
  }

  <dialog.Dialog aria-label="Bid on {@title}" class="bid-dialog" on.close={on.close()}>
    <form on.submit={place(form)}>
      <hgroup>
        <h2>"Bid on {@title}"</h2>
        <p>{going_price(sale, lot)}</p>
      </hgroup>
      <OwnMaximumWarning sale={sale} lot={lot}/>
      if @defeat is some(defeat) {
        <p class="alert warning defeat" role="alert">{defeat_words(defeat, lot)}</p>
      }
      <div>
        <label>
          "Your bid ($)"
          <input
            name="amount"
            aria-label="Your bid ($)"
            inputmode="numeric"
            autocomplete="off"
            value={edit @bid_text}
            data-never-store=""
            autofocus={not @is_change}
          />
          <small>
            "In whole dollars. A bid can't be taken back, and a maximum may answer it at once."
          </small>
        </label>
      </div>
      <Suggestions sale={sale} lot={lot} on.pick={if @is_change { @maximum_text = "{value}" } else { @bid_text = "{value}" }}/>
      <MaximumField text={edit @maximum_text} own={@own} has_autofocus={@is_change}/>
      <BidComparison sale={sale} lot={lot} typed={@typed}/>
      <Forecast sale={sale} lot={lot} typed={@typed}/>
      <footer>
        <button class="primary" disabled={not sale.may_bid}>
          {button_words(@typed, typed_amount.read(@maximum_text), @is_maximum_alone)}
        </button>
        <button type="button" on.click={on.close()}>"Cancel"</button>
      </footer>
    </form>
  </dialog.Dialog>
}

fn defeat_words(defeat: Defeat, lot: Lot) -> Text {
  match defeat {
    :outbid(amount) =>
      "Another buyer's maximum has just beaten you, with an automatic bid of {dollars(amount)}."
    :overtaken(total) => {
      side = if lot is :whole { "the parts" } else { "the whole bid" }
      "A maximum has just beaten you, by taking {side} to {dollars(total)}."
    }
  }
}

fn button_words(bid: Amount?, maximum: Amount?, is_maximum_alone: Bool) -> Text {
  match (bid, maximum) {
    (some(amount), some(most)) => "Bid {dollars(amount)}, and up to {dollars(most)}"
    (some(amount), none) => "Bid {dollars(amount)}"
    (none, some(most)) if is_maximum_alone => "Set a maximum of {dollars(most)}"
    (none, none) if is_maximum_alone => "Set maximum"
    else => "Place bid"
  }
}

view MaximumField(edit text: Text, own: LotView, has_autofocus: Bool) {
  <div>
    <label>
      "Your maximum ($), if you want one"
      <input
        id="maximum"
        name="maximum"
        aria-label="Your maximum ($)"
        inputmode="numeric"
        autocomplete="off"
        value={edit @text}
        data-never-store=""
        autofocus={has_autofocus}
      />
      <small class="maximum-hint">
        if own.my_maximum is some(most) {
          "It's {dollars(most)} now, and stays so if you leave this blank."
        } else {
          "We bid for you up to this, and show it to nobody. If you lose, it's bid in full."
        }
        if own.my_bid is not none { " You can set one with no new bid." }
      </small>
    </label>
  </div>
}
