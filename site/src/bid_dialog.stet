// Where a buyer places a bid or sets a maximum, and sees what a bid would do first.
import widgets/dialog
import widgets/toasts
import ../../share/contest { Lot }
import ../../share/money { dollars }
import ../../src/bid_saving { Defeat }
import ../../src/bids
import ../../src/maximums
import ../../src/sales { LotView, SaleView }
import ./bid_advice { BidComparison, Forecast, OwnMaximumWarning, Suggestions, going_price }
import ./bid_entry { Entry, FormBox }
import ./sale_lots { view_of }
import ./typed_amount

pub view BidDialog(sale: SaleView, lot: Lot, main_box: FormBox, on.close) {
  var entry = Entry { main_box }
  var defeat: Defeat? = none
  live own = view_of(sale, lot)
  live request = @entry.request(@own)
  live typed_bid = typed_amount.read(@entry.bid)
  live title = if lot is :whole { "the whole cell" } else { lot.name_in(sale.listing) }

  action send(amount: Text, maximum: Text) {
    skip if running

    @defeat = none
    match @request {
      :place_bid => await place_bid(amount, maximum)
      :set_maximum => await set_maximum(maximum)
    }
  }

  fn place_bid(amount: Text, maximum: Text) {
    bid = typed_amount.require_in("amount", amount)
    most = if maximum.is_blank() { none } else { some(typed_amount.require_in("maximum", maximum)) }
    reply = await Server.bids.place(sale.id, lot, bid, most)
    await finish(reply, "Your bid of {dollars(bid)} is in.")
  }

  fn set_maximum(maximum: Text) {
    most = typed_amount.require_in("maximum", maximum)
    reply = await Server.maximums.set(sale.id, lot, most)
    await finish(reply, "Your maximum of {dollars(most)} is set.")
  }

  // A buyer who has been beaten stays here, to read that and try again.
  fn finish(reply: Defeat?, success: Text) {
    if reply is none {
      toasts.show(success, kind: :success)
      await on.close()
    } else {
      @defeat = reply
      @entry.clear()
      if main_box is :maximum { Window.focus("maximum") }
    }
  }

  <dialog.Dialog aria-label="Bid on {@title}" class="bid-dialog" on.close={on.close()}>
    <form on.submit={send(form)}>
      <hgroup>
        <h2>"Bid on {@title}"</h2>
        <p>{going_price(sale, lot)}</p>
      </hgroup>
      <OwnMaximumWarning sale={sale} lot={lot}/>
      if @defeat is some(defeat) {
        <p class="alert warning defeat" role="alert">{defeat_words(defeat, lot)}</p>
      }
      <div>
        <label>
          "Your bid ($)"
          <input
            name="amount"
            aria-label="Your bid ($)"
            inputmode="numeric"
            autocomplete="off"
            value={edit @entry.bid}
            data-never-store=""
            autofocus={main_box is :bid}
          />
          <small>
            "In whole dollars. A bid can't be taken back, and a maximum may answer it at once."
          </small>
        </label>
      </div>
      <Suggestions sale={sale} lot={lot} on.pick={@entry.fill_main_box(value)}/>
      <MaximumField text={edit @entry.maximum} own={@own} has_autofocus={main_box is :maximum}/>
      <BidComparison sale={sale} lot={lot} typed={@typed_bid}/>
      <Forecast sale={sale} lot={lot} typed={@typed_bid}/>
      <footer>
        <button class="primary" disabled={not sale.may_bid}>{@entry.button_words(@request)}</button>
        <button type="button" on.click={on.close()}>"Cancel"</button>
      </footer>
    </form>
  </dialog.Dialog>
}

fn defeat_words(defeat: Defeat, lot: Lot) -> Text {
  match defeat {
    :outbid(amount) =>
      "Another buyer's maximum has just beaten you, with an automatic bid of {dollars(amount)}."
    :overtaken(total) => {
      side = if lot is :whole { "the parts" } else { "the whole bid" }
      "A maximum has just beaten you, by taking {side} to {dollars(total)}."
    }
  }
}

view MaximumField(edit text: Text, own: LotView, has_autofocus: Bool) {
  <div>
    <label>
      "Your maximum ($), if you want one"
      <input
        id="maximum"
        name="maximum"
        aria-label="Your maximum ($)"
        inputmode="numeric"
        autocomplete="off"
        value={edit @text}
        data-never-store=""
        autofocus={has_autofocus}
      />
      <small class="maximum-hint">
        if own.my_maximum is some(most) {
          "It's {dollars(most)} now, and stays so if you leave this blank."
        } else {
          "We bid for you up to this, and show it to nobody. If you lose, it's bid in full."
        }
        if own.my_bid is not none { " You can set one with no new bid." }
      </small>
    </label>
  </div>
}
