// Where a seller sees who would get what, and closes the sale.
import calls
import widgets/dialog
import ../../share/contest { Award }
import ../../share/money { dollars }
import ../../src/closing
import ../../src/sales { SaleView }
import ./sale_lots { view_of }
import ./wording { outcome }

// The dialog shows the whole result, so only a bid or a strike that comes after it opens is news.
pub view CloseDialog(sale: SaleView, on.close) {
  live on_bids = calls.deciding_on(sale.bid_count)
  live on_strikes = calls.deciding_on(sale.strike_count)
  var takes_late_bids = false

  action close_sale() {
    skip if running

    if @takes_late_bids {
      await Server.closing.close_regardless(sale.id)
    } else {
      await Server.closing.close(sale.id, @on_bids.seen, @on_strikes.seen)
    }

    await on.close()
  }

  <dialog.AlertDialog aria-label="Close this sale?" on.close={on.close()}>
    <form on.submit={close_sale()}>
      <hgroup>
        <h2>"Close this sale?"</h2>
        <p>"The cell will go {outcome(sale.contest)}. Bidding ends, and can't be reopened."</p>
      </hgroup>
      <Awards sale={sale}/>
      <label>
        <input type="checkbox" checked={edit @takes_late_bids}/>
        "Close even if a last-moment bid changes this"
      </label>
      <footer>
        <button class="primary">"Close the sale"</button>
        <button type="button" autofocus on.click={on.close()}>"Keep it open"</button>
      </footer>
    </form>
  </dialog.AlertDialog>
}

// Who gets what, and for how much.
view Awards(sale: SaleView) {
  <ul class="list awards">
    for i, award in sale.contest.awards() key i {
      <li>
        <div>
          <span>{award.lot.name_in(sale.listing)}</span><small>{recipient(sale, award)}</small>
        </div>
        <strong class="number">{dollars(award.price)}</strong>
      </li>
    }
  </ul>
}

fn recipient(sale: SaleView, award: Award) -> Text {
  if award.is_scrapped { return "Scrap" }
  view_of(sale, award.lot).best_bidder else panic("a lot that's sold has a bidder")
}
