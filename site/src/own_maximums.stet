// The user's maximums in a sale.
import widgets/dialog
import widgets/toasts
import ../../share/contest { Lot }
import ../../share/money { dollars }
import ../../src/maximums
import ../../src/sales { SaleView }
import ./sale_lots { view_of }

fn lots_with_maximums(sale: SaleView) -> List<Lot> {
  lots = [Lot.whole] + List.filled_by(sale.parts.size, position => Lot.part(position))
  lots.filter(lot => view_of(sale, lot).my_maximum is not none)
}

fn is_reached(sale: SaleView, lot: Lot) -> Bool {
  (view_of(sale, lot).my_maximum else 0) <= (sale.contest.best_bid(lot) else 0)
}

// Whether one of them is on the other side from this lot, and can still rise. It may then outbid
// its own buyer.
pub fn may_bid_against(sale: SaleView, lot: Lot) -> Bool {
  lots_with_maximums(sale).any(other => other.side() != lot.side() and not is_reached(sale, other))
}

pub view OwnMaximums(sale: SaleView, on.change: Lot) {
  live lots = lots_with_maximums(sale)

  action remove(lot: Lot) {
    queue if running

    title = "Remove your maximum for {lot.name_in(sale.listing)}?"
    detail = "The bids that it has placed stand for now. But if an earlier bid is struck out, they're struck out too, and aren't placed again."
    if await dialog.confirm(title, detail: detail, accept: "Remove it", is_destructive: true) {
      await Server.maximums.remove(sale.id, lot)
      toasts.show("Your maximum is removed.")
    }
  }

  if @lots.is_empty() { return }

  <section class="maximums">
    <hgroup>
      <h2>"Your maximums"</h2>
      <p>"Only you can see these."</p>
    </hgroup>
    <ul class="list">
      for lot in @lots key lot {
        name = lot.name_in(sale.listing)
        maximum = view_of(sale, lot).my_maximum else continue
        <li>
          <div>
            <span>{name}</span>
            if is_reached(sale, lot) {
              <small>"The bidding has reached it."</small>
            }
          </div>
          <strong class="number">{dollars(maximum)}</strong>
          if sale.may_bid {
            <button
              class="small"
              aria-label="Change your maximum for {name}"
              on.click={on.change(lot)}
            >
              "Change"
            </button>
          }
          if sale.may_remove_maximum {
            <button
              class="small"
              aria-label="Remove your maximum for {name}"
              on.click={remove(lot)}
            >
              "Remove"
            </button>
          }
        </li>
      }
    </ul>
  </section>
}
