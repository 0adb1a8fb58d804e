// Finding a lot in what the server sends about a sale.
import ../../share/contest { Lot }
import ../../src/sales { LotView, SaleView }

pub fn view_of(sale: SaleView, lot: Lot) -> LotView {
  if lot is :part(position) { sale.parts[position] } else { sale.whole }
}

// Whether the lot's best bid is the user's.
pub fn holds_best_bid(sale: SaleView, lot: Lot) -> Bool {
  view_of(sale, lot).my_bid is some(mine) and sale.contest.best_bid(lot) == mine
}
