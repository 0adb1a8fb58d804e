// The two sides of a sale, with who leads and what the other side needs.
import icons { Icon }
import ../../share/contest { Contest, Side }
import ../../share/money { dollars }
import ../../src/sales { SaleView }
import ./contest_bars { Bar }
import ./wording { OwnBid, verdict }

pub view ContestCard(sale: SaleView) {
  live contest = sale.contest
  live is_closed = sale.closed_at is not none

  <div class="card contest">
    <header>
      <h2 role="status">{verdict(@contest, @is_closed)}</h2>
      <p class="muted">
        "{sale.bid_count.with_noun("bid", "bids")} from {sale.bidder_count.with_noun("bidder", "bidders")}"
      </p>
    </header>
    <SideRow sale={sale} side={:whole} title="Best whole bid" total={@contest.whole_bid}>
      if sale.whole.best_bidder is some(bidder) {
        <span class="bidder">{bidder}</span>
      } else {
        <span>"No bids for the whole cell"</span>
      }
      if sale.whole.my_bid is some(amount) {
        <span>
          "Your bid: "
          <OwnBid contest={@contest} lot={:whole} amount={amount} is_closed={@is_closed}/>
        </span>
      }
    </SideRow>
    <SideRow sale={sale} side={:parts} title="Sum of the parts" total={@contest.parts_total()}>
      <span><i class="swatch"></i>"{dollars(total_in_bids(@contest))} in bids"</span>
      <span>
        <i class="swatch scrap"></i>
        "{dollars(@contest.parts_total() - total_in_bids(@contest))} in scrap"
      </span>
    </SideRow>
    <p class="rule muted">
      "Each part counts for its best bid, or its scrap value if that's higher. A tie goes to the whole bid."
    </p>
  </div>
}

fn total_in_bids(contest: Contest) -> Int {
  contest.parts.filter(part => part.has_buyer()).sum(part => part.value())
}

view SideRow(sale: SaleView, side: Side, title: Str, total: Int?, children: view()) {
  live needs = sale.contest.needs(side)

  <div class="side-row for-{side.name}">
    <div>
      <h3>{title}</h3>
      <p class="total">{total.map(amount => dollars(amount)) else "No bid"}</p>
    </div>
    <div>
      <Bar side={side} contest={sale.contest} listing={sale.listing}/>
      <p class="legend muted">children()</p>
    </div>
    <div class="side-state">
      if @needs == 0 {
        <p class="leads">
          <Icon name={icons.circle_check}/>
          if sale.closed_at is none { "In the lead" } else { "Won" }
        </p>
      } else if sale.closed_at is not none {
        <p class="muted">"Fell {dollars(@needs)} short"</p>
      } else {
        <p class="needs">"Needs " <strong>{dollars(@needs)}</strong> " more"</p>
      }
    </div>
  </div>
}
