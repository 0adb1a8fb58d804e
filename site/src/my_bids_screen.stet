// How each of a buyer's bids is doing, across all sales.
import icons
import ../../share/money { dollars }
import ../../share/standing { standing_of }
import ../../src/catalog { HighestBid, SaleSummary, Stake }
import ./contest_bars { Comparison }
import ./layout { Empty, Shell }
import ./wording { OwnBid, short_verdict }

fn is_winning(sale: SaleSummary, bid: HighestBid) -> Bool {
  standing_of(sale.contest, bid.lot, bid.amount) is :winning
}

fn winning_total(stakes: [Stake]) -> Int {
  stakes.sum(stake => stake.bids.filter(bid => is_winning(stake.sale, bid)).sum(bid => bid.amount))
}

fn losing_count(stakes: [Stake]) -> Int {
  stakes.sum(stake => stake.bids.count(bid => not is_winning(stake.sale, bid)))
}

view MyBidsScreen() at "/bids" in Shell {
  live stakes = await Server.catalog.bidding()
  live in_open = @stakes.filter(stake => not stake.sale.is_closed)
  live in_closed = @stakes.filter(stake => stake.sale.is_closed)

  <title>"Your bids"</title>
  <main class="flow">
    <h1>"Your bids"</h1>
    if @stakes.is_empty() {
      <Empty icon={icons.gavel} title="You haven't bid yet">
        <a href="/">"See what's for sale"</a>
      </Empty>
    } else {
      <dl class="stats">
        <div><dt>"You'd pay if all closed now"</dt><dd>{dollars(winning_total(@in_open))}</dd></div>
        <div><dt>"Open bids not winning"</dt><dd>{losing_count(@in_open)}</dd></div>
        <div><dt>"Won so far"</dt><dd>{dollars(winning_total(@in_closed))}</dd></div>
      </dl>
    }
    <Stakes title="Open sales" stakes={@in_open}/>
    <Stakes title="Closed sales" stakes={@in_closed}/>
  </main>
}

view Stakes(title: Str, stakes: List<Stake>) {
  if stakes.is_empty() { return }

  <section>
    <h2>{title}</h2>
    for stake in stakes key stake.sale.id { <StakeCard sale={stake.sale} bids={stake.bids}/> }
  </section>
}

view StakeCard(sale: SaleSummary, bids: List<HighestBid>) {
  <div class="card stake">
    <div class="stack">
      <hgroup>
        <h3><a href="/sales/{sale.id}">{sale.listing.title}</a></h3>
        <p>
          if sale.is_paused { <span class="badge warning">"Paused"</span> " " }
          {short_verdict(sale.contest, sale.is_closed)}
        </p>
      </hgroup>
      <Comparison contest={sale.contest} listing={sale.listing}/>
    </div>
    <ul class="list">
      if bids.is_empty() {
        <li class="muted">"The seller has struck out all of your bids."</li>
      }
      for bid in bids {
        <li>
          <div>
            {bid.lot.name_in(sale.listing)}
            if bid.maximum is some(most) {
              <small class="maximum">"Your maximum: {dollars(most)}"</small>
            }
            if not sale.is_closed and not is_winning(sale, bid) {
              <small class="to-win">
                if sale.contest.bid_to_win(bid.lot) is some(amount) {
                  "{dollars(amount)} would win"
                } else {
                  "No single bid can win"
                }
              </small>
            }
          </div>
          <OwnBid
            contest={sale.contest}
            lot={bid.lot}
            amount={bid.amount}
            is_closed={sale.is_closed}
          />
        </li>
      }
    </ul>
  </div>
}
