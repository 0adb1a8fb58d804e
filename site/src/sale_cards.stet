// Sales as a grid of cards.
import ../../src/catalog { SaleSummary }
import ./contest_bars { Comparison }
import ./drawings { CellDrawing }
import ./wording { short_verdict }

pub view SaleCards(sales: List<SaleSummary>) {
  <ul class="sale-cards">
    for sale in sales { <SaleCard sale={sale}/> }
  </ul>
}

view SaleCard(sale: SaleSummary) {
  live listing = sale.listing

  <li class="card">
    <div class="cover">
      if sale.cover_id is some(photo_id) {
        <img src="/photos/{sale.id}/{photo_id}" alt="" loading="lazy"/>
      } else {
        <CellDrawing listing={@listing} contest={sale.contest}/>
      }
    </div>
    <hgroup>
      <h3><a href="/sales/{sale.id}">{@listing.title}</a></h3>
      <p>"{@listing.group} · {@listing.location}"</p>
    </hgroup>
    <div class="figures"><Comparison contest={sale.contest} listing={@listing}/></div>
    <footer>
      <span class="verdict">{short_verdict(sale.contest, sale.is_closed)}</span>
      <span class="muted">{sale.bid_count.with_noun("bid", "bids")}</span>
    </footer>
  </li>
}
