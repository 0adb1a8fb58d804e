// Each part of a sale, with its best bid and what it counts for.
import fields
import extra/data_table { Query }
import ../../share/contest { Lot }
import ../../share/listing { max_parts }
import ../../share/money { dollars }
import ../../src/sales { SaleView }
import ./listing_views { PartName }
import ./wording { OwnBid }

// The table sorts by these.
data PartRow { position: Size, name: Text, scrap: Int, best_bid: Int?, value: Int }

PartRow is fields.Fields

fn rows_of(sale: SaleView) -> List<PartRow> {
  List.filled_by(sale.contest.parts.size, position => {
    price = sale.contest.parts[position]
    name = sale.listing.parts[position].name
    PartRow { position, name, scrap: price.scrap, best_bid: price.best_bid, value: price.value() }
  })
}

fn columns_for(sale: SaleView) -> List<data_table.Column> {
  var columns: List<data_table.Column> = [
    data_table.column("name", "Part", cell_class: "wrap"),
    data_table.column("scrap", "Scrap value"),
    data_table.column("best_bid", "Best bid"),
    data_table.column("value", "Counts for"),
  ]
  if sale.parts.any(part => part.my_bid is not none) {
    columns.push(data_table.column("mine", "Your bid", numeric: true, has_data: false))
  }

  if sale.may_bid { columns.push(data_table.actions_column("Bid", width: 84)) }
  columns
}

pub view PartsTable(sale: SaleView, on.bid: Lot) {
  var query = Query { page_size: max_parts }
  live columns = columns_for(sale)
  live table = data_table.table(
    rows_of(sale),
    row => "{row.position}",
    @columns,
    @query,
    on.query: @query = value,
  )

  <data_table.Table table={@table} label="Parts" class="parts">
    view cell(row, field) {
      match field {
        "name" => <PartName part={sale.listing.parts[row.position]}/>
        "scrap" => <Figure amount={row.scrap}/>
        "best_bid" => <BestBid sale={sale} position={row.position}/>
        "value" => <CountsFor sale={sale} position={row.position}/>
        "mine" => if sale.parts[row.position].my_bid is some(amount) {
          <OwnBid
            contest={sale.contest}
            lot={:part(row.position)}
            amount={amount}
            is_closed={sale.closed_at is not none}
          />
        }
        else => <button aria-label="Bid on {row.name}" on.click={on.bid(:part(row.position))}>
          "Bid"
        </button>
      }
    }
  </data_table.Table>
}

view Figure(amount: Int) { <span class="figure">{dollars(amount)}</span> }

view BestBid(sale: SaleView, position: Size) {
  if sale.contest.parts[position].best_bid is some(amount) {
    <div class="best-bid">
      <Figure amount={amount}/>
      <small class="bidder">{sale.parts[position].best_bidder else ""}</small>
    </div>
  } else {
    <span class="muted">"No bids"</span>
  }
}

view CountsFor(sale: SaleView, position: Size) {
  live price = sale.contest.parts[position]

  <div class="counts-for">
    <strong><Figure amount={@price.value()}/></strong>
    <small>
      if @price.has_buyer() { "its best bid" } else { "its scrap value" }
    </small>
  </div>
}
