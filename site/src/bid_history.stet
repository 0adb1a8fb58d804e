// Every bid in a sale, newest first.
import calls
import extra/data_table { Query }
import widgets/relative_time { RelativeTime }
import ../../share/money { dollars }
import ../../src/bids

const page_size = 10

pub view BidHistory(sale_id: Str) {
  var query = Query { page_size }
  live latest = Server.bids.history(sale_id, @query)
  live found = calls.keep_previous(@latest)
  live columns = [
    data_table.column("lot", "For", sortable: false, cell_class: "wrap"),
    data_table.column("amount", "Bid", sortable: false),
    data_table.column("bidder", "By", sortable: false, cell_class: "wrap"),
    data_table.column("at", "When", sortable: false),
  ]
  live total = @found.value?.total else 0
  live table = data_table.table(
    @found.value?.rows,
    bid => "{bid.number}",
    @columns,
    @query,
    server_total: @total,
    is_loading: @found.is_stale,
    on.query: @query = value,
  )

  <data_table.Table table={@table} label="Bid history" empty="No bids yet." class="history">
    view cell(bid, field) {
      match field {
        "amount" => "{dollars(bid.amount)}"
        "at" => <RelativeTime at={bid.at} is_past={true} class="muted"/>
        else => "{@table.cell_text(bid, field)}"
      }
    }
  </data_table.Table>
  if @total > page_size { <data_table.Footer table={@table} label="Pages of bids"/> }
}
