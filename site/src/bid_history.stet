// Every bid in a sale, newest first, where its seller can strike one out.
import calls
import extra/data_table { Query }
import widgets/dialog
import widgets/relative_time { RelativeTime }
import ../../share/money { dollars }
import ../../src/bids { PastBid }
import ../../src/strikes

const page_size = 10

fn columns_for(may_strike: Bool) -> List<data_table.Column> {
  var columns: List<data_table.Column> = [
    data_table.column("lot", "For", sortable: false, cell_class: "wrap"),
    data_table.column("amount", "Bid", sortable: false),
    data_table.column("bidder", "By", sortable: false, cell_class: "wrap"),
    data_table.column("at", "When", sortable: false),
  ]
  if may_strike {
    columns.push(data_table.actions_column("Strike out or bar", width: 150))
  }

  columns
}

// This is said whether or not there are any maximums, since the seller may not know.
fn knock_on(struck: Str) -> Text {
  "Every automatic bid placed along with or after {struck} will be struck out too, and the remaining maximums will bid afresh. This can't be undone."
}

type Remedy = strike(PastBid) | bar(PastBid)

fn confirm(remedy: Remedy) -> Bool {
  match remedy {
    :strike(bid) => {
      title = "Strike out {bid.bidder}'s bid of {dollars(bid.amount)} for {bid.lot}?"
      detail = "It will stay in the history, and count for nothing. Any maximum of theirs for that lot will end. {knock_on("it")}"
      await dialog.confirm(title, detail: detail, accept: "Strike it out", is_destructive: true)
    }
    :bar(bid) => {
      title = "Bar {bid.bidder} from this sale?"
      detail = "All their bids in it will be struck out, any maximums of theirs in it will end, and they can't bid again. {knock_on("the first of those bids")}"
      await dialog.confirm(title, detail: detail, accept: "Bar them", is_destructive: true)
    }
  }
}

pub view BidHistory(sale_id: Str, may_strike: Bool) {
  var query = Query { page_size }
  var proposed: Remedy? = none
  live latest = Server.bids.history(sale_id, @query)
  live found = calls.keep_previous(@latest)
  live columns = columns_for(may_strike)
  live total = @found.value?.total else 0
  live table = data_table.table(
    @found.value?.rows,
    bid => "{bid.number}",
    @columns,
    @query,
    server_total: @total,
    is_loading: @found.is_stale,
    on.query: @query = value,
  )

  // A question that a button's handler asks is withdrawn if that button goes, and new bids push a
  // row off the page. So a button only sets `proposed`, and this asks.
  task ask {
    restart on @proposed

    remedy = @proposed else return
    if await confirm(remedy) { carry_out(remedy) }
    @proposed = none
  }

  action carry_out(remedy: Remedy) {
    queue if running

    match remedy {
      :strike(bid) => await Server.strikes.strike(sale_id, bid.number)
      :bar(bid) => await Server.strikes.bar(sale_id, bid.number)
    }
  }

  <data_table.Table table={@table} label="Bid history" empty="No bids yet." class="history">
    view cell(bid, field) {
      match field {
        "amount" => <BidAmount bid={bid}/>
        "at" => <RelativeTime at={bid.at} is_past={true} class="muted"/>
        "actions" => <div class="row remedies">
          if not bid.is_struck {
            <button
              class="small"
              aria-label="Strike out bid {bid.number}"
              on.click={@proposed = :strike(bid)}
            >
              "Strike out"
            </button>
          }
          if bid.may_bar {
            <button
              class="small"
              aria-label="Bar the bidder of bid {bid.number}"
              on.click={@proposed = :bar(bid)}
            >
              "Bar"
            </button>
          }
        </div>
        else => "{@table.cell_text(bid, field)}"
      }
    }
  </data_table.Table>
  if @total > page_size { <data_table.Footer table={@table} label="Pages of bids"/> }
}

view BidAmount(bid: PastBid) {
  <div>
    if bid.is_struck {
      <div class="struck"><s>{dollars(bid.amount)}</s> <small>"Struck out"</small></div>
    } else {
      "{dollars(bid.amount)}"
    }
    if bid.is_automatic { <small class="automatic muted">"Automatic"</small> }
  </div>
}
