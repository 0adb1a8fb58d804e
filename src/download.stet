// A closed sale's bids as a CSV file.
import calls { CallError }
import csv
import error
import time
import server/backend { Request, User }
import server/http
import server/sheets
import ./access
import ./outcome
import ./sale { Sale }
import ./state { database, State }

const header = "Bid,Time,Lot,Amount,Bidder,Email,Automatic,Result"

// A sale can have any number of bids, so only this many are held at once. They don't change between
// batches, since the sale has closed.
const batch_size = 200

pub fn send(user: User, edit out: http.Stream, request: Request, sale_id: Str) {
  write_file(user, edit out, request, sale_id) catch CallError(refusal) {
    // A plain route can't fail as an export does, and its refusals have to be literals.
    if refusal.kind is :not_found { fail error.not_found("There's no such sale.") }
    fail error.forbidden("This sale hasn't closed, so it has no download.")
  }
}

fn write_file(user: User, edit out: http.Stream, request: Request, sale_id: Str) {
  title = database.read(request, db => access.sale(db, user.id, sale_id, :download).listing.title)
  response = http.bytes(200, sheets.content_type, []).as_attachment(file_name(title))
  out.send_with(response, to => {
    to.add("\u{feff}{header}\r\n")
    var sent = 0
    loop {
      rows = database.read(request, db => batch(user, db, sale_id, after: sent))
      if rows.is_empty() { break }
      for row in rows { to.add(row.line()) }
      sent += rows.size
    }
  })
}

// A title can take 400 bytes, and a browser saves nothing under a name of over 255.
fn file_name(title: Str) -> Text { "{title.first_bytes(200)} bids.csv" }

pub table Result | label: Str {
  won            | "Won"
  struck_out     | "Struck out"
  neither        | ""
}

pub data Row {
  number: Int,
  at: Moment,
  lot: Text,
  amount: Int,
  bidder: Text,
  email: Text?,
  is_automatic: Bool,
  result: Result,
}

// The rows for the bids that come next after this number. It's empty once there are no more.
pub fn batch(user: User, db: State, sale_id: Text, after: Size) -> List<Row> {
  spec saved = db.sales.row(sale_id)
  claim succeeds == (saved is some(sold) and sold.closed_at is not none)
  claim if succeeds and saved is some(sold) {
    result.size == min(batch_size, max(0, sold.bid_count - after))
      and every i, row in result { shows(row, db, sale_id, sold, after + i + 1) }
  }

  // Only the seller learns who placed someone else's bid, or how to reach them.
  claim if succeeds and saved is some(sold) and user.id != sold.seller_id {
    every i, row in result {
      if db.bids.row((sale_id, after + i + 1)) is some(bid) and bid.bidder_id != user.id {
        row.bidder == "Bidder {bid.bidder_number}" and row.email is none
      }
    }
  }

  sale = access.sale(db, user.id, sale_id, :download)
  winners = sale.winning_bids()
  List.filled_by(min(batch_size, max(0, sale.bid_count - after)), i => {
    bid = db.bids.get((sale_id, after + i + 1)) else panic("every bid that's counted is saved")
    is_won = winners.has(bid)
    Row {
      number: bid.number,
      at: bid.at,
      lot: bid.lot.name_in(sale.listing),
      amount: bid.amount,
      bidder: access.bidder_in_file(db, user.id, sale, bid),
      email: if is_won { access.winners_email(db, user, sale_id, bid.bidder_id) } else { none },
      is_automatic: bid.origin is :automatic(_),
      result: if is_won { :won } else if bid.is_struck { :struck_out } else { :neither },
    }
  })
}

// The row says what was saved of the bid with this number, and has an address only if that won.
pub spec fn shows(row: Row, db: State, sale_id: Text, sale: Sale, number: Int) -> Bool {
  db.bids.row((sale_id, number)) is some(bid)
    and (row.number, row.at, row.amount) == (bid.number, bid.at, bid.amount)
    and row.lot == bid.lot.name_in(sale.listing)
    and row.is_automatic == (bid.origin is not :by_hand)
    and (row.result is :won) == outcome.winning_bids(sale).has(bid)
    and (row.result is :won or (row.email is none and (row.result is :struck_out) == bid.is_struck))
}

fn Row.line(self) -> Text {
  cells: [Text] = [
    "{@number}",
    in_utc(@at),
    @lot,
    "{@amount}",
    @bidder,
    @email else "",
    if @is_automatic { "yes" } else { "no" },
    @result.label,
  ]

  var line = ""
  csv.add_exact_row(edit line, cells.map(cell => defused(cell)), ',')
  line
}

fn in_utc(moment: Moment) -> Text {
  time.TimeOfDay { hour, minute, second, .. } = time.time_of_day(moment)
  "{time.date(moment)} {hour.zero_pad(2)}:{minute.zero_pad(2)}:{second.zero_pad(2)}"
}

// `csv.Writer.for_people` has rules of its own, which would leave a part named "-40" unmarked, and
// might quote the whole of a row that has an address.
fn defused(cell: Str) -> Text {
  if cell.bytes.first() is some('=' | '+' | '-' | '@') { "'{cell}" } else { cell }
}
