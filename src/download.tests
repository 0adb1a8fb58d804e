import test_tabs
import server/scenarios { becomes_true, checkpoint, move_clock, wait }
import ./account { joined, joined_as, signed_in }
import ./closing
import ./examples {
  Participant, Scene, arm, controller, new_sale, open_sale, sale_whose_seller_has_used, turntable,
  welding_cell,
}
import ./main { play }
import ./people { disable }

with scenarios

const first_line = "\u{feff}Bid,Time,Lot,Amount,Bidder,Email,Automatic,Result\r\n"

// The file's lines after the header, with T for each time.
fn rows_for(reader: Participant) -> List<Text> {
  reply = reader.client.get("/sales/{reader.sale_id}/bids.csv")
  expect reply.status() == 200 and reply.body.ends_with("\r\n")
  body = reply.body.strip_prefix(first_line) else panic("the file starts with its header")
  body.split_text("\r\n").list().filter(line => not line.is_empty()).map(line => {
    (number, some(rest)) = line.cut_text(",2027-03-01 09:") else panic("each row has a time")
    "{number},T,{rest.cut(',').1 else never}"
  })
}

// Bo's maximum for the arm beats Cy's bid for the whole, and Di's bid is under its scrap value.
fn won_by_a_maximum() -> Scene {
  scene = new_sale()
  scene.bo.bid(arm, 14_000, 18_000)
  scene.cy.bid(:whole, 14_800)
  scene.di.bid(controller, 200)
  scene.ann.close_regardless()
  scene
}

test "the seller's file has each bid, and an address on just the one that won" {
  play(() => {
    expect rows_for(won_by_a_maximum().ann) == [
      "1,T,Arm,14000,bo,,no,",
      "2,T,Whole cell,14800,cy,,no,",
      "3,T,Arm,14001,bo,bo@example.com,yes,Won",
      "4,T,Controller,200,di,,no,",
    ]
  })
}

test "anyone else's file has no name or address but their own" {
  play(() => {
    Scene { id, bo, cy, .. } = won_by_a_maximum()
    expect rows_for(bo) == [
      "1,T,Arm,14000,bo,,no,",
      "2,T,Whole cell,14800,Bidder 2,,no,",
      "3,T,Arm,14001,bo,bo@example.com,yes,Won",
      "4,T,Controller,200,Bidder 3,,no,",
    ]
    for (reader, second) in [
      (cy, "cy"),
      (Participant { client: joined("ed"), sale_id: id }, "Bidder 2"),
      (Participant { client: signed_in("admin"), sale_id: id }, "Bidder 2"),
    ] {
      expect rows_for(reader) == [
        "1,T,Arm,14000,Bidder 1,,no,",
        "2,T,Whole cell,14800,{second},,no,",
        "3,T,Arm,14001,Bidder 1,,yes,Won",
        "4,T,Controller,200,Bidder 3,,no,",
      ]
    }
  })
}

test "a struck bid is marked, and a whole bid that takes the tie is the only winner" {
  play(() => {
    Scene { ann, bo, cy, di, .. } = new_sale()
    cy.bid(arm, 21_000)
    bo.bid(:whole, 2_000)
    di.bid(controller, 300)
    ann.strike(1)
    ann.close_regardless()
    expect rows_for(ann) == [
      "1,T,Arm,21000,cy,,no,Struck out",
      "2,T,Whole cell,2000,bo,bo@example.com,no,Won",
      "3,T,Controller,300,di,,no,",
    ]
  })
}

test "names are quoted, and marked so that a spreadsheet won't run them" {
  play(() => {
    var cell = welding_cell()
    (cell.parts[0].name, cell.parts[2].name) = (`Bras "géant", 6 axes`, "-40 °C fixture")
    Scene { id, ann, .. } = new_sale(cell)
    ed = Participant { client: joined_as("ed", shown_name: "=1+1"), sale_id: id }
    ed.bid(arm, 1_200)
    ed.bid(turntable, 499)
    ann.close_regardless()
    expect rows_for(ann) == [
      `1,T,"Bras ""géant"", 6 axes",1200,'=1+1,ed@example.com,no,Won`,
      "2,T,'-40 °C fixture,499,'=1+1,,no,",
    ]
  })
}

test "an open or paused sale has no file, and one that closes with no bids has only the header" {
  play(() => {
    (ann, bo) = (joined("ann"), joined("bo"))
    (id, other_id) = (open_sale(ann), open_sale(ann))
    for reader in [copy ann, copy bo] {
      refusal = reader.get("/sales/{id}/bids.csv")
      expect refusal.status() == 403
      expect refusal.text_at("error") == "This sale hasn't closed, so it has no download."
    }

    expect bo.get("/sales/no-such-sale/bids.csv").status() == 404
    ann.send(Server.closing.close_regardless(id))
    reply = ann.get("/sales/{id}/bids.csv")
    expect reply.body == first_line and reply.bytes().starts_with([0xef, 0xbb, 0xbf])
    expect reply.header("content-type") == "text/csv; charset=utf-8"
    expect reply.header("content-disposition")
      == `attachment; filename="Welding cell bids.csv"; filename*=UTF-8''Welding%20cell%20bids.csv`

    // Disabling its seller pauses only the sale that's still open.
    disable("ann")
    expect bo.get("/sales/{other_id}/bids.csv").status() == 403
    expect bo.get("/sales/{id}/bids.csv").body == first_line
  })
}

test "a seller with no bids left can close, and only the bids that were placed afresh win" {
  set_time_limit(3m)
  play(() => {
    Scene { id, ann, .. } = sale_whose_seller_has_used(4_999)
    ann.strike(1)
    expect ann.bar(1) fails e and e.kind is :invalid
    ann.send(Server.closing.close(id, calls.Seen.of(8), calls.Seen.of(1)))
    expect rows_for(ann) == [
      "1,T,Turntable,100,cy,,no,Struck out",
      "2,T,Arm,10000,bo,,no,",
      "3,T,Controller,2000,di,,no,",
      "4,T,Whole cell,13500,cy,,no,",
      "5,T,Arm,10501,bo,,yes,Struck out",
      "6,T,Controller,2500,di,,yes,Struck out",
      "7,T,Arm,10501,bo,bo@example.com,yes,Won",
      "8,T,Controller,2500,di,di@example.com,yes,Won",
    ]
  })
}

test "downloading mails nobody, and gives the same file a day later" {
  play(() => {
    Scene { ann, bo, .. } = won_by_a_maximum()
    wait(1m)
    (since, first) = (checkpoint(), rows_for(ann))
    _ = rows_for(bo)
    wait(3m)
    move_clock(24h)
    expect rows_for(ann) == first and since.outgoing_calls("MAIL").is_empty()
  })
}

// ## Through the page

const link = "Download the bids"

test "a sale's page offers the file to everyone once it closes, and not before" with test_tabs {
  play(() => {
    (ann, bo) = (joined("ann"), joined("bo"))
    (id, paused_id) = (open_sale(ann), open_sale(joined("cy")))
    disable("cy")
    paused = bo.open_tab("/sales/{paused_id}")
    expect paused.is_visible("Paused") and not paused.is_visible(link)

    tabs = [ann.open_tab("/sales/{id}"), bo.open_tab("/sales/{id}")]
    for tab in tabs {
      expect tab.is_visible("Open for bids") and not tab.is_visible(link)
    }

    ann.send(Server.closing.close_regardless(id))
    for tab in tabs {
      expect becomes_true(5s, () => tab.is_visible(link))
      expect tab.attribute(link, "download") is not none
      expect bo.get(tab.attribute(link, "href") else "").body == first_line
    }
  })
}

// ## With no server

fn line_with(text: Str, at: Str = "2027-03-01T09:00:00Z") -> Text {
  row = Row {
    number: 1_000,
    at: time.parse(at) else never,
    lot: text,
    amount: 100_000_000,
    bidder: text,
    email: text,
    is_automatic: false,
    result: :won,
  }

  row.line()
}

test "a time is in UTC, and its fraction of a second is dropped" {
  expect line_with("x") == "1000,2027-03-01 09:00:00,x,100000000,x,x,no,Won\r\n"
  expect line_with("x", at: "2028-01-01T01:04:05.999+02:00").contains(",2027-12-31 23:04:05,")
}

test "a field gets an apostrophe or quotes just where it needs them" {
  (text, field) = each(
    ("+1 555 0100", "'+1 555 0100"),
    ("-40", "'-40"),
    ("@home", "'@home"),
    ("=A1,B1", `"'=A1,B1"`),
    ("a-b=c", "a-b=c"),
    ("007", "007"),
    ("two\nlines", "\"two\nlines\""),
    ("two\rlines", "\"two\rlines\""),
  )
  expect line_with(text) == "1000,2027-03-01 09:00:00,{field},100000000,{field},{field},no,Won\r\n"
}

test "any text reads back as one field, with no more than an apostrophe added" (text: Text) {
  rows = csv.rows(line_with(text), ',')
  is_formula = ["=", "+", "-", "@"].any(sign => text.starts_with(sign))
  field: Text = if is_formula { "'{text}" } else { text }
  expect rows == [["1000", "2027-03-01 09:00:00", field, "100000000", field, field, "no", "Won"]]
}

test "a long title is cut between characters, so that a disk can hold the file's name" {
  expect file_name("溶".repeat(100)) == "{"溶".repeat(66)} bids.csv"
  expect file_name("a".repeat(100)) == "{"a".repeat(100)} bids.csv"
}
