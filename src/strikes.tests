import calls { Seen }
import tasks
import test_tabs { css }
import extra/data_table { Query }
import server/scenarios { TestClient, becomes_true, checkpoint, kill, set_peer, start, wait }
import ../share/money { Amount }
import ./account { joined, signed_in }
import ./bids
import ./catalog
import ./closing
import ./examples { Scene, arm, headlines, last_mail_to, open_sale, quiet_moment }
import ./main { play }
import ./sales

with scenarios

// Ann sells the welding cell, whose parts are worth $1,200, $300 and $500 as scrap. The bids are
// placed in turn, so they're numbered from 1.
fn sale_with(offers: [(Str, Lot, Amount)]) -> Scene {
  (ann, bo, cy, di) = (joined("ann"), joined("bo"), joined("cy"), joined("di"))
  id = open_sale(ann)
  for (name, lot, amount) in offers {
    bidder = match name {
      "bo" => copy bo
      "cy" => copy cy
      else => copy di
    }

    _ = bidder.send(Server.bids.place(id, lot, amount))
  }

  Scene { id, ann, bo, cy, di }
}

fn wrecked_sale() -> Scene {
  sale_with([("bo", arm, 14_000), ("cy", :whole, 16_000), ("di", arm, 100_000_000)])
}

fn three_bids_for_the_arm() -> Scene {
  sale_with([("bo", arm, 1_500), ("cy", arm, 1_600), ("di", arm, 1_700)])
}

fn Scene.strike(self, number: Int) { @ann.send(Server.strikes.strike(@id, number)) }

fn Scene.bar(self, number: Int) { @ann.send(Server.strikes.bar(@id, number)) }

// The best whole bid, and the parts' total.
fn Scene.totals(self) -> (Int, Int) {
  contest = copy @bo.send(Server.sales.one(@id)).contest
  (contest.whole_bid else 0, contest.parts_total())
}

// Oldest first.
fn Scene.history(self, reader: TestClient) -> List<Text> {
  rows = reader.send(Server.bids.history(@id, Query {})).rows.reversed()
  rows.map(row => "{row.bidder} {row.amount}{if row.is_struck { " struck" } else { "" }}")
}

fn Scene.owed(self) -> List<Text> {
  @ann.send(Server.closing.deals(@id)).map(deal => "{deal.name} {deal.total}")
}

test "a struck bid counts for nothing, and its bidder need only beat the next best" {
  play(() => {
    scene = wrecked_sale()
    scene.strike(3)
    sale = scene.bo.send(Server.sales.one(scene.id))
    expect scene.totals() == (16_000, 14_800) and sale.contest.needs(:parts) == 1_201
    expect (sale.bid_count, sale.bidder_count) == (3, 3)

    expect scene.di.send(Server.bids.place(scene.id, arm, 14_000)) fails e
      and e.message == "The best bid is now $14,000, and yours has to be higher."
    _ = scene.di.send(Server.bids.place(scene.id, arm, 15_201))
    expect scene.totals() == (16_000, 16_001)
    expect scene.history(scene.bo)
      == ["You 14000", "Bidder 2 16000", "Bidder 3 100000000 struck", "Bidder 3 15201"]

    scene.ann.send(Server.closing.close_regardless(scene.id))
    expect scene.owed() == ["di 15201"]
    expect scene.strike(4) fails e and e.message == "This sale has already closed."
    expect scene.bar(4) fails e and e.message == "This sale has already closed."
  })
}

test "a lot falls back to its highest bid that isn't struck, and a restart changes nothing" {
  play(() => {
    scene = three_bids_for_the_arm()
    scene.strike(2)
    expect scene.totals() == (0, 2_500)
    scene.strike(3)
    kill()
    start([])
    expect scene.totals() == (0, 2_300)
    expect scene.history(scene.ann) == ["bo 1500", "cy 1600 struck", "di 1700 struck"]
  })
}

test "nobody is shown a struck bid as theirs, even if it equals the best" {
  play(() => {
    scene = sale_with([("bo", arm, 1_500), ("bo", arm, 1_600), ("cy", :whole, 900)])
    for number in [2, 3] { scene.strike(number) }
    _ = scene.di.send(Server.bids.place(scene.id, arm, 1_600))
    expect scene.bo.send(Server.sales.one(scene.id)).parts[0].my_bid == 1_500
    expect scene.bo.send(Server.catalog.bidding())[0].bids.map(bid => bid.amount) == [1_500]
    expect scene.cy.send(Server.sales.one(scene.id)).whole.my_bid is none
    expect scene.cy.send(Server.catalog.bidding())[0].bids.is_empty()
  })
}

test "only the seller strikes or bars, once, and the sale still can't be taken down" {
  play(() => {
    scene = sale_with([("bo", :whole, 3_000)])
    for other in [copy scene.bo, copy scene.cy, signed_in("admin")] {
      for call in [Server.strikes.strike(scene.id, 1), Server.strikes.bar(scene.id, 1)] {
        expect other.send(call) fails e
          and e.message == "Only its seller can strike out a sale's bids."
      }
    }

    for number in [-1, 0, 2] { expect scene.strike(number) fails e and e.kind is :not_found }
    scene.strike(1)
    expect scene.strike(1) fails e and e.message == "That bid has already been struck out."
    expect scene.ann.send(Server.sales.take_down(scene.id)) fails e
      and e.message == "Someone has bid, so this sale can't be taken down."

    scene.ann.send(Server.closing.close_regardless(scene.id))
    expect scene.totals() == (0, 2_000) and scene.owed().is_empty()
    expect scene.bo.send(Server.closing.deals(scene.id)).is_empty()
  })
}

// ## Mail

test "a strike mails its bidder and whoever starts winning, who can then be warned afresh" {
  play(() => {
    (scene, since) = (wrecked_sale(), quiet_moment())
    scene.strike(3)
    expect headlines(since) == ["cy: A bid was struck out", "di: Your bid was struck out"]
    expect last_mail_to("cy", since) == [
      "The seller has struck out another buyer's bid.",
      "At that moment:",
      "Whole cell: your bid of $16,000 started winning.",
      "The sale's page shows how things stand now.",
    ]
    expect last_mail_to("di", since)[0]
      == "Arm: your bid of $100,000,000 has been struck out by the seller, and counts for nothing."

    // Bo has been warned, and hasn't bid or been written to since.
    later = checkpoint()
    _ = scene.di.send(Server.bids.place(scene.id, arm, 15_201))
    expect headlines(later) == ["cy: Your side has lost the lead"]
  })
}

test "striking out a bid that wasn't winning mails only its bidder" {
  play(() => {
    (scene, since) = (three_bids_for_the_arm(), quiet_moment())
    scene.strike(2)
    expect headlines(since) == ["cy: Your bid was struck out"]
    later = checkpoint()
    scene.strike(3)
    expect headlines(later) == ["bo: A bid was struck out", "di: Your bid was struck out"]
  })
}

test "one mail has each lot that its reader has started or stopped winning" {
  play(() => {
    scene = sale_with([
      ("bo", :part(1), 400),
      ("bo", :part(2), 600),
      ("bo", :whole, 3_000),
      ("cy", arm, 9_000),
    ])
    since = quiet_moment()
    scene.strike(4)
    expect headlines(since) == ["bo: A bid was struck out", "cy: Your bid was struck out"]
    expect last_mail_to("bo", since)[2..5] == [
      "Controller: your bid of $400 stopped winning.",
      "Turntable: your bid of $600 stopped winning.",
      "Whole cell: your bid of $3,000 started winning.",
    ]
  })
}

test "a strike's mail replaces its readers' waiting warnings, and nobody else's" {
  play(() => {
    (scene, since) = (sale_with([("bo", arm, 14_000)]), quiet_moment())
    set_peer("smtp", :down)
    _ = scene.cy.send(Server.bids.place(scene.id, :whole, 16_000))
    _ = scene.di.send(Server.bids.place(scene.id, arm, 100_000_000))
    wait(20s)
    scene.strike(3)
    _ = scene.di.send(Server.bids.place(scene.id, :part(1), 1))
    set_peer("smtp", :ok)
    expect headlines(since) == [
      "bo: Your side has lost the lead",
      "cy: A bid was struck out",
      "di: Your bid was struck out",
    ]
  })
}

// ## Barring

const barred = "The seller has barred you from bidding in this sale."

test "a bar strikes out all of a bidder's bids in one sale, and refuses any more" {
  play(() => {
    scene = sale_with([
      ("bo", arm, 5_000),
      ("di", arm, 6_000),
      ("di", :part(1), 900),
      ("cy", :whole, 6_000),
    ])
    other_id = open_sale(scene.ann)
    _ = scene.di.send(Server.bids.place(other_id, arm, 50))
    since = quiet_moment()
    expect scene.totals() == (6_000, 7_400)
    scene.bar(each(2, 3))
    expect scene.bar(2) fails e and e.message == "That bidder has already been barred."
    expect headlines(since) == ["cy: A bid was struck out", "di: You've been barred from a sale"]

    kill()
    start([])
    expect scene.totals() == (6_000, 5_800)
    expect scene.history(scene.ann) == ["bo 5000", "di 6000 struck", "di 900 struck", "cy 6000"]
    expect scene.di.send(Server.bids.place(scene.id, arm, 9_000)) fails e and e.message == barred
    expect scene.di.send(Server.sales.one(other_id)).parts[0].my_bid == 50
    _ = scene.di.send(Server.bids.place(other_id, arm, 9_000))
    expect scene.ann.send(Server.closing.close(scene.id, Seen.of(4), Seen.of(0))) fails e
      and e.code == "changed_elsewhere"
  })
}

test "a bid that races a bar is struck out or refused, and a rival's is kept" {
  play(() => {
    scene = three_bids_for_the_arm()
    simulate(only: [], () => {
      replies = tasks.map_index(3, i => match i {
        0 => scene.di.post_call(Server.bids.place(scene.id, :whole, 9_000))
        1 => scene.ann.post_call(Server.strikes.bar(scene.id, 3))
        else => scene.bo.post_call(Server.bids.place(scene.id, arm, 1_800))
      })

      expect replies[1].status() == 200 and replies[2].status() == 200
      expect scene.totals() == (0, 2_600)
      is_saved = scene.history(scene.ann).has("di 9000 struck")
      expect if is_saved { replies[0].status() == 200 } else { replies[0].contains(barred) }
    })
  })
}

test "a bar is saved and mailed once, even if the server crashes or its disk fails" {
  set_time_limit(2m)
  play(() => {
    (scene, since) = (sale_with([("di", arm, 5_000), ("di", :whole, 9_000)]), quiet_moment())
    set_peer("smtp", :down)  // A mail that's being sent when the server dies may be sent again.
    same_call = scene.ann.with_header("idempotency-key", "first-bar")
    _ = simulate(() => same_call.post_call(Server.strikes.bar(scene.id, 1)))
    same_call.send(Server.strikes.bar(scene.id, 1))
    set_peer("smtp", :ok)
    expect scene.history(scene.ann) == ["di 5000 struck", "di 9000 struck"]
    expect scene.totals() == (0, 2_000)
      and headlines(since) == ["di: You've been barred from a sale"]
  })
}

// ## Through the page

test "a seller confirms a strike, and every screen follows" with test_tabs {
  play(() => {
    scene = wrecked_sale()
    address: Text = "/sales/{scene.id}"
    (seller, rival, struck) =
      (scene.ann.open_tab(address), scene.cy.open_tab(address), scene.di.open_tab(address))
    seller.click("Strike out bid 3")
    expect seller.is_visible("Strike out di's bid of $100,000,000 for Arm?")
    seller.click("Cancel")
    expect scene.totals() == (16_000, 100_000_800)
    seller.click("Strike out bid 3")
    seller.click("Strike it out")
    wait(5s)
    for tab in [copy seller, copy rival, copy struck] {
      expect tab.is_visible("If it closed now, this cell would go whole for $16,000.")
      expect tab.texts(css(".total")) == ["$16,000", "$14,800"]
      expect tab.texts(css(".needs")) == ["Needs $1,201 more"]
      expect tab.is_visible("3 bids from 3 bidders")
      expect tab.texts(css(".struck > *")) == ["$100,000,000", "Struck out"]
    }

    expect seller.texts(css(".history button")) == ["Bar", "Strike out", "Bar", "Strike out", "Bar"]
    expect rival.count(css(".history button")) == 0 and struck.count(css(".own-bid")) == 0
    struck.click("Your bids")
    expect struck.is_visible("The seller has struck out all of your bids.")
    expect struck.texts(css(".stats dd")) == ["$0", "0", "$0"]

    scene.ann.send(Server.closing.close_regardless(scene.id))
    expect becomes_true(5s, () => seller.count(css(".history button")) == 0)
  })
}

test "a seller confirms a bar, and a bid from the bidder's old screen is refused" with test_tabs {
  play(() => {
    scene = sale_with([("di", arm, 6_000), ("di", :part(1), 900)])
    address: Text = "/sales/{scene.id}"
    (seller, bidder) = (scene.ann.open_tab(address), scene.di.open_tab(address))
    seller.click("Bar the bidder of bid 1")
    expect seller.is_visible("Bar di from this sale?")
    bidder.click("Bid on Arm")
    bidder.type("Your bid ($)", "7000")
    bidder.set_network(:late_request(2s))
    bidder.click("Bid $7,000")
    seller.click("Bar them")
    expect becomes_true(15s, () => bidder.texts(css(".form-error")) == [barred])
    expect bidder.is_visible("There's no bid to beat. Its scrap value is $1,200.")
    expect seller.count(css(".struck")) == 2 and seller.count(css(".history button")) == 0

    bidder.click("Cancel")
    expect bidder.is_visible(barred) and not bidder.is_visible("Bid on Arm")
  })
}

// ## Closing

test "of a strike and a close that race, exactly one succeeds" {
  play(() => {
    scene = three_bids_for_the_arm()
    simulate(only: [], () => {
      replies = tasks.map_index(2, i => match i {
        0 => scene.ann.post_call(Server.strikes.strike(scene.id, 3))
        else => scene.ann.post_call(Server.closing.close(scene.id, Seen.of(3), Seen.of(0)))
      })

      expect replies.count(reply => reply.status() == 200) == 1
      if replies[0].status() == 200 {
        scene.ann.send(Server.closing.close(scene.id, Seen.of(3), Seen.of(1)))
      }

      expect scene.owed() == [if replies[0].status() == 200 { "cy 1600" } else { "di 1700" }]
    })
  })
}

test "a seller who is closing is asked again after a strike on another device" with test_tabs {
  play(() => {
    scene = sale_with([("bo", :whole, 3_000)])
    tab = scene.ann.open_tab("/sales/{scene.id}")
    tab.click("Close sale…")
    tab.set_network(:late_request(2s))
    tab.click("Close the sale")
    scene.strike(1)
    tab.set_network(:ok)
    expect becomes_true(15s, () => {
      tab.is_visible("A bid has just been struck out. Check the result, and close again.")
    })

    expect tab.texts(css(".awards small")) == ["Scrap", "Scrap", "Scrap"]
    tab.click("Close the sale")
    expect tab.is_visible("This cell went to scrap for $2,000.")
  })
}

test "a seller is stopped just once by what has changed while the dialog was open" with test_tabs {
  play(() => {
    scene = sale_with([("bo", :whole, 3_000)])
    tab = scene.ann.open_tab("/sales/{scene.id}")
    tab.click("Close sale…")
    if each(false, true) { _ = scene.cy.send(Server.bids.place(scene.id, arm, 5)) }
    scene.strike(1)
    wait(5s)
    tab.click("Close the sale")
    expect tab.is_visible("If it closed now, this cell would go to scrap for $2,000.")
    wait(1s)
    tab.click("Close the sale")
    expect tab.is_visible("This cell went to scrap for $2,000.")
  })
}
