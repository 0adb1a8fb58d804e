import calls { Seen }
import tasks
import test_tabs { css }
import extra/data_table { Query }
import server/scenarios { TestClient, becomes_true, kill, start, wait }
import ../share/money { Amount }
import ./account { joined, signed_in }
import ./bids
import ./catalog
import ./closing
import ./examples { Scene, open_sale }
import ./main { play }
import ./sales

with scenarios

// Ann sells the welding cell, whose parts are worth $1,200, $300 and $500 as scrap. The bids are
// placed in turn, so they're numbered from 1.
fn sale_with(offers: [(Str, Lot, Amount)]) -> Scene {
  (ann, bo, cy, di) = (joined("ann"), joined("bo"), joined("cy"), joined("di"))
  id = open_sale(ann)
  for (name, lot, amount) in offers {
    bidder = match name {
      "bo" => copy bo
      "cy" => copy cy
      else => copy di
    }

    bidder.send(Server.bids.place(id, lot, amount))
  }

  Scene { id, ann, bo, cy, di }
}

const arm = Lot.part(0)

fn wrecked_sale() -> Scene {
  sale_with([("bo", arm, 14_000), ("cy", :whole, 16_000), ("di", arm, 100_000_000)])
}

fn three_bids_for_the_arm() -> Scene {
  sale_with([("bo", arm, 1_500), ("cy", arm, 1_600), ("di", arm, 1_700)])
}

fn Scene.strike(self, number: Int) { @ann.send(Server.strikes.strike(@id, number)) }

// The best whole bid, and the parts' total.
fn Scene.totals(self) -> (Int, Int) {
  contest = copy @bo.send(Server.sales.one(@id)).contest
  (contest.whole_bid else 0, contest.parts_total())
}

// Oldest first.
fn Scene.history(self, reader: TestClient) -> List<Text> {
  rows = reader.send(Server.bids.history(@id, Query {})).rows.reversed()
  rows.map(row => "{row.bidder} {row.amount}{if row.is_struck { " struck" } else { "" }}")
}

fn Scene.owed(self) -> List<Text> {
  @ann.send(Server.closing.deals(@id)).map(deal => "{deal.name} {deal.total}")
}

test "a struck bid counts for nothing, and its bidder need only beat the next best" {
  play(() => {
    scene = wrecked_sale()
    scene.strike(3)
    sale = scene.bo.send(Server.sales.one(scene.id))
    expect scene.totals() == (16_000, 14_800) and sale.contest.needs(:parts) == 1_201
    expect (sale.bid_count, sale.bidder_count) == (3, 3)

    expect scene.di.send(Server.bids.place(scene.id, arm, 14_000)) fails e
      and e.message == "The best bid is now $14,000, and yours has to be higher."
    scene.di.send(Server.bids.place(scene.id, arm, 15_201))
    expect scene.totals() == (16_000, 16_001)
    expect scene.history(scene.bo)
      == ["You 14000", "Bidder 2 16000", "Bidder 3 100000000 struck", "Bidder 3 15201"]

    scene.ann.send(Server.closing.close_regardless(scene.id))
    expect scene.owed() == ["di 15201"]
    expect scene.strike(4) fails e and e.message == "This sale has already closed."
  })
}

test "a lot falls back to its highest bid that isn't struck, and a restart changes nothing" {
  play(() => {
    scene = three_bids_for_the_arm()
    scene.strike(2)
    expect scene.totals() == (0, 2_500)
    scene.strike(3)
    kill()
    start([])
    expect scene.totals() == (0, 2_300)
    expect scene.history(scene.ann) == ["bo 1500", "cy 1600 struck", "di 1700 struck"]
  })
}

test "nobody is shown a struck bid as theirs, even if it equals the best" {
  play(() => {
    scene = sale_with([("bo", arm, 1_500), ("bo", arm, 1_600), ("cy", :whole, 900)])
    for number in [2, 3] { scene.strike(number) }
    scene.di.send(Server.bids.place(scene.id, arm, 1_600))
    expect scene.bo.send(Server.sales.one(scene.id)).parts[0].my_bid == 1_500
    expect scene.bo.send(Server.catalog.bidding())[0].bids.map(bid => bid.amount) == [1_500]
    expect scene.cy.send(Server.sales.one(scene.id)).whole.my_bid is none
    expect scene.cy.send(Server.catalog.bidding())[0].bids.is_empty()
  })
}

test "only the seller strikes out a bid, once, and the sale still can't be taken down" {
  play(() => {
    scene = sale_with([("bo", :whole, 3_000)])
    for other in [copy scene.bo, copy scene.cy, signed_in("admin")] {
      expect other.send(Server.strikes.strike(scene.id, 1)) fails e
        and e.message == "Only its seller can strike out a sale's bids."
    }

    for number in [-1, 0, 2] { expect scene.strike(number) fails e and e.kind is :not_found }
    scene.strike(1)
    expect scene.strike(1) fails e and e.message == "That bid has already been struck out."
    expect scene.ann.send(Server.sales.take_down(scene.id)) fails e
      and e.message == "Someone has bid, so this sale can't be taken down."

    scene.ann.send(Server.closing.close_regardless(scene.id))
    expect scene.totals() == (0, 2_000) and scene.owed().is_empty()
    expect scene.bo.send(Server.closing.deals(scene.id)).is_empty()
  })
}

// ## Closing

test "of a strike and a close that race, exactly one succeeds" {
  play(() => {
    scene = three_bids_for_the_arm()
    simulate(only: [], () => {
      replies = tasks.map_index(2, i => match i {
        0 => scene.ann.post_call(Server.strikes.strike(scene.id, 3))
        else => scene.ann.post_call(Server.closing.close(scene.id, Seen.of(3), Seen.of(0)))
      })

      expect replies.count(reply => reply.status() == 200) == 1
      if replies[0].status() == 200 {
        scene.ann.send(Server.closing.close(scene.id, Seen.of(3), Seen.of(1)))
      }

      expect scene.owed() == [if replies[0].status() == 200 { "cy 1600" } else { "di 1700" }]
    })
  })
}

test "a seller who is closing is asked again after a strike on another device" with test_tabs {
  play(() => {
    scene = sale_with([("bo", :whole, 3_000)])
    tab = scene.ann.open_tab("/sales/{scene.id}")
    tab.click("Close sale…")
    tab.set_network(:late_request(2s))
    tab.click("Close the sale")
    scene.strike(1)
    tab.set_network(:ok)
    expect becomes_true(15s, () => {
      tab.is_visible("A bid has just been struck out. Check the result, and close again.")
    })

    expect tab.texts(css(".awards small")) == ["Scrap", "Scrap", "Scrap"]
    tab.click("Close the sale")
    expect tab.is_visible("This cell went to scrap for $2,000.")
  })
}

test "a seller is stopped just once by what has changed while the dialog was open" with test_tabs {
  play(() => {
    scene = sale_with([("bo", :whole, 3_000)])
    tab = scene.ann.open_tab("/sales/{scene.id}")
    tab.click("Close sale…")
    if each(false, true) { scene.cy.send(Server.bids.place(scene.id, arm, 5)) }
    scene.strike(1)
    wait(5s)
    tab.click("Close the sale")
    expect tab.is_visible("If it closed now, this cell would go to scrap for $2,000.")
    wait(1s)
    tab.click("Close the sale")
    expect tab.is_visible("This cell went to scrap for $2,000.")
  })
}
