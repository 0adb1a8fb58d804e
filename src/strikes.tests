import calls { Seen }
import tasks
import test_tabs { css }
import server/scenarios { becomes_true, checkpoint, kill, set_peer, start, wait }
import ./account { signed_in }
import ./bids
import ./catalog
import ./closing
import ./examples {
  Participant, Scene, arm, controller, headlines, last_mail_to, new_sale, open_sale, quiet_moment,
  turntable,
}
import ./main { play }
import ./sales

with scenarios

// Di's bid 3 is one that nobody can beat.
fn wrecked_sale() -> Scene {
  scene = new_sale()
  scene.bo.bid(arm, 14_000)
  scene.cy.bid(:whole, 16_000)
  scene.di.bid(arm, 100_000_000)
  scene
}

fn three_bids_for_the_arm() -> Scene {
  scene = new_sale()
  scene.bo.bid(arm, 1_500)
  scene.cy.bid(arm, 1_600)
  scene.di.bid(arm, 1_700)
  scene
}

// The best whole bid, and the parts' total.
fn totals(reader: Participant) -> (Int, Int) {
  contest = copy reader.sale().contest
  (contest.whole_bid else 0, contest.parts_total())
}

fn owed_to(seller: Participant) -> List<Text> {
  seller.deals().map(deal => "{deal.name} {deal.total}")
}

test "a struck bid counts for nothing, and its bidder need only beat the next best" {
  play(() => {
    Scene { ann, bo, di, .. } = wrecked_sale()
    ann.strike(3)
    sale = bo.sale()
    expect totals(bo) == (16_000, 14_800) and sale.contest.needs(:parts) == 1_201
    expect (sale.bid_count, sale.bidder_count) == (3, 3)

    expect di.bid(arm, 14_000) fails e
      and e.message == "The best bid is now $14,000, and yours has to be higher."
    di.bid(arm, 15_201)
    expect totals(bo) == (16_000, 16_001)
    expect bo.history()
      == ["You 14000", "Bidder 2 16000", "Bidder 3 100000000 struck", "Bidder 3 15201"]

    ann.close_regardless()
    expect owed_to(ann) == ["di 15201"]
    expect ann.strike(4) fails e and e.message == "This sale has already closed."
    expect ann.bar(4) fails e and e.message == "This sale has already closed."
  })
}

test "a lot falls back to its highest bid that isn't struck, and a restart changes nothing" {
  play(() => {
    Scene { ann, bo, .. } = three_bids_for_the_arm()
    ann.strike(2)
    expect totals(bo) == (0, 2_500)
    ann.strike(3)
    kill()
    start([])
    expect totals(bo) == (0, 2_300)
    expect ann.history() == ["bo 1500", "cy 1600 struck", "di 1700 struck"]
  })
}

test "nobody is shown a struck bid as theirs, even if it equals the best" {
  play(() => {
    Scene { ann, bo, cy, di, .. } = new_sale()
    bo.bid(arm, 1_500)
    bo.bid(arm, 1_600)
    cy.bid(:whole, 900)
    for number in [2, 3] { ann.strike(number) }
    di.bid(arm, 1_600)
    expect bo.sale().parts[0].my_bid == 1_500
    expect bo.send(Server.catalog.bidding())[0].bids.map(bid => bid.amount) == [1_500]
    expect cy.sale().whole.my_bid is none
    expect cy.send(Server.catalog.bidding())[0].bids.is_empty()
  })
}

test "only the seller strikes or bars, once, and the sale still can't be taken down" {
  play(() => {
    Scene { id, ann, bo, cy, .. } = new_sale()
    bo.bid(:whole, 3_000)
    for other in [copy bo.client, copy cy.client, signed_in("admin")] {
      for call in [Server.strikes.strike(id, 1), Server.strikes.bar(id, 1)] {
        expect other.send(call) fails e
          and e.message == "Only its seller can strike out a sale's bids."
      }
    }

    for number in [-1, 0, 2] { expect ann.strike(number) fails e and e.kind is :not_found }
    ann.strike(1)
    expect ann.strike(1) fails e and e.message == "That bid has already been struck out."
    expect ann.send(Server.sales.take_down(id)) fails e
      and e.message == "Someone has bid, so this sale can't be taken down."

    ann.close_regardless()
    expect totals(bo) == (0, 2_000) and owed_to(ann).is_empty()
    expect bo.deals().is_empty()
  })
}

// ## Mail

test "a strike mails its bidder and whoever starts winning, who can then be warned afresh" {
  play(() => {
    Scene { ann, di, .. } = wrecked_sale()
    since = quiet_moment()
    ann.strike(3)
    expect headlines(since) == ["cy: A bid was struck out", "di: Your bid was struck out"]
    expect last_mail_to("cy", since) == [
      "The seller has struck out another buyer's bid.",
      "At that moment:",
      "Whole cell: your bid of $16,000 started winning.",
      "The sale's page shows how things stand now.",
    ]
    expect last_mail_to("di", since)[0]
      == "Arm: your bid of $100,000,000 has been struck out by the seller, and counts for nothing."

    // Bo has been warned, and hasn't bid or been written to since.
    later = checkpoint()
    di.bid(arm, 15_201)
    expect headlines(later) == ["cy: Your side has lost the lead"]
  })
}

test "striking out a bid that wasn't winning mails only its bidder" {
  play(() => {
    Scene { ann, .. } = three_bids_for_the_arm()
    since = quiet_moment()
    ann.strike(2)
    expect headlines(since) == ["cy: Your bid was struck out"]
    later = checkpoint()
    ann.strike(3)
    expect headlines(later) == ["bo: A bid was struck out", "di: Your bid was struck out"]
  })
}

test "one mail has each lot that its reader has started or stopped winning" {
  play(() => {
    Scene { ann, bo, cy, .. } = new_sale()
    bo.bid(controller, 400)
    bo.bid(turntable, 600)
    bo.bid(:whole, 3_000)
    cy.bid(arm, 9_000)
    since = quiet_moment()
    ann.strike(4)
    expect headlines(since) == ["bo: A bid was struck out", "cy: Your bid was struck out"]
    expect last_mail_to("bo", since)[2..5] == [
      "Controller: your bid of $400 stopped winning.",
      "Turntable: your bid of $600 stopped winning.",
      "Whole cell: your bid of $3,000 started winning.",
    ]
  })
}

test "a strike's mail replaces its readers' waiting warnings, and nobody else's" {
  play(() => {
    Scene { ann, bo, cy, di, .. } = new_sale()
    bo.bid(arm, 14_000)
    since = quiet_moment()
    set_peer("smtp", :down)
    cy.bid(:whole, 16_000)
    di.bid(arm, 100_000_000)
    wait(20s)
    ann.strike(3)
    di.bid(controller, 1)
    set_peer("smtp", :ok)
    expect headlines(since) == [
      "bo: Your side has lost the lead",
      "cy: A bid was struck out",
      "di: Your bid was struck out",
    ]
  })
}

// ## Barring

const barred = "The seller has barred you from bidding in this sale."

test "a bar strikes out all of a bidder's bids in one sale, and refuses any more" {
  play(() => {
    Scene { id, ann, bo, cy, di } = new_sale()
    bo.bid(arm, 5_000)
    di.bid(arm, 6_000)
    di.bid(controller, 900)
    cy.bid(:whole, 6_000)
    di_elsewhere = di.in_sale(open_sale(ann.client))
    di_elsewhere.bid(arm, 50)
    since = quiet_moment()
    expect totals(bo) == (6_000, 7_400)
    ann.bar(each(2, 3))
    expect ann.bar(2) fails e and e.message == "That bidder has already been barred."
    expect headlines(since) == ["cy: A bid was struck out", "di: You've been barred from a sale"]

    kill()
    start([])
    expect totals(bo) == (6_000, 5_800)
    expect ann.history() == ["bo 5000", "di 6000 struck", "di 900 struck", "cy 6000"]
    expect di.bid(arm, 9_000) fails e and e.message == barred
    expect di_elsewhere.sale().parts[0].my_bid == 50
    di_elsewhere.bid(arm, 9_000)
    expect ann.send(Server.closing.close(id, Seen.of(4), Seen.of(0))) fails e
      and e.code == "changed_elsewhere"
  })
}

test "a bid that races a bar is struck out or refused, and a rival's is kept" {
  play(() => {
    Scene { id, ann, bo, di, .. } = three_bids_for_the_arm()
    simulate(only: [], () => {
      replies = tasks.map_index(3, i => match i {
        0 => di.post_call(Server.bids.place(id, :whole, 9_000))
        1 => ann.post_call(Server.strikes.bar(id, 3))
        else => bo.post_call(Server.bids.place(id, arm, 1_800))
      })

      expect replies[1].status() == 200 and replies[2].status() == 200
      expect totals(bo) == (0, 2_600)
      is_saved = ann.history().has("di 9000 struck")
      expect if is_saved { replies[0].status() == 200 } else { replies[0].contains(barred) }
    })
  })
}

test "a bar is saved and mailed once, even if the server crashes or its disk fails" {
  set_time_limit(2m)
  play(() => {
    Scene { id, ann, bo, di, .. } = new_sale()
    di.bid(arm, 5_000)
    di.bid(:whole, 9_000)
    since = quiet_moment()
    set_peer("smtp", :down)  // A mail that's being sent when the server dies may be sent again.
    same_call = ann.client.with_header("idempotency-key", "first-bar")
    _ = simulate(() => same_call.post_call(Server.strikes.bar(id, 1)))
    same_call.send(Server.strikes.bar(id, 1))
    set_peer("smtp", :ok)
    expect ann.history() == ["di 5000 struck", "di 9000 struck"]
    expect totals(bo) == (0, 2_000) and headlines(since) == ["di: You've been barred from a sale"]
  })
}

// ## Through the page

test "a seller confirms a strike, and every screen follows" with test_tabs {
  play(() => {
    Scene { ann, bo, cy, di, .. } = wrecked_sale()
    (seller, rival, struck) = (ann.open_page(), cy.open_page(), di.open_page())
    seller.click("Strike out bid 3")
    expect seller.is_visible("Strike out di's bid of $100,000,000 for Arm?")
    seller.click("Cancel")
    expect totals(bo) == (16_000, 100_000_800)
    seller.click("Strike out bid 3")
    seller.click("Strike it out")
    wait(5s)
    for tab in [copy seller, copy rival, copy struck] {
      expect tab.is_visible("If it closed now, this cell would go whole for $16,000.")
      expect tab.texts(css(".total")) == ["$16,000", "$14,800"]
      expect tab.texts(css(".needs")) == ["Needs $1,201 more"]
      expect tab.is_visible("3 bids from 3 bidders")
      expect tab.texts(css(".struck > *")) == ["$100,000,000", "Struck out"]
    }

    expect seller.texts(css(".history button")) == ["Bar", "Strike out", "Bar", "Strike out", "Bar"]
    expect rival.count(css(".history button")) == 0 and struck.count(css(".own-bid")) == 0
    struck.click("Your bids")
    expect struck.is_visible("The seller has struck out all of your bids.")
    expect struck.texts(css(".stats dd")) == ["$0", "0", "$0"]

    ann.close_regardless()
    expect becomes_true(5s, () => seller.count(css(".history button")) == 0)
  })
}

test "a seller confirms a bar, and a bid from the bidder's old screen is refused" with test_tabs {
  play(() => {
    Scene { ann, di, .. } = new_sale()
    di.bid(arm, 6_000)
    di.bid(controller, 900)
    (seller, bidder) = (ann.open_page(), di.open_page())
    seller.click("Bar the bidder of bid 1")
    expect seller.is_visible("Bar di from this sale?")
    bidder.click("Bid on Arm")
    bidder.type("Your bid ($)", "7000")
    bidder.set_network(:late_request(2s))
    bidder.click("Bid $7,000")
    seller.click("Bar them")
    expect becomes_true(15s, () => bidder.texts(css(".form-error")) == [barred])
    expect bidder.is_visible("There's no bid to beat. Its scrap value is $1,200.")
    expect seller.count(css(".struck")) == 2 and seller.count(css(".history button")) == 0

    bidder.click("Cancel")
    expect bidder.is_visible(barred) and not bidder.is_visible("Bid on Arm")
  })
}

// ## Closing

test "of a strike and a close that race, exactly one succeeds" {
  play(() => {
    Scene { id, ann, .. } = three_bids_for_the_arm()
    simulate(only: [], () => {
      replies = tasks.map_index(2, i => match i {
        0 => ann.post_call(Server.strikes.strike(id, 3))
        else => ann.post_call(Server.closing.close(id, Seen.of(3), Seen.of(0)))
      })

      expect replies.count(reply => reply.status() == 200) == 1
      if replies[0].status() == 200 { ann.send(Server.closing.close(id, Seen.of(3), Seen.of(1))) }

      expect owed_to(ann) == [if replies[0].status() == 200 { "cy 1600" } else { "di 1700" }]
    })
  })
}

test "a seller who is closing is asked again after a strike on another device" with test_tabs {
  play(() => {
    Scene { ann, bo, .. } = new_sale()
    bo.bid(:whole, 3_000)
    tab = ann.open_page()
    tab.click("Close sale…")
    tab.set_network(:late_request(2s))
    tab.click("Close the sale")
    ann.strike(1)
    tab.set_network(:ok)
    expect becomes_true(15s, () => {
      tab.is_visible("A bid has just been struck out. Check the result, and close again.")
    })

    expect tab.texts(css(".awards small")) == ["Scrap", "Scrap", "Scrap"]
    tab.click("Close the sale")
    expect tab.is_visible("This cell went to scrap for $2,000.")
  })
}

test "a seller is stopped just once by what has changed while the dialog was open" with test_tabs {
  play(() => {
    Scene { ann, bo, cy, .. } = new_sale()
    bo.bid(:whole, 3_000)
    tab = ann.open_page()
    tab.click("Close sale…")
    if each(false, true) { cy.bid(arm, 5) }
    ann.strike(1)
    wait(5s)
    tab.click("Close the sale")
    expect tab.is_visible("If it closed now, this cell would go to scrap for $2,000.")
    wait(1s)
    tab.click("Close the sale")
    expect tab.is_visible("This cell went to scrap for $2,000.")
  })
}
