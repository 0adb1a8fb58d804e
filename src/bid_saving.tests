// The automatic bids that follow a bid, a maximum, a strike or a bar, on the running server.
import calls { Seen }
import tasks
import test_tabs
import server/scenarios { checkpoint, kill, move_clock, start }
import ./bids
import ./closing
import ./examples {
  Scene, arm, controller, headlines, last_mail_to, new_sale, open_sale, quiet_moment,
  sale_whose_seller_has_used, use_bids,
}
import ./main { play }
import ./maximums
import ./pausing
import ./people { disable, enable }
import ./strikes

with scenarios

test "a maximum answers each bid on its lot, until one equals it" {
  play(() => {
    Scene { ann, bo, cy, di, .. } = new_sale()
    since = quiet_moment()
    expect bo.bid(arm, 1_500, 5_000) is none and ann.history() == ["bo 1500"]
    expect cy.bid(arm, 2_000) == :outbid(2_001)
    expect cy.bid(arm, 2_500, 4_000) == :outbid(4_001)
    expect ann.history(from: 2)
      == ["cy 2000", "bo 2001 auto", "cy 2500", "cy 4000 auto", "bo 4001 auto"]
    expect headlines(since) == []

    expect di.bid(arm, 5_000) is none and ann.history(from: 7) == ["di 5000"]
    expect headlines(since) == ["bo: You've been outbid"]
    sale = ann.sale()
    expect (sale.bid_count, sale.bidder_count) == (7, 3)
  })
}

const none_left = "One account can add 5,000 bids a day. Try again after midnight UTC."

test "automatic bids use the allowance of whoever set them off, and are placed even past it" {
  set_time_limit(3m)
  play(() => {
    Scene { ann, bo, cy, di, .. } = new_sale()
    expect bo.bid(arm, 100, 1_199) fails e and e.kind is :invalid
    bo.bid(arm, 100, 5_000)
    expect bo.bid(:whole, 2_500, 3_000) fails e and e.kind is :invalid
    expect di.set_maximum(arm, 6_000) fails e and e.kind is :invalid
    expect ann.history() == ["bo 100", "bo 1200 auto"]

    use_bids(cy, 4_999, rival: di)
    cy.bid(arm, 2_000, 5_000)
    expect ann.history(from: 3) == ["cy 2000", "bo 5000 auto"]
    expect cy.bid(arm, 6_000) fails e and e.message == none_left
    expect cy.set_maximum(arm, 6_000) fails e and e.message == none_left
    cy.remove_maximum(arm)

    // Bo has used just 2, and a maximum that places nothing uses none.
    use_bids(bo, 4_997, rival: di)
    bo.set_maximum(arm, 6_000)
    bo.bid(controller, 300)
    expect bo.bid(controller, 301) fails e and e.message == none_left
  })
}

test "maximums on the two sides answer each other, and a tie goes to the whole" {
  play(() => {
    Scene { ann, bo, cy, di, .. } = new_sale()
    since = quiet_moment()
    bo.bid(arm, 14_000, 18_000)
    expect cy.bid(:whole, 14_800, 20_000) is none
    expect ann.history(from: 3) == ["bo 18000 auto", "cy 18800 auto"]
    expect bo.sale().contest.needs(:parts) == 1
    expect headlines(since) == ["bo: Your side has lost the lead"]
    expect last_mail_to("bo", since)[0]
      == "Arm: your bid of $18,000 isn't winning. As things stand, $18,001 would win."

    later = checkpoint()
    expect di.bid(controller, 1_500) == :overtaken(20_000) and headlines(later) == []
    expect di.set_maximum(controller, 3_000) is none
    expect ann.history(from: 5) == ["di 1500", "cy 20000 auto", "di 1501 auto"]
    expect headlines(later) == ["cy: Your side has lost the lead"]
  })
}

test "the parts share what their side needs, for as long as they can" {
  play(() => {
    Scene { ann, bo, cy, di, .. } = new_sale()
    since = quiet_moment()
    bo.bid(arm, 10_000, 16_000)
    di.bid(controller, 2_000, 3_000)
    expect cy.bid(:whole, 13_500) == :overtaken(13_501)
    expect ann.history(from: 4) == ["bo 10501 auto", "di 2500 auto"]
    cy.bid(:whole, 17_000)
    expect ann.history(from: 7) == ["bo 13501 auto", "di 3000 auto"] and headlines(since) == []
    expect cy.bid(:whole, 19_500) is none and ann.history(from: 10) == ["bo 16000 auto"]
    expect headlines(since)
      == ["bo: Your side has lost the lead", "di: Your side has lost the lead"]
  })
}

test "a maximum outlasts a restart, and stops answering once it's removed or ended" {
  play(() => {
    Scene { ann, bo, cy, di, .. } = new_sale()
    bo.bid(arm, 1_500, 5_000)
    kill()
    start([])
    cy.bid(arm, 2_000)
    bo.remove_maximum(arm)
    cy.bid(arm, 2_002, 9_000)
    disable("cy")
    enable("cy")
    di.bid(arm, 2_003)
    expect ann.history() == ["bo 1500", "cy 2000", "bo 2001 auto", "cy 2002", "di 2003"]
    disable("ann")
    expect di.set_maximum(arm, 5_000) fails e and e.message == pausing.refusal
  })
}

test "a maximum that's changed counts as set at that moment" {
  play(() => {
    Scene { ann, bo, cy, .. } = new_sale()
    bo.bid(arm, 1_500, 2_000)
    cy.bid(arm, 2_500, 5_000)
    expect bo.set_maximum(arm, 5_000) == :outbid(5_000) and ann.history(from: 3) == ["cy 5000 auto"]
  })
}

test "for warnings, setting a maximum counts as bidding again, and an automatic bid doesn't" {
  play(() => {
    Scene { bo, cy, di, .. } = new_sale()
    since = quiet_moment()
    bo.bid(arm, 1_500, 5_000)
    bo.bid(controller, 400)
    di.bid(controller, 500)
    cy.bid(arm, 2_000)
    cy.bid(arm, 6_000)
    expect headlines(since) == ["bo: You've been outbid"]

    later = checkpoint()
    bo.set_maximum(arm, 7_000)
    expect headlines(later) == ["cy: You've been outbid"]
    cy.bid(arm, 7_000)
    expect headlines(later) == ["bo: You've been outbid", "cy: You've been outbid"]
  })
}

test "a seller who is closing is asked again after an automatic bid, but not after a mere maximum" {
  play(() => {
    Scene { id, ann, bo, .. } = new_sale()
    bo.bid(arm, 100)
    bo.set_maximum(arm, 5_000)
    expect ann.send(Server.closing.close(id, Seen.of(1))) fails e
      and e.message.starts_with("Another bid has just come in.")
    bo.set_maximum(arm, 6_000)
    ann.send(Server.closing.close(id, Seen.of(2)))
  })
}

test "maximums that are set at once end the same in any order" {
  set_time_limit(2m)
  play(() => {
    Scene { id, ann, bo, cy, di } = new_sale()
    buyers = [bo, cy, di]
    for i, buyer in buyers { buyer.bid(arm, Amount(1_500 + i)) }
    simulate(only: [], () => {
      _ = tasks.map_index(3, i => {
        buyers[i].post_call(Server.maximums.set(id, arm, Amount(5_000 - i * 1_000)))
      })

      expect ann.history().last() == "bo 4001 auto"
    })
  })
}

test "a bid, its maximum and the automatic bids are saved once, even if the server crashes" {
  set_time_limit(2m)
  play(() => {
    Scene { id, ann, bo, cy, .. } = new_sale()
    bo.bid(arm, 1_500, 5_000)
    (same_call, bid) = (
      cy.client.with_header("idempotency-key", "first-bid"),
      Server.bids.place(id, arm, 2_000, 4_000),
    )
    _ = simulate(() => same_call.post_call(bid))
    expect same_call.send(bid) == :outbid(4_001)
    expect ann.history(from: 2) == ["cy 2000", "cy 4000 auto", "bo 4001 auto"]
  })
}

// ## Strikes and bars

test "a strike takes the automatic bids that came after it, and leaves those placed by hand" {
  play(() => {
    Scene { ann, bo, cy, di, .. } = new_sale()
    cy.bid(:whole, 3_000, 25_000)
    bo.bid(arm, 21_000)
    di.bid(controller, 400)
    since = quiet_moment()
    ann.strike(2)
    expect ann.history()
      == ["cy 3000", "bo 21000 struck", "cy 21800 auto struck", "di 400", "cy 21900 auto struck"]
    expect headlines(since) == ["bo: Your bid was struck out"]
    di.bid(controller, 2_000)
    expect ann.history(from: 6) == ["di 2000", "cy 3700 auto"]
  })
}

test "after a bar, a maximum that was spent bids afresh" {
  play(() => {
    Scene { ann, bo, cy, di, .. } = new_sale()
    since = quiet_moment()
    bo.bid(arm, 1_500, 14_000)
    di.bid(arm, 1_600, 100_000_000)
    cy.bid(:whole, 2_500)
    expect headlines(since) == ["bo: You've been outbid"]

    later = checkpoint()
    ann.bar(each(2, 4))
    expect ann.history() == [
      "bo 1500",
      "di 1600 struck",
      "bo 14000 auto struck",
      "di 14001 auto struck",
      "cy 2500",
      "bo 1701 auto",
    ]
    expect headlines(later) == ["bo: A bid was struck out", "di: You've been barred from a sale"]
    expect di.maximums() == [0, 0, 0, 0]
  })
}

test "striking out an automatic bid takes those placed along with it, and ends just its maximum" {
  play(() => {
    Scene { ann, bo, cy, .. } = new_sale()
    bo.bid(arm, 100, 3_000)
    cy.bid(controller, 400, 900)
    cy.bid(arm, 2_000, 9_000)
    since = quiet_moment()
    ann.strike(6)
    expect ann.history(from: 2) == [
      "bo 1200 auto",
      "cy 400",
      "cy 2000",
      "bo 3000 auto struck",
      "cy 3001 auto struck",
      "bo 2001 auto",
    ]
    expect cy.maximums() == [0, 0, 900, 0]
    expect headlines(since) == ["bo: A bid was struck out", "cy: Your bid was struck out"]
    expect last_mail_to("cy", since)[0]
      .ends_with("for nothing. Your maximum for this lot has ended.")
  })
}

test "automatic bids that were placed earlier stand, even with no other bid in between" {
  play(() => {
    Scene { ann, bo, cy, .. } = new_sale()
    bo.bid(arm, 100)
    cy.bid(controller, 100, 900)
    bo.set_maximum(arm, 3_000)
    ann.strike(4)
    expect ann.history(from: 3) == ["cy 300 auto", "bo 1200 auto struck"]
  })
}

test "a bar goes back only to the first bid that it strikes" {
  play(() => {
    Scene { ann, bo, cy, di, .. } = new_sale()
    bo.bid(arm, 1_500, 5_000)
    cy.bid(controller, 400)
    ann.strike(2)
    di.bid(arm, 2_000)
    ann.bar(2)
    expect ann.history(from: 3) == ["di 2000", "bo 2001 auto"]
  })
}

// ## The seller's allowance

const no_strikes_left = "One account can add 5,000 bids a day, and you have none left. "
  + "You can't strike out a bid or bar a bidder until midnight UTC."

test "bids that follow a strike go past the seller's allowance, who then waits a day to strike"
    with test_tabs {
  set_time_limit(3m)
  play(() => {
    Scene { id, ann, .. } = sale_whose_seller_has_used(4_999)
    ann.strike(1)
    afresh = ann.history()
    expect afresh[4..]
      == ["bo 10501 auto struck", "di 2500 auto struck", "bo 10501 auto", "di 2500 auto"]

    since = quiet_moment()
    kill()
    start([])
    for call in [Server.strikes.strike(id, 4), Server.strikes.bar(id, 4)] {
      expect ann.send(call) fails e and e.message == no_strikes_left
    }

    tab = ann.open_page()
    tab.click("Strike out bid 4")
    tab.click("Strike it out")
    expect tab.screen().contains(no_strikes_left)
    tab.close()
    expect ann.history() == afresh and headlines(since) == []

    // A scene starts just after 09:00 UTC.
    move_clock(15h)
    ann.strike(4)
  })
}

test "a strike or a bar uses one of the seller's bids for each that's placed afresh" {
  set_time_limit(3m)
  play(() => {
    Scene { ann, bo, .. } = sale_whose_seller_has_used(4_996)
    ann.strike(1)
    ann.bar(3)
    expect ann.history(from: 9) == ["bo 12701 auto"]
    ann.strike(4)
    expect ann.history(from: 9) == ["bo 12701 auto struck"]

    other_id = open_sale(bo.client)
    ann.in_sale(other_id).bid(arm, 1)
    expect ann.in_sale(other_id).bid(arm, 2) fails e and e.message == none_left
    expect ann.strike(2) fails e and e.message == no_strikes_left
  })
}

test "of a strike, a bar and a bid that race for the seller's last bid, exactly one succeeds" {
  set_time_limit(3m)
  play(() => {
    Scene { id, ann, bo, .. } = sale_whose_seller_has_used(4_999)
    other_id = open_sale(bo.client)
    replies = tasks.map_index(3, i => match i {
      0 => ann.post_call(Server.strikes.strike(id, 1))
      1 => ann.post_call(Server.strikes.bar(id, 3))
      else => ann.post_call(Server.bids.place(other_id, arm, 1))
    })

    expect replies.count(reply => reply.status() == 200) == 1
    expect replies.count(reply => reply.contains("One account can add 5,000 bids a day")) == 2
  })
}
