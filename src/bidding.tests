// Ann sells the welding cell, whose parts are worth $1,200, $300 and $500 as scrap. Bo, Cy and Di
// are the ticket's A, B and C.
import calls { Seen }
import tasks
import test_tabs
import extra/data_table { Query }
import server/scenarios { TestClient, checkpoint, kill, move_clock, start }
import ./account { joined }
import ./bids
import ./closing
import ./examples {
  Scene, arm, cell_of_parts, controller, headlines, last_mail_to, open_sale, quiet_moment,
}
import ./main { play }
import ./maximums { new_sale }
import ./pausing
import ./people { disable, enable }
import ./sales
import ./strikes

with scenarios

// The bids from this number on, as the seller sees them.
pub fn history(scene: Scene, from: Int = 1) -> List<Text> {
  rows = scene.ann.send(Server.bids.history(scene.id, Query { page_size: 100 })).rows.reversed()
  rows[from - 1..].map(row => {
    (origin, state) =
      (if row.is_automatic { " auto" } else { "" }, if row.is_struck { " struck" } else { "" })
    "{row.bidder} {row.amount}{origin}{state}"
  })
}

test "a maximum answers each bid on its lot, until one equals it" {
  play(() => {
    ((scene, a, b, c), since) = (new_sale(), quiet_moment())
    expect a.bid(arm, 1_500, 5_000) is none and history(scene) == ["bo 1500"]
    expect b.bid(arm, 2_000) == :outbid(2_001)
    expect b.bid(arm, 2_500, 4_000) == :outbid(4_001)
    expect history(scene, from: 2)
      == ["cy 2000", "bo 2001 auto", "cy 2500", "cy 4000 auto", "bo 4001 auto"]
    expect headlines(since) == []

    expect c.bid(arm, 5_000) is none and history(scene, from: 7) == ["di 5000"]
    expect headlines(since) == ["bo: You've been outbid"]
    sale = scene.ann.send(Server.sales.one(scene.id))
    expect (sale.bid_count, sale.bidder_count) == (7, 3)
  })
}

// Uses this many of a buyer's bids in another sale, mostly by setting off 40 maximums at a time.
fn use_bids(scene: Scene, buyer: TestClient, count: Int) {
  seller = joined("seller-{count}")
  sale_id = open_sale(seller, cell_of_parts(40, scrap: 0))
  for i in 0..40 {
    _ = scene.di.send(Server.bids.place(sale_id, :part(i), 1, 1_000))
  }

  for round in 1..=count / 41 {
    _ = buyer.send(Server.bids.place(sale_id, :whole, Amount(round * 80)))
  }

  scene.di.send(Server.maximums.remove(sale_id, :part(0)))
  for i in 0..count % 41 {
    _ = buyer.send(Server.bids.place(sale_id, :part(0), Amount(1_000 + i)))
  }
}

const none_left = "One account can add 5,000 bids a day. Try again after midnight UTC."

test "automatic bids use the allowance of whoever set them off, and are placed even past it" {
  set_time_limit(3m)
  play(() => {
    (scene, a, b, c) = new_sale()
    expect a.bid(arm, 100, 1_199) fails e and e.kind is :invalid
    a.bid(arm, 100, 5_000)
    expect a.bid(:whole, 2_500, 3_000) fails e and e.kind is :invalid
    expect c.set(arm, 6_000) fails e and e.kind is :invalid
    expect history(scene) == ["bo 100", "bo 1200 auto"]

    use_bids(scene, b.client, 4_999)
    b.bid(arm, 2_000, 5_000)
    expect history(scene, from: 3) == ["cy 2000", "bo 5000 auto"]
    expect b.bid(arm, 6_000) fails e and e.message == none_left
    expect b.set(arm, 6_000) fails e and e.message == none_left
    b.remove(arm)

    // A has used just 2, and a maximum that places nothing uses none.
    use_bids(scene, a.client, 4_997)
    a.set(arm, 6_000)
    a.bid(controller, 300)
    expect a.bid(controller, 301) fails e and e.message == none_left
  })
}

test "maximums on the two sides answer each other, and a tie goes to the whole" {
  play(() => {
    ((scene, a, b, c), since) = (new_sale(), quiet_moment())
    a.bid(arm, 14_000, 18_000)
    expect b.bid(:whole, 14_800, 20_000) is none
    expect history(scene, from: 3) == ["bo 18000 auto", "cy 18800 auto"]
    expect a.client.send(Server.sales.one(scene.id)).contest.needs(:parts) == 1
    expect headlines(since) == ["bo: Your side has lost the lead"]
    expect last_mail_to("bo", since)[0]
      == "Arm: your bid of $18,000 isn't winning. As things stand, $18,001 would win."

    later = checkpoint()
    expect c.bid(controller, 1_500) == :overtaken(20_000) and headlines(later) == []
    expect c.set(controller, 3_000) is none
    expect history(scene, from: 5) == ["di 1500", "cy 20000 auto", "di 1501 auto"]
    expect headlines(later) == ["cy: Your side has lost the lead"]
  })
}

test "the parts share what their side needs, for as long as they can" {
  play(() => {
    ((scene, a, b, c), since) = (new_sale(), quiet_moment())
    a.bid(arm, 10_000, 16_000)
    c.bid(controller, 2_000, 3_000)
    expect b.bid(:whole, 13_500) == :overtaken(13_501)
    expect history(scene, from: 4) == ["bo 10501 auto", "di 2500 auto"]
    b.bid(:whole, 17_000)
    expect history(scene, from: 7) == ["bo 13501 auto", "di 3000 auto"] and headlines(since) == []
    expect b.bid(:whole, 19_500) is none and history(scene, from: 10) == ["bo 16000 auto"]
    expect headlines(since)
      == ["bo: Your side has lost the lead", "di: Your side has lost the lead"]
  })
}

test "a maximum outlasts a restart, and stops answering once it's removed or ended" {
  play(() => {
    (scene, a, b, c) = new_sale()
    a.bid(arm, 1_500, 5_000)
    kill()
    start([])
    b.bid(arm, 2_000)
    a.remove(arm)
    b.bid(arm, 2_002, 9_000)
    disable("cy")
    enable("cy")
    c.bid(arm, 2_003)
    expect history(scene) == ["bo 1500", "cy 2000", "bo 2001 auto", "cy 2002", "di 2003"]
    disable("ann")
    expect c.set(arm, 5_000) fails e and e.message == pausing.refusal
  })
}

test "a maximum that's changed counts as set at that moment" {
  play(() => {
    (scene, a, b, _) = new_sale()
    a.bid(arm, 1_500, 2_000)
    b.bid(arm, 2_500, 5_000)
    expect a.set(arm, 5_000) == :outbid(5_000) and history(scene, from: 3) == ["cy 5000 auto"]
  })
}

test "for warnings, setting a maximum counts as bidding again, and an automatic bid doesn't" {
  play(() => {
    ((_, a, b, c), since) = (new_sale(), quiet_moment())
    a.bid(arm, 1_500, 5_000)
    a.bid(controller, 400)
    c.bid(controller, 500)
    b.bid(arm, 2_000)
    b.bid(arm, 6_000)
    expect headlines(since) == ["bo: You've been outbid"]

    later = checkpoint()
    a.set(arm, 7_000)
    expect headlines(later) == ["cy: You've been outbid"]
    b.bid(arm, 7_000)
    expect headlines(later) == ["bo: You've been outbid", "cy: You've been outbid"]
  })
}

test "a seller who is closing is asked again after an automatic bid, but not after a mere maximum" {
  play(() => {
    (scene, a, _, _) = new_sale()
    a.bid(arm, 100)
    a.set(arm, 5_000)
    expect scene.ann.send(Server.closing.close(scene.id, Seen.of(1))) fails e
      and e.message.starts_with("Another bid has just come in.")
    a.set(arm, 6_000)
    scene.ann.send(Server.closing.close(scene.id, Seen.of(2)))
  })
}

test "maximums that are set at once end the same in any order" {
  set_time_limit(2m)
  play(() => {
    (scene, a, b, c) = new_sale()
    buyers = [a, b, c]
    for i, buyer in buyers { buyer.bid(arm, Amount(1_500 + i)) }
    simulate(only: [], () => {
      _ = tasks.map_index(3, i => {
        buyers[i].client.post_call(Server.maximums.set(scene.id, arm, Amount(5_000 - i * 1_000)))
      })

      expect history(scene).last() == "bo 4001 auto"
    })
  })
}

test "a bid, its maximum and their answers are saved once, even if the server crashes" {
  set_time_limit(2m)
  play(() => {
    (scene, a, b, _) = new_sale()
    a.bid(arm, 1_500, 5_000)
    (same_call, bid) = (
      b.client.with_header("idempotency-key", "first-bid"),
      Server.bids.place(scene.id, arm, 2_000, 4_000),
    )
    _ = simulate(() => same_call.post_call(bid))
    expect same_call.send(bid) == :outbid(4_001)
    expect history(scene, from: 2) == ["cy 2000", "cy 4000 auto", "bo 4001 auto"]
  })
}

// ## Strikes and bars

test "a strike takes the automatic bids that came after it, and leaves those placed by hand" {
  play(() => {
    (scene, a, b, c) = new_sale()
    b.bid(:whole, 3_000, 25_000)
    a.bid(arm, 21_000)
    c.bid(controller, 400)
    since = quiet_moment()
    scene.ann.send(Server.strikes.strike(scene.id, 2))
    expect history(scene)
      == ["cy 3000", "bo 21000 struck", "cy 21800 auto struck", "di 400", "cy 21900 auto struck"]
    expect headlines(since) == ["bo: Your bid was struck out"]
    c.bid(controller, 2_000)
    expect history(scene, from: 6) == ["di 2000", "cy 3700 auto"]
  })
}

test "after a bar, a maximum that was spent bids afresh" {
  play(() => {
    ((scene, a, b, c), since) = (new_sale(), quiet_moment())
    a.bid(arm, 1_500, 14_000)
    c.bid(arm, 1_600, 100_000_000)
    b.bid(:whole, 2_500)
    expect headlines(since) == ["bo: You've been outbid"]

    later = checkpoint()
    scene.ann.send(Server.strikes.bar(scene.id, each(2, 4)))
    expect history(scene) == [
      "bo 1500",
      "di 1600 struck",
      "bo 14000 auto struck",
      "di 14001 auto struck",
      "cy 2500",
      "bo 1701 auto",
    ]
    expect headlines(later) == ["bo: A bid was struck out", "di: You've been barred from a sale"]
    expect c.maximums() == [0, 0, 0, 0]
  })
}

test "striking out an automatic bid takes those placed along with it, and ends just its maximum" {
  play(() => {
    (scene, a, b, _) = new_sale()
    a.bid(arm, 100, 3_000)
    b.bid(controller, 400, 900)
    b.bid(arm, 2_000, 9_000)
    since = quiet_moment()
    scene.ann.send(Server.strikes.strike(scene.id, 6))
    expect history(scene, from: 2) == [
      "bo 1200 auto",
      "cy 400",
      "cy 2000",
      "bo 3000 auto struck",
      "cy 3001 auto struck",
      "bo 2001 auto",
    ]
    expect b.maximums() == [0, 0, 900, 0]
    expect headlines(since) == ["bo: A bid was struck out", "cy: Your bid was struck out"]
    expect last_mail_to("cy", since)[0]
      .ends_with("for nothing. Your maximum for this lot has ended.")
  })
}

test "automatic bids from an earlier answer stand, even with no other bid in between" {
  play(() => {
    (scene, a, b, _) = new_sale()
    a.bid(arm, 100)
    b.bid(controller, 100, 900)
    a.set(arm, 3_000)
    scene.ann.send(Server.strikes.strike(scene.id, 4))
    expect history(scene, from: 3) == ["cy 300 auto", "bo 1200 auto struck"]
  })
}

test "a bar goes back only to the first bid that it strikes" {
  play(() => {
    (scene, a, b, c) = new_sale()
    a.bid(arm, 1_500, 5_000)
    b.bid(controller, 400)
    scene.ann.send(Server.strikes.strike(scene.id, 2))
    c.bid(arm, 2_000)
    scene.ann.send(Server.strikes.bar(scene.id, 2))
    expect history(scene, from: 3) == ["di 2000", "bo 2001 auto"]
  })
}

// ## The seller's allowance

// Ann has used this many of the day's bids. Striking out bid 1 also strikes out the automatic bids
// 5 and 6, which are then placed afresh.
pub fn sale_whose_seller_has_used(count: Int) -> Scene {
  (scene, a, b, c) = new_sale()
  use_bids(scene, scene.ann, count)
  b.bid(:part(2), 100)
  a.bid(arm, 10_000, 16_000)
  c.bid(controller, 2_000, 3_000)
  b.bid(:whole, 13_500)
  expect history(scene, from: 5) == ["bo 10501 auto", "di 2500 auto"]
  scene
}

const no_strikes_left = "One account can add 5,000 bids a day, and you have none left. "
  + "You can't strike out a bid or bar a bidder until midnight UTC."

test "bids that follow a strike go past the seller's allowance, who then waits a day to strike"
    with test_tabs {
  set_time_limit(3m)
  play(() => {
    scene = sale_whose_seller_has_used(4_999)
    scene.ann.send(Server.strikes.strike(scene.id, 1))
    afresh = history(scene)
    expect afresh[4..]
      == ["bo 10501 auto struck", "di 2500 auto struck", "bo 10501 auto", "di 2500 auto"]

    since = quiet_moment()
    kill()
    start([])
    for call in [Server.strikes.strike(scene.id, 4), Server.strikes.bar(scene.id, 4)] {
      expect scene.ann.send(call) fails e and e.message == no_strikes_left
    }

    tab = scene.ann.open_tab("/sales/{scene.id}")
    tab.click("Strike out bid 4")
    tab.click("Strike it out")
    expect tab.screen().contains(no_strikes_left)
    tab.close()
    expect history(scene) == afresh and headlines(since) == []

    // A scene starts just after 09:00 UTC.
    move_clock(15h)
    scene.ann.send(Server.strikes.strike(scene.id, 4))
  })
}

test "a strike or a bar uses one of the seller's bids for each that's placed afresh" {
  set_time_limit(3m)
  play(() => {
    scene = sale_whose_seller_has_used(4_996)
    scene.ann.send(Server.strikes.strike(scene.id, 1))
    scene.ann.send(Server.strikes.bar(scene.id, 3))
    expect history(scene, from: 9) == ["bo 12701 auto"]
    scene.ann.send(Server.strikes.strike(scene.id, 4))
    expect history(scene, from: 9) == ["bo 12701 auto struck"]

    other_id = open_sale(scene.bo)
    _ = scene.ann.send(Server.bids.place(other_id, arm, 1))
    expect scene.ann.send(Server.bids.place(other_id, arm, 2)) fails e and e.message == none_left
    expect scene.ann.send(Server.strikes.strike(scene.id, 2)) fails e
      and e.message == no_strikes_left
  })
}

test "of a strike, a bar and a bid that race for the seller's last bid, exactly one succeeds" {
  set_time_limit(3m)
  play(() => {
    scene = sale_whose_seller_has_used(4_999)
    other_id = open_sale(scene.bo)
    replies = tasks.map_index(3, i => match i {
      0 => scene.ann.post_call(Server.strikes.strike(scene.id, 1))
      1 => scene.ann.post_call(Server.strikes.bar(scene.id, 3))
      else => scene.ann.post_call(Server.bids.place(other_id, arm, 1))
    })

    expect replies.count(reply => reply.status() == 200) == 1
    expect replies.count(reply => reply.contains("One account can add 5,000 bids a day")) == 2
  })
}
