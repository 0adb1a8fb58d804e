import tasks
import test_tabs { css }
import server/scenarios { becomes_true, kill, start }
import ./account { signed_in }
import ./bids
import ./examples { Scene, arm, controller, new_sale, parts_at_4800, turntable }
import ./main { play }
import ./sales

with scenarios

test "only the seller closes a sale, and it stays closed through a restart" {
  play(() => {
    Scene { id, ann, bo, di, .. } = parts_at_4800()
    close_it = each(Server.closing.close(id, Seen.of(2)), Server.closing.close_regardless(id))
    for other in [copy bo.client, signed_in("admin")] {
      expect not other.send(Server.sales.one(id)).may_close
      expect other.send(close_it) fails e and e.message == "Only its seller can close a sale."
    }

    ann.send(close_it)
    kill()
    start([])
    expect ann.send(close_it) fails e and e.message == "This sale has already closed."
    expect di.bid(each(:whole, turntable), 9_000) fails e
      and e.message == "This sale has closed, so your bid wasn't placed."
  })
}

test "a sale that closed with no bids can't be taken down" {
  play(() => {
    Scene { id, ann, .. } = new_sale()
    ann.close_regardless()
    expect ann.send(Server.sales.take_down(id)) fails e
      and e.message == "This sale has already closed."
  })
}

test "of a bid and a close that race, exactly one succeeds" {
  play(() => {
    Scene { id, ann, di, .. } = parts_at_4800()
    simulate(only: [], () => {
      replies = tasks.map_index(2, i => match i {
        0 => di.post_call(Server.bids.place(id, :whole, 9_000))
        else => ann.post_call(Server.closing.close(id, Seen.of(2)))
      })

      sale = ann.sale()
      expect replies.count(reply => reply.status() == 200) == 1
      expect (sale.contest.whole_bid is not none) == (replies[0].status() == 200)
      expect (sale.closed_at is not none) == (replies[1].status() == 200)
    })
  })
}

test "a bid that races a close regardless either counts in the result, or is refused" {
  play(() => {
    Scene { id, ann, cy, di, .. } = parts_at_4800()
    simulate(only: [], () => {
      replies = tasks.map_index(3, i => match i {
        0 => di.post_call(Server.bids.place(id, :whole, 9_000))
        1 => ann.post_call(Server.closing.close_regardless(id))
        else => cy.post_call(Server.bids.place(id, arm, 5_000))
      })

      expect replies[1].status() == 200 and replies.all(reply => reply.status() is 200 | 403)
      winner = match (replies[0].status(), replies[2].status()) {
        (200, _) => Deal { name: "di", email: "di@example.com", lots: ["Whole cell"], total: 9_000 }
        (_, 200) => Deal { name: "cy", email: "cy@example.com", lots: ["Arm"], total: 5_000 }
        else => Deal { name: "bo", email: "bo@example.com", lots: ["Arm"], total: 4_000 }
      }

      expect ann.deals() == [winner]
    })
  })
}

// ## Through the page

test "a cell goes in parts, and a part with only a low bid is scrapped" with test_tabs {
  play(() => {
    Scene { id, ann, bo, cy, di } = parts_at_4800()
    di.bid(:whole, 4_700)
    tab = ann.open_page()
    tab.click("Close sale…")
    expect tab.texts(css(".awards small")) == ["bo", "Scrap", "Scrap"]
    expect tab.texts(css(".awards strong")) == ["$4,000", "$300", "$500"]
    tab.click("Close the sale")
    expect tab.is_visible("This cell went in parts for $4,800.")
      and not tab.is_visible("Close sale…")
    expect tab.texts(css(".side-state p")) == ["Fell $100 short", "Won"]

    for (bidder, standing) in [
      (bo, "$4,000 · Won"),
      (cy, "$250 · Below scrap value"),
      (di, "$4,700 · The other side won"),
    ] {
      theirs = bidder.open_tab("/sales/{id}")
      expect theirs.texts(css(".own-bid")) == [standing]
      expect not theirs.is_visible("Bid on Arm") and not theirs.is_visible("Bid on the whole cell")
    }
  })
}

test "a seller is stopped once if a bid changes the result as they close" with test_tabs {
  play(() => {
    Scene { ann, di, .. } = parts_at_4800()
    tab = ann.open_page()
    tab.click("Close sale…")
    tab.set_network(:late_request(2s))
    tab.click("Close the sale")
    di.bid(:whole, 4_800)
    tab.set_network(:ok)
    expect becomes_true(15s, () => {
      tab.is_visible("Another bid has just come in. Check the result, and close again.")
    })

    expect tab.texts(css(".awards span")) == ["Whole cell"]
      and tab.texts(css(".awards small")) == ["di"]
    tab.click("Close the sale")
    expect tab.is_visible("This cell went whole for $4,800.")
  })
}

test "a seller can choose to close whatever comes in" with test_tabs {
  play(() => {
    Scene { ann, di, .. } = parts_at_4800()
    tab = ann.open_page()
    tab.click("Close sale…")
    tab.click("Close even if a last-moment bid changes this")
    tab.set_network(:late_request(2s))
    tab.click("Close the sale")
    di.bid(:whole, 5_000)
    expect becomes_true(15s, () => tab.is_visible("This cell went whole for $5,000."))
  })
}

test "a buyer whose bid arrives after closing is told that it wasn't placed" with test_tabs {
  play(() => {
    Scene { ann, di, .. } = parts_at_4800()
    tab = di.open_page()
    tab.click("Bid on the whole cell")
    tab.type("Your bid ($)", "9000")
    tab.set_network(:late_request(2s))
    tab.click("Bid $9,000")
    ann.close_regardless()
    expect becomes_true(
      15s,
      () => tab.is_visible("This sale has closed, so your bid wasn't placed."),
    )
    expect tab.is_disabled("Bid $9,000")
  })
}

test "the seller and each winner get each other's address and what's owed, and nobody else does"
    with test_tabs {
  play(() => {
    Scene { ann, bo, cy, di, .. } = parts_at_4800()
    di.bid(controller, 300)
    bo.bid(turntable, 650)
    expect ann.deals().is_empty()
    expect bo.deals().is_empty()
    ann.close_regardless()

    seller = ann.open_page()
    expect seller.texts(css(".deals h2")) == ["Your buyers"]
    expect seller.texts(css(".deals a")) == ["bo@example.com", "di@example.com"]
    expect seller.texts(css(".deals .lots")) == ["Arm, Turntable", "Controller"]
    expect seller.texts(css(".deals .owed")) == ["$4,650", "$300"]

    winner = di.open_page()
    expect winner.texts(css(".deals h2")) == ["You won"]
    expect winner.texts(css(".deals a")) == ["ann@example.com"]
    expect winner.texts(css(".deals .owed")) == ["$300"]
    expect cy.deals().is_empty()
  })
}

test "when a cell goes whole, the best part bids buy nothing" {
  play(() => {
    Scene { ann, bo, di, .. } = parts_at_4800()
    di.bid(:whole, 4_800)
    ann.close_regardless()
    expect ann.deals()
      == [Deal { name: "di", email: "di@example.com", lots: ["Whole cell"], total: 4_800 }]
    expect bo.deals().is_empty()
  })
}
