import tasks
import test_tabs { css }
import server/scenarios { becomes_true, kill, start }
import ./account { joined, signed_in }
import ./bids
import ./examples { open_sale, parts_at_4800 }
import ./main { play }
import ./sales

with scenarios

test "only the seller closes a sale, and it stays closed through a restart" {
  play(() => {
    scene = parts_at_4800()
    close_it =
      each(Server.closing.close(scene.id, Seen.of(2)), Server.closing.close_regardless(scene.id))
    for other in [copy scene.bo, signed_in("admin")] {
      expect not other.send(Server.sales.one(scene.id)).may_close
      expect other.send(close_it) fails e and e.message == "Only its seller can close a sale."
    }

    scene.ann.send(close_it)
    kill()
    start([])
    expect scene.ann.send(close_it) fails e and e.message == "This sale has already closed."
    expect scene.di.send(Server.bids.place(scene.id, each(:whole, :part(2)), 9_000)) fails e
      and e.message == "This sale has closed, so your bid wasn't placed."
  })
}

test "a sale that closed with no bids can't be taken down" {
  play(() => {
    ann = joined("ann")
    id = open_sale(ann)
    ann.send(Server.closing.close_regardless(id))
    expect ann.send(Server.sales.take_down(id)) fails e
      and e.message == "This sale has already closed."
  })
}

test "of a bid and a close that race, exactly one succeeds" {
  play(() => {
    scene = parts_at_4800()
    simulate(only: [], () => {
      replies = tasks.map_index(2, i => match i {
        0 => scene.di.post_call(Server.bids.place(scene.id, :whole, 9_000))
        else => scene.ann.post_call(Server.closing.close(scene.id, Seen.of(2)))
      })

      sale = scene.ann.send(Server.sales.one(scene.id))
      expect replies.count(reply => reply.status() == 200) == 1
      expect (sale.contest.whole_bid is not none) == (replies[0].status() == 200)
      expect (sale.closed_at is not none) == (replies[1].status() == 200)
    })
  })
}

test "a bid that races a close regardless either counts in the result, or is refused" {
  play(() => {
    scene = parts_at_4800()
    simulate(only: [], () => {
      replies = tasks.map_index(3, i => match i {
        0 => scene.di.post_call(Server.bids.place(scene.id, :whole, 9_000))
        1 => scene.ann.post_call(Server.closing.close_regardless(scene.id))
        else => scene.cy.post_call(Server.bids.place(scene.id, :part(0), 5_000))
      })

      expect replies[1].status() == 200 and replies.all(reply => reply.status() is 200 | 403)
      winner = match (replies[0].status(), replies[2].status()) {
        (200, _) => Deal { name: "di", email: "di@example.com", lots: ["Whole cell"], total: 9_000 }
        (_, 200) => Deal { name: "cy", email: "cy@example.com", lots: ["Arm"], total: 5_000 }
        else => Deal { name: "bo", email: "bo@example.com", lots: ["Arm"], total: 4_000 }
      }

      expect scene.ann.send(Server.closing.deals(scene.id)) == [winner]
    })
  })
}

// ## Through the page

test "a cell goes in parts, and a part with only a low bid is scrapped" with test_tabs {
  play(() => {
    scene = parts_at_4800()
    _ = scene.di.send(Server.bids.place(scene.id, :whole, 4_700))
    tab = scene.ann.open_tab("/sales/{scene.id}")
    tab.click("Close sale…")
    expect tab.texts(css(".awards small")) == ["bo", "Scrap", "Scrap"]
    expect tab.texts(css(".awards strong")) == ["$4,000", "$300", "$500"]
    tab.click("Close the sale")
    expect tab.is_visible("This cell went in parts for $4,800.")
      and not tab.is_visible("Close sale…")
    expect tab.texts(css(".side-state p")) == ["Fell $100 short", "Won"]

    for (bidder, standing) in [
      (scene.bo, "$4,000 · Won"),
      (scene.cy, "$250 · Below scrap value"),
      (scene.di, "$4,700 · The other side won"),
    ] {
      theirs = bidder.open_tab("/sales/{scene.id}")
      expect theirs.texts(css(".own-bid")) == [standing]
      expect not theirs.is_visible("Bid on Arm") and not theirs.is_visible("Bid on the whole cell")
    }
  })
}

test "a seller is stopped once if a bid changes the result as they close" with test_tabs {
  play(() => {
    scene = parts_at_4800()
    tab = scene.ann.open_tab("/sales/{scene.id}")
    tab.click("Close sale…")
    tab.set_network(:late_request(2s))
    tab.click("Close the sale")
    _ = scene.di.send(Server.bids.place(scene.id, :whole, 4_800))
    tab.set_network(:ok)
    expect becomes_true(15s, () => {
      tab.is_visible("Another bid has just come in. Check the result, and close again.")
    })

    expect tab.texts(css(".awards span")) == ["Whole cell"]
      and tab.texts(css(".awards small")) == ["di"]
    tab.click("Close the sale")
    expect tab.is_visible("This cell went whole for $4,800.")
  })
}

test "a seller can choose to close whatever comes in" with test_tabs {
  play(() => {
    scene = parts_at_4800()
    tab = scene.ann.open_tab("/sales/{scene.id}")
    tab.click("Close sale…")
    tab.click("Close even if a last-moment bid changes this")
    tab.set_network(:late_request(2s))
    tab.click("Close the sale")
    _ = scene.di.send(Server.bids.place(scene.id, :whole, 5_000))
    expect becomes_true(15s, () => tab.is_visible("This cell went whole for $5,000."))
  })
}

test "a buyer whose bid arrives after closing is told that it wasn't placed" with test_tabs {
  play(() => {
    scene = parts_at_4800()
    tab = scene.di.open_tab("/sales/{scene.id}")
    tab.click("Bid on the whole cell")
    tab.type("Your bid ($)", "9000")
    tab.set_network(:late_request(2s))
    tab.click("Bid $9,000")
    scene.ann.send(Server.closing.close_regardless(scene.id))
    expect becomes_true(
      15s,
      () => tab.is_visible("This sale has closed, so your bid wasn't placed."),
    )
    expect tab.is_disabled("Bid $9,000")
  })
}

test "the seller and each winner get each other's address and what's owed, and nobody else does"
    with test_tabs {
  play(() => {
    scene = parts_at_4800()
    _ = scene.di.send(Server.bids.place(scene.id, :part(1), 300))
    _ = scene.bo.send(Server.bids.place(scene.id, :part(2), 650))
    expect scene.ann.send(Server.closing.deals(scene.id)).is_empty()
    expect scene.bo.send(Server.closing.deals(scene.id)).is_empty()
    scene.ann.send(Server.closing.close_regardless(scene.id))

    seller = scene.ann.open_tab("/sales/{scene.id}")
    expect seller.texts(css(".deals h2")) == ["Your buyers"]
    expect seller.texts(css(".deals a")) == ["bo@example.com", "di@example.com"]
    expect seller.texts(css(".deals .lots")) == ["Arm, Turntable", "Controller"]
    expect seller.texts(css(".deals .owed")) == ["$4,650", "$300"]

    winner = scene.di.open_tab("/sales/{scene.id}")
    expect winner.texts(css(".deals h2")) == ["You won"]
    expect winner.texts(css(".deals a")) == ["ann@example.com"]
    expect winner.texts(css(".deals .owed")) == ["$300"]
    expect scene.cy.send(Server.closing.deals(scene.id)).is_empty()
  })
}

test "when a cell goes whole, the best part bids buy nothing" {
  play(() => {
    scene = parts_at_4800()
    _ = scene.di.send(Server.bids.place(scene.id, :whole, 4_800))
    scene.ann.send(Server.closing.close_regardless(scene.id))
    expect scene.ann.send(Server.closing.deals(scene.id))
      == [Deal { name: "di", email: "di@example.com", lots: ["Whole cell"], total: 4_800 }]
    expect scene.bo.send(Server.closing.deals(scene.id)).is_empty()
  })
}
