// The seller's questions before a strike or a bar, while the bidding goes on.
import test_tabs { css }
import server/scenarios { wait }
import ../share/money { Amount }
import ./bids
import ./closing
import ./examples { Scene, arm, cell_of_parts, headlines, new_sale, quiet_moment }
import ./main { play }
import ./strikes

with scenarios, test_tabs

// Bo bids $100 on each of ten parts, with maximums. Cy's $2,000 for the whole is bid 11 of 21.
fn sale_of_ten_parts(people: Scene) -> Scene {
  scene = people.another_sale(cell_of_parts(10, scrap: 100))
  for i in 0..10 { scene.bo.bid(:part(i), 100, 50_000) }
  scene.cy.bid(:whole, 2_000)
  scene
}

test "a bidder can't keep off a bar by bidding" {
  play(() => {
    Scene { ann, bo, cy, .. } = sale_of_ten_parts(new_sale())
    tab = ann.open_page()
    tab.click("Next page")
    tab.click("Bar the bidder of bid 11")
    cy.bid(:whole, 2_010)
    wait(5s)
    expect ann.history().size == 32 and tab.is_visible("Bar cy from this sale?")
    tab.click("Bar them")
    expect ann.history().map(bid => bid.ends_with("struck")) == List.filled_by(32, i => i >= 10)
    expect cy.bid(:whole, 9_000) fails e and e.message.contains("barred you")
    expect bo.open_page().texts(css(".own-bid")) == List<Text>.filled(10, "$100 · Winning")
  })
}

test "a strike's question outlasts its row, and the seller is told if it comes too late" {
  play(() => {
    Scene { ann, cy, di, .. } = new_sale()
    for amount in 2_000..=2_009 { cy.bid(:whole, Amount(amount)) }
    (tab, other_tab) = (ann.open_page(), ann.open_page())
    tab.click("Strike out bid 1")
    di.bid(arm, 1_200)
    wait(5s)
    tab.click("Strike it out")
    expect ann.history().filter(bid => bid.ends_with("struck")) == ["cy 2000 struck"]

    since = quiet_moment()
    tab.click("Strike out bid 2")
    other_tab.click("Strike out bid 2")
    other_tab.click("Strike it out")
    wait(5s)
    tab.click("Strike it out")
    expect tab.has_text(css("#notices"), "That bid has already been struck out.")
    expect ann.history().count(bid => bid.ends_with("struck")) == 2
    expect headlines(since) == ["cy: Your bid was struck out"]
  })
}

// A raise for the whole sets off ten automatic bids, which fill a page of the history. The seller's
// own doings are on another device.
type Event = raise_whole | bid_on_part | strike(u8) | bar(u8) | close

type Events = List<Event> where it.size <= 4

fn let_happen(scene: Scene, event: Event) {
  raise = Amount(scene.ann.sale().contest.proceeds() + 10)
  _ = match event {
    :raise_whole => scene.cy.post_call(Server.bids.place(scene.id, :whole, raise))
    :bid_on_part => scene.di.post_call(Server.bids.place(scene.id, arm, raise))
    :strike(pick) => scene.ann.post_call(Server.strikes.strike(scene.id, number_of(pick)))
    :bar(pick) => scene.ann.post_call(Server.strikes.bar(scene.id, number_of(pick)))
    :close => scene.ann.post_call(Server.closing.close_regardless(scene.id))
  }
}

// One of the bids on the history's first two pages, which have 12 to 21 and 2 to 11.
fn number_of(pick: u8) -> Int { 2 + (9 + Int(pick)) % 20 }

// In a twin sale the same things happen, and the seller's answer goes straight to the server.
test "a question stays whatever happens, and its answer acts on what it named or says why not" (
  pick: u8,
  bars: Bool,
  events: Events,
  confirms: Bool,
) {
  set_time_limit(3m)
  play(() => {
    people = new_sale()
    (scene, twin, number) = (sale_of_ten_parts(people), sale_of_ten_parts(people), number_of(pick))
    tab = scene.ann.open_page()
    if number <= 11 { tab.click("Next page") }
    tab.click(if bars { "Bar the bidder of bid {number}" } else { "Strike out bid {number}" })
    question = tab.texts(css("dialog"))
    expect question.size == 1
    for event in events {
      for sale in [copy scene, copy twin] { let_happen(sale, event) }
      wait(2s)
      expect tab.texts(css("dialog")) == question
    }

    tab.click(if not confirms { "Cancel" } else if bars { "Bar them" } else { "Strike it out" })
    if confirms {
      call = if bars {
        Server.strikes.bar(twin.id, number)
      } else {
        Server.strikes.strike(twin.id, number)
      }

      _ = twin.ann.send(call) catch refusal {
        expect tab.has_text(css("#notices"), refusal.message)
      }
    }

    expect tab.count(css("dialog")) == 0 and scene.ann.history() == twin.ann.history()
  })
}

test "a strike that's confirmed while another is still being sent is made too" {
  play(() => {
    Scene { ann, cy, .. } = new_sale()
    for amount in 2_000..=2_002 { cy.bid(:whole, Amount(amount)) }
    tab = ann.open_page()
    tab.set_network(:late_request(10s))
    for number in [1, 3] {
      tab.click("Strike out bid {number}")
      tab.click("Strike it out")
      wait(1s)
    }

    wait(15s)
    expect ann.history() == ["cy 2000 struck", "cy 2001", "cy 2002 struck"]
  })
}
