// The seller's questions before a strike or a bar, while the bidding goes on.
import test_tabs { css }
import server/scenarios { wait }
import ../share/listing { Listing, Name, Part, Parts }
import ../share/money { Amount }
import ./bidding { history }
import ./examples { Scene, open_sale, welding_cell }
import ./main { play }
import ./maximums { Buyer, arm, new_sale }
import ./sales
import ./strikes { mailed, quiet_moment }

with scenarios, test_tabs

// Bo has bid $100 on each of ten parts, with maximums, and Cy's $2,000 for the whole is bid 11
// of 21.
fn sale_of_ten_parts() -> (Scene, Buyer, Buyer) {
  (scene, _, _, _) = new_sale()
  parts = List.filled_by(10, i => Part {
    id: i,
    kind: :other,
    name: Name.of("Part {i + 1}") else never,
    condition: "",
    scrap: 100,
  })

  sale_id = open_sale(scene.ann, Listing { ..welding_cell(), parts: Parts.of(parts) else never })
  (a, b) = (Buyer { client: scene.bo, sale_id }, Buyer { client: scene.cy, sale_id })
  for i in 0..10 { a.bid(:part(i), 100, 50_000) }
  b.bid(:whole, 2_000)
  (Scene { ..scene, id: sale_id }, a, b)
}

test "a bidder can't keep off a bar by bidding" {
  play(() => {
    (scene, _, b) = sale_of_ten_parts()
    tab = scene.ann.open_tab("/sales/{scene.id}")
    tab.click("Next page")
    tab.click("Bar the bidder of bid 11")
    b.bid(:whole, 2_010)
    wait(5s)
    expect history(scene).size == 32 and tab.is_visible("Bar cy from this sale?")
    tab.click("Bar them")
    expect history(scene).map(bid => bid.ends_with("struck")) == List.filled_by(32, i => i >= 10)
    expect b.bid(:whole, 9_000) fails e and e.message.contains("barred you")
    expect scene.bo.open_tab("/sales/{scene.id}").texts(css(".own-bid"))
      == List<Text>.filled(10, "$100 · Winning")
  })
}

test "a strike's question outlasts its row, and the seller is told if it comes too late" {
  play(() => {
    (scene, _, b, c) = new_sale()
    for amount in 2_000..=2_009 { b.bid(:whole, Amount(amount)) }
    (tab, other_tab) =
      (scene.ann.open_tab("/sales/{scene.id}"), scene.ann.open_tab("/sales/{scene.id}"))
    tab.click("Strike out bid 1")
    c.bid(arm, 1_200)
    wait(5s)
    tab.click("Strike it out")
    expect history(scene).filter(bid => bid.ends_with("struck")) == ["cy 2000 struck"]

    since = quiet_moment()
    tab.click("Strike out bid 2")
    other_tab.click("Strike out bid 2")
    other_tab.click("Strike it out")
    wait(5s)
    tab.click("Strike it out")
    expect tab.screen().contains("That bid has already been struck out.")
    expect history(scene).count(bid => bid.ends_with("struck")) == 2
    expect mailed(since) == ["cy: Your bid was struck out"]
  })
}
