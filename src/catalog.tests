import test_tabs { css }
import server/scenarios { wait }
import ../share/listing { Name }
import ./account { joined }
import ./closing
import ./examples { arm, controller, open_sale, parts_at_4800, turntable, welding_cell }
import ./main { play }
import ./sales

with scenarios, test_tabs

fn titled(title: Str) -> Listing {
  Listing { ..welding_cell(), title: Name.of(title) else never }
}

test "a new server says that nothing is for sale" {
  play(() => {
    tab = joined("ann").open_tab("/")
    expect tab.is_visible("Nothing is for sale just now")
    tab.click("Closed")
    expect tab.is_visible("No sale has closed yet")
  })
}

test "each card has both sides' totals, and a closed sale moves to its own tab" {
  play(() => {
    scene = parts_at_4800()
    scene.di.bid(:whole, 4_000)
    scene.another_sale(titled("Paint cell")).di.bid(:whole, 2_500)
    sold = scene.another_sale(titled("Glue cell"))
    sold.di.bid(:whole, 2_000)
    sold.ann.close_regardless()

    tab = scene.bo.open_tab("/")
    expect tab.texts(css(".card h3")) == ["Paint cell", "Welding cell"]
    expect tab.texts(css(".amount")) == ["$2,500", "$2,000", "$4,000", "$4,800"]
    expect tab.texts(css(".card footer span"))
      == ["Parts need $501 more", "1 bid", "Whole needs $800 more", "3 bids"]
    expect tab.count(css(".for-whole .sold")) == 3 and tab.count(css(".for-parts .sold")) == 1
    tab.click("Closed")
    expect tab.texts(css(".verdict")) == ["Went whole for $2,000"]

    own = scene.ann.open_tab("/selling")
    expect own.texts(css(".card h3")) == ["Paint cell", "Welding cell", "Glue cell"]
    expect scene.bo.send(Server.catalog.selling()).is_empty()
  })
}

test "a search finds the cells that have every word, in a title, a place or a part" {
  play(() => {
    ann = joined("ann")
    for title in ["Stäubli paint cell", "KUKA glue cell"] { _ = open_sale(ann, titled(title)) }
    tab = ann.open_tab("/")
    for (search, found) in [("staubli", 1), ("TURNTABLE toledo", 2), ("kuka paint", 0)] {
      tab.type("Search", search)
      wait(1s)
      expect tab.count(css(".card h3")) == found
    }

    expect tab.is_visible("No cell matches that")
  })
}

test "the second page starts where the first one ends" {
  play(() => {
    ann = joined("ann")
    for number in 1..=26 { _ = open_sale(ann, titled("Cell {number}")) }
    tab = ann.open_tab("/")
    expect tab.texts(css(".card h3")) == List.filled_by(24, i => "Cell {26 - i}")
    tab.click("Older sales")
    expect tab.texts(css(".card h3")) == ["Cell 2", "Cell 1"]
  })
}

test "a later page that has emptied doesn't say that there are no sales" {
  play(() => {
    ann = joined("ann")
    oldest = open_sale(ann)
    for _ in 0..24 { _ = open_sale(ann) }
    tab = joined("bo").open_tab(each("/", "/?search=welding"))
    tab.click("Older sales")
    if each(true, false) {
      ann.send(Server.closing.close_regardless(oldest))
    } else {
      _ = ann.send(Server.sales.take_down(oldest))
    }

    wait(5s)
    expect tab.texts(css(".empty h3")) == ["There are no older sales"]
    tab.click("Newest sales")
    expect tab.count(css(".card h3")) == 24
  })
}

test "a buyer's list has their highest bid for each lot, and what they stand to pay" {
  play(() => {
    scene = parts_at_4800()
    scene.bo.bid(arm, 4_200)
    scene.bo.bid(turntable, 600)
    scene.cy.bid(turntable, 700)
    behind = scene.another_sale(titled("Paint cell"))
    behind.bo.bid(:whole, 1_500)
    sold = scene.another_sale(titled("Glue cell"))
    sold.bo.bid(controller, 350)
    sold.bo.bid(turntable, 100)
    sold.ann.close_regardless()

    tab = scene.bo.open_tab("/bids")
    expect tab.texts(css(".stats dd")) == ["$4,200", "2", "$350"]
    expect tab.texts(css(".stake h3")) == ["Paint cell", "Welding cell", "Glue cell"]
    expect tab.texts(css(".own-bid")) == [
      "$1,500 · Your side is behind",
      "$4,200 · Winning",
      "$600 · Outbid",
      "$350 · Won",
      "$100 · Below scrap value",
    ]
    expect tab.texts(css(".to-win")) == ["$2,000 would win", "$701 would win"]
    expect scene.di.open_tab("/bids").is_visible("You haven't bid yet")
  })
}
