import test_tabs { css }
import server/scenarios { anonymous, wait }
import ./account { joined }
import ./drafts
import ./examples { picture, welding_cell }
import ./main { play }
import ./sales

with scenarios

test "a seller adds and removes photos, and a buyer looks through the rest" with test_tabs {
  play(() => {
    ann = joined("ann")
    draft_id = ann.send(Server.drafts.add(welding_cell()))
    tab = ann.open_tab("/selling/drafts/{draft_id}")
    for name in ["a.png", "b.png", "c.png"] { tab.add_file(name, "image/png", picture().bytes) }
    tab.drop_files(css(".drop-zone p"), ["a.png", "b.png", "c.png"])
    wait(5s)
    tab.click("Remove photo 1")
    kept = ann.send(Server.photos.in_draft(draft_id))
    tab.click("Open for bids")
    tab.click("Open the sale")

    buyer = joined("bo").open_tab("/")
    expect kept.size == 2 and (buyer.attribute(css(".cover img"), "src") else "").ends_with(kept[0])
    buyer.click("Welding cell")
    buyer.click("Enlarge photo 1")
    buyer.click("Next")
    expect buyer.is_visible("Photo 2 of 2")
    expect (buyer.attribute(css("dialog img"), "src") else "").ends_with(kept[1])
  })
}

test "a photo that arrives while a draft is shown doesn't stop its seller from opening it"
    with test_tabs {
  play(() => {
    ann = joined("ann")
    draft_id = ann.send(Server.drafts.add(welding_cell()))
    tab = ann.open_tab("/selling/drafts/{draft_id}")
    ann.send(Server.photos.add(draft_id, picture()))
    wait(5s)
    tab.click("Open for bids")
    tab.click("Open the sale")
    expect tab.is_visible("Enlarge photo 1")
  })
}

test "a photo is its seller's alone until the sale opens, and again if it's taken down" {
  play(() => {
    (ann, bo) = (joined("ann"), joined("bo"))
    draft_id = ann.send(Server.drafts.add(welding_cell()))
    ann.send(Server.photos.add(draft_id, picture()))
    draft = ann.send(Server.drafts.one(draft_id))
    photo_id = ann.send(Server.photos.in_draft(draft_id))[0]
    expect ann.get("/photos/{draft_id}/{photo_id}").status() == 200
    expect bo.get("/photos/{draft_id}/{photo_id}").status() == 404
    expect bo.send(Server.photos.add(draft_id, picture())) fails e and e.kind is :not_found
    expect bo.send(Server.photos.remove(draft_id, photo_id)) fails e and e.kind is :not_found

    sale_id = ann.send(Server.sales.open(calls.Seen.of(draft)))
    expect bo.get("/photos/{sale_id}/{photo_id}").status() == 200
    expect anonymous().get("/photos/{sale_id}/{photo_id}").status() == 401

    next_id = ann.send(Server.sales.take_down(sale_id))
    expect ann.get("/photos/{next_id}/{photo_id}").status() == 200
    expect bo.get("/photos/{sale_id}/{photo_id}").status() == 404
  })
}

test "a ninth photo is refused, and so is a file that only says it's a picture" {
  play(() => {
    ann = joined("ann")
    id = ann.send(Server.drafts.add(welding_cell()))
    fake = calls.Upload { ..picture(), bytes: "<script>".bytes }
    expect ann.send(Server.photos.add(id, fake)) fails e and e.message.contains("Choose a JPEG")
    for _ in 0..8 { ann.send(Server.photos.add(id, picture())) }
    expect ann.send(Server.photos.add(id, picture())) fails e
      and e.message == "A cell can have up to 8 photos."
  })
}
