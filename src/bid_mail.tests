import server/scenarios { checkpoint, kill, set_peer, start, wait }
import ../share/listing { Listing }
import ./account { joined }
import ./bids
import ./closing
import ./examples {
  arm, controller, first_lines_to, headlines, open_sale, parts_at_4800, welding_cell,
}
import ./main { play }
import ./maximums { new_sale }
import ./people { disable, enable }

with scenarios

test "a bidder is warned once that they're losing, and again only after they've bid again" {
  play(() => {
    (scene, since) = (parts_at_4800(), checkpoint())
    _ = scene.bo.send(Server.bids.place(scene.id, :part(0), 4_100))
    _ = scene.di.send(Server.bids.place(scene.id, :whole, 4_500))
    expect first_lines_to("bo", since).is_empty()

    _ = scene.di.send(Server.bids.place(scene.id, :whole, 5_000))
    _ = scene.di.send(Server.bids.place(scene.id, :part(0), 4_150))
    expect first_lines_to("bo", since)
      == ["Arm: your bid of $4,100 isn't winning. As things stand, $4,201 would win."]

    later = checkpoint()
    _ = scene.bo.send(Server.bids.place(scene.id, :part(0), 4_300))
    _ = scene.cy.send(Server.bids.place(scene.id, :part(0), 4_400))
    expect first_lines_to("bo", later)
      == ["Arm: your bid of $4,300 isn't winning. As things stand, $4,401 would win."]
    expect first_lines_to("di", since).size == 1 and first_lines_to("cy", since).is_empty()
  })
}

test "a bidder who was outbid while disabled still has their warning once they're enabled" {
  play(() => {
    ((_, a, b, _), since) = (new_sale(), checkpoint())
    a.bid(arm, 5_000)
    a.bid(controller, 400)
    disable("bo")
    b.bid(controller, 500)
    enable("bo")
    expect headlines(since) == []

    b.bid(arm, 5_001)
    expect headlines(since) == ["bo: You've been outbid"]
    expect first_lines_to("bo", since)
      == ["Arm: your bid of $5,000 isn't winning. As things stand, $5,002 would win."]
  })
}

test "a warning from before its reader was disabled is their one warning, even if it was held up" {
  play(() => {
    ((_, a, b, _), since) = (new_sale(), checkpoint())
    a.bid(arm, 5_000)
    a.bid(controller, 400)
    if each(false, true) { set_peer("smtp", :down) }
    b.bid(controller, 500)
    wait(20s)
    disable("bo")
    set_peer("smtp", :ok)
    wait(3m)
    enable("bo")
    b.bid(arm, 5_001)
    expect first_lines_to("bo", since)
      == ["Controller: your bid of $400 isn't winning. As things stand, $501 would win."]
  })
}

test "a warning says whether its reader was outbid or their side lost the lead, and names nobody" {
  play(() => {
    (scene, since) = (parts_at_4800(), checkpoint())
    (lot, subject) =
      each((Lot.part(0), "You've been outbid"), (Lot.whole, "Your side has lost the lead"))
    _ = joined("dorothea").send(Server.bids.place(scene.id, lot, 5_000))
    wait(1m)
    [sent] = since.outgoing_calls("MAIL bo@example.com") else panic("Bo is due one mail")
    expect sent.header("subject") == "{subject}: Welding cell" and not sent.contains("dorothea")
  })
}

test "a warning doesn't ask for more than a bid can be" {
  play(() => {
    (scene, since) = (parts_at_4800(), checkpoint())
    _ = scene.di.send(Server.bids.place(scene.id, :whole, 16_000))

    // The other two parts add $800 as scrap.
    (arm_bid, advice) = each(
      (99_999_200, "$100,000,000 would win"),
      (99_999_201, "no single bid can win"),
      (100_000_000, "no single bid can win"),
    )
    _ = scene.cy.send(Server.bids.place(scene.id, :part(0), Amount.of(arm_bid) else never))
    expect first_lines_to("di", since)
      == ["Whole cell: your bid of $16,000 isn't winning. As things stand, {advice}."]
  })
}

test "everyone who bid is told the result, even if the server stops just after closing" {
  play(() => {
    (scene, since) = (parts_at_4800(), checkpoint())
    scene.ann.send(Server.closing.close_regardless(scene.id))
    kill()
    start([])
    expect first_lines_to("bo", since).last() == "Arm: $4,000"
    expect first_lines_to("cy", since).last() == "None of your bids won."
    expect first_lines_to("di", since).is_empty()
  })
}

test "a winner isn't told afterward that they've been outbid, though the relay was down" {
  play(() => {
    (scene, since) = (parts_at_4800(), checkpoint())
    set_peer("smtp", :down)
    _ = scene.cy.send(Server.bids.place(scene.id, :part(0), 4_100))
    wait(20s)
    _ = scene.bo.send(Server.bids.place(scene.id, :part(0), 4_200))
    scene.ann.send(Server.closing.close_regardless(scene.id))
    set_peer("smtp", :ok)
    expect first_lines_to("bo", since) == ["Arm: $4,200"]
    expect first_lines_to("cy", since) == ["None of your bids won."]
  })
}

test "a title with a line break in it doesn't stop the mail" {
  play(() => {
    (ann, bo) = (joined("ann"), joined("bo"))
    id = open_sale(ann, Listing { ..welding_cell(), title: "Cell\r\nBcc: eve@example.com" })
    since = checkpoint()
    _ = bo.send(Server.bids.place(id, :whole, 2_000))
    ann.send(Server.closing.close_regardless(id))
    expect first_lines_to("bo", since) == ["Whole cell: $2,000"]
      and first_lines_to("eve", since).is_empty()
  })
}
