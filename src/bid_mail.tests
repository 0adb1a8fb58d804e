import server/scenarios { checkpoint, kill, set_peer, start, wait }
import ../share/listing { Listing }
import ./account { joined }
import ./bids
import ./examples {
  Scene, arm, controller, first_lines_to, headlines, new_sale, parts_at_4800, welding_cell,
}
import ./main { play }
import ./people { disable, enable }

with scenarios

test "a bidder is warned once that they're losing, and again only after they've bid again" {
  play(() => {
    Scene { bo, cy, di, .. } = parts_at_4800()
    since = checkpoint()
    bo.bid(arm, 4_100)
    di.bid(:whole, 4_500)
    expect first_lines_to("bo", since).is_empty()

    di.bid(:whole, 5_000)
    di.bid(arm, 4_150)
    expect first_lines_to("bo", since)
      == ["Arm: your bid of $4,100 isn't winning. As things stand, $4,201 would win."]

    later = checkpoint()
    bo.bid(arm, 4_300)
    cy.bid(arm, 4_400)
    expect first_lines_to("bo", later)
      == ["Arm: your bid of $4,300 isn't winning. As things stand, $4,401 would win."]
    expect first_lines_to("di", since).size == 1 and first_lines_to("cy", since).is_empty()
  })
}

test "a bidder who was outbid while disabled still has their warning once they're enabled" {
  play(() => {
    Scene { bo, cy, .. } = new_sale()
    since = checkpoint()
    bo.bid(arm, 5_000)
    bo.bid(controller, 400)
    disable("bo")
    cy.bid(controller, 500)
    enable("bo")
    expect headlines(since) == []

    cy.bid(arm, 5_001)
    expect headlines(since) == ["bo: You've been outbid"]
    expect first_lines_to("bo", since)
      == ["Arm: your bid of $5,000 isn't winning. As things stand, $5,002 would win."]
  })
}

test "a warning from before its reader was disabled is their one warning, even if it was held up" {
  play(() => {
    Scene { bo, cy, .. } = new_sale()
    since = checkpoint()
    bo.bid(arm, 5_000)
    bo.bid(controller, 400)
    if each(false, true) { set_peer("smtp", :down) }
    cy.bid(controller, 500)
    wait(20s)
    disable("bo")
    set_peer("smtp", :ok)
    wait(3m)
    enable("bo")
    cy.bid(arm, 5_001)
    expect first_lines_to("bo", since)
      == ["Controller: your bid of $400 isn't winning. As things stand, $501 would win."]
  })
}

test "a warning says whether its reader was outbid or their side lost the lead, and names nobody" {
  play(() => {
    Scene { id, .. } = parts_at_4800()
    since = checkpoint()
    (lot, subject) = each((arm, "You've been outbid"), (Lot.whole, "Your side has lost the lead"))
    _ = joined("dorothea").send(Server.bids.place(id, lot, 5_000))
    wait(1m)
    [sent] = since.outgoing_calls("MAIL bo@example.com") else panic("Bo is due one mail")
    expect sent.header("subject") == "{subject}: Welding cell" and not sent.contains("dorothea")
  })
}

test "a warning doesn't ask for more than a bid can be" {
  play(() => {
    Scene { cy, di, .. } = parts_at_4800()
    since = checkpoint()
    di.bid(:whole, 16_000)

    // The other two parts add $800 as scrap.
    (arm_bid, advice) = each(
      (99_999_200, "$100,000,000 would win"),
      (99_999_201, "no single bid can win"),
      (100_000_000, "no single bid can win"),
    )
    cy.bid(arm, Amount.of(arm_bid) else never)
    expect first_lines_to("di", since)
      == ["Whole cell: your bid of $16,000 isn't winning. As things stand, {advice}."]
  })
}

test "everyone who bid is told the result, even if the server stops just after closing" {
  play(() => {
    Scene { ann, .. } = parts_at_4800()
    since = checkpoint()
    ann.close_regardless()
    kill()
    start([])
    expect first_lines_to("bo", since).last() == "Arm: $4,000"
    expect first_lines_to("cy", since).last() == "None of your bids won."
    expect first_lines_to("di", since).is_empty()
  })
}

test "a winner isn't told afterward that they've been outbid, though the relay was down" {
  play(() => {
    Scene { ann, bo, cy, .. } = parts_at_4800()
    since = checkpoint()
    set_peer("smtp", :down)
    cy.bid(arm, 4_100)
    wait(20s)
    bo.bid(arm, 4_200)
    ann.close_regardless()
    set_peer("smtp", :ok)
    expect first_lines_to("bo", since) == ["Arm: $4,200"]
    expect first_lines_to("cy", since) == ["None of your bids won."]
  })
}

test "a title with a line break in it doesn't stop the mail" {
  play(() => {
    Scene { ann, bo, .. } =
      new_sale(Listing { ..welding_cell(), title: "Cell\r\nBcc: eve@example.com" })
    since = checkpoint()
    bo.bid(:whole, 2_000)
    ann.close_regardless()
    expect first_lines_to("bo", since) == ["Whole cell: $2,000"]
      and first_lines_to("eve", since).is_empty()
  })
}
