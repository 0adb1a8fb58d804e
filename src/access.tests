import calls { CallErrorKind, Edit, Seen }
import extra/data_table { Query }
import server/access_test { Customer }
import server/scenarios { TestClient, anonymous }
import server/two_worlds
import ../share/listing { Kind, Listing }
import ./account { joined, signed_in }
import ./examples { cell_of_parts, open_sale, picture, welding_cell }
import ./main { play }
import ./photos
import ./questions
import ./people { invited }
import ./catalog
import ./closing
import ./drafts { OwnDraft }
import ./sales
import ./bids
import ./strikes
import ./maximums

// This fails if a user can see or change what's another's, or use what's only for staff. It finds
// each export by itself. What the app is meant to share is listed here.
test "each route keeps users apart" with scenarios {
  set_time_limit(5m)
  access_test.run(play, set_up_users, [
    :shared("/_calls/account/join"),
    :shared("/_calls/bids/place"),
    :shared("/_calls/bids/history"),
    :shared("/_calls/catalog/browse"),
    :shared("/_calls/closing/deals"),
    :shared_input("POST /_calls/maximums/remove", "sale_id"),
    :shared("/_calls/questions/ask"),
    :shared("/_calls/questions/list"),
    :shared("/_calls/reset/*"),
    :shared("/_calls/sales/one"),
    :shared("/sales/:sale_id/bids.csv"),
  ])
}

// The test above would let a `:shared` route answer a visitor too.
test "a visitor can't use what members share" with scenarios {
  play(() => {
    (id, visitor) = (open_sale(joined("ann")), anonymous())
    replies = [
      visitor.post_call(Server.bids.place(id, :whole, 5_000)),
      visitor.post_call(Server.bids.history(id, Query {})),
      visitor.post_call(Server.catalog.browse(each(:open, :closed), "", none)),
      visitor.post_call(Server.closing.deals(id)),
      visitor.post_call(Server.questions.ask(id, "Does it still run?")),
      visitor.post_call(Server.questions.list(id)),
      visitor.post_call(Server.sales.one(id)),
      visitor.get("/sales/{id}/bids.csv"),
    ]
    for reply in replies { expect reply.status() == 401 }
  })
}

// The first test lets a `:shared` route send anything. This one plays a scene twice, changing only
// a secret, and fails if any route then sends an outsider something different.
test "only staff can tell what a member's email address is" with scenarios {
  set_time_limit(5m)
  two_worlds.run(play, worlds => {
    (admin, (bo, _)) = (signed_in("admin"), invited("bo"))
    _ = worlds.secretly_either(
      owner: admin,
      outsiders: [bo, anonymous()],
      () => admin.post_call(Server.people.invite("Ann", "ann@example.com", :member)),
      () => admin.post_call(Server.people.invite("Ann", "amy@example.com", :member)),
    )
  })
}

test "nobody but its seller can tell what's in a draft, not even an admin" with scenarios {
  set_time_limit(5m)
  two_worlds.run(play, worlds => {
    (ann, bo, admin) = (joined("ann"), joined("bo"), signed_in("admin"))
    id = ann.send(Server.drafts.add(welding_cell()))
    rename = Server.drafts.update(id, Edit.of(welding_cell(), cell_of("two")))
    _ = worlds.secretly(
      owner: ann,
      outsiders: [bo, admin, anonymous()],
      () => ann.post_call(rename),
    )

    // Each of these guesses at the draft, and is right in only one of the two worlds.
    guess = OwnDraft { id, listing: welding_cell() }
    for (outsider, refusal) in [
      (bo, CallErrorKind.not_found),
      (admin, CallErrorKind.not_found),
      (anonymous(), CallErrorKind.signed_out),
    ] {
      expect outsider.send(rename) fails e and e.kind == refusal
      expect outsider.send(Server.drafts.delete(Seen.of(guess))) fails e and e.kind == refusal
      expect outsider.send(Server.sales.open(Seen.of(guess))) fails e and e.kind == refusal
      expect outsider.send(Server.photos.add(id, picture())) fails e and e.kind == refusal
    }
  })
}

test "only the seller can tell who has placed a bid" with scenarios {
  set_time_limit(5m)
  two_worlds.run(play, worlds => {
    (ann, bo, cy, di) = (joined("ann"), joined("bo"), joined("cy"), joined("di"))
    bid = Server.bids.place(open_sale(ann), :part(0), 4_000)
    _ = worlds.secretly_either(
      owner: ann,
      outsiders: [copy di, signed_in("admin"), anonymous()],
      () => bo.post_call(bid),
      () => cy.post_call(bid),
    )
    work_on_a_draft(di)
  })
}

test "a losing bidder can't tell who has won" with scenarios {
  set_time_limit(5m)
  two_worlds.run(play, worlds => {
    (ann, bo, cy, di) = (joined("ann"), joined("bo"), joined("cy"), joined("di"))
    id = open_sale(ann)
    _ = di.send(Server.bids.place(id, :part(0), 4_000))
    bid = Server.bids.place(id, :whole, 9_000)
    _ = worlds.secretly_either(
      owner: ann,
      outsiders: [copy di],
      () => bo.post_call(bid),
      () => cy.post_call(bid),
    )
    ann.send(Server.closing.close_regardless(id))
    work_on_a_draft(di)
  })
}

test "only the seller can tell who was barred" with scenarios {
  set_time_limit(5m)
  two_worlds.run(play, worlds => {
    (ann, bo, cy, di) = (joined("ann"), joined("bo"), joined("cy"), joined("di"))
    id = open_sale(ann)
    _ = di.send(Server.bids.place(id, :part(0), 4_000))
    bid = Server.bids.place(id, :part(0), 9_000)
    _ = worlds.secretly_either(
      owner: ann,
      outsiders: [copy di],
      () => bo.post_call(bid),
      () => cy.post_call(bid),
    )
    ann.send(Server.strikes.bar(id, 2))
    work_on_a_draft(di)
  })
}

test "nobody else can tell that a maximum has been set, until it bids" with scenarios {
  set_time_limit(5m)
  two_worlds.run(play, worlds => {
    (ann, bo, cy) = (joined("ann"), joined("bo"), joined("cy"))
    id = open_sale(ann)
    _ = cy.send(Server.bids.place(id, :part(0), 1_300))
    _ = bo.send(Server.bids.place(id, :whole, 3_000))
    setting = Server.maximums.set(id, :whole, 7_777)
    _ = worlds.secretly(owner: bo, outsiders: [copy ann, copy cy], () => bo.post_call(setting))
    _ = cy.send(Server.maximums.set(id, :part(0), 1_400))
    ann.send(Server.closing.close(id, Seen.of(3)))
    for outsider in [ann, cy] { work_on_a_draft(outsider) }
  })
}

test "nobody else can tell how high a maximum is, not even the seller after closing"
    with scenarios {
  set_time_limit(5m)
  two_worlds.run(play, worlds => {
    (ann, bo, cy) = (joined("ann"), joined("bo"), joined("cy"))
    id = open_sale(ann)
    _ = worlds.secretly_either(
      owner: bo,
      outsiders: [copy ann, copy cy, signed_in("admin")],
      () => bo.post_call(Server.bids.place(id, :whole, 3_000, 7_777)),
      () => bo.post_call(Server.bids.place(id, :whole, 3_000, 8_888)),
    )
    _ = cy.send(Server.bids.place(id, :whole, 4_000))
    _ = cy.send(Server.bids.place(id, :whole, 5_000))
    ann.send(Server.strikes.strike(id, 4))
    ann.send(Server.closing.close_regardless(id))
    for outsider in [ann, cy] { work_on_a_draft(outsider) }
  })
}

test "other buyers can't tell that a question is waiting for an answer" with scenarios {
  set_time_limit(5m)
  two_worlds.run(play, worlds => {
    (ann, bo, cy) = (joined("ann"), joined("bo"), joined("cy"))
    asking = Server.questions.ask(open_sale(ann), "Does it still run?")
    _ = worlds.secretly(owner: ann, outsiders: [copy cy], () => bo.post_call(asking))
    work_on_a_draft(cy)
  })
}

test "only the seller can tell who asked a question, even once it's answered" with scenarios {
  set_time_limit(5m)
  two_worlds.run(play, worlds => {
    (ann, bo, cy, di) = (joined("ann"), joined("bo"), joined("cy"), joined("di"))
    id = open_sale(ann)

    // Bo has a bidder's number and Cy hasn't, so naming an asker by that would be noticed too.
    _ = bo.send(Server.bids.place(id, :part(0), 4_000))
    asking = Server.questions.ask(id, "Does it still run?")
    _ = worlds.secretly_either(
      owner: ann,
      outsiders: [copy di, signed_in("admin"), anonymous()],
      () => bo.post_call(asking),
      () => cy.post_call(asking),
    )
    ann.send(Server.questions.answer(id, ann.send(Server.questions.list(id))[0].id, "Yes"))
    expect di.send(Server.questions.list(id)).map(question => question.answer) == [some("Yes")]
    work_on_a_draft(di)
  })
}

// This has a part of each kind, and the name is in its title and in each part's.
fn cell_of(name: Str) -> Listing {
  cell_of_parts(Kind.all.size, scrap: 100, title: "Cell of {name}")
}

// List what a lower role may use after `except`, so that a route that's added later is refused too.
const only_for_admins = """
  /_calls/people/* except /_calls/people/list /_calls/people/invite /_calls/people/withdraw
  /_calls/people/set_disabled
  """

// This is called for each of two users, on one server. If the test can't make an export work, it
// prints a line to add here, and a release waits for that.
fn set_up_users(name: Str) -> Customer {
  (user, signed_out, admin) = (joined(name), joined("old-{name}"), signed_in("admin"))
  expect signed_out.post("/_calls/sign_out", "").status() == 204
  ((clerk, _), (leaver, leaver_id)) =
    (invited("clerk-{name}", :staff), invited("left-{name}", :staff))
  for seller in [copy user, copy leaver] {
    seller.send(Server.photos.add(seller.send(Server.drafts.add(cell_of(name))), picture()))
  }

  clerk.send(Server.questions.ask(open_sale(user), "Does it still run?"))
  _ = user.send(Server.bids.place(open_sale(leaver), :whole, 2_500, 3_000))
  wanted = open_sale(leaver)
  _ = user.send(Server.bids.place(wanted, :part(0), 2_500))
  _ = user.send(Server.maximums.set(wanted, :part(0), 3_000))
  sold = open_sale(user)
  buyer = joined("buyer-{name}")
  _ = buyer.send(Server.bids.place(sold, :whole, 2_500))
  user.send(Server.closing.close_regardless(sold))
  disputed = open_sale(user)
  for amount in 1..=3 { _ = buyer.send(Server.bids.place(disputed, :whole, amount)) }
  user.send(Server.strikes.strike(disputed, 1))
  _ = joined("pest-{name}").send(Server.bids.place(disputed, :whole, 4))
  user.send(Server.strikes.bar(disputed, 4))
  Customer {
    people: [user],
    staff: [copy admin, copy clerk],  // They may see every user's data.
    staff_only: ["/_calls/people/*"],
    refused: [(signed_out, "/_calls/account/my_name"), (clerk, only_for_admins)],
    leavers: [(leaver, admin.new_call(Server.people.set_disabled(leaver_id, true)))],
  }
}

// two_worlds can't make up these calls, so an outsider makes them in the scene.
fn work_on_a_draft(user: TestClient) {
  id = user.send(Server.drafts.add(welding_cell()))
  _ = user.send(Server.drafts.update(id, Edit.of(welding_cell(), welding_cell())))
  user.send(Server.photos.add(id, picture()))
  user.send(Server.drafts.delete(Seen.of(OwnDraft { id, listing: welding_cell() })))
}
