import test_tabs { css }
import server/scenarios { checkpoint, wait }
import ./examples { Scene, arm, first_lines_to, new_sale }
import ./main { play }
import ./sales

with scenarios

test "a question is shown to other buyers once it's answered, without its asker" with test_tabs {
  play(() => {
    Scene { ann, bo, cy, .. } = new_sale()
    since = checkpoint()
    (seller, asker, other) = (ann.open_page(), bo.open_page(), cy.open_page())
    asker.type("Ask the seller", "Does it run?")
    asker.click("Send question")
    expect first_lines_to("ann", since) == ["Does it run?"]
    expect asker.texts(css(".answer")) == ["Waiting for an answer."]
      and other.count(css(".question")) == 0
    expect not asker.is_visible("Answer Does it run?") and not seller.is_visible("Send question")

    seller.type("Your answer to Does it run?", "Yes, on Tuesdays.")
    seller.click("Answer Does it run?")
    expect first_lines_to("bo", since) == ["Yes, on Tuesdays."]
    expect other.texts(css(".answer")) == ["Yes, on Tuesdays."]
    expect [seller, asker, other].flat_map(tab => tab.texts(css(".asker")))
      == ["bo", "You", "A buyer"]
  })
}

test "a barred bidder can still ask, and a question that's never answered stays private"
    with test_tabs {
  play(() => {
    Scene { ann, bo, cy, .. } = new_sale()
    bo.bid(arm, 1_500)
    ann.bar(1)
    asker = bo.open_page()
    asker.type("Ask the seller", "Why?")
    asker.click("Send question")
    expect asker.texts(css(".answer")) == ["Waiting for an answer."]

    ann.close_regardless()
    wait(5s)
    for tab in [asker, ann.open_page()] {
      expect tab.texts(css(".question")) == ["Why?"]
        and tab.texts(css(".answer")) == ["Not answered."]
    }

    expect cy.open_page().is_visible("No questions yet.")
  })
}

test "only the seller answers, once, and only buyers ask, until closing" {
  play(() => {
    Scene { id, ann, bo, .. } = new_sale()
    asking = Server.questions.ask(id, "Does it run?")
    expect ann.send(asking) fails e and e.message == "You can't ask about your own cell."
    bo.send(asking)
    answering = Server.questions.answer(id, bo.send(Server.questions.list(id))[0].id, "Yes")
    expect bo.send(answering) fails e and e.kind is :forbidden
    ann.send(answering)
    expect ann.send(answering) fails e and e.message == "That question has already been answered."
    ann.close_regardless()
    expect bo.send(asking) fails e and e.message == "This sale has already closed."
  })
}

test "each buyer can have three questions waiting" {
  play(() => {
    Scene { id, ann, bo, cy, .. } = new_sale()
    asking = Server.questions.ask(id, "Does it run?")
    for _ in 0..3 { bo.send(asking) }
    expect bo.send(asking) fails e and e.message.contains("3 questions waiting")
    cy.send(asking)
    ann.send(Server.questions.answer(id, bo.send(Server.questions.list(id))[0].id, "Yes"))
    bo.send(asking)

    // Questions don't keep a sale up, as a bid does.
    _ = ann.send(Server.sales.take_down(id))
  })
}
