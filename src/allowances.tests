// test/flood.py uses up each allowance on the built server.
import tasks
import server/scenarios { kill, move_clock, start }
import ./account { joined }
import ./bids
import ./drafts
import ./examples { open_sale, welding_cell }
import ./main { play }
import ./questions
import ./sales

with scenarios

test "a seller who has listed 200 cells can do all else, and can list more the next day" {
  set_time_limit(2m)
  play(() => {
    (ann, bo) = (joined("ann"), joined("bo"))
    adding = Server.drafts.add(welding_cell())
    sale_id = open_sale(ann)
    for _ in 1..199 { _ = ann.send(adding) }

    // Three calls at once get only the one place that's left.
    replies = tasks.map_index(3, _ => ann.post_call(adding))
    expect replies.count(reply => reply.status() == 200) == 1

    // Neither a removal nor a restart gives any back.
    draft = ann.send(Server.drafts.one(ann.send(Server.sales.take_down(sale_id))))
    ann.send(Server.drafts.delete(calls.Seen.of(draft)))
    kill()
    start([])
    expect ann.send(adding) fails e
      and e.message == "One account can add 200 cells a day. Try again after midnight UTC."

    _ = ann.send(Server.sales.open(calls.Seen.of(ann.send(Server.drafts.mine())[0])))
    other_id = open_sale(bo)
    _ = ann.send(Server.bids.place(other_id, :whole, 2_000))
    ann.send(Server.questions.ask(other_id, "Does it run?"))

    // A scene starts just after 09:00 UTC.
    move_clock(14h)
    expect ann.send(adding) fails e and e.kind is :invalid
    move_clock(1h)
    _ = ann.send(adding)
  })
}
