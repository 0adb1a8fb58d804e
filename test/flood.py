#!/usr/bin/env python3
"""Runs the built server with little memory. Eve saves all that she can, and others then carry on."""
import time

from built_server import WIDE, Person, largest_cell, refusal_of, rows_of, running_server, smallest_cell

LARGEST, SMALLEST = largest_cell(), smallest_cell()


def until_refused(attempt):
    """Returns how many attempts worked, and the reply to the one that didn't."""
    for count in range(20_000):
        if (refusal := refusal_of(lambda: attempt(count))) is not None:
            return count, refusal
    raise AssertionError("it was never refused")


def use_up(allowance, kind, attempt):
    """All of a day's allowance can be used, and no more. A run that crosses midnight gets two."""
    first_day = time.time() // 86_400
    count, reply = until_refused(attempt)
    days = 1 + time.time() // 86_400 - first_day
    assert f"One account can add {allowance:,} {kind} a day" in reply, reply
    assert allowance <= count <= allowance * days, count


def ask_and_answer(asker, seller, sale_id):
    asker.call("questions/ask", sale_id=sale_id, text=WIDE * 1_000)
    question_id = seller.call("questions/list", sale_id=sale_id)[-1]["id"]
    seller.call("questions/answer", sale_id=sale_id, question_id=question_id, text=WIDE * 1_000)


def bar_a_days_bids(seller, buyer, pest):
    """One bar undoes all that an account can bid in a day, and gives none of its allowance back."""
    sale_id, bid = seller.open_sale(LARGEST), "bids/place"
    buyer.call(bid, sale_id=sale_id, lot={"part": 39}, amount=1)
    use_up(5_000, "bids", lambda n: pest.call(bid, sale_id=sale_id, lot={"part": n % 40}, amount=n + 2))
    day = time.time() // 86_400
    seller.call("strikes/bar", sale_id=sale_id, bid_number=2)
    parts = seller.call("sales/one", id=sale_id)["contest"]["parts"]
    assert [part.get("best_bid") for part in parts] == [None] * 39 + [1]

    other_id = seller.open_sale(SMALLEST)
    count, _ = until_refused(lambda n: pest.call(bid, sale_id=other_id, lot="whole", amount=n + 1))
    assert count == 0 or time.time() // 86_400 > day, count


def strike_a_days_automatic_bids(seller, buyer, pest):
    """Each of the pest's bids sets off 40 maximums, which use up the pest's day and not the buyer's."""
    sale_id, bid, day = seller.open_sale(LARGEST), "bids/place", time.time() // 86_400
    for part in range(40):
        buyer.call(bid, sale_id=sale_id, lot={"part": part}, amount=1, maximum=100_000_000)
    count, reply = until_refused(lambda n: pest.call(bid, sale_id=sale_id, lot="whole", amount=400_000 * (n + 1)))
    assert "One account can add 5,000 bids a day" in reply, reply
    assert count == 122 or time.time() // 86_400 > day, count

    seller.call("strikes/strike", sale_id=sale_id, bid_number=41)
    sale = seller.call("sales/one", id=sale_id)
    assert sale["bid_count"] == 40 + 41 * count + 40
    assert [part["best_bid"] - 10_000 * count for part in sale["contest"]["parts"]] == [1] + [0] * 39


def strike_until_refused(seller, buyer, pest):
    """Each strike has 40 maximums bid afresh, which uses up the seller's day. They can still close,
    and download it all."""
    sale_id, bid, day = seller.open_sale(LARGEST), "bids/place", time.time() // 86_400
    for part in range(40):
        buyer.call(bid, sale_id=sale_id, lot={"part": part}, amount=100, maximum=100_000_000)
    for amount in [*range(1, 301), 400_000]:
        pest.call(bid, sale_id=sale_id, lot="whole", amount=amount)
    bid_count = seller.call("sales/one", id=sale_id)["bid_count"]

    count, reply = until_refused(lambda n: seller.call("strikes/strike", sale_id=sale_id, bid_number=n + 41))
    assert "You can't strike out a bid or bar a bidder until midnight UTC" in reply, reply
    assert count == 125 or time.time() // 86_400 > day, count
    assert seller.call("sales/one", id=sale_id)["bid_count"] == bid_count + 40 * count
    seller.call("closing/close_regardless", sale_id=sale_id)

    rows = rows_of(seller.download(sale_id))
    assert [int(row[0]) for row in rows] == list(range(1, bid_count + 40 * count + 1))
    assert [row[2] for row in rows if row[7] == "Won"] == [part["name"] for part in LARGEST["parts"]]


with running_server(STET_MEMORY="256M"):
    ann, bo = Person("ann"), Person("bo")
    eve = Person("eve", sends_keys=False)  # The store has limits of its own on idempotency keys.
    sale_id = ann.open_sale(SMALLEST)

    use_up(200, "cells", lambda _: eve.open_sale(LARGEST))
    for listing in (LARGEST, SMALLEST) * 3:
        until_refused(lambda _: eve.call("drafts/add", listing=listing))

    others = [bo.open_sale(SMALLEST) for _ in range(50)]
    use_up(100, "questions", lambda n: ask_and_answer(eve, bo, others[n % 50]))
    use_up(5_000, "bids", lambda n: eve.call("bids/place", sale_id=others[n % 50], lot="whole", amount=n + 1))

    bo.call("bids/place", sale_id=sale_id, lot="whole", amount=50)
    ann.call("closing/close", sale_id=sale_id, seen_bid_count=1)
    bar_a_days_bids(ann, bo, Person("mal", sends_keys=False))
    strike_a_days_automatic_bids(ann, bo, Person("pat", sends_keys=False))
    strike_until_refused(Person("sal"), bo, Person("sam"))
