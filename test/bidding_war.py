#!/usr/bin/env python3
"""Runs the built server: eight people bid at once on the largest cell, and then it's killed.

In a second sale, the seller closes while they're still bidding.
"""
import random
import threading
import time
from collections import Counter
from concurrent.futures import ThreadPoolExecutor

from built_server import Person, largest_cell, running_server

SCRAP = 5_000
CELL = largest_cell(SCRAP)
PART_COUNT = len(CELL["parts"])


def bid_at_random(bidder, sale_id, seed):
    """Returns the (position, amount) of each bid that was accepted."""
    chance, accepted = random.Random(seed), []
    for turn in range(150):
        position, amount = chance.randrange(PART_COUNT), turn * 50 + chance.randint(1, 500)
        refusal = bidder.try_call("bids/place", sale_id=sale_id, lot={"part": position}, amount=amount)
        if refusal is None:
            accepted.append((position, amount))
        else:
            assert "yours has to be higher" in refusal, refusal
    return accepted


def bid_until_closed(bidder, sale_id, seed, has_closed):
    """Returns the (name, position, amount) of each bid that was accepted."""
    chance, accepted = random.Random(seed), []
    for turn in range(20_000):
        position, amount = chance.randrange(PART_COUNT), SCRAP - 1_000 + turn * 50 + chance.randint(1, 500)
        is_late = has_closed.is_set()
        refusal = bidder.try_call("bids/place", sale_id=sale_id, lot={"part": position}, amount=amount)
        if refusal is None:
            accepted.append((bidder.name, position, amount))
        elif "This sale has closed" in refusal:
            return accepted
        else:
            assert "yours has to be higher" in refusal, refusal
        assert not is_late, "a bid was considered after closing"
    raise TimeoutError("the sale never closed")


def close_once_busy(seller, sale_id):
    """Closes on the count that the seller saw, or else regardless."""
    deadline = time.monotonic() + 60
    while (seen := seller.call("sales/one", id=sale_id)["bid_count"]) < 150:
        assert time.monotonic() < deadline, "the bidding never got busy"
        time.sleep(0.02)
    refusal = seller.try_call("closing/close", sale_id=sale_id, seen_bid_count=seen)
    if refusal is None:
        assert seller.call("sales/one", id=sale_id)["bid_count"] == seen
    else:
        assert "Another bid has just come in" in refusal, refusal
        seller.call("closing/close_regardless", sale_id=sale_id)


def close_during_bidding(seller, bidders, onlooker):
    sale_id, has_closed = seller.open_sale(CELL), threading.Event()
    with ThreadPoolExecutor(len(bidders)) as pool:
        runs = pool.map(lambda i: bid_until_closed(bidders[i], sale_id, i, has_closed), range(len(bidders)))
        try:
            close_once_busy(seller, sale_id)
        finally:
            has_closed.set()
        at_closing = seller.call("sales/one", id=sale_id)
        bids = [bid for run in runs for bid in run]
    assert seller.call("sales/one", id=sale_id) == at_closing

    # Just the bids that were accepted are saved, and each bidder has had one number throughout.
    named, numbered = seller.history(sale_id), onlooker.history(sale_id)
    saved = Counter((row["bidder"], row["amount"]) for row in named)
    assert saved == Counter((name, amount) for name, _, amount in bids)
    assert [row["number"] for row in named] == list(range(1, at_closing["bid_count"] + 1))
    arrivals = list(dict.fromkeys(row["bidder"] for row in named))
    labels = [f"Bidder {arrivals.index(row['bidder']) + 1}" for row in named]
    assert [row["bidder"] for row in numbered] == labels
    assert at_closing["bidder_count"] == len(arrivals)

    best = {position: (name, amount) for name, position, amount in sorted(bids, key=lambda bid: bid[2])}
    owed = Counter()
    for name, amount in best.values():
        if amount >= SCRAP:
            owed[name] += amount
    assert {deal["name"]: deal["total"] for deal in seller.call("closing/deals", sale_id=sale_id)} == owed
    print(f"A sale closed during bidding, with {len(bids)} bids and {len(owed)} winners.")


with running_server():
    seller, bidders = Person("seller"), [Person(f"bidder{i}") for i in range(8)]
    onlooker = Person("onlooker")
    sale_id = seller.open_sale(CELL)
    with ThreadPoolExecutor(len(bidders)) as pool:
        runs = pool.map(lambda i: bid_at_random(bidders[i], sale_id, i), range(len(bidders)))
        bids = [bid for run in runs for bid in run]

with running_server():
    best = [max(amount for at, amount in bids if at == position) for position in range(PART_COUNT)]
    sale = seller.call("sales/one", id=sale_id)
    assert sale["bid_count"] == len(bids) == len(set(bids))
    assert [part["best_bid"] for part in sale["contest"]["parts"]] == best

    tie = sum(max(SCRAP, amount) for amount in best)
    bidders[0].call("bids/place", sale_id=sale_id, lot="whole", amount=tie)
    seller.call("closing/close", sale_id=sale_id, seen_bid_count=len(bids) + 1)
    [deal] = seller.call("closing/deals", sale_id=sale_id)
    assert (deal["email"], deal["lots"], deal["total"]) == ("bidder0@example.com", ["Whole cell"], tie)
    print(f"{len(bids)} bids were accepted, and a tie at ${tie:,} went whole.")
    close_during_bidding(seller, bidders, onlooker)
