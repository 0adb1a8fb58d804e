#!/usr/bin/env python3
"""Runs the built server: eight people bid at once on the largest cell, and then it's killed.

In a second sale, the seller closes while they're still bidding.
"""
import itertools
import random
import threading
import time
import urllib.error
from collections import Counter
from concurrent.futures import ThreadPoolExecutor

from built_server import Person, start_server, wait_until_ready

PART_COUNT = 40
SCRAP = 5_000


def open_largest_sale(seller):
    parts = [
        {"id": i, "kind": "other", "name": "é" * 99 + chr(0x4E00 + i), "condition": "é" * 300, "scrap": SCRAP}
        for i in range(PART_COUNT)
    ]
    names = {field: "é" * 100 for field in ("title", "group", "location")}
    draft_id = seller.call("drafts/add", listing={**names, "description": "é" * 4_000, "parts": parts})
    return seller.call("sales/open", seen=seller.call("drafts/one", id=draft_id))


def bid_at_random(bidder, sale_id, seed):
    """Returns the (position, amount) of each bid that was accepted."""
    chance, accepted = random.Random(seed), []
    for turn in range(150):
        position, amount = chance.randrange(PART_COUNT), turn * 50 + chance.randint(1, 500)
        try:
            bidder.call("bids/place", sale_id=sale_id, lot={"part": position}, amount=amount)
            accepted.append((position, amount))
        except urllib.error.HTTPError as refusal:
            assert b"yours has to be higher" in refusal.read(), refusal
    return accepted


def bid_until_closed(bidder, sale_id, seed, has_closed):
    """Returns the (name, position, amount) of each bid that was accepted."""
    chance, accepted = random.Random(seed), []
    for turn in range(20_000):
        position, amount = chance.randrange(PART_COUNT), SCRAP - 1_000 + turn * 50 + chance.randint(1, 500)
        is_late = has_closed.is_set()
        try:
            bidder.call("bids/place", sale_id=sale_id, lot={"part": position}, amount=amount)
        except urllib.error.HTTPError as refusal:
            reason = refusal.read()
            if b"This sale has closed" in reason:
                return accepted
            assert b"yours has to be higher" in reason, reason
        else:
            accepted.append((bidder.name, position, amount))
        assert not is_late, "a bid was considered after closing"
    raise TimeoutError("the sale never closed")


def close_once_busy(seller, sale_id):
    """Closes on the count that the seller saw, or else regardless."""
    deadline = time.monotonic() + 60
    while (seen := seller.call("sales/one", id=sale_id)["bid_count"]) < 150:
        assert time.monotonic() < deadline, "the bidding never got busy"
        time.sleep(0.02)
    try:
        seller.call("closing/close", sale_id=sale_id, seen_bid_count=seen)
    except urllib.error.HTTPError as refusal:
        assert b"Another bid has just come in" in refusal.read(), refusal
        seller.call("closing/close_regardless", sale_id=sale_id)
    else:
        assert seller.call("sales/one", id=sale_id)["bid_count"] == seen


def history(reader, sale_id):
    rows = []
    for page in itertools.count(1):
        query = {"search": "", "filter": "", "sort": "", "page": page, "page_size": 100}
        reply = reader.call("bids/history", sale_id=sale_id, query=query)
        rows += reply["rows"]
        if not reply["rows"] or len(rows) >= reply["total"]:
            return rows[::-1]


def close_during_bidding(seller, bidders, onlooker):
    sale_id, has_closed = open_largest_sale(seller), threading.Event()
    with ThreadPoolExecutor(len(bidders)) as pool:
        runs = pool.map(lambda i: bid_until_closed(bidders[i], sale_id, i, has_closed), range(len(bidders)))
        try:
            close_once_busy(seller, sale_id)
        finally:
            has_closed.set()
        at_closing = seller.call("sales/one", id=sale_id)
        bids = [bid for run in runs for bid in run]
    assert seller.call("sales/one", id=sale_id) == at_closing

    # Just the bids that were accepted are saved, and each bidder has had one number throughout.
    named, numbered = history(seller, sale_id), history(onlooker, sale_id)
    saved = Counter((row["bidder"], row["amount"]) for row in named)
    assert saved == Counter((name, amount) for name, _, amount in bids)
    assert [row["number"] for row in named] == list(range(1, at_closing["bid_count"] + 1))
    arrivals = list(dict.fromkeys(row["bidder"] for row in named))
    labels = [f"Bidder {arrivals.index(row['bidder']) + 1}" for row in named]
    assert [row["bidder"] for row in numbered] == labels
    assert at_closing["bidder_count"] == len(arrivals)

    best = {position: (name, amount) for name, position, amount in sorted(bids, key=lambda bid: bid[2])}
    owed = Counter()
    for name, amount in best.values():
        if amount >= SCRAP:
            owed[name] += amount
    assert {deal["name"]: deal["total"] for deal in seller.call("closing/deals", sale_id=sale_id)} == owed
    print(f"A sale closed during bidding, with {len(bids)} bids and {len(owed)} winners.")


server = start_server()
try:
    wait_until_ready()
    seller, bidders = Person("seller"), [Person(f"bidder{i}") for i in range(8)]
    onlooker = Person("onlooker")
    sale_id = open_largest_sale(seller)
    with ThreadPoolExecutor(len(bidders)) as pool:
        runs = pool.map(lambda i: bid_at_random(bidders[i], sale_id, i), range(len(bidders)))
        bids = [bid for run in runs for bid in run]

    server.kill()
    server.wait()
    server = start_server()
    wait_until_ready()

    best = [max(amount for at, amount in bids if at == position) for position in range(PART_COUNT)]
    sale = seller.call("sales/one", id=sale_id)
    assert sale["bid_count"] == len(bids) == len(set(bids))
    assert [part["best_bid"] for part in sale["contest"]["parts"]] == best

    tie = sum(max(SCRAP, amount) for amount in best)
    bidders[0].call("bids/place", sale_id=sale_id, lot="whole", amount=tie)
    seller.call("closing/close", sale_id=sale_id, seen_bid_count=len(bids) + 1)
    [deal] = seller.call("closing/deals", sale_id=sale_id)
    assert (deal["email"], deal["lots"], deal["total"]) == ("bidder0@example.com", ["Whole cell"], tie)
    print(f"{len(bids)} bids were accepted, and a tie at ${tie:,} went whole.")
    close_during_bidding(seller, bidders, onlooker)
finally:
    server.kill()
