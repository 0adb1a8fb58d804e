#!/usr/bin/env python3
"""Runs the built server: eight people bid at once on the largest cell, and then it's killed."""
import json
import os
import random
import re
import subprocess
import time
import urllib.error
import urllib.request
import uuid
from concurrent.futures import ThreadPoolExecutor
from pathlib import Path

PART_COUNT = 40
SCRAP = 5_000
LOG = Path("server.log")


def wait_for(pattern):
    for _ in range(600):
        if found := re.search(pattern, LOG.read_text(errors="replace")):
            return found
        time.sleep(0.05)
    raise TimeoutError(f"the log never had {pattern}")


def start_server():
    with LOG.open("w") as log:
        settings = {**os.environ, "SMTP": "log"}
        return subprocess.Popen([os.environ["PROGRAM"]], env=settings, stdout=log, stderr=log)


class Person:
    def __init__(self, name):
        self.browser = urllib.request.build_opener(
            urllib.request.ProxyHandler({}), urllib.request.HTTPCookieProcessor()
        )
        details = {"name": name, "email": f"{name}@example.com", "password": "a-long-password"}
        self.call("account/join", **details)
        code = wait_for(rf'to "{name}@example.com".*\n.*mail: +(\S+)\n')[1]
        self.call("account/join", **details, code=code)

    def call(self, export, **arguments):
        url = os.environ["URL"]
        headers = {
            "content-type": "application/json",
            "idempotency-key": str(uuid.uuid4()),
            "origin": url,
        }
        request = urllib.request.Request(f"{url}/_calls/{export}", json.dumps(arguments).encode(), headers)
        with self.browser.open(request, timeout=30) as reply:
            return json.loads(reply.read() or "null")


def open_largest_sale(seller):
    parts = [
        {"id": i, "kind": "other", "name": "é" * 100, "condition": "é" * 300, "scrap": SCRAP}
        for i in range(PART_COUNT)
    ]
    names = {field: "é" * 100 for field in ("title", "group", "location")}
    draft_id = seller.call("drafts/add", listing={**names, "description": "é" * 4_000, "parts": parts})
    return seller.call("sales/open", seen=seller.call("drafts/one", id=draft_id))


def bid_at_random(bidder, sale_id, seed):
    """Returns the (position, amount) of each bid that was accepted."""
    chance, accepted = random.Random(seed), []
    for turn in range(150):
        position, amount = chance.randrange(PART_COUNT), turn * 50 + chance.randint(1, 500)
        try:
            bidder.call("bids/place", sale_id=sale_id, lot={"part": position}, amount=amount)
            accepted.append((position, amount))
        except urllib.error.HTTPError as refusal:
            assert b"yours has to be higher" in refusal.read(), refusal
    return accepted


server = start_server()
try:
    wait_for("ready")
    seller, bidders = Person("seller"), [Person(f"bidder{i}") for i in range(8)]
    sale_id = open_largest_sale(seller)
    with ThreadPoolExecutor(len(bidders)) as pool:
        runs = pool.map(lambda i: bid_at_random(bidders[i], sale_id, i), range(len(bidders)))
        bids = [bid for run in runs for bid in run]

    server.kill()
    server.wait()
    server = start_server()
    wait_for("ready")

    best = [max(amount for at, amount in bids if at == position) for position in range(PART_COUNT)]
    sale = seller.call("sales/one", id=sale_id)
    assert sale["bid_count"] == len(bids) == len(set(bids))
    assert [part["best_bid"] for part in sale["contest"]["parts"]] == best

    tie = sum(max(SCRAP, amount) for amount in best)
    bidders[0].call("bids/place", sale_id=sale_id, lot="whole", amount=tie)
    seller.call("closing/close", sale_id=sale_id, seen_bid_count=len(bids) + 1)
    [deal] = seller.call("closing/deals", sale_id=sale_id)
    assert (deal["email"], deal["lots"], deal["total"]) == ("bidder0@example.com", ["Whole cell"], tie)
    print(f"{len(bids)} bids were accepted, and a tie at ${tie:,} went whole.")
finally:
    server.kill()
