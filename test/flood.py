#!/usr/bin/env python3
"""Runs the built server with little memory. Eve saves all that she can, and others then carry on."""
import urllib.error

from built_server import Person, start_server, wait_for

WIDE = "𝐀"  # The limits on text count characters, and this one takes four bytes.


def cell(part_count, letter, scale):
    parts = [
        {"id": i, "kind": "other", "name": letter * scale, "condition": letter * 3 * scale, "scrap": 0}
        for i in range(part_count)
    ]
    names = {field: letter * scale for field in ("title", "group", "location")}
    return {**names, "description": letter * 40 * scale, "parts": parts}


LARGEST, SMALLEST = cell(40, WIDE, 100), cell(2, "a", 1)


def open_sale(seller, listing):
    draft_id = seller.call("drafts/add", listing=listing)
    return seller.call("sales/open", seen={"id": draft_id, "listing": listing})


def until_refused(attempt):
    """Returns how many attempts worked, and the reply to the one that didn't."""
    for count in range(20_000):
        try:
            attempt(count)
        except urllib.error.HTTPError as refusal:
            return count, refusal.read().decode()
    raise AssertionError("it was never refused")


server = start_server(STET_MEMORY="256M")
try:
    wait_for("ready")
    ann, bo = Person("ann"), Person("bo")
    eve = Person("eve", sends_keys=False)  # The store has limits of its own on idempotency keys.
    sale_id = open_sale(ann, SMALLEST)

    until_refused(lambda _: open_sale(eve, LARGEST))
    for listing in (LARGEST, SMALLEST) * 3:
        until_refused(lambda _: eve.call("drafts/add", listing=listing))

    bo.call("bids/place", sale_id=sale_id, lot="whole", amount=50)
    ann.call("closing/close", sale_id=sale_id, seen_bid_count=1)
    open_sale(ann, LARGEST)
finally:
    server.kill()
