#!/usr/bin/env python3
"""Sets a maximum in a sale from an earlier release, twice, and compares what the others are sent.

The release at commit cf615fd wrote old_data/before_maximums.tar.xz. In it, Ann sells the welding
cell, and Bo has bid $3,000 for the whole.
"""
import json
import re

from built_server import LOG, Person, restore_old_data, running_server, wait_for


def shown_to(people, sale_id):
    """All that their screens are sent about the sale, apart from the times."""
    replies = [
        [
            person.call("sales/one", id=sale_id),
            person.history_page(sale_id, 1),
            person.call("closing/deals", sale_id=sale_id),
            person.call("catalog/bidding"),
            person.call("catalog/selling"),
            [person.call("catalog/browse", status=status, search="") for status in ("open", "closed")],
        ]
        for person in people
    ]
    return re.sub(r'"(at|closed_at)": "[^"]*"', r"\1", json.dumps(replies))


def mail_to(name):
    letter = rf'to "{name}@example.com"(.*)\n((?:.*mail:(?:  .*| *)\n)+)'
    return [(subject, re.sub(".*mail:", "", text)) for subject, text in re.findall(letter, LOG.read_text())]


def play(maximum):
    restore_old_data("before_maximums")
    with running_server():
        ann, bo, cy, admin = (Person(name, has_joined=True) for name in ("ann", "bo", "cy", "admin"))
        others, sale_id = [ann, cy, admin], ann.call("catalog/selling")[0]["id"]
        whole = {"sale_id": sale_id, "lot": "whole"}
        seen = [shown_to(others, sale_id)]
        bo.call("maximums/set", **whole, maximum=maximum)
        assert shown_to(others, sale_id) == seen[0]

        assert cy.call("bids/place", **whole, amount=4_000) == {"outbid": 4_001}
        seen.append(shown_to(others, sale_id))
        ann.call("closing/close", sale_id=sale_id, seen_bid_count=3)
        assert [deal["total"] for deal in bo.call("closing/deals", sale_id=sale_id)] == [4_001]
        bo.expect_refusal("This sale has closed", "maximums/set", **whole, maximum=9_999)

        wait_for(r"None of your bids won(.*\n)+.*/sales/.*\n")
        mail = [mail_to(person.name) for person in others]
        assert [len(letters) for letters in mail] == [0, 1, 0], mail
        return seen, shown_to(others, sale_id), mail


assert play(7_777) == play(8_888)
