#!/usr/bin/env python3
"""Downloads the 5,000 bids of a sale that an earlier release closed, before and after a restart.

The release at commit 94c120e wrote old_data/before_downloads.tar.xz. In it, Ann has sold a cell
of 40 parts with no scrap value. `saved_bids` says how it went.
"""
from concurrent.futures import ThreadPoolExecutor
from datetime import datetime

from built_server import Person, restore_old_data, rows_of, running_server


def saved_bids():
    """Di bids low, and has one bid struck out. Bo's 40 maximums then answer each of Cy's bids."""
    for amount in range(1, 41):
        yield "Whole cell", amount, "di", "", "no", "Struck out" if amount == 2 else ""
    for part in range(1, 41):
        yield f"Part {part}", 100, "bo", "", "no", ""
    for turn in range(1, 121):
        yield "Whole cell", 40_000 * turn, "cy", "", "no", ""
        email, result = ("bo@example.com", "Won") if turn == 120 else ("", "")
        for part in range(1, 41):
            yield f"Part {part}", 1_000 * turn + (part == 1), "bo", email, "yes", result


def download_at_once():
    """Returns the seller's file and a losing bidder's, who each ask for it four times."""
    with running_server():
        ann, cy = Person("ann", has_joined=True), Person("cy", has_joined=True)
        sale_id = ann.call("catalog/selling")[0]["id"]
        assert [deal["total"] for deal in ann.call("closing/deals", sale_id=sale_id)] == [4_800_001]
        with ThreadPoolExecutor(8) as pool:
            files = list(pool.map(lambda reader: reader.download(sale_id), [ann, cy] * 4))
        assert files == files[:2] * 4
        return files[:2]


restore_old_data("before_downloads")
files = download_at_once()
assert download_at_once() == files

sellers, losers = map(rows_of, files)
assert [row[0] for row in sellers] == [str(number) for number in range(1, 5_001)]
assert [row[2:] for row in sellers] == [list(map(str, bid)) for bid in saved_bids()]
times = [datetime.strptime(row[1], "%Y-%m-%d %H:%M:%S") for row in sellers]
assert times == sorted(times) and str(times[0].date()) == "2027-01-09"

known_as = {"di": "Bidder 1", "bo": "Bidder 2", "cy": "cy"}
assert losers == [[*row[:4], known_as[row[4]], "", *row[6:]] for row in sellers]
