"""What the scripts share: the built server, people who call it, and cells for them to sell."""
import csv
import io
import itertools
import json
import os
import re
import shutil
import subprocess
import time
import urllib.error
import urllib.request
import uuid
from contextlib import contextmanager
from pathlib import Path

LOG = Path("server.log")
WIDE = "𝐀"  # The limits on text count characters, and this one takes four bytes.


def wait_for(pattern):
    for _ in range(600):
        if found := re.search(pattern, LOG.read_text(errors="replace")):
            return found
        time.sleep(0.05)
    raise TimeoutError(f"the log never had {pattern}")


@contextmanager
def running_server(**more_settings):
    """Starts the server and waits until it's ready. Leaving the block kills it, with no warning."""
    with LOG.open("w") as log:
        settings = {**os.environ, "SMTP": "log", **more_settings}
        server = subprocess.Popen([os.environ["PROGRAM"]], env=settings, stdout=log, stderr=log)
    try:
        wait_for(r"(?m)^ready \d+$")  # The whole line, since "already" can be logged before it.
        yield
    finally:
        server.kill()
        server.wait()


def restore_old_data(name):
    """Replaces the server's data with what an earlier release saved. Each archive in old_data/ is
    named for a feature that its release lacked, and the script that uses it says what's in it."""
    shutil.rmtree("data", ignore_errors=True)
    shutil.unpack_archive(Path(__file__).parent / "old_data" / f"{name}.tar.xz", "data")


def largest_cell(scrap=0):
    """It has 40 parts, and each text is as long as it can be. Their names differ only at the end."""
    parts = [
        {"id": i, "kind": "other", "name": WIDE * 99 + chr(ord(WIDE) + i), "condition": WIDE * 300, "scrap": scrap}
        for i in range(40)
    ]
    names = {field: WIDE * 100 for field in ("title", "group", "location")}
    return {**names, "description": WIDE * 4_000, "parts": parts}


def smallest_cell():
    parts = [{"id": i, "kind": "other", "name": name, "condition": "", "scrap": 0} for i, name in enumerate("ab")]
    return {"title": "a", "group": "a", "location": "a", "description": "", "parts": parts}


def rows_of(file):
    """The rows of a sale's CSV file, without its header."""
    header, *rows = csv.reader(io.StringIO(file.decode(), newline=""))
    assert ",".join(header) == "\ufeffBid,Time,Lot,Amount,Bidder,Email,Automatic,Result", header
    return rows


def refusal_of(attempt):
    """The server's reply if it refuses a call that `attempt` makes, or else None."""
    try:
        attempt()
    except urllib.error.HTTPError as error:
        return error.read().decode()
    return None


class Person:
    def __init__(self, name, sends_keys=True, has_joined=False):
        self.browser = urllib.request.build_opener(
            urllib.request.ProxyHandler({}), urllib.request.HTTPCookieProcessor()
        )
        self.name, self.sends_keys = name, sends_keys
        details = {"email": f"{name}@example.com", "password": "a-long-password"}
        if has_joined:
            self.call("account/sign_in", **details)
            return
        self.call("account/join", name=name, **details)
        code = wait_for(rf'to "{name}@example.com".*\n.*mail: +(\S+)\n')[1]
        self.call("account/join", name=name, **details, code=code)

    def call(self, export, **arguments):
        url = os.environ["URL"]
        headers = {"content-type": "application/json", "origin": url}
        if self.sends_keys:
            headers["idempotency-key"] = str(uuid.uuid4())
        request = urllib.request.Request(f"{url}/_calls/{export}", json.dumps(arguments).encode(), headers)
        with self.browser.open(request, timeout=30) as reply:
            return json.loads(reply.read() or "null")

    def try_call(self, export, **arguments):
        """Returns the reply if the call is refused, or else None."""
        return refusal_of(lambda: self.call(export, **arguments))

    def expect_refusal(self, words, export, **arguments):
        refusal = self.try_call(export, **arguments)
        assert refusal and words in refusal, f"{export} wasn't refused with {words!r}: {refusal}"

    def open_sale(self, listing):
        draft = self.call("drafts/one", id=self.call("drafts/add", listing=listing))
        assert draft["listing"] == listing
        return self.call("sales/open", seen=draft)

    def history_page(self, sale_id, page):
        query = {"search": "", "filter": "", "sort": "", "page": page, "page_size": 100}
        return self.call("bids/history", sale_id=sale_id, query=query)

    def history(self, sale_id):
        """All of a sale's bids, oldest first."""
        rows = []
        for page in itertools.count(1):
            reply = self.history_page(sale_id, page)
            rows += reply["rows"]
            if not reply["rows"] or len(rows) >= reply["total"]:
                return rows[::-1]

    def download(self, sale_id):
        with self.browser.open(f"{os.environ['URL']}/sales/{sale_id}/bids.csv", timeout=30) as reply:
            return reply.read()
