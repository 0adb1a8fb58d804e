"""What the scripts share: the built server, and people who call it."""
import csv
import io
import json
import os
import re
import subprocess
import time
import urllib.request
import uuid
from pathlib import Path

LOG = Path("server.log")


def wait_for(pattern):
    for _ in range(600):
        if found := re.search(pattern, LOG.read_text(errors="replace")):
            return found
        time.sleep(0.05)
    raise TimeoutError(f"the log never had {pattern}")


def wait_until_ready():
    """This needs the whole line, since "already" can be logged before the server listens."""
    wait_for(r"(?m)^ready \d+$")


def start_server(**more_settings):
    with LOG.open("w") as log:
        settings = {**os.environ, "SMTP": "log", **more_settings}
        return subprocess.Popen([os.environ["PROGRAM"]], env=settings, stdout=log, stderr=log)


def rows_of(file):
    """The rows of a sale's CSV file, without its header."""
    header, *rows = csv.reader(io.StringIO(file.decode(), newline=""))
    assert ",".join(header) == "\ufeffBid,Time,Lot,Amount,Bidder,Email,Automatic,Result", header
    return rows


class Person:
    def __init__(self, name, sends_keys=True, has_joined=False):
        self.browser = urllib.request.build_opener(
            urllib.request.ProxyHandler({}), urllib.request.HTTPCookieProcessor()
        )
        self.name, self.sends_keys = name, sends_keys
        details = {"email": f"{name}@example.com", "password": "a-long-password"}
        if has_joined:
            self.call("account/sign_in", **details)
            return
        self.call("account/join", name=name, **details)
        code = wait_for(rf'to "{name}@example.com".*\n.*mail: +(\S+)\n')[1]
        self.call("account/join", name=name, **details, code=code)

    def call(self, export, **arguments):
        url = os.environ["URL"]
        headers = {"content-type": "application/json", "origin": url}
        if self.sends_keys:
            headers["idempotency-key"] = str(uuid.uuid4())
        request = urllib.request.Request(f"{url}/_calls/{export}", json.dumps(arguments).encode(), headers)
        with self.browser.open(request, timeout=30) as reply:
            return json.loads(reply.read() or "null")

    def download(self, sale_id):
        with self.browser.open(f"{os.environ['URL']}/sales/{sale_id}/bids.csv", timeout=30) as reply:
            return reply.read()
