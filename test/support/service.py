"""Starts the built program for a script, and calls it."""
import json
import os
import subprocess
import urllib.error
import urllib.request
from concurrent.futures import ThreadPoolExecutor
from decimal import Decimal

CLAIMS_TOKEN = "claims-token-0123456789"
ANALYST_TOKEN = "analyst-token-0123456789"


class Service:
    """Runs on the data in the current folder. It's killed with no warning when the block ends."""

    def __enter__(self):
        settings = {
            "DATA": "data",
            "CLAIMS_SYSTEM_TOKENS": f"claims:{CLAIMS_TOKEN}",
            "ANALYST_TOKENS": f"ann:{ANALYST_TOKEN}",
        }
        self.process = subprocess.Popen(
            [os.environ["PROGRAM"]], env=os.environ | settings, stdout=subprocess.PIPE
        )
        assert self.process.stdout.readline().startswith(b"ready")
        return self

    def __exit__(self, *_):
        self.process.kill()
        self.process.wait()

    def call(self, path, token, body=None):
        headers = {"authorization": f"Bearer {token}", "content-type": "application/json"}
        request = urllib.request.Request(os.environ["URL"] + path, body, headers)
        try:
            with urllib.request.urlopen(request, timeout=120) as reply:
                return reply.status, json.load(reply, parse_float=Decimal)
        except urllib.error.HTTPError as refusal:
            return refusal.code, json.load(refusal)

    def post(self, path, **body):
        return self.call(path, CLAIMS_TOKEN, json.dumps(body).encode())

    def record(self, postings, recorded_on=None):
        """Sends one batch, which is live unless it has a day, and checks that all of it was new."""
        if recorded_on is None:
            reply = self.post("/postings", postings=postings)
        else:
            reply = self.post("/history", recorded_on=str(recorded_on), postings=postings)
        assert reply == (200, dict(recorded=len(postings), repeated=0)), reply

    def record_each(self, items, postings_for, recorded_on=None, per_batch=1000, senders=4):
        """Records each item's postings, with `per_batch` items to a batch. The batches only arrive
        in order if there's one sender.
        """

        def send(first):
            batch = items[first : first + per_batch]
            self.record([posting for item in batch for posting in postings_for(item)], recorded_on)

        with ThreadPoolExecutor(senders) as pool:
            list(pool.map(send, range(0, len(items), per_batch)))

    def get(self, path):
        status, reply = self.call(path, ANALYST_TOKEN)
        assert status == 200, (path, status, reply)
        return reply
