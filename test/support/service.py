"""Starts the built program for a script, and calls it."""
import json
import os
import subprocess
import urllib.error
import urllib.request
from decimal import Decimal

CLAIMS_TOKEN = "claims-token-0123456789"
ANALYST_TOKEN = "analyst-token-0123456789"


class Service:
    """Runs on the data in the current folder. It's killed with no warning when the block ends."""

    def __enter__(self):
        settings = {
            "DATA": "data",
            "CLAIMS_SYSTEM_TOKENS": f"claims:{CLAIMS_TOKEN}",
            "ANALYST_TOKENS": f"ann:{ANALYST_TOKEN}",
        }
        self.process = subprocess.Popen(
            [os.environ["PROGRAM"]], env=os.environ | settings, stdout=subprocess.PIPE
        )
        assert self.process.stdout.readline().startswith(b"ready")
        return self

    def __exit__(self, *_):
        self.process.kill()
        self.process.wait()

    def call(self, path, token, body=None):
        headers = {"authorization": f"Bearer {token}", "content-type": "application/json"}
        request = urllib.request.Request(os.environ["URL"] + path, body, headers)
        try:
            with urllib.request.urlopen(request, timeout=120) as reply:
                return reply.status, json.load(reply, parse_float=Decimal)
        except urllib.error.HTTPError as refusal:
            return refusal.code, json.load(refusal)

    def post(self, path, **body):
        return self.call(path, CLAIMS_TOKEN, json.dumps(body).encode())

    def get(self, path):
        status, reply = self.call(path, ANALYST_TOKEN)
        assert status == 200, (path, status, reply)
        return reply
