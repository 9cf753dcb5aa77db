#!/usr/bin/env python3
"""Looks up the accepted claims that are hardest to reach: those with odd ids, and one with more
entries than a request's usual memory holds. ENTRIES sets how many.
"""
import os
import sys
from concurrent.futures import ThreadPoolExecutor
from itertools import product
from urllib.parse import quote

sys.dont_write_bytecode = True
from support.service import Service

ENTRIES = int(os.environ.get("ENTRIES", 2_000_000))


def report(service, claim_id, estimate):
    posting = dict(type="report", claim_id=claim_id, building_type="house", loss_date="2025-03-01")
    assert service.post("/postings", postings=[posting | dict(estimate=estimate)])[0] == 200


def look_up(service, claim_id):
    reply = service.get(f"/claims?claim_id={quote(claim_id, safe='')}")
    assert reply["claim_id"] == claim_id, (claim_id, reply)
    return reply


def check_odd_ids(service):
    """Each character alone and at full length, and each short run of those that URLs use."""
    ids = {chr(code) * length for code in range(ord("!"), ord("~") + 1) for length in (1, 64)}
    pieces = ["", ".", "..", "/", "\\", ";", "%2e", "%00", "+", "&", "=", "#", "null"]
    ids = sorted(ids | {"".join(run) for run in product(pieces, repeat=3) if any(run)})
    with ThreadPoolExecutor(4) as pool:
        list(pool.map(lambda number: report(service, ids[number], number), range(len(ids))))
    for number, claim_id in enumerate(ids):
        assert look_up(service, claim_id)["estimate"] == number, claim_id


def check_long_claim(service):
    report(service, "long", 0)

    def post_batch(first):
        payment = dict(type="payment", claim_id="long", date="2025-06-01", amount=1)
        postings = [payment | dict(id=str(number)) for number in range(first, first + 1000)]
        assert service.post("/postings", postings=postings) == (200, dict(recorded=1000, repeated=0))

    with ThreadPoolExecutor(4) as pool:
        list(pool.map(post_batch, range(0, ENTRIES, 1000)))
    assert look_up(service, "long")["paid"] == ENTRIES


with Service() as service:
    check_odd_ids(service)
    check_long_claim(service)
