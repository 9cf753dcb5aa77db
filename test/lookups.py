#!/usr/bin/env python3
"""Looks up the accepted claims that are hardest to reach: those with odd ids, and one with more
entries than a request's usual memory holds. ENTRIES sets how many.
"""
import os
import sys
from itertools import product
from urllib.parse import quote

sys.dont_write_bytecode = True
from support.service import Service

ENTRIES = int(os.environ.get("ENTRIES", 2_000_000))


def report(claim_id, estimate):
    posting = dict(type="report", claim_id=claim_id, building_type="house", loss_date="2025-03-01")
    return posting | dict(estimate=estimate)


def look_up(service, claim_id):
    reply = service.get(f"/claims?claim_id={quote(claim_id, safe='')}")
    assert reply["claim_id"] == claim_id, (claim_id, reply)
    return reply


def check_odd_ids(service):
    """Each character alone and at full length, and each short run of those that URLs use."""
    ids = {chr(code) * length for code in range(ord("!"), ord("~") + 1) for length in (1, 64)}
    pieces = ["", ".", "..", "/", "\\", ";", "%2e", "%00", "+", "&", "=", "#", "null"]
    ids = sorted(ids | {"".join(run) for run in product(pieces, repeat=3) if any(run)})
    service.record_each(range(len(ids)), lambda number: [report(ids[number], number)])
    for number, claim_id in enumerate(ids):
        assert look_up(service, claim_id)["estimate"] == number, claim_id


def check_long_claim(service):
    service.record([report("long", 0)])
    payment = dict(type="payment", claim_id="long", date="2025-06-01", amount=1)
    service.record_each(range(ENTRIES), lambda number: [payment | dict(id=str(number))])
    assert look_up(service, "long")["paid"] == ENTRIES


with Service() as service:
    check_odd_ids(service)
    check_long_claim(service)
