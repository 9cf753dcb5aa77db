#!/usr/bin/env python3
"""Runs each route on large books: every building type, every loss year since 1950, full batches,
the longest names and the largest amounts. CLAIMS sets the number of claims, of 5 postings each,
ENTRIES the length of one more claim, and PREMIUMS the number of premiums, of the longest cover.
Every claim is then corrected, and the long one as often as it has entries.
"""
import os
import sys
import time
from concurrent.futures import ThreadPoolExecutor
from datetime import date, timedelta

sys.dont_write_bytecode = True
from support.service import Service

CLAIMS = int(os.environ.get("CLAIMS", 50_000))
ENTRIES = int(os.environ.get("ENTRIES", 200_000))
PREMIUMS = int(os.environ.get("PREMIUMS", 100_000))
MOST = 1_000_000_000


def claim_id(number):
    return f"{number:064}"


def postings_for(number):
    year = 1950 + number % 73
    report = dict(type="report", building_type=f"{number % 500:040}", estimate=MOST)
    yield report | dict(claim_id=claim_id(number), loss_date=f"{year}-01-01")
    entries = [("payment", MOST), ("payment", 0.07), ("estimate", MOST), ("recovery", 0.02)]
    for elapsed, (kind, amount) in enumerate(entries):
        entry = dict(type=kind, id=f"{elapsed:064}", date=f"{year + elapsed}-01-01", amount=amount)
        yield entry | dict(claim_id=claim_id(number))


def timed(label, work):
    start = time.monotonic()
    result = work()
    print(f"{label}: {time.monotonic() - start:.1f} s")
    return result


def load(service):
    numbers = range(CLAIMS)
    service.record_each(numbers[:200], postings_for, recorded_on="2025-12-31", per_batch=200)
    service.record_each(numbers[200:], postings_for, per_batch=200)


def check_views(service):
    cents = CLAIMS * (MOST * 100 + 5)
    assert timed("triangle", lambda: service.get("/triangle"))["latest_total"] * 100 == cents
    assert service.get(f"/claims/{claim_id(7)}")["paid"] * 100 == MOST * 100 + 5

    costs = timed("all large", lambda: service.get("/projection"))["costs"]
    assert costs["large_claims"] == CLAIMS and costs["large_paid"] * 100 == cents

    path = f"/projection?large_from={2 * MOST}"
    costs = timed("none large", lambda: service.get(path))["costs"]
    assert costs["ordinary_claims"] == CLAIMS and costs["final_cost"] * 100 == cents

    with ThreadPoolExecutor(4) as pool:
        replies = timed("four at once", lambda: list(pool.map(service.get, [path] * 4)))
    assert all(reply["costs"] == costs for reply in replies)


def premium_for(number):
    starts = date(1950 + number % 67, 1, 1) - timedelta(number % 67 > 0)
    premium = dict(type="premium", id=f"{number:064}", building_type=f"{number % 500:040}")
    yield premium | dict(starts=str(starts), ends=str(starts + timedelta(3659)), amount=MOST)


def check_loss_ratios(service):
    """Every type has premium in every year from 1950 to 2026, so every claim counts."""
    path = f"/projection?large_from={2 * MOST}"
    without_premiums = service.get(path)["building_types"]
    timed("premiums", lambda: service.record_each(range(PREMIUMS), premium_for))
    assert timed("projection beside them", lambda: service.get(path))["building_types"] == without_premiums

    for large_from in [MOST, 2 * MOST]:
        reply = timed("loss ratios", lambda: service.get(f"/loss-ratios?large_from={large_from}"))
        assert [len(group["years"]) for group in reply["building_types"]] == [77] * 500
        assert reply["figures"]["earned_premium"] == PREMIUMS * MOST
        assert reply["figures"]["cost"] * 100 == CLAIMS * (MOST * 100 + 5)
        expected = reply["figures"]["ordinary_estimated"] + reply["figures"]["large_expected"]
        assert expected * 100 == CLAIMS * (MOST * 100 + 5)


def check_long_claim(service):
    """Its payments fall on 10,000 days in no order, and each is recovered 10,000 days later."""
    report = dict(type="report", building_type=f"{0:040}", loss_date="1950-01-01", estimate=0)
    service.record([report | dict(claim_id="long")])

    def entry_for(number):
        kind, delay = [("payment", 0), ("recovery", 10_000)][number % 2]
        day = date(1950, 1, 1) + timedelta(number // 2 * 7919 % 10_000 + delay)
        yield dict(type=kind, claim_id="long", id=str(number), date=str(day), amount=MOST)

    service.record_each(range(ENTRIES), entry_for)
    reply = timed("one long claim", lambda: service.get(f"/projection?large_from={2 * MOST}"))
    [listed] = reply["building_types"][0]["large_losses"]
    assert listed["paid"] == listed["lowest_paid"] == 0 and listed["peak_paid"] == ENTRIES // 2 * MOST, listed


def post_corrections(service, corrections):
    """Each is a claim's id, its own, a type's number and a loss date."""
    postings = [
        dict(type="correction", claim_id=claim, id=f"k{id:063}", building_type=f"{number:040}", loss_date=str(day))
        for claim, id, number, day in corrections
    ]
    service.record_each(postings, lambda posting: [posting], senders=1)


def check_corrections(service):
    """Every claim goes to 1950 and back, so that its entries are read, and ends in one type."""
    triangle = service.get("/triangle")
    away = [(claim_id(n), 1, 499 - n % 500, date(1950, 1, 1)) for n in range(CLAIMS)]
    timed("corrections", lambda: post_corrections(service, away))
    rows = timed("corrected triangle", lambda: service.get("/triangle"))["rows"]
    assert rows[0]["paid"][-1] == triangle["latest_total"]

    back = [(claim_id(n), 0, 7, date(1950 + n % 73, 1, 1)) for n in range(CLAIMS)]
    timed("to later dates", lambda: post_corrections(service, back))
    again = [("long", n, 7 if n == ENTRIES - 1 else n % 500, date(1950, 1, 1)) for n in range(ENTRIES)]
    timed("of one claim", lambda: post_corrections(service, again))

    assert service.get(f"/triangle?building_type={7:040}")["rows"] == triangle["rows"]
    [group] = timed("corrected projection", lambda: service.get("/projection"))["building_types"]
    assert group["costs"]["large_claims"] == CLAIMS + 1
    worst = timed("corrected loss ratios", lambda: service.get("/loss-ratios"))["building_types"][0]
    assert worst["figures"]["cost"] == triangle["latest_total"]

    # A full batch of entries doesn't read all of their claim's corrections.
    payment = dict(type="payment", claim_id="long", date="1950-01-01", amount=0)
    service.record([payment | dict(id=f"p{n}") for n in range(1000)])


with Service() as service:
    timed("load", lambda: load(service))
    assert service.post("/postings", postings=list(postings_for(0))[:1] * 1001)[0] == 400

with Service() as service:
    check_views(service)
    check_loss_ratios(service)
    check_long_claim(service)
    check_corrections(service)
