#!/usr/bin/env python3
"""Checks that books which were accepted can also be viewed, at sizes that are too slow for the
gate, up to the most entries and premiums that the books hold. Run `stet build` first. It takes about
fifteen minutes, and needs a machine with 24 GB of memory.
"""
import os
import socket
import sys
import tempfile
import time
from concurrent.futures import ThreadPoolExecutor
from contextlib import chdir
from pathlib import Path

PROJECT = Path(__file__).resolve().parent.parent
sys.dont_write_bytecode = True
sys.path.append(str(PROJECT / "test"))
from support.service import Service

YEARS = range(2016, 2026)
MOST = 1_000_000_000
LAST_DAY = "2025-12-31"
AS_OF = f"as_of={LAST_DAY}"


def year_for(number):
    return YEARS[number % len(YEARS)]


def claim_id_for(number):
    return f"CLM-{year_for(number)}-{number:08}"


def postings_for(number, payments):
    """Half of a claim's payments of 100 come in its own year, and the rest in the next, if that
    has come. So each finally costs 100 times `payments`. Estimates fill the last year's places.
    """
    year = year_for(number)
    claim_id = claim_id_for(number)
    report = dict(type="report", claim_id=claim_id, building_type=f"type-{number % 7}")
    yield report | dict(loss_date=f"{year}-03-01", estimate=100)
    for index in range(payments):
        paid_in = year + 2 * index // payments
        kind = "payment" if paid_in in YEARS else "estimate"
        day = f"{min(paid_in, YEARS[-1])}-06-01"
        yield dict(type=kind, claim_id=claim_id, id=str(index), date=day, amount=100)


def load(service, claims, payments):
    per_batch = 1000 // (payments + 1)
    service.record_each(range(claims), lambda n: postings_for(n, payments), LAST_DAY, per_batch)


def load_premiums(service, count, types, amount):
    """Each has the longest cover, which touches 11 years, and is wholly earned by `AS_OF`."""
    premium = dict(type="premium", starts="2015-12-25", ends=LAST_DAY, amount=amount)

    def premium_for(number):
        yield dict(premium, id=f"POL-{number:08}", building_type=f"type-{number % types}")

    service.record_each(range(count), premium_for, LAST_DAY)


def correct_all(service, claims):
    """Each claim moves to one type, and to the last day that its entries allow."""

    def correction_for(number):
        correction = dict(type="correction", claim_id=claim_id_for(number), id="k")
        yield correction | dict(building_type="shop", loss_date=f"{year_for(number)}-06-01")

    service.record_each(range(claims), correction_for)


def view(service, path, query=AS_OF):
    """The claims system goes on posting meanwhile, and is never turned away."""
    start = time.monotonic()
    with ThreadPoolExecutor(1) as pool:
        reply = pool.submit(service.get, f"{path}?{query}")
        while not reply.done():
            report = dict(type="report", claim_id=f"live-{time.monotonic_ns()}", estimate=1)
            report |= dict(building_type="type-0", loss_date="2025-01-01")
            service.record([report])
            time.sleep(0.02)

    print(f"  {path}: {time.monotonic() - start:.0f} s", flush=True)
    return reply.result()


def check_books(claims, payments):
    print(f"{claims:,} claims, with {claims * payments:,} entries", flush=True)
    final_cost = claims * payments * 100
    still_to_pay = final_cost // len(YEARS) // 2
    with tempfile.TemporaryDirectory() as folder, chdir(folder), Service() as service:
        load(service, claims, payments)
        load_premiums(service, count=7_000, types=7, amount=100_000)
        assert view(service, "/triangle")["latest_total"] == final_cost - still_to_pay
        assert view(service, "/projection")["costs"]["final_cost"] == final_cost
        figures = view(service, "/loss-ratios")["figures"]
        assert figures["ordinary_paid"] == final_cost - still_to_pay < figures["cost"]

        print("  with every claim corrected", flush=True)
        correct_all(service, claims)
        assert view(service, "/triangle", "building_type=shop")["latest_total"] == final_cost - still_to_pay
        assert len(view(service, "/projection")["building_types"]) == 7


def check_longest_claim():
    entries = 50_000_000
    print(f"one claim, with {entries:,} entries", flush=True)
    with tempfile.TemporaryDirectory() as folder, chdir(folder), Service() as service:
        report = dict(type="report", claim_id="..", building_type="shop", estimate=0)
        report |= dict(loss_date="2025-03-01")
        service.record([report], LAST_DAY)
        recovery = dict(type="recovery", claim_id="..", date="2025-06-01", amount=MOST)
        service.record_each(range(entries), lambda n: [dict(recovery, id=str(n))], LAST_DAY)

        assert view(service, "/claims", "claim_id=..")["paid"] == -entries * MOST
        [group] = view(service, "/projection")["building_types"]
        assert group["large_losses"][0]["lowest_paid"] == -entries * MOST


def check_most_premiums():
    premiums = 50_000_000
    print(f"{premiums:,} premiums", flush=True)
    with tempfile.TemporaryDirectory() as folder, chdir(folder), Service() as service:
        load_premiums(service, premiums, types=500, amount=MOST)
        assert view(service, "/loss-ratios")["figures"]["earned_premium"] == premiums * MOST
        assert view(service, "/projection")["building_types"] == []


def main():
    with socket.create_server(("127.0.0.1", 0)) as spare:
        port = str(spare.getsockname()[1])
    program = os.environ.get("PROGRAM", str(PROJECT / "tmp/main"))
    os.environ.update(PROGRAM=program, PORT=port, URL=f"http://127.0.0.1:{port}")

    check_books(claims=3_000_000, payments=4)
    check_books(claims=5_000_000, payments=10)
    check_longest_claim()
    check_most_premiums()


main()
