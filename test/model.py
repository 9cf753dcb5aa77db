#!/usr/bin/env python3
"""Compares every figure of the triangle, the projection and the loss ratios with a slow model in
exact fractions.

The model is written from README.md and NOTES.md. For a past day, it's simply given the postings
that had been recorded by then.
"""
import math
import random
import sys
from collections import Counter, defaultdict
from datetime import date, timedelta
from decimal import Decimal
from fractions import Fraction

sys.dont_write_bytecode = True
from support.service import Service

LAST_DAY = date(2025, 12, 31)

# A building type's number of claims, and the first year that it was insured.
BOOK = {"house": (700, 2018), "office": (300, 2021), "shop": (90, 2018), "solar": (120, 2024)}


def make_history(rng):
    """Returns (recorded_on, posting) pairs, in the order that they were recorded."""
    history = []
    for building_type, (count, first_year) in BOOK.items():
        start = date(first_year, 1, 1)
        for number in range(count):
            claim_id = f"{building_type}-{number}"
            loss_date = start + timedelta(rng.randrange((LAST_DAY - start).days))
            cents = rng.choice([1_000_000] * 30 + [90_000_000])
            recorded_on = loss_date + timedelta(rng.choice([0, 3, 40, 500]))
            report = dict(type="report", claim_id=claim_id, building_type=building_type)
            report |= dict(loss_date=str(loss_date), estimate=rng.randrange(cents) / 100)
            history.append((recorded_on, report))
            for entry_id in range(rng.randrange(7)):
                day = loss_date + timedelta(rng.choice([0, 0, 365, rng.randrange(1500)]))
                kind = rng.choice(["payment"] * 4 + ["recovery", "estimate", "estimate"])
                entry = dict(type=kind, claim_id=claim_id, id=f"e{9 - entry_id}", date=str(day))
                entry["amount"] = rng.choice([0] + [rng.randrange(cents // 2)] * 9) / 100
                history.append((max(recorded_on, day + timedelta(rng.choice([0, 400]))), entry))
    return sorted((pair for pair in history if pair[0] <= LAST_DAY), key=lambda pair: pair[0])


def make_corrections(rng, history):
    """The same, for corrections of one claim in six, and for payments that they let in. Their ids
    are in no order, and only a correction makes a claim a mill.
    """
    first_entries = defaultdict(lambda: LAST_DAY)
    for _, entry in (pair for pair in history if pair[1]["type"] != "report"):
        day = date.fromisoformat(entry["date"])
        first_entries[entry["claim_id"]] = min(first_entries[entry["claim_id"]], day)

    added = []
    reports = [pair for pair in history if pair[1]["type"] == "report"]
    for recorded_on, report in rng.sample(reports, len(reports) // 6):
        claim_id, reported = report["claim_id"], date.fromisoformat(report["loss_date"])
        for number in rng.sample(range(9), rng.choice([1, 1, 2, 4])):
            recorded_on += timedelta(rng.choice([0, 0, 30, 400]))
            wanted = reported + timedelta(rng.choice([0, -300, 300]))
            loss_date = min(wanted, recorded_on, first_entries[claim_id])
            correction = dict(type="correction", claim_id=claim_id, id=f"k{number}")
            correction |= dict(building_type=rng.choice([*BOOK, "mill"]), loss_date=str(loss_date))
            added.append((recorded_on, correction))
        payment = dict(type="payment", claim_id=claim_id, id="p", date=str(loss_date), amount=250)
        added.append((recorded_on, payment))
    return [pair for pair in added if pair[0] <= LAST_DAY]


def make_premiums(rng):
    """The same, for premiums and refunds. No barn has a claim, and some years have few premiums."""
    history = []
    for building_type, count in dict(house=300, office=40, shop=6, solar=3, barn=9).items():
        for number in range(count):
            starts = date(2016, 1, 1) + timedelta(rng.randrange(4000))
            ends = starts + timedelta(rng.choice([0, 1, 364, 364, 365, rng.randrange(3660)]))
            kind = rng.choice(["premium", "premium", "refund"])
            premium = dict(type=kind, id=f"{building_type}-{number}", building_type=building_type)
            premium |= dict(starts=str(starts), ends=str(ends))
            premium["amount"] = rng.randrange(rng.choice([10, 10**7, 10**7])) / 100
            history.append((starts + timedelta(rng.choice([-400, 0, 700])), premium))
    return [pair for pair in history if pair[0] <= LAST_DAY]


class Claim:
    def __init__(self, report):
        self.id = report["claim_id"]
        self.file_as(report)
        self.estimated_on, self.estimate = "", Decimal(str(report["estimate"]))
        self.moves = []

    def file_as(self, posting):
        self.type, self.loss_date = posting["building_type"], posting["loss_date"]
        self.year = int(self.loss_date[:4])

    def add(self, entry):
        amount = Decimal(str(entry["amount"]))
        if entry["type"] != "estimate":
            self.moves.append((entry["date"], amount if entry["type"] == "payment" else -amount))
        elif entry["date"] >= self.estimated_on:
            self.estimated_on, self.estimate = entry["date"], amount

    def moves_by(self, as_of, elapsed):
        end = f"{self.year + elapsed}-{as_of:%m-%d}"
        return [amount for day, amount in self.moves if day <= end]

    def paid(self):
        return sum(amount for _, amount in self.moves)

    def cost(self):
        return max(self.estimate, self.paid())

    def day_ends(self):
        days = {day for day, _ in self.moves}
        return [sum(amount for day, amount in self.moves if day <= end) for end in days]

    def peak(self):
        return max([0] + self.day_ends())

    def low(self):
        return min([0] + self.day_ends())

    def is_large(self, large_from):
        return self.cost() >= large_from or self.peak() >= large_from or self.low() <= -large_from


def claims_known(history, as_of):
    claims = {}
    for recorded_on, posting in history:
        if recorded_on <= as_of and posting["type"] == "report":
            claims[posting["claim_id"]] = Claim(posting)
        elif recorded_on <= as_of and posting["type"] == "correction":
            claims[posting["claim_id"]].file_as(posting)
        elif recorded_on <= as_of:
            claims[posting["claim_id"]].add(posting)
    return [claims[claim_id] for claim_id in sorted(claims)]


def column(claims, as_of, elapsed):
    return sum(sum(claim.moves_by(as_of, elapsed)) for claim in claims)


def triangle_rows(claims, as_of):
    rows = []
    for year in range(min((c.year for c in claims), default=as_of.year + 1), as_of.year + 1):
        of_year = [c for c in claims if c.year == year]
        paid = [column(of_year, as_of, elapsed) for elapsed in range(as_of.year - year + 1)]
        rows.append(dict(loss_year=year, paid=paid))
    return rows


def measure(claims, as_of, elapsed):
    """Returns a step's factor, or None, and the number of paid claims behind it."""
    older = [c for c in claims if c.year + elapsed < as_of.year]
    before, after = column(older, as_of, elapsed), column(older, as_of, elapsed + 1)
    count = sum(any(amount > 0 for amount in c.moves_by(as_of, elapsed)) for c in older)
    return (Fraction(after) / Fraction(before) if before > 0 and after > 0 else None), count


def portfolio_steps(claims, as_of):
    oldest = min((c.year for c in claims), default=as_of.year)
    steps = []
    for elapsed in range(max(as_of.year - oldest, 1)):
        step = measure(claims, as_of, elapsed)
        if step[0] is None and any(factor for factor, _ in steps):
            break
        if step[1] < 30 and any(count >= 30 for _, count in steps):
            break
        steps.append(step)
    return steps


def group_steps(claims, as_of, portfolio):
    paid_years = sum(row["paid"][-1] > 0 for row in triangle_rows(claims, as_of)[:-1])
    steps = []
    for elapsed, lent in enumerate(portfolio):
        factor, count = measure(claims, as_of, elapsed)
        is_own = paid_years >= 3 and count >= 30 and factor is not None
        steps.append((factor, count, False) if is_own else (*lent, True))
    return steps


def label(steps):
    borrowed = sum(step[2] for step in steps)
    return {0: "own", len(steps): "borrowed"}.get(borrowed, "partly_borrowed")


def rounded(value, places):
    return None if value is None else Decimal(round(value * 10**places)).scaleb(-places)


def year_costs(ordinary, large, steps):
    projected = Fraction(sum(c.paid() for c in ordinary))
    for factor, _, _ in steps:
        projected = None if projected is None or factor is None else projected * factor
    projected = rounded(projected, 2)
    expected = sum(c.cost() for c in large)
    return dict(
        ordinary_claims=len(ordinary),
        ordinary_paid=sum(c.paid() for c in ordinary),
        ordinary_estimated=sum(c.cost() for c in ordinary),
        ordinary_projected=projected,
        large_claims=len(large),
        large_paid=sum(c.paid() for c in large),
        large_expected=expected,
        final_cost=None if projected is None else projected + expected,
    )


def total(parts):
    columns = {name: [part["costs"][name] for part in parts] for name in year_costs([], [], [])}
    return {name: None if None in values else sum(values) for name, values in columns.items()}


def project_group(name, ordinary, large, as_of, portfolio):
    steps = group_steps(ordinary, as_of, portfolio)
    years = []
    for year in sorted({c.year for c in ordinary + large}):
        of_year = [[c for c in claims if c.year == year] for claims in (ordinary, large)]
        years.append(dict(loss_year=year, costs=year_costs(*of_year, steps[as_of.year - year :])))
    return dict(
        building_type=name,
        growth_pattern=label(steps),
        costs=total(years),
        years=years,
        large_losses=[
            dict(claim_id=c.id, loss_date=c.loss_date, paid=c.paid())
            | dict(peak_paid=c.peak(), lowest_paid=c.low(), expected_cost=c.cost())
            for c in sorted(large, key=lambda c: -c.cost())
        ],
        steps=[
            dict(years_elapsed=at, factor=rounded(factor, 6), paid_claims=count, is_borrowed=lent)
            for at, (factor, count, lent) in enumerate(steps)
        ],
    )


def check_view(service, history, as_of, large_from):
    """Returns the projection's groups, once everything has matched."""
    claims = claims_known(history, as_of)
    query = f"as_of={as_of}&large_from={large_from}"
    ordinary = [c for c in claims if not c.is_large(large_from)]
    large = [c for c in claims if c.is_large(large_from)]
    for losses, chosen in dict(all=claims, ordinary=ordinary, large=large).items():
        reply = service.get(f"/triangle?{query}&losses={losses}")
        assert reply["rows"] == triangle_rows(chosen, as_of), (query, losses)
        net = sum(c.paid() for c in chosen)
        assert reply["latest_total"] == reply["payments"] - reply["recoveries"] == net

    portfolio = portfolio_steps(ordinary, as_of)
    groups = []
    for name in sorted({c.type for c in claims}):
        of_type = [[c for c in chosen if c.type == name] for chosen in (ordinary, large)]
        groups.append(project_group(name, *of_type, as_of, portfolio))
        reply = service.get(f"/triangle?{query}&losses=ordinary&building_type={name}")
        assert reply["rows"] == triangle_rows(of_type[0], as_of), (query, name)

    expected = dict(as_of=str(as_of), large_from=large_from, costs=total(groups))
    assert service.get(f"/projection?{query}") == expected | dict(building_types=groups), query
    return groups


def earned_premiums(premiums, as_of):
    """Returns the earned premium of each (building type, year), counting the days one by one."""
    earned = defaultdict(Decimal)
    for premium in (premium for recorded_on, premium in premiums if recorded_on <= as_of):
        starts, ends = (date.fromisoformat(premium[end]) for end in ("starts", "ends"))
        days = Counter((starts + timedelta(n)).year for n in range((ends - starts).days + 1))
        passed = so_far = 0
        for year, count in days.items():
            passed += count
            by_then = rounded(Fraction(str(premium["amount"])) * passed / days.total(), 2)
            sign = -1 if premium["type"] == "refund" else 1
            earned[premium["building_type"], year] += sign * (by_then - so_far)
            so_far = by_then
    return earned


AMOUNTS = ["earned_premium", "ordinary_paid", "ordinary_estimated", "ordinary_cost", "large_expected", "cost"]


def with_ratios(amounts):
    figures = dict(zip(AMOUNTS, amounts))
    for ratio, cost in dict(loss_ratio="cost", ordinary_loss_ratio="ordinary_cost").items():
        cost, premium = figures[cost], Fraction(figures["earned_premium"])
        figures[ratio] = rounded(Fraction(cost) / premium, 4) if premium and cost is not None else None
    return figures


def total_figures(parts):
    columns = [[part["figures"][name] for part in parts] for name in AMOUNTS]
    return with_ratios(None if None in values else sum(values) for values in columns)


def cape_cod(earned, paid, factors_ahead):
    """Each argument, and the result, has a value for each rated year."""
    if any(None in factors for factors in factors_ahead.values()):
        return dict.fromkeys(earned)
    share = {year: Fraction(1) / math.prod(factors_ahead[year]) for year in earned}
    used = sum(Fraction(earned[year]) * share[year] for year in earned)
    costs = {}
    for year in earned:
        to_come = Fraction(earned[year]) * Fraction(sum(paid.values())) / used * (1 - share[year])
        costs[year] = rounded(Fraction(paid[year]) + to_come, 2)
    return costs


def rate_group(name, ordinary, large, earned, as_of, from_year, portfolio):
    covered = [year for year in range(from_year, as_of.year + 1) if date(year, 12, 31) <= as_of]
    rated = {year: earned[name, year] for year in covered if earned[name, year] > 0}
    steps = group_steps(ordinary, as_of, portfolio)
    paid = {year: sum(c.paid() for c in ordinary if c.year == year) for year in rated}
    ahead = {year: [step[0] for step in steps[as_of.year - year :]] for year in rated}
    years = []
    for year, cost in cape_cod(rated, paid, ahead).items():
        expected = sum(c.cost() for c in large if c.year == year)
        estimated = sum(c.cost() for c in ordinary if c.year == year)
        whole_cost = None if cost is None else cost + expected
        amounts = [rated[year], paid[year], estimated, cost, expected, whole_cost]
        years.append(dict(loss_year=year, figures=with_ratios(amounts)))
    loss_years = {c.year for c in ordinary + large}
    return dict(
        building_type=name,
        growth_pattern=label(steps),
        figures=total_figures(years),
        years=years,
        unrated_years=[
            year
            for year in covered
            if year not in rated and (year in loss_years or earned[name, year] < 0)
        ],
    )


def check_ratios(service, claims, earned, as_of, large_from, from_year):
    """Returns the listed types, once everything has matched. `from_year` may be None."""
    query = f"as_of={as_of}&large_from={large_from}"
    if from_year is None:
        from_year = min((c.year for c in claims), default=1950)
    else:
        query += f"&from_year={from_year}"

    ordinary = [c for c in claims if not c.is_large(large_from)]
    large = [c for c in claims if c.is_large(large_from)]
    portfolio = portfolio_steps(ordinary, as_of)
    groups = []
    for name in sorted({c.type for c in claims} | {name for name, _ in earned}):
        of_type = [[c for c in chosen if c.type == name] for chosen in (ordinary, large)]
        groups.append(rate_group(name, *of_type, earned, as_of, from_year, portfolio))

    listed = [group for group in groups if group["years"] or group["unrated_years"]]
    ranked = [group for group in listed if group["figures"]["loss_ratio"] is not None]
    ranked.sort(key=lambda group: -group["figures"]["loss_ratio"])
    ranked += [group for group in listed if group not in ranked]
    expected = dict(as_of=str(as_of), large_from=large_from, from_year=from_year)
    expected |= dict(figures=total_figures(listed), building_types=ranked)
    assert service.get(f"/loss-ratios?{query}") == expected, query
    return listed


def main():
    rng = random.Random(1)
    history = make_history(rng)
    history += make_corrections(random.Random(3), history)
    history.sort(key=lambda pair: pair[0])
    premiums = make_premiums(random.Random(2))
    by_day = defaultdict(list)
    for recorded_on, posting in sorted(history + premiums, key=lambda pair: pair[0]):
        by_day[recorded_on].append(posting)

    with Service() as service:
        for day, postings in by_day.items():
            service.record(postings, recorded_on=day)

    days = [date(year, 12, 31) for year in range(2017, 2026)]
    days += [date(2024, 2, 29), date(2025, 2, 28), date(2025, 3, 1), date(2020, 1, 1)]
    days += rng.sample(sorted({recorded_on for recorded_on, _ in history}), 20)
    seen = Counter()
    with Service() as service:
        for as_of in days:
            for large_from in [500_000, 2_000]:
                for group in check_view(service, history, as_of, large_from):
                    seen[group["growth_pattern"]] += 1
                    seen["only corrected claims"] += group["building_type"] == "mill"
                    seen["no figure"] += group["costs"]["final_cost"] is None
                    for loss in group["large_losses"]:
                        sizes = dict(cost=loss["expected_cost"], peak=loss["peak_paid"])
                        sizes |= dict(low=-loss["lowest_paid"])
                        reasons = [name for name, size in sizes.items() if size >= large_from]
                        seen[f"large by {' and '.join(reasons)}"] += 1

            claims, earned = claims_known(history, as_of), earned_premiums(premiums, as_of)
            for large_from, from_year in [(500_000, 1950), (2_000, 2021), (2_000, None)]:
                for group in check_ratios(service, claims, earned, as_of, large_from, from_year):
                    figures = group["figures"]
                    seen["no cost"] += figures["cost"] is None
                    seen["only unrated"] += not group["years"]
                    seen["partly unrated"] += bool(group["years"] and group["unrated_years"])
                    if figures["cost"] not in (None, figures["ordinary_paid"]):
                        seen[f"rated on {group['growth_pattern']}"] += 1

    # The comparison shows little unless it met each kind of answer.
    kinds = ["own", "partly_borrowed", "borrowed", "no figure"]
    kinds += ["rated on own", "rated on partly_borrowed", "rated on borrowed"]
    kinds += ["no cost", "only unrated", "partly unrated", "only corrected claims"]
    kinds += ["large by cost", "large by peak", "large by low"]
    assert all(seen[kind] for kind in kinds), seen


main()
