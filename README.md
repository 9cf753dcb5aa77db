# How Claims Grow

An HTTP service that arranges property insurance payments by when the loss happened and how long they took, and projects what recent years will finally cost.

The claims system posts reports, payments, recoveries and revised estimates. Analysts get a triangle of totals, and chain ladder projections by building type, with very large losses shown apart. Either can be asked for as of any past day.

## Running it

    stet build
    export CLAIMS_SYSTEM_TOKENS=claims:[REDACTED]
    export ANALYST_TOKENS=ann:[REDACTED]
    tmp/main

Each setting is a list of `name:token` pairs, with commas between them. The service listens on `HOST` and `PORT` (127.0.0.1 and 8080), and keeps its data in the folder `DATA` (data). The books are held in memory, and every view goes through them all: with 2 million postings, one takes 1 to 2 seconds, and four at once need about 3 GB.

Load any history first, oldest day first, since **the first live posting closes history for good**:

    curl 127.0.0.1:8080/history -H 'authorization: Bearer [REDACTED]' --json '{
      "recorded_on": "2025-12-31", "postings": [
      {"type": "report", "claim_id": "A1", "building_type": "office", "loss_date": "2024-03-01", "estimate": 1400},
      {"type": "payment", "claim_id": "A1", "id": "1", "date": "2024-06-01", "amount": 1000},
      {"type": "payment", "claim_id": "A1", "id": "2", "date": "2025-02-01", "amount": 500},
      {"type": "report", "claim_id": "B1", "building_type": "shop", "loss_date": "2025-04-01", "estimate": 250},
      {"type": "payment", "claim_id": "B1", "id": "1", "date": "2025-05-01", "amount": 200}]}'

    curl 127.0.0.1:8080/postings -H 'authorization: Bearer [REDACTED]' --json '{"postings": [
      {"type": "recovery", "claim_id": "A1", "id": "3", "date": "2025-11-01", "amount": 75.50},
      {"type": "estimate", "claim_id": "B1", "id": "2", "date": "2026-01-05", "amount": 320}]}'

    curl '127.0.0.1:8080/triangle' -H 'authorization: Bearer [REDACTED]'
    curl '127.0.0.1:8080/projection?as_of=2025-12-31' -H 'authorization: Bearer [REDACTED]'

The triangle's latest total is 1624.50. The projection doesn't know of the recovery, which was recorded later, so it has the shop's 200.00 growing to 300.00, on a pattern that's labeled `borrowed`.

## Routes

| Route | Who | What it does |
|-|-|-|
| `POST /postings` | claims system | Records 1 to 1,000 postings today, all or none. Replies with how many were `recorded`, and how many `repeated` ones that it already had |
| `POST /history` | claims system | The same, on the day `recorded_on` |
| `GET /triangle` | either | Running totals of payments less recoveries. Takes `as_of`, `building_type`, `losses` (`all`, `ordinary` or `large`) and `large_from` |
| `GET /projection` | either | Costs for the portfolio, each building type and each of its loss years, with each type's growth pattern and large losses. Takes `as_of` and `large_from` |
| `GET /claims/ID` | either | One claim's totals and estimate. Takes `as_of`. Send a slash in the id as %2F |
| `GET /healthz` | anyone | Says whether the service is up |

`as_of` is a day in UTC, today by default, and `large_from` is 500000 by default. Amounts run from 0 to 1,000,000,000, in whole cents. Ids are up to 64 ASCII characters with no spaces, and an entry's `id` only has to be unique within its claim. A building type is up to 40 of a-z, 0-9, _ and -. A refusal has an `error` code and a `message`, and a `field` if one is at fault, such as `postings[3]`.

## The method

- **Columns.** In a row, `paid[k]` is the total dated up to the anniversary of `as_of` in the year `loss_year + k`. As of 31 December, those are calendar years. As of 30 June, they're 6, 18, 30… months from the start of the loss year, so a part of a year is never compared with a whole one.
- **Steps.** A step's factor is one column's total over the previous one's, across the loss years that have both. A year's latest total is multiplied by the steps ahead of it, and rounded once. Nothing is added for growth beyond the portfolio's history. A year with nothing paid yet projects to zero, so compare it with `ordinary_estimated`, the sum of its claims' expected costs.
- **The current year.** Within a year, that year's projection covers the whole year, including ordinary losses yet to happen.
- **Growth that too few claims have shown is left out.** The portfolio's pattern ends at the first step with fewer than 30 paid claims behind it, where the step before has 30 or more. That step and all later ones are neither used nor listed for any building type, and don't count toward its label. So if claims really do grow that late, the projection misses it. The old claims still count in the triangle, in their own year's cost, and in the steps that remain. Thin steps at the start, as in a January view or in books that never reach 30 paid claims, are used, so there one claim can still sway a figure.
- **Large losses.** A claim's expected cost is its latest estimate, or what's been paid if that's more. At `large_from` or above, it's left out of every pattern, listed by itself, and added to `final_cost` at that cost. Nothing is added for large losses that aren't yet known.
- **Borrowing.** A building type uses its own step if 3 earlier loss years have a positive total, and 30 paid claims are behind that step. Otherwise it takes the whole portfolio's, and the step says `is_borrowed`. The type's `growth_pattern` is `own`, `partly_borrowed` or `borrowed`.
- **No figure.** If a year needs a step that even the portfolio can't measure, its projection is `null`, as is every total that includes it. Early in a year, that year's figure rests on a few days' payments, so prefer a view as of the last 31 December.

## What's proved, and what's tested

Proved, trusting the store's own code:
- A triangle's latest totals equal its claims' payments minus recoveries, to the cent, and each cell has just its own year's money up to its own anniversary.
- A view holds nothing recorded after its date. The full view leaves out no claim or entry recorded by then. That it lists each just once, and the grouping by building type, are only tested.
- No route alters or removes a report or an entry, records an entry without its claim, or records anything on a day before the last one recorded. Once the books are live, none records anything before today.
- Splitting claims by size loses and doubles none, and none with a large expected cost is among the ordinary ones. Picking a claim's latest estimate is only tested.
- A group uses its own step just when it has the years and claims for it and can measure it, and otherwise the portfolio's, and its label says which. Counting those years and claims is only tested.
- Once a step of the portfolio's pattern has 30 paid claims behind it, no later step of any group's pattern has fewer. This rule cuts the pattern only where the count falls below 30, and alters no step that it keeps. Counting the claims, and ending the pattern at a step that can't be measured, are only tested.
- Growing a total by a list of steps is right to half a cent, and gives no figure only if a step can't be measured or the answer doesn't fit. Measuring the steps, choosing those that apply to a year, and adding up the projection are only tested.

Also only tested: who may call each route, recognizing a posting that's sent again, surviving crashes and full disks, and the JSON that's sent. test/model.py compares every figure of the triangle and the projection with a separate model in exact fractions, and src/growth.tests reproduces the published reserves for the RAA triangle. Sums are checked for overflow as the program runs.
