# How Claims Grow

This HTTP service tells a property insurer which kinds of building really lose money. That's hard to see, because a claim can take years to pay, so recent years look cheaper than they'll turn out to be.

The insurer's claims system posts its claims and premiums here. Analysts can then ask for three things, as of today or any past day:
- The **triangle** shows what has been paid, less recoveries. It has a row for each year in which losses happened, and a column for each year that has passed since, so younger rows are shorter.
- The **projection** says what each building type will finally cost. It uses the chain ladder method, which assumes that young years will grow as older ones did. The growth from one column to the next is a *step*, and a type's steps are its *growth pattern*. A type with too little history borrows steps from the *portfolio*, which is all the types together. Very *large* losses are shown apart, and only the others, the *ordinary* ones, are grown.
- The **loss ratios** divide each type's cost by the premium that it has earned, and put the worst type first.

Before you rely on a figure, read [Limits](#limits) and [What's proved, and what's tested](#whats-proved-and-whats-tested).

## A first run

Run these commands in one shell, from the project's folder. The first ones build the service, start it in the background on a throwaway folder, and wait until it's up.

    stet build
    DATA=$(mktemp -d) PORT=8090 CLAIMS_SYSTEM_TOKENS=claims:example-claims-token \
      ANALYST_TOKENS=ann:example-analyst-token tmp/main > tmp/first-run.log 2>&1 &
    curl -s --retry 10 --retry-connrefused 127.0.0.1:8090/healthz

As the claims system, load some history, and then post two things that are recorded today:

    curl -s 127.0.0.1:8090/history -H 'authorization: Bearer example-claims-token' --json '{
      "recorded_on": "2025-12-31", "postings": [
      {"type": "report", "claim_id": "A1", "building_type": "office", "loss_date": "2024-03-01", "estimate": 1400},
      {"type": "payment", "claim_id": "A1", "id": "1", "date": "2024-06-01", "amount": 1000},
      {"type": "payment", "claim_id": "A1", "id": "2", "date": "2025-02-01", "amount": 500},
      {"type": "report", "claim_id": "B1", "building_type": "shop", "loss_date": "2025-04-01", "estimate": 250},
      {"type": "payment", "claim_id": "B1", "id": "1", "date": "2025-05-01", "amount": 200},
      {"type": "premium", "id": "P1", "building_type": "office", "starts": "2024-01-01", "ends": "2024-12-31", "amount": 1200},
      {"type": "premium", "id": "P2", "building_type": "shop", "starts": "2025-01-01", "ends": "2026-12-31", "amount": 1200},
      {"type": "refund", "id": "R1", "building_type": "shop", "starts": "2025-01-01", "ends": "2026-12-31", "amount": 200}]}'

    curl -s 127.0.0.1:8090/postings -H 'authorization: Bearer example-claims-token' --json '{"postings": [
      {"type": "recovery", "claim_id": "A1", "id": "3", "date": "2025-11-01", "amount": 75.50},
      {"type": "estimate", "claim_id": "B1", "id": "2", "date": "2026-01-05", "amount": 320}]}'

As an analyst, ask for the three replies:

    curl -s '127.0.0.1:8090/triangle' -H 'authorization: Bearer example-analyst-token'
    curl -s '127.0.0.1:8090/projection?as_of=2025-12-31' -H 'authorization: Bearer example-analyst-token'
    curl -s '127.0.0.1:8090/loss-ratios?as_of=2025-12-31&from_year=2024' -H 'authorization: Bearer example-analyst-token'

The triangle's `latest_total` is 1624.50. The projection is as of 2025-12-31, so it doesn't know of the recovery, which was recorded later. The office's 1000.00 grew to 1500.00 in a year, so the shop's 200.00 is projected to 300.00, on a pattern that's labeled `borrowed`.

The loss ratios put the office first, since it cost 1500.00 on 1200.00 of premium, or 1.2500. The shop has earned half of its two years' cover, less half of the refund, and its `years` are:

    [{"loss_year": 2025, "figures": {"earned_premium": 500.00, "ordinary_paid": 200.00, "ordinary_estimated": 250.00,
      "ordinary_cost": 300.00, "large_expected": 0.00, "cost": 300.00, "loss_ratio": 0.6000, "ordinary_loss_ratio": 0.6000}}]

Now suppose that A1 was really a shop's claim, and correct it:

    curl -s 127.0.0.1:8090/postings -H 'authorization: Bearer example-claims-token' --json '{"postings": [
      {"type": "correction", "claim_id": "A1", "id": "4", "building_type": "shop", "loss_date": "2024-03-01"}]}'

    curl -s '127.0.0.1:8090/claims?claim_id=A1' -H 'authorization: Bearer example-analyst-token'
    curl -s '127.0.0.1:8090/claims?claim_id=A1&as_of=2025-12-31' -H 'authorization: Bearer example-analyst-token'

A1 is a shop's claim today, and still an office's as of 2025-12-31. When you've finished, stop the service:

    kill $!

## Keeping real books

The *books* are all that the service has recorded. Run `tmp/main` with these settings:

| Setting | What it is |
|-|-|
| `CLAIMS_SYSTEM_TOKENS`, `ANALYST_TOKENS` | Each is a list of `name:token` pairs, with commas between them |
| `DATA` | The folder that holds the books, which is `data` by default |
| `DATA_THERE` | Set this to 1 after the first start, so that the service won't start without its books |
| `HOST`, `PORT` | Where it listens, which is 127.0.0.1 and 8080 by default |
| `STET_MEMORY` | A limit on its memory, which is otherwise the whole machine's |

Load any history with `POST /history`, oldest day first, before you send anything to `POST /postings`. **The first live posting closes history for good.**

To take a backup, stop the service, copy the whole `DATA` folder, as in `cp -a data backup`, and start it again. **The service must be stopped to restore one, too.** Move the `DATA` folder aside, copy the backup into its place, and start the service. The books then lack all that was recorded after the backup, so the claims system has to send that again.

## Postings

A *posting* is one thing that the claims system tells the service. A live one is *recorded* on the day, in UTC, on which the service saves it, whatever date it bears. History keeps the claims system's own days. A *view* is the books as of one day, and has just what had been recorded by then.

- A **report** opens a claim, with its building type, its loss date and a first estimate. An estimate is the claim's whole cost after recoveries, and not what's left to pay.
- A **payment**, a **recovery** and a revised **estimate** are a claim's *entries*. Each has a date and an amount.
- A **correction** changes a claim's building type or loss date. Send both, with an id that none of the claim's entries or corrections has. The claim takes all its entries with it, and its new entries are checked against the new loss date. Of a claim's corrections, the one that arrived last counts. A view as of a day before it was recorded doesn't change.
- A **premium** or a **refund** has a building type, an amount and a *cover*, which is the days from `starts` to `ends`.

## Routes

| Route | Who | What it does |
|-|-|-|
| `POST /postings` | claims system | Records 1 to 1,000 postings today, all or none. Replies with how many were `recorded`, and how many `repeated` ones that it already had |
| `POST /history` | claims system | The same, on the day `recorded_on` |
| `GET /triangle` | either | Running totals of payments less recoveries. Takes `as_of`, `building_type`, `losses` (`all`, `ordinary` or `large`) and `large_from` |
| `GET /projection` | either | Costs for the portfolio, each building type and each of its loss years, with each type's growth pattern and large losses. Takes `as_of` and `large_from` |
| `GET /loss-ratios` | either | Costs against earned premium, for the portfolio, each building type and each of its rated years, with the worst type first. Takes `as_of`, `large_from` and `from_year` (1950 to 9999) |
| `GET /claims?claim_id=ID` | either | One claim's totals and estimate, for any claim that was accepted. Takes `as_of`. Percent-encode the id, since a bare `+` means a space. A missing or empty id gets 400 |
| `GET /claims/ID` | either | The same, with a slash in the id sent as %2F. It can't reach every claim (see [Limits](#limits)) |
| `GET /healthz` | anyone | Says whether the service is up |

`as_of` is a day in UTC, today by default, and `large_from` is 500000 by default. Amounts run from 0 to 1,000,000,000, in whole cents. Ids are up to 64 ASCII characters with no spaces, and an entry's or a correction's `id` only has to be unique within its claim. Premiums and refunds share one set of ids, apart from claims'. Their cover includes both days, starts in 1950 or later, may lie in the future, and gets 422 `bad_cover` unless it's 1 to 3,660 days long. A building type is up to 40 of a-z, 0-9, _ and -. A refusal has an `error` code and a `message`, and a `field` if one is at fault, such as `postings[3]`.

`GET /triangle`, `/projection`, `/loss-ratios`, `/claims` and `/claims/ID` refuse a query name that they don't take, even with an empty value: 400, with `error` `unknown_name` and `field` the first such name. Names are case-sensitive. A caller with no valid token still gets 401. An empty `as_of` or `building_type` means the default, on a route that takes it. The other routes don't look at the query.

## How costs are projected

- **Columns.** In a row, `paid[k]` is the total dated up to the anniversary of `as_of` in the year `loss_year + k`. As of 31 December, those are calendar years. As of 30 June, they're 6, 18, 30… months from the start of the loss year, so a part of a year is never compared with a whole one.
- **Large losses.** A claim is large if its expected cost or its peak is `large_from` or more, or its low is minus `large_from` or lower. Any other claim is ordinary. That holds in the projection, the loss ratios and the triangle's `losses` filter. A large claim is left out of every pattern, listed by itself with its `paid`, `peak_paid`, `lowest_paid` and `expected_cost`, costliest first, and added to `final_cost` at its expected cost, even if that's zero.
  - Its *expected cost* is its latest estimate, or what's been paid if that's more. So an estimate that has been revised down doesn't keep a claim large.
  - Its *peak* is the highest that its payments less recoveries stood at the end of any day, going by the entries' own dates, and never less than zero. It uses just the entries recorded by `as_of`. So a wrong amount that's offset on its own date leaves no peak, once the offset is recorded.
  - Its *low* is the lowest that they stood at the end of any day, and never more than zero. Dates and recorded days count as for its peak. So a huge recovery whose payments were never loaded makes a claim large.
- **Steps.** A step's factor is one column's total over the previous one's, across the loss years that have both. It can only be *measured* if both totals are above zero. Its *paid claims* are the claims of those years that had a payment above zero by the earlier column.
- **A year's cost.** A year's latest total is multiplied by the steps ahead of it, and rounded once. The current year's projection covers the whole year, including ordinary losses that are yet to happen. Beside each projection is `ordinary_estimated`, the sum of the ordinary claims' expected costs.
- **Where a pattern ends.** The portfolio's pattern ends where its history does, or sooner at either of two kinds of step. One has fewer than 30 paid claims, where the step before has 30 or more. The other can't be measured, where the step before can. That step and all later ones are neither used nor listed for any building type, and don't count toward its label, so years count as finished at that age. The old claims still count in the triangle, in their own year's cost, and in the steps that remain.
- **Borrowing.** A building type uses its own step if 3 earlier loss years have a positive total, and that step has 30 paid claims and can be measured. Otherwise it takes the whole portfolio's, and the step says `is_borrowed`. The type's `growth_pattern` is `own`, `partly_borrowed` or `borrowed`.
- **No figure.** If a year needs a step that even the portfolio can't measure, its projection is `null`, as is every total that includes it.

## How loss ratios are worked out

- **Earned premium.** By the end of a year, a premium has earned its amount times the share of its days that have passed, rounded to the cent. A year's part is what that grew by. Refunds earn likewise, and are subtracted.
- **The first year.** By default, `from_year` is the earliest loss year of any claim in the view, as corrected by then, of any type, large or ordinary. With no claims, it's 1950. The reply shows the `from_year` that it used.
- **Years.** A view covers the years from `from_year` that have ended by `as_of`, counting 31 December as ended. A type's covered year is *rated* if its earned premium is above zero, even with no claims. Other covered years with a claim, or with earned premium below zero, are named in `unrated_years`, and add to no figure. A type is listed if it has a year of either sort.
- **Ordinary costs** follow the Cape Cod method, in which what a year has still to pay goes by its premium, and by how its whole type has done. It uses the projection's own steps and large losses, which `from_year` doesn't change. A type with no claims borrows every step.
  - A year's *share paid* is 1 over the product of the steps ahead of it.
  - Across a type's rated years, its *expected ratio* is the sum of ordinary paid, over the sum of earned premium × share paid.
  - A year's `ordinary_cost` is its ordinary paid, plus earned premium × expected ratio × (1 − share paid), rounded once. So it can differ from the projection's figure. Where the steps ahead shrink, a year with no claims can cost less than zero.
- **Estimates.** `ordinary_estimated` is the sum of the ordinary claims' expected costs, as in the projection, but for rated years alone. It's shown even where `ordinary_cost` is `null`, and counts toward no cost, ratio or order.
- **Figures.** `cost` is `ordinary_cost` plus `large_expected`. Years add up exactly to their type, and types to the portfolio. At each level, `loss_ratio` and `ordinary_loss_ratio` are `cost` and `ordinary_cost` over `earned_premium`, to four decimals. All halves round to even. Types come highest shown `loss_ratio` first, `null` last, and ties by name.
- **No figure.** If any of a type's rated years needs a step that can't be measured, all its ordinary costs are `null`. So is a ratio with no premium, a figure that's too large to hold, and any that depends on a `null`.

## Limits

### Reading a projection
- **A projection as of the last 31 December is the steadiest,** since early in a year, that year's figure rests on a few days' payments. But it lacks all that was recorded since, corrections included. Today's `/loss-ratios` covers the same ended years, and has them.
- **A year or a type with nothing paid yet costs zero,** however much is estimated, so it can pass for the best business. Compare its cost with `ordinary_estimated`, here and in the loss ratios.
- **Nothing is added for growth after a pattern ends.** If claims really do grow that late, the projection misses it. The oldest year counts as finished as soon as it has ended. That holds even in books of one year, which give `null` on 31 December and just what's been paid on 1 January.
- **Steps with few claims are used at the start of a pattern,** as in a January view, or in books whose earlier years have fewer than 30 paid claims in all. There, one claim can multiply a figure many times over, so look at each step's `paid_claims`.
- **An ordinary claim can still bend small books.** Beside four years that cost 60,000 each, one that's paid just under 500,000 and wholly recovered can take the total from 240,000 to about 144,000. For such books, ask with a lower `large_from`.
- **A recovery doesn't lower a large loss's cost below its estimate,** until that is revised. A fire that's estimated at 800,000 and paid in full still costs 800,000 after 790,000 is recovered.
- **Nothing is added for large losses that aren't yet known.**

### Reading loss ratios
- **Ratios leave out expenses,** so a type can lose money with a ratio under 1.
- **Set `from_year` to the first year with all its premiums and claims loaded.** An earlier year with only some of its premiums looks worse than it was, and one with only some of its claims looks better. Either also shifts the cost of its type's young years.
- **Check the default `from_year`.** One stray old claim brings the older years back, with all their premiums. It's also one year for every type, so a type whose claims were loaded from a later year than the others' looks better than it was.
- **One cent of premium is enough to rate a year.** Each premium and refund is rounded by itself, so a premium that's refunded in pieces can leave a cent, and all that year's claims then count in its type's ratio. A refund with the same cover and amount cancels a premium exactly.

### Mending mistakes
- **A wrong amount has to be offset on its own date,** by a recovery or a payment, since entries can't be corrected. Otherwise the mistake counts as growth, and toward the claim's peak or low. One payment of 150,000 for 1,500, offset in the next year, can more than halve a young year's projection.
- **A loss can't be moved past one of its claim's entries.** That gets 422 `dated_before_loss`. So a claim whose loss and entry were both typed as 2015 can't be moved to 2025, even if the entry is an estimate or has been offset.
- **Premiums can't be corrected.** Send a refund and a new premium.
- **A day that was recorded by mistake can't be undone.** A `recorded_on` that's mistyped as a later day shuts out all earlier history. One posting while the clock is far ahead dates every later one, and today's view, that far ahead. Only a backup or fresh books mend either.

### Running the service
- **A mistyped `DATA` starts empty books,** unless `DATA_THERE=1` is set.
- **`/healthz` stays 200 if the `DATA` folder goes missing** while the service runs.
- **Keep the clock right.** If it goes back over midnight before the new day's first posting, postings are recorded on the day that had ended, and that day's view changes.
- **The books are held in memory.** If that allows, they hold up to 500 building types, 50 million claims, 50 million entries, and 50 million premiums and refunds together. Only memory limits corrections.
- **Every triangle, projection or view of loss ratios goes through all the claims.** For each million of their postings, at five to a claim, allow about half a second and 300 MB for every such view that runs at once. Only loss ratios go through the premiums, which takes about a third of a second for each million, and little memory. These views, and a lookup by `claim_id`, may use all the memory that the service can spare, and are given up after 30 minutes. One that doesn't fit gets 503 or 507.
- **Moving a loss to a later date reads all of the claim's entries.** A batch that would read more than about 25 million gets 422 `over_cpu` and saves nothing, so send such corrections a few at a time.
- **`GET /claims/ID` can't reach every claim.** An id such as `..`, `a/../b` or `..;` gets 400 `odd_path`, and a claim of well over a million entries gets 507. `GET /claims?claim_id=ID` has neither limit.

## What's proved, and what's tested

The numbers are those of the rules in NOTES.md. The proofs trust Stet's own libraries, such as the store. They don't promise that a request gets an answer: one that runs out of room, memory or time, or whose sums overflow, gets an error and no figure.

**Postings (rule 3)**
- Every posting of an accepted batch is stored with its fields as they were sent, and no other report, entry, correction, premium or refund is added. The receipt counts each posting once, and calls it recorded just if it added a row.
- A posting that's sent again changes nothing, on any day, even a correction that a later one has replaced.
- A new posting is accepted just if its id is free, its dates fit, its day is still open, and it doesn't name a 501st building type. An entry or a correction also needs its claim to have been reported.
- No route alters or removes a report, an entry, a correction, a premium or a refund, or records an entry or a correction without its claim. None leaves an entry dated before its loss, as last corrected. None records anything before the last day recorded, or after today. These are also checked at every write.
- Whatever `POST /postings` records is recorded today, and whatever `POST /history` records is recorded on the day that it names.

Two things here are only tested: that the routes hand every batch to the proved code, and that its postings are recorded in the order that they were sent. That order decides which counts, if one batch has two corrections of a claim, or two of its estimates with one date.

**Views and triangles (rules 1, 2 and 5)**
- A view has exactly the claims and entries that were recorded by its date, each once.
- A corrected claim has the building type and loss date of the last correction that was recorded by then, and is never counted under its old ones too. Nothing else is altered.
- Nothing recorded on a later day makes any difference to a view. But today's can still change, and while history is loading, so can those from the last day loaded onward.
- A triangle has a row for each year from the first loss of the claims that were asked for, and each cell has just its own year's money up to its own anniversary. Its latest totals equal those claims' payments minus recoveries, to the cent. With no filter, those are all the stored payments and recoveries that were recorded by its date.
- A claim's reply has that claim's type, loss date, totals and latest estimate, as they stood on the day.

**Projections (rules 4, 5, 6 and 8).** src/method.stet and src/projection_rules.stet state the method apart from the code, and the projection that the route works out is proved to follow it:
- Each claim is in one building type and one loss year, and is large just if its expected cost or its peak reaches `large_from`, or its low reaches minus that. The claims and the money paid add up to the view's, and each large loss is listed once, under its own type, with its own peak and low.
- Steps, paid claims and paid years are measured on ordinary losses alone, and none of those stood `large_from` or more above or below zero at the end of any day.
- A type uses its own step just when it has the years and claims for it and can measure it, and otherwise the portfolio's. Each step's `is_borrowed` and the type's `growth_pattern` say which.
- Every pattern ends just where the method says. Once a step of the portfolio's has 30 paid claims behind it, no later step of any type's has fewer.
- A year's projection is what it has paid, grown by just the steps ahead of it, to half a cent. Totals are the exact sums of their parts. A figure is `null` only if it needs a step that can't be measured, or its amounts are too large to hold. A total is `null` whenever one of its parts is.

**Premiums and loss ratios (rules 2, 4, 6, 10 and 11).** src/method.stet and src/loss_ratio_rules.stet state these apart from the code:
- A premium's or a refund's parts are rounded as above, and add up to just its amount. No year's part takes back another's, and none falls outside its cover.
- A type's earned premium for a year counts each of its stored premiums and refunds that was recorded by the view's date, once. Those recorded on a later day make no difference to it.
- The reply's `from_year` is the one that its figures use. It's the one that was sent, or else the year of the view's earliest claim, or 1950 if the view has none.
- Just the types and years above are listed, each once, with years oldest first and types in the order above. Every claim of a covered year is in a year that's either rated or named as unrated.
- A rated year has the premium, the ordinary paid, the `ordinary_estimated` and the large losses of just its own type and year, and a total has just its own parts'. Each ratio is its own cost over its own premium, rounded as above.
- Each `ordinary_cost` is the Cape Cod figure to the cent, on the steps that the projection is proved to use, and `growth_pattern` says whose they are. A figure is `null` just in the cases above.

**Callers (rule 7)**
- Every route but the health check needs a token, and every route that writes is marked as the claims system's. Only a token that's found in the claims system's list gets its role.

**Queries (rule 9)**
- A query's names are checked against a list before the books are read, and a name that isn't on it is refused. Finding the names in the request is only tested. So is that each route has the right list, and that it accepts a good query and uses all of it.

**Only tested**
- What lies between HTTP and the proved functions: reading a request, what each analyst's handler passes on, a refusal's status and code, and the JSON that's sent. src/books.tests and src/corrections.tests compare generated postings, repeats and power cuts with a plain list. src/queries.tests sends generated queries, with right and wrong names. test/model.py compares every figure of the triangle, the projection and the loss ratios with a separate model in exact fractions.
- That every accepted claim can be looked up (rule 12). src/analyst_routes.tests draws ids, and test/lookups.py tries odd ones, and a claim of 2 million entries, on the built program.
- That a refused batch saves none of its postings, and that an accepted one survives races, crashes and full disks.
- Reading the lists of tokens, that a listed token is let in, and that the server is set to turn an analyst away from the claims system's routes.
- That a claim's loss year is the year of its loss date, that a projection's half a cent goes to the even cent, that its building types are in the order of their names, and that large losses of one cost are in the order of their ids.
- That the first run gives the figures above, in src/readme.tests.
- That premiums change no figure of the other routes.
- That the method is the usual chain ladder: src/patterns.tests reproduces the published reserves for the RAA triangle.
- That valid requests don't fail a check or run out of time: src/durability.tests sends generated requests, test/large.py runs the routes on large books, and slow/full_books.py, which is run by hand, asks for views of 50 million entries, and of 50 million premiums.
