# Reviews

## 2027-01-09, after corrections were added (f670135)

**No bug found.**

### Tried, on the built program
- **Corrections.** README.md's example, and the 500th and 501st type. 6,000 drawn batches of reports, entries, corrections and repeats got the same answers as a separate model, and so did past claims and triangles after a restart.
- **Odd input.** Every allowed character in an id, and odd amounts, dates, JSON, paths and queries. Missing, wrong and analysts' tokens, and reused idempotency keys.
- **Races and restarts.** Eight senders and two readers, stopped or killed six times, lost no accepted batch and doubled none. Of a payment and a correction that can't both stand, just one was recorded, 300 times out of 300. A second process on the same data is refused.
- **Damaged data.** An altered, empty or missing journal is refused, and so is one that lost postings after a clean stop. If its end is cut off after a kill, the service starts without those postings, and only the log says so.
- **Size.** slow/full_books.py passes. The stack traces in its log are warnings that a request held a core for over 250 ms. With 24 projections at once in 2 GB, 15 were right, 9 got 503 or 507, and every posting went through. Books that had filled their memory opened again.

### For the owner to decide
README.md or NOTES.md names each of these gaps, so none counts as a bug. "The ticket's books" have 40 house claims of 1,500 in each year from 2022 to 2025, and the shop fire S, filed as a house. Views are as of 2025-12-31 unless another day is given.

New with corrections:
1. **A live correction is missing from the view that README.md recommends, until the year ends.** In the ticket's books, correct S to `shop` on 2027-01-09. Today's loss ratios put `shop` first, at 0.6000. As of 2026-12-31, `shop` is still last, at 0.0000, and nothing in the reply hints at a correction. That follows from the spec's rule on past views, but README.md tells analysts to prefer the last 31 December. Should there be a year-end view that uses what's known today?
2. **An entry that's dated too early blocks the correction for good.** Report a loss on 2015-03-01, a slip for 2025, with an estimate entry of that same date, and pay 9,000 on 2025-06-01. Correcting it to 2025-03-01 gets 422 `dated_before_loss`. The 9,000 stays in the unrated year 2015, outside the type's ratio. A payment of 0 blocks a correction too. This is the open question in NOTES.md.

Older, and still so:

3. **One claim behind a thin step multiplies a year.** To the ticket's books, add a loss on 2025-01-02 that's paid 10 on 5 January, and one on 2027-01-02 that's paid 1,000. The default view on 2027-01-09 projects 2027 at 23,801,000. In books of 20 claims that project to 30,000, one older claim that's paid 10, and 900 four years later, makes it 2,730,455.45.
4. **A type with nothing paid yet costs nothing.** Ten warehouse claims, each estimated at 400,000, on 100,000 of premium, give a `final_cost` of 0.00 and a `loss_ratio` of 0.0000. The loss ratios don't show the 4,000,000 anywhere.
5. **A recovery just under `large_from` shrinks other years.** To the ticket's books, add a 2023 house claim that's paid 499,999, all recovered in 2024. The year 2025 falls from 60,000 to 12,531.67, though 40,000 is paid, and `house` falls from 0.6491 to 0.3844.
6. **Young years can pass for finished.** Books of just 2025 give `null` on 31 December, and what's been paid on 1 January. Where every claim is paid 1,000 a year for three years, and the oldest year has 29 claims, the later years project to 2,000 a claim.
7. **A cent that's left by rounding rates a year.** A premium of 0.02 for 2024-12-31 to 2025-01-01, refunded as 0.01 twice, puts a type with S in it first, at 1800000.0000. The ticket accepts this.
8. **One mistyped `recorded_on` shuts out history.** After a batch on 2026-02-01, a slip for 2016, the next day of 2016 gets 409, and only a backup or fresh books mend that.

Named nowhere, but beyond any real claim: `GET /claims/ID` answers for a claim of 1 million entries, and gets 507 for one of 2 million. NOTES.md also leaves out that an id such as `..;` gets 400 `odd_path` there.

## 2027-01-09, a second look at the same code (d7b0b6f)

**No bug found.** This went where the review above didn't.

### Tried
All on the built program, except for the clock and the last line, which ran as simulated tests that aren't committed.
- **Upgrades.** Data from the release before corrections answers as it did, and data from the first release takes a correction. The release before refuses data that has one, and leaves it whole.
- **Corrected books against books that were right from the start.** In 30 drawn books, 1,050 triangles, projections and loss ratios, on leap days and year ends too, matched the release before corrections byte for byte.
- **Speed.** With 2 million postings and no corrections, loading and views are as fast as in that release. A projection takes 0.8 s, and 1.1 s once every claim is corrected. Forty readers who hung up left no work behind. A batch that gets `over_cpu` saves nothing.
- **Requests and settings.** Fields of another posting type, `recorded_on` in a live batch, half-sent, doubled and compressed bodies, odd lists of tokens, and 2,800 claim ids made of slashes, dots and escapes.
- **Files.** A journal that can't grow gives 507, loses nothing, and goes on once it has room. `DATA` may be a link. Fifteen copies that were taken during postings each opened with all that had been accepted.
- **The clock,** set ten years ahead, five minutes back over midnight, and back to 1972 with a power cut. A correction's batch is saved whole or not at all under generated faults.

### For the owner to decide
README.md or NOTES.md names these gaps too. The books and the day are as above, and "corrected" means that S is a `shop`, at 0.6750.

9. **One posting under a wrong clock keeps all later ones out of year-end views.** On 2027-03-01, post once with the clock ten years ahead, mend the clock, and pay 9,000. Today's view says 2037-03-01, and the view as of 2027-12-31 lacks the 9,000. Every posting gets 200, even one dated 2035. Should a long jump be refused?
10. **A finished day can change if the clock goes back over midnight.** Just after midnight, yesterday's total was 1.00. The clock went back five minutes, 10 was paid, and that same view then gave 11.00. It takes a clock that goes back before the new day's first posting.
11. **A recovery with no payment behind it can end every type's pattern.** Take 40 house claims a year from 2022 to 2025, each paid 1,000 a year for three years. Add a 2022 shop claim that recovers 240,000 in 2024, and whose payments were never loaded. `house` falls from 480,000 to 400,000, and is still `own`. README.md advises a lower `large_from`, but with an estimate of 0 that claim is ordinary even at 0.01.
12. **Premiums that go back further than claims hide a losing type.** To the corrected books, add 80,000 of `shop` premium for 2015 to 2022. By default, `shop` falls from first to last, at 0.1688. Only `from_year` mends it, and nothing in the reply says so.
13. **A slip that's offset on the day it's found shrinks young years.** In the ticket's books without S, a 2023 house claim is paid 150,000 for 1,500 on 2023-06-01. With the offset dated 2024-01-05, and not on the payment's day, 2025 projects to 26,888.89 in place of 59,753.09. Only NOTES.md says that the dates have to match.
14. **A recovery doesn't lower a large loss until its estimate is revised.** To the corrected books, add a 2024 shop fire that's estimated at 800,000, paid in full, and has 790,000 recovered. It still costs 800,000, and `shop` has 27.3417.

Named nowhere, but the server library's way, and the operator's mistake:
- If `DATA` is missing or mistyped, the service starts with empty books, and only the log warns. `DATA_THERE=1` is the library's guard, and README.md doesn't give it.
- If the folder is moved or removed while in use, postings soon get 503, but `/healthz` stays 200.
- If a backup is copied over the files while the service runs, postings go on getting 200, and the next start refuses the journal as damaged. README.md names a backup as the cure for a wrong day, but doesn't say how to take or restore one.
