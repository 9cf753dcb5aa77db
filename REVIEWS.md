# Reviews

## 2027-01-09, after corrections were added (f670135)

**No bug found.**

### Tried, on the built program
- **Corrections.** README.md's example, and the 500th and 501st type. 6,000 drawn batches of reports, entries, corrections and repeats got the same answers as a separate model, and so did past claims and triangles after a restart.
- **Odd input.** Every allowed character in an id, and odd amounts, dates, JSON, paths and queries. Missing, wrong and analysts' tokens, and reused idempotency keys.
- **Races and restarts.** Eight senders and two readers, stopped or killed six times, lost no accepted batch and doubled none. Of a payment and a correction that can't both stand, just one was recorded, 300 times out of 300. A second process on the same data is refused.
- **Damaged data.** An altered, empty or missing journal is refused, and so is one that lost postings after a clean stop. If its end is cut off after a kill, the service starts without those postings, and only the log says so.
- **Size.** slow/full_books.py passes. The stack traces in its log are warnings that a request held a core for over 250 ms. With 24 projections at once in 2 GB, 15 were right, 9 got 503 or 507, and every posting went through. Books that had filled their memory opened again.

### For the owner to decide
README.md or NOTES.md names each of these gaps, so none counts as a bug. "The ticket's books" have 40 house claims of 1,500 in each year from 2022 to 2025, and the shop fire S, filed as a house. Views are as of 2025-12-31 unless another day is given.

New with corrections:
1. **A live correction is missing from the view that README.md recommends, until the year ends.** In the ticket's books, correct S to `shop` on 2027-01-09. Today's loss ratios put `shop` first, at 0.6000. As of 2026-12-31, `shop` is still last, at 0.0000, and nothing in the reply hints at a correction. That follows from the spec's rule on past views, but README.md tells analysts to prefer the last 31 December. Should there be a year-end view that uses what's known today?
2. **An entry that's dated too early blocks the correction for good.** Report a loss on 2015-03-01, a slip for 2025, with an estimate entry of that same date, and pay 9,000 on 2025-06-01. Correcting it to 2025-03-01 gets 422 `dated_before_loss`. The 9,000 stays in the unrated year 2015, outside the type's ratio. A payment of 0 blocks a correction too. This is the open question in NOTES.md.

Older, and still so:

3. **One claim behind a thin step multiplies a year.** To the ticket's books, add a loss on 2025-01-02 that's paid 10 on 5 January, and one on 2027-01-02 that's paid 1,000. The default view on 2027-01-09 projects 2027 at 23,801,000. In books of 20 claims that project to 30,000, one older claim that's paid 10, and 900 four years later, makes it 2,730,455.45.
4. **A type with nothing paid yet costs nothing.** Ten warehouse claims, each estimated at 400,000, on 100,000 of premium, give a `final_cost` of 0.00 and a `loss_ratio` of 0.0000. The loss ratios don't show the 4,000,000 anywhere.
5. **A recovery just under `large_from` shrinks other years.** To the ticket's books, add a 2023 house claim that's paid 499,999, all recovered in 2024. The year 2025 falls from 60,000 to 12,531.67, though 40,000 is paid, and `house` falls from 0.6491 to 0.3844.
6. **Young years can pass for finished.** Books of just 2025 give `null` on 31 December, and what's been paid on 1 January. Where every claim is paid 1,000 a year for three years, and the oldest year has 29 claims, the later years project to 2,000 a claim.
7. **A cent that's left by rounding rates a year.** A premium of 0.02 for 2024-12-31 to 2025-01-01, refunded as 0.01 twice, puts a type with S in it first, at 1800000.0000. The ticket accepts this.
8. **One mistyped `recorded_on` shuts out history.** After a batch on 2026-02-01, a slip for 2016, the next day of 2016 gets 409, and only a backup or fresh books mend that.

Named nowhere, but beyond any real claim: `GET /claims/ID` answers for a claim of 1 million entries, and gets 507 for one of 2 million. NOTES.md also leaves out that an id such as `..;` gets 400 `odd_path` there.
