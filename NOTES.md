# Notes

## Open questions
None.

## What must always hold
1. The triangle's latest totals equal payments minus recoveries, to the cent.
2. A view as of a past date uses nothing recorded after it, whether a claim, an entry, a correction, a premium or a refund, also in deciding what's large and in choosing `from_year`.
3. Nothing that was accepted is lost, altered or counted twice. A posting that's sent again changes nothing, even a correction that a later one has replaced.
4. A group with too little history borrows the portfolio's growth pattern, and always says so.
5. Every claim is counted once: under one building type and one loss year, however it has been corrected, and as either an ordinary loss or a large one. One that's large by its expected cost, its peak or its low never bends a growth pattern.
6. A projection is what has been paid, grown as older years grew. Where history can't say, no figure is made up.
7. Only the claims system can post, and only it and the analysts can read.
8. Once a step of the portfolio's pattern has 30 paid claims behind it, no later step that rests on fewer grows or shrinks any year.
9. No analyst gets figures for a query that was partly ignored.
10. A ratio sets costs against the premium of exactly the same types and years. A covered year whose claims are left out is always named.
11. Every cent of a premium or refund is earned in exactly one year.
12. Every accepted claim can be looked up.

## Other rules

### Postings
- A posting that repeats an id with different contents gets 409 `id_taken`. A report is compared with the report as it was first sent, whatever has been corrected since.
- A claim has to be reported before its entries and corrections, though that may be earlier in the same batch.
- A loss date is in 1950 or later, and history may begin as early. An earlier loss, or cover that starts earlier, gets 400.
- Neither a loss nor an entry is dated after the day on which it's recorded. So a sender east of UTC may have to hold today's postings until that day begins in UTC. A corrected loss date may be later than the day on which the report was recorded.
- A correction's refusals come in this order: `id_taken`, `unknown_claim`, `dated_in_future`, `dated_before_loss`, `too_many_types`, and a closed day. One that changes nothing is still `recorded`, and takes its id.
- A premium's or a refund's come in this order: `id_taken`, `bad_cover`, `too_many_types`, and a closed day. A refund names no premium, and needs none.
- A building type counts toward the 500 once a report, a correction, a premium or a refund has named it, even if it's left with no claims.
- A posting that's being saved at midnight belongs to the day that's ending. If the clock is set back, "today" stays at the last day on which anything was recorded until the clock catches up.

### Figures
- The estimate with the latest date counts, and of two with one date, the one that arrived later. Any revision outranks the report's estimate.
- Recoveries may exceed payments, so a total may be negative.
- A claim is large or not by what was known at the view's date, and its whole past goes with it.
- A borrowed step's `paid_claims` are the portfolio's.
- A projection lists only the loss years in which a type has claims. A triangle has no rows if no claim matches.
- An amount over 9 × 10^16 is too large to hold, and so is a ratio over 9 × 10^14. In a projection, a total is also `null` if it passes that size while its parts are added in the order that they're listed. In loss ratios, a total that fits is shown, however large its parts.
- A claim from a year that hasn't ended counts toward the default `from_year` too. So books with only such claims cover no year, whatever premiums they have.
- A covered year with no claim, whose earned premium is exactly zero, is in neither `years` nor `unrated_years`.
- A type's `growth_pattern` in loss ratios is the projection's, even if its rated years need none of the borrowed steps.

### Queries
- `as_of` can't be in the future.
- An unknown query name is refused ahead of a bad value or an unknown claim. Names are compared, and given in `field`, after percent-decoding. The empty name in `?=5` is unknown too, but a spare `&` names nothing.
- A query name that's sent twice gets 400, except that an `as_of` or a `building_type` that's empty both times gets the default. An empty `losses`, `large_from` or `from_year` gets 400.
- A triangle of `all` losses takes `large_from`, and is the same for any.
- A `claim_id` in a query that no report may have, such as one with a space, gets 404, unless it's empty.
