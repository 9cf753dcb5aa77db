# Notes

## Open questions
None.

## What must always hold
1. The triangle's latest totals equal payments minus recoveries, to the cent.
2. A view as of a past date uses nothing recorded after it, whether a claim, an entry, a correction, a premium or a refund, also in deciding what's large and in choosing `from_year`.
3. Nothing that was accepted is lost, altered or counted twice. A posting that's sent again changes nothing, even a correction that a later one has replaced.
4. A group with too little history borrows the portfolio's growth pattern, and always says so.
5. Every claim is counted once: under one building type and one loss year, however it has been corrected, and as either an ordinary loss or a large one. One that's large by its expected cost, its peak or its low never bends a growth pattern.
6. A projection is what has been paid, grown as older years grew. Where history can't say, no figure is made up.
7. Only the claims system can post, and only it and the analysts can read.
8. Once a step of the portfolio's pattern has 30 paid claims behind it, no later step that rests on fewer grows or shrinks any year.
9. No analyst gets figures for a query that was partly ignored.
10. A ratio sets costs against the premium of exactly the same types and years. A covered year whose claims are left out is always named.
11. Every cent of a premium or refund is earned in exactly one year.
12. Every accepted claim can be looked up.

## Other rules
- A posting is "recorded" on the day, in UTC, on which this service saved it, whatever date it bears. Only history keeps the claims system's own days.
- An estimate is a claim's whole cost, after recoveries, and not what's left to pay.
- A posting that repeats an id with different contents gets 409 `id_taken`.
- A claim has to be reported before its entries and corrections, though that may be earlier in the same batch.
- A loss date is in 1950 or later, and history may begin as early. An entry isn't dated before its loss, as last corrected, and neither is dated after the day on which it's recorded. So a sender east of UTC may have to hold today's postings until that day begins in UTC.
- A correction counts from the day on which it's recorded, so a view as of an earlier day still has the old type and date. Its loss date may be later than the day on which the report was recorded.
- A report that's sent again is compared with the report as it was first sent, whatever has been corrected since.
- A correction's refusals come in this order: `id_taken`, `unknown_claim`, `dated_in_future`, `dated_before_loss`, `too_many_types`, and a closed day. One that changes nothing is still `recorded`, and takes its id.
- A wrong amount is offset by a recovery or a payment, which has to bear the same date, or the mistake counts as growth, and toward the claim's peak or low.
- Cover that starts before 1950 gets 400, as such a loss date does. A premium or refund whose id is taken gets `id_taken` ahead of `bad_cover`, and `bad_cover` comes ahead of `too_many_types` and a closed day.
- A refund names no premium, and needs none.
- A building type counts toward the 500 once a report, a correction, a premium or a refund has named it, even if it's left with no claims.
- The estimate with the latest date counts, and of two with one date, the one that arrived later. Any revision outranks the report's estimate.
- Recoveries may exceed payments, so a total may be negative.
- A claim is large or not by what was known at the view's date, and its whole past goes with it.
- A step can be measured only if both of its totals are above zero. A group borrows one that it can't measure.
- The portfolio's pattern ends at the first step that can't be measured after one that can, or that has fewer than 30 paid claims after one with 30 or more, whichever comes first. Every group's ends with it. The portfolio includes the group that borrows from it.
- A step's `paid_claims` counts the claims that had a payment above zero by the column that it starts from. For a borrowed step, they're the portfolio's.
- Projections round half a cent to the even cent. One that's too large to hold (over 9 × 10^16) is `null`. So is a total that passes that size while its parts are added in the order that they're listed, even if a later part would bring it back.
- In loss ratios too, an amount over 9 × 10^16 is `null`, and so is a ratio over 9 × 10^14. A total that fits is shown, however large its parts.
- A claim from a year that hasn't ended counts toward the default `from_year` too. So books with only such claims cover no year, whatever premiums they have.
- A covered year with no claim, whose earned premium is exactly zero, is in neither `years` nor `unrated_years`.
- A type's `growth_pattern` in loss ratios is the projection's, even if its rated years need none of the borrowed steps.
- A projection lists only the loss years in which a type has claims. A triangle has a row for every year from its first loss, and none if no claim matches.
- `as_of` can't be in the future. Today's view changes as postings arrive, and a posting that's being saved at midnight belongs to the day that's ending.
- An unknown query name is refused ahead of a bad value or an unknown claim. Names are compared, and given in `field`, after percent-decoding. The empty name in `?=5` is unknown too, but a spare `&` names nothing.
- A query name that's sent twice gets 400, except that an `as_of` or a `building_type` that's empty both times gets the default. An empty `losses`, `large_from` or `from_year` gets 400. A triangle of `all` losses takes `large_from`, and is the same for any.
- A `claim_id` in a query that no report may have, such as one with a space, gets 404, unless it's empty.
- If the clock is set back, "today" stays at the last day on which anything was recorded until the clock catches up. So keep the clock right: a posting made while it's far ahead moves the books to that day.
- The books hold up to 500 building types, 50 million claims, 50 million entries, and 50 million premiums and refunds together, if memory allows. Only memory limits corrections. A triangle, a projection, a view of loss ratios or a lookup by `claim_id` may use all the memory that the service can spare, and is given up after 30 minutes.
