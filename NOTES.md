# Notes

## Open questions
The spec leaves these open. Each says what the program does until the owner decides.
- **What does "recorded" mean?** The day, in UTC, on which this service saved a posting, whatever date the posting bears. History from before the service began may be loaded with the claims system's own days, but only until the first live posting.
- **How large is "very large"?** A claim that's expected to cost 500,000.00 or more. An analyst can ask for another figure.
- **How little history is "too little"?** Fewer than 3 earlier loss years with payments, or for one step of the pattern, fewer than 30 paid claims behind that step.
- **Is an estimate the whole cost, or what's left to pay?** The whole cost, after recoveries.
- **Should costs be set against premiums?** Nothing posts premiums, so the service shows what a kind of building costs, and not its profit.
- **How is a wrong loss date or building type corrected?** It can't be: a second, different report is refused. A wrong amount is offset by a recovery or a payment.

## What must always hold
1. The triangle's latest totals equal payments minus recoveries, to the cent.
2. A view as of a past date uses nothing recorded after it.
3. Nothing that was accepted is lost, altered or counted twice, however often it's sent.
4. A group with too little history borrows the portfolio's growth pattern, and always says so.
5. Every claim is counted once, as an ordinary loss or as a large one, and a large one never bends a growth pattern.
6. A projection is what has been paid, grown as older years grew. Where history can't say, no figure is made up.
7. Only the claims system can post, and only it and the analysts can read.
