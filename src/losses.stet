// What the claims system tells us about a loss.
part proofs/losses

import time { Date }

pub type Money = Decimal(2)

// The most that one posting may carry. With the limit on rows in state.stet, no total overflows.
pub type Amount = Money where 0 <= it <= 1_000_000_000

// The claims system's own name for a claim, a premium or a refund, or for an entry or a correction
// within one claim.
pub type Reference = Text
  where 1 <= it.size <= 64 and it.bytes.all(byte => byte is '!'..='~'),
    "must be 1 to 64 ASCII characters, with no spaces"

// There's one way to spell a type, so that "Office" and "office" can't become two groups.
pub type BuildingType = Text
  where 1 <= it.size <= 40 and it.bytes.all(byte => byte is 'a'..='z' | '0'..='9' | '_' | '-'),
    "must be 1 to 40 of a-z, 0-9, _ and -"

// A mistyped year, such as 0224, would add centuries to every triangle for good.
pub const earliest_year = 1950

// The day of a loss, or the first day of a premium's cover. A message can't name a constant.
pub type BookDate = Date where it.year >= earliest_year, "must be in 1950 or later"

// The first notice of a claim. `estimate` is its whole expected cost, after recoveries.
pub data Report {
  building_type: BuildingType,
  loss_date: BookDate,
  estimate: Amount,
  recorded_on: Date,
} where loss_date <= recorded_on

// An estimate revises the report's, and moves no money.
pub type Kind = payment | recovery | estimate

// Something that happened to a claim on `date`, which may be long before we heard of it.
pub data Entry {
  kind: Kind,
  date: Date,
  amount: Amount,
  recorded_on: Date,
  position: Size,  // Entries are numbered in the order that they arrived.
} where date <= recorded_on

// What an entry adds to the amount that has been paid, net of recoveries.
pub fn Entry.net(self) -> Money {
  match @kind {
    :payment => @amount
    :recovery => -@amount
    :estimate => 0
  }
}

// A claim as it was known on some day: its report as corrected by then, and its entries, in no
// particular order.
pub data Loss { claim_id: Text, report: Report, entries: List<Entry> }

pub fn Loss.year(self) -> Int { @report.loss_date.year }

pub fn Loss.total(self, kind: Kind) -> Money {
  claim result.units == cents(self, kind)

  @entries.sum(entry => if entry.kind == kind { entry.amount } else { Money(0) })
}

pub fn Loss.paid(self) -> Money {
  claim result.units == paid_cents(self)

  @entries.sum(entry => entry.net())
}

// The estimate with the latest date. If two share it, the one that arrived later.
pub fn Loss.estimate(self) -> Money {
  claim result.units == estimate_cents(self)

  revisions = @entries.filter(entry => entry.kind == :estimate)
  revisions.max_by(entry => (entry.date, entry.position))?.amount else @report.estimate
}

// An estimate that payments have overtaken is out of date.
pub fn Loss.expected_cost(self) -> Money {
  claim result >= @paid() and result >= 0
  claim result.units == expected_cents(self)

  max(@estimate(), @paid())
}

pub data PaidRange { low: Money, peak: Money }

// The lowest and the highest that payments less recoveries stood at the end of any day. They stood
// at zero before the first entry.
pub fn Loss.paid_range(self) -> PaidRange {
  claim result.low.units == low_cents(self) and result.peak.units == peak_cents(self)

  by_date = @entries.sorted_by(entry => entry.date)
  var paid = Money(0), low = Money(0), peak = Money(0)
  for at, entry in by_date {
    invariant paid.units == by_date[..at].sum(done => done.net().units)
    invariant low_cents(self) <= low.units <= 0 <= peak.units <= peak_cents(self)
    invariant every i in 0..at {
      (at < by_date.size and by_date[i].date == by_date[at].date)
        or low.units <= cents_at_end_of(self, by_date[i].date) <= peak.units
    }

    paid += entry.net()
    ends_day = at + 1 == by_date.size or by_date[at + 1].date > entry.date
    if ends_day {
      proof day_ends_at(self, by_date, at)
      low = min(low, paid)
      peak = max(peak, paid)
    }
  }

  PaidRange { low, peak }
}

pub fn Loss.is_large(self, large_from: Money) -> Bool {
  claim result == counts_as_large(self, large_from)

  if @expected_cost() >= large_from { return true }
  range = @paid_range()
  range.peak >= large_from or range.low <= -large_from
}

pub spec fn cents(loss: Loss, kind: Kind) -> Int {
  loss.entries.sum(entry => if entry.kind == kind { entry.amount.units } else { 0 })
}

pub spec fn paid_cents(loss: Loss) -> Int { cents(loss, :payment) - cents(loss, :recovery) }

// The revision that no other outranks, or the report's estimate if there's none.
pub spec fn estimate_cents(loss: Loss) -> Int {
  revisions = loss.entries.filter(entry => entry.kind == :estimate)
  latest = revisions.first_where(entry => not revisions.any(other => {
    other.date > entry.date or (other.date == entry.date and other.position > entry.position)
  }))

  if latest is some(revision) { revision.amount.units } else { loss.report.estimate.units }
}

pub spec fn expected_cents(loss: Loss) -> Int { max(estimate_cents(loss), paid_cents(loss)) }

// Where payments less recoveries stood at the end of `day`, going by the entries' own dates.
pub spec fn cents_at_end_of(loss: Loss, day: Date) -> Int {
  loss.entries.sum(entry => if entry.date <= day { entry.net().units } else { 0 })
}

// The highest that they stood on any day, or zero.
pub spec fn peak_cents(loss: Loss) -> Int {
  claim result >= 0
  claim every day: Date { cents_at_end_of(loss, day) <= result } by {
    moves_only_with_entries(loss, day)
  }

  claim result == 0 or any entry in loss.entries { cents_at_end_of(loss, entry.date) == result }

  highest_on_dates_of(loss, loss.entries)
}

spec fn highest_on_dates_of(loss: Loss, entries: [Entry]) -> Int {
  claim result >= 0
  claim every entry in entries { cents_at_end_of(loss, entry.date) <= result }
  claim result == 0 or any entry in entries { cents_at_end_of(loss, entry.date) == result }

  last = entries.last() else return 0
  max(highest_on_dates_of(loss, entries[..entries.size - 1]), cents_at_end_of(loss, last.date))
}

// The lowest that they stood on any day, or zero.
pub spec fn low_cents(loss: Loss) -> Int {
  claim result <= 0
  claim every day: Date { cents_at_end_of(loss, day) >= result } by {
    moves_only_with_entries(loss, day)
  }

  claim result == 0 or any entry in loss.entries { cents_at_end_of(loss, entry.date) == result }

  lowest_on_dates_of(loss, loss.entries)
}

spec fn lowest_on_dates_of(loss: Loss, entries: [Entry]) -> Int {
  claim result <= 0
  claim every entry in entries { cents_at_end_of(loss, entry.date) >= result }
  claim result == 0 or any entry in entries { cents_at_end_of(loss, entry.date) == result }

  last = entries.last() else return 0
  min(lowest_on_dates_of(loss, entries[..entries.size - 1]), cents_at_end_of(loss, last.date))
}

pub spec fn counts_as_large(loss: Loss, large_from: Money) -> Bool {
  expected_cents(loss) >= large_from.units
    or peak_cents(loss) >= large_from.units
    or low_cents(loss) <= -large_from.units
}
