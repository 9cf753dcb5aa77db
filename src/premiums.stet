// What the claims system tells us about premiums and refunds, and when they're earned.
part proofs/premiums

import time { Date }
import ./losses { Amount, BookDate, BuildingType, Money }
import ./method { rounded }

// Cover includes both its first day and its last.
pub fn is_cover(starts: Date, ends: Date) -> Bool { 1 <= days_from(starts, ends) <= 3_660 }

fn days_from(first: Date, last: Date) -> Int { last.day_number() - first.day_number() + 1 }

// A premium or a refund. Its cover may lie in the future, so `recorded_on` doesn't limit it.
pub data Premium {
  is_refund: Bool,
  building_type: BuildingType,
  starts: BookDate,
  ends: Date,
  amount: Amount,
  recorded_on: Date,
} where is_cover(starts, ends)

// The part that's earned in `year`, which is negative for a refund. It's the running total that's
// rounded, so the parts add up to the amount.
pub fn Premium.earned_in(self, year: Int) -> Money {
  claim result.units == earned_cents(self, year)

  part = @earned_by_end_of(year) - @earned_by_end_of(year - 1)
  if @is_refund { -part } else { part }
}

fn Premium.earned_by_end_of(self, year: Int) -> Money {
  claim result.units == cents_by_end_of(self, year)

  if year < @starts.year { return 0 }
  if year >= @ends.year { return @amount }

  days_passed = days_from(@starts, Date { year, month: 12, day: 31 })
  Money(@amount).mul_div(days_passed, days_from(@starts, @ends), :half_even)
    else panic("a share of an amount fits")
}

pub spec fn earned_cents(premium: Premium, year: Int) -> Int {
  if premium.is_refund {
    cents_by_end_of(premium, year - 1) - cents_by_end_of(premium, year)
  } else {
    cents_by_end_of(premium, year) - cents_by_end_of(premium, year - 1)
  }
}

spec fn cents_by_end_of(premium: Premium, year: Int) -> Int {
  rounded(premium.amount.units * days_by_end_of(premium, year), day_count(premium))
}

spec fn day_count(premium: Premium) -> Int { time.days_between(premium.starts, premium.ends) + 1 }

spec fn days_by_end_of(premium: Premium, year: Int) -> Int {
  year_end = Date { year: year.clamp(0, 9999), month: 12, day: 31 }
  (time.days_between(premium.starts, year_end) + 1).clamp(0, day_count(premium))
}

// Every cent is earned in exactly one year: the parts add up, and none takes back another's.
pub proof fn each_cent_is_earned_once(premium: Premium) {
  spec sign = if premium.is_refund { -1 } else { 1 }
  claim range_list(1950, 10_000).sum(year => earned_cents(premium, year))
      == sign * premium.amount.units by {
    parts_add_up(premium, 10_000)
  }

  claim every year: Int { sign * earned_cents(premium, year) >= 0 } by {
    never_shrinks(premium, year)
  }
}

// A year that the cover doesn't touch earns nothing.
pub proof fn is_earned_within_cover(premium: Premium, year: Int) {
  claim if year < premium.starts.year or year > premium.ends.year {
    earned_cents(premium, year) == 0
  }
}
