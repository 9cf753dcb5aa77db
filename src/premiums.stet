// What the claims system tells us about premiums and refunds, and when they're earned.
import time { Date }
import ./losses { Amount, BuildingType, Money }

pub type StartDate = Date where it.year >= 1950, "must be in 1950 or later"

// Cover includes both its first day and its last.
pub fn is_cover(starts: Date, ends: Date) -> Bool { 1 <= days_from(starts, ends) <= 3_660 }

fn days_from(first: Date, last: Date) -> Int { last.day_number() - first.day_number() + 1 }

// A premium or a refund. Its cover may lie in the future, so `recorded_on` doesn't limit it.
pub data Premium {
  is_refund: Bool,
  building_type: BuildingType,
  starts: StartDate,
  ends: Date,
  amount: Amount,
  recorded_on: Date,
} where is_cover(starts, ends)

// The part that's earned in `year`, which is negative for a refund. It's the running total that's
// rounded, so the parts add up to the amount.
pub fn Premium.earned_in(self, year: Int) -> Money {
  part = @earned_by_end_of(year) - @earned_by_end_of(year - 1)
  if @is_refund { -part } else { part }
}

fn Premium.earned_by_end_of(self, year: Int) -> Money {
  if year < @starts.year { return 0 }
  if year >= @ends.year { return @amount }

  days_passed = days_from(@starts, Date { year, month: 12, day: 31 })
  Money(@amount).mul_div(days_passed, days_from(@starts, @ends), :half_even)
    else panic("a share of an amount fits")
}
