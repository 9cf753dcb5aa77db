// What the claims system tells us about premiums and refunds.
import time { Date }
import ./losses { Amount, BuildingType }

pub type StartDate = Date where it.year >= 1950, "must be in 1950 or later"

// Cover includes both its first day and its last.
pub fn is_cover(starts: Date, ends: Date) -> Bool { 1 <= days_from(starts, ends) <= 3_660 }

fn days_from(first: Date, last: Date) -> Int { last.day_number() - first.day_number() + 1 }

// A premium or a refund. Its cover may lie in the future, so `recorded_on` doesn't limit it.
pub data Premium {
  is_refund: Bool,
  building_type: BuildingType,
  starts: StartDate,
  ends: Date,
  amount: Amount,
  recorded_on: Date,
} where is_cover(starts, ends)
