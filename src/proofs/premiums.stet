// Steps for the proofs in premiums.stet.
part of premiums

proof fn parts_add_up(premium: Premium, end: Int) {
  require end >= 1950
  claim range_list(1950, end).sum(year => earned_cents(premium, year))
    == (if premium.is_refund { -1 } else { 1 }) * cents_by_end_of(premium, end - 1)

  if end > 1950 { parts_add_up(premium, end - 1) }
}

proof fn never_shrinks(premium: Premium, year: Int) {
  claim cents_by_end_of(premium, year - 1) <= cents_by_end_of(premium, year)

  mul_monotonic(
    days_by_end_of(premium, year - 1),
    days_by_end_of(premium, year),
    premium.amount.units,
  )
}
