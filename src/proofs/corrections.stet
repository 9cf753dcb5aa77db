// Steps for the proofs in corrections.stet.
part of corrections

spec fn is_known(corrections: Corrections, key: CorrectionKey, day: Date) -> Bool {
  corrections.row(key) is some(correction) and correction.recorded_on <= day
}

// What `last_known` gives, in terms of the table's keys.
spec fn is_last_known(
  corrections: Corrections,
  claim_id: Str,
  day: Date,
  last: Correction?,
) -> Bool {
  match last {
    some(correction) => correction.recorded_on <= day and any number: Int {
      corrections.row((claim_id, number)) == correction and every later: Int {
        later <= number or not is_known(corrections, (claim_id, later), day)
      }
    }
    none => every number: Int { not is_known(corrections, (claim_id, number), day) }
  }
}

proof fn only_one_is_last(corrections: Corrections, claim_id: Str, day: Date, last: Correction?) {
  require is_last_known(corrections, claim_id, day, last)
  claim last == last_known(corrections, claim_id, day)
}
