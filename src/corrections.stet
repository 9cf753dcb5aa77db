// Corrections of a claim's building type and loss date. A report is never altered, so each is kept
// beside it.
part proofs/corrections

import time { Date }
import server/store
import ./losses { BookDate, BuildingType, Reference, Report }

pub data Correction {
  id: Reference,
  building_type: BuildingType,
  loss_date: BookDate,
  recorded_on: Date,
} where loss_date <= recorded_on

// A claim's id, and a number that's higher for each later correction of that claim.
pub type CorrectionKey = (Text, Int)

pub data CorrectionIndexes { id: store.Index<(Text, Text)> }

pub CorrectionIndexes is store.Indexes<CorrectionKey, Correction> {
  fn add_keys(edit self, key: CorrectionKey, correction: Correction) {
    @id.add_unique((key.0, correction.id))
  }
}

pub type Corrections = store.Table<CorrectionKey, Correction, store.InMemory, CorrectionIndexes>

pub fn with_id(corrections: Corrections, claim_id: Str, id: Str) -> Correction? {
  claim match result {
    some(found) => found.id == id
      and any number: Int { corrections.row((claim_id, number)) == found }
    none => is_unused(corrections, claim_id, id)
  }

  if corrections.size() == 0 { return none }  // Even an empty table takes time to search.
  corrections.find(it => it.id, (claim_id, id))?.1
}

pub spec fn is_unused(corrections: Corrections, claim_id: Str, id: Str) -> Bool {
  every number: Int { corrections.row((claim_id, number))?.id != id }
}

pub fn next_number(corrections: Corrections, claim_id: Str) -> Int {
  claim are_all_before(corrections, claim_id, result)

  for row in corrections.all().under(claim_id).reversed() { return row.key().1 + 1 }
  0
}

pub spec fn are_all_before(corrections: Corrections, claim_id: Str, end: Int) -> Bool {
  every number: Int { number < end or corrections.row((claim_id, number)) is none }
}

// The report, with the type and date of the last correction that was recorded by `day`.
pub fn apply(corrections: Corrections, claim_id: Str, take report: Report, day: Date) -> Report {
  claim is_corrected(result, report, last_known(corrections, claim_id, day))

  correction = last_by(corrections, claim_id, day) else return report

  // The loss may now be dated after the report was recorded, so this takes the correction's day.
  Report {
    building_type: correction.building_type,
    loss_date: correction.loss_date,
    estimate: report.estimate,
    recorded_on: correction.recorded_on,
  }
}

pub spec fn is_corrected(shown: Report, sent: Report, last: Correction?) -> Bool {
  correction = last else return shown == sent
  shown.building_type == correction.building_type
    and shown.loss_date == correction.loss_date
    and shown.estimate == sent.estimate
    and shown.recorded_on == correction.recorded_on
}

const last_day = Date { year: 9999, month: 12, day: 31 }

// The loss date that the claim has now, if it was reported with this one.
pub fn loss_date(corrections: Corrections, claim_id: Str, reported: Date) -> Date {
  claim result == latest_loss_date(corrections, claim_id, reported)

  last_by(corrections, claim_id, last_day)?.loss_date else reported
}

pub spec fn latest_loss_date(corrections: Corrections, claim_id: Str, reported: Date) -> Date {
  last_known(corrections, claim_id, last_day)?.loss_date else reported
}

fn last_by(corrections: Corrections, claim_id: Str, day: Date) -> Correction? {
  claim result == last_known(corrections, claim_id, day) by {
    only_one_is_last(corrections, claim_id, day, result)
  }

  if corrections.size() == 0 { return none }  // Even an empty table takes time to walk.
  for row in corrections.all().under(claim_id).reversed() {
    invariant every key: CorrectionKey {
      if key.0 == claim_id and is_known(corrections, key, day) {
        _rest.rows_left().get(key) is not none
      }
    }

    correction = row.value()
    if correction.recorded_on <= day {
      prove row.key().0 == claim_id
      prove every key: CorrectionKey {
        if key.0 == claim_id and is_known(corrections, key, day) { key <= row.key() }
      }

      prove corrections.row((claim_id, row.key().1)) == correction
      prove every later: Int {
        later <= row.key().1 or not is_known(corrections, (claim_id, later), day)
      }

      return correction
    }
  }

  none
}

// Of the claim's corrections that were recorded by `day`, the one that arrived last.
pub spec fn last_known(corrections: Corrections, claim_id: Str, day: Date) -> Correction? {
  claim is_last_known(corrections, claim_id, day, result)

  corrections.entries().last_where(row => row.0.0 == claim_id and row.1.recorded_on <= day)?.1
}
