// Records the claims system's postings. Each is named by the sender, so one that's sent again is
// recognized however much later it comes.
import json { Json }
import time { Date }
import ./losses { Amount, BuildingType, LossDate, Reference, Report }
import ./state { State }

pub data NewReport {
  claim_id: Reference,
  building_type: BuildingType,
  loss_date: LossDate,
  estimate: Amount,
}

pub type Posting = report(NewReport)
pub Posting is Json { tag = :member("type") }

pub type Outcome = recorded | repeated

pub table Refusal | status: u16 | reason: Literal {
  id_taken        | 409         | "a different posting has this id"
  dated_in_future | 422         | "its date is after the day on which it's recorded"
}

// Records a posting on `day`, unless it's already in the books. Fails with a Refusal.
pub fn record(edit state: State, posting: Posting, day: Date) -> Outcome {
  match posting {
    :report(new) => record_report(edit state, new, day)
  }
}

fn record_report(edit state: State, new: NewReport, day: Date) -> Outcome {
  if state.reports.get(new.claim_id) is some(earlier) {
    is_same = earlier.building_type == new.building_type
      and earlier.loss_date == new.loss_date
      and earlier.estimate == new.estimate

    if not is_same { fail Refusal.id_taken }
    return :repeated
  }

  if new.loss_date > day { fail Refusal.dated_in_future }
  state.reports.insert(new.claim_id, Report {
    building_type: new.building_type,
    loss_date: new.loss_date,
    estimate: new.estimate,
    recorded_on: day,
  })

  :recorded
}
