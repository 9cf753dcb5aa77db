// Records the claims system's postings. Each is named by the sender, so one that's sent again is
// recognized however much later it comes.
part book_rules

import error
import json { Json }
import time { Date }
import ./corrections { Correction, CorrectionKey, last_known }
import ./losses { Amount, BookDate, BuildingType, Entry, Kind, Reference, Report }
import ./premiums { Premium, is_cover }
import ./state { State }

pub data NewReport {
  claim_id: Reference,
  building_type: BuildingType,
  loss_date: BookDate,
  estimate: Amount,
}

pub data NewEntry { claim_id: Reference, id: Reference, date: Date, amount: Amount }

pub data NewCorrection {
  claim_id: Reference,
  id: Reference,
  building_type: BuildingType,
  loss_date: BookDate,
}

pub data NewPremium {
  id: Reference,
  building_type: BuildingType,
  starts: BookDate,
  ends: Date,
  amount: Amount,
}

pub type Posting =
  | report(NewReport)
  | payment(NewEntry)
  | recovery(NewEntry)
  | estimate(NewEntry)
  | correction(NewCorrection)
  | premium(NewPremium)
  | refund(NewPremium)

pub Posting is Json { tag = :member("type") }

type Outcome = recorded | repeated

table Refusal          | status: u16 | reason: Literal {
  id_taken             | 409         | "a different posting has this id"
  dated_in_future      | 422         | "its date is after the day on which it's recorded"
  unknown_claim        | 422         | "its claim hasn't been reported"
  dated_before_loss    | 422         | "its date is before the loss"
  loss_after_entry     | 422         | "its claim has an entry that's dated before this loss date"
  bad_cover            | 422         | "its cover isn't 1 to 3,660 days long"
  history_closed       | 409         | "history can't be added once live postings have begun"
  history_out_of_order | 409         | "a later day has already been recorded"
  too_many_types       | 422         | "there are already 500 building types"
}

// An entry before its loss has one code, whether the entry or the loss date came second.
fn Refusal.code(self) -> error.Sentence {
  if self == :loss_after_entry { "dated_before_loss" } else { "{self}" }
}

// A projection has every year and step for each type, so a feed that sent something else as the
// type, such as an address, would make it too large to serve.
const max_building_types = 500

// A live posting is recorded today. One from history keeps the day on which the claims system did.
pub type Source = live | history

pub data Receipt is Json { recorded: Int = 0, repeated: Int = 0 }

// One refusal fails the change, so a batch is saved whole or not at all.
pub fn record_all(edit state: State, postings: [Posting], day: Date, source: Source) -> Receipt {
  // Every posting of an accepted batch is in the books as it was sent, and nothing else is added.
  claim if succeeds {
    every posting in postings { holds(state, posting) }
  }

  claim if succeeds { only_added_from(old state, state, postings) }

  // The receipt counts each posting once, and calls it recorded just if it added a row.
  claim if succeeds {
    result.recorded + result.repeated == postings.size
      and row_count(state) == row_count(old state) + result.recorded
  }

  // A batch is only refused if one of its postings is.
  claim if fails { record failed _ }

  // A batch that's sent again is accepted, and changes nothing.
  claim if (every posting in postings { holds(old state, posting) }) {
    succeeds and result.recorded == 0 and identical(state, old state)
  }

  var receipt = Receipt {}
  for index, posting in postings {
    invariant only_added_on(old state, state, day, source)
    invariant keeps_entries_after_losses(old state, state)

    outcome = record(edit state, posting, day, source) catch refusal {
      failure = error.new(refusal.status, "{refusal.reason}", code: refusal.code())
      fail error.with_field(failure, "postings[{index}]")
    }

    match outcome {
      :recorded => receipt.recorded += 1
      :repeated => receipt.repeated += 1
    }
  }

  receipt
}

// Records a posting on `day`, unless it's already in the books. Fails with a Refusal.
fn record(edit state: State, posting: Posting, day: Date, source: Source) -> Outcome {
  // An accepted posting is in the books as it was sent.
  claim if succeeds { holds(state, posting) }

  // One that's there already is a repeat, on any day. Any other is recorded just if it's
  // acceptable.
  claim (succeeds and result == :repeated) == holds(old state, posting)
  claim (succeeds and result == :recorded) == is_acceptable(old state, posting, day, source)

  // A repeat or a refusal changes nothing, and a new posting adds its own row and no other.
  claim if succeeds and result == :recorded {
    added_just(old state, state, posting, day)
  } else {
    identical(state, old state)
  }

  // A new correction outranks all those that came before it, from its own day on.
  claim if succeeds and result == :recorded and posting is :correction(sent) {
    every later: Date {
      if later >= day {
        last_known(state.corrections, sent.claim_id, later)?.id == sent.id
      }
    }
  }

  claim keeps_entries_after_losses(old state, state)

  match posting {
    :report(new) => record_report(edit state, new, day, source)
    :payment(new) => record_entry(edit state, :payment, new, day, source)
    :recovery(new) => record_entry(edit state, :recovery, new, day, source)
    :estimate(new) => record_entry(edit state, :estimate, new, day, source)
    :correction(new) => record_correction(edit state, new, day, source)
    :premium(new) => record_premium(edit state, is_refund: false, new, day, source)
    :refund(new) => record_premium(edit state, is_refund: true, new, day, source)
  }
}

// Moves the books on to `day`. A repeat adds nothing, so it skips this, and is welcome on any day.
fn advance(edit state: State, day: Date, source: Source) {
  if source == :history and state.is_live { fail Refusal.history_closed }
  if day < state.last_recorded_on { fail Refusal.history_out_of_order }
  state.last_recorded_on = day
  state.is_live = source == :live
}

// The same, for a posting that names a building type, which may be a new one.
fn advance_with_type(edit state: State, building_type: Str, day: Date, source: Source) {
  is_new_type = not state.building_types.has(building_type)
  if is_new_type and state.building_types.size() >= max_building_types {
    fail Refusal.too_many_types
  }

  advance(edit state, day, source)
  if is_new_type { state.building_types.insert(building_type, ()) }
}

fn record_report(edit state: State, new: NewReport, day: Date, source: Source) -> Outcome {
  if state.reports.get(new.claim_id) is some(earlier) {
    is_same = earlier.building_type == new.building_type
      and earlier.loss_date == new.loss_date
      and earlier.estimate == new.estimate

    if not is_same { fail Refusal.id_taken }
    return :repeated
  }

  if new.loss_date > day { fail Refusal.dated_in_future }
  advance_with_type(edit state, new.building_type, day, source)
  state.reports.insert(new.claim_id, Report {
    building_type: new.building_type,
    loss_date: new.loss_date,
    estimate: new.estimate,
    recorded_on: day,
  })

  :recorded
}

fn record_entry(
  edit state: State,
  kind: Kind,
  new: NewEntry,
  day: Date,
  source: Source,
) -> Outcome {
  if state.entries.get((new.claim_id, new.id)) is some(earlier) {
    is_same = earlier.kind == kind and earlier.date == new.date and earlier.amount == new.amount
    if not is_same { fail Refusal.id_taken }
    return :repeated
  }

  if corrections.with_id(state.corrections, new.claim_id, new.id) is not none {
    fail Refusal.id_taken
  }

  loss_date = state.loss_date(new.claim_id) else fail Refusal.unknown_claim
  if new.date < loss_date { fail Refusal.dated_before_loss }
  if new.date > day { fail Refusal.dated_in_future }
  advance(edit state, day, source)

  position = state.entries.size()
  entry = Entry { kind, date: new.date, amount: new.amount, recorded_on: day, position }
  state.entries.insert((new.claim_id, new.id), entry)
  :recorded
}

fn record_correction(edit state: State, new: NewCorrection, day: Date, source: Source) -> Outcome {
  if corrections.with_id(state.corrections, new.claim_id, new.id) is some(earlier) {
    is_same = earlier.building_type == new.building_type and earlier.loss_date == new.loss_date
    if not is_same { fail Refusal.id_taken }
    return :repeated
  }

  if state.entries.has((new.claim_id, new.id)) { fail Refusal.id_taken }
  loss_date = state.loss_date(new.claim_id) else fail Refusal.unknown_claim
  if new.loss_date > day { fail Refusal.dated_in_future }
  if state.passes_entry(new.claim_id, loss_date, new.loss_date) { fail Refusal.loss_after_entry }
  advance_with_type(edit state, new.building_type, day, source)

  number = corrections.next_number(state.corrections, new.claim_id)
  state.corrections.insert((new.claim_id, number), Correction {
    id: new.id,
    building_type: new.building_type,
    loss_date: new.loss_date,
    recorded_on: day,
  })

  :recorded
}

fn record_premium(
  edit state: State,
  is_refund: Bool,
  new: NewPremium,
  day: Date,
  source: Source,
) -> Outcome {
  if state.premiums.get(new.id) is some(earlier) {
    is_same = earlier.is_refund == is_refund
      and earlier.building_type == new.building_type
      and earlier.starts == new.starts
      and earlier.ends == new.ends
      and earlier.amount == new.amount

    if not is_same { fail Refusal.id_taken }
    return :repeated
  }

  if not is_cover(new.starts, new.ends) { fail Refusal.bad_cover }
  advance_with_type(edit state, new.building_type, day, source)
  state.premiums.insert(new.id, Premium {
    is_refund,
    building_type: new.building_type,
    starts: new.starts,
    ends: new.ends,
    amount: new.amount,
    recorded_on: day,
  })

  :recorded
}
