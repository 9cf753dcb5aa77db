// What it is to record a posting or a batch rightly. The claims in books.stet use these.
part of books

// Whether the books have this posting, with every field as it was sent.
spec fn holds(state: State, posting: Posting) -> Bool {
  match posting {
    :report(new) => state.reports.row(new.claim_id) is some(report)
      and report.building_type == new.building_type
      and report.loss_date == new.loss_date
      and report.estimate == new.estimate
    :payment(new) => holds_entry(state, :payment, new)
    :recovery(new) => holds_entry(state, :recovery, new)
    :estimate(new) => holds_entry(state, :estimate, new)
    :correction(new) => any number: Int { holds_correction(state, number, new) }
    :premium(new) => holds_premium(state, is_refund: false, new)
    :refund(new) => holds_premium(state, is_refund: true, new)
  }
}

spec fn holds_entry(state: State, kind: Kind, new: NewEntry) -> Bool {
  state.entries.row((new.claim_id, new.id)) is some(entry)
    and entry.kind == kind
    and entry.date == new.date
    and entry.amount == new.amount
}

spec fn holds_correction(state: State, number: Int, new: NewCorrection) -> Bool {
  state.corrections.row((new.claim_id, number)) is some(correction)
    and correction.id == new.id
    and correction.building_type == new.building_type
    and correction.loss_date == new.loss_date
}

spec fn holds_premium(state: State, is_refund: Bool, new: NewPremium) -> Bool {
  state.premiums.row(new.id) is some(premium)
    and premium.is_refund == is_refund
    and premium.building_type == new.building_type
    and premium.starts == new.starts
    and premium.ends == new.ends
    and premium.amount == new.amount
}

// Whether this is a new posting that there's no reason to refuse.
spec fn is_acceptable(state: State, posting: Posting, day: Date, source: Source) -> Bool {
  is_open = state.last_recorded_on <= day and (source == :live or not state.is_live)
  is_open and match posting {
    :report(new) => state.reports.row(new.claim_id) is none
      and new.loss_date <= day
      and has_room_for(state, new.building_type)
    :payment(new) | :recovery(new) | :estimate(new) => is_free(state, new.claim_id, new.id)
      and state.stored_loss_date(new.claim_id) is some(loss_date)
      and loss_date <= new.date <= day
    :correction(new) => is_free(state, new.claim_id, new.id)
      and state.stored_loss_date(new.claim_id) is some(loss_date)
      and new.loss_date <= day
      and (new.loss_date <= loss_date or state.has_no_entry_before(new.claim_id, new.loss_date))
      and has_room_for(state, new.building_type)
    :premium(new) | :refund(new) => state.premiums.row(new.id) is none
      and 0 <= time.days_between(new.starts, new.ends) < 3_660
      and has_room_for(state, new.building_type)
  }
}

// No entry comes to be dated before its loss: if one is, then it was before, by as much or more.
spec fn keeps_entries_after_losses(before: State, after: State) -> Bool {
  every key: (Text, Text) {
    if after.entries.row(key) is some(entry) {
      to = after.stored_loss_date(key.0)
      was_there = before.entries.row(key) == entry
      match before.stored_loss_date(key.0) {
        some(from) => to is some(date) and (date <= entry.date or (was_there and date <= from))
        none => was_there or (to is some(date) and date <= entry.date)
      }
    }
  }
}

// A claim's entries and corrections share one set of ids.
spec fn is_free(state: State, claim_id: Str, id: Str) -> Bool {
  state.entries.row((claim_id, id)) is none
    and corrections.is_unused(state.corrections, claim_id, id)
}

spec fn has_room_for(state: State, building_type: Str) -> Bool {
  state.building_types.row(building_type) is not none or state.building_types.size() < 500
}

// The posting's row is dated `day`, and an entry or a correction is numbered after those that came
// before it.
spec fn added_just(before: State, after: State, posting: Posting, day: Date) -> Bool {
  match posting {
    :report(new) => identical(after.entries, before.entries)
      and identical(after.corrections, before.corrections)
      and identical(after.premiums, before.premiums)
      and after.reports.differs_only_at(before.reports, new.claim_id)
      and after.reports.row(new.claim_id)?.recorded_on == day
      and after.building_types.differs_only_at(before.building_types, new.building_type)
      and after.building_types.row(new.building_type) is not none
    :payment(new) | :recovery(new) | :estimate(new) => identical(after.reports, before.reports)
      and identical(after.corrections, before.corrections)
      and identical(after.premiums, before.premiums)
      and identical(after.building_types, before.building_types)
      and after.entries.differs_only_at(before.entries, (new.claim_id, new.id))
      and after.entries.row((new.claim_id, new.id)) is some(entry)
      and entry.recorded_on == day
      and entry.position == before.entries.size()
    :correction(new) => identical(after.reports, before.reports)
      and identical(after.entries, before.entries)
      and identical(after.premiums, before.premiums)
      and (any number: Int {
        after.corrections.differs_only_at(before.corrections, (new.claim_id, number))
          and holds_correction(after, number, new)
          and after.corrections.row((new.claim_id, number))?.recorded_on == day
          and corrections.are_all_before(before.corrections, new.claim_id, number)
      })
      and after.building_types.differs_only_at(before.building_types, new.building_type)
      and after.building_types.row(new.building_type) is not none
    :premium(new) | :refund(new) => identical(after.reports, before.reports)
      and identical(after.entries, before.entries)
      and identical(after.corrections, before.corrections)
      and after.premiums.differs_only_at(before.premiums, new.id)
      and after.premiums.row(new.id)?.recorded_on == day
      and after.building_types.differs_only_at(before.building_types, new.building_type)
      and after.building_types.row(new.building_type) is not none
  }
}

// Each row that differs was recorded on `day`, and the books have moved on to that day.
spec fn only_added_on(before: State, after: State, day: Date, source: Source) -> Bool {
  has_advanced = before.last_recorded_on <= day
    and after.last_recorded_on == day
    and after.is_live == (source == :live)
    and (after.is_live or not before.is_live)

  is_unmoved = after.last_recorded_on == before.last_recorded_on and after.is_live == before.is_live
  reports_fit = every id: Text {
    after.reports.row(id) == before.reports.row(id)
      or (has_advanced and after.reports.row(id)?.recorded_on == day)
  }

  entries_fit = every key: (Text, Text) {
    after.entries.row(key) == before.entries.row(key)
      or (has_advanced and after.entries.row(key)?.recorded_on == day)
  }

  corrections_fit = every key: CorrectionKey {
    after.corrections.row(key) == before.corrections.row(key)
      or (has_advanced and after.corrections.row(key)?.recorded_on == day)
  }

  premiums_fit = every id: Text {
    after.premiums.row(id) == before.premiums.row(id)
      or (has_advanced and after.premiums.row(id)?.recorded_on == day)
  }

  (is_unmoved or has_advanced) and reports_fit and entries_fit and corrections_fit and premiums_fit
}

// Each row that differs is under the id of one of `postings`.
spec fn only_added_from(before: State, after: State, postings: [Posting]) -> Bool {
  reports_were_sent = every id: Text {
    after.reports.row(id) == before.reports.row(id)
      or any posting in postings { posting is :report(new) and new.claim_id == id }
  }

  entries_were_sent = every key: (Text, Text) {
    after.entries.row(key) == before.entries.row(key) or any posting in postings {
      posting is :payment(new) | :recovery(new) | :estimate(new) and (new.claim_id, new.id) == key
    }
  }

  corrections_were_sent = every key: CorrectionKey {
    after.corrections.row(key) == before.corrections.row(key) or any posting in postings {
      posting is :correction(new)
        and new.claim_id == key.0
        and after.corrections.row(key)?.id == new.id
    }
  }

  premiums_were_sent = every id: Text {
    after.premiums.row(id) == before.premiums.row(id)
      or any posting in postings { posting is :premium(new) | :refund(new) and new.id == id }
  }

  reports_were_sent and entries_were_sent and corrections_were_sent and premiums_were_sent
}

spec fn row_count(state: State) -> Int {
  state.reports.size() + state.entries.size() + state.corrections.size() + state.premiums.size()
}
