// The stored data, and the rules that every change to it follows.
import time { Date }
import server/saved_state { Tx }
import server/store
import ./corrections { Corrections, latest_loss_date }
import ./losses { Entry, Report }
import ./premiums { Premium }

const max_rows = 50_000_000

// New books start on the first day that a loss may be dated, so that history can too.
const earliest_day: Date = Date.of(1950, 1, 1) else panic("that's a date")

pub type State {
  pub reports: store.Table<Text, Report> = store.Table.new(max_rows: max_rows),  // by claim id
  // By claim id, and then by the entry's own.
  pub entries: store.Table<(Text, Text), Entry> = store.Table.new(max_rows: max_rows),
  pub corrections: Corrections = store.Table(),
  // Premiums and refunds, by their own ids.
  pub premiums: store.Table<Text, Premium> = store.Table.new(max_rows: max_rows),
  pub building_types: store.Table<Text, ()> = store.Table(),  // those that postings have named
  pub last_recorded_on: Date = earliest_day,
  pub is_live: Bool = false,  // Whether the first live posting has ended the loading of history.
}

pub State is store.Tables

pub const database = saved_state.Database<State>.new()

// The clock's date in UTC, except that it never goes back to a day that the books have left.
pub fn State.today(self, now: Moment) -> Date {
  claim result >= @last_recorded_on and result >= time.date(now)
  claim result == @last_recorded_on or result == time.date(now)

  date = time.date(now)
  if date < @last_recorded_on { @last_recorded_on } else { date }
}

// As last corrected. It's none if the claim hasn't been reported.
pub fn State.loss_date(self, claim_id: Str) -> Date? {
  claim result == @stored_loss_date(claim_id)

  report = try @reports.get(claim_id)
  corrections.loss_date(@corrections, claim_id, report.loss_date)
}

pub spec fn State.stored_loss_date(self, claim_id: Str) -> Date? {
  @reports.row(claim_id).map(report => latest_loss_date(@corrections, claim_id, report.loss_date))
}

// Whether moving a claim's loss date would put it after one of its entries. None is dated before
// `from`, so only a move to a later day has to read them.
pub fn State.passes_entry(self, claim_id: Str, from: Date, to: Date) -> Bool {
  claim result == (from < to and not @has_no_entry_before(claim_id, to))

  from < to and @entries.all().under(claim_id).any(row => row.value().date < to)
}

pub spec fn State.has_no_entry_before(self, claim_id: Str, date: Date) -> Bool {
  every key: (Text, Text) {
    if key.0 == claim_id and @entries.row(key) is some(entry) { date <= entry.date }
  }
}

// No entry was recorded before its claim, so no day's view has to leave one out.
pub spec fn State.is_valid(self) -> Bool {
  reports_are_past = every id: Text {
    if @reports.row(id) is some(report) { report.recorded_on <= @last_recorded_on }
  }

  entries_follow = every key: (Text, Text) {
    if @entries.row(key) is some(entry) {
      @reports.row(key.0) is some(report) and report.recorded_on <= entry.recorded_on
    }
  }

  reports_are_past and entries_follow
}

// No entry is dated before its loss, as last corrected.
spec fn State.has_no_early_entry(self) -> Bool {
  every key: (Text, Text) {
    if @entries.row(key) is some(entry) {
      @stored_loss_date(key.0) is some(loss_date) and loss_date <= entry.date
    }
  }
}

pub proof fn new_state_is_valid() { claim State {}.is_valid() and State {}.has_no_early_entry() }

pub State is saved_state.Stored {
  fn rules(before: State, after: State, edit tx: Tx) {
    State {
      reports,
      entries,
      corrections,
      premiums,
      building_types: _,
      last_recorded_on,
      is_live,
    } = after

    is_append_only = reports.all_old_rows(before.reports, _ => false)
      and entries.all_old_rows(before.entries, _ => false)
      and corrections.all_old_rows(before.corrections, _ => false)
      and premiums.all_old_rows(before.premiums, _ => false)

    kept_append_only = tx.keeps_rule("nothing recorded is altered or removed", is_append_only)
    proved require kept_append_only

    // Otherwise the entry would have no cell in a triangle.
    has_claim = entries.all_changes(before.entries, (key, _, new_entry) => {
      entry = new_entry else return true
      after.loss_date(key.0) is some(loss_date) and loss_date <= entry.date
    })

    kept_has_claim = tx.keeps_rule("an entry follows a reported loss", has_claim)
    proved require kept_has_claim

    corrects_claim = corrections.all_changes(before.corrections, (key, _, _) => reports.has(key.0))
    kept_corrects_claim = tx.keeps_rule("a correction follows a report", corrects_claim)
    proved require kept_corrects_claim

    // `has_claim` only looks at new entries. Of a claim's corrections, the last counts.
    passes_no_entry = corrections.all_changes(before.corrections, ((claim_id, number), _, _) => {
      if corrections.has((claim_id, number + 1)) { return true }
      from = before.loss_date(claim_id) else return true
      after.loss_date(claim_id) is some(to) and not after.passes_entry(claim_id, from, to)
    })

    kept_passes_no_entry = tx.keeps_rule("a loss isn't moved past an entry", passes_no_entry)
    proved require kept_passes_no_entry

    // Together with the first rule, this keeps a past day's view from changing.
    first_open_day = if is_live { before.today(tx.now) } else { before.last_recorded_on }
    reports_in_order = reports.all_new_values(
      before.reports,
      report => report.recorded_on,
      day => first_open_day <= day <= last_recorded_on,
    )

    entries_in_order = entries.all_new_values(
      before.entries,
      entry => entry.recorded_on,
      day => first_open_day <= day <= last_recorded_on,
    )

    corrections_in_order = corrections.all_new_values(
      before.corrections,
      correction => correction.recorded_on,
      day => first_open_day <= day <= last_recorded_on,
    )

    premiums_in_order = premiums.all_new_values(
      before.premiums,
      premium => premium.recorded_on,
      day => first_open_day <= day <= last_recorded_on,
    )

    stays_closed = before.last_recorded_on <= last_recorded_on and (is_live or not before.is_live)
    in_order = reports_in_order
      and entries_in_order
      and corrections_in_order
      and premiums_in_order
      and stays_closed
    kept_in_order = tx.keeps_rule("nothing is recorded on a day that's closed", in_order)
    proved require kept_in_order

    // Otherwise "today" would jump ahead, for good.
    is_by_today = last_recorded_on <= before.today(tx.now)
    kept_by_today = tx.keeps_rule("nothing is recorded on a day that hasn't come", is_by_today)
    proved require kept_by_today

    if not tx.skips_proof {
      proved require if before.is_valid() { after.is_valid() }
      proved require if before.has_no_early_entry() { after.has_no_early_entry() }
    }
  }
}
