// The stored data, and the rules that every change to it follows.
import time { Date }
import server/saved_state { Tx }
import server/store
import ./corrections { Corrections, latest_loss_date }
import ./losses { Entry, Report, earliest_year }
import ./premiums { Premium }

const max_rows = 50_000_000

// New books start on the first day that a loss may be dated, so that history can too.
const earliest_day: Date = Date.of(earliest_year, 1, 1) else panic("that's a date")

pub type State {
  pub reports: store.Table<Text, Report> = store.Table.new(max_rows: max_rows),  // by claim id
  // By claim id, and then by the entry's own.
  pub entries: store.Table<(Text, Text), Entry> = store.Table.new(max_rows: max_rows),
  pub corrections: Corrections = store.Table(),
  // Premiums and refunds, by their own ids.
  pub premiums: store.Table<Text, Premium> = store.Table.new(max_rows: max_rows),
  pub building_types: store.Table<Text, ()> = store.Table(),  // those that postings have named
  pub last_recorded_on: Date = earliest_day,
  pub is_live: Bool = false,  // Whether the first live posting has ended the loading of history.
}

pub State is store.Tables

pub const database = saved_state.Database<State>.new()

// The clock's date in UTC, except that it never goes back to a day that the books have left.
pub fn State.today(self, now: Moment) -> Date {
  claim result >= @last_recorded_on and result >= time.date(now)
  claim result == @last_recorded_on or result == time.date(now)

  date = time.date(now)
  if date < @last_recorded_on { @last_recorded_on } else { date }
}

// As last corrected. It's none if the claim hasn't been reported.
pub fn State.loss_date(self, claim_id: Str) -> Date? {
  claim result == @stored_loss_date(claim_id)

  report = try @reports.get(claim_id)
  corrections.loss_date(@corrections, claim_id, report.loss_date)
}

pub spec fn State.stored_loss_date(self, claim_id: Str) -> Date? {
  @reports.row(claim_id).map(report => latest_loss_date(@corrections, claim_id, report.loss_date))
}

// Whether moving a claim's loss date would put it after one of its entries. None is dated before
// `from`, so only a move to a later day has to read them.
pub fn State.passes_entry(self, claim_id: Str, from: Date, to: Date) -> Bool {
  claim result == (from < to and not @has_no_entry_before(claim_id, to))

  from < to and @entries.all().under(claim_id).any(row => row.value().date < to)
}

pub spec fn State.has_no_entry_before(self, claim_id: Str, date: Date) -> Bool {
  every key: (Text, Text) {
    if key.0 == claim_id and @entries.row(key) is some(entry) { date <= entry.date }
  }
}

// No entry was recorded before its claim, so no day's view has to leave one out.
pub spec fn State.is_chronological(self) -> Bool {
  reports_are_past = every id: Text {
    if @reports.row(id) is some(report) { report.recorded_on <= @last_recorded_on }
  }

  entries_follow = every key: (Text, Text) {
    if @entries.row(key) is some(entry) {
      @reports.row(key.0) is some(report) and report.recorded_on <= entry.recorded_on
    }
  }

  reports_are_past and entries_follow
}

// No entry is dated before its loss, as last corrected.
spec fn State.has_no_early_entry(self) -> Bool {
  every key: (Text, Text) {
    if @entries.row(key) is some(entry) {
      @stored_loss_date(key.0) is some(loss_date) and loss_date <= entry.date
    }
  }
}

pub proof fn new_state_has_its_dates_in_order() {
  claim State {}.is_chronological() and State {}.has_no_early_entry()
}

pub State is saved_state.Stored {
  fn rules(before: State, after: State, edit tx: Tx) {
    kept_append_only =
      tx.keeps_rule("nothing recorded is altered or removed", is_append_only(before, after))
    proved require kept_append_only

    kept_entries =
      tx.keeps_rule("an entry follows a reported loss", entries_follow_losses(before, after))
    proved require kept_entries

    kept_corrections =
      tx.keeps_rule("a correction follows a report", corrections_follow_reports(before, after))
    proved require kept_corrections

    kept_moves =
      tx.keeps_rule("a loss isn't moved past an entry", moves_pass_no_entry(before, after))
    proved require kept_moves

    today = before.today(tx.now)
    kept_in_order =
      tx.keeps_rule("nothing is recorded on a day that's closed", is_in_order(before, after, today))
    proved require kept_in_order

    // Otherwise "today" would jump ahead, for good.
    kept_by_today = tx.keeps_rule(
      "nothing is recorded on a day that hasn't come",
      after.last_recorded_on <= today,
    )
    proved require kept_by_today

    if not tx.skips_proof {
      proved require if before.is_chronological() { after.is_chronological() }
      proved require if before.has_no_early_entry() { after.has_no_early_entry() }
    }
  }
}

fn is_append_only(before: State, after: State) -> Bool {
  // Every field is named, so that a new table can't be added without a look at these rules.
  State {
    reports,
    entries,
    corrections,
    premiums,
    building_types: _,
    last_recorded_on: _,
    is_live: _,
  } = after

  reports.all_old_rows(before.reports, _ => false)
    and entries.all_old_rows(before.entries, _ => false)
    and corrections.all_old_rows(before.corrections, _ => false)
    and premiums.all_old_rows(before.premiums, _ => false)
}

// A new entry has a claim, and isn't dated before its loss, or it would have no cell in a triangle.
fn entries_follow_losses(before: State, after: State) -> Bool {
  after.entries.all_changes(before.entries, (key, _, new_entry) => {
    entry = new_entry else return true
    after.loss_date(key.0) is some(loss_date) and loss_date <= entry.date
  })
}

fn corrections_follow_reports(before: State, after: State) -> Bool {
  after.corrections.all_changes(before.corrections, (key, _, _) => after.reports.has(key.0))
}

// `entries_follow_losses` only looks at new entries. Of a claim's corrections, the last counts.
fn moves_pass_no_entry(before: State, after: State) -> Bool {
  after.corrections.all_changes(before.corrections, ((claim_id, number), _, _) => {
    if after.corrections.has((claim_id, number + 1)) { return true }
    from = before.loss_date(claim_id) else return true
    after.loss_date(claim_id) is some(to) and not after.passes_entry(claim_id, from, to)
  })
}

// The days on which a change may record its rows, with both ends included.
data OpenDays { first: Date, last: Date }

inline fn OpenDays.cover<K: store.SavedKey, V: Copy + Owned + Equal, By: store.Indexes<K, V>>(
  self,
  before: store.Table<K, V, store.InMemory, By>,
  after: store.Table<K, V, store.InMemory, By>,
  recorded_on: readonly fn(V) -> Date,
) -> Bool {
  after.all_new_values(before, recorded_on, day => @first <= day <= @last)
}

// Together with `is_append_only`, this keeps a past day's view from changing.
fn is_in_order(before: State, after: State, today: Date) -> Bool {
  open = OpenDays {
    first: if after.is_live { today } else { before.last_recorded_on },
    last: after.last_recorded_on,
  }

  stays_closed =
    before.last_recorded_on <= after.last_recorded_on and (after.is_live or not before.is_live)

  stays_closed
    and open.cover(before.reports, after.reports, row => row.recorded_on)
    and open.cover(before.entries, after.entries, row => row.recorded_on)
    and open.cover(before.corrections, after.corrections, row => row.recorded_on)
    and open.cover(before.premiums, after.premiums, row => row.recorded_on)
}
