// The stored data, and the rules that every change to it follows.
import server/saved_state { Tx }
import server/store
import ./losses { Entry, Report }

const max_rows = 50_000_000

pub type State {
  pub reports: store.Table<Text, Report> = store.Table.new(max_rows: max_rows),  // by claim id
  // By claim id, and then by the entry's own.
  pub entries: store.Table<(Text, Text), Entry> = store.Table.new(max_rows: max_rows),
}

pub State is store.Tables

pub const database = saved_state.Database<State>.new()

pub State is saved_state.Stored {
  fn rules(before: State, after: State, edit tx: Tx) {
    State { reports, entries } = after

    is_append_only = reports.all_old_rows(before.reports, _ => false)
      and entries.all_old_rows(before.entries, _ => false)

    kept_append_only = tx.keeps_rule("nothing recorded is altered or removed", is_append_only)
    proved require kept_append_only

    // Otherwise the entry would have no cell in a triangle.
    has_claim = entries.all_changes(before.entries, (key, _, new_entry) => {
      entry = new_entry else return true
      reports.get(key.0) is some(report) and report.loss_date <= entry.date
    })

    kept_has_claim = tx.keeps_rule("an entry follows a reported loss", has_claim)
    proved require kept_has_claim
  }
}
