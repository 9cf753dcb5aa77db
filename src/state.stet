// The stored data, and the rules that every change to it follows.
import server/saved_state { Tx }
import server/store
import ./losses { Report }

const max_rows = 50_000_000

pub type State {
  pub reports: store.Table<Text, Report> = store.Table.new(max_rows: max_rows),  // by claim id
}

pub State is store.Tables

pub const database = saved_state.Database<State>.new()

pub State is saved_state.Stored {
  fn rules(before: State, after: State, edit tx: Tx) {
    State { reports } = after

    is_append_only = reports.all_old_rows(before.reports, _ => false)
    kept_append_only = tx.keeps_rule("nothing recorded is altered or removed", is_append_only)
    proved require kept_append_only
  }
}
