// Steps for the proofs in views.stet.
part of views

// A walk over a claim's entries has given `walked`, in order, and has still to give `left`.
spec fn is_walked_so_far(
  state: State,
  claim_id: Str,
  walked: [EntryRow],
  left: SpecMap<(Text, Text), Entry>,
) -> Bool {
  are_stored = every row in walked { row.0.0 == claim_id and state.entries.row(row.0) == row.1 }
  are_behind = every row in walked {
    every key: (Text, Text) { left.get(key) is none or row.0 < key }
  }

  misses_none = every row in state.entries.entries() {
    if row.0.0 == claim_id { walked.has(row) or left.get(row.0) is not none }
  }

  walked.strictly_sorted((a, b) => a.0 < b.0) and are_stored and are_behind and misses_none
}

// There's only one way to list the wanted rows in order.
proof fn same_rows<T: Exact>(
  listed: [T],
  rows: [T],
  before: fn(T, T) -> Bool,
  is_wanted: fn(T) -> Bool,
) {
  require listed.strictly_sorted(before), rows.strictly_sorted(before)
  require every row in listed { is_wanted(row) and rows.has(row) }
  require every row in rows {
    if is_wanted(row) { listed.has(row) }
  }

  claim identical(listed, rows.filter(is_wanted))

  same_members_sorted(listed, rows.filter(is_wanted), before)
}

proof fn same_book(first: [Loss], second: [Loss], a: State, b: State, day: Date) {
  require agree_up_to(a, b, day), is_whole_book(first, a, day), is_whole_book(second, b, day)
  claim first == second

  same_reports(a, b, day)
  prove first.size == second.size
  prove every i in 0..first.size { first[i] == second[i] } by {
    prove first.map(loss => loss.claim_id)[i] == second.map(loss => loss.claim_id)[i]
    prove reported_by(a.reports.entries(), day).has(first[i].claim_id)
    same_correction(a, b, day, first[i].claim_id)
    prove first[i].report == second[i].report
    same_entries(a, b, day, first[i].claim_id)
  }
}

proof fn same_reports(a: State, b: State, day: Date) {
  require agree_up_to(a, b, day)
  claim reported_by(a.reports.entries(), day) == reported_by(b.reports.entries(), day)

  known = a.reports.entries().filter(row => row.1.recorded_on <= day)
  prove every row in known { b.reports.row(row.0) == row.1 }
  prove every row in b.reports.entries() {
    if row.1.recorded_on <= day {
      a.reports.row(row.0) == row.1 and a.reports.entries().has(row)
    }
  }

  same_rows(known, b.reports.entries(), (x, y) => x.0 < y.0, row => row.1.recorded_on <= day)
}

proof fn same_correction(a: State, b: State, day: Date, claim_id: Str) {
  require agree_up_to(a, b, day)
  claim last_known(a.corrections, claim_id, day) == last_known(b.corrections, claim_id, day)
}

proof fn same_entries(a: State, b: State, day: Date, claim_id: Str) {
  require agree_up_to(a, b, day)
  claim entries_of(a, claim_id).filter(entry => entry.recorded_on <= day)
    == entries_of(b, claim_id).filter(entry => entry.recorded_on <= day)

  known = a.entries.entries().filter(row => row.0.0 == claim_id and row.1.recorded_on <= day)
  prove every row in known { b.entries.row(row.0) == row.1 }
  prove every row in b.entries.entries() {
    if row.1.recorded_on <= day {
      a.entries.row(row.0) == row.1 and a.entries.entries().has(row)
    }
  }

  same_rows(
    known,
    b.entries.entries(),
    (x, y) => x.0 < y.0,
    row => row.0.0 == claim_id and row.1.recorded_on <= day,
  )
  one_filter(a.entries.entries(), claim_id, day)
  one_filter(b.entries.entries(), claim_id, day)
}

proof fn one_filter(rows: [EntryRow], claim_id: Str, day: Date) {
  claim rows
      .filter(row => row.0.0 == claim_id)
      .map(row => row.1)
      .filter(entry => entry.recorded_on <= day)
    == rows.filter(row => row.0.0 == claim_id and row.1.recorded_on <= day).map(row => row.1)
}

proof fn book_adds_up(losses: [Loss], state: State, day: Date, kind: Kind) {
  require is_whole_book(losses, state, day), state.is_chronological()
  claim losses.sum(loss => cents(loss, kind)) == stored_cents(state, kind, day)

  rows = state.entries.entries()
  ids = reported_by(state.reports.entries(), day)
  prove ids.all_distinct(id => id)
  prove every i in 0..losses.size { losses[i].claim_id == ids[i] }
  prove losses.all_distinct(loss => loss.claim_id)
  prove every row in rows {
    if row.1.recorded_on <= day { losses.count(loss => loss.claim_id == row.0.0) == 1 }
  } by {
    prove ids.has(row.0.0)
    just_one(losses, loss => loss.claim_id, row.0.0)
  }

  prove every loss in losses {
    cents(loss, kind)
      == rows.sum(row => if loss.claim_id == row.0.0 { cents_by(row.1, kind, day) } else { 0 })
  }

  sum_by_keys(
    rows,
    row => cents_by(row.1, kind, day),
    losses,
    loss => cents(loss, kind),
    (row, loss) => loss.claim_id == row.0.0,
  )
}
