// Steps for the proofs in views.stet.
part of views

// A walk over a claim's entries has given `walked`, in order, and has still to give `left`.
spec fn is_walked_so_far(
  state: State,
  claim_id: Str,
  walked: [EntryRow],
  left: SpecMap<(Text, Text), Entry>,
) -> Bool {
  are_stored = every row in walked { row.0.0 == claim_id and state.entries.row(row.0) == row.1 }
  are_behind = every row in walked {
    every key: (Text, Text) { left.get(key) is none or row.0 < key }
  }

  misses_none = every row in state.entries.entries() {
    if row.0.0 == claim_id { walked.has(row) or left.get(row.0) is not none }
  }

  walked.strictly_sorted((a, b) => a.0 < b.0) and are_stored and are_behind and misses_none
}

// There's only one way to list the wanted rows in order.
proof fn same_rows<T: Exact>(
  listed: [T],
  rows: [T],
  before: fn(T, T) -> Bool,
  is_wanted: fn(T) -> Bool,
) {
  require listed.strictly_sorted(before), rows.strictly_sorted(before)
  require every row in listed { is_wanted(row) and rows.has(row) }
  require every row in rows {
    if is_wanted(row) { listed.has(row) }
  }

  claim identical(listed, rows.filter(is_wanted))

  same_members_sorted(listed, rows.filter(is_wanted), before)
}
