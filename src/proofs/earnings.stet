// Steps for the proofs in earnings.stet.
part of earnings

type PremiumRow = (Text, Premium)

// A walk over the premiums has given `walked`, in order, and has still to give `left`.
spec fn is_walked_so_far(state: State, walked: [PremiumRow], left: SpecMap<Text, Premium>) -> Bool {
  are_stored = every row in walked { state.premiums.row(row.0) == row.1 }
  are_behind = every row in walked {
    every id: Text { left.get(id) is none or row.0 < id }
  }

  misses_none = every row in state.premiums.entries() {
    walked.has(row) or left.get(row.0) is not none
  }

  walked.strictly_sorted((a, b) => a.0 < b.0) and are_stored and are_behind and misses_none
}

spec fn known_by(state: State, day: Date) -> [PremiumRow] {
  state.premiums.entries().filter(row => row.1.recorded_on <= day)
}

proof fn same_premiums(a: State, b: State, day: Date) {
  require agree_up_to(a, b, day)
  claim identical(known_by(a, day), known_by(b, day))

  prove every row in known_by(a, day) {
    b.premiums.row(row.0) == row.1 and b.premiums.entries().has(row)
  }

  prove every row in known_by(b, day) {
    a.premiums.row(row.0) == row.1 and a.premiums.entries().has(row)
  }

  same_members_sorted(known_by(a, day), known_by(b, day), (x, y) => x.0 < y.0)
}

proof fn only_known_count(state: State, day: Date, building_type: Str, year: Int) {
  claim stored_cents(state, day, building_type, year)
    == known_by(state, day).sum(row => cents_for(row.1, building_type, year))
}
