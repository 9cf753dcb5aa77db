// Lemmas that several modules' proofs use.

// If each item belongs to just one part, the parts' subtotals add up to the items' total.
pub proof fn sum_by_keys<T: Exact, P: Exact>(
  items: [T],
  amount: fn(T) -> Int,
  parts: [P],
  subtotal: fn(P) -> Int,
  belongs: fn(T, P) -> Bool,
) {
  require every part in parts {
    subtotal(part) == items.sum(item => if belongs(item, part) { amount(item) } else { 0 })
  }

  require every item in items {
    amount(item) == 0 or parts.count(part => belongs(item, part)) == 1
  }

  claim parts.sum(subtotal) == items.sum(amount)

  sum_by_rows_or_columns(
    parts,
    items,
    (part, item) => if belongs(item, part) { amount(item) } else { 0 },
    subtotal,
    amount,
  )
}

// Distinct keys name at most one part each.
pub proof fn just_one<P: Exact, K: Exact>(parts: [P], key: fn(P) -> K, wanted: K) {
  require parts.all_distinct(key), any part in parts { key(part) == wanted }
  claim parts.count(part => key(part) == wanted) == 1
}
