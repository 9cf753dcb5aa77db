// Steps for the proofs in losses.stet.
part of losses

// In order of date, the running total after a day's last entry is where that day ended.
proof fn day_ends_at(loss: Loss, by_date: [Entry], at: Int) {
  require is_permutation(by_date, loss.entries), 0 <= at < by_date.size
  require every i in 0..by_date.size { (by_date[i].date <= by_date[at].date) == (i <= at) }
  claim cents_at_end_of(loss, by_date[at].date) == by_date[..at + 1].sum(entry => entry.net().units)

  day = by_date[at].date
  permutation_sum(by_date, loss.entries, entry => if entry.date <= day {
    entry.net().units
  } else {
    0
  })

  sum_join(by_date[..at + 1], by_date[at + 1..], entry => if entry.date <= day {
    entry.net().units
  } else {
    0
  })
}

// A day ends where the last day with an entry did.
proof fn moves_only_with_entries(loss: Loss, day: Date) {
  claim cents_at_end_of(loss, day) == 0 or any entry in loss.entries {
    cents_at_end_of(loss, entry.date) == cents_at_end_of(loss, day)
  }

  if loss.entries.filter(entry => entry.date <= day).max_by(entry => entry.date) is some(latest) {
    prove cents_at_end_of(loss, latest.date) == cents_at_end_of(loss, day)
  }
}
