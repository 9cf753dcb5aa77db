import ./samples { june }

// It has 184 days in 2023, and 182 in 2024.
fn premium(building_type: Str, amount: Money, recorded_on: Date) -> Premium {
  Premium {
    is_refund: amount < 0,
    building_type,
    starts: Date { year: 2023, month: 7, day: 1 },
    ends: Date { year: 2024, month: 6, day: 30 },
    amount: amount.abs(),
    recorded_on,
  }
}

test "each type earns its own premiums less refunds, from the day that they were recorded" {
  var state = State {}
  state.premiums.insert("a", premium("barn", 3660, june(1)))
  state.premiums.insert("b", premium("barn", -366, june(2)))
  state.premiums.insert("c", premium("shop", 732, june(2)))

  first = Earnings.of(state, june(1))
  expect first.building_types() == ["barn"]
  expect first.earned("barn", 2023) == 1840 and first.earned("shop", 2023) == 0

  second = Earnings.of(state, june(2))
  expect List.filled_by(4, n => second.earned("barn", 2022 + n)) == [0, 1656, 1638, 0]
  expect second.earned("shop", 2024) == 364
}
