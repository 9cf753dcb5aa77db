// Each test breaks a rule in `State.rules` on purpose, so that it's noticed if one is weakened.
import time { Date }
import ./corrections { Correction }
import ./losses { Reference }
import ./samples { june }

fn payment(date: Date) -> Entry {
  Entry { kind: :payment, date, amount: 5, recorded_on: june(20), position: 0 }
}

fn correction(id: Reference, loss_date: Date, recorded_on: Date = june(20)) -> Correction {
  Correction { id, building_type: "shop", loss_date, recorded_on }
}

fn premium(recorded_on: Date) -> Premium {
  Premium {
    is_refund: false,
    building_type: "office",
    starts: june(1),
    ends: june(30),
    amount: 5,
    recorded_on,
  }
}

// Returns whether the rules allow this change to books that have one claim, one payment, one
// correction and one premium.
fn allows(is_live: Bool = true, change: fn(edit State)) -> Bool {
  var before = State { last_recorded_on: june(15), is_live }
  before.reports.insert("c1", Report {
    building_type: "office",
    loss_date: june(10),
    estimate: 5,
    recorded_on: june(20),
  })

  before.entries.insert(("c1", "e1"), payment(june(10)))
  before.corrections.insert(("c1", 0), correction("k1", june(10)))
  before.premiums.insert("p1", premium(june(15)))
  var after = copy before, tx = saved_state.fake_tx("", june(20).start_of_day())
  after.last_recorded_on = june(20)
  change(edit after)
  saved_state.run_rules(before, after, edit tx)
  tx.broken_rule is none
}

test "nothing recorded is altered or removed" {
  expect not allows(state => state.reports.remove("c1"))
  expect not allows(state => state.entries.remove(("c1", "e1")))
  expect not allows(state => state.entries.put(("c1", "e1"), payment(june(11))))
  expect not allows(state => state.corrections.remove(("c1", 0)))
  expect not allows(state => state.corrections.put(("c1", 0), correction("k1", june(9))))
  expect not allows(state => state.premiums.remove("p1"))
  expect not allows(state => state.premiums.put("p1", Premium { ..premium(june(15)), amount: 6 }))
}

test "an entry follows a reported loss" {
  expect allows(state => state.entries.insert(("c1", "e2"), payment(june(10))))
  expect not allows(state => state.entries.insert(("c1", "e2"), payment(june(9))))
  expect not allows(state => state.entries.insert(("c2", "e2"), payment(june(10))))
}

test "nothing is recorded on a day that's closed" {
  backdated = Entry { ..payment(june(10)), recorded_on: june(19) }
  expect not allows(state => state.entries.insert(("c1", "e2"), backdated))

  report = Report { building_type: "shop", loss_date: june(1), estimate: 0, recorded_on: june(19) }
  expect not allows(state => state.reports.insert("c2", report))
  expect not allows(state => { state.last_recorded_on = june(14) })
  expect not allows(state => { state.is_live = false })
}

test "history may be recorded on a past day, but the first live posting may not" {
  past = Entry { ..payment(june(10)), recorded_on: june(19) }
  expect allows(is_live: false, state => state.entries.insert(("c1", "e2"), past))
  expect not allows(is_live: false, state => {
    state.entries.insert(("c1", "e2"), past)
    state.is_live = true
  })
}

test "nothing is recorded on a day that hasn't come" {
  expect not allows(is_live: each(false, true), state => { state.last_recorded_on = june(21) })

  early = Entry { ..payment(june(10)), recorded_on: june(21) }
  expect not allows(state => state.entries.insert(("c1", "e2"), early))
}

test "a premium is recorded on a day that's open, and has come" {
  expect allows(state => state.premiums.insert("p2", premium(june(20))))
  expect allows(is_live: false, state => state.premiums.insert("p2", premium(june(19))))
  expect not allows(state => state.premiums.insert("p2", premium(june(each(19, 21)))))
}

test "a correction follows a report, on a day that's open and has come" {
  expect allows(state => state.corrections.insert(("c1", 1), correction("k2", june(9))))
  expect not allows(state => state.corrections.insert(("c2", 0), correction("k2", june(9))))

  off_day = correction("k2", june(9), recorded_on: june(each(19, 21)))
  expect not allows(state => state.corrections.insert(("c1", 1), off_day))
}

test "an entry is held to the corrected loss date" {
  expect allows(state => {
    state.corrections.insert(("c1", 1), correction("k2", june(8)))
    state.entries.insert(("c1", "e2"), payment(june(8)))
  })

  expect not allows(state => {
    report = Report {
      building_type: "shop",
      loss_date: june(1),
      estimate: 0,
      recorded_on: june(20),
    }

    state.reports.insert("c2", report)
    state.corrections.insert(("c2", 0), correction("k1", june(5)))
    state.entries.insert(("c2", "e1"), payment(june(4)))
  })
}

test "a loss isn't moved past an entry" {
  expect not allows(state => state.corrections.insert(("c1", 1), correction("k2", june(11))))
  expect not allows(state => {
    state.corrections.insert(("c1", 1), correction("k2", june(9)))
    state.corrections.insert(("c1", 2), correction("k3", june(11)))
  })
}
