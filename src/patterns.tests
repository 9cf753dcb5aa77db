import json
import server/scenarios
import ./losses { Amount, Money }
import ./samples { step }
import ./scenes {
  analyst, each_of, end_of_2025, load, load_houses, payment, recovery, report, with_server,
}

with scenarios

fn evidence(from: Money, to: Money, paid_claims: Int) -> Evidence {
  Evidence { step: Step { from, to }, paid_claims }
}

// The portfolio triples in its first step, and doubles in its second.
fn choose(paid_years: Int, first: Evidence, second: Evidence) -> Pattern {
  portfolio = [evidence(100, 300, 500), evidence(100, 200, 500)]
  Pattern.choose(History { paid_years, evidence: [first, second] }, portfolio)
}

test "three years and thirty claims are just enough" {
  pattern = choose(3, evidence(10, 11, 30), evidence(10, 12, 30))
  expect pattern.label == :own
  expect pattern.steps_after(0).map(step => step.to) == [11, 12]
}

test "a group with two years borrows every step, however many claims it has" {
  pattern = choose(2, evidence(10, 11, 400), evidence(10, 12, 400))
  expect pattern.label == :borrowed
  expect pattern.steps_after(0).map(step => step.to) == [300, 200]
}

test "a step is borrowed if it has too few claims or can't be measured" {
  pattern = choose(9, evidence(10, 11, 30), each(evidence(10, 12, 29), evidence(10, 0, 30)))
  expect pattern.label == :partly_borrowed
  expect pattern.steps_after(0).map(step => step.to) == [11, 200]
}

test "a year takes only the steps that are ahead of it" {
  pattern = choose(3, evidence(10, 11, 30), evidence(10, 12, 30))
  expect pattern.steps_after(1) == [Step { from: 10, to: 12 }]
  expect pattern.steps_after(each(2, 3)).is_empty()
}

fn triangle_of(rows: [List<Int>]) -> Triangle {
  Triangle {
    rows: List.filled_by(rows.size, index => {
      Row { loss_year: 2000 + index, paid: rows[index].map(paid => Money(paid)) }
    }),
  }
}

// No step here is thinner than another, so only a gap can end them early.
fn steps_of(triangle: Triangle) -> List<Step> {
  measured = measure_to_end(triangle.rows.size, elapsed => Evidence {
    step: Step.measure(triangle, elapsed),
    paid_claims: 1,
  })

  measured.map(each_step => each_step.step)
}

// The Reinsurance Association of America's triangle, and its reserves as Mack (1994) gives them.
test "the RAA triangle gives its published reserves" {
  triangle = triangle_of([
    [5012, 8269, 10907, 11805, 13539, 16181, 18009, 18608, 18662, 18834],
    [106, 4285, 5396, 10666, 13782, 15599, 15496, 16169, 16704],
    [3410, 8992, 13873, 16141, 18735, 22214, 22863, 23466],
    [5655, 11555, 15766, 21266, 23425, 26083, 27067],
    [1092, 9565, 15836, 22169, 25955, 26180],
    [1513, 6445, 11702, 12935, 15852],
    [557, 4020, 10946, 12314],
    [1351, 6947, 13112],
    [3133, 5395],
    [2063],
  ])

  steps = steps_of(triangle)
  reserves = triangle.rows.map(row => {
    cost =
      growth.grow(row.latest(), steps[row.paid.size - 1..]) else panic("every step is measurable")
    (cost - row.latest()).to_int(:half_even)
  })

  expect reserves == [0, 154, 617, 1636, 2747, 3649, 5435, 10907, 10650, 16339]
}

test "a stray old claim doesn't leave a gap in the steps" {
  triangle = triangle_of([[0, 0, 0, 9, 9], [0, 0, 0, 0], [0, 0, 0], [10, 20], [5]])
  expect steps_of(triangle) == [step(10, 20)]
}

test "early steps that can't be measured are kept, so young years aren't taken as finished" {
  expect steps_of(triangle_of([[0, 10, 15], [0, 20], [1]])) == [step(0, 30), step(10, 15)]
  expect steps_of(triangle_of([[10]])) == [step(0, 0)]
}

fn kept(paid_claims: [Int]) -> List<Int> {
  measured = measure_to_end(paid_claims.size + 1, elapsed => evidence(10, 11, paid_claims[elapsed]))
  measured.map(each_step => each_step.paid_claims)
}

test "the portfolio's pattern ends at a thin step, even if a later one has enough claims" {
  expect kept([0, 29, 30, 29, 500]) == [0, 29, 30]
}

test "a portfolio that never has thirty paid claims keeps every step" {
  expect kept([29, 1, 0]) == [29, 1, 0]
}

// House claims from 2021, which are paid `first` at once and `late` four years on.
fn load_old_claims(count: Size, first: Str, late: Str) {
  for number in 0..count {
    id = "old-{number}"
    load([
      report(id, "house", "2021-11-01"),
      payment(id, "e0", "2021-12-01", first),
      payment(id, "e1", "2025-10-01", late),
    ])
  }
}

test "one old claim's late payment counts in its own year, and multiplies no other" {
  with_server(() => {
    load_houses()
    expect end_of_2025("/projection").json_at("costs.final_cost") == "240000.00"

    load_old_claims(1, "500", "45000")
    reply = end_of_2025("/projection")
    expect reply.json_at("costs.final_cost") == "285417.01"
    expect each_of(reply, "building_types.0.years", "costs.final_cost")
      == "45500.00 60000.00 60000.00 60000.00 59917.01"
    expect each_of(reply, "building_types.0.steps", "factor") == "1.497925 1.000000 1.000000"
    expect each_of(reply, "building_types.0.steps", "paid_claims") == "121 81 41"
    expect reply.text_at("building_types.0.growth_pattern") == "own"
    expect end_of_2025("/triangle").json_at("latest_total") == "265500.00"
  })
}

test "one old claim's late recovery shrinks no other year" {
  with_server(() => {
    load_houses()
    load([
      report("old", "house", "2021-11-01"),
      payment("old", "e0", "2021-12-01", "10000"),
      recovery("old", "e1", "2025-10-01", "9000"),
    ])

    reply = end_of_2025("/projection")
    expect reply.json_at("costs.final_cost") == "239461.54"
    expect each_of(reply, "building_types.0.years", "costs.final_cost")
      == "1000.00 60000.00 60000.00 60000.00 58461.54"
    expect each_of(reply, "building_types.0.steps", "paid_claims") == "121 81 41"
  })
}

test "thirty old claims are enough for a step" {
  with_server(() => {
    load_houses()
    load_old_claims(30, "1000", "100")
    reply = end_of_2025("/projection")
    expect reply.json_at("costs.final_cost") == "292600.00"
    expect each_of(reply, "building_types.0.steps", "factor")
      == "1.400000 1.000000 1.000000 1.100000"
  })
}

test "twenty-nine old claims are too few for a step" {
  with_server(() => {
    load_houses()
    load_old_claims(29, "1000", "100")
    reply = end_of_2025("/projection")
    expect reply.json_at("costs.final_cost") == "268007.38"
    expect each_of(reply, "building_types.0.years", "costs.final_cost")
      == "31900.00 60000.00 60000.00 60000.00 56107.38"
    expect each_of(reply, "building_types.0.steps", "paid_claims") == "149 109 69"
  })
}

test "a January view's thin first step doesn't end the pattern" {
  with_server(() => {
    load_houses()
    load_old_claims(1, "500", "45000")
    reply = analyst().get("/projection?as_of=2026-01-09")
    expect reply.json_at("costs.final_cost") == "285417.01"
    expect each_of(reply, "building_types.0.steps", "factor") == "null 1.497925 1.000000 1.000000"
    expect each_of(reply, "building_types.0.steps", "paid_claims") == "0 121 81 41"
  })
}

test "a group doesn't borrow a step that one old claim has shown" {
  with_server(() => {
    load_houses()
    load_old_claims(1, "500", "45000")
    load([report("shop", "shop", "2025-04-01", "250"), payment("shop", "e0", "2025-05-01", "200")])
    reply = end_of_2025("/projection")
    expect reply.json_at("building_types.1.costs.final_cost") == "299.59"
    expect reply.text_at("building_types.1.growth_pattern") == "borrowed"
    expect each_of(reply, "building_types.1.steps", "factor") == "1.497925 1.000000 1.000000"
    expect each_of(reply, "building_types.1.steps", "paid_claims") == "121 81 41"
  })
}

type OldYear = Int where 2015 <= it <= 2021
data OldClaim { loss_year: OldYear, is_house: Bool, first: Amount, late: Amount, is_recovery: Bool }
type TooFew = List<OldClaim> where 1 <= it.size < 30

// No claim is large here, so any amount can reach the pattern.
fn ordinary_cost() -> Money {
  reply = end_of_2025("/projection?large_from=3000000000")
  json.decode<Money>(reply.json_at("costs.final_cost"))
}

test "late money on a few old claims changes the final cost by just that much" (claims: TooFew) {
  with_server(() => {
    load_houses()
    var reports = List<Text>(), late_entries = List<Text>(), late_total = Money(0)
    for number, old_claim in claims {
      id = "old-{number}"
      year = old_claim.loss_year
      reports.push(report(id, if old_claim.is_house { "house" } else { "shop" }, "{year}-11-01"))
      reports.push(payment(id, "e0", "{year}-12-01", "{old_claim.first}"))
      if old_claim.is_recovery {
        late_entries.push(recovery(id, "e1", "2025-10-01", "{old_claim.late}"))
        late_total -= old_claim.late
      } else {
        late_entries.push(payment(id, "e1", "2025-10-01", "{old_claim.late}"))
        late_total += old_claim.late
      }
    }

    load(reports)
    cost_before = ordinary_cost()
    load(late_entries)
    expect ordinary_cost() == cost_before + late_total
  })
}

test "books that never reach thirty paid claims use the steps that they have" {
  with_server(() => {
    load([
      report("A1", "office", "2024-03-01", "1400"),
      payment("A1", "1", "2024-06-01", "1000"),
      payment("A1", "2", "2025-02-01", "500"),
      report("B1", "shop", "2025-04-01", "250"),
      payment("B1", "1", "2025-05-01", "200"),
    ])

    expect end_of_2025("/projection").json_at("building_types.1.costs.final_cost") == "300.00"
  })
}
