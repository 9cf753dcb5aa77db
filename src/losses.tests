// A claim's estimate, peak and low, and when they make it large.
import server/scenarios { Reply }
import ./scenes {
  analyst, each_of, end_of_2025, estimate, load, load_houses_and_fire, load_houses_and_shop,
  payment, post, post_history, recovery, report, with_server,
}

with scenarios

test "the estimate with the latest date counts, and then the last to arrive" {
  with_server(() => {
    _ = post([
      report("c1", "office", "2026-05-01"),
      estimate("c1", "z", "2026-08-01", "1"),
      estimate("c1", "b", "2026-08-01", "2"),
      estimate("c1", "a", "2026-08-01", "3"),
      estimate("c1", "y", "2026-07-01", "4"),
    ])

    expect analyst().get("/claims/c1").json_at("estimate") == "3.00"
  })
}

fn triangle_total(query: Str) -> Text { analyst().get("/triangle?{query}").json_at("latest_total") }

test "a claim is large by its estimate or its payments, as they were known at the time" {
  with_server(() => {
    _ = post_history("2026-06-01", [
      report("small", "office", "2026-01-01", "499999.99"),
      payment("small", "e1", "2026-02-01", "1"),
      report("grows", "office", "2026-01-01", "10"),
      payment("grows", "e1", "2026-02-01", "20"),
      report("overpaid", "office", "2026-01-01", "10"),
      payment("overpaid", "e1", "2026-02-01", "500000"),
    ])

    _ = post([estimate("grows", "e2", "2026-03-01", "500000")])
    expect triangle_total("losses=ordinary&as_of=2026-06-01") == "21.00"
    expect triangle_total("losses=ordinary") == "1.00"
    expect triangle_total("losses=large") == "500020.00"
    expect triangle_total("losses=large&large_from=500000.01") == "0.00"
    expect triangle_total("losses=all") == "500021.00"
    expect analyst().get("/triangle?large_from=0").status() == 400
  })
}

fn large_losses(reply: Reply) -> Text { reply.json_at("building_types.0.large_losses") }

fn fire_listed_with(paid: Str, peak_paid: Str, expected_cost: Str) -> Text {
  `[{"claim_id":"FIRE","loss_date":"2023-03-01",`
    + "\"paid\":{paid},\"peak_paid\":{peak_paid},\"lowest_paid\":0.00,"
    + "\"expected_cost\":{expected_cost}}]"
}

test "a large loss that's mostly recovered stays large, and shrinks no other year" {
  with_server(() => {
    load_houses_and_fire("100000", [
      payment("FIRE", "e0", "2023-06-01", "2000000"),
      recovery("FIRE", "e1", "2025-06-01", "1900000"),
    ])

    reply = end_of_2025("/projection")
    expect each_of(reply, "building_types.0.years", "costs.final_cost")
      == "60000.00 160000.00 60000.00 60000.00"
    expect reply.json_at("costs.final_cost") == "340000.00"
    expect each_of(reply, "building_types.0.steps", "factor") == "1.500000 1.000000 1.000000"
    expect each_of(reply, "building_types.0.steps", "paid_claims") == "120 80 40"
    expect large_losses(reply) == fire_listed_with("100000.00", "2000000.00", "100000.00")

    for (losses, total) in [
      ("all", "320000.00"),
      ("ordinary", "220000.00"),
      ("large", "100000.00"),
    ] {
      triangle = end_of_2025("/triangle?losses={losses}")
      expect triangle.json_at("latest_total") == total
    }
  })
}

test "a large loss that's wholly recovered is listed at no cost, if its peak was high enough" {
  with_server(() => {
    load_houses_and_fire("0", [
      payment("FIRE", "e0", "2023-06-01", "300000"),
      payment("FIRE", "e1", "2024-06-01", "200000"),
      recovery("FIRE", "e2", "2025-06-01", "500000"),
    ])

    reply = end_of_2025("/projection")
    expect large_losses(reply) == fire_listed_with("0.00", "500000.00", "0.00")
    expect reply.json_at("costs.final_cost") == "240000.00"

    a_cent_higher = end_of_2025("/projection?large_from=500000.01")
    expect large_losses(a_cent_higher) == "[]"
    expect a_cent_higher.json_at("costs.final_cost") == "144147.46"
  })
}

fn expect_nothing_large(final_cost: Str) {
  reply = end_of_2025("/projection")
  expect large_losses(reply) == "[]"
  expect reply.json_at("costs.final_cost") == final_cost
}

test "a wrong amount that's offset on its own date leaves no peak" {
  with_server(() => {
    load_houses_and_fire("6000", [
      payment("FIRE", "e0", "2023-06-01", "600000"),
      recovery("FIRE", "e1", "2023-06-01", "594000"),
    ])

    expect_nothing_large("245047.62")
  })
}

test "an offset lowers the peak only in views from the day that it was recorded" {
  with_server(() => {
    load_houses_and_fire("6000", [payment("FIRE", "e0", "2023-06-01", "600000")])
    expect post([recovery("FIRE", "e1", "2023-06-01", "594000")]).status() == 200

    reply = end_of_2025("/projection")
    expect large_losses(reply) == fire_listed_with("600000.00", "600000.00", "600000.00")
    expect reply.json_at("costs.final_cost") == "840000.00"
    expect large_losses(analyst().get("/projection")) == "[]"
  })
}

test "a peak goes by the entries' dates, and not by the order that they arrived" {
  with_server(() => {
    load_houses_and_fire("200000", [
      payment("FIRE", "e0", "2023-06-01", "300000"),
      payment("FIRE", "e1", "2024-06-01", "300000"),
      recovery("FIRE", "e2", "2024-01-10", "400000"),
    ])

    expect_nothing_large("416190.48")
  })
}

test "an estimate that was revised down doesn't keep a claim large" {
  with_server(() => {
    load_houses_and_fire("800000", [
      payment("FIRE", "e0", "2023-06-01", "6000"),
      estimate("FIRE", "e1", "2023-09-01", "6000"),
    ])

    expect_nothing_large("245047.62")
  })
}

fn expect_shop_fire_costs(expected_cost: Str, loss_ratio: Str) {
  expect end_of_2025("/projection").json_at("building_types.1.large_losses")
    == `[{"claim_id":"FIRE","loss_date":"2024-03-01","paid":10000.00,"peak_paid":800000.00,`
      + "\"lowest_paid\":0.00,\"expected_cost\":{expected_cost}}]"

  ratios = end_of_2025("/loss-ratios")
  expect ratios.text_at("building_types.0.building_type") == "shop"
  expect ratios.json_at("building_types.0.figures.loss_ratio") == loss_ratio
}

test "a recovery doesn't lower a large loss's cost until its estimate is revised" {
  with_server(() => {
    load_houses_and_shop()
    load([
      report("FIRE", "shop", "2024-03-01", "800000"),
      payment("FIRE", "e0", "2024-06-01", "800000"),
      recovery("FIRE", "e1", "2025-06-01", "790000"),
    ])

    expect_shop_fire_costs("800000.00", "27.3417")
    load([estimate("FIRE", "e2", "2025-06-01", "10000")])
    expect_shop_fire_costs("10000.00", "1.0083")
  })
}

// The house claim V, whose payments were never loaded.
fn load_bare_recovery(amount: Str) {
  load_houses_and_shop()
  load([report("V", "house", "2022-03-01", "0"), recovery("V", "e0", "2023-06-01", amount)])
}

fn expect_v_large(reply: Reply, paid: Str, lowest_paid: Str) {
  expect reply.json_at("costs.final_cost") == "258000.00"
  expect large_losses(reply)
    == `[{"claim_id":"V","loss_date":"2022-03-01",`
      + "\"paid\":{paid},\"peak_paid\":0.00,\"lowest_paid\":{lowest_paid},\"expected_cost\":0.00}]"
}

test "a huge recovery with no payment behind it is large, and spoils no type" {
  with_server(() => {
    load_bare_recovery("500000")
    expect_v_large(end_of_2025("/projection"), "-500000.00", "-500000.00")
    expect each_of(end_of_2025("/loss-ratios"), "building_types", "figures.loss_ratio")
      == "0.6750 0.6000"
    for (losses, total) in [
      ("ordinary", "238000.00"),
      ("large", "-500000.00"),
      ("all", "-262000.00"),
    ] {
      triangle = end_of_2025("/triangle?losses={losses}")
      expect triangle.json_at("latest_total") == total
    }

    a_cent_higher = "large_from=500000.01"
    projection = end_of_2025("/projection?{a_cent_higher}")
    expect large_losses(projection) == "[]" and projection.json_at("costs.final_cost") == "null"
    ratios = end_of_2025("/loss-ratios?{a_cent_higher}")
    expect each_of(ratios, "building_types", "figures.loss_ratio") == "null null"
    expect ratios.json_at("figures.ordinary_estimated") == "258000.00"
  })
}

test "a recovery that's paid for on its own date leaves no low" {
  with_server(() => {
    load_bare_recovery("500000")
    load([payment("V", "e1", "2023-06-01", "500000")])
    expect_nothing_large("258000.00")
  })
}

test "a recovery that's paid for a day later leaves a low" {
  with_server(() => {
    load_bare_recovery("500000")
    load([payment("V", "e1", "2023-06-02", "500000")])
    expect_v_large(end_of_2025("/projection"), "0.00", "-500000.00")
  })
}

test "a payment raises the low only in views from the day that it was recorded" {
  with_server(() => {
    load_bare_recovery("500000")
    expect post([payment("V", "e1", "2023-06-01", "500000")]).status() == 200
    expect_v_large(end_of_2025("/projection"), "-500000.00", "-500000.00")
    expect large_losses(analyst().get("/projection")) == "[]"
  })
}

test "a smaller recovery with no payment behind it is ordinary, until large_from is lowered" {
  with_server(() => {
    load_bare_recovery("50000")
    expect_nothing_large("191333.33")
    lowered = end_of_2025("/projection?large_from=50000")
    expect_v_large(lowered, "-50000.00", "-50000.00")
  })
}
