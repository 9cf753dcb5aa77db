// README.md's first run, with every figure that it gives.
import server/scenarios
import ./scenes {
  analyst, correction, each_of, end_of_2025, estimate, load, payment, post, premium, recovery,
  refund, report, with_server,
}

with scenarios

test "the first run gives what README.md says" {
  with_server(() => {
    load([
      report("A1", "office", "2024-03-01", "1400"),
      payment("A1", "1", "2024-06-01", "1000"),
      payment("A1", "2", "2025-02-01", "500"),
      report("B1", "shop", "2025-04-01", "250"),
      payment("B1", "1", "2025-05-01", "200"),
      premium("P1", "office", "2024-01-01", "2024-12-31", "1200"),
      premium("P2", "shop", "2025-01-01", "2026-12-31", "1200"),
      refund("R1", "shop", "2025-01-01", "2026-12-31", "200"),
    ])

    live = [recovery("A1", "3", "2025-11-01", "75.50"), estimate("B1", "2", "2026-01-05", "320")]
    expect post(live).int_at("recorded") == 2
    expect analyst().get("/triangle").json_at("latest_total") == "1624.50"

    projection = end_of_2025("/projection")
    expect each_of(projection, "building_types", "costs.final_cost") == "1500.00 300.00"
    expect projection.text_at("building_types.1.growth_pattern") == "borrowed"

    ratios = end_of_2025("/loss-ratios?from_year=2024")
    expect each_of(ratios, "building_types", "building_type") == `"office" "shop"`
    expect ratios.json_at("building_types.0.figures.cost") == "1500.00"
    expect ratios.json_at("building_types.0.figures.earned_premium") == "1200.00"
    expect ratios.json_at("building_types.0.figures.loss_ratio") == "1.2500"
    expect ratios.json_at("building_types.1.years")
      == `[{"loss_year":2025,"figures":{"earned_premium":500.00,"ordinary_paid":200.00,`
        + `"ordinary_estimated":250.00,"ordinary_cost":300.00,"large_expected":0.00,"cost":300.00,`
        + `"loss_ratio":0.6000,"ordinary_loss_ratio":0.6000}}]`

    expect post([correction("A1", "4", "shop", "2024-03-01")]).int_at("recorded") == 1
    expect analyst().get("/claims?claim_id=A1").text_at("building_type") == "shop"
    expect end_of_2025("/claims?claim_id=A1").text_at("building_type") == "office"
  })
}
