import server/scenarios { anonymous }
import ./scenes { analyst, load_three_years, payment, post_history, report, with_server }

with scenarios

test "at a year's end, the triangle's columns are calendar years" {
  with_server(() => {
    load_three_years()
    expect analyst().get("/triangle?as_of=2025-12-31").body
      == `{"as_of":"2025-12-31","rows":[{"loss_year":2023,"paid":[150.25,150.25,130.25]},`
        + `{"loss_year":2024,"paid":[0.00,0.00]},{"loss_year":2025,"paid":[7.00]}],`
        + `"latest_total":137.25,"payments":157.25,"recoveries":20.00}`
  })
}

test "within a year, each column ends on the view's anniversary" {
  with_server(() => {
    load_three_years()
    reply = analyst().get("/triangle?as_of=2026-06-30&building_type=office")
    expect reply.json_at("rows.0.paid") == "[100.00,150.25,130.25,130.25]"
    expect reply.json_at("latest_total") == "130.25"
  })
}

test "as of 29 February, a column of another year ends with the 28th" {
  with_server(() => {
    _ = post_history("2024-02-29", [
      report("c1", "office", "2023-01-10", "200"),
      payment("c1", "e1", "2023-02-28", "100"),
      payment("c1", "e2", "2023-03-01", "10"),
      payment("c1", "e3", "2024-02-29", "1"),
    ])

    expect analyst().get("/triangle?as_of=2024-02-29").json_at("rows.0")
      == `{"loss_year":2023,"paid":[100.00,111.00]}`
    expect analyst().get("/triangle?as_of=2025-02-28").json_at("rows.0")
      == `{"loss_year":2023,"paid":[100.00,110.00,111.00]}`
  })
}

test "a triangle is empty before anything was recorded" {
  with_server(() => {
    load_three_years()
    expect analyst().get("/triangle?as_of=2025-12-30").json_at("rows") == "[]"
    expect anonymous().get("/triangle").status() == 401
  })
}
