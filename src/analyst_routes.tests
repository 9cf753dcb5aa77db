import server/scenarios { anonymous, day, move_clock }
import ./scenes { analyst, estimate, payment, post, recovery, report, with_server }

with scenarios

test "a claim shows its payments less its recoveries" {
  with_server(() => {
    _ = post([
      report("PR/26/1", "office", "2026-05-01", "900"),
      payment("PR/26/1", "e1", "2026-06-01", "700.10"),
      payment("PR/26/1", "e2", "2026-07-01", "0.20"),
      recovery("PR/26/1", "e3", "2026-08-01", "100.05"),
      report("PR/26/10", "office", "2026-05-01"),
      payment("PR/26/10", "e1", "2026-06-01", "5"),
    ])

    expect analyst().get("/claims/PR%2F26%2F1").body
      == `{"as_of":"2027-03-01","claim_id":"PR/26/1","building_type":"office",`
        + `"loss_date":"2026-05-01","payments":700.30,"recoveries":100.05,"paid":600.25,`
        + `"estimate":900.00}`

    expect analyst().get("/claims/other").status() == 404
    expect anonymous().get("/claims/PR%2F26%2F1").status() == 401
  })
}

test "the estimate with the latest date counts, and then the last to arrive" {
  with_server(() => {
    _ = post([
      report("c1", "office", "2026-05-01"),
      estimate("c1", "z", "2026-08-01", "1"),
      estimate("c1", "b", "2026-08-01", "2"),
      estimate("c1", "a", "2026-08-01", "3"),
      estimate("c1", "y", "2026-07-01", "4"),
    ])

    expect analyst().get("/claims/c1").json_at("estimate") == "3.00"
  })
}

test "a past view of a claim leaves out what was recorded later, however it's dated" {
  with_server(() => {
    _ = post([report("c1", "office", "2026-05-01"), payment("c1", "e1", "2026-06-01", "10")])
    first_view = analyst().get("/claims/c1").body

    move_clock(day)
    _ = post([payment("c1", "e2", "2026-06-01", "20"), estimate("c1", "e3", "2026-06-01", "7")])
    expect analyst().get("/claims/c1?as_of=2027-03-01").body == first_view
    expect analyst().get("/claims/c1?as_of=2027-03-02").json_at("paid") == "30.00"
    expect analyst().get("/claims/c1?as_of=2027-02-28").status() == 404
    expect analyst().get("/claims/c1?as_of=2027-03-03").status() == 400
  })
}
