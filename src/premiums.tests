import server/scenarios { kill, start }
import ./scenes {
  expect_refusal, post, post_history, premium, premium_for, refund, refund_for, report, with_server,
}

with scenarios

test "a premium or a refund survives a crash, and isn't recorded twice" {
  with_server(() => {
    postings = [premium_for(2025, "shop", "1200"), refund_for(2025, "shop", "200")]
    expect post_history("2025-12-31", postings).body == `{"recorded":2,"repeated":0}`
    kill()
    start([])
    expect post(postings).body == `{"recorded":0,"repeated":2}`
  })
}

test "premiums and refunds share one set of ids, apart from claims'" {
  with_server(() => {
    _ = post([report("P1", "shop", "2025-03-01")])
    expect post([premium("P1", "shop", "2025-07-01", "2026-06-30", "1200")]).int_at("recorded") == 1

    others = [
      premium("P1", "shop", "2025-07-01", "2026-06-30", "1200.01"),
      premium("P1", "barn", "2025-07-01", "2026-06-30", "1200"),
      premium("P1", "shop", "2025-07-02", "2026-06-30", "1200"),
      premium("P1", "shop", "2025-07-01", "2026-06-29", "1200"),
      premium("P1", "shop", "2025-07-01", "2025-06-30", "1200"),
      refund("P1", "shop", "2025-07-01", "2026-06-30", "1200"),
    ]

    for other in others { expect_refusal(post([other]), 409, "id_taken") }
  })
}

test "cover is 1 to 3,660 days long, or nothing in its batch is saved" {
  with_server(() => {
    good = [
      premium("shortest", "shop", "2025-03-01", "2025-03-01", "1"),
      premium("longest", "shop", "2030-01-01", "2040-01-08", "1"),
      refund("first", "shop", "1950-01-01", "1950-01-01", "0"),
      refund("last", "shop", "9999-01-01", "9999-12-31", "1000000000"),
    ]

    bad_dates = [
      ("2025-03-02", "2025-03-01"),
      ("2030-01-01", "2040-01-09"),
      ("9999-12-31", "0000-01-01"),
    ]
    for (starts, ends) in bad_dates {
      for bad in [
        premium("P1", "shop", starts, ends, "1"),
        refund("P1", "shop", starts, ends, "1"),
      ] {
        reply = post([good[0], good[1], bad])
        expect_refusal(reply, 422, "bad_cover")
        expect reply.text_at("field") == "postings[2]"
      }
    }

    expect post(good).body == `{"recorded":4,"repeated":0}`
  })
}

test "a malformed premium is refused" {
  with_server(() => {
    malformed = [
      premium("P 1", "shop", "2025-01-01", "2025-12-31", "1"),
      premium("P1", "Shop", "2025-01-01", "2025-12-31", "1"),
      premium("P1", "shop", "1949-12-31", "1950-12-30", "1"),
      premium("P1", "shop", "2025-01-01", "2025-02-29", "1"),
      premium_for(2025, "shop", "-1"),
      premium_for(2025, "shop", "0.005"),
      premium_for(2025, "shop", "1000000000.01"),
    ]

    for posting in malformed { expect post([posting]).status() == 400 }
  })
}

test "premiums are loaded in order, and a live one closes history" {
  with_server(() => {
    expect post_history("2025-12-31", [premium_for(2025, "shop", "1")]).status() == 200
    late = [premium_for(2024, "shop", "1")]
    expect_refusal(post_history("2025-12-30", late), 409, "history_out_of_order")

    expect post([premium_for(2026, "shop", "1")]).status() == 200
    for posting in [late[0], report("c1", "shop", "2025-03-01")] {
      expect_refusal(post_history("2027-03-01", [posting]), 409, "history_closed")
    }
  })
}

test "premiums and reports share the 500 building types" {
  with_server(() => {
    expect post(List.filled_by(499, n => premium_for(2025, "type-{n}", "1"))).status() == 200
    expect post([report("c1", "shop", "2025-03-01")]).status() == 200
    for posting in [refund_for(2025, "barn", "1"), report("c2", "barn", "2025-03-01")] {
      expect_refusal(post([posting]), 422, "too_many_types")
    }

    expect post([premium_for(2025, "shop", "1"), report("c2", "type-7", "2025-03-01")]).status()
      == 200
  })
}

fn covering(starts: Str, ends: Str, amount: Amount, is_refund: Bool = false) -> Premium {
  Premium {
    is_refund,
    building_type: "barn",
    starts: Date.parse(starts) else panic("that's a date"),
    ends: Date.parse(ends) else panic("that's a date"),
    amount,
    recorded_on: Date { year: 2025, month: 12, day: 31 },
  }
}

fn Premium.parts(self, first_year: Int, count: Size) -> List<Money> {
  List.filled_by(count, n => @earned_in(first_year + n))
}

test "a premium is earned by the day, and a refund likewise" {
  expect covering("2023-07-01", "2024-06-30", 1000).parts(2022, 4) == [0, 502.73, 497.27, 0]
  expect covering("2023-07-01", "2024-06-30", 1000, is_refund: true).parts(2023, 2)
    == [-502.73, -497.27]
  expect covering("9999-12-31", "9999-12-31", 7).parts(9998, 3) == [0, 7, 0]
}

test "what's earned so far is rounded, with ties to the even cent" {
  expect covering("2024-12-31", "2025-01-01", 0.05).parts(2024, 2) == [0.02, 0.03]
  expect covering("2024-12-31", "2025-01-01", 0.07).parts(2024, 2) == [0.04, 0.03]
  expect covering("2021-01-01", "2023-12-31", 1).parts(2021, 3) == [0.33, 0.34, 0.33]
}
