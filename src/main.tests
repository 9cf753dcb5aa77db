// Who may call the service.
import server/scenarios { anonymous }
import ./scenes { analyst, batch, claims_system, post_history, report, with_server }

with scenarios

test "only the claims system can post" {
  with_server(() => {
    body = batch([report("c1", "office", "2026-05-01")])
    expect anonymous().post("/postings", body).status() == 401
    forger = anonymous().with_header("authorization", "Bearer [REDACTED]")
    expect forger.post("/postings", body).status() == 401
    expect analyst().post("/postings", body).status() == 403
    expect analyst().post("/history", body).status() == 403
  })
}

test "every route but the health check needs a token that was issued" {
  with_server(() => {
    postings = [report("c1", "office", "2026-05-01")]
    expect post_history("2026-06-01", postings).status() == 200
    forger = anonymous().with_header("authorization", "Bearer [REDACTED]")
    for stranger in [anonymous(), forger] {
      for path in ["/postings", "/history"] {
        expect stranger.post(path, batch(postings)).status() == 401
      }

      for path in [
        "/triangle", "/projection", "/loss-ratios", "/claims/c1", "/claims/other",
        "/claims?claim_id=c1",
      ] {
        expect stranger.get(path).status() == 401
      }
    }

    for caller in [analyst(), claims_system()] {
      for path in [
        "/triangle", "/projection", "/loss-ratios", "/claims/c1", "/claims?claim_id=c1",
      ] {
        expect caller.get(path).status() == 200
      }
    }

    expect anonymous().get("/healthz").status() == 200
  })
}

test "the service won't start if an analyst has the claims system's token" {
  shared_token = [
    "CLAIMS_SYSTEM_TOKENS=claims:one-token-0123456789", "ANALYST_TOKENS=ann:one-token-0123456789",
  ]
  scenarios.run(main, autostart: false, settings: shared_token, () => {
    ended = scenarios.run_command("")
    expect ended.exit_code == 2 and ended.stderr.contains("in CLAIMS_SYSTEM_TOKENS too")
  })
}
