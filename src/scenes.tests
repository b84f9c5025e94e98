// Helpers for the tests that run the real server on a simulated network, disk and clock.
import json
import server/scenarios { Reply, TestClient, as_user }
import ./feature { Feature }

const team_token = "the-team's-token-for-tests"

pub const settings: List<Str> = ["TEAM_TOKENS=tess:the-team's-token-for-tests"]

pub fn team() -> TestClient {
  as_user("tess").with_header("authorization", "Bearer {team_token}")
}

// Reads "charges" as a call, and "charges.source" as one of its fields.
pub fn feature_named(name: Str) -> Feature {
  (call, field) = name.cut('.')
  Feature { call, field }
}

pub fn retire(name: Str, replacement: Str, on: Str = "2027-09-01") -> Reply {
  body = json.object()
    .put("feature", feature_named(name))
    .put("replacement", feature_named(replacement))
    .put("retires_on", on)

  team().post("/retirements", body.finish())
}
