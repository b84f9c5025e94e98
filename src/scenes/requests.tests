// The clients that scenes use, and the changes that they ask for.
import json
import time { Date }
import server/scenarios { Reply, TestClient, as_user }
import ../feature { Feature }
import ../model { Row }

pub const settings: List<Str> = [
  "TEAM_TOKENS=tess:team-token-for-tests",
  "COLLECTOR_TOKENS=nightly:collector-token-for-tests",
]

pub fn with_token(name: Str, token: Str) -> TestClient {
  as_user(name).with_header("authorization", "Bearer {token}")
}

pub fn team() -> TestClient { with_token("tess", "team-token-for-tests") }

pub fn collector() -> TestClient { with_token("nightly", "collector-token-for-tests") }

// Reads "charges" as a call, and "charges.source" as one of its fields.
pub fn feature_named(name: Str) -> Feature {
  (call, field) = name.cut('.')
  Feature { call, field }
}

pub fn features_named(names: [Str]) -> List<Feature> { names.map(name => feature_named(name)) }

pub fn retire(
  name: Str,
  replacement: Str,
  on: Str = "2027-09-01",
  guidance: Str? = none,
  alternatives: [Str] = [],
) -> Reply {
  var body = json.object()
    .put("feature", feature_named(name))
    .put("replacement", feature_named(replacement))
    .put("retires_on", on)

  if guidance is some(text) { body = body.put("guidance", text) }
  if not alternatives.is_empty() {
    body = body.put("alternatives", features_named(alternatives))
  }

  team().post("/retirements", body.finish())
}

// The path of the retirement that was just posted.
pub fn path_of(posted: Reply) -> Text { "/retirements/{posted.text_at("id")}" }

// Corrects the retirement's alternatives.
pub fn offer(path: Str, names: [Str]) -> Reply {
  team().patch(path, json.object().put("alternatives", features_named(names)).finish())
}

pub fn upload_rows(day: Str, rows: [Row]) -> Reply {
  collector().post("/days/{day}/counts", json.object().put("counts", rows).finish())
}

// Uploads one count for each pair of a merchant and a feature's name.
pub fn upload(day: Str, uses: [(Str, Str)], count: Int = 1) -> Reply {
  upload_rows(day, uses.map(((merchant, name)) => {
    (call, field) = name.cut('.')
    var row = Row { merchant, call, count }
    if field is some(used) { row.fields[used] = count }
    row
  }))
}

pub fn complete(day: Str) -> Reply { collector().put("/days/{day}/complete", "") }

// Issues the merchant a new key, and returns a client that sends it.
pub fn merchant(id: Str) -> TestClient {
  with_token(id, team().post("/merchants/{id}/keys", "").text_at("key"))
}

pub fn date(text: Str) -> Date { Date.parse(text) else panic("that's no date") }

// Uploads and completes each day from `first` through `last`, apart from the lost ones. Someone
// else has traffic too.
pub fn upload_days(
  first: Str,
  last: Str,
  uses: [(Str, Str)] = [],
  count: Int = 1,
  lost: [Str] = [],
) {
  for day in date(first).through(date(last)) {
    if lost.any(missing => date(missing) == day) { continue }
    expect upload("{day}", uses + [("someone_else", "ping")], count).status() == 200
    expect complete("{day}").status() == 200
  }
}
