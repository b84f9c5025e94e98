// Data that earlier builds saved.
import server/scenarios
import ../main { with_server }
import ../model
import ./requests { date, feature_named, features_named, offer, team, upload }
import ./setups { charges, checkout, intents }
import ./views { item_of, Notice, notice_at }

with scenarios

// The last build without alternatives wrote this. It has one retirement.
const before_alternatives: [u8] = embed "before_alternatives.journal"

test "a retirement that was saved before alternatives has none, and can be given some" {
  with_server(files: [("data/state.1", before_alternatives)], () => {
    saved = Notice {
      id: "0664813ba3e338b99b9b35257278fe7d",
      feature: feature_named(charges),
      retires_on: date("2026-05-01"),
      due_on: date("2026-05-01"),
      replacement: feature_named(intents),
      alternatives: [],
      guidance: "Move to intents",
      is_guidance_withheld: false,
    }

    path = "/retirements/{saved.id}"
    _ = upload("2026-03-10", [("acme", charges)])
    expect team().get(path).json_at("alternatives") == "[]" and notice_at(path) == saved
    expect offer(path, [checkout]).status() == 200
    expect notice_at(path) == Notice { ..saved, alternatives: features_named([checkout]) }
  })
}

// Build 4346c62 wrote this, before rows were packed. It has a retirement of charges' field
// `source`, and Acme's row for 10 March 2026, with 9 calls and 4 uses of that field.
const before_packing: [u8] = embed "before_packing.journal"

test "a row that was saved before packing counts beside a packed one, and can be replaced" {
  path = "/retirements/0664852f128dc8a8be772ea7ec26fac0"
  with_server(files: [("data/state.1", before_packing)], () => {
    expect item_of("acme", path) is model.Item { days_used: 1, last_count: 4, recent_count: 4, .. }
    _ = upload("2026-03-11", [("acme", "{charges}.source")], count: 5)
    expect item_of("acme", path) is model.Item { days_used: 2, last_count: 5, recent_count: 9, .. }
    _ = upload("2026-03-10", [("acme", charges)], count: 9)
    expect item_of("acme", path) is model.Item { days_used: 1, last_count: 5, recent_count: 5, .. }
  })
}
