// Data that earlier builds saved.
import server/scenarios
import ../main { with_server }
import ./requests { date, feature_named, features_named, offer, team, upload }
import ./setups { charges, checkout, intents }
import ./views { Notice, notice_at }

with scenarios

// The last build without alternatives wrote this. It has one retirement.
const before_alternatives: [u8] = embed "before_alternatives.journal"

test "a retirement that was saved before alternatives has none, and can be given some" {
  with_server(files: [("data/state.1", before_alternatives)], () => {
    saved = Notice {
      id: "0664813ba3e338b99b9b35257278fe7d",
      feature: feature_named(charges),
      retires_on: date("2026-05-01"),
      due_on: date("2026-05-01"),
      replacement: feature_named(intents),
      alternatives: [],
      guidance: "Move to intents",
      is_guidance_withheld: false,
    }

    path = "/retirements/{saved.id}"
    _ = upload("2026-03-10", [("acme", charges)])
    expect team().get(path).json_at("alternatives") == "[]" and notice_at(path) == saved
    expect offer(path, [checkout]).status() == 200
    expect notice_at(path) == Notice { ..saved, alternatives: features_named([checkout]) }
  })
}
