// Which alternatives are accepted, saved and shown.
import json
import tasks
import server/scenarios { kill, Reply, start }
import ../feature { Feature }
import ../main { with_server }
import ../model
import ./requests {
  date, feature_named, features_named, merchant, offer, path_of, retire, team, upload,
}
import ./setups {
  charges, checkout, intents, invoices, links, orders, to_orders, upload_acme_calls,
  with_checkout_retired,
}
import ./views { item_of, Notice, notice_at, report_at }

with scenarios

// Charges is retired in favor of intents, or else links or checkout. Acme moved from charges to
// checkout after 10 March, and Bob only ever called checkout. The scene is given the retirement's
// path.
fn with_alternatives(scene: fn(Str)) {
  with_server(() => {
    upload_acme_calls(silent_through: "2026-03-15")
    for day in date("2026-01-01").through(date("2026-03-15")) {
      _ = upload("{day}", [("bob", checkout)])
      if day > date("2026-03-10") { _ = upload("{day}", [("acme", checkout)], count: 10) }
    }

    posted = retire(charges, intents, "2026-05-01", "Move to intents", [links, checkout])
    path = path_of(posted)
    expect posted.status() == 201 and posted.body == team().get(path).body
    scene(path)
  })
}

test "alternatives are shown everywhere in the team's order, and outlast a crash" {
  with_alternatives(path => {
    expect team().get(path).json_at("alternatives")
      == `[{"call":"POST /v1/links"},{"call":"POST /v1/checkout"}]`
    earlier = notice_at(path)

    kill()
    start([])
    expect notice_at(path) == earlier
  })
}

test "an alternative is left out while it's the replacement that's shown" {
  with_server(() => {
    posted = retire("charges", "intents", alternatives: ["orders", "orders.note"])
    path = path_of(posted)
    later = retire("intents", "orders", alternatives: ["orders"])
    expect later.json_at("alternatives") == "[]"
    expect team().get(path).json_at("alternatives") == `[{"call":"orders","field":"note"}]`

    _ = team().delete(path_of(later))
    expect team().get(path).body == posted.body
  })
}

test "an alternative is left out while it's being retired, and nothing takes its place" {
  with_alternatives(path => {
    earlier = notice_at(path)
    id = retire(links, orders).text_at("id")
    expect notice_at(path)
      == Notice { ..earlier, alternatives: features_named([checkout]), is_guidance_withheld: true }

    _ = team().delete("/retirements/{id}")
    expect notice_at(path) == earlier
  })
}

test "an alternative that's already being retired, even by its own notice, isn't shown" {
  (retired, shown): (Str, List<Str>) = each(("links", []), ("links.note", ["links"]))
  with_server(() => {
    _ = retire(retired, "orders")
    posted =
      retire("charges", "intents", alternatives: ["charges", "charges.x", "links", "links.note"])
    expect posted.status() == 201
    expect posted.json_at("alternatives") == json.encode(features_named(shown))
  })
}

const bad_alternatives: List<Str> = [
  `[{"call":"a"},{"call":"b"},{"call":"c"},{"call":"d"},{"call":"e"},{"call":"f"}]`,
  `[{"call":"POST /v1/checkout"},{"call":"POST /v1/checkout"}]`,
  `[{"call":"a","field":"x"},{"call":"b"},{"field":"x","call":"a"}]`,
  `[{"call":"a"},{"call":"a","field":null}]`,
  `[{"call":""}]`,
  `[{"call":"a","field":""}]`,
  `[{"call":"a\u200bb"}]`,
  `[{"field":"x"}]`,
  `["POST /v1/links"]`,
  `[null]`,
  `{"call":"a"}`,
  `null`,
]

test "a retirement is refused unless its alternatives are up to five different features" {
  with_server(() => {
    rest = `,"feature":{"call":"charges"},"replacement":{"call":"b"},"retires_on":"2026-05-01"}`
    for list in bad_alternatives {
      expect team().post("/retirements", `{"alternatives":` + list + rest).status() == 400
    }

    expect team().get("/retirements").int_at("items.size") == 0
    expect team().post("/retirements", `{"alternatives":[]` + rest).status() == 201
  })
}

const to_checkout = `{"replacement":{"call":"POST /v1/checkout"}}`
const to_intents = `{"replacement":{"call":"POST /v1/intents"}}`

test "alternatives give nobody an item, and clearing them changes nothing else" {
  with_alternatives(path => {
    item = item_of("acme", path)
    expect item is model.Item { status: "fading", outlook: "has_time", recent_count: 300, .. }
    expect item.earliest_finish == date("2026-04-03")
    expect merchant("acme").get("/merchants/acme/feed").int_at("items.size") == 1
    expect merchant("bob").get("/merchants/bob/feed").int_at("items.size") == 0
    (notice, report) = (notice_at(path), report_at(path))
    expect report.merchants == 1

    expect offer(path, []).status() == 200
    expect notice_at(path) == Notice { ..notice, alternatives: [] }
    expect item_of("acme", path) == item and report_at(path) == report
  })
}

test "a new date keeps the alternatives, and new alternatives keep the guidance" {
  with_alternatives(path => {
    expect team().patch(path, `{"retires_on":"2026-06-01"}`).status() == 200
    expect notice_at(path).alternatives == features_named([links, checkout])

    expect offer(path, [checkout]).status() == 200
    expect notice_at(path).alternatives == features_named([checkout])
    expect notice_at(path).advice() == (intents, "Move to intents", false)
  })
}

test "an alternative that was made the replacement comes back when that changes" {
  with_alternatives(path => {
    expect team().patch(path, to_checkout).status() == 200
    expect notice_at(path).advice() == (checkout, "", false)
    expect notice_at(path).alternatives == features_named([links])

    expect team().patch(path, to_intents).status() == 200
    expect notice_at(path).alternatives == features_named([links, checkout])
  })
}

test "a correction keeps an alternative that's left out for being retired" {
  with_alternatives(path => {
    id = retire(links, orders).text_at("id")
    expect team().patch(path, to_orders).status() == 200
    _ = team().delete("/retirements/{id}")
    expect notice_at(path).alternatives == features_named([links, checkout])
  })
}

test "a correction with bad alternatives changes nothing" {
  with_alternatives(path => {
    earlier = notice_at(path)
    postponed = `{"retires_on":"2026-06-01","alternatives":`
    for list in bad_alternatives {
      expect team().patch(path, postponed + list + "}").status() == 400
    }

    expect notice_at(path) == earlier

    five = features_named(["a", "b", "c", "d", "e"])
    expect team().patch(path, postponed + json.encode(five) + "}").status() == 200
    expect notice_at(path) == Notice {
      ..earlier,
      retires_on: date("2026-06-01"),
      due_on: date("2026-06-01"),
      alternatives: five,
    }
  })
}

test "a retirement with no alternatives can be given both a call and its field" {
  with_alternatives(_ => {
    posted = retire("POST /v1/refunds.reason", "POST /v1/refunds.reason_code")
    expect posted.json_at("alternatives") == "[]"

    path = path_of(posted)
    expect offer(path, [links, "{links}.note"]).status() == 200
    expect team().get(path).json_at("alternatives")
      == `[{"call":"POST /v1/links"},{"call":"POST /v1/links","field":"note"}]`
  })
}

test "whatever fails, a correction doesn't undo the alternatives that race with it" {
  set_time_limit(5m)
  with_server(() => {
    path = path_of(retire(charges, intents, alternatives: [links]))
    replies = simulate(() => tasks.map_index(2, i => {
      if i == 0 { offer(path, [checkout]) } else { team().patch(path, to_orders) }
    }))

    notice = json.decode<Notice>(team().get(path).body)
    is_new = notice.alternatives == features_named([checkout])
    expect is_new or notice.alternatives == features_named([links])
    if replies[0].end is :status(200) { expect is_new }
    if replies[1].end is :status(200) { expect notice.replacement.call == orders }
  })
}

fn saved_in(reply: Reply, at: Str = "saved_alternatives") -> List<Feature> {
  json.decode<List<Feature>>(reply.json_at(at))
}

test "the team is shown every saved alternative, and a feed never is" {
  second = each(checkout, "POST /v1/checkout.mode")
  with_checkout_retired(second, (path, _) => {
    saved = features_named([links, second])
    expect saved_in(team().get(path)) == saved
    expect saved_in(team().get("/retirements"), "items.0.saved_alternatives") == saved
    expect saved_in(team().get("{path}/readiness"), "retirement.saved_alternatives") == saved
    expect saved_in(retire("tokens", intents, alternatives: [links, second])) == saved
    expect saved_in(offer(path, [intents, links])) == features_named([intents, links])
    for reader in [merchant("acme"), team()] {
      expect not reader.get("/merchants/acme/feed").contains("saved_alternatives")
    }
  })
}

test "adding an alternative to those that were read keeps one that's being retired" {
  with_checkout_retired(checkout, (path, later) => {
    longer = saved_in(team().get(path)) + features_named([invoices])
    added = team().patch(path, json.object().put("alternatives", longer).finish())
    expect saved_in(added) == features_named([links, checkout, invoices])

    _ = team().delete(later)
    expect notice_at(path).alternatives == features_named([links, checkout, invoices])
  })
}

type Offer = charges_x | intents | intents_x | links | links_x | orders

fn Offer.text(self) -> Text { @name.replace("_", ".") }

// Alternatives may be hidden for being the replacement, a later one, or retired in any way.
test "sending back the saved alternatives changes nothing, whichever of them are hidden" (
  offered: Set<Offer>,
  retired: List<Offer>,
) {
  set_time_limit(5m)
  names = offered.keys().first_items(5).map(offer => offer.text())
  with_server(() => {
    posted =
      retire("charges", "intents", guidance: "Move on", alternatives: names.map(it => it[..]))
    path = path_of(posted)
    later = Set.of(retired).keys().map(offer => retire(offer.text(), "orders"))

    shown = team().get(path)
    expect saved_in(shown) == names.map(name => feature_named(name))
    sent_back = `{"alternatives":` + shown.json_at("saved_alternatives") + "}"
    expect team().patch(path, sent_back).body == shown.body

    for reply in later {
      if reply.status() == 201 { _ = team().delete(path_of(reply)) }
    }

    expect team().get(path).body == posted.body
  })
}
