// When guidance is withheld from feeds, and what a correction does to it.
import json
import server/scenarios
import ../main { with_server }
import ./requests { features_named, merchant, offer, path_of, retire, team, upload }
import ./setups {
  charges, checkout, intents, invoices, links, orders, small_shops, to_orders,
  with_checkout_retired,
}
import ./views { Advice, notice_at }

with scenarios

// Acme uses charges, which was retired in favor of intents with the guidance "Move to intents".
// Then intents was retired too. The scene is given the paths of those two retirements.
fn with_replacement_retired(scene: fn(Str, Str)) {
  with_server(() => {
    _ = upload("2026-02-10", [("acme", charges)])
    first = path_of(retire(charges, intents, guidance: "Move to intents"))
    scene(first, path_of(retire(intents, orders)))
  })
}

test "a feed doesn't send a merchant to a replacement that has since been retired" {
  with_replacement_retired((first, second) => {
    expect merchant("acme").get("/merchants/acme/feed").text_at("items.0.retirement.guidance") == ""
    expect notice_at(first).advice() == (orders, "Move to intents", true)

    expect team().delete(second).status() == 204
    expect notice_at(first).advice() == (intents, "Move to intents", false)
  })
}

test "guidance is withheld if its replacement goes with its call, but not if it loses a field" {
  (replacement, retired, advice): (Str, Str, Advice) = each(
    ("intents.method", "intents", ("orders", "Move on", true)),
    ("intents", "intents.method", ("intents", "Move on", false)),
  )

  with_server(() => {
    _ = upload("2026-02-10", [("acme", "charges")])
    path = path_of(retire("charges", replacement, guidance: "Move on"))
    expect retire(retired, "orders").status() == 201
    expect notice_at(path).advice() == advice
  })
}

test "withheld guidance can't be rewritten alone, and a new replacement empties it" {
  with_replacement_retired((first, _) => {
    refused = team().patch(first, `{"guidance":"Move to orders"}`)
    expect refused.status() == 409 and refused.text_at("error") == "replacement_retired"
    expect refused.text_at("message").contains("send both")
    expect notice_at(first).advice() == (orders, "Move to intents", true)

    postponed = team().patch(first, `{"retires_on":"2028-01-01"}`)
    expect postponed.status() == 200 and postponed.text_at("retires_on") == "2028-01-01"
    expect postponed.body == team().get(first).body
    expect notice_at(first).advice() == (orders, "Move to intents", true)

    expect team().patch(first, to_orders).status() == 200
    expect notice_at(first).advice() == (orders, "", false)

    expect team().patch(first, `{"guidance":"Move to orders"}`).status() == 200
    expect notice_at(first).advice() == (orders, "Move to orders", false)
  })
}

test "a refused correction of withheld guidance changes nothing" {
  correction = each(
    `{"guidance":""}`,
    `{"guidance":"Move to intents"}`,
    `{"guidance":"Move to orders","retires_on":"2028-01-01"}`,
    `{"replacement":{"call":"POST /v1/intents"}}`,
    `{"replacement":{"call":"POST /v1/intents"},"guidance":"Move now"}`,
  )

  with_replacement_retired((first, _) => {
    earlier = team().get(first).body
    expect team().patch(first, correction).text_at("error") == "replacement_retired"
    expect team().get(first).body == earlier
  })
}

test "a replacement and guidance are saved together, and outlast the later retirement" {
  with_replacement_retired((first, second) => {
    both = `{"replacement":{"call":"POST /v1/orders"},"guidance":"Move to orders"}`
    expect team().patch(first, both).status() == 200
    expect notice_at(first).advice() == (orders, "Move to orders", false)
    expect team().delete(second).status() == 204
    expect notice_at(first).advice() == (orders, "Move to orders", false)
  })
}

test "a replacement that's staying keeps its guidance if it's sent again, but not if it's changed" {
  with_replacement_retired((first, second) => {
    _ = team().delete(second)
    expect team().patch(first, `{"replacement":{"call":"POST /v1/intents"}}`).status() == 200
    expect notice_at(first).advice() == (intents, "Move to intents", false)

    expect team().patch(first, to_orders).status() == 200
    expect notice_at(first).advice() == (orders, "", false)
  })
}

test "changing just a replacement's field empties its guidance, unless that's sent too" {
  (correction, guidance): (Str, Text) = each(
    (`{"replacement":{"call":"intents","field":"method"}}`, ""),
    (`{"replacement":{"call":"intents","field":"method"},"guidance":"Move on"}`, "Move on"),
  )

  with_server(() => {
    _ = upload("2026-02-10", [("acme", "charges")])
    path = path_of(retire("charges", "intents", guidance: "Move on"))
    expect team().patch(path, correction).status() == 200
    expect notice_at(path).advice() == ("intents", guidance, false)
  })
}

test "empty guidance isn't withheld, but still can't be written alone" {
  with_replacement_retired((first, _) => {
    _ = team().patch(first, to_orders)
    _ = retire(orders, "carts")
    expect notice_at(first).advice() == ("carts", "", false)
    expect team().patch(first, `{"guidance":"Move to carts"}`).status() == 409
  })
}

test "alternatives can be corrected while the guidance is withheld, which keeps it" {
  with_replacement_retired((first, _) => {
    expect offer(first, [intents, links]).json_at("alternatives") == `[{"call":"POST /v1/links"}]`
    expect notice_at(first).advice() == (orders, "Move to intents", true)
  })
}

test "guidance is withheld while an alternative is being retired, by name or with its call" {
  second = each(checkout, "POST /v1/checkout.mode")
  with_checkout_retired(second, (path, later) => {
    expect notice_at(path).alternatives == features_named([links])
    expect notice_at(path).advice() == (intents, small_shops, true)

    _ = team().delete(later)
    expect notice_at(path).advice() == (intents, small_shops, false)
    expect notice_at(path).alternatives == features_named([links, second])
  })
}

test "dropping an alternative that's being retired empties the guidance, unless that's sent too" {
  to_links = "Small shops should move to links"
  is_sent = each(false, true)
  with_checkout_retired(checkout, (path, later) => {
    expect team().patch(path, json.object().put("guidance", to_links).finish()).status() == 200
    expect notice_at(path).advice() == (intents, to_links, true)

    var correction = json.object().put("alternatives", features_named([links]))
    if is_sent { correction = correction.put("guidance", to_links) }
    expect team().patch(path, correction.finish()).status() == 200
    advice: Advice = (intents, if is_sent { to_links } else { "" }, false)
    expect notice_at(path).advice() == advice

    _ = team().delete(later)
    expect notice_at(path).advice() == advice
  })
}

test "dropping a retired alternative empties the guidance, even if the replacement is retired too" {
  with_checkout_retired(checkout, (path, _) => {
    id = retire(intents, orders).text_at("id")
    expect offer(path, [links]).status() == 200
    expect notice_at(path).advice() == (orders, "", false)

    _ = team().delete("/retirements/{id}")
    expect notice_at(path).advice() == (intents, "", false)
  })
}

test "adding an alternative, or dropping one that's staying, keeps the guidance" {
  with_checkout_retired(checkout, (path, later) => {
    added = offer(path, [links, checkout, invoices])
    expect added.json_at("alternatives") == json.encode(features_named([links, invoices]))
    expect added.body == team().get(path).body
    expect notice_at(path).advice() == (intents, small_shops, true)

    _ = team().delete(later)
    expect notice_at(path).alternatives == features_named([links, checkout, invoices])
    expect notice_at(path).advice() == (intents, small_shops, false)

    dropped = offer(path, [intents, links])
    expect dropped.json_at("alternatives") == json.encode(features_named([links]))
    expect notice_at(path).advice() == (intents, small_shops, false)
  })
}
