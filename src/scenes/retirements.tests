// Posting, correcting and withdrawing retirements.
import json
import tasks
import server/scenarios { anonymous, kill, start }
import ../main { with_server }
import ./requests { feature_named, retire, team }

with scenarios

test "a feature is retired once, even across a crash" {
  with_server(() => {
    posted = retire("charges.source", "charges.method")
    expect posted.status() == 201
    expect posted.json_at("feature") == `{"call":"charges","field":"source"}`

    kill()
    start([])
    expect retire("charges.source", "intents").text_at("error") == "already_retired"
    expect retire("charges", "intents").status() == 201
  })
}

test "a retirement needs the team's token, a real date and tidy names" {
  with_server(() => {
    expect anonymous().post("/retirements", `{}`).status() == 401
    expect retire("charges", "intents", on: "2027-02-30").status() == 400
    for call in [`""`, `"charges "`, `"a\nb"`] {
      body =
        `{"retires_on":"2027-09-01","replacement":{"call":"b"},"feature":{"call":` + call + "}}"
      expect team().post("/retirements", body).text_at("field") == "feature.call"
    }
  })
}

// A name that's copied from a web page often brings a no-break space with it.
test "a name with a hidden character is refused, in a retirement and in a correction" {
  with_server(() => {
    id = retire("charges", "intents").text_at("id")
    expect retire("tokens\u{a0}", "methods").status() == 400
    expect retire("POST\u{a0}/v1/tokens", "methods").status() == 400
    expect retire("tokens.\u{200b}card", "methods").status() == 400
    expect retire("plans", "charges\u{a0}").status() == 400

    correction = json.object().put("replacement", feature_named("charges\u{a0}")).finish()
    expect team().patch("/retirements/{id}", correction).status() == 400
    expect retire("POST /v1/reçus.金額", "methods").status() == 201
  })
}

test "a replacement that's being retired is refused" {
  with_server(() => {
    expect retire("charges", "intents").status() == 201
    for (name, replacement) in [
      ("a", "a"),
      ("a", "a.x"),
      ("a", "charges.x"),
      ("intents", "charges"),
    ] {
      expect retire(name, replacement).text_at("error") == "replacement_retired"
    }

    expect team().get("/retirements").int_at("items.size") == 1
  })
}

test "retiring a replacement moves its recommendations on" {
  with_server(() => {
    id = retire("charges", "intents", on: "2027-12-01").text_at("id")
    expect retire("intents", "orders", on: "2027-06-01").status() == 201
    expect team().get("/retirements/{id}").text_at("replacement.call") == "orders"

    first = team().get("/retirements?limit=1")
    expect first.text_at("items.0.feature.call") == "intents"
    second = team().get("/retirements?limit=1&from={first.text_at("next")}")
    expect second.text_at("items.0.replacement.call") == "orders"
      and second.json_at("next") == "null"
  })
}

test "of two features that name each other at once, only one is retired" {
  with_server(() => {
    pairs = [("a", "b"), ("b", "a")]
    statuses =
      simulate(only: [], () => tasks.map_index(2, i => retire(pairs[i].0, pairs[i].1).status()))
    expect statuses.sorted() == [201, 409]
  })
}

test "a correction or a withdrawal reaches the recommendations that lead through it" {
  with_server(() => {
    first = retire("charges", "intents").text_at("id")
    second = retire("intents", "odrers").text_at("id")
    expect team().patch("/retirements/{second}", `{"replacement":{"call":"orders"}}`).status()
      == 200

    postponed = team().patch("/retirements/{first}", `{"retires_on":"2028-01-01"}`)
    expect postponed.text_at("retires_on") == "2028-01-01"
    expect postponed.text_at("replacement.call") == "orders"

    circle = team().patch("/retirements/{second}", `{"replacement":{"call":"charges"}}`)
    expect circle.text_at("error") == "replacement_retired"

    expect team().delete("/retirements/{second}").status() == 204
    expect team().delete("/retirements/{second}").status() == 404
    expect team().get("/retirements/{first}").text_at("replacement.call") == "intents"
  })
}
