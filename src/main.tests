// These tests run the real server on a simulated network, disk and clock.
import tasks
import server/scenarios { anonymous, kill, start }
import ./scenes { collector, complete, merchant, retire, team, upload }

fn with_server(scene: fn()) { scenarios.run(main, settings: scenes.settings, scene) }

test "a feature is retired once, even across a crash" with scenarios {
  with_server(() => {
    posted = retire("charges.source", "charges.method")
    expect posted.status() == 201
    expect posted.json_at("feature") == `{"call":"charges","field":"source"}`

    kill()
    start([])
    expect retire("charges.source", "intents").text_at("error") == "already_retired"
    expect retire("charges", "intents").status() == 201
  })
}

test "a retirement needs the team's token, a real date and tidy names" with scenarios {
  with_server(() => {
    expect anonymous().post("/retirements", `{}`).status() == 401
    expect retire("charges", "intents", on: "2027-02-30").status() == 400
    for call in [`""`, `"charges "`, `"a\nb"`] {
      body =
        `{"retires_on":"2027-09-01","replacement":{"call":"b"},"feature":{"call":` + call + "}}"
      expect team().post("/retirements", body).text_at("field") == "feature.call"
    }
  })
}

test "a replacement that's being retired is refused" with scenarios {
  with_server(() => {
    expect retire("charges", "intents").status() == 201
    for (name, replacement) in [
      ("a", "a"),
      ("a", "a.x"),
      ("a", "charges.x"),
      ("intents", "charges"),
    ] {
      expect retire(name, replacement).text_at("error") == "replacement_retired"
    }

    expect team().get("/retirements").int_at("items.size") == 1
  })
}

test "retiring a replacement moves its recommendations on" with scenarios {
  with_server(() => {
    id = retire("charges", "intents", on: "2027-12-01").text_at("id")
    expect retire("intents", "orders", on: "2027-06-01").status() == 201
    expect team().get("/retirements/{id}").text_at("replacement.call") == "orders"

    first = team().get("/retirements?limit=1")
    expect first.text_at("items.0.feature.call") == "intents"
    second = team().get("/retirements?limit=1&from={first.text_at("next")}")
    expect second.text_at("items.0.replacement.call") == "orders"
      and second.json_at("next") == "null"
  })
}

test "of two features that name each other at once, only one is retired" with scenarios {
  with_server(() => {
    pairs = [("a", "b"), ("b", "a")]
    statuses =
      simulate(only: [], () => tasks.map_index(2, i => retire(pairs[i].0, pairs[i].1).status()))
    expect statuses.sorted() == [201, 409]
  })
}

test "a correction or a withdrawal reaches the recommendations that lead through it"
    with scenarios {
  with_server(() => {
    first = retire("charges", "intents").text_at("id")
    second = retire("intents", "odrers").text_at("id")
    expect team().patch("/retirements/{second}", `{"replacement":{"call":"orders"}}`).status()
      == 200

    postponed = team().patch("/retirements/{first}", `{"retires_on":"2028-01-01"}`)
    expect postponed.text_at("retires_on") == "2028-01-01"
    expect postponed.text_at("replacement.call") == "orders"

    circle = team().patch("/retirements/{second}", `{"replacement":{"call":"charges"}}`)
    expect circle.text_at("error") == "replacement_retired"

    expect team().delete("/retirements/{second}").status() == 204
    expect team().delete("/retirements/{second}").status() == 404
    expect team().get("/retirements/{first}").text_at("replacement.call") == "intents"
  })
}

// A scene begins on 2027-03-01.
test "a day is complete only once it has data and is over" with scenarios {
  with_server(() => {
    expect complete("2027-02-28").text_at("error") == "no_data"
    expect upload("2027-03-02", [("ann", "charges")]).text_at("error") == "future_day"
    expect upload("2027-03-01", [("ann", "charges")]).text_at("coverage") == "partial"
    expect complete("2027-03-01").text_at("error") == "day_not_over"

    scenarios.wait(scenarios.day)
    expect complete("2027-03-01").status() == 200
    expect upload("2027-03-01", [("bo", "charges")]).text_at("coverage") == "complete"
    expect collector().delete("/days/2027-03-01/complete").status() == 200
    expect collector().delete("/days/2027-02-28/complete").status() == 404
    expect team().get("/days").json_at("items") == `[{"day":"2027-03-01","coverage":"partial"}]`
  })
}

test "a batch that's empty or makes no sense saves nothing" with scenarios {
  with_server(() => {
    expect upload("2027-02-01", []).status() == 400
    expect upload("2027-02-01", [("ann", "charges")], count: -1).status() == 400
    expect upload("2027-02-01", [("a/b", "charges")]).status() == 400
    expect upload("2027-02-01", [("ann", "a"), ("ann", "a.x")]).text_at("error") == "repeated_row"

    no_call = `{"counts":[{"merchant":"ann","call":"a","count":0,"fields":{"x":1}}]}`
    expect collector().post("/days/2027-02-01/counts", no_call).text_at("error")
      == "field_without_call"
    expect collector().get("/days").int_at("items.size") == 0
  })
}

test "the team and the collector can't do each other's jobs" with scenarios {
  with_server(() => {
    expect collector().post("/retirements", `{}`).status() == 403
    expect team().post("/days/2027-02-01/counts", `{}`).status() == 403
    expect team().put("/days/2027-02-01/complete", "").status() == 403
  })
}

// Merchants may not list retirements, so 403 shows that the key signed them in.
test "a merchant's key works until it's replaced or revoked" with scenarios {
  with_server(() => {
    first = merchant("ann")
    expect first.get("/retirements").status() == 403
    expect first.post("/merchants/bo/key", "").status() == 403

    second = merchant("ann")
    expect first.get("/retirements").status() == 401
    expect second.get("/retirements").status() == 403

    expect team().delete("/merchants/ann/key").status() == 204
    expect second.get("/retirements").status() == 401
  })
}
