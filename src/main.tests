// These tests run the real server on a simulated network, disk and clock.
import server/scenarios { anonymous, kill, start }
import ./scenes { retire, team }

fn with_server(scene: fn()) { scenarios.run(main, settings: scenes.settings, scene) }

test "a feature is retired once, even across a crash" with scenarios {
  with_server(() => {
    posted = retire("charges.source", "charges.method")
    expect posted.status() == 201
    expect posted.json_at("feature") == `{"call":"charges","field":"source"}`

    kill()
    start([])
    expect retire("charges.source", "intents").text_at("error") == "already_retired"
    expect retire("charges", "intents").status() == 201
  })
}

test "a retirement needs the team's token, a real date and tidy names" with scenarios {
  with_server(() => {
    expect anonymous().post("/retirements", `{}`).status() == 401
    expect retire("charges", "intents", on: "2027-02-30").status() == 400
    for call in [`""`, `"charges "`, `"a\nb"`] {
      body =
        `{"retires_on":"2027-09-01","replacement":{"call":"b"},"feature":{"call":` + call + "}}"
      expect team().post("/retirements", body).text_at("field") == "feature.call"
    }
  })
}
