// The collector's batches and days.
import json
import tasks
import server/scenarios
import ../main { with_server }
import ./requests { collector, complete, retire, team, upload }

with scenarios

// A scene begins on 2027-03-01.
test "a day is complete only once it has data and is over" {
  with_server(() => {
    expect complete("2027-02-28").text_at("error") == "no_data"
    expect upload("2027-03-02", [("ann", "charges")]).text_at("error") == "future_day"
    expect upload("2027-03-01", [("ann", "charges")]).text_at("coverage") == "partial"
    expect complete("2027-03-01").text_at("error") == "day_not_over"

    scenarios.wait(scenarios.day)
    expect complete("2027-03-01").status() == 200
    expect upload("2027-03-01", [("bo", "charges")]).text_at("coverage") == "complete"
    expect collector().delete("/days/2027-03-01/complete").status() == 200
    expect collector().delete("/days/2027-02-28/complete").status() == 404
    expect team().get("/days").json_at("items") == `[{"day":"2027-03-01","coverage":"partial"}]`
  })
}

test "a batch that's empty or makes no sense saves nothing" {
  with_server(() => {
    expect upload("2027-02-01", []).status() == 400
    expect upload("2027-02-01", [("ann", "charges")], count: -1).status() == 400
    expect upload("2027-02-01", [("a/b", "charges")]).status() == 400
    expect upload("2027-02-01", [("ann", "a"), ("ann", "a.x")]).text_at("error") == "repeated_row"

    no_call = `{"counts":[{"merchant":"ann","call":"a","count":0,"fields":{"x":1}}]}`
    expect collector().post("/days/2027-02-01/counts", no_call).text_at("error")
      == "field_without_call"
    expect collector().get("/days").int_at("items.size") == 0
  })
}

test "one odd field refuses its whole batch" {
  field = each("", " source", "a\tb")
  with_server(() => {
    row = json.object()
      .put("merchant", "bo")
      .put("call", "a")
      .put("count", 1)
      .object("fields", json.object().put(field, 1))
    batch = `{"counts":[{"merchant":"ann","call":"a","count":1},` + row.finish() + "]}"
    expect collector().post("/days/2027-02-01/counts", batch).status() == 400
    expect collector().get("/days").int_at("items.size") == 0
  })
}

test "whatever fails, a day is never complete without the batch that came with it" {
  set_time_limit(5m)
  with_server(() => {
    id = retire("charges", "intents").text_at("id")
    replies = simulate(() => tasks.map_index(2, i => {
      if i == 0 {
        upload("2027-02-10", [("ann", "charges"), ("bo", "charges")])
      } else {
        complete("2027-02-10")
      }
    }))

    users = team().get("/retirements/{id}/merchants").int_at("items.size")
    expect users == 2 * team().get("/days").int_at("items.size")
    if replies.any(reply => reply.end is :status(200)) { expect users == 2 }
  })
}
