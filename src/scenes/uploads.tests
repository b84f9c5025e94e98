// The collector's batches and days.
import json
import tasks
import server/scenarios { kill, start }
import ../main { with_server }
import ../model
import ./requests { collector, complete, retire, team, upload, upload_rows }
import ./setups { charges, intents }

with scenarios

// A scene begins on 2027-03-01.
test "a day is complete only once it has data and is over" {
  with_server(() => {
    expect complete("2027-02-28").text_at("error") == "no_data"
    expect upload("2027-03-02", [("ann", "charges")]).text_at("error") == "future_day"
    expect upload("2027-03-01", [("ann", "charges")]).text_at("coverage") == "partial"
    expect complete("2027-03-01").text_at("error") == "day_not_over"

    scenarios.wait(scenarios.day)
    expect complete("2027-03-01").status() == 200
    expect upload("2027-03-01", [("bo", "charges")]).text_at("coverage") == "complete"
    expect collector().delete("/days/2027-03-01/complete").status() == 200
    expect collector().delete("/days/2027-02-28/complete").status() == 404
    expect team().get("/days").json_at("items") == `[{"day":"2027-03-01","coverage":"partial"}]`
  })
}

test "a batch that's empty or makes no sense saves nothing" {
  with_server(() => {
    expect upload("2027-02-01", []).status() == 400
    expect upload("2027-02-01", [("ann", "charges")], count: -1).status() == 400
    expect upload("2027-02-01", [("a/b", "charges")]).status() == 400
    expect upload("2027-02-01", [("ann", "a"), ("ann", "a.x")]).text_at("error") == "repeated_row"

    no_call = `{"counts":[{"merchant":"ann","call":"a","count":0,"fields":{"x":1}}]}`
    expect collector().post("/days/2027-02-01/counts", no_call).text_at("error")
      == "field_without_call"
    expect collector().get("/days").int_at("items.size") == 0
  })
}

test "one odd field refuses its whole batch" {
  field = each("", " source", "a\tb")
  with_server(() => {
    row = json.object()
      .put("merchant", "bo")
      .put("call", "a")
      .put("count", 1)
      .object("fields", json.object().put(field, 1))
    batch = `{"counts":[{"merchant":"ann","call":"a","count":1},` + row.finish() + "]}"
    expect collector().post("/days/2027-02-01/counts", batch).status() == 400
    expect collector().get("/days").int_at("items.size") == 0
  })
}

test "whatever fails, a day is never complete without the batch that came with it" {
  set_time_limit(5m)
  with_server(() => {
    id = retire("charges", "intents").text_at("id")
    replies = simulate(() => tasks.map_index(2, i => {
      if i == 0 {
        upload("2027-02-10", [("ann", "charges"), ("bo", "charges")])
      } else {
        complete("2027-02-10")
      }
    }))

    users = team().get("/retirements/{id}/merchants").int_at("items.size")
    expect users == 2 * team().get("/days").int_at("items.size")
    if replies.any(reply => reply.end is :status(200)) { expect users == 2 }
  })
}

// Acme's row has this many fields, f1 and on, and each one's count is its number.
fn upload_fields(width: Size) {
  fields = Map.of_pairs(List.filled_by(width, i => ("f{i + 1}", i + 1)))
  row = model.Row { merchant: "acme", call: charges, count: 40, fields }
  expect upload_rows("2026-03-10", [row]).status() == 200
}

// Each retired field in Acme's feed, with its last count.
fn last_counts() -> List<Text> {
  feed = team().get("/merchants/acme/feed")
  List.filled_by(feed.int_at("items.size"), i => {
    "{feed.text_at("items.{i}.retirement.feature.field")}={feed.int_at("items.{i}.last_count")}"
  })
}

test "a row replaces all of the earlier one's fields, whether or not either is packed" {
  rows: List<(Size, List<Text>)> = [
    (33, ["f3=3", "f32=32", "f33=33"]),
    (32, ["f3=3", "f32=32"]),
    (0, []),
  ]
  with_server(() => {
    for field in ["f3", "f32", "f33"] { _ = retire("{charges}.{field}", intents) }
    for (width, counts) in rows {
      upload_fields(width)
      expect last_counts() == counts

      kill()
      start([])
      expect last_counts() == counts
    }
  })
}
