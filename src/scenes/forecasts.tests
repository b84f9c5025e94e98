// An item's forecast, its recent count, and the date that its outlook goes by.
import json
import server/scenarios
import ../main { with_server }
import ../model
import ./requests {
  complete, date, merchant, path_of, retire, team, upload, upload_days, upload_rows,
}
import ./setups {
  charges, intents, links, upload_acme_calls, upload_bob_calls, with_retirement_on_1_may,
}
import ./views { dates_of, days_to_fill, item_of, Notice, notice_at, report_at }

with scenarios

test "a merchant who has stopped finishes on the day that was forecast" {
  with_retirement_on_1_may(path => {
    for (last, recent_count) in [("2026-03-15", 300), ("2026-04-02", 120)] {
      upload_acme_calls(silent_through: last)
      item = item_of("acme", path)
      expect item is model.Item { status: "fading", outlook: "has_time", .. }
      expect dates_of(item) == ["2026-04-03", "2026-04-03"] and item.recent_count == recent_count
    }

    upload_days("2026-04-03", "2026-04-03")
    expect item_of("acme", path)
      is model.Item { status: "finished", outlook: "ready", recent_count: 110, .. }
    for list in [team().get("/merchants/acme/feed"), team().get("{path}/merchants")] {
      expect list.json_at("items.0.earliest_finish") == "null"
      expect list.json_at("items.0.earliest_finish_if_filled") == "null"
    }
  })
}

test "a lost day at a month's end holds an item up until it's complete" {
  with_retirement_on_1_may(path => {
    upload_acme_calls(silent_through: "2026-04-10", lost: ["2026-03-30"])
    item = item_of("acme", path)
    expect item is model.Item { status: "fading", outlook: "at_risk", .. }
    expect dates_of(item) == ["2026-05-03", "2026-04-03"] and item.recent_count == 50
    expect days_to_fill(path) == [(date("2026-03-30"), 1)]

    _ = upload("2026-03-30", [("someone_else", "ping")])
    expect item_of("acme", path) == item and days_to_fill(path) == [(date("2026-03-30"), 1)]

    _ = complete("2026-03-30")
    expect item_of("acme", path)
      is model.Item { status: "finished", outlook: "ready", recent_count: 40, .. }
    expect days_to_fill(path).is_empty()
  })
}

test "a lost day that an item can do without doesn't hold it up" {
  with_retirement_on_1_may(path => {
    upload_acme_calls(silent_through: "2026-03-15", lost: ["2026-03-12"])
    expect dates_of(item_of("acme", path)) == ["2026-04-03", "2026-04-03"]
    expect days_to_fill(path).is_empty()
  })
}

test "a monthly caller's run starts again after the latest lost day" {
  with_retirement_on_1_may(path => {
    upload_bob_calls()
    upload_days("2026-01-01", "2026-04-25", lost: ["2026-04-15", "2026-04-23"])
    item = item_of("bob", path)
    expect item is model.Item { status: "fading", outlook: "at_risk", .. }
    expect dates_of(item) == ["2026-05-24", "2026-04-21"]
    expect days_to_fill(path) == [(date("2026-04-15"), 1)]
  })
}

test "a use after the latest complete day is forecast from that use" {
  with_retirement_on_1_may(path => {
    upload_acme_calls(silent_through: "2026-04-03")
    _ = upload("2026-04-05", [("acme", charges)], count: 10)
    item = item_of("acme", path)
    expect item is model.Item { status: "open", outlook: "at_risk", .. }
    expect dates_of(item) == ["2026-05-07", "2026-05-07"] and item.recent_count == 120
    expect days_to_fill(path).is_empty()
  })
}

test "with no complete day, a forecast starts after the last use" {
  with_retirement_on_1_may(path => {
    _ = upload("2026-03-10", [("acme", charges)], count: 10)
    item = item_of("acme", path)
    expect dates_of(item) == ["2026-04-16", "2026-04-16"] and item.recent_count == 10
    expect team().get("{path}/readiness").json_at("latest_complete_day") == "null"
  })
}

test "an outlook follows the retirement's date, and both lists can be filtered by it" {
  with_retirement_on_1_may(path => {
    upload_acme_calls(silent_through: "2026-03-15")
    for (day, outlook) in [
      ("2026-04-04", "has_time"),
      ("2026-04-03", "at_risk"),
      ("2026-03-11", "at_risk"),
      ("2026-03-10", "overdue"),
    ] {
      _ = team().patch(path, json.object().put("retires_on", date(day)).finish())
      item = item_of("acme", path)
      expect item.outlook == outlook and item.status == "fading"
    }

    for (reader, list) in [
      (team(), "{path}/merchants"),
      (merchant("acme"), "/merchants/acme/feed"),
    ] {
      expect reader.get("{list}?outlook=overdue&status=fading").int_at("items.size") == 1
      expect reader.get("{list}?outlook=overdue&status=open").int_at("items.size") == 0
      expect reader.get("{list}?outlook=at_risk").int_at("items.size") == 0
      expect reader.get("{list}?outlook=soon").status() == 400
    }

    upload_days("2026-03-16", "2026-04-03")
    expect item_of("acme", path).outlook == "ready"
  })
}

test "a field's recent count and dates go by that field alone" {
  with_retirement_on_1_may(call_path => {
    upload_acme_calls(silent_through: "2026-03-15")
    path = path_of(retire("{charges}.source", intents))
    row = model.Row {
      merchant: "acme",
      call: charges,
      count: 10,
      fields: Map.of_pairs([("source", 3)]),
    }

    _ = upload_rows("2026-03-10", [row])
    item = item_of("acme", path)
    expect dates_of(item) == ["2026-04-16", "2026-04-16"] and item.recent_count == 3
    expect item_of("acme", call_path).recent_count == 300
  })
}

test "a recent count stops at the largest number" {
  with_retirement_on_1_may(path => {
    largest = 9_223_372_036_854_775_807
    _ = upload("2026-03-10", [("acme", charges)], count: largest - 1)
    expect item_of("acme", path).recent_count == largest - 1
    for day in ["2026-03-11", "2026-03-12"] {
      _ = upload(day, [("acme", charges)], count: largest)
      expect item_of("acme", path).recent_count == largest
    }
  })
}

// Charges and its field are retired on these days, and Acme uses both daily through 15 March. The
// scene is given the paths of the call's retirement and the field's.
fn with_call_and_field_retired(call_on: Str, field_on: Str, scene: fn(Str, Str)) {
  with_server(() => {
    upload_days("2026-01-01", "2026-03-15", [("acme", "{charges}.source")])
    field = path_of(retire("{charges}.source", intents, field_on))
    scene(path_of(retire(charges, intents, call_on)), field)
  })
}

fn own_and_due_dates(notice: Notice) -> (Text, Text) {
  (notice.retires_on.text(), notice.due_on.text())
}

test "a field is overdue once its whole call is gone" {
  with_call_and_field_retired("2026-03-01", "2026-09-01", (_, field) => {
    item = item_of("acme", field)
    expect item.outlook == "overdue" and item.earliest_finish == date("2026-04-03")
    expect own_and_due_dates(notice_at(field)) == ("2026-09-01", "2026-03-01")
    expect team().get("/merchants/acme/feed?outlook=overdue").int_at("items.size") == 2
    expect team().get("{field}/merchants?outlook=overdue").int_at("items.size") == 1
    expect json.encode(report_at(field).by_outlook)
      == `{"ready":0,"overdue":1,"at_risk":0,"has_time":0}`
  })
}

test "a field's date follows corrections and the withdrawal of its call's" {
  with_call_and_field_retired("2026-03-01", "2026-09-01", (call, field) => {
    for (day, due, outlook) in [
      ("2026-10-01", "2026-09-01", "has_time"),
      ("2026-04-04", "2026-04-04", "has_time"),
      ("2026-04-03", "2026-04-03", "at_risk"),
    ] {
      _ = team().patch(call, json.object().put("retires_on", date(day)).finish())
      expect item_of("acme", field).outlook == outlook
      expect own_and_due_dates(notice_at(field)) == ("2026-09-01", due)
    }

    // Lists still go by `retires_on`.
    _ = retire(links, intents, "2026-06-01")
    expect team().get("/retirements").text_at("items.2.feature.field") == "source"

    _ = team().delete(call)
    expect item_of("acme", field).outlook == "has_time"
    expect own_and_due_dates(notice_at(field)) == ("2026-09-01", "2026-09-01")
  })
}

test "a field that goes before its call keeps its date, and so does the call" {
  with_call_and_field_retired("2026-09-01", "2026-03-01", (call, field) => {
    expect item_of("acme", field).outlook == "overdue"
    expect item_of("acme", call).outlook == "has_time"
    expect own_and_due_dates(notice_at(field)) == ("2026-03-01", "2026-03-01")
    expect own_and_due_dates(notice_at(call)) == ("2026-09-01", "2026-09-01")
  })
}
