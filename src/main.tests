// These tests run the real server on a simulated network, disk and clock.
import json { Json }
import tasks
import time { Date }
import server/scenarios { Reply, TestClient, anonymous, kill, start }
import ./feature { Feature }
import ./model
import ./scenes/requests {
  collector, complete, features_named, merchant, offer, retire, team, upload, upload_days,
}
import ./scenes/setups {
  Who, charges, checkout, intents, invoices, links, orders, to_orders, with_checkout_retired,
}
import ./scenes/views { Notice, item_of, notice_at, report_at }

pub fn with_server(scene: fn()) { scenarios.run(main, settings: requests.settings, scene) }

test "whatever fails, a day is never complete without the batch that came with it" with scenarios {
  set_time_limit(5m)
  with_server(() => {
    id = retire("charges", "intents").text_at("id")
    replies = simulate(() => tasks.map_index(2, i => {
      if i == 0 {
        upload("2027-02-10", [("ann", "charges"), ("bo", "charges")])
      } else {
        complete("2027-02-10")
      }
    }))

    users = team().get("/retirements/{id}/merchants").int_at("items.size")
    expect users == 2 * team().get("/days").int_at("items.size")
    if replies.any(reply => reply.end is :status(200)) { expect users == 2 }
  })
}

// A merchant makes the call `count` times on each day from `first` through `last`. Here and in the
// helpers below, a day is a month and a day of 2026, as in "03-10".
data Calls { merchant: Text, count: Int, first: Text, last: Text }

const acme_calls: List<Calls> = [
  Calls { merchant: "acme", count: 10, first: "01-01", last: "03-10" },
]

const bob_calls: List<Calls> = ["01-15", "02-15", "03-15"].map(day => Calls {
  merchant: "bob",
  count: 500,
  first: day,
  last: day,
})

fn in_2026(day: Str) -> Date { Date.parse("2026-{day}") else panic("that's no date") }

// Uploads and completes each day from `first` through `last`, apart from the lost ones.
fn upload_calls(calls: [Calls], first: Str, last: Str, lost: [Str] = []) {
  for day in in_2026(first).through(in_2026(last)) {
    if lost.any(missing => in_2026(missing) == day) { continue }
    var rows = calls
      .filter(made => in_2026(made.first) <= day <= in_2026(made.last))
      .map(made => model.Row { merchant: made.merchant, call: charges, count: made.count })
    rows.push(model.Row { merchant: "someone_else", call: "ping", count: 1 })
    _ = collector().post("/days/{day}/counts", json.object().put("counts", rows).finish())
    expect complete("{day}").status() == 200
  }
}

// The scene is given the retirement's path.
fn with_retirement_on_1_may(scene: fn(Str)) {
  with_server(
    () => scene("/retirements/{retire(charges, intents, on: "2026-05-01").text_at("id")}")
  )
}

fn dates_of(item: model.Item) -> List<Text> {
  [item.earliest_finish, item.earliest_finish_if_filled].filter_map(date => date?.text())
}

fn days_to_fill(path: Str) -> List<(Date, Int)> {
  report_at(path).days_to_fill.map(entry => (entry.day, entry.merchants))
}

test "a merchant who has stopped finishes on the day that was forecast" with scenarios {
  with_retirement_on_1_may(path => {
    for (first, last, recent_count) in [("01-01", "03-15", 300), ("03-16", "04-02", 120)] {
      upload_calls(acme_calls, first, last)
      item = item_of("acme", path)
      expect item is model.Item { status: "fading", outlook: "has_time", .. }
      expect dates_of(item) == ["2026-04-03", "2026-04-03"] and item.recent_count == recent_count
    }

    upload_calls(acme_calls, "04-03", "04-03")
    expect item_of("acme", path)
      is model.Item { status: "finished", outlook: "ready", recent_count: 110, .. }
    for list in [team().get("/merchants/acme/feed"), team().get("{path}/merchants")] {
      expect list.json_at("items.0.earliest_finish") == "null"
      expect list.json_at("items.0.earliest_finish_if_filled") == "null"
    }
  })
}

test "a lost day at a month's end holds an item up until it's complete" with scenarios {
  with_retirement_on_1_may(path => {
    upload_calls(acme_calls, "01-01", "04-10", lost: ["03-30"])
    item = item_of("acme", path)
    expect item is model.Item { status: "fading", outlook: "at_risk", .. }
    expect dates_of(item) == ["2026-05-03", "2026-04-03"] and item.recent_count == 50
    expect days_to_fill(path) == [(in_2026("03-30"), 1)]

    _ = upload("2026-03-30", [("someone_else", "ping")])
    expect item_of("acme", path) == item and days_to_fill(path) == [(in_2026("03-30"), 1)]

    _ = complete("2026-03-30")
    expect item_of("acme", path)
      is model.Item { status: "finished", outlook: "ready", recent_count: 40, .. }
    expect days_to_fill(path).is_empty()
  })
}

test "a lost day that an item can do without doesn't hold it up" with scenarios {
  with_retirement_on_1_may(path => {
    upload_calls(acme_calls, "01-01", "03-15", lost: ["03-12"])
    expect dates_of(item_of("acme", path)) == ["2026-04-03", "2026-04-03"]
    expect days_to_fill(path).is_empty()
  })
}

test "a monthly caller's run starts again after the latest lost day" with scenarios {
  with_retirement_on_1_may(path => {
    upload_calls(bob_calls, "01-01", "04-25", lost: ["04-15", "04-23"])
    item = item_of("bob", path)
    expect item is model.Item { status: "fading", outlook: "at_risk", .. }
    expect dates_of(item) == ["2026-05-24", "2026-04-21"]
    expect days_to_fill(path) == [(in_2026("04-15"), 1)]
  })
}

test "a use after the latest complete day is forecast from that use" with scenarios {
  with_retirement_on_1_may(path => {
    upload_calls(acme_calls, "01-01", "04-03")
    _ = upload("2026-04-05", [("acme", charges)], count: 10)
    item = item_of("acme", path)
    expect item is model.Item { status: "open", outlook: "at_risk", .. }
    expect dates_of(item) == ["2026-05-07", "2026-05-07"] and item.recent_count == 120
    expect days_to_fill(path).is_empty()
  })
}

test "with no complete day, a forecast starts after the last use" with scenarios {
  with_retirement_on_1_may(path => {
    _ = upload("2026-03-10", [("acme", charges)], count: 10)
    item = item_of("acme", path)
    expect dates_of(item) == ["2026-04-16", "2026-04-16"] and item.recent_count == 10
    expect team().get("{path}/readiness").json_at("latest_complete_day") == "null"
  })
}

test "an outlook follows the retirement's date, and both lists can be filtered by it"
    with scenarios {
  with_retirement_on_1_may(path => {
    upload_calls(acme_calls, "01-01", "03-15")
    for (day, outlook) in [
      ("04-04", "has_time"),
      ("04-03", "at_risk"),
      ("03-11", "at_risk"),
      ("03-10", "overdue"),
    ] {
      _ = team().patch(path, json.object().put("retires_on", in_2026(day)).finish())
      item = item_of("acme", path)
      expect item.outlook == outlook and item.status == "fading"
    }

    for (reader, list) in [
      (team(), "{path}/merchants"),
      (merchant("acme"), "/merchants/acme/feed"),
    ] {
      expect reader.get("{list}?outlook=overdue&status=fading").int_at("items.size") == 1
      expect reader.get("{list}?outlook=overdue&status=open").int_at("items.size") == 0
      expect reader.get("{list}?outlook=at_risk").int_at("items.size") == 0
      expect reader.get("{list}?outlook=soon").status() == 400
    }

    upload_calls(acme_calls, "03-16", "04-03")
    expect item_of("acme", path).outlook == "ready"
  })
}

test "a field's recent count and dates go by that field alone" with scenarios {
  with_retirement_on_1_may(call_path => {
    upload_calls(acme_calls, "01-01", "03-15")
    path = "/retirements/{retire("{charges}.source", intents).text_at("id")}"
    row = model.Row {
      merchant: "acme",
      call: charges,
      count: 10,
      fields: Map.of_pairs([("source", 3)]),
    }

    _ = collector().post("/days/2026-03-10/counts", json.object().put("counts", [row]).finish())
    item = item_of("acme", path)
    expect dates_of(item) == ["2026-04-16", "2026-04-16"] and item.recent_count == 3
    expect item_of("acme", call_path).recent_count == 300
  })
}

test "a recent count stops at the largest number" with scenarios {
  with_retirement_on_1_may(path => {
    largest = 9_223_372_036_854_775_807
    _ = upload("2026-03-10", [("acme", charges)], count: largest - 1)
    expect item_of("acme", path).recent_count == largest - 1
    for day in ["2026-03-11", "2026-03-12"] {
      _ = upload(day, [("acme", charges)], count: largest)
      expect item_of("acme", path).recent_count == largest
    }
  })
}

test "a report counts everyone, and lists whom to contact first" with scenarios {
  calls = acme_calls + bob_calls + [
    Calls { merchant: "cat", count: 2, first: "01-01", last: "04-22" },
    Calls { merchant: "dan", count: 2, first: "01-01", last: "04-22" },
    Calls { merchant: "eve", count: 1, first: "01-10", last: "01-10" },
    Calls { merchant: "fay", count: 9, first: "01-01", last: "04-22" },
    Calls { merchant: "gus", count: 1_000, first: "01-01", last: "04-10" },
  ]

  with_retirement_on_1_may(path => {
    upload_calls(calls, "01-01", "04-22", lost: ["03-30", "04-15"])
    _ = team().patch(path, `{"retires_on":"2026-05-10"}`)
    report = report_at(path)
    expect report.latest_complete_day == in_2026("04-22") and report.merchants == 7
    expect json.encode(report.by_status) == `{"open":3,"fading":3,"finished":1}`
    expect json.encode(report.by_outlook) == `{"ready":1,"overdue":0,"at_risk":1,"has_time":5}`
    expect report.earliest_finish == in_2026("05-16")
    expect report.to_contact.map(contact => "{contact.merchant} {contact.item.value.recent_count}")
      == ["fay 315", "cat 70", "dan 70", "gus 24000", "acme 0", "bob 0"]
    expect days_to_fill(path) == [(in_2026("03-30"), 2), (in_2026("04-15"), 1)]
    expect team().get("{path}/readiness").json_at("to_contact.4")
      == team().get("{path}/merchants").json_at("items.0")
    expect report_at(path, limit: 1) == model.Report {
      ..report,
      to_contact: report.to_contact[..1],
      days_to_fill: report.days_to_fill[..1],
      days_in_gaps: report.days_in_gaps[..1],
    }
  })
}

test "a report is for the team alone, and needs a retirement but no merchants" with scenarios {
  with_retirement_on_1_may(_ => {
    upload_calls(acme_calls, "01-01", "03-15")
    path = "/retirements/{retire("{charges}.source", intents).text_at("id")}"
    report = team().get("{path}/readiness")
    expect report.int_at("merchants") == 0 and report.json_at("earliest_finish") == "null"
    expect report.json_at("by_status") == `{"open":0,"fading":0,"finished":0}`
    expect report.json_at("by_outlook") == `{"ready":0,"overdue":0,"at_risk":0,"has_time":0}`
    expect report.json_at("to_contact") == "[]" and report.json_at("days_to_fill") == "[]"

    for outsider in [collector(), merchant("acme")] {
      expect outsider.get("{path}/readiness").status() == 403
    }

    for limit in [0, 201] {
      expect team().get("{path}/readiness?limit={limit}").status() == 400
    }

    _ = team().delete(path)
    expect team().get("{path}/readiness").status() == 404
  })
}

test "a report counts more merchants than a page holds, and lists 50 unless it's asked"
    with scenarios {
  with_retirement_on_1_may(path => {
    names = List.filled_by(250, i => "m{i}")
    _ = upload("2026-03-10", names.map(name => (name[..], charges)))
    report = team().get("{path}/readiness")
    expect report.int_at("merchants") == 250 and report.int_at("to_contact.size") == 50
    expect team().get("{path}/readiness?limit=200").json_at("to_contact")
      == team().get("{path}/merchants?limit=200").json_at("items")
  })
}

test "whatever fails, a report has all of an upload that races with it, or none" with scenarios {
  set_time_limit(5m)
  with_retirement_on_1_may(path => {
    upload_days("2026-03-09", "2026-03-09", [("bob", charges)])
    earlier = team().get("{path}/readiness").body
    replies = simulate(() => tasks.map_index(3, i => {
      if i != 1 { return team().get("{path}/readiness") }
      upload("2026-03-10", [("acme", charges), ("bob", charges), ("cat", charges)])
    }))

    later = team().get("{path}/readiness").body
    for report in [replies[0], replies[2]] {
      if report.end is :status(200) { expect report.body == earlier or report.body == later }
    }
  })
}

// Charges is retired in favor of intents, or else links or checkout. Acme moved from charges to
// checkout after 10 March, and Bob only ever called checkout. The scene is given the retirement's
// path.
fn with_alternatives(scene: fn(Str)) {
  with_server(() => {
    upload_calls(acme_calls, "01-01", "03-15")
    for day in in_2026("01-01").through(in_2026("03-15")) {
      _ = upload("{day}", [("bob", checkout)])
      if day > in_2026("03-10") { _ = upload("{day}", [("acme", checkout)], count: 10) }
    }

    posted = retire(charges, intents, "2026-05-01", "Move to intents", [links, checkout])
    path = "/retirements/{posted.text_at("id")}"
    expect posted.status() == 201 and posted.body == team().get(path).body
    scene(path)
  })
}

test "alternatives are shown everywhere in the team's order, and outlast a crash" with scenarios {
  with_alternatives(path => {
    expect team().get(path).json_at("alternatives")
      == `[{"call":"POST /v1/links"},{"call":"POST /v1/checkout"}]`
    earlier = notice_at(path)

    kill()
    start([])
    expect notice_at(path) == earlier
  })
}

test "an alternative is left out while it's the replacement that's shown" with scenarios {
  with_server(() => {
    posted = retire("charges", "intents", alternatives: ["orders", "orders.note"])
    path = "/retirements/{posted.text_at("id")}"
    later = retire("intents", "orders", alternatives: ["orders"])
    expect later.json_at("alternatives") == "[]"
    expect team().get(path).json_at("alternatives") == `[{"call":"orders","field":"note"}]`

    _ = team().delete("/retirements/{later.text_at("id")}")
    expect team().get(path).body == posted.body
  })
}

test "an alternative is left out while it's being retired, and nothing takes its place"
    with scenarios {
  with_alternatives(path => {
    earlier = notice_at(path)
    id = retire(links, orders).text_at("id")
    expect notice_at(path)
      == Notice { ..earlier, alternatives: features_named([checkout]), is_guidance_withheld: true }

    _ = team().delete("/retirements/{id}")
    expect notice_at(path) == earlier
  })
}

test "an alternative that's already being retired, even by its own notice, isn't shown"
    with scenarios {
  (retired, shown): (Str, List<Str>) = each(("links", []), ("links.note", ["links"]))
  with_server(() => {
    _ = retire(retired, "orders")
    posted =
      retire("charges", "intents", alternatives: ["charges", "charges.x", "links", "links.note"])
    expect posted.status() == 201
    expect posted.json_at("alternatives") == json.encode(features_named(shown))
  })
}

const bad_alternatives: List<Str> = [
  `[{"call":"a"},{"call":"b"},{"call":"c"},{"call":"d"},{"call":"e"},{"call":"f"}]`,
  `[{"call":"POST /v1/checkout"},{"call":"POST /v1/checkout"}]`,
  `[{"call":"a","field":"x"},{"call":"b"},{"field":"x","call":"a"}]`,
  `[{"call":"a"},{"call":"a","field":null}]`,
  `[{"call":""}]`,
  `[{"call":"a","field":""}]`,
  `[{"call":"a\u200bb"}]`,
  `[{"field":"x"}]`,
  `["POST /v1/links"]`,
  `[null]`,
  `{"call":"a"}`,
  `null`,
]

test "a retirement is refused unless its alternatives are up to five different features"
    with scenarios {
  with_server(() => {
    rest = `,"feature":{"call":"charges"},"replacement":{"call":"b"},"retires_on":"2026-05-01"}`
    for list in bad_alternatives {
      expect team().post("/retirements", `{"alternatives":` + list + rest).status() == 400
    }

    expect team().get("/retirements").int_at("items.size") == 0
    expect team().post("/retirements", `{"alternatives":[]` + rest).status() == 201
  })
}

const to_checkout = `{"replacement":{"call":"POST /v1/checkout"}}`
const to_intents = `{"replacement":{"call":"POST /v1/intents"}}`

test "alternatives give nobody an item, and clearing them changes nothing else" with scenarios {
  with_alternatives(path => {
    item = item_of("acme", path)
    expect item is model.Item { status: "fading", outlook: "has_time", recent_count: 300, .. }
    expect item.earliest_finish == in_2026("04-03")
    expect merchant("acme").get("/merchants/acme/feed").int_at("items.size") == 1
    expect merchant("bob").get("/merchants/bob/feed").int_at("items.size") == 0
    (notice, report) = (notice_at(path), report_at(path))
    expect report.merchants == 1

    expect offer(path, []).status() == 200
    expect notice_at(path) == Notice { ..notice, alternatives: [] }
    expect item_of("acme", path) == item and report_at(path) == report
  })
}

test "a new date keeps the alternatives, and new alternatives keep the guidance" with scenarios {
  with_alternatives(path => {
    expect team().patch(path, `{"retires_on":"2026-06-01"}`).status() == 200
    expect notice_at(path).alternatives == features_named([links, checkout])

    expect offer(path, [checkout]).status() == 200
    expect notice_at(path).alternatives == features_named([checkout])
    expect notice_at(path).advice() == (intents, "Move to intents", false)
  })
}

test "an alternative that was made the replacement comes back when that changes" with scenarios {
  with_alternatives(path => {
    expect team().patch(path, to_checkout).status() == 200
    expect notice_at(path).advice() == (checkout, "", false)
    expect notice_at(path).alternatives == features_named([links])

    expect team().patch(path, to_intents).status() == 200
    expect notice_at(path).alternatives == features_named([links, checkout])
  })
}

test "a correction keeps an alternative that's left out for being retired" with scenarios {
  with_alternatives(path => {
    id = retire(links, orders).text_at("id")
    expect team().patch(path, to_orders).status() == 200
    _ = team().delete("/retirements/{id}")
    expect notice_at(path).alternatives == features_named([links, checkout])
  })
}

test "a correction with bad alternatives changes nothing" with scenarios {
  with_alternatives(path => {
    earlier = notice_at(path)
    postponed = `{"retires_on":"2026-06-01","alternatives":`
    for list in bad_alternatives {
      expect team().patch(path, postponed + list + "}").status() == 400
    }

    expect notice_at(path) == earlier

    five = features_named(["a", "b", "c", "d", "e"])
    expect team().patch(path, postponed + json.encode(five) + "}").status() == 200
    expect notice_at(path) == Notice {
      ..earlier,
      retires_on: in_2026("06-01"),
      due_on: in_2026("06-01"),
      alternatives: five,
    }
  })
}

test "a retirement with no alternatives can be given both a call and its field" with scenarios {
  with_alternatives(_ => {
    posted = retire("POST /v1/refunds.reason", "POST /v1/refunds.reason_code")
    expect posted.json_at("alternatives") == "[]"

    path = "/retirements/{posted.text_at("id")}"
    expect offer(path, [links, "{links}.note"]).status() == 200
    expect team().get(path).json_at("alternatives")
      == `[{"call":"POST /v1/links"},{"call":"POST /v1/links","field":"note"}]`
  })
}

test "whatever fails, a correction doesn't undo the alternatives that race with it" with scenarios {
  set_time_limit(5m)
  with_server(() => {
    path = "/retirements/{retire(charges, intents, alternatives: [links]).text_at("id")}"
    replies = simulate(() => tasks.map_index(2, i => {
      if i == 0 { offer(path, [checkout]) } else { team().patch(path, to_orders) }
    }))

    notice = json.decode<Notice>(team().get(path).body)
    is_new = notice.alternatives == features_named([checkout])
    expect is_new or notice.alternatives == features_named([links])
    if replies[0].end is :status(200) { expect is_new }
    if replies[1].end is :status(200) { expect notice.replacement.call == orders }
  })
}

// The last build without alternatives wrote this. It has one retirement.
const old_journal: [u8] = embed "before_alternatives.journal"

test "a retirement that was saved before alternatives has none, and can be given some"
    with scenarios {
  scenarios.run(main, settings: requests.settings, files: [("data/state.1", old_journal)], () => {
    saved = Notice {
      id: "0664813ba3e338b99b9b35257278fe7d",
      feature: requests.feature_named(charges),
      retires_on: in_2026("05-01"),
      due_on: in_2026("05-01"),
      replacement: requests.feature_named(intents),
      alternatives: [],
      guidance: "Move to intents",
      is_guidance_withheld: false,
    }

    path = "/retirements/{saved.id}"
    _ = upload("2026-03-10", [("acme", charges)])
    expect team().get(path).json_at("alternatives") == "[]" and notice_at(path) == saved
    expect offer(path, [checkout]).status() == 200
    expect notice_at(path) == Notice { ..saved, alternatives: features_named([checkout]) }
  })
}

// Charges and its field are retired on these days, and Acme uses both daily through 15 March. The
// scene is given the paths of the call's retirement and the field's.
fn with_call_and_field_retired(call_on: Str, field_on: Str, scene: fn(Str, Str)) {
  with_server(() => {
    upload_days("2026-01-01", "2026-03-15", [("acme", "{charges}.source")])
    field = retire("{charges}.source", intents, "2026-{field_on}").text_at("id")
    call = retire(charges, intents, "2026-{call_on}").text_at("id")
    scene("/retirements/{call}", "/retirements/{field}")
  })
}

// A retirement's `retires_on` and `due_on`, which have to be the same in its report and in the
// feed.
fn dates_at(path: Str) -> (Text, Text) {
  notice = team().get(path)
  expect team().get("{path}/readiness").json_at("retirement") == notice.body
  dates = (notice.text_at("retires_on"), notice.text_at("due_on"))
  feed = merchant("acme").get("/merchants/acme/feed")
  at = if feed.text_at("items.0.retirement.id") == notice.text_at("id") { 0 } else { 1 }
  expect feed.text_at("items.{at}.retirement.due_on") == dates.1
  dates
}

test "a field is overdue once its whole call is gone" with scenarios {
  with_call_and_field_retired("03-01", "09-01", (_, field) => {
    item = item_of("acme", field)
    expect item.outlook == "overdue" and item.earliest_finish == in_2026("04-03")
    expect dates_at(field) == ("2026-09-01", "2026-03-01")
    expect team().get("/merchants/acme/feed?outlook=overdue").int_at("items.size") == 2
    expect team().get("{field}/merchants?outlook=overdue").int_at("items.size") == 1
    expect json.encode(report_at(field).by_outlook)
      == `{"ready":0,"overdue":1,"at_risk":0,"has_time":0}`
  })
}

test "a field's date follows corrections and the withdrawal of its call's" with scenarios {
  with_call_and_field_retired("03-01", "09-01", (call, field) => {
    for (day, due, outlook) in [
      ("10-01", "09-01", "has_time"),
      ("04-04", "04-04", "has_time"),
      ("04-03", "04-03", "at_risk"),
    ] {
      _ = team().patch(call, json.object().put("retires_on", in_2026(day)).finish())
      expect item_of("acme", field).outlook == outlook
      expect dates_at(field) == ("2026-09-01", "2026-{due}")
    }

    // Lists still go by `retires_on`.
    _ = retire(links, intents, "2026-06-01")
    expect team().get("/retirements").text_at("items.2.feature.field") == "source"

    _ = team().delete(call)
    expect item_of("acme", field).outlook == "has_time"
    expect dates_at(field) == ("2026-09-01", "2026-09-01")
  })
}

test "a field that goes before its call keeps its date, and so does the call" with scenarios {
  with_call_and_field_retired("09-01", "03-01", (call, field) => {
    expect item_of("acme", field).outlook == "overdue"
    expect item_of("acme", call).outlook == "has_time"
    expect dates_at(field) == ("2026-03-01", "2026-03-01")
    expect dates_at(call) == ("2026-09-01", "2026-09-01")
  })
}

fn days_in_gaps(path: Str, limit: Int = 50) -> List<(Date, Int)> {
  report_at(path, limit).days_in_gaps.map(entry => (entry.day, entry.merchants))
}

test "a report names the lost days in a gap, which help if they held a use" with scenarios {
  had_calls = each(true, false)
  with_server(() => {
    path = "/retirements/{retire(charges, intents, "2026-06-01").text_at("id")}"
    calls = [Calls { merchant: "acme", count: 1, first: "01-01", last: "04-10" }]
    upload_calls(calls, "01-01", "01-14")
    upload_calls(calls, "03-16", "05-10")
    item = item_of("acme", path)
    expect item.outlook == "at_risk" and dates_of(item) == ["2026-06-16", "2026-06-16"]
    expect days_to_fill(path).is_empty()

    lost = in_2026("01-15").through(in_2026("03-15")).map(day => (day, 1))
    expect days_in_gaps(path) == lost[..50] and days_in_gaps(path, limit: 200) == lost

    upload_calls(if had_calls { calls } else { [] }, "01-15", "03-15")
    filled = item_of("acme", path)
    expect days_in_gaps(path).is_empty()
    expect filled.outlook == if had_calls { "ready" } else { "at_risk" }
    expect dates_of(filled) == if had_calls { [] } else { dates_of(item) }
  })
}

test "every gap that ties for longest counts, but no shorter one, and none of a finished item"
    with scenarios {
  calls = [
    Calls { merchant: "bob", count: 1, first: "01-15", last: "01-15" },
    Calls { merchant: "bob", count: 1, first: "03-15", last: "03-15" },
    Calls { merchant: "bob", count: 1, first: "04-15", last: "04-15" },
    Calls { merchant: "cat", count: 1, first: "01-01", last: "04-30" },
    Calls { merchant: "dan", count: 1, first: "02-14", last: "02-16" },
  ]

  with_server(() => {
    path = "/retirements/{retire(charges, intents, "2026-06-01").text_at("id")}"
    upload_calls(calls, "01-01", "04-30", lost: ["02-15", "03-20"])
    expect item_of("dan", path).status == "finished"
    expect days_in_gaps(path) == [(in_2026("02-15"), 2), (in_2026("03-20"), 1)]
    expect days_in_gaps(path, limit: 1) == [(in_2026("02-15"), 2)]
  })
}

fn saved_in(reply: Reply, at: Str = "saved_alternatives") -> List<Feature> {
  json.decode<List<Feature>>(reply.json_at(at))
}

test "the team is shown every saved alternative, and a feed never is" with scenarios {
  second = each(checkout, "POST /v1/checkout.mode")
  with_checkout_retired(second, (path, _) => {
    saved = features_named([links, second])
    expect saved_in(team().get(path)) == saved
    expect saved_in(team().get("/retirements"), "items.0.saved_alternatives") == saved
    expect saved_in(team().get("{path}/readiness"), "retirement.saved_alternatives") == saved
    expect saved_in(retire("tokens", intents, alternatives: [links, second])) == saved
    expect saved_in(offer(path, [intents, links])) == features_named([intents, links])
    for reader in [merchant("acme"), team()] {
      expect not reader.get("/merchants/acme/feed").contains("saved_alternatives")
    }
  })
}

test "adding an alternative to those that were read keeps one that's being retired" with scenarios {
  with_checkout_retired(checkout, (path, later) => {
    longer = saved_in(team().get(path)) + features_named([invoices])
    added = team().patch(path, json.object().put("alternatives", longer).finish())
    expect saved_in(added) == features_named([links, checkout, invoices])

    _ = team().delete(later)
    expect notice_at(path).alternatives == features_named([links, checkout, invoices])
  })
}

type Offer = charges_x | intents | intents_x | links | links_x | orders

fn Offer.text(self) -> Text { @name.replace("_", ".") }

// Alternatives may be hidden for being the replacement, a later one, or retired in any way.
test "sending back the saved alternatives changes nothing, whichever of them are hidden" (
  offered: Set<Offer>,
  retired: List<Offer>,
) with scenarios {
  set_time_limit(5m)
  names = offered.keys().first_items(5).map(offer => offer.text())
  with_server(() => {
    posted =
      retire("charges", "intents", guidance: "Move on", alternatives: names.map(it => it[..]))
    path = "/retirements/{posted.text_at("id")}"
    later = Set.of(retired).keys().map(offer => retire(offer.text(), "orders"))

    shown = team().get(path)
    expect saved_in(shown) == names.map(name => requests.feature_named(name))
    sent_back = `{"alternatives":` + shown.json_at("saved_alternatives") + "}"
    expect team().patch(path, sent_back).body == shown.body

    for reply in later {
      if reply.status() == 201 { _ = team().delete("/retirements/{reply.text_at("id")}") }
    }

    expect team().get(path).body == posted.body
  })
}
