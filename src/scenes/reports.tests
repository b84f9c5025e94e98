// The readiness report.
import json
import tasks
import time { Date }
import server/scenarios
import ../main { with_server }
import ../model
import ./requests { collector, date, merchant, path_of, retire, team, upload, upload_days }
import ./setups { charges, intents, upload_acme_calls, upload_bob_calls, with_retirement_on_1_may }
import ./views { dates_of, days_to_fill, item_of, report_at }

with scenarios

test "a report counts everyone, and lists whom to contact first" {
  with_retirement_on_1_may(path => {
    lost = ["2026-03-30", "2026-04-15"]
    upload_acme_calls(silent_through: "2026-04-22", lost: lost)
    upload_bob_calls()
    upload_days("2026-01-01", "2026-04-22", [("cat", charges)], count: 2, lost: lost)
    upload_days("2026-01-01", "2026-04-22", [("dan", charges)], count: 2, lost: lost)
    upload_days("2026-01-10", "2026-01-10", [("eve", charges)])
    upload_days("2026-01-01", "2026-04-22", [("fay", charges)], count: 9, lost: lost)
    upload_days("2026-01-01", "2026-04-10", [("gus", charges)], count: 1_000, lost: lost)
    _ = team().patch(path, `{"retires_on":"2026-05-10"}`)
    report = report_at(path)
    expect report.latest_complete_day == date("2026-04-22") and report.merchants == 7
    expect json.encode(report.by_status) == `{"open":3,"fading":3,"finished":1}`
    expect json.encode(report.by_outlook) == `{"ready":1,"overdue":0,"at_risk":1,"has_time":5}`
    expect report.earliest_finish == date("2026-05-16")
    expect report.to_contact.map(contact => "{contact.merchant} {contact.item.value.recent_count}")
      == ["fay 315", "cat 70", "dan 70", "gus 24000", "acme 0", "bob 0"]
    expect days_to_fill(path) == [(date("2026-03-30"), 2), (date("2026-04-15"), 1)]
    expect team().get("{path}/readiness").json_at("to_contact.4")
      == team().get("{path}/merchants").json_at("items.0")
    expect report_at(path, limit: 1) == model.Report {
      ..report,
      to_contact: report.to_contact[..1],
      days_to_fill: report.days_to_fill[..1],
      days_in_gaps: report.days_in_gaps[..1],
    }
  })
}

test "a report is for the team alone, and needs a retirement but no merchants" {
  with_retirement_on_1_may(_ => {
    upload_acme_calls(silent_through: "2026-03-15")
    path = path_of(retire("{charges}.source", intents))
    report = team().get("{path}/readiness")
    expect report.int_at("merchants") == 0 and report.json_at("earliest_finish") == "null"
    expect report.json_at("by_status") == `{"open":0,"fading":0,"finished":0}`
    expect report.json_at("by_outlook") == `{"ready":0,"overdue":0,"at_risk":0,"has_time":0}`
    expect report.json_at("to_contact") == "[]" and report.json_at("days_to_fill") == "[]"

    for outsider in [collector(), merchant("acme")] {
      expect outsider.get("{path}/readiness").status() == 403
    }

    for limit in [0, 201] {
      expect team().get("{path}/readiness?limit={limit}").status() == 400
    }

    _ = team().delete(path)
    expect team().get("{path}/readiness").status() == 404
  })
}

test "a report counts more merchants than a page holds, and lists 50 unless it's asked" {
  with_retirement_on_1_may(path => {
    names = List.filled_by(250, i => "m{i}")
    _ = upload("2026-03-10", names.map(name => (name[..], charges)))
    report = team().get("{path}/readiness")
    expect report.int_at("merchants") == 250 and report.int_at("to_contact.size") == 50
    expect team().get("{path}/readiness?limit=200").json_at("to_contact")
      == team().get("{path}/merchants?limit=200").json_at("items")
  })
}

test "whatever fails, a report has all of an upload that races with it, or none" {
  set_time_limit(5m)
  with_retirement_on_1_may(path => {
    upload_days("2026-03-09", "2026-03-09", [("bob", charges)])
    earlier = team().get("{path}/readiness").body
    replies = simulate(() => tasks.map_index(3, i => {
      if i != 1 { return team().get("{path}/readiness") }
      upload("2026-03-10", [("acme", charges), ("bob", charges), ("cat", charges)])
    }))

    later = team().get("{path}/readiness").body
    for report in [replies[0], replies[2]] {
      if report.end is :status(200) { expect report.body == earlier or report.body == later }
    }
  })
}

fn days_in_gaps(path: Str, limit: Int = 50) -> List<(Date, Int)> {
  report_at(path, limit).days_in_gaps.map(entry => (entry.day, entry.merchants))
}

test "a report names the lost days in a gap, which help if they held a use" {
  had_calls = each(true, false)
  with_server(() => {
    path = path_of(retire(charges, intents, "2026-06-01"))
    calls: List<(Str, Str)> = [("acme", charges)]
    upload_days("2026-01-01", "2026-01-14", calls)
    upload_days("2026-03-16", "2026-04-10", calls)
    upload_days("2026-04-11", "2026-05-10")
    item = item_of("acme", path)
    expect item.outlook == "at_risk" and dates_of(item) == ["2026-06-16", "2026-06-16"]
    expect days_to_fill(path).is_empty()

    lost = date("2026-01-15").through(date("2026-03-15")).map(day => (day, 1))
    expect days_in_gaps(path) == lost[..50] and days_in_gaps(path, limit: 200) == lost

    upload_days("2026-01-15", "2026-03-15", if had_calls { calls } else { [] })
    filled = item_of("acme", path)
    expect days_in_gaps(path).is_empty()
    expect filled.outlook == if had_calls { "ready" } else { "at_risk" }
    expect dates_of(filled) == if had_calls { [] } else { dates_of(item) }
  })
}

test "every gap that ties for longest counts, but no shorter one, and none of a finished item" {
  with_server(() => {
    path = path_of(retire(charges, intents, "2026-06-01"))
    lost = ["2026-02-15", "2026-03-20"]
    for day in ["2026-01-15", "2026-03-15", "2026-04-15"] { _ = upload(day, [("bob", charges)]) }
    upload_days("2026-01-01", "2026-04-30", [("cat", charges)], lost: lost)
    upload_days("2026-02-14", "2026-02-16", [("dan", charges)], lost: lost)
    expect item_of("dan", path).status == "finished"
    expect days_in_gaps(path) == [(date("2026-02-15"), 2), (date("2026-03-20"), 1)]
    expect days_in_gaps(path, limit: 1) == [(date("2026-02-15"), 2)]
  })
}
