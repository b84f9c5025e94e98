// Compares feeds, the team's view and reports with the plain model in src/model.tests.
import time { Date }
import server/scenarios { kill, start, TestClient }
import ../main { with_server }
import ../model
import ./requests { collector, complete, merchant, path_of, retire, upload_rows }
import ./setups { Who }
import ./views { items_in_feed, items_in_view, report_at, SmallPage }

with scenarios

type Call = charges | charges2

// Each field has a count of its own, which differs from the call's.
table Sent    | source_count: Int? | amount_count: Int? {
  source      | 2                  | none
  amount      | none               | 3
  both        | 4                  | 5
  zero_source | 0                  | none
}

type DayCount = Int where 1 <= it <= 40
type DaysAgo = Int where 0 <= it <= 40

// `quiet`, `daily` and `outage` let days pass. The steps that have a DaysAgo come late.
type Step =
  | quiet(DayCount)
  | daily(Who, Call, Sent, DayCount)
  | outage(DayCount)
  | uses(Who, Call, Sent, DaysAgo)
  | retracts(Who, Call, DaysAgo)
  | completes(DaysAgo)
  | takes_back(DaysAgo)
  | crash

type Steps = List<Step> where it.size <= 12

fn row_of(who: Who, call: Call, sent: Sent) -> model.Row {
  var fields = Map<Text, Int>()
  if sent.source_count is some(count) { fields["source"] = count }
  if sent.amount_count is some(count) { fields["amount"] = count }
  model.Row { merchant: who.name, call: call.name, count: 9, fields }
}

fn send_row(day: Date, row: model.Row, edit expected: model.Model) {
  expect upload_rows("{day}", [row]).status() == 200
  expected.add(day, row)
}

fn send_complete(day: Date, edit expected: model.Model) {
  has_data = expected.with_data.has(day)
  expect complete("{day}").status() == if has_data { 200 } else { 409 }
  if has_data { expected.complete.add(day) }
}

fn send_daily(row: model.Row, days: DayCount, edit today: Date, edit expected: model.Model) {
  for _ in 0..days {
    send_row(today, row, edit expected)
    send_complete(today, edit expected)
    today = model.later(today, 1)
  }
}

fn take_step(step: Step, edit today: Date, edit expected: model.Model) {
  match step {
    :quiet(days) => {
      ping = model.Row { merchant: "someone_else", call: "ping", count: 1 }
      send_daily(ping, days, edit today, edit expected)
    }
    :daily(who, call, sent, days) =>
      send_daily(row_of(who, call, sent), days, edit today, edit expected)
    :outage(days) => today = model.later(today, days)
    :uses(who, call, sent, ago) =>
      send_row(model.later(today, -ago), row_of(who, call, sent), edit expected)
    :retracts(who, call, ago) => {
      row = model.Row { merchant: who.name, call: call.name, count: 0 }
      send_row(model.later(today, -ago), row, edit expected)
    }
    :completes(ago) => send_complete(model.later(today, -ago), edit expected)
    :takes_back(ago) => {
      day = model.later(today, -ago)
      status = collector().delete("/days/{day}/complete").status()
      expect status == if expected.with_data.has(day) { 200 } else { 404 }
      _ = expected.complete.swap_remove(day)
    }
    :crash => {
      kill()
      start([])
    }
  }
}

// Soonest first, which isn't the order that they're posted in. One field goes before its call, and
// one after.
const retired_names: List<Str> = ["charges.source", "charges2.source", "charges", "charges.amount"]

// They fall among the days that the steps go through.
fn retirement_date(at: Int) -> Date { model.later(Date { year: 2025, month: 2, day: 15 }, 40 * at) }

// The date of the first retirement that takes this feature away.
fn due_date(name: Str) -> Date {
  first = retired_names.find_where(retired => retired == name or retired == name.cut('.').0)
  retirement_date(first else panic("that isn't retired"))
}

// Compares each merchant's feed, and the team's view of each retirement, with the model. An empty
// `status` or `outlook` asks for them all.
fn expect_views(
  expected: model.Model,
  merchants: [TestClient],
  ids: [Text],
  status: Str,
  outlook: Str,
  limit: Int,
) {
  query = "?status={status}&outlook={outlook}&limit={limit}"
  var listed = List<(Who, Text, model.Item)>()
  for who in Who.all {
    for at, name in retired_names {
      item = expected.item(who.name, name, due_date(name)) else continue
      if (status.is_empty() or item.status == status)
          and (outlook.is_empty() or item.outlook == outlook) {
        listed.push((who, ids[at], item))
      }
    }
  }

  for who in Who.all {
    feed = items_in_feed(merchants[Int(who)], "/merchants/{who.name}/feed{query}")
    expect feed == listed.filter(row => row.0 == who).map(row => (row.1, row.2))
  }

  for id in ids {
    view = items_in_view("/retirements/{id}/merchants{query}")
    expect view == listed.filter(row => row.1 == id).map(row => (Text(row.0.name), row.2))
  }
}

// Returns the statuses that Ann's item for charges.source went through.
fn play_against_model(steps: [Step], limit: SmallPage) -> List<Text> {
  merchants = Who.all.map(who => merchant(who.name))
  var ids = List<Text>()
  for at, name in reverse retired_names {
    ids.insert(0, retire(name, "intents", on: retirement_date(at).text()).text_at("id"))
  }

  var today = Date { year: 2025, month: 1, day: 20 }, expected = model.Model {}
  var statuses = List<Text>()
  for at, step in steps {
    take_step(step, edit today, edit expected)
    for status in ["", ["open", "fading", "finished"][at % 3]] {
      for outlook in ["", ["ready", "overdue", "at_risk", "has_time"][at % 4]] {
        expect_views(expected, merchants, ids, status, outlook, limit)
      }
    }

    for which, name in retired_names {
      expect report_at("/retirements/{ids[which]}", limit)
        == expected.report(name, due_date(name), limit)
    }

    statuses.push(expected.item("ann", "charges.source", retirement_date(0))?.status else "unused")
  }

  statuses
}

test "feeds and the team's view agree with a plain model" (steps: Steps, limit: SmallPage) {
  set_time_limit(5m)
  with_server(() => {
    _ = play_against_model(steps + [:quiet(20), :quiet(20)], limit)
  })
}

// Drawn steps seldom land on the day that decides an item, so these are aimed.
test "each kind of late change moves an item just as the model says" {
  story: List<(Step, Str)> = [
    (:uses(:an, :charges, :both, 3), "unused"),
    (:uses(:bo, :charges, :source, 0), "unused"),
    (:uses(:ann, :charges2, :source, 5), "unused"),
    (:uses(:ann, :charges, :zero_source, 1), "unused"),
    (:daily(:ann, :charges, :source, 40), "open"),
    (:quiet(33), "fading"),
    (:quiet(1), "finished"),
    (:takes_back(3), "fading"),
    (:crash, "fading"),
    (:completes(3), "finished"),
    (:uses(:ann, :charges, :amount, 0), "finished"),
    (:uses(:ann, :charges, :both, 0), "open"),
    (:outage(40), "open"),
    (:completes(1), "open"),
    (:retracts(:ann, :charges, 40), "finished"),
  ]

  limit = each(1, 2)
  with_server(() => {
    expect play_against_model(story.map(line => line.0), limit) == story.map(line => Text(line.1))
  })
}

type FewDays = Int where 1 <= it <= 4

// Drawn steps seldom leave lost days between a merchant's uses, so these always do. Short outages
// make gaps tie.
test "the lost days in gaps are those that the model finds" (
  spells: [(Who, Sent, FewDays, FewDays); 6],
  limit: SmallPage,
) {
  set_time_limit(5m)
  with_server(() => {
    var today = Date { year: 2025, month: 1, day: 20 }, expected = model.Model {}
    for (who, sent, daily, lost) in spells {
      take_step(:daily(who, :charges, sent, daily), edit today, edit expected)
      take_step(:outage(lost), edit today, edit expected)
    }

    for name in ["charges.source", "charges"] {
      path = path_of(retire(name, "intents", on: today.text()))
      for size in [Size(limit), 200] {
        expect report_at(path, size) == expected.report(name, today, size)
      }
    }
  })
}
