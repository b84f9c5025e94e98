// When an item is open, fading or finished. Each helper gives its scene the retirement's path.
import time { Date }
import server/scenarios
import ../main { with_server }
import ../model { Item }
import ./requests { collector, complete, path_of, retire, team, upload, upload_days }
import ./setups { charges, with_retirement_on_1_may }
import ./views { item_of, items_in_view }

with scenarios

test "an item fades, finishes and is reopened by one more use" {
  with_server(() => {
    path = path_of(retire("charges", "intents"))
    upload_days("2026-12-18", "2027-01-27", [("ann", "charges")])
    expect item_of("ann", path).status == "open"
    upload_days("2027-01-28", "2027-02-02")
    expect item_of("ann", path).status == "fading"
    upload_days("2027-02-03", "2027-02-03")
    expect item_of("ann", path).status == "finished"
    expect team().get("/merchants/ann/feed?status=finished").int_at("items.size") == 1
    expect team().get("/merchants/ann/feed?status=open").int_at("items.size") == 0

    // A use counts before its day is complete, and a count of 0 takes it back.
    _ = upload("2027-03-01", [("ann", "charges.amount")])
    expect item_of("ann", path).status == "open"
    _ = upload("2027-03-01", [("ann", "charges")], count: 0)
    expect item_of("ann", path).status == "finished"
  })
}

test "neither time passing nor a partly uploaded day is silence" {
  with_server(() => {
    path = path_of(retire("charges", "intents"))
    upload_days("2026-12-18", "2027-01-27", [("ann", "charges")])
    partial = Date { year: 2027, month: 1, day: 28 }.through(Date { year: 2027, month: 2, day: 14 })
    for day in partial { _ = upload("{day}", [("bo", "charges")]) }
    scenarios.move_clock(scenarios.day * 400)
    expect item_of("ann", path).status == "open"

    for day in partial[..7] { _ = complete("{day}") }
    expect item_of("ann", path).status == "finished"
    _ = collector().delete("/days/2027-01-29/complete")
    expect item_of("ann", path).status == "fading"
  })
}

test "a month-end merchant stays open through the month, and waits for a month's end with data" {
  with_server(() => {
    path = path_of(retire("payouts", "transfers"))
    for day in ["2026-11-30", "2026-10-31"] { upload_days(day, day, [("ann", "payouts")]) }
    upload_days("2026-12-01", "2026-12-30")
    expect item_of("ann", path).status == "open"

    upload_days("2027-01-01", "2027-01-20")
    expect item_of("ann", path).status == "fading"
    expect team().get("/merchants/ann/feed").json_at("items.0.awaits_month_end") == "true"

    upload_days("2026-12-31", "2026-12-31")
    expect item_of("ann", path).status == "finished"
  })
}

// The retirement has just one merchant, whose feed has nothing else.
fn only_item(path: Str) -> Item {
  [(name, _)] = items_in_view("{path}/merchants?limit=50") else panic("there isn't just one item")
  expect team().get("/merchants/{name}/feed").int_at("items.size") == 1
  item_of(name, path)
}

// Acme calls every day through 10 March, so a month-end job wouldn't show in their days of use.
fn with_daily_calls_stopped(scene: fn(Str)) {
  with_server(() => {
    path = path_of(retire(charges, "POST /v1/intents"))
    upload_days("2026-01-01", "2026-03-10", [("acme", charges)])
    scene(path)
  })
}

test "daily calls that stop mid-month aren't finished until the next month's end is over" {
  with_daily_calls_stopped(path => {
    upload_days("2026-03-11", "2026-03-17")
    expect only_item(path) is Item {
      status: "fading",
      longest_gap_days: 0,
      silent_days: 7,
      silent_days_needed: 7,
      unbroken_days: 7,
      unbroken_days_needed: 1,
      is_month_end_rhythm: false,
      awaits_month_end: true,
      ..,
    }

    upload_days("2026-03-18", "2026-04-02")
    expect only_item(path) is Item { status: "fading", silent_days: 23, awaits_month_end: true, .. }
    upload_days("2026-04-03", "2026-04-03")
    expect only_item(path)
      is Item { status: "finished", silent_days: 24, awaits_month_end: false, .. }
  })
}

test "a month-end job that daily calls hid gets to run before its item finishes" {
  with_daily_calls_stopped(path => {
    upload_days("2026-03-11", "2026-03-30")
    expect only_item(path).status == "fading"
    upload_days("2026-03-31", "2026-03-31", [("acme", charges)])
    expect only_item(path)
      is Item { status: "open", longest_gap_days: 20, silent_days_needed: 27, .. }

    upload_days("2026-04-01", "2026-05-02")
    expect only_item(path).status == "fading"
    upload_days("2026-05-03", "2026-05-03")
    expect only_item(path) is Item { status: "finished", silent_days: 33, .. }
  })
}

test "a daily merchant waits for another month's end if one has a day missing" {
  with_daily_calls_stopped(path => {
    upload_days("2026-03-11", "2026-03-30")
    upload_days("2026-04-01", "2026-04-03")
    expect only_item(path) is Item { status: "fading", awaits_month_end: true, .. }
    upload_days("2026-04-04", "2026-05-02")
    expect only_item(path) is Item { status: "fading", awaits_month_end: true, .. }
    upload_days("2026-05-03", "2026-05-03")
    expect only_item(path) is Item { status: "finished", silent_days: 53, .. }
  })
}

// Acme makes the call on each day through 19 March, apart from 28 February, which has no data. They
// send the retired field only in the middle of January and February.
fn with_mid_month_field_stopped(scene: fn(Str)) {
  with_server(() => {
    path = path_of(retire("{charges}.source", "{charges}.payment_method"))
    upload_days("2026-01-01", "2026-02-27", [("acme", charges)])
    upload_days("2026-03-01", "2026-03-19", [("acme", charges)])
    upload_days("2026-01-10", "2026-01-20", [("acme", "{charges}.source")])
    upload_days("2026-02-10", "2026-02-20", [("acme", "{charges}.source")])
    scene(path)
  })
}

test "a field doesn't wait for a month's end just because its call is made then" {
  with_mid_month_field_stopped(path => {
    expect only_item(path) is Item {
      status: "fading",
      silent_days: 26,
      silent_days_needed: 27,
      awaits_month_end: false,
      ..,
    }

    upload_days("2026-03-20", "2026-03-20", [("acme", charges)])
    expect only_item(path)
      is Item { status: "fading", silent_days: 27, unbroken_days: 20, unbroken_days_needed: 21, .. }

    upload_days("2026-03-21", "2026-03-21", [("acme", charges)])
    expect only_item(path).status == "finished"
  })
}

test "a field waits for a month's end if even one old use of it fell at one" {
  (day, status, awaits) = each(("2026-01-03", "fading", true), ("2026-01-04", "finished", false))
  with_mid_month_field_stopped(path => {
    _ = upload(day, [("acme", "{charges}.source")])
    upload_days("2026-03-20", "2026-03-20", [("acme", charges)])
    expect only_item(path)
      is Item { status: "fading", silent_days: 27, unbroken_days: 20, unbroken_days_needed: 21, .. }

    upload_days("2026-03-21", "2026-03-21", [("acme", charges)])
    item = only_item(path)
    expect item.status == status and item.silent_days == 28 and item.awaits_month_end == awaits
  })
}

// Acme calls on each 15th. The days through 22 April are complete, but 15 April has no data.
fn with_day_of_call_lost(scene: fn(Str)) {
  with_server(() => {
    path = path_of(retire(charges, "POST /v1/intents"))
    upload_days("2026-01-01", "2026-04-14")
    upload_days("2026-04-16", "2026-04-22")
    for day in ["2026-01-15", "2026-02-15", "2026-03-15"] { _ = upload(day, [("acme", charges)]) }
    scene(path)
  })
}

test "a monthly caller isn't finished because the day of their call was lost" {
  with_day_of_call_lost(path => {
    expect only_item(path) is Item {
      status: "fading",
      silent_days: 37,
      silent_days_needed: 37,
      unbroken_days: 30,
      unbroken_days_needed: 31,
      ..,
    }
  })
}

test "an unbroken silence after a lost day finishes an item, and a later outage doesn't undo that" {
  with_day_of_call_lost(path => {
    upload_days("2026-04-23", "2026-05-15")
    expect only_item(path) is Item { status: "fading", unbroken_days: 30, .. }
    upload_days("2026-05-16", "2026-05-16")
    expect only_item(path) is Item { status: "finished", silent_days: 61, unbroken_days: 31, .. }

    upload_days("2026-05-17", "2026-05-19")
    upload_days("2026-05-21", "2026-05-25")
    expect only_item(path) is Item { status: "finished", silent_days: 69, unbroken_days: 34, .. }
  })
}

test "a lost day that's filled in joins two silences, once it's complete" {
  with_day_of_call_lost(path => {
    while_lost = only_item(path)
    _ = upload("2026-04-15", [("someone_else", "ping")])
    expect only_item(path) == while_lost
    _ = complete("2026-04-15")
    expect only_item(path) is Item { status: "finished", silent_days: 38, unbroken_days: 38, .. }
  })
}

test "a lost day that turns out to hold a call leaves the item open" {
  with_day_of_call_lost(path => {
    upload_days("2026-04-15", "2026-04-15", [("acme", charges)])
    expect only_item(path) is Item { status: "open", silent_days: 7, unbroken_days: 7, .. }
  })
}

// Acme calls only on 10 March, and the days through 9 April are complete.
fn with_one_call(scene: fn(Str)) {
  with_server(() => {
    path = path_of(retire(charges, "POST /v1/intents"))
    upload_days("2026-01-01", "2026-04-09")
    _ = upload("2026-03-10", [("acme", charges)])
    scene(path)
  })
}

test "30 silent days in a row don't finish a call that was seen once" {
  with_one_call(path => {
    upload_days("2026-04-11", "2026-04-17")
    expect only_item(path) is Item {
      status: "fading",
      longest_gap_days: 0,
      silent_days: 37,
      unbroken_days: 30,
      unbroken_days_needed: 31,
      ..,
    }
  })
}

test "31 silent days in a row finish a call that was seen once, when there are 37 in all" {
  with_one_call(path => {
    upload_days("2026-04-10", "2026-04-10")
    upload_days("2026-04-12", "2026-04-16")
    expect only_item(path).status == "fading"
    upload_days("2026-04-17", "2026-04-17")
    expect only_item(path) is Item { status: "finished", unbroken_days: 31, .. }
  })
}

// README.md gives this as a limit.
test "a job on each last Friday is finished a day before its run, if that's five weeks on" {
  with_retirement_on_1_may(path => {
    upload_days("2026-01-01", "2026-05-27")
    for day in ["2026-01-30", "2026-02-27", "2026-03-27", "2026-04-24"] {
      _ = upload(day, [("acme", charges)])
    }

    expect only_item(path) is Item { status: "fading", silent_days: 33, silent_days_needed: 34, .. }
    upload_days("2026-05-28", "2026-05-28")
    expect only_item(path).status == "finished"
    _ = upload("2026-05-29", [("acme", charges)])
    expect only_item(path) is Item { status: "open", silent_days: 0, silent_days_needed: 41, .. }
  })
}
