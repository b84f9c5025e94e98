fn day(text: Str) -> DayNumber { (Date.parse(text) else panic("that's no date")).day_number() }

fn on(dates: [Str]) -> Days { dates.map(date => day(date)) }

fn span(first: Str, last: Str, step: Int = 1) -> Days {
  var days = List<DayNumber>()
  for number in day(first)..=day(last) by step { days.push(number) }
  days
}

// The status once every day through `last` has been uploaded, apart from `missing`.
fn status_on(last: Str, uses: Days, missing: [DayNumber] = []) -> Status {
  assess(uses, span("2025-01-01", last).filter(number => not missing.has(number))).status
}

test "a daily merchant fades after a day, and finishes after a week" {
  uses = span("2026-01-01", "2026-03-10")
  expect status_on("2026-03-10", uses) == :open
  expect status_on("2026-03-11", uses) == :fading
  expect status_on("2026-03-16", uses) == :fading
  expect status_on("2026-03-17", uses) == :finished
}

test "a weekly merchant is open until they miss a week" {
  uses = span("2026-01-06", "2026-03-10", step: 7)
  expect status_on("2026-03-16", uses) == :open
  expect status_on("2026-03-17", uses) == :fading
  expect status_on("2026-03-22", uses) == :fading
  expect status_on("2026-03-23", uses) == :finished
}

test "an old gap delays finishing, but not fading" {
  uses = on(["2025-10-01"]) + span("2026-01-01", "2026-03-10")
  expect assess(uses, []).longest_gap_days == 91
  expect status_on("2026-03-11", uses) == :fading
  expect status_on("2026-06-15", uses) == :fading
  expect status_on("2026-06-16", uses) == :finished
}

test "a short February or a short quarter doesn't close an item before the next call" {
  expect status_on("2026-04-14", on(["2026-02-15", "2026-03-15"])) == :fading
  expect status_on("2026-06-29", on(["2025-12-31", "2026-03-31"])) == :fading
}

test "one use takes a month and a week to finish" {
  expect status_on("2026-02-20", on(["2026-01-15"])) == :fading
  expect status_on("2026-02-21", on(["2026-01-15"])) == :finished
}

test "days with no data aren't silence" {
  uses = span("2026-01-01", "2026-03-10")
  outage = span("2026-03-11", "2026-05-31")
  expect status_on("2026-05-31", uses, outage) == :open
  expect status_on("2026-06-06", uses, outage) == :fading
  expect status_on("2026-06-07", uses, outage) == :finished
}

test "a new use reopens an item, and its gap has to be beaten next time" {
  uses = span("2026-01-01", "2026-03-10") + on(["2026-04-10"])
  expect status_on("2026-04-09", uses) == :open
  expect status_on("2026-04-10", uses) == :open
  expect status_on("2026-05-16", uses) == :fading
  expect status_on("2026-05-17", uses) == :finished
}

test "the first and last dates are assessed like any others" {
  expect assess(on(["0000-01-01", "9999-12-30"]), on(["9999-12-31"])).status == :open
}
