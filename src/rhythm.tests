import ./spells { Spells, is_in }

fn day(text: Str) -> DayNumber { (Date.parse(text) else panic("that's no date")).day_number() }

fn on(dates: [Str]) -> Days { dates.map(date => day(date)) }

fn span(first: Str, last: Str, step: Int = 1) -> Days {
  var days = List<DayNumber>()
  for number in day(first)..=day(last) by step { days.push(number) }
  days
}

// The status once every day through `last` has been uploaded, apart from `missing`.
fn status_on(last: Str, uses: Days, missing: [DayNumber] = []) -> Status {
  assess(uses, span("2025-01-01", last).filter(number => not missing.has(number))).status
}

test "a daily merchant fades after a day, and finishes after a week that's a month's end" {
  uses = span("2026-01-01", "2026-03-27")
  expect status_on("2026-03-27", uses) == :open
  expect status_on("2026-03-28", uses) == :fading
  expect status_on("2026-04-02", uses) == :fading
  expect status_on("2026-04-03", uses) == :finished
}

test "a month's end that began on the day of the last use doesn't count" {
  uses = span("2026-01-01", "2026-03-28")
  expect status_on("2026-05-02", uses) == :fading
  expect status_on("2026-05-03", uses) == :finished
}

test "a use at a month's end counts however old it is" {
  mid_month = List.filled_by(16, i => day("{2025 + i / 12}-{(i % 12 + 1).zero_pad(2)}-15"))
  missing = on(["2026-04-30"])
  expect status_on("2026-05-30", mid_month, missing) == :fading
  expect status_on("2026-05-31", mid_month, missing) == :finished

  uses = on(["2025-01-03"]) + mid_month
  expect status_on("2026-06-02", uses, missing) == :fading
  expect status_on("2026-06-03", uses, missing) == :finished
}

test "a weekly merchant is open until they miss a week" {
  uses = span("2026-01-06", "2026-03-24", step: 7)
  expect status_on("2026-03-30", uses) == :open
  expect status_on("2026-03-31", uses) == :fading
  expect status_on("2026-04-05", uses) == :fading
  expect status_on("2026-04-06", uses) == :finished
}

test "an old gap delays finishing, but not fading" {
  uses = on(["2025-10-01"]) + span("2026-01-01", "2026-03-10")
  expect assess(uses, []).longest_gap_days == 91
  expect status_on("2026-03-11", uses) == :fading
  expect status_on("2026-06-15", uses) == :fading
  expect status_on("2026-06-16", uses) == :finished
}

test "a short February or a short quarter doesn't close an item before the next call" {
  expect status_on("2026-04-14", on(["2026-02-15", "2026-03-15"])) == :fading
  expect status_on("2026-06-29", on(["2025-12-31", "2026-03-31"])) == :fading
}

test "one use takes a month and a week to finish" {
  expect status_on("2026-02-20", on(["2026-01-15"])) == :fading
  expect status_on("2026-02-21", on(["2026-01-15"])) == :finished
}

test "days with no data aren't silence" {
  uses = span("2026-01-01", "2026-03-10")
  outage = span("2026-03-11", "2026-05-27")
  expect status_on("2026-05-27", uses, outage) == :open
  expect status_on("2026-06-02", uses, outage) == :fading
  expect status_on("2026-06-03", uses, outage) == :finished
}

test "a new use reopens an item, and its gap has to be beaten next time" {
  uses = span("2026-01-01", "2026-03-10") + on(["2026-04-10"])
  expect status_on("2026-04-09", uses) == :open
  expect status_on("2026-04-10", uses) == :open
  expect status_on("2026-05-16", uses) == :fading
  expect status_on("2026-05-17", uses) == :finished
}

test "the first and last dates are assessed like any others" {
  expect assess(on(["0000-01-01", "9999-12-30"]), on(["9999-12-31"])).status == :open
}

test "a month's end is its last four days and the next three" {
  for (first, last) in [
    ("2026-01-28", "2026-02-03"),
    ("2026-02-25", "2026-03-03"),
    ("2024-02-26", "2024-03-03"),
    ("2026-04-27", "2026-05-03"),
    ("2026-12-28", "2027-01-03"),
  ] {
    around = span("2024-01-01", "2027-02-01").filter(number => (number - day(first)).abs() <= 15)
    expect around.filter(number => month_end.includes(number)) == span(first, last)
    expect around.filter(number => month_end.starts_on(number)) == [day(first)]
  }
}

const month_ends: List<Str> = ["2025-12-31", "2026-01-31", "2026-02-28"]

test "a month-end merchant is open until they miss one" {
  expect assess(on(month_ends), []).is_month_end_rhythm
  expect status_on("2026-03-30", on(month_ends)) == :open
  expect status_on("2026-03-30", on(["2026-02-28"])) == :open
  expect status_on("2026-03-31", on(month_ends)) == :fading
  expect status_on("2026-04-05", on(month_ends)) == :fading
  expect status_on("2026-04-06", on(month_ends)) == :finished
}

test "a month's end with a day missing doesn't show that the calls have stopped" {
  missing = [day("2026-03-31")]
  expect status_on("2026-05-02", on(month_ends), missing) == :fading
  expect status_on("2026-05-03", on(month_ends), missing) == :finished

  with_a_stray_call = on(month_ends) + on(["2026-03-05"])
  expect status_on("2026-05-02", with_a_stray_call, missing) == :fading
}

test "a month-end job that's left when daily calls stop keeps the item from closing" {
  uses = span("2026-01-01", "2026-03-25") + on(["2026-03-31"])
  expect not assess(uses, []).is_month_end_rhythm
  expect status_on("2026-05-02", uses) == :fading
  expect status_on("2026-05-03", uses) == :finished
}

type DayOfMonthEnd = Int where 0 <= it < 7

// The merchant has spells of daily calls too. The collector misses some days, and with them any
// call that was made then.
test "a month-end job that's been seen is never finished, whatever else is called or lost" (
  calls: [DayOfMonthEnd; 12],
  daily_calls: Spells,
  outages: Spells,
) {
  new_year = day("2026-01-01")
  made = List.filled_by(12, month => day("2026-{(month + 1).zero_pad(2)}-01") - 4 + calls[month])
  var uses = List<DayNumber>(), complete = List<DayNumber>(), has_seen_job = false
  for today in new_year - 4..=made[11] {
    if is_in(outages, today - new_year) { continue }
    complete.push(today)
    if made.has(today) { has_seen_job = true }
    if made.has(today) or is_in(daily_calls, today - new_year) { uses.push(today) }
    if has_seen_job { expect assess(uses, complete).status != :finished }
  }
}

type Rhythm = days_apart(DaysApart) | day_of_month(DayOfMonth)
type DaysApart = Int where 1 <= it <= 31
type DayOfMonth = Int where 1 <= it <= 28

fn Rhythm.calls_on(self, today: DayNumber) -> Bool {
  match self {
    :days_apart(step) => today % step == 0
    :day_of_month(number) => Date.from_day_number(today).day == number
  }
}

// Besides any outage, the collector misses just the day of some of the calls.
test "a merchant who keeps a rhythm of up to a month is never finished, whatever is lost" (
  rhythm: Rhythm,
  lost_calls: [Bool; 12],
  outages: Spells,
) {
  var uses = List<DayNumber>(), complete = List<DayNumber>(), calls = 0
  for day_of_year, today in span("2026-01-01", "2026-12-31") {
    is_call = rhythm.calls_on(today)
    if is_call { calls += 1 }
    if is_in(outages, day_of_year) or (is_call and lost_calls[calls % 12]) { continue }
    complete.push(today)
    if is_call { uses.push(today) }
    if not uses.is_empty() { expect assess(uses, complete).status != :finished }
  }
}
