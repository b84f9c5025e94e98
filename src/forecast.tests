import ./spells { Spells, is_in }

const new_year = Date { year: 2024, month: 1, day: 1 }.day_number()

type EarlyDay = Int where 0 <= it < 120
type Length = Int where 1 <= it <= 40

// These are few and early in the year, so that a long silence can follow them.
type ShortSpells = List<(EarlyDay, Length)> where it.size <= 3

fn widened(short: ShortSpells) -> Spells { short.map(((start, length)) => (start, u8(length))) }

// A use may fall on a day that's left partial, or after the latest complete one.
data Past {
  call: EarlyDay,
  daily_calls: ShortSpells,
  days_uploaded: u8,
  outages: ShortSpells,
  lost_days: [u8; 3],
}

fn Past.uses(self) -> Days {
  var days = List<DayNumber>()
  for day in 0..160 {
    if day == @call or is_in(widened(@daily_calls), day) { days.push(new_year + day) }
  }

  days
}

fn Past.complete(self) -> Days {
  var days = List<DayNumber>()
  for day in u8(0)..@days_uploaded {
    if not is_in(widened(@outages), day) and not @lost_days.has(day) { days.push(new_year + day) }
  }

  days
}

fn forecast_of(uses: Days, complete: Days) -> Forecast {
  predict(rhythm.assess(uses, complete), uses, complete, Date { year: 2024, month: 5, day: 1 })
}

// Completes each coming day in turn. Returns none if the item had already finished.
fn wait_for_finish(uses: Days, complete: Days) -> Date? {
  var days: List<DayNumber> = copy complete, finish: Date? = none
  while rhythm.assess(uses, days).status != :finished {
    next = (days.last() else uses[uses.size - 1]) + 1
    days.push(next)
    finish = Date.from_day_number(next)
  }

  finish
}

test "an item finishes on just the day that was forecast" (past: Past) {
  forecast = forecast_of(past.uses(), past.complete())
  expect forecast.earliest_finish == wait_for_finish(past.uses(), past.complete())
  expect forecast.earliest_finish_if_filled
    == if forecast.earliest_finish is none { none } else { wait_for_finish(past.uses(), []) }
}

test "an item isn't held up once the days that it needs are filled in" (past: Past) {
  (uses, complete) = (past.uses(), past.complete())
  last_used = Date.from_day_number(uses[uses.size - 1])
  span = forecast_of(uses, complete).span_to_fill(last_used) else return
  var filled = Set.of(complete)
  for day in span.after + 1..=min(span.through, complete[complete.size - 1]) { filled.add(day) }
  expect forecast_of(uses, filled.keys().sorted()).span_to_fill(last_used) is none
}

test "a gap of two thousand years has a forecast too" {
  uses: Days = [Date { year: 0, month: 1, day: 1 }.day_number(), new_year]
  expect forecast_of(uses, []).earliest_finish == Date { year: 4_048, month: 1, day: 7 }
}
