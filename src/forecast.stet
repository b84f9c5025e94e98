// Works out when an item would finish, supposing that its merchant has stopped.
part proofs/forecast

import json { Json }
import time { Date, DayNumber }
import ./month_end
import ./rhythm { Assessment, Days }

// The run of silence that the next complete day would add to. It may be empty.
data Run { start: Int, next: Int }

fn current_run(last: DayNumber, complete: Days) -> Run {
  claim result.next == max(last, complete.last() else last) + 1
  claim last < result.start <= result.next
  claim rhythm.is_run(complete, result.start, result.next - result.start)
  claim result.start == last + 1 or every day in complete { day != result.start - 1 }

  var start = last + 1, next = last + 1
  for day in complete {
    if day <= last { continue }
    if day > next { start = day }
    next = day + 1
  }

  Run { start, next }
}

// The day whose completion would finish an unfinished item, if each coming day is completed in
// turn. That's the day on which the last of its conditions is met.
fn finish_day(now: Assessment, complete: Days) -> Int {
  run = current_run(now.last_used.day_number(), complete)
  var day = run.next + (now.silent_days_needed - now.silent_days) - 1
  if now.unbroken_days < now.unbroken_days_needed {
    day = max(day, run.start + now.unbroken_days_needed - 1)
  }

  if now.awaits_month_end { day = max(day, month_end.next_start(run.start) + 6) }
  day
}

pub type Outlook = ready | overdue | at_risk | has_time
pub Outlook is Json

pub data Forecast { earliest_finish: Date?, earliest_finish_if_filled: Date?, outlook: Outlook }
pub Forecast is Json { writes_null = true }

// `now` is the assessment of these days.
pub fn predict(now: Assessment, uses: Days, complete: Days, due_on: Date) -> Forecast {
  require not uses.is_empty()
  claim (result.earliest_finish is none) == (now.status is :finished)
  claim (result.earliest_finish_if_filled is none) == (now.status is :finished)
  claim match result.outlook {
    :ready => now.status is :finished
    :overdue => now.status is not :finished and now.last_used >= due_on
    :at_risk => result.earliest_finish is some(day) and now.last_used < due_on <= day
    :has_time => result.earliest_finish is some(day) and now.last_used < due_on and day < due_on
  }

  if now.status is :finished {
    return Forecast { earliest_finish: none, earliest_finish_if_filled: none, outlook: :ready }
  }

  finish = Date.from_day_number(finish_day(now, complete))

  // With no complete days, every day since the last use is still to come, and so none is lost.
  if_filled = Date.from_day_number(finish_day(rhythm.assess(uses, []), []))

  outlook: Outlook = if now.last_used >= due_on {
    :overdue
  } else if finish >= due_on {
    :at_risk
  } else {
    :has_time
  }

  Forecast { earliest_finish: finish, earliest_finish_if_filled: if_filled, outlook }
}

// The days after one, up to and including another.
pub data Span { after: DayNumber, through: DayNumber }

// An item that's held up needs each lost day of this span. Returns none for any other item.
pub fn Forecast.span_to_fill(self, last_used: Date) -> Span? {
  claim (result is not none)
    == (@earliest_finish is some(late)
      and @earliest_finish_if_filled is some(early)
      and early < late)
  claim if result is some(span) {
    span.after == last_used.day_number()
      and span.through == @earliest_finish_if_filled?.day_number()
  }

  (finish, if_filled) = (try @earliest_finish, try @earliest_finish_if_filled)
  if if_filled >= finish { return none }
  Span { after: last_used.day_number(), through: if_filled.day_number() }
}

// A forecast from these days is sure to fit in a Date. No day is saved before it has begun.
pub spec fn is_before_year_4000(days: [DayNumber]) -> Bool {
  every day in days { day < 741_442 }
}

// `later` has the days that are complete, and those from `first` through `last` too.
pub spec fn adds_days(later: [DayNumber], complete: [DayNumber], first: Int, last: Int) -> Bool {
  every day: DayNumber {
    later.has(day) == (complete.has(day) or first <= day <= last)
  }
}

// With no more use, and each coming day completed in turn through `today`, an item is finished from
// its `earliest_finish` on, and never before.
pub proof fn finishes_as_forecast(
  uses: Days,
  complete: Days,
  due_on: Date,
  later: Days,
  today: DayNumber,
) {
  require not uses.is_empty(), is_before_year_4000(uses), is_before_year_4000(complete)
  require adds_days(later, complete, (complete.last() else uses[uses.size - 1]) + 1, today)
  claim if predict(rhythm.assess(uses, complete), uses, complete, due_on).earliest_finish
      is some(finish) {
    (rhythm.assess(uses, later).status is :finished) == (today >= finish.day_number())
  }

  fits_in_date(uses, complete)
  fits_in_date(uses, [])
  finish_day_is_exact(uses, complete, later, today)
}

// It would have finished just on `earliest_finish_if_filled`, had no day since its last use been
// lost.
pub proof fn would_finish_if_filled(
  uses: Days,
  complete: Days,
  due_on: Date,
  unbroken: Days,
  today: DayNumber,
) {
  require not uses.is_empty(), is_before_year_4000(uses), is_before_year_4000(complete)
  require adds_days(unbroken, [], uses[uses.size - 1] + 1, today)
  claim if predict(rhythm.assess(uses, complete), uses, complete, due_on).earliest_finish_if_filled
      is some(finish) {
    (rhythm.assess(uses, unbroken).status is :finished) == (today >= finish.day_number())
  }

  fits_in_date(uses, complete)
  fits_in_date(uses, [])
  finish_day_is_exact(uses, [], unbroken, today)
}

// An item isn't held up once each lost day of its span is complete, with no use.
pub proof fn filling_frees(uses: Days, complete: Days, due_on: Date, span: Span, filled: Days) {
  require not uses.is_empty(), is_before_year_4000(uses), is_before_year_4000(complete)

  spec now = rhythm.assess(uses, complete)

  require predict(now, uses, complete, due_on).span_to_fill(now.last_used) == span

  spec latest = complete.last() else span.after

  require adds_days(filled, complete, span.after + 1, min(span.through, latest))

  claim predict(rhythm.assess(uses, filled), uses, filled, due_on).span_to_fill(now.last_used)
    is none

  prove every day in complete { day <= latest }
  prove every day in filled { day <= latest }
  span_in_days(uses, complete, due_on)
  span_in_days(uses, filled, due_on)
  unbroken_is_on_time(uses, filled, max(span.after, min(span.through, latest)))
}
