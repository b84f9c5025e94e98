// Works out when an item would finish, supposing that its merchant has stopped.
import json { Json }
import time { Date, DayNumber }
import ./month_end
import ./rhythm { Assessment, Days }

// The run of silence that the next complete day would add to. It may be empty.
data Run { start: Int, next: Int }

fn current_run(last: DayNumber, complete: Days) -> Run {
  var start = last + 1, next = last + 1
  for day in complete {
    if day <= last { continue }
    if day > next { start = day }
    next = day + 1
  }

  Run { start, next }
}

// The day whose completion would finish an unfinished item, if each coming day is completed in
// turn. That's the day on which the last of its conditions is met.
fn finish_day(now: Assessment, complete: Days) -> Int {
  run = current_run(now.last_used.day_number(), complete)
  var day = run.next + (now.silent_days_needed - now.silent_days) - 1
  if now.unbroken_days < now.unbroken_days_needed {
    day = max(day, run.start + now.unbroken_days_needed - 1)
  }

  if now.awaits_month_end { day = max(day, month_end.next_start(run.start) + 6) }
  day
}

pub type Outlook = ready | overdue | at_risk | has_time
pub Outlook is Json

pub data Forecast { earliest_finish: Date?, earliest_finish_if_filled: Date?, outlook: Outlook }
pub Forecast is Json { writes_null = true }

// `now` is the assessment of these days.
pub fn predict(now: Assessment, uses: Days, complete: Days, retires_on: Date) -> Forecast {
  require not uses.is_empty()

  if now.status is :finished {
    return Forecast { earliest_finish: none, earliest_finish_if_filled: none, outlook: :ready }
  }

  finish = Date.from_day_number(finish_day(now, complete))

  // With no complete days, every day since the last use is still to come, and so none is lost.
  if_filled = Date.from_day_number(finish_day(rhythm.assess(uses, []), []))

  outlook: Outlook = if now.last_used >= retires_on {
    :overdue
  } else if finish >= retires_on {
    :at_risk
  } else {
    :has_time
  }

  Forecast { earliest_finish: finish, earliest_finish_if_filled: if_filled, outlook }
}

// The days after one, up to and including another.
pub data Span { after: DayNumber, through: DayNumber }

// An item that's held up needs each lost day of this span. Returns none for any other item.
pub fn Forecast.span_to_fill(self, last_used: Date) -> Span? {
  (finish, if_filled) = (try @earliest_finish, try @earliest_finish_if_filled)
  if if_filled >= finish { return none }
  Span { after: last_used.day_number(), through: if_filled.day_number() }
}
