// Decides from a merchant's past use of a feature whether that use has really stopped.
import json { Json }
import time { Date, DayNumber }
import ./month_end

pub type Days = List<DayNumber> where every i in 1..it.size { it[i - 1] < it[i] }

pub type Status = open | fading | finished
pub Status is Json

// Months, quarters and working days drift, so a silence has to beat the longest gap by this much.
const margin_days = 7

// The gap between two calls that are a long month apart.
const monthly_gap = 30

// A gap that ended this many days before the last use is no longer part of the merchant's habit.
const habit_days = 62

// A gap counts every calendar day between two uses, even one with no data. Otherwise an outage
// would make a merchant's rhythm look quicker than it is.
fn longest_gap_in(uses: [DayNumber]) -> Int {
  claim 0 <= result < 4_000_000
  claim every i in 1..uses.size { uses[i] - uses[i - 1] - 1 <= result }
  claim result == 0 or any i in 1..uses.size { uses[i] - uses[i - 1] - 1 == result }

  var longest = 0
  for i in 1..uses.size { longest = max(longest, uses[i] - uses[i - 1] - 1) }
  longest
}

// The longest gap that the merchant has had lately. A silence that outlasts it is unusual.
fn usual_gap_in(uses: Days, last: DayNumber) -> Int {
  claim result >= 0
  claim every i in 1..uses.size {
    if uses[i] >= last - 62 { uses[i] - uses[i - 1] - 1 <= result }
  }

  claim result == 0
    or any i in 1..uses.size { uses[i] >= last - 62 and uses[i] - uses[i - 1] - 1 == result }

  start = uses.find_last_where(day => day < last - habit_days) else 0
  longest_gap_in(uses[start..])
}

// Since the last use, there have been this many complete days in a row.
spec fn has_run_after(last: Int, complete: [DayNumber], length: Int) -> Bool {
  any start in complete { start > last and is_run(complete, start, length) }
}

pub spec fn is_run(complete: [DayNumber], start: Int, length: Int) -> Bool {
  every day in start..start + length {
    any seen in complete { seen == day }
  }
}

// The most complete days in a row since the last use.
fn longest_run_after(last: DayNumber, complete: Days) -> Int {
  claim result == 0 or (result > 0 and has_run_after(last, complete, result))
  claim every length: Int {
    if length > result { not has_run_after(last, complete, length) }
  }

  // The latest run is `start..end`.
  var longest = 0, start = last + 1, end = last + 1
  for at, day in complete {
    invariant last < start <= end and end - start <= longest
    invariant is_run(complete, start, end - start)
    invariant start == last + 1 or every seen in complete { seen != start - 1 }
    invariant every i in 0..complete.size {
      if complete[i] > last { (complete[i] < end) == (i < at) }
    }

    // No run so far is longer than `longest`.
    invariant every first in complete {
      if first > last and first + longest < end { not is_run(complete, first, longest + 1) }
    }

    if day <= last { continue }
    if day > end { start = day }
    end = day + 1
    longest = max(longest, end - start)
  }

  longest
}

pub spec fn is_whole_month_end(complete: [DayNumber], start: DayNumber) -> Bool {
  month_end.is_start(start) and every day in start..start + 7 {
    any seen in complete { seen == day }
  }
}

fn has_month_end_after(last: DayNumber, complete: Days) -> Bool {
  claim result == any start in complete { start > last and is_whole_month_end(complete, start) }

  complete.any(
    start => start > last and month_end.starts_on(start) and has_week_from(start, complete)
  )
}

fn has_week_from(start: DayNumber, complete: Days) -> Bool {
  claim result == every day in start..start + 7 {
    any seen in complete { seen == day }
  }

  for day in start..start + 7 {
    if not complete.any(seen => seen == day) { return false }
  }

  true
}

pub data Assessment is Json {
  status: Status,
  last_used: Date,
  days_used: Int,
  longest_gap_days: Int,
  silent_days: Int,
  silent_days_needed: Int,
  unbroken_days: Int,
  unbroken_days_needed: Int,
  is_month_end_rhythm: Bool,
  awaits_month_end: Bool,
}

// `uses` are the days on which the merchant used the feature, and `complete` are those for which
// all usage has been uploaded.
pub fn assess(uses: Days, complete: Days) -> Assessment {
  require not uses.is_empty()

  spec last_use = uses[uses.size - 1]
  spec silence = complete.count(day => day > last_use)

  // Only days with data are silence, and a use that none of them follows leaves the item open.
  claim result.silent_days == silence
  claim if every day in complete { day <= last_use } { result.status is :open }

  // An item closes only after a silence that's a week longer than each earlier gap.
  claim if result.status is :finished {
    silence >= 7 and every i in 1..uses.size { silence >= (uses[i] - uses[i - 1] - 1) + 7 }
  }

  // A monthly call isn't taken for one that has stopped, just because it's only been seen once.
  claim if result.status is :finished and last_use - uses[0] <= 30 { silence >= 37 }

  // Silences on both sides of a lost day don't add up, since the call may have come on that day.
  // One unbroken silence has to outlast each earlier gap, and a month if the history is short.
  spec has_outlasted_gaps = has_run_after(
    last_use,
    complete,
    if last_use - uses[0] <= 30 { 31 } else { 1 },
  ) and every i in 1..uses.size { has_run_after(last_use, complete, uses[i] - uses[i - 1]) }
  claim if result.status is :finished { has_outlasted_gaps }

  // Someone who has ever called at a month's end isn't finished until a later one has been seen,
  // all of it. They're told when that's still to come.
  spec has_used_at_month_end = any day in uses { month_end.is_within(day) }
  spec has_seen_month_end = any start in complete {
    start > last_use and is_whole_month_end(complete, start)
  }

  claim if result.status is :finished and has_used_at_month_end { has_seen_month_end }
  claim result.awaits_month_end == (has_used_at_month_end and not has_seen_month_end)

  // Nothing else keeps an item from closing.
  claim if (has_seen_month_end or not has_used_at_month_end)
      and has_outlasted_gaps
      and silence >= (if last_use - uses[0] <= 30 { 37 } else { 7 })
      and every i in 1..uses.size { silence >= (uses[i] - uses[i - 1] - 1) + 7 } {
    result.status is :finished
  }

  // Short of that, it fades once the silence outlasts each recent gap, and a month if most of the
  // uses came at a month's end.
  spec is_mostly_at_month_end = 2 * uses.count(day => month_end.is_within(day)) > uses.size
  claim if result.status is not :finished {
    (result.status is :fading)
      == (silence > (if is_mostly_at_month_end { 30 } else { 0 }) and every i in 1..uses.size {
        if uses[i] >= last_use - 62 { silence > uses[i] - uses[i - 1] - 1 }
      })
  }

  // The evidence that's shown is true, and the silence that it asks for is the one that's needed.
  claim result.last_used == time.date_of_epoch_day(last_use) and result.days_used == uses.size
  claim result.is_month_end_rhythm == is_mostly_at_month_end
  claim every i in 1..uses.size { uses[i] - uses[i - 1] - 1 <= result.longest_gap_days }
  claim result.longest_gap_days == 0
    or any i in 1..uses.size { uses[i] - uses[i - 1] - 1 == result.longest_gap_days }
  claim (result.status is :finished)
    == (silence >= result.silent_days_needed
      and result.unbroken_days >= result.unbroken_days_needed
      and not result.awaits_month_end)
  claim result.silent_days_needed
    == 7 + max(result.longest_gap_days, if last_use - uses[0] <= 30 { 30 } else { 0 })
  claim result.unbroken_days == 0 or has_run_after(last_use, complete, result.unbroken_days)
  claim result.unbroken_days >= 0
    and not has_run_after(last_use, complete, result.unbroken_days + 1)
  claim result.unbroken_days_needed
    == 1 + max(result.longest_gap_days, if last_use - uses[0] <= 30 { 30 } else { 0 })

  (first, last) = (uses[0], uses[uses.size - 1])
  silent_days = complete.count(day => day > last)
  unbroken_days = longest_run_after(last, complete)
  longest_gap = longest_gap_in(uses)

  // Less than a month of history can't show that the merchant isn't monthly.
  gap_to_beat = if last - first > monthly_gap { longest_gap } else { max(longest_gap, monthly_gap) }
  silent_days_needed = gap_to_beat + margin_days
  unbroken_days_needed = gap_to_beat + 1
  has_long_silence = silent_days >= silent_days_needed and unbroken_days >= unbroken_days_needed

  // Counts can't show whether daily calls hide a month-end job, so any use then may have been one.
  month_end_uses = uses.count(day => month_end.includes(day))
  awaits_month_end = month_end_uses > 0 and not has_month_end_after(last, complete)

  // An item mustn't fade in the middle of each month.
  is_month_end_rhythm = 2 * month_end_uses > uses.size
  usual_gap = max(usual_gap_in(uses, last), if is_month_end_rhythm { monthly_gap } else { 0 })

  status: Status = if has_long_silence and not awaits_month_end {
    :finished
  } else if silent_days > usual_gap {
    :fading
  } else {
    :open
  }

  Assessment {
    status,
    last_used: Date.from_day_number(last),
    days_used: uses.size,
    longest_gap_days: longest_gap,
    silent_days,
    silent_days_needed,
    unbroken_days,
    unbroken_days_needed,
    is_month_end_rhythm,
    awaits_month_end,
  }
}
