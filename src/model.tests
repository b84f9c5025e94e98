// A slow, plain model of feeds and reports, written from README.md. It shares no code with the
// server.
import format
import json { Json }
import time { Date }

// One row of an upload.
pub data Row is Json { merchant: Text, call: Text, count: Int, fields: Map<Text, Int> = Map() }

pub data Model {
  // The latest row that was sent, by merchant, call and day.
  sent: Map<(Text, Text, Date), Row> = Map(),
  with_data: Set<Date> = Set(),
  complete: Set<Date> = Set(),
}

pub fn Model.add(edit self, day: Date, row: Row) {
  @sent[(row.merchant, row.call, day)] = row
  @with_data.add(day)
}

pub fn later(day: Date, days: Int) -> Date { day.plus_days(days) else panic("that's too far") }

fn is_near_turn_of_month(day: Date) -> Bool { later(day, -3).month != later(day, 4).month }

pub data Item is Json {
  status: Text,
  last_used: Date,
  last_count: Int,
  recent_count: Int,
  days_used: Int,
  longest_gap_days: Int,
  silent_days: Int,
  silent_days_needed: Int,
  unbroken_days: Int,
  unbroken_days_needed: Int,
  is_month_end_rhythm: Bool,
  awaits_month_end: Bool,
  earliest_finish: Date?,
  earliest_finish_if_filled: Date?,
  outlook: Text,
}

fn Model.lost_days_after(self, last: Date) -> List<Date> {
  latest = @complete.keys().max() else return []
  later(last, 1).through(latest).filter(day => not @complete.has(day))
}

// Lives through the days after the last use, of which all but the lost ones are complete.
fn day_of_finish(last: Date, gap: Int, needs_month_end: Bool, lost: [Date]) -> Date {
  var day = last, silent = 0, run = 0, had_run = false, had_month_end = false
  while silent < gap + 7 or not had_run or (needs_month_end and not had_month_end) {
    day = later(day, 1)
    run = if lost.has(day) { 0 } else { run + 1 }
    if run > 0 { silent += 1 }
    if run > gap { had_run = true }
    if run >= 7 and day.day == 3 { had_month_end = true }
  }

  day
}

// The merchant's count on each day of use. `name` is "call" or "call.field".
fn Model.counts_of(self, merchant: Str, name: Str) -> Map<Date, Int> {
  (call, field) = name.cut('.')
  var counts = Map<Date, Int>()
  for (_, _, day), row in @sent {
    count = if field is some(used) { row.fields.get(used) else 0 } else { row.count }
    if row.merchant == merchant and row.call == call and count > 0 { counts[day] = count }
  }

  counts
}

// The lost days that lie between two uses with a gap of this many days.
fn Model.lost_days_in_gaps(self, uses: [Date], gap: Int) -> List<Date> {
  @lost_days_after(uses[0]).filter(day => {
    previous = uses.last_where(used => used <= day) else return false
    next = uses.first_where(used => used >= day) else return false
    later(previous, gap + 1) == next
  })
}

// Returns none if the merchant should have no item.
pub fn Model.item(self, merchant: Str, name: Str, due_on: Date) -> Item? {
  counts = @counts_of(merchant, name)
  uses = counts.keys().sorted()
  last = try uses.last()
  var longest = 0, recent = 0
  for i in 1..uses.size {
    gap = uses[i - 1].through(uses[i]).size - 2
    longest = max(longest, gap)
    if later(uses[i], 62) >= last { recent = max(recent, gap) }
  }

  taken_gap = if later(uses[0], 30) >= last { max(longest, 30) } else { longest }
  is_monthly = uses.count(day => is_near_turn_of_month(day))
    > uses.count(day => not is_near_turn_of_month(day))
  if is_monthly { recent = max(recent, 30) }

  silent = @complete.filter(day => day > last)
  var unbroken = 0
  for start in silent {
    var length = 0
    while @complete.has(later(start, length)) { length += 1 }
    unbroken = max(unbroken, length)
  }

  had_month_end = silent.any(
    day => day.day == 1 and later(day, -4).through(later(day, 2)).all(near => silent.has(near))
  )
  needs_month_end = uses.any(day => is_near_turn_of_month(day))
  awaits_month_end = needs_month_end and not had_month_end
  is_finished = silent.size >= taken_gap + 7 and unbroken > taken_gap and not awaits_month_end
  finish = day_of_finish(last, taken_gap, needs_month_end, @lost_days_after(last))
  finish_if_filled = day_of_finish(last, taken_gap, needs_month_end, [])
  var outlook = "has_time"
  if finish >= due_on { outlook = "at_risk" }
  if last >= due_on { outlook = "overdue" }
  if is_finished { outlook = "ready" }

  Item {
    status: if is_finished { "finished" } else if silent.size > recent { "fading" } else { "open" },
    last_used: last,
    last_count: counts[last],
    recent_count: uses
      .filter(day => @complete.count(other => other > day) < 35)
      .sum(day => counts[day]),
    days_used: uses.size,
    longest_gap_days: longest,
    silent_days: silent.size,
    silent_days_needed: taken_gap + 7,
    unbroken_days: unbroken,
    unbroken_days_needed: taken_gap + 1,
    is_month_end_rhythm: is_monthly,
    awaits_month_end,
    earliest_finish: if is_finished { none } else { finish },
    earliest_finish_if_filled: if is_finished { none } else { finish_if_filled },
    outlook,
  }
}

pub data Contact is Json { merchant: Text, item: format.Flat<Item> }

pub data LostDay is Json { day: Date, merchants: Int }

pub data Report is Json {
  latest_complete_day: Date?,
  merchants: Int = 0,
  by_status: Map<Text, Int>,
  by_outlook: Map<Text, Int>,
  earliest_finish: Date? = none,
  to_contact: List<Contact> = [],
  days_to_fill: List<LostDay> = [],
  days_in_gaps: List<LostDay> = [],
}

fn listed(merchants_by_day: Map<Date, Int>, limit: Size) -> List<LostDay> {
  merchants_by_day
    .map((day, merchants) => LostDay { day, merchants })
    .sorted_by(entry => (-entry.merchants, entry.day))
    .first_items(limit)
}

pub fn Model.report(self, name: Str, due_on: Date, limit: Size) -> Report {
  var report = Report {
    latest_complete_day: @complete.keys().max(),
    by_status: Map.of_pairs([("open", 0), ("fading", 0), ("finished", 0)]),
    by_outlook: Map.of_pairs([("ready", 0), ("overdue", 0), ("at_risk", 0), ("has_time", 0)]),
  }

  var needs = Map<Date, Int>(), in_gaps = Map<Date, Int>()
  for merchant in Set.of(@sent.keys().map(key => key.0)) {
    item = @item(merchant, name, due_on) else continue
    report.merchants += 1
    report.by_status.increment(item.status)
    report.by_outlook.increment(item.outlook)
    finish = item.earliest_finish else continue
    report.earliest_finish = max(finish, report.earliest_finish else finish)
    report.to_contact.push(Contact { merchant, item: format.Flat(item) })
    uses = @counts_of(merchant, name).keys().sorted()
    for day in @lost_days_in_gaps(uses, item.longest_gap_days) { in_gaps.increment(day) }
    if item.earliest_finish_if_filled is some(if_filled) and if_filled < finish {
      for day in @lost_days_after(item.last_used) {
        if day <= if_filled { needs.increment(day) }
      }
    }
  }

  report.to_contact.sort_by(contact => {
    (contact.item.value.status != "open", -contact.item.value.recent_count, contact.merchant)
  })

  report.to_contact.truncate(limit)
  report.days_to_fill = listed(needs, limit)
  report.days_in_gaps = listed(in_gaps, limit)
  report
}
