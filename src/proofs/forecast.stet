part of forecast

proof fn silence_from(days: Days, day: DayNumber) {
  claim days.count(seen => seen > day - 1) == days.count(seen => seen > day) + Int(days.has(day))

  if days.find(day) is some(at) {
    count_differs_at(days, at, seen => seen > day - 1, seen => seen > day)
  }
}

// Each coming day after the last use adds one to the silence.
proof fn silence_grows(complete: Days, later: Days, first: Int, today: DayNumber, last: DayNumber) {
  require adds_days(later, complete, first, today), every day in complete { day < first }
  decreases 2_932_896 - last
  claim later.count(day => day > last)
    == complete.count(day => day > last) + max(0, today - max(last, first - 1))

  if last < 2_932_896 {
    silence_grows(complete, later, first, today, last + 1)
    silence_from(complete, last + 1)
    silence_from(later, last + 1)
  }
}

proof fn run_has_days(days: Days, start: Int, length: Int) {
  claim rhythm.is_run(days, start, length)
    == every day in start..start + length { -719_528 <= day <= 2_932_896 and days.has(day) }
}

// A run that's new lies within the current one.
proof fn run_grows(
  complete: Days,
  later: Days,
  today: DayNumber,
  last: DayNumber,
  start: Int,
  length: Int,
) {
  require adds_days(later, complete, (complete.last() else last) + 1, today)
  require start > last, length > 0

  spec run = current_run(last, complete)
  spec end = start + length - 1
  claim rhythm.is_run(later, start, length)
    == (rhythm.is_run(complete, start, length) or (start >= run.start and end <= today))

  run_has_days(later, start, length)
  prove every day in complete { day < run.next }
}

proof fn runs_grow(complete: Days, later: Days, today: DayNumber, last: DayNumber, length: Int) {
  require adds_days(later, complete, (complete.last() else last) + 1, today), length > 0

  spec run = current_run(last, complete)
  claim every start: Int {
    if start > last {
      rhythm.is_run(later, start, length)
        == (rhythm.is_run(complete, start, length)
          or (start >= run.start and start + length - 1 <= today))
    }
  } by {
    if start > last { run_grows(complete, later, today, last, start, length) }
  }
}

// An item has the run that it needs just if one that long starts on some day after the last use.
proof fn has_needed_run(uses: Days, complete: Days) {
  require not uses.is_empty()

  spec last = uses[uses.size - 1]
  spec now = rhythm.assess(uses, complete)
  spec needed = now.unbroken_days_needed
  claim (now.unbroken_days >= needed)
    == any start: Int { start > last and rhythm.is_run(complete, start, needed) }
}

spec fn has_seen_month_end(last: Int, days: [DayNumber]) -> Bool {
  any start in days { start > last and rhythm.is_whole_month_end(days, start) }
}

proof fn month_end_stays(complete: Days, later: Days, today: DayNumber, last: DayNumber) {
  require adds_days(later, complete, (complete.last() else last) + 1, today)
  claim if has_seen_month_end(last, complete) { has_seen_month_end(last, later) }

  prove every start in complete {
    if start > last and rhythm.is_whole_month_end(complete, start) {
      later.has(start) and rhythm.is_whole_month_end(later, start)
    }
  } by {
    if start > last { run_grows(complete, later, today, last, start, 7) }
  }
}

// The first month's end that can still be seen whole is the first in the current run.
proof fn month_end_comes(complete: Days, later: Days, today: DayNumber, last: DayNumber) {
  require is_before_year_4000([last]), is_before_year_4000(complete)
  require adds_days(later, complete, (complete.last() else last) + 1, today)
  require not has_seen_month_end(last, complete)

  spec run = current_run(last, complete)
  spec next = month_end.next_start(run.start)
  claim has_seen_month_end(last, later) == (today >= next + 6)
  claim next + 6 >= run.next

  prove every start in later {
    if start > last and rhythm.is_whole_month_end(later, start) { today >= next + 6 }
  } by {
    if start > last { run_grows(complete, later, today, last, start, 7) }
  }

  run_grows(complete, later, today, last, next, 7)
}

proof fn finish_day_is_exact(uses: Days, complete: Days, later: Days, today: DayNumber) {
  require not uses.is_empty(), is_before_year_4000(uses), is_before_year_4000(complete)

  spec last = uses[uses.size - 1]

  require adds_days(later, complete, (complete.last() else last) + 1, today)

  spec now = rhythm.assess(uses, complete)
  spec then = rhythm.assess(uses, later)
  claim if now.status is not :finished {
    (then.status is :finished) == (today >= finish_day(now, complete))
  }

  silence_grows(complete, later, (complete.last() else last) + 1, today, last)
  if now.awaits_month_end { month_end_comes(complete, later, today, last) }
  month_end_stays(complete, later, today, last)
  spec run = current_run(last, complete)
  prove then.longest_gap_days == now.longest_gap_days
  spec needed = now.unbroken_days_needed
  prove if now.unbroken_days < needed { run.start + needed > run.next } by {
    has_needed_run(uses, complete)
  }

  prove (then.unbroken_days >= needed)
      == (now.unbroken_days >= needed or today >= run.start + needed - 1) by {
    runs_grow(complete, later, today, last, needed)
  }
}

proof fn fits_in_date(uses: Days, complete: Days) {
  require not uses.is_empty(), is_before_year_4000(uses), is_before_year_4000(complete)

  spec now = rhythm.assess(uses, complete)
  spec finish = finish_day(now, complete)
  claim if now.status is not :finished {
    uses[uses.size - 1] < finish <= 2_932_896
      and time.epoch_day(time.date_of_epoch_day(finish)) == finish
  }
}

// With no day lost since the last use, an item is on course for the day that it would have
// finished.
proof fn unbroken_is_on_time(uses: Days, filled: Days, through: DayNumber) {
  require not uses.is_empty(), is_before_year_4000(uses), is_before_year_4000(filled)

  spec last = uses[uses.size - 1]
  spec fresh = rhythm.assess(uses, [])
  spec now = rhythm.assess(uses, filled)
  spec best = finish_day(fresh, [])

  require last <= through and every day: DayNumber {
    if last < day <= through { filled.has(day) }
  }

  require through == best or every day in filled { day <= through }

  claim now.status is :finished or finish_day(now, filled) <= best

  run_is_silence(filled, last, through)
  has_needed_run(uses, filled)
  run_has_days(filled, last + 1, now.unbroken_days_needed)
  prove now.longest_gap_days == fresh.longest_gap_days
  spec next = month_end.next_start(last + 1)
  prove best >= last + now.silent_days_needed and if now.awaits_month_end { best >= next + 6 }
  if through == best {
    run_has_days(filled, next, 7)
    prove if best >= next + 6 { rhythm.is_whole_month_end(filled, next) }
    prove now.status is :finished
  } else {
    spec run = current_run(last, filled)
    prove if through > last { filled.has(through) }
    prove run.next == through + 1
    prove if run.start > last + 1 { filled.has(run.start - 1) }
  }
}

proof fn run_is_silence(days: Days, last: DayNumber, through: DayNumber) {
  require every day: DayNumber {
    if last < day <= through { days.has(day) }
  }

  decreases through - last
  claim days.count(day => day > last) >= through - last

  if last < through {
    run_is_silence(days, last + 1, through)
    silence_from(days, last + 1)
  }
}

proof fn span_in_days(uses: Days, complete: Days, due_on: Date) {
  require not uses.is_empty(), is_before_year_4000(uses), is_before_year_4000(complete)

  spec now = rhythm.assess(uses, complete)
  spec best = finish_day(rhythm.assess(uses, []), [])
  claim if predict(now, uses, complete, due_on).span_to_fill(now.last_used) is some(span) {
    span.after == uses[uses.size - 1]
      and span.after < span.through
      and span.through == best
      and now.status is not :finished
      and best < finish_day(now, complete)
  }
}
