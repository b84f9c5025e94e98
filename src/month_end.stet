// A month's end is its last four days and the next month's first three, since a job may move to
// the nearest working day.
import time { Date, DayNumber }

// Claims find a month's end by counting back from the 1st of the next month, so that they don't
// share the code's arithmetic on the lengths of months.
pub spec fn is_start(day: Int) -> Bool { is_first_of_month(day + 4) }

pub spec fn is_within(day: Int) -> Bool {
  any start in day - 6..=day { is_start(start) }
}

// No Date is in the year 10000, so its 1 January is given as a number.
spec fn is_first_of_month(day: Int) -> Bool {
  day == 2_932_897 or time.date_of_epoch_day(day).day == 1
}

pub fn includes(day: DayNumber) -> Bool {
  claim result == is_within(day)

  date = Date.from_day_number(day)
  proof firsts_around(date)
  date.day <= 3 or date.day >= time.days_in_month(date.year, date.month) - 3
}

pub fn starts_on(day: DayNumber) -> Bool {
  claim result == is_start(day)

  date = Date.from_day_number(day)
  proof firsts_around(date)

  // Four days on may be in the next month, past its 1st.
  spec next = day - date.day + 1 + time.month_length(date.year, date.month)
  prove if next < day + 4 { not is_first_of_month(day + 4) } by {
    if next <= 2_932_896 { firsts_around(time.date_of_epoch_day(next)) }
  }

  date.day == time.days_in_month(date.year, date.month) - 3
}

// The first day of the first month's end that begins on or after this day.
pub fn next_start(from: DayNumber) -> DayNumber {
  require from <= 2_932_893  // No later month's end begins on a Date.
  claim never panics
  claim terminates
  claim from <= result <= from + 30 and is_start(result)
  claim every day in from..result { not is_start(day) }

  proof starts_within_month(from)
  var day = from
  while not starts_on(day) {
    invariant from <= day and every earlier in from..day { not is_start(earlier) }

    day += 1
  }

  day
}

proof fn starts_within_month(from: DayNumber) {
  require from <= 2_932_893
  claim any day in from..=min(from + 30, 2_932_893) { is_start(day) }

  spec date = time.date_of_epoch_day(from + 3)
  firsts_around(date)
}

// The 1st of a date's month and the 1st of the next have no other 1st between them.
proof fn firsts_around(date: Date) {
  spec first = time.epoch_day(date) - date.day + 1
  spec next = first + time.month_length(date.year, date.month)
  claim is_first_of_month(first) and is_first_of_month(next)
  claim every day in first + 1..next { not is_first_of_month(day) }

  time.epoch_day_round_trip(Date { ..date, day: 1 })
  prove every day in first + 1..next { not is_first_of_month(day) } by {
    time.epoch_day_round_trip(Date { ..date, day: day - first + 1 })
  }

  if date.month < 12 {
    time.epoch_day_round_trip(Date { year: date.year, month: date.month + 1, day: 1 })
  } else if date.year < 9_999 {
    time.epoch_day_round_trip(Date { year: date.year + 1, month: 1, day: 1 })
  }
}
