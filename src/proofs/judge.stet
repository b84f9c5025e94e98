part of judge

// A merchant's own uses, the complete days and the retirements' dates leave only one way to judge
// their item.
pub proof fn is_judged_by_own_rows(
  one: State,
  other: State,
  merchant: Str,
  retirement: Retirement,
) {
  spec feature = retirement.feature

  require identical(one.days, other.days)
  require every id: Text {
    replacements.date_of_call(one.retirements, retirement, id)
      == replacements.date_of_call(other.retirements, retirement, id)
  }

  require every day: Date {
    count_on(one, merchant, feature, day) == count_on(other, merchant, feature, day)
  }

  claim every a: Standing {
    every b: Standing {
      if is_judged(a, one, merchant, retirement) and is_judged(b, other, merchant, retirement) {
        identical(a, b)
      }
    }
  }

  prove every a: Days {
    every b: Days {
      if (are_days_of_use(a, one, merchant, feature)
            and are_days_of_use(b, other, merchant, feature))
          or (are_complete_days(a, one) and are_complete_days(b, other)) {
        a == b
      }
    }
  } by {
    same_days(a, b)
  }
}

proof fn same_days(a: Days, b: Days) {
  claim if every day: Date { a.has(day.day_number()) == b.has(day.day_number()) } { a == b }

  if every day: Date { a.has(day.day_number()) == b.has(day.day_number()) } {
    prove every number: DayNumber { a.has(number) == b.has(number) } by {
      time.date_round_trip_from_day(number)
    }

    same_members_sorted(a, b, (day, next) => day < next)
  }
}
