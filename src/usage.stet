// Reads the uploaded usage. Nothing about an item is stored, so its status can't be out of date.
import format
import json { Json }
import time { Date, DayNumber }
import server/private_rows
import ./access { Team, Viewer }
import ./feature { Feature }
import ./rhythm { Assessment, Days }
import ./state { Count, DayUse, State }

// `days` has every day that's marked complete, and no other.
pub spec fn are_complete_days(days: [DayNumber], state: State) -> Bool {
  every day: Date {
    days.has(day.day_number()) == (state.days.row(day) is some(:complete))
  }
}

fn complete_days(state: State) -> Days {
  claim every number in result {
    any day: Date {
      state.days.row(day) is some(:complete) and day.day_number() == number
    }
  }

  claim are_complete_days(result, state)

  state.days.all()
    .to_list()
    .filter(((_, coverage)) => coverage is :complete)
    .map(((day, _)) => day.day_number())
}

// How often the merchant used the feature on that day, by what has been uploaded.
pub spec fn uses_on(state: State, merchant: Str, feature: Feature, day: Date) -> Int {
  stored = state.usage.row((feature.call, merchant, day)) else return 0
  day_use = stored.read(private_rows.read_as(merchant)) else return 0
  if feature.field is some(field) { day_use.fields.get(field) else 0 } else { day_use.count }
}

pub spec fn has_used(state: State, merchant: Str, feature: Feature) -> Bool {
  any day: Date { uses_on(state, merchant, feature, day) > 0 }
}

// `days` has every day on which the merchant used the feature, and no other.
pub spec fn are_days_of_use(
  days: [DayNumber],
  state: State,
  merchant: Str,
  feature: Feature,
) -> Bool {
  every day: Date {
    days.has(day.day_number()) == (uses_on(state, merchant, feature, day) > 0)
  }
}

fn count_of(feature: Feature, day_use: DayUse) -> Count {
  field = feature.field else return day_use.count
  day_use.fields.get(field) else 0
}

// `last_count` is the number of uses on the last of the days.
pub data History { days: Days, last_count: Count }

// Returns none if the viewer's merchant has never used the feature.
pub fn history(state: State, viewer: Viewer, feature: Feature) -> History? {
  spec merchant = viewer.merchant()
  claim (result is not none) == has_used(state, merchant, feature)
  claim if result is some(found) { are_days_of_use(found.days, state, merchant, feature) }
  claim if result is some(found) {
    found.days.last() is some(last)
      and found.last_count == uses_on(state, merchant, feature, Date.from_day_number(last))
  }

  var days = List<DayNumber>(), last_count: Count = 0
  for row in state.usage.all().under((feature.call, viewer.merchant())) {
    invariant every day: Date {
      days.has(day.day_number())
        == (uses_on(state, merchant, feature, day) > 0
          and not _rest.rows_left().has((feature.call, merchant, day)))
    }

    invariant if days.last() is some(last) {
      last_count == uses_on(state, merchant, feature, Date.from_day_number(last))
    }

    count = count_of(feature, viewer.open(row.value()))
    if count == 0 { continue }
    days.push(row.key().2.day_number())
    last_count = count
  }

  if days.is_empty() { none } else { History { days, last_count } }
}

// An item's status and its evidence, as they're shown.
pub data Standing is Json { assessment: format.Flat<Assessment>, last_count: Count }

// The merchant has used the feature, and this is what `assess` says of all their days of use and
// all the complete days.
pub spec fn is_judged(standing: Standing, state: State, merchant: Str, feature: Feature) -> Bool {
  has_used(state, merchant, feature) and any uses: Days {
    any complete: Days {
      are_days_of_use(uses, state, merchant, feature)
        and are_complete_days(complete, state)
        and not uses.is_empty()
        and standing.assessment.value == rhythm.assess(uses, complete)
        and standing.last_count
          == uses_on(state, merchant, feature, standing.assessment.value.last_used)
    }
  }
}

// A state with its complete days, so that a page only has to read those once.
pub type Judge { pub readonly state: read State, complete: Days }
  claim are_complete_days(@complete, @state)

pub fn Judge.new(state: State) -> Judge {
  claim identical(result.state, state)

  Judge { state, complete: complete_days(state) }
}

spec fn has_complete_day_after(state: State, day: Date) -> Bool {
  any later: Date { day < later and state.days.row(later) is some(:complete) }
}

// Returns none if the viewer's merchant has never used the feature.
pub fn Judge.standing(self, viewer: Viewer, feature: Feature) -> Standing? {
  spec merchant = viewer.merchant()
  claim (result is not none) == has_used(@state, merchant, feature)
  claim if result is some(found) { is_judged(found, @state, merchant, feature) }

  // Whatever came before it, a use leaves the item open until a later day is complete.
  claim every used: Date {
    if uses_on(@state, merchant, feature, used) > 0 and not has_complete_day_after(@state, used) {
      result is some(found) and found.assessment.value.status is :open
    }
  }

  History { days, last_count } = try history(@state, viewer, feature)
  prove every used: Date {
    if uses_on(@state, merchant, feature, used) > 0 and not has_complete_day_after(@state, used) {
      every number in @complete { number <= days[days.size - 1] }
    }
  } by {
    prove every day in days { day <= days[days.size - 1] }
    prove used.day_number() <= days[days.size - 1]
    prove every number in @complete { number <= used.day_number() } by {
      time.date_round_trip_from_day(number)
      time.epoch_day_is_monotonic(used, Date.from_day_number(number))
    }
  }

  Standing { assessment: format.Flat(rhythm.assess(days, @complete)), last_count }
}

// Returns up to `limit` of the merchants who have made this call, in order of id from `after` on.
pub fn callers_of(state: State, _team: Team, call: Str, after: Str, limit: Size) -> List<Text> {
  var merchants = List<Text>()
  while merchants.size < limit {
    previous: Text = merchants.last() else after
    [(_, merchant, _)] =
      state.usage.all().under(call).after((call, previous)).limit(1).keys() else break
    merchants.push(merchant)
  }

  merchants
}

// A merchant's own uses and the complete days leave only one way to judge their item.
pub proof fn is_judged_by_own_rows(one: State, other: State, merchant: Str, feature: Feature) {
  require identical(one.days, other.days)
  require every day: Date {
    uses_on(one, merchant, feature, day) == uses_on(other, merchant, feature, day)
  }

  claim every a: Standing {
    every b: Standing {
      if is_judged(a, one, merchant, feature) and is_judged(b, other, merchant, feature) {
        identical(a, b)
      }
    }
  }

  prove every a: Days {
    every b: Days {
      if (are_days_of_use(a, one, merchant, feature)
            and are_days_of_use(b, other, merchant, feature))
          or (are_complete_days(a, one) and are_complete_days(b, other)) {
        a == b
      }
    }
  } by {
    same_days(a, b)
  }
}

proof fn same_days(a: Days, b: Days) {
  claim if every day: Date { a.has(day.day_number()) == b.has(day.day_number()) } { a == b }

  if every day: Date { a.has(day.day_number()) == b.has(day.day_number()) } {
    prove every number: DayNumber { a.has(number) == b.has(number) } by {
      time.date_round_trip_from_day(number)
    }

    same_members_sorted(a, b, (day, next) => day < next)
  }
}
