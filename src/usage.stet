// What the uploaded usage says, and the simple lookups in it.
import time { Date, DayNumber }
import server/private_rows
import ./access { Team, Viewer }
import ./feature { Feature }
import ./rhythm { Days }
import ./state { State }

// `days` has every day that's marked complete, and no other.
pub spec fn are_complete_days(days: [DayNumber], state: State) -> Bool {
  every day: Date {
    days.has(day.day_number()) == (state.days.row(day) is some(:complete))
  }
}

fn complete_days(state: State) -> Days {
  claim every number in result {
    any day: Date {
      state.days.row(day) is some(:complete) and day.day_number() == number
    }
  }

  claim are_complete_days(result, state)

  state.days.all()
    .to_list()
    .filter(((_, coverage)) => coverage is :complete)
    .map(((day, _)) => day.day_number())
}

// A state with its complete days, so that a request doesn't list those again for each item.
pub type Snapshot { pub readonly state: read State, pub readonly complete: Days }
  claim are_complete_days(@complete, @state)

pub fn Snapshot.new(state: State) -> Snapshot {
  claim identical(result.state, state)

  Snapshot { state, complete: complete_days(state) }
}

// How often the merchant used the feature on that day, by what has been uploaded.
pub spec fn count_on(state: State, merchant: Str, feature: Feature, day: Date) -> Int {
  stored = state.usage.row((feature.call, merchant, day)) else return 0
  day_use = stored.read(private_rows.read_as(merchant)) else return 0
  day_use.saved_count(feature.field)
}

pub spec fn has_used(state: State, merchant: Str, feature: Feature) -> Bool {
  any day: Date { count_on(state, merchant, feature, day) > 0 }
}

// `days` has every day on which the merchant used the feature, and no other.
pub spec fn are_days_of_use(
  days: [DayNumber],
  state: State,
  merchant: Str,
  feature: Feature,
) -> Bool {
  every day: Date {
    days.has(day.day_number()) == (count_on(state, merchant, feature, day) > 0)
  }
}

// This stops at the latest use, so it's quick for a feature that's still in use.
pub fn has_any_use(state: State, viewer: Viewer, feature: Feature) -> Bool {
  spec merchant = viewer.merchant()
  claim result == has_used(state, merchant, feature)

  for row in state.usage.all().under((feature.call, viewer.merchant())).reversed() {
    invariant every day: Date {
      count_on(state, merchant, feature, day) == 0
        or _rest.rows_left().has((feature.call, merchant, day))
    }

    if viewer.open(row.value()).count_of(feature.field) > 0 { return true }
  }

  false
}

// Returns the merchants who have made this call, in order of id from `after` on, up to any `limit`.
pub fn callers_of(state: State, _team: Team, call: Str, after: Str, limit: Size?) -> List<Text> {
  var merchants = List<Text>()
  while limit != merchants.size {
    previous: Text = merchants.last() else after
    [(_, merchant, _)] =
      state.usage.all().under(call).after((call, previous)).limit(1).keys() else break
    merchants.push(merchant)
  }

  merchants
}
