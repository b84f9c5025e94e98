// Reads the uploaded usage. Nothing about an item is stored, so its status can't be out of date.
import time { Date, DayNumber }
import ./access { Team, Viewer }
import ./feature { Feature }
import ./rhythm { Assessment, Days }
import ./state { Count, DayUse, State }

pub fn complete_days(state: State) -> Days {
  claim every number in result {
    any day: Date {
      state.days.row(day) is some(:complete) and day.day_number() == number
    }
  }

  state.days.all()
    .to_list()
    .filter(((_, coverage)) => coverage is :complete)
    .map(((day, _)) => day.day_number())
}

fn count_of(feature: Feature, day_use: DayUse) -> Count {
  field = feature.field else return day_use.count
  day_use.fields.get(field) else 0
}

// `last_count` is the number of uses on the last of the days.
pub data History { days: Days, last_count: Count }

// Returns none if the viewer's merchant has never used the feature.
pub fn history(state: State, viewer: Viewer, feature: Feature) -> History? {
  var days = List<DayNumber>(), last_count: Count = 0
  for row in state.usage.all().under((feature.call, viewer.merchant())) {
    count = count_of(feature, viewer.open(row.value()))
    if count == 0 { continue }
    days.push(row.key().2.day_number())
    last_count = count
  }

  if days.is_empty() { none } else { History { days, last_count } }
}

// Returns up to `limit` of the merchants who have made this call, in order of id from `after` on.
pub fn callers_of(state: State, _team: Team, call: Str, after: Str, limit: Size) -> List<Text> {
  var merchants = List<Text>()
  while merchants.size < limit {
    previous: Text = merchants.last() else after
    [(_, merchant, _)] =
      state.usage.all().under(call).after((call, previous)).limit(1).keys() else break
    merchants.push(merchant)
  }

  merchants
}
