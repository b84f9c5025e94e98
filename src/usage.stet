// Reads the uploaded usage. Nothing about an item is stored, so its status can't be out of date.
import format
import json { Json }
import time { Date, DayNumber }
import server/private_rows
import ./access { Team, Viewer }
import ./feature { Feature, Name }
import ./forecast { Forecast }
import ./replacements
import ./rhythm { Assessment, Days }
import ./day_use { Count, DayUse }
import ./state { Retirement, State }

// `days` has every day that's marked complete, and no other.
pub spec fn are_complete_days(days: [DayNumber], state: State) -> Bool {
  every day: Date {
    days.has(day.day_number()) == (state.days.row(day) is some(:complete))
  }
}

fn complete_days(state: State) -> Days {
  claim every number in result {
    any day: Date {
      state.days.row(day) is some(:complete) and day.day_number() == number
    }
  }

  claim are_complete_days(result, state)

  state.days.all()
    .to_list()
    .filter(((_, coverage)) => coverage is :complete)
    .map(((day, _)) => day.day_number())
}

// How often the merchant used the feature on that day, by what has been uploaded.
pub spec fn count_on(state: State, merchant: Str, feature: Feature, day: Date) -> Int {
  stored = state.usage.row((feature.call, merchant, day)) else return 0
  day_use = stored.read(private_rows.read_as(merchant)) else return 0
  day_use.saved_count(feature.field)
}

pub spec fn has_used(state: State, merchant: Str, feature: Feature) -> Bool {
  any day: Date { count_on(state, merchant, feature, day) > 0 }
}

// `days` has every day on which the merchant used the feature, and no other.
pub spec fn are_days_of_use(
  days: [DayNumber],
  state: State,
  merchant: Str,
  feature: Feature,
) -> Bool {
  every day: Date {
    days.has(day.day_number()) == (count_on(state, merchant, feature, day) > 0)
  }
}

// A use is recent from the earliest of this many latest complete days on.
const recent_days = 35

fn is_recent(day: DayNumber, complete: Days) -> Bool {
  complete.size < recent_days or day >= complete[complete.size - recent_days]
}

// `last_count` is the number of uses on the last of the days, and `recent_count` on all the recent
// ones, up to the largest Int. A feature that was never used has no days.
data History { days: List<DayNumber> = [], last_count: Count = 0, recent_count: Count = 0 }

spec fn has_last_count(history: History, state: State, merchant: Str, feature: Feature) -> Bool {
  last = history.days.last() else return true
  history.last_count == count_on(state, merchant, feature, Date.from_day_number(last))
}

spec fn recent_total(
  days: [DayNumber],
  complete: [DayNumber],
  state: State,
  merchant: Str,
  feature: Feature,
) -> Int {
  days.sum(day => {
    if counts_as_recent(day, complete) {
      count_on(state, merchant, feature, Date.from_day_number(day))
    } else {
      0
    }
  })
}

// From the 35th latest complete day onward, or any day if fewer are complete.
spec fn counts_as_recent(day: Int, complete: [DayNumber]) -> Bool {
  if complete.get(complete.size - 35) is some(first) { day >= first }
}

spec fn has_recent_count(
  history: History,
  complete: Days,
  state: State,
  merchant: Str,
  feature: Feature,
) -> Bool {
  history.recent_count
    == min(recent_total(history.days, complete, state, merchant, feature), Int.max_value())
}

spec fn is_history(
  history: History,
  complete: Days,
  state: State,
  merchant: Str,
  feature: Feature,
) -> Bool {
  are_days_of_use(history.days, state, merchant, feature)
    and has_last_count(history, state, merchant, feature)
    and has_recent_count(history, complete, state, merchant, feature)
}

// Returns a history for each of the call's `fields`, where none stands for the whole call. A row is
// decoded with all of its fields, so this takes about as long for many as for one.
fn histories(
  state: State,
  complete: Days,
  viewer: Viewer,
  call: Name,
  fields: [Name?],
) -> List<History> {
  spec merchant = viewer.merchant()
  claim result.size == fields.size
  claim every i in 0..fields.size {
    is_history(result[i], complete, state, merchant, Feature { call, field: fields[i] })
  }

  var found = List.filled(fields.size, History {})
  for row in state.usage.all().under((call, viewer.merchant())) {
    invariant found.size == fields.size
    invariant every i in 0..fields.size {
      every day: Date {
        found[i].days.has(day.day_number())
          == (count_on(state, merchant, Feature { call, field: fields[i] }, day) > 0
            and not _rest.rows_left().has((call, merchant, day)))
      }
    }

    invariant every i in 0..fields.size {
      has_last_count(found[i], state, merchant, Feature { call, field: fields[i] })
    }

    invariant every i in 0..fields.size {
      has_recent_count(found[i], complete, state, merchant, Feature { call, field: fields[i] })
    }

    date = row.key().2
    row.read(stored => {
      day_use = viewer.open(stored)
      prove row.key() == (call, merchant, date)
      prove state.usage.row((call, merchant, date)) is some(saved) and identical(saved, stored)
      prove every i in 0..fields.size {
        count_on(state, merchant, Feature { call, field: fields[i] }, date)
          == day_use.saved_count(fields[i])
      }

      add_day(edit found, fields, complete, date.day_number(), day_use)
    })
  }

  found
}

fn add_day(
  edit found: List<History>,
  fields: [Name?],
  complete: Days,
  day: DayNumber,
  day_use: DayUse,
) {
  require found.size == fields.size
  claim found.size == fields.size
  claim every i in 0..fields.size {
    is_extended(found[i], (old found)[i], complete, day, day_use.saved_count(fields[i]))
  }

  for at, field in fields {
    count = day_use.count_of(field)
    if count == 0 { continue }
    found[at].days.push(day)
    found[at].last_count = count
    if is_recent(day, complete) {
      found[at].recent_count = found[at].recent_count.saturating_add(count)
    }
  }
}

spec fn is_extended(
  now: History,
  was: History,
  complete: Days,
  day: DayNumber,
  count: Int,
) -> Bool {
  if count == 0 {
    now == was
  } else {
    now.days == was.days + [day]
      and now.last_count == count
      and now.recent_count == min(
        was.recent_count + (if counts_as_recent(day, complete) { count } else { 0 }),
        Int.max_value(),
      )
  }
}

// This stops at the latest use, so it's quick for a feature that's still in use.
pub fn has_any_use(state: State, viewer: Viewer, feature: Feature) -> Bool {
  spec merchant = viewer.merchant()
  claim result == has_used(state, merchant, feature)

  for row in state.usage.all().under((feature.call, viewer.merchant())).reversed() {
    invariant every day: Date {
      count_on(state, merchant, feature, day) == 0
        or _rest.rows_left().has((feature.call, merchant, day))
    }

    if viewer.open(row.value()).count_of(feature.field) > 0 { return true }
  }

  false
}

// An item's status, its evidence and its forecast, as they're shown.
pub data Standing is Json {
  assessment: format.Flat<Assessment>,
  last_count: Count,
  recent_count: Count,
  forecast: format.Flat<Forecast>,
}

// The merchant has used the feature, and this is what `assess` and `predict` say of all their days
// of use, all the complete days and the day that the feature is gone.
pub spec fn is_judged(
  standing: Standing,
  state: State,
  merchant: Str,
  retirement: Retirement,
) -> Bool {
  feature = retirement.feature
  has_used(state, merchant, feature) and any uses: Days {
    any complete: Days {
      are_days_of_use(uses, state, merchant, feature)
        and are_complete_days(complete, state)
        and not uses.is_empty()
        and standing.assessment.value == rhythm.assess(uses, complete)
        and (any due_on: Date {
          replacements.is_due_on(due_on, state.retirements, retirement)
            and standing.forecast.value
              == forecast.predict(standing.assessment.value, uses, complete, due_on)
        })
        and standing.last_count
          == count_on(state, merchant, feature, standing.assessment.value.last_used)
        and standing.recent_count
          == min(recent_total(uses, complete, state, merchant, feature), Int.max_value())
    }
  }
}

// A state with what a page has read of it, so that the page doesn't read that again for each item.
pub type Judge {
  pub readonly state: read State,
  pub readonly complete: Days,

  // By merchant and feature.
  known: Map<(Text, Feature), History> = Map(),
}
  claim are_complete_days(@complete, @state)
  claim every key, history in @known { is_history(history, @complete, @state, key.0, key.1) }

pub fn Judge.new(state: State) -> Judge {
  claim identical(result.state, state)

  Judge { state, complete: complete_days(state) }
}

// Reads the merchant's history of this feature, if it isn't known yet, and in the same pass those
// of its call's other retired features.
pub fn Judge.read_ahead(edit self, viewer: Viewer, feature: Feature) {
  claim identical(@state, old @state)

  if @known.has((viewer.merchant(), feature)) { return }
  call = feature.call
  retired = @state.retirements.all_by(it => it.feature).under(call).values()
  fields = retired.map(retirement => retirement.feature.field)
  for at, history in take histories(@state, @complete, viewer, call, fields) {
    @known[(viewer.merchant(), Feature { call, field: fields[at] })] = history
  }
}

// Like `read_ahead`, for a read that goes through many merchants, so it forgets the one before.
// Returns the days on which this one used the feature.
pub fn Judge.turn_to(edit self, viewer: Viewer, feature: Feature) -> List<DayNumber> {
  claim identical(@state, old @state)
  claim are_days_of_use(result, @state, viewer.merchant(), feature)

  history = @history(viewer, feature)
  @known.clear()
  @known[(viewer.merchant(), feature)] = history
  history.days
}

fn Judge.history(self, viewer: Viewer, feature: Feature) -> History {
  claim is_history(result, @complete, @state, viewer.merchant(), feature)

  @known.get((viewer.merchant(), feature))
    else histories(@state, @complete, viewer, feature.call, [feature.field])[0]
}

spec fn has_complete_day_after(state: State, day: Date) -> Bool {
  any later: Date { day < later and state.days.row(later) is some(:complete) }
}

// The outlook is no more hopeful than it should be for a feature that's gone on this day.
spec fn is_fair_warning(standing: Standing, gone_on: Date) -> Bool {
  Forecast { outlook, earliest_finish, .. } = standing.forecast.value
  match outlook {
    :ready | :overdue => true
    :at_risk => standing.assessment.value.last_used < gone_on
    :has_time => earliest_finish is some(day) and day < gone_on
  }
}

// Returns none if the viewer's merchant has never used the retired feature.
pub fn Judge.standing(self, viewer: Viewer, retirement: Retirement) -> Standing? {
  spec merchant = viewer.merchant()
  spec feature = retirement.feature
  claim (result is not none) == has_used(@state, merchant, feature)
  claim if result is some(found) { is_judged(found, @state, merchant, retirement) }

  // Whatever came before it, a use leaves the item open until a later day is complete.
  claim every used: Date {
    if count_on(@state, merchant, feature, used) > 0 and not has_complete_day_after(@state, used) {
      result is some(found) and found.assessment.value.status is :open
    }
  }

  // Nobody is told that they have longer with a field than they have with its whole call.
  claim every id: Text {
    if result is some(found)
        and feature.field is not none
        and @state.retirements.row(id) is some(whole)
        and whole.feature == Feature { call: feature.call } {
      is_fair_warning(found, whole.retires_on)
    }
  }

  history = @history(viewer, retirement.feature)
  if history.days.is_empty() { return none }
  days: Days = history.days
  (last_count, recent_count) = (history.last_count, history.recent_count)
  prove every used: Date {
    if count_on(@state, merchant, feature, used) > 0 and not has_complete_day_after(@state, used) {
      every number in @complete { number <= days[days.size - 1] }
    }
  } by {
    prove every day in days { day <= days[days.size - 1] }
    prove used.day_number() <= days[days.size - 1]
    prove every number in @complete { number <= used.day_number() } by {
      time.date_round_trip_from_day(number)
      time.epoch_day_is_monotonic(used, Date.from_day_number(number))
    }
  }

  now = rhythm.assess(days, @complete)
  due_on = replacements.due_on(@state.retirements, retirement)
  Standing {
    assessment: format.Flat(now),
    last_count,
    recent_count,
    forecast: format.Flat(forecast.predict(now, days, @complete, due_on)),
  }
}

// Returns the merchants who have made this call, in order of id from `after` on, up to any `limit`.
pub fn callers_of(state: State, _team: Team, call: Str, after: Str, limit: Size?) -> List<Text> {
  var merchants = List<Text>()
  while limit != merchants.size {
    previous: Text = merchants.last() else after
    [(_, merchant, _)] =
      state.usage.all().under(call).after((call, previous)).limit(1).keys() else break
    merchants.push(merchant)
  }

  merchants
}

// A merchant's own uses, the complete days and the retirements' dates leave only one way to judge
// their item.
pub proof fn is_judged_by_own_rows(
  one: State,
  other: State,
  merchant: Str,
  retirement: Retirement,
) {
  spec feature = retirement.feature

  require identical(one.days, other.days)
  require every id: Text {
    replacements.date_of_call(one.retirements, retirement, id)
      == replacements.date_of_call(other.retirements, retirement, id)
  }

  require every day: Date {
    count_on(one, merchant, feature, day) == count_on(other, merchant, feature, day)
  }

  claim every a: Standing {
    every b: Standing {
      if is_judged(a, one, merchant, retirement) and is_judged(b, other, merchant, retirement) {
        identical(a, b)
      }
    }
  }

  prove every a: Days {
    every b: Days {
      if (are_days_of_use(a, one, merchant, feature)
            and are_days_of_use(b, other, merchant, feature))
          or (are_complete_days(a, one) and are_complete_days(b, other)) {
        a == b
      }
    }
  } by {
    same_days(a, b)
  }
}

proof fn same_days(a: Days, b: Days) {
  claim if every day: Date { a.has(day.day_number()) == b.has(day.day_number()) } { a == b }

  if every day: Date { a.has(day.day_number()) == b.has(day.day_number()) } {
    prove every number: DayNumber { a.has(number) == b.has(number) } by {
      time.date_round_trip_from_day(number)
    }

    same_members_sorted(a, b, (day, next) => day < next)
  }
}
