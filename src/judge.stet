// Judges an item from its history. Nothing about an item is stored, so it can't be out of date.
part proofs/judge

import format
import json { Json }
import time { Date, DayNumber }
import ./day_use { Count }
import ./feature { Feature }
import ./forecast { Forecast, Outlook }
import ./histories { History, recent_total }
import ./replacements
import ./rhythm { Assessment, Days, Status }
import ./state { Retirement, State }
import ./usage { are_complete_days, are_days_of_use, count_on, has_used, Snapshot }

// An item's status, its evidence and its forecast, as they're shown in one JSON object.
pub data Standing is Json {
  flat_assessment: format.Flat<Assessment>,
  last_count: Count,
  recent_count: Count,
  flat_forecast: format.Flat<Forecast>,
}

pub fn Standing.assessment(self) -> read Assessment { @flat_assessment.value }

pub fn Standing.forecast(self) -> read Forecast { @flat_forecast.value }

pub fn Standing.status(self) -> Status { @assessment().status }

pub fn Standing.outlook(self) -> Outlook { @forecast().outlook }

// Claims read a Standing through those methods, as the code does, so this ties them to what's sent.
claim every standing: Standing {
  standing.assessment() == standing.flat_assessment.value
    and standing.forecast() == standing.flat_forecast.value
    and standing.status() == standing.assessment().status
    and standing.outlook() == standing.forecast().outlook
}

// The merchant has used the feature, and this is what `assess` and `predict` say of all their days
// of use, all the complete days and the day that the feature is gone.
pub spec fn is_judged(
  standing: Standing,
  state: State,
  merchant: Str,
  retirement: Retirement,
) -> Bool {
  feature = retirement.feature
  has_used(state, merchant, feature) and any uses: Days {
    any complete: Days {
      are_days_of_use(uses, state, merchant, feature)
        and are_complete_days(complete, state)
        and not uses.is_empty()
        and standing.assessment() == rhythm.assess(uses, complete)
        and (any due_on: Date {
          replacements.is_due_on(due_on, state.retirements, retirement)
            and standing.forecast()
              == forecast.predict(standing.assessment(), uses, complete, due_on)
        })
        and standing.last_count
          == count_on(state, merchant, feature, standing.assessment().last_used)
        and standing.recent_count
          == min(recent_total(uses, complete, state, merchant, feature), Int.max_value())
    }
  }
}

spec fn has_complete_day_after(state: State, day: Date) -> Bool {
  any later: Date { day < later and state.days.row(later) is some(:complete) }
}

// The outlook is no more hopeful than it should be for a feature that's gone on this day.
spec fn is_fair_warning(standing: Standing, gone_on: Date) -> Bool {
  Forecast { outlook, earliest_finish, .. } = standing.forecast()
  match outlook {
    :ready | :overdue => true
    :at_risk => standing.assessment().last_used < gone_on
    :has_time => earliest_finish is some(day) and day < gone_on
  }
}

// Returns none if the merchant has never used the retired feature.
pub fn standing_of(
  snapshot: Snapshot,
  merchant: Str,
  retirement: Retirement,
  history: History,
) -> Standing? {
  spec state = snapshot.state
  spec feature = retirement.feature
  proved require histories.is_history(history, snapshot.complete, state, merchant, feature)
  claim (result is not none) == has_used(state, merchant, feature)
  claim if result is some(found) { is_judged(found, state, merchant, retirement) }

  // Whatever came before it, a use leaves the item open until a later day is complete.
  claim every used: Date {
    if count_on(state, merchant, feature, used) > 0 and not has_complete_day_after(state, used) {
      result is some(found) and found.status() is :open
    }
  }

  // Nobody is told that they have longer with a field than they have with its whole call.
  claim every id: Text {
    if result is some(found)
        and feature.field is not none
        and state.retirements.row(id) is some(whole)
        and whole.feature == Feature { call: feature.call } {
      is_fair_warning(found, whole.retires_on)
    }
  }

  if history.days.is_empty() { return none }
  days: Days = history.days
  (last_count, recent_count) = (history.last_count, history.recent_count)
  prove every used: Date {
    if count_on(state, merchant, feature, used) > 0 and not has_complete_day_after(state, used) {
      every number in snapshot.complete { number <= days[days.size - 1] }
    }
  } by {
    prove every day in days { day <= days[days.size - 1] }
    prove used.day_number() <= days[days.size - 1]
    prove every number in snapshot.complete { number <= used.day_number() } by {
      time.date_round_trip_from_day(number)
      time.epoch_day_is_monotonic(used, Date.from_day_number(number))
    }
  }

  now = rhythm.assess(days, snapshot.complete)
  due_on = replacements.due_on(snapshot.state.retirements, retirement)
  Standing {
    flat_assessment: format.Flat(now),
    last_count,
    recent_count,
    flat_forecast: format.Flat(forecast.predict(now, days, snapshot.complete, due_on)),
  }
}
