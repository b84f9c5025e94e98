// Reads a merchant's whole history of a feature from the uploaded usage.
import time { Date, DayNumber }
import ./access { Viewer }
import ./day_use { Count, DayUse }
import ./feature { Feature, Name }
import ./rhythm { Days }
import ./state { State }
import ./usage { are_days_of_use, count_on, Snapshot }

// A use is recent from the earliest of this many latest complete days on.
const recent_days = 35

fn is_recent(day: DayNumber, complete: Days) -> Bool {
  complete.size < recent_days or day >= complete[complete.size - recent_days]
}

// `last_count` is the number of uses on the last of the days, and `recent_count` on all the recent
// ones, up to the largest Int. A feature that was never used has no days.
pub data History { days: List<DayNumber> = [], last_count: Count = 0, recent_count: Count = 0 }

spec fn has_last_count(history: History, state: State, merchant: Str, feature: Feature) -> Bool {
  last = history.days.last() else return true
  history.last_count == count_on(state, merchant, feature, Date.from_day_number(last))
}

pub spec fn recent_total(
  days: [DayNumber],
  complete: [DayNumber],
  state: State,
  merchant: Str,
  feature: Feature,
) -> Int {
  days.sum(day => {
    if counts_as_recent(day, complete) {
      count_on(state, merchant, feature, Date.from_day_number(day))
    } else {
      0
    }
  })
}

// From the 35th latest complete day onward, or any day if fewer are complete.
spec fn counts_as_recent(day: Int, complete: [DayNumber]) -> Bool {
  if complete.get(complete.size - 35) is some(first) { day >= first }
}

spec fn has_recent_count(
  history: History,
  complete: Days,
  state: State,
  merchant: Str,
  feature: Feature,
) -> Bool {
  history.recent_count
    == min(recent_total(history.days, complete, state, merchant, feature), Int.max_value())
}

pub spec fn is_history(
  history: History,
  complete: Days,
  state: State,
  merchant: Str,
  feature: Feature,
) -> Bool {
  are_days_of_use(history.days, state, merchant, feature)
    and has_last_count(history, state, merchant, feature)
    and has_recent_count(history, complete, state, merchant, feature)
}

// Returns a history for each of the call's `fields`, where none stands for the whole call. A row is
// decoded with all of its fields, so this takes about as long for many as for one.
fn read_each(
  state: State,
  complete: Days,
  viewer: Viewer,
  call: Name,
  fields: [Name?],
) -> List<History> {
  spec merchant = viewer.merchant()
  claim result.size == fields.size
  claim every i in 0..fields.size {
    is_history(result[i], complete, state, merchant, Feature { call, field: fields[i] })
  }

  var found = List.filled(fields.size, History {})
  for row in state.usage.all().under((call, viewer.merchant())) {
    invariant found.size == fields.size
    invariant every i in 0..fields.size {
      every day: Date {
        found[i].days.has(day.day_number())
          == (count_on(state, merchant, Feature { call, field: fields[i] }, day) > 0
            and not _rest.rows_left().has((call, merchant, day)))
      }
    }

    invariant every i in 0..fields.size {
      has_last_count(found[i], state, merchant, Feature { call, field: fields[i] })
    }

    invariant every i in 0..fields.size {
      has_recent_count(found[i], complete, state, merchant, Feature { call, field: fields[i] })
    }

    date = row.key().2
    row.read(stored => {
      day_use = viewer.open(stored)
      prove row.key() == (call, merchant, date)
      prove state.usage.row((call, merchant, date)) is some(saved) and identical(saved, stored)

      add_day(edit found, fields, complete, date.day_number(), day_use)
    })
  }

  found
}

fn add_day(
  edit found: List<History>,
  fields: [Name?],
  complete: Days,
  day: DayNumber,
  day_use: DayUse,
) {
  require found.size == fields.size
  claim found.size == fields.size
  claim every i in 0..fields.size {
    is_extended(found[i], (old found)[i], complete, day, day_use.saved_count(fields[i]))
  }

  for at, field in fields {
    count = day_use.count_of(field)
    if count == 0 { continue }
    found[at].days.push(day)
    found[at].last_count = count
    if is_recent(day, complete) {
      found[at].recent_count = found[at].recent_count.saturating_add(count)
    }
  }
}

spec fn is_extended(
  now: History,
  was: History,
  complete: Days,
  day: DayNumber,
  count: Int,
) -> Bool {
  if count == 0 {
    now == was
  } else {
    now.days == was.days + [day]
      and now.last_count == count
      and now.recent_count == min(
        was.recent_count + (if counts_as_recent(day, complete) { count } else { 0 }),
        Int.max_value(),
      )
  }
}

pub fn read_one(snapshot: Snapshot, viewer: Viewer, feature: Feature) -> History {
  claim is_history(result, snapshot.complete, snapshot.state, viewer.merchant(), feature)

  read_each(snapshot.state, snapshot.complete, viewer, feature.call, [feature.field])[0]
}

// The histories that one page of a feed has read, by merchant and feature. With it, the page goes
// through a call's rows once, however many of that call's fields are retired.
pub type Cache { pub readonly snapshot: Snapshot, known: Map<(Text, Feature), History> = Map() }
  claim every key, history in @known {
    is_history(history, @snapshot.complete, @snapshot.state, key.0, key.1)
  }

pub fn Cache.new(state: State) -> Cache {
  claim identical(result.snapshot.state, state)

  Cache { snapshot: Snapshot(state) }
}

pub fn Cache.history_of(edit self, viewer: Viewer, feature: Feature) -> History {
  claim identical(@snapshot, old @snapshot)
  claim is_history(result, @snapshot.complete, @snapshot.state, viewer.merchant(), feature)

  if not @known.has((viewer.merchant(), feature)) { @read_retired_features(viewer, feature.call) }
  @known.get((viewer.merchant(), feature)) else read_one(@snapshot, viewer, feature)
}

fn Cache.read_retired_features(edit self, viewer: Viewer, call: Name) {
  claim identical(@snapshot, old @snapshot)

  retired = @snapshot.state.retirements.all_by(it => it.feature).under(call).values()
  fields = retired.map(retirement => retirement.feature.field)
  for at, history in take read_each(@snapshot.state, @snapshot.complete, viewer, call, fields) {
    @known[(viewer.merchant(), Feature { call, field: fields[at] })] = history
  }
}
