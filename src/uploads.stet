// The collector's routes. A day's counts may come in many batches and in any order, so the day
// isn't anyone's silence until the collector says that it's complete.
import error
import json { Json }
import time { Date }
import server/http { Request, Response }
import server/private_rows { Private }
import server/verbs { Verbs }
import ./access { Collector, MerchantId, Staff }
import ./feature { Feature, Name }
import ./paging { Paged, Paging }
import ./day_use { Count, DayUse }
import ./state { Coverage, database, State }
import ./usage

pub fn add_routes(edit router: http.Router<Text>) {
  router.with(http.Options { max_body: 2 << 20, cpu: 5s }, group => {
    group.write("POST /days/:day/counts", upload)
  })

  router.write("PUT /days/:day/complete", mark_complete)
  router.write("DELETE /days/:day/complete", mark_partial)
  router.read("GET /days", list)
}

// A row is saved whole, and a huge one would hold up every other write.
type FieldCounts = Map<Name, Count> where it.size <= 1_000, "must have at most 1000 fields"

// One merchant's total for one call on one day.
data CallCount is Json {
  merchant: MerchantId,
  call: Name,
  count: Count,
  fields: FieldCounts = Map(),
}

type CallCounts = List<CallCount> where 1 <= it.size <= 5_000, "must have 1 to 5000 rows"
data Batch is Json { counts: CallCounts }

spec fn has_no_repeats(counts: [CallCount]) -> Bool {
  every j in 0..counts.size {
    every i in 0..j {
      counts[i].merchant != counts[j].merchant or counts[i].call != counts[j].call
    }
  }
}

spec fn is_coherent(row: CallCount) -> Bool {
  row.count > 0 or every _, count in row.fields { count == 0 }
}

fn check_batch(batch: Batch) {
  claim succeeds
    == (has_no_repeats(batch.counts) and every row in batch.counts { is_coherent(row) })

  var seen = Set<(Text, Text)>()
  for at, row in batch.counts {
    invariant every key: (Text, Text) {
      seen.has(key) == any i in 0..at { key == (batch.counts[i].merchant, batch.counts[i].call) }
    }

    invariant has_no_repeats(batch.counts[..at])
      and every i in 0..at { is_coherent(batch.counts[i]) }

    if seen.has((row.merchant, row.call)) {
      fail error.bad_request("counts[{at}] repeats a merchant and call", code: "repeated_row")
    }

    if row.count == 0 and row.fields.any((_, count) => count > 0) {
      fail error.bad_request(
        "counts[{at}] uses a field but not its call",
        code: "field_without_call",
      )
    }

    seen.add((row.merchant, row.call))
  }
}

data DayReply is Json { day: Date, coverage: Coverage }

// The row's counts, for the call and for each field, are the ones that feeds are judged by.
spec fn is_counted(row: CallCount, state: State, day: Date) -> Bool {
  usage.count_on(state, row.merchant, Feature { call: row.call }, day) == row.count
    and every field: Name {
      usage.count_on(state, row.merchant, Feature { call: row.call, field }, day)
        == (row.fields.get(field) else 0)
    }
}

spec fn is_stored(row: CallCount, state: State, day: Date) -> Bool {
  stored = state.usage.row((row.call, row.merchant, day)) else return row.count == 0
  identical(stored, Private(row.merchant, DayUse(row.count, row.fields)))
}

// A row replaces any earlier one for its merchant, call and day, so a batch can be sent twice, and
// a count of 0 takes back a mistake.
fn save_counts(edit state: State, day: Date, counts: [CallCount]) {
  proved require has_no_repeats(counts) and every row in counts { is_coherent(row) }
  claim every row in counts { is_counted(row, state, day) }

  // No other usage changes, and each row that's saved belongs to the merchant in its key.
  claim state.usage.has_same_origin(old state.usage)
  claim every key: (Text, Text, Date) {
    identical(state.usage.row(key), (old state.usage).row(key))
      or (counts.any(row => key == (row.call, row.merchant, day))
        and if state.usage.row(key) is some(stored) { stored.owner == key.1 })
  }

  for at, row in counts {
    invariant every i in 0..at { is_stored(counts[i], state, day) }

    key = (row.call, row.merchant, day)
    if row.count == 0 {
      state.usage.remove(key)
    } else {
      state.usage.put(key, Private(row.merchant, DayUse(row.count, row.fields)))
    }
  }
}

fn upload(collector: Collector, request: Request, day: Date, batch: Batch) -> Response {
  check_batch(batch)
  database.write(request, collector.caller, (state, tx) => {
    access.permit(tx, :collector)
    if day > time.date(tx.now) {
      fail error.conflict("that day hasn't begun", code: "future_day")
    }

    save_counts(edit state, day, batch.counts)
    coverage = state.days.get(day) else :partial
    state.days.put(day, coverage)
    http.json_of(200, DayReply { day, coverage })
  })
}

fn mark_complete(collector: Collector, request: Request, day: Date) -> Response {
  database.write(request, collector.caller, (state, tx) => {
    access.permit(tx, :collector)
    if day >= time.date(tx.now) {
      fail error.conflict("that day isn't over", code: "day_not_over")
    }

    if not state.days.has(day) {
      fail error.conflict("that day has no counts", code: "no_data")
    }

    state.days.put(day, :complete)
    http.json_of(200, DayReply { day, coverage: :complete })
  })
}

// For a day that turns out to have lost some of its traffic.
fn mark_partial(collector: Collector, request: Request, day: Date) -> Response {
  database.write(request, collector.caller, (state, tx) => {
    access.permit(tx, :collector)
    if not state.days.has(day) { fail error.not_found() }
    state.days.put(day, :partial)
    http.json_of(200, DayReply { day, coverage: :partial })
  })
}

fn list(_: Staff, request: Request, paging: Paging) -> Paged<DayReply> {
  database.read(request, state => {
    latest_first = state.days.all().reversed()
    Paged(latest_first.page<DayReply>(paging.from, paging.limit, (day, coverage) => {
      DayReply { day, coverage }
    }))
  })
}
