// Runs the built server at the size that README.md promises for a report: 50,000 merchants who have
// called daily for a year, with 10 fields in each row. It takes many minutes and 1 GB of disk.
//
// After `stet build`, run this from an empty folder, with PROJECT set to the project's top:
//
//     stet build $PROJECT/slow/large_report.stet -o script
//     PROGRAM=$PROJECT/tmp/main PORT=8140 URL=http://127.0.0.1:8140 ./script
import json { Json }
import tasks
import time { Date }
import web
import /test/built { Batch, Row }

const merchant_count = 50_000
const batch_size = 5_000
const last_day = Date { year: 2025, month: 12, day: 31 }

data Report is Json { merchants: Int }

fn upload_year(count: Int) {
  fields = Map.of_pairs(List.filled_by(10, i => ("field{i}", count)))
  batches = List.filled_by(merchant_count / batch_size, batch => {
    counts = List.filled_by(batch_size, i => {
      Row { merchant: "m{(batch * batch_size + i).zero_pad(5)}", call: "charges", count, fields }
    })

    json.encode(Batch { counts })
  })

  for day in Date { year: 2025, month: 1, day: 1 }.through(last_day) {
    for batch in batches {
      began = Clock.monotonic()
      _ = built.collector().post_json<json.Tree>("/days/{day.text()}/counts", batch)
      if Clock.monotonic() - began > 3s { panic("an upload was held up") }
    }

    _ = built.collector().request("/days/{day.text()}/complete", web.Request { method: "PUT" })
  }
}

fn read_report(id: Str) {
  began = Clock.monotonic()
  report = built.team().get_json<Report>("/retirements/{id}/readiness")
  if report.merchants != merchant_count { panic("the report is wrong") }
  Log.line("a report took {Clock.monotonic() - began}")
}

// The last report is canceled when the uploads end.
fn read_while_year_is_sent(ids: [Text], count: Int) {
  _ = tasks.race(
    () => upload_year(count) catch e { panic("an upload failed: {e}") },
    () => {
      loop {
        for id in ids {
          read_report(id) catch e {
            if tasks.is_canceled() { return }
            panic("a report failed: {e}")
          }
        }
      }
    },
  )
}

// The store compacts its files a minute after it starts, if anything has been saved.
fn read_a_minute_after_start(id: Str) {
  server = built.start()
  started = Clock.monotonic()
  built.upload_day(last_day, [Row { merchant: "ann", call: "ping" }])
  _ = tasks.sleep(60.3s - (Clock.monotonic() - started))
  read_report(id)
  built.stop(server)
}

fn main() {
  server = built.start()
  upload_year(count: 1)

  // A report on a field has to look inside each row.
  ids = [built.retire("charges"), built.retire("charges", "field9")]

  // The same year is sent again, and then one in which every count has changed.
  for count in [1, 2] { read_while_year_is_sent(ids, count) }
  built.stop(server)
  for id in ids { read_a_minute_after_start(id) }
}
