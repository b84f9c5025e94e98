// Runs the built server with 5,000 merchants who have called daily for a year, and reads the
// report.
import json { Json }
import tasks
import time { Date }
import ./built { Row }

const merchant_count = 5_000
const last_use = Date { year: 2025, month: 12, day: 31 }
const lost_day = Date { year: 2026, month: 1, day: 30 }

data Contact is Json { merchant: Text, recent_count: Int }
data LostDay is Json { day: Date, merchants: Int }

data Report is Json {
  merchants: Int,
  to_contact: List<Contact>,
  days_to_fill: List<LostDay>,
  days_in_gaps: List<LostDay>,
}

fn row_of(merchant: Int, count: Int = 1) -> Row {
  Row { merchant: merchant.zero_pad(4), call: "charges", count }
}

fn upload_history() {
  rows = List.filled_by(merchant_count, i => row_of(i))
  for day in Date { year: 2025, month: 1, day: 1 }.through(last_use) {
    built.upload_day(day, copy rows)
  }

  for day in Date { year: 2026, month: 1, day: 1 }.through(Date { year: 2026, month: 2, day: 10 }) {
    if day != lost_day {
      built.upload_day(day, [Row { merchant: "someone_else", call: "ping" }])
    }
  }
}

fn read_report(id: Str) -> Report {
  began = Clock.monotonic()
  report = built.team().get_json<Report>("/retirements/{id}/readiness?limit=200")
  if Clock.monotonic() - began >= 10s { panic("the report took too long") }
  report
}

// Each upload gives the first and the last merchant the same new count, which puts them at the top.
fn read_during_uploads(id: Str) {
  _ = tasks.map_index(2, i => {
    if i == 0 {
      for count in 2..100 { raise_counts(count) }
    } else {
      top = read_report(id).to_contact
      if top[0].recent_count != top[1].recent_count { panic("the report mixed two moments") }
    }
  })
}

fn raise_counts(count: Int) {
  built.upload_day(last_use, [row_of(0, count), row_of(merchant_count - 1, count)])
}

// As many merchants again call in the years 1 and 1000, so each needs a thousand years of days.
fn read_with_ancient_uses(id: Str) {
  rows = List.filled_by(merchant_count, i => row_of(merchant_count + i))
  built.upload_day(Date { year: 1, month: 1, day: 1 }, copy rows)
  built.upload_day(Date { year: 1_000, month: 1, day: 1 }, rows)
  oldest = LostDay { day: Date { year: 1_000, month: 1, day: 2 }, merchants: merchant_count }
  in_gap = LostDay { day: Date { year: 1, month: 1, day: 2 }, merchants: merchant_count }
  report = read_report(id)
  if report.days_to_fill[0] != oldest or report.days_in_gaps[0] != in_gap {
    panic("the oldest lost day isn't first")
  }
}

fn main() {
  server = built.start()
  upload_history()
  id = built.retire("charges")
  report = read_report(id)
  if report.merchants != merchant_count
      or report.to_contact.size != 200
      or report.days_to_fill != [LostDay { day: lost_day, merchants: merchant_count }] {
    panic("the report is wrong")
  }

  read_during_uploads(id)
  read_with_ancient_uses(id)
  built.stop(server)
}
