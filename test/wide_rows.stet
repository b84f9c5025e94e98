// Runs the built server with three years of the widest rows, which are the slowest to read.
import time { Date }
import ./built { Item, Items, Row }

const field_count = 1_000

fn row_of(merchant: Str, prefix: Str) -> Row {
  fields = Map.of_pairs(List.filled_by(field_count, i => ("{prefix}{i}", 1)))
  Row { merchant, call: "charges", fields }
}

// On each day Ann sends all the fields of one call that will be retired, and Bo as many others.
fn upload_history() {
  rows = [row_of("ann", "field"), row_of("bo", "other")]
  days = Date { year: 2023, month: 1, day: 1 }.through(Date { year: 2025, month: 12, day: 31 })
  for day in days { built.upload_day(day, copy rows) }
}

fn time_of(path: Url) -> Duration {
  began = Clock.monotonic()
  _ = built.team().get(path)
  Clock.monotonic() - began
}

// Every kind of read that looks at usage, for a merchant who has the item and one who hasn't.
fn reads_of_usage(id: Str) -> List<Url> {
  var paths: List<Url> = ["/merchants/ann/threads/{id}"]
  for status in ["", "open", "fading", "finished"] {
    paths.push("/retirements/{id}/merchants?status={status}")
    for merchant in ["ann", "bo"] {
      paths.push("/merchants/{merchant}/feed?status={status}&limit=200")
    }
  }

  paths
}

// A read costs about as much as going through its rows once, however many retirements they touch.
// Going through them for each would take 200 to 1,000 times as long, so the limit can be lenient.
fn retire_fields_and_time_reads() {
  id = built.retire("charges", "field0")
  one_pass = time_of("/merchants/ann/feed")
  for i in 1..field_count { _ = built.retire("charges", "field{i}") }
  for path in reads_of_usage(id) {
    if time_of(path) > one_pass * 30 { panic("more retirements made a read much slower") }
  }
}

fn main() {
  server = built.start()
  upload_history()
  retire_fields_and_time_reads()

  ann = built.merchant("ann")
  items = ann.get_json<Items>("/merchants/ann/feed?limit=200").items
  if items != List.filled(200, Item { status: "open", days_used: 1_096 }) {
    panic("the feed is wrong")
  }

  if not ann.get_json<Items>("/merchants/ann/feed?status=finished").items.is_empty() {
    panic("an item has finished")
  }

  built.stop(server)
}
