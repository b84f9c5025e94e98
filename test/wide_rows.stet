// Runs the built server with three years of the widest rows, which are the slowest to read.
import exec
import time { Date }
import ./built { Item, Items, Row }

const field_count = 1_000

// Ann sends every field of one call on each day.
fn upload_history() {
  fields = Map.of_pairs(List.filled_by(field_count, i => ("field{i}", 1)))
  row = Row { merchant: "ann", call: "charges", fields }
  days = Date { year: 2023, month: 1, day: 1 }.through(Date { year: 2025, month: 12, day: 31 })
  for day in days { built.upload_day(day, [copy row]) }
}

fn main() {
  server = built.start()
  upload_history()
  for i in 0..field_count { _ = built.retire("charges", "field{i}") }

  ann = built.merchant("ann")
  items = ann.get_json<Items>("/merchants/ann/feed?limit=200").items
  if items != List.filled(200, Item { status: "open", days_used: 1_096 }) {
    panic("the feed is wrong")
  }

  if not ann.get_json<Items>("/merchants/ann/feed?status=finished").items.is_empty() {
    panic("an item has finished")
  }

  if exec.stop(server, :term, 10s) is not :exited(0) { panic("the server didn't stop cleanly") }
}
