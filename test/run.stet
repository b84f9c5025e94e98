// Runs the built server on real sockets and files, with the largest batches and three years of
// history, and kills it before the feed is read.
import exec
import time { Date }
import ./built { Item, Items, Row, upload_day }

const call_count = 200

fn upload_largest_batches() {
  most_rows = List.filled_by(5_000, i => Row { merchant: i.zero_pad(64), call: "c".repeat(200) })
  upload_day(Date { year: 2022, month: 12, day: 30 }, most_rows)

  fields = Map.of_pairs(List.filled_by(1_000, i => (i.zero_pad(200), Int.max_value())))
  most_fields = List.filled_by(9, i => Row { merchant: "m{i}", call: "c", fields })
  upload_day(Date { year: 2022, month: 12, day: 31 }, most_fields)
}

// Ann makes every call each day, but drops 50 of them for the last five weeks, which take in
// November's end, and 50 more for the last three, which have no whole month's end.
fn upload_history() {
  days = Date { year: 2023, month: 1, day: 1 }.through(Date { year: 2025, month: 12, day: 31 })
  for at, day in days {
    days_left = days.size - at
    calls = call_count - (if days_left <= 21 { 100 } else if days_left <= 35 { 50 } else { 0 })
    upload_day(day, List.filled_by(calls, i => Row {
      merchant: "ann",
      call: "call{call_count - i}",
    }))
  }
}

fn main() {
  var server = built.start()
  upload_largest_batches()
  upload_history()
  for i in 1..=call_count { _ = built.retire("call{i}") }
  ann = built.merchant("ann")

  _ = exec.stop(server, :kill, 0s)
  server = built.start()
  items = ann.get_json<Items>("/merchants/ann/feed?limit=200").items
  if items.count(item => item == Item { status: "open", days_used: 1_096 }) != 100
      or items.count(item => item == Item { status: "fading", days_used: 1_075 }) != 50
      or items.count(item => item == Item { status: "finished", days_used: 1_061 }) != 50 {
    panic("the feed is wrong")
  }

  built.stop(server)
}
