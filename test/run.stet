// Runs the built server on real sockets and files, with the largest batches and three years of
// history, and kills it before the feed is read.
import exec
import json { Json }
import settings
import time { Date }
import web

const team_token: Literal = "team-token-for-this-script"
const collector_token: Literal = "collector-token-for-this-script"
const call_count = 200

data Row is Json { merchant: Text, call: Text, count: Int = 1, fields: Map<Text, Int> = Map() }
data Batch is Json { counts: List<Row> }
data Feature is Json { call: Text }
data Retirement is Json { feature: Feature, replacement: Feature, retires_on: Text }
data Issued is Json { key: Text }
data Item is Json { status: Text, days_used: Int }
data Feed is Json { items: List<Item> }

// Starts the server, and waits until it says that it's ready.
fn start() -> exec.Child {
  program = settings.program("PROGRAM") else panic("PROGRAM isn't set")
  tokens: List<exec.EnvVar> = [
    exec.EnvVar { name: "TEAM_TOKENS", value: "tess:{team_token}" },
    exec.EnvVar { name: "COLLECTOR_TOKENS", value: "nightly:{collector_token}" },
  ]

  options = exec.Start { output: :pipe, settings: tokens, overrides: exec.any_environment() }
  :started(server) = exec.start(program, options) else panic("the server didn't start")
  if Exec.stream(server, :output)?.next() is none { panic("the server didn't start") }
  server
}

fn client(token: Str) -> web.Client {
  url = settings.url("URL") else panic("URL isn't set")
  web.Client { site: web.site(url), auth: web.bearer_from_secret(copy token, url) }
}

fn upload_day(collector: web.Client, day: Date, take counts: List<Row>) {
  _ = collector.post_json<json.Tree>("/days/{day.text()}/counts", json.encode(Batch { counts }))
  _ = collector.request("/days/{day.text()}/complete", web.Request { method: "PUT" })
}

fn upload_largest_batches(collector: web.Client) {
  most_rows = List.filled_by(5_000, i => Row { merchant: i.zero_pad(64), call: "c".repeat(200) })
  upload_day(collector, Date { year: 2022, month: 12, day: 30 }, most_rows)

  fields = Map.of_pairs(List.filled_by(1_000, i => (i.zero_pad(200), Int.max_value())))
  most_fields = List.filled_by(9, i => Row { merchant: "m{i}", call: "c", fields })
  upload_day(collector, Date { year: 2022, month: 12, day: 31 }, most_fields)
}

// Ann makes every call each day, but drops 50 of them for the last five weeks, which take in
// November's end, and 50 more for the last three, which have no whole month's end.
fn upload_history(collector: web.Client) {
  days = Date { year: 2023, month: 1, day: 1 }.through(Date { year: 2025, month: 12, day: 31 })
  for at, day in days {
    days_left = days.size - at
    calls = call_count - (if days_left <= 21 { 100 } else if days_left <= 35 { 50 } else { 0 })
    upload_day(collector, day, List.filled_by(calls, i => Row {
      merchant: "ann",
      call: "call{call_count - i}",
    }))
  }
}

fn main() {
  var server = start()
  (team, collector) = (client(team_token), client(collector_token))
  upload_largest_batches(collector)
  upload_history(collector)
  for i in 1..=call_count {
    retirement = Retirement {
      feature: Feature { call: "call{i}" },
      replacement: Feature { call: "new" },
      retires_on: "2027-09-01",
    }

    _ = team.post_json<json.Tree>("/retirements", json.encode(retirement))
  }

  ann = client(team.post_json<Issued>("/merchants/ann/keys", json.object().finish()).key)

  _ = exec.stop(server, :kill, 0s)
  server = start()
  items = ann.get_json<Feed>("/merchants/ann/feed?limit=200").items
  if items.count(item => item == Item { status: "open", days_used: 1_096 }) != 100
      or items.count(item => item == Item { status: "fading", days_used: 1_075 }) != 50
      or items.count(item => item == Item { status: "finished", days_used: 1_061 }) != 50 {
    panic("the feed is wrong")
  }

  if exec.stop(server, :term, 10s) is not :exited(0) { panic("the server didn't stop cleanly") }
}
