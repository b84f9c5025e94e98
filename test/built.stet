// Helpers for the scripts that run the built server.
import exec
import json { Json }
import settings
import time { Date }
import web

const team_token: Literal = "team-token-for-this-script"
const collector_token: Literal = "collector-token-for-this-script"

pub data Row is Json { merchant: Text, call: Text, count: Int = 1, fields: Map<Text, Int> = Map() }
pub data Batch is Json { counts: List<Row> }
data Feature is Json { call: Text, field: Text? = none }
data Retirement is Json { feature: Feature, replacement: Feature, retires_on: Text }
data Posted is Json { id: Text }
data Issued is Json { key: Text }
pub data Item is Json { status: Text, days_used: Int }
pub data Items is Json { items: List<Item> }

// Starts the server, and waits until it says that it's ready.
pub fn start() -> exec.Child {
  program = settings.program("PROGRAM") else panic("PROGRAM isn't set")
  tokens: List<exec.EnvVar> = [
    exec.EnvVar { name: "TEAM_TOKENS", value: "tess:{team_token}" },
    exec.EnvVar { name: "COLLECTOR_TOKENS", value: "nightly:{collector_token}" },
  ]

  options = exec.Start { output: :pipe, settings: tokens, overrides: exec.any_environment() }
  :started(server) = exec.start(program, options) else panic("the server didn't start")
  if Exec.stream(server, :output)?.next() is none { panic("the server didn't start") }
  server
}

pub fn stop(take server: exec.Child) {
  if exec.stop(server, :term, 10s) is not :exited(0) { panic("the server didn't stop cleanly") }
}

// It waits for longer than the server lets a request run.
fn client(token: Str) -> web.Client {
  url = settings.url("URL") else panic("URL isn't set")
  web.Client { site: web.site(url), auth: web.bearer_from_secret(copy token, url), timeout: 1m }
}

pub fn team() -> web.Client { client(team_token) }

pub fn collector() -> web.Client { client(collector_token) }

// Issues the merchant a new key, and returns a client that sends it.
pub fn merchant(id: Str) -> web.Client {
  client(team().post_json<Issued>("/merchants/{id}/keys", json.object().finish()).key)
}

pub fn upload_day(day: Date, take counts: List<Row>) {
  _ = collector().post_json<json.Tree>("/days/{day.text()}/counts", json.encode(Batch { counts }))
  _ = collector().request("/days/{day.text()}/complete", web.Request { method: "PUT" })
}

// Returns the retirement's id.
pub fn retire(call: Str, field: Str? = none) -> Text {
  retirement = Retirement {
    feature: Feature { call, field },
    replacement: Feature { call: "new" },
    retires_on: "2027-09-01",
  }

  team().post_json<Posted>("/retirements", json.encode(retirement)).id
}
