// A service that shows merchants the interface retirements that their own traffic runs into.
// NOTES.md lists the rules that must always hold, and README.md says what checks each.

import cores
import settings
import system
import time
import server/config
import server/http
import server/private_rows
import server/saved_state
import server/saved_state_disk
import server/store
import ./access
import ./day_use { DayUse }
import ./feed
import ./judge
import ./merchant_keys
import ./readiness
import ./retirements
import ./rhythm
import ./state { database }
import ./threads
import ./uploads

// A merchant's rows can only be opened for a caller whom `viewer_for` lets in. That trusts sign-in,
// and doesn't hide the rows' keys.
claim never uses private_rows.read_as except [access.viewer_for]

// Every status that's shown comes from `standing_of`, whose claims say which days it goes by.
claim never uses rhythm.assess except [judge.standing_of]

// Usage is never pruned, and every other writer waits for a change, so no change walks through it.
type UsageTable = store.Table<(Text, Text, time.Date), private_rows.Private<DayUse>, store.OnDisk>
claim before UsageTable.all(_) inside saved_state.Database.read, store.read_state { true }

fn add_routes(edit router: http.Router<Text>) {
  retirements.add_routes(edit router)
  uploads.add_routes(edit router)
  merchant_keys.add_routes(edit router)
  feed.add_routes(edit router)
  readiness.add_routes(edit router)
  threads.add_routes(edit router)
  router.health("/healthz", () => true)
}

fn main() {
  system.private_file_modes()  // so that this machine's other users can't read what it saves
  host = settings.host("HOST") else "127.0.0.1"
  port = settings.port("PORT") else 8080
  tokens = access.StaffTokens.from_env()
  http_config = http.Config { max_body: 65_536, logged_params: ["id", "day", "merchant"] }

  // Check the settings first, since opening the data may upgrade it, and that can't be undone.
  http_config.validate(host)
  with saved_state.Store = saved_state_disk.open(database) {
    cores.each(config.core_count(port), _ => {
      http.serve(
        host,
        port,
        http_config,
        request => access.sign_in(tokens, request),
        http.coded_errors,
        add_routes,
        store: database.upkeep(),
      )
    })
  }
}
