// The team gives each merchant a key to sign in with.
import codec
import error
import json
import server/auth
import server/http { Request, Response }
import server/verbs { Verbs }
import ./access { MerchantId, Team }
import ./state { database, MerchantKey }

pub fn add_routes(edit router: http.Router<Text>) {
  router.write("POST /merchants/:merchant/key", issue)
  router.write("DELETE /merchants/:merchant/key", revoke)
}

// The key is shown this once, and takes the place of any earlier one.
fn issue(team: Team, request: Request, merchant: MerchantId) -> Response {
  database.write(request, team.caller, (state, _) => {
    token = auth.new_token()
    state.keys.put(merchant, MerchantKey { hash: codec.hex(token.hash) })
    http.json(201, json.object().put("merchant", merchant).finish()).with_token("key", token)
  })
}

fn revoke(team: Team, request: Request, merchant: MerchantId) -> Response {
  database.write(request, team.caller, (state, _) => {
    if not state.keys.has(merchant) { fail error.not_found() }
    state.keys.remove(merchant)
    http.empty(204)
  })
}
