// The team gives merchants keys to sign in with. A merchant may have several, so that they can
// start on a new one before the old one is revoked.
import codec
import error
import json { Json }
import server/auth
import server/http { Request, Response }
import server/verbs { Verbs }
import ./access { MerchantId, Team }
import ./paging { Paged, Paging }
import ./state { database, MerchantKey }

pub fn add_routes(edit router: http.Router<Text>) {
  router.write("POST /merchants/:merchant/keys", issue)
  router.read("GET /merchants/:merchant/keys", list)
  router.write("DELETE /merchants/:merchant/keys/:id", revoke)
}

data KeyReply is Json { id: Text, issued_at: Moment }

// The key itself is shown just this once.
fn issue(team: Team, request: Request, merchant: MerchantId) -> Response {
  database.write(request, team.caller, (state, tx) => {
    access.permit(tx, :team)
    (id, token) = (tx.new_id(), auth.new_token())
    state.keys.insert((merchant, id), MerchantKey {
      hash: codec.hex(token.hash),
      issued_at: tx.now,
    })

    http.json_of(201, KeyReply { id, issued_at: tx.now }).with_token("key", token)
  })
}

fn list(_: Team, request: Request, merchant: MerchantId, paging: Paging) -> Paged<KeyReply> {
  database.read(request, state => {
    keys = state.keys.all().under(merchant)
    Paged(keys.page<KeyReply>(paging.from, paging.limit, ((_, id), key) => KeyReply {
      id,
      issued_at: key.issued_at,
    }))
  })
}

fn revoke(team: Team, request: Request, merchant: MerchantId, id: Str) -> Response {
  database.write(request, team.caller, (state, tx) => {
    access.permit(tx, :team)
    if not state.keys.has((merchant, id)) { fail error.not_found() }
    state.keys.remove((merchant, id))
    http.empty(204)
  })
}
