// Who may do what, and what one merchant can learn of another.
import json
import tasks
import server/access_test { Customer }
import server/request_search
import server/scenarios { anonymous }
import server/two_worlds
import ../main { with_server }
import ./requests { collector, merchant, retire, team, upload, upload_days, with_token }
import ./setups { shared_item }

with scenarios

test "the team and the collector can't do each other's jobs" {
  with_server(() => {
    expect collector().post("/retirements", `{}`).status() == 403
    expect team().post("/days/2027-02-01/counts", `{}`).status() == 403
    expect team().put("/days/2027-02-01/complete", "").status() == 403
  })
}

// Merchants may not list retirements, so 403 shows that the key signed them in.
test "each of a merchant's keys works until the team revokes it" {
  with_server(() => {
    (first, second) = (merchant("ann"), merchant("ann"))
    path = "/merchants/ann/keys/{team().get("/merchants/ann/keys").text_at("items.0.id")}"
    for outsider in [first, collector()] {
      expect outsider.post("/merchants/bo/keys", "").status() == 403
      expect outsider.delete(path).status() == 403
    }

    expect first.get("/retirements").status() == 403
    expect team().delete(path).status() == 204
    expect first.get("/retirements").status() == 401
    expect second.get("/retirements").status() == 403
  })
}

test "a request for a key that's repeated issues one key, and shows it once" {
  with_server(() => {
    asker = team().with_header("idempotency-key", "first-key-for-acme")
    issued = asker.post("/merchants/acme/keys", "")
    expect issued.status() == 201
    key = issued.text_at("key")

    repeated = asker.post("/merchants/acme/keys", "")
    expect repeated.status() == 409 and repeated.text_at("error") == "already_done"
    expect not repeated.contains(key) and not repeated.body.contains(`"key":`)
    expect team().get("/merchants/acme/keys").int_at("items.size") == 1
    expect with_token("acme", key).get("/merchants/acme/feed").status() == 200
  })
}

// Until the revocation reaches the disk, the key still signs in.
test "a key can't write once its revocation is being saved" {
  with_server(() => {
    (ann, thread) = (merchant("ann"), "/merchants/ann/threads/{shared_item()}")
    key = "/merchants/ann/keys/{team().get("/merchants/ann/keys").text_at("items.0.id")}"
    scenarios.set_disk_fault(:slow(2s))
    replies = tasks.map_index(2, i => {
      if i == 0 { return team().delete(key) }
      scenarios.wait(1s)
      ann.post(thread, `{"text":"Still here"}`)
    })

    expect replies[0].status() == 204 and replies[1].text_at("error") == "key_revoked"
    expect team().get(thread).int_at("items.size") == 0
  })
}

fn with_charges_retired(scene: fn()) {
  with_server(() => {
    _ = retire("charges", "intents")
    scene()
  })
}

// A customer is one merchant, with an item and a thread. Every merchant uses the same call.
fn set_up_customer(name: Str) -> Customer {
  owner = merchant(name)
  issued = team().post("/merchants/{name}/keys", "")
  spare = with_token("{name}_spare", issued.text_at("key"))
  revocation = team().new_request("DELETE", "/merchants/{name}/keys/{issued.text_at("id")}", "")
  upload_days("2027-02-10", "2027-02-11", [(name, "charges"), (name, "{name}_only.source")])
  id = retire("{name}_only.source", "orders").text_at("id")
  _ = team().patch("/retirements/{id}", `{"guidance":"Use orders."}`)
  question = json.object().put("text", "A question from {name}").finish()
  _ = owner.post("/merchants/{name}/threads/{id}", question)
  Customer {
    people: [owner],
    staff: [team(), collector()],
    staff_only: ["/retirements/*", "/days/*", "/unanswered", "/merchants/:merchant/keys/*"],
    leavers: [(spare, revocation)],
  }
}

test "each route keeps merchants apart" {
  set_time_limit(5m)
  access_test.run(with_charges_retired, set_up_customer)
}

test "no sequence of requests breaks a rule" (seed: request_search.Seed) {
  set_time_limit(5m)
  request_search.run(with_charges_retired, seed, set_up_customer)
}

test "no other merchant can tell that Ann has asked a question" {
  two_worlds.run(with_server, worlds => {
    (ann, bo, id) = (merchant("ann"), merchant("bo"), shared_item())
    _ = worlds.secretly(
      owner: ann,
      outsiders: [bo, anonymous()],
      () => ann.post("/merchants/ann/threads/{id}", `{"text":"Why?"}`),
    )
  })
}

// Ann's call is one that Bo makes too, or one that only she makes.
// "an" sorts just before "ann", and has no usage.
test "no other merchant can tell what Ann has used" {
  set_time_limit(5m)
  name = each("charges.source", "tokens")
  two_worlds.run(with_server, worlds => {
    (ann, bo, an) = (merchant("ann"), merchant("bo"), merchant("an"))
    upload_days("2027-02-10", "2027-02-12", [("bo", "charges")])
    ids = ["charges", "charges.source", "tokens"].map(
      retired => retire(retired, "intents").text_at("id")
    )
    _ = worlds.secretly(
      owner: ann,
      outsiders: [bo, an, anonymous()],
      () => upload("2027-02-11", [("ann", name)], count: 12),
    )

    for id in ids {
      _ = an.post("/merchants/an/threads/{id}", `{"text":"Who uses this?"}`)
      _ = bo.post("/merchants/ann/threads/{id}", `{"text":"Do you use this?"}`)
    }

    worlds.also_get(["/merchants/bo/feed?limit=1", "/merchants/bo/feed?status=fading"])
  })
}
