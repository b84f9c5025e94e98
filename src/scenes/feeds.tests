// Which items a feed and the team's view have.
import server/scenarios
import ../main { with_server }
import ./requests { collector, merchant, path_of, retire, team, upload, upload_days }
import ./setups { charges, intents }
import ./views { items_in_feed, report_at }

with scenarios

test "a feed has only what the merchant's own traffic runs into, soonest first" {
  with_server(() => {
    (ann, bo, cy) = (merchant("ann"), merchant("bo"), merchant("an"))
    _ = upload(
      "2027-02-10",
      [("ann", "charges.source"), ("ann", "tokens.card"), ("bo", "charges.amount")],
      count: 12,
    )
    _ = retire("charges.source", "charges.method", on: "2027-09-01")
    _ = retire("tokens", "methods", on: "2027-06-01")
    _ = retire("plans", "prices")

    feed = ann.get("/merchants/ann/feed")
    expect feed.int_at("items.size") == 2
    expect feed.text_at("items.0.retirement.replacement.call") == "methods"
    expect feed.text_at("items.1.retirement.feature.field") == "source"
    expect feed.text_at("items.1.last_used") == "2027-02-10"
      and feed.int_at("items.1.last_count") == 12
    expect bo.get("/merchants/bo/feed").int_at("items.size") == 0
    expect cy.get("/merchants/an/feed").int_at("items.size") == 0

    expect bo.get("/merchants/ann/feed").status() == 403
    expect collector().get("/merchants/ann/feed").status() == 403

    _ = retire("methods", "wallets")
    expect ann.get("/merchants/ann/feed").text_at("items.0.retirement.replacement.call")
      == "wallets"
  })
}

test "the team sees who still has to move, a page at a time" {
  with_server(() => {
    id = retire("charges.source", "charges.method").text_at("id")
    upload_days("2027-01-10", "2027-01-11", [
      ("ann", "charges.source"),
      ("bo", "charges"),
      ("cy", "charges.source"),
    ])
    upload_days("2027-01-12", "2027-02-20", [("cy", "charges.source"), ("di", "charges2.source")])

    first = team().get("/retirements/{id}/merchants?limit=2")
    expect first.int_at("items.size") == 1 and first.text_at("items.0.status") == "finished"
    second = team().get("/retirements/{id}/merchants?limit=2&from={first.text_at("next")}")
    expect second.text_at("items.0.merchant") == "cy" and second.json_at("next") == "null"

    still_open = team().get("/retirements/{id}/merchants?status=open")
    expect still_open.int_at("items.size") == 1 and still_open.text_at("items.0.merchant") == "cy"
    expect merchant("ann").get("/retirements/{id}/merchants").status() == 403
  })
}

test "names are compared exactly, so a field doesn't cover those that begin with it" {
  with_server(() => {
    _ = upload("2026-03-10", [("acme", "{charges}.card.number")])
    names = ["post /v1/charges", "POST /v1/charges.card", "POST /v1/charges.card.number"]
    posts = names.map(name => retire(name, intents))
    expect posts.all(posted => posted.status() == 201)
    expect posts.map(posted => report_at(path_of(posted)).merchants) == [0, 0, 1]

    feed = items_in_feed(merchant("acme"), "/merchants/acme/feed?limit=50")
    expect feed.map(((id, _)) => id) == [posts[2].text_at("id")]
  })
}
