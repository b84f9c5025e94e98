// The names and starting points that several files of scenes share.
import ../main { with_server }
import ./requests { path_of, retire, upload, upload_days }

pub const charges = "POST /v1/charges"
pub const checkout = "POST /v1/checkout"
pub const intents = "POST /v1/intents"
pub const invoices = "POST /v1/invoices"
pub const links = "POST /v1/links"
pub const orders = "POST /v1/orders"

pub const to_orders = `{"replacement":{"call":"POST /v1/orders"}}`

// Some names begin with others, so that a walk which runs past its own rows is noticed.
pub type Who = an | ann | bo

// Puts an item in Ann's and Bo's feeds, and returns its retirement's id.
pub fn shared_item() -> Text {
  _ = upload("2027-02-10", [("ann", "charges"), ("bo", "charges")])
  retire("charges", "intents").text_at("id")
}

pub const small_shops = "Small shops should move to checkout"

// Acme uses charges, which was retired in favor of intents, or else links or `second`. Then
// checkout was retired too. The scene is given the paths of those two retirements.
pub fn with_checkout_retired(second: Str = checkout, scene: fn(Str, Str)) {
  with_server(() => {
    _ = upload("2026-02-10", [("acme", charges)])
    first = path_of(retire(charges, intents, "2026-05-01", small_shops, [links, second]))
    scene(first, path_of(retire(checkout, "POST /v1/pages")))
  })
}

// Charges is retired on 1 May 2026. The scene is given the retirement's path.
pub fn with_retirement_on_1_may(scene: fn(Str)) {
  with_server(() => scene(path_of(retire(charges, intents, on: "2026-05-01"))))
}

// Acme calls charges 10 times on each day of 2026 through 10 March, and is then silent.
pub fn upload_acme_calls(silent_through: Str, lost: [Str] = []) {
  upload_days("2026-01-01", "2026-03-10", [("acme", charges)], count: 10, lost: lost)
  upload_days("2026-03-11", silent_through, lost: lost)
}

// Bob calls charges once a month. This doesn't complete those days.
pub fn upload_bob_calls() {
  for day in ["2026-01-15", "2026-02-15", "2026-03-15"] {
    expect upload(day, [("bob", charges)], count: 500).status() == 200
  }
}
