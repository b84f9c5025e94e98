// The names and starting points that several files of scenes share.
import ../main { with_server }
import ./requests { path_of, retire, upload }

pub const charges = "POST /v1/charges"
pub const checkout = "POST /v1/checkout"
pub const intents = "POST /v1/intents"
pub const invoices = "POST /v1/invoices"
pub const links = "POST /v1/links"
pub const orders = "POST /v1/orders"

pub const to_orders = `{"replacement":{"call":"POST /v1/orders"}}`

// Some names begin with others, so that a walk which runs past its own rows is noticed.
pub type Who = an | ann | bo

// Puts an item in Ann's and Bo's feeds, and returns its retirement's id.
pub fn shared_item() -> Text {
  _ = upload("2027-02-10", [("ann", "charges"), ("bo", "charges")])
  retire("charges", "intents").text_at("id")
}

pub const small_shops = "Small shops should move to checkout"

// Acme uses charges, which was retired in favor of intents, or else links or `second`. Then
// checkout was retired too. The scene is given the paths of those two retirements.
pub fn with_checkout_retired(second: Str = checkout, scene: fn(Str, Str)) {
  with_server(() => {
    _ = upload("2026-02-10", [("acme", charges)])
    first = path_of(retire(charges, intents, "2026-05-01", small_shops, [links, second]))
    scene(first, path_of(retire(checkout, "POST /v1/pages")))
  })
}
