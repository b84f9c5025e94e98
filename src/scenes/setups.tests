// The names and starting points that several files of scenes share.
import ./requests { retire, upload }

pub const charges = "POST /v1/charges"
pub const checkout = "POST /v1/checkout"
pub const intents = "POST /v1/intents"
pub const invoices = "POST /v1/invoices"
pub const links = "POST /v1/links"
pub const orders = "POST /v1/orders"

// Some names begin with others, so that a walk which runs past its own rows is noticed.
pub type Who = an | ann | bo

// Puts an item in Ann's and Bo's feeds, and returns its retirement's id.
pub fn shared_item() -> Text {
  _ = upload("2027-02-10", [("ann", "charges"), ("bo", "charges")])
  retire("charges", "intents").text_at("id")
}
