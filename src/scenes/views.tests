// Helpers that read what the server shows. Where several routes show the same thing, its helper
// reads them all, and expects them to agree.
import format
import json { Json }
import time { Date }
import server/scenarios { TestClient }
import ../feature { Feature }
import ../model
import ./requests { merchant, team }

// A page size that makes even a short list take several pages.
pub type SmallPage = Int where 1 <= it <= 4

// Follows a list to its end. The path has a query, such as "?limit=1".
pub fn every_page<T: Json + Owned>(reader: TestClient, path: Str) -> List<T> {
  var items = List<T>(), from = ""
  loop {
    page = reader.get("{path}&from={from.percent_encode()}")
    items.append(json.decode<List<T>>(page.json_at("items")))
    if page.json_at("next") == "null" { return items }
    from = page.text_at("next")
  }
}

data FeedItem is Json { retirement: json.RawJson, item: format.Flat<model.Item> }

// A feed has to be the same whoever reads it.
fn feed_of(name: Str) -> List<FeedItem> {
  path = "/merchants/{name}/feed"
  feed = merchant(name).get(path)
  expect team().get(path).body == feed.body
  json.decode<List<FeedItem>>(feed.json_at("items"))
}

// All that a feed shows of a retirement, in order.
pub data Notice is Json {
  id: Text,
  feature: Feature,
  retires_on: Date,
  due_on: Date,
  replacement: Feature,
  alternatives: List<Feature>,
  guidance: Text,
  is_guidance_withheld: Bool,
}

// The retirement at this path, as the team sees it. It has to be the same in their list and its
// report, and in Acme's feed apart from the saved alternatives and any guidance that's withheld.
pub fn notice_at(path: Str) -> Notice {
  shown = team().get(path).body
  expect team().get("/retirements").body.contains(shown)
  expect team().get("{path}/readiness").json_at("retirement") == shown

  notice = json.decode<Notice>(shown)
  guidance = if notice.is_guidance_withheld { "" } else { notice.guidance }
  in_feed = json.encode(Notice { ..notice, guidance })
  expect feed_of("acme").map(entry => Text(entry.retirement.text())).has(in_feed)
  notice
}

// The call that a notice recommends, its guidance, and whether that's withheld from feeds.
pub type Advice = (Text, Text, Bool)

pub fn Notice.advice(self) -> Advice { (@replacement.call, @guidance, @is_guidance_withheld) }

// The items of the feed at this path, each with its retirement's id.
pub fn items_in_feed(reader: TestClient, path: Str) -> List<(Text, model.Item)> {
  every_page<FeedItem>(reader, path)
    .map(entry => (entry.retirement.decode<Notice>().id, entry.item.value))
}

// The items of the team's view at this path, each with its merchant.
pub fn items_in_view(path: Str) -> List<(Text, model.Item)> {
  every_page<model.Contact>(team(), path).map(entry => (entry.merchant, entry.item.value))
}

// The merchant's item for the retirement at this path. It has to be the same in their feed and in
// the team's view, and each has to list it under its own status, and under no other.
pub fn item_of(name: Str, path: Str) -> model.Item {
  (reader, feed) = (merchant(name), "/merchants/{name}/feed")
  listed = items_in_feed(reader, "{feed}?limit=50")
  (id, item) = listed.first_where(entry => path.ends_with(entry.0)) else panic("there's no item")
  for status in ["", "open", "fading", "finished"] {
    is_listed = status.is_empty() or status == item.status
    expect items_in_feed(reader, "{feed}?status={status}").has((id, item)) == is_listed
    expect items_in_view("{path}/merchants?status={status}").has((name, item)) == is_listed
  }

  item
}

// The report on the retirement at this path.
pub fn report_at(path: Str, limit: Int = 50) -> model.Report {
  reply = team().get("{path}/readiness?limit={limit}")
  expect reply.json_at("retirement") == team().get(path).body
  json.decode<model.Report>(reply.body)
}

pub fn days_to_fill(path: Str) -> List<(Date, Int)> {
  report_at(path).days_to_fill.map(entry => (entry.day, entry.merchants))
}

// The item's two forecast dates, or none once it's finished.
pub fn dates_of(item: model.Item) -> List<Text> {
  [item.earliest_finish, item.earliest_finish_if_filled].filter_map(date => date?.text())
}
