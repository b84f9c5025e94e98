// Helpers that read what the server shows. Where several routes show the same thing, its helper
// reads them all, and expects them to agree.
import json { Json }
import server/scenarios { TestClient }

// A page size that makes even a short list take several pages.
pub type SmallPage = Int where 1 <= it <= 4

// Follows a list to its end. The path has a query, such as "?limit=1".
pub fn every_page<T: Json + Owned>(reader: TestClient, path: Str) -> List<T> {
  var items = List<T>(), from = ""
  loop {
    page = reader.get("{path}&from={from.percent_encode()}")
    items.append(json.decode<List<T>>(page.json_at("items")))
    if page.json_at("next") == "null" { return items }
    from = page.text_at("next")
  }
}
