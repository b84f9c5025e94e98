// Runs the built server with three years of the largest rows, which take seconds to go through.
import json
import time { Date }
import web
import ./built { Row }

// Ann sends the same fields each day, and `source` on just one, in the middle.
fn upload_history() {
  usual = Map.of_pairs(List.filled_by(999, i => (i.zero_pad(200), 1)))
  days = Date { year: 2023, month: 1, day: 1 }.through(Date { year: 2025, month: 12, day: 31 })
  for at, day in days {
    var fields = copy usual
    if at == days.size / 2 { fields["source"] = 1 }
    built.upload_day(day, [Row { merchant: "ann", call: "charges", fields }])
  }
}

// Retires the call or its field, and returns the status of a first question about that.
fn ask_about(ann: web.Client, field: Str?) -> Int {
  thread: Url = "/merchants/ann/threads/{built.retire("charges", field)}"
  question = json.object().put("text", "What do I change?").finish()
  reply = ann.send(thread, web.Request { method: "POST", body: :json(question) })
  :response(response) = reply else panic("there was no reply")
  response.status
}

fn main() {
  server = built.start()
  upload_history()
  ann = built.merchant("ann")
  if ask_about(ann, none) != 201 or ask_about(ann, "source") != 201 {
    panic("Ann can't ask about her item")
  }

  if ask_about(ann, "unused") != 404 { panic("Ann isn't told that she has no such item") }
  built.stop(server)
}
