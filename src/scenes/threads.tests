// Merchants' threads, and the team's queue of questions.
import json { Json }
import tasks
import server/scenarios { kill, Reply, start, TestClient }
import ../main { with_server }
import ./requests { collector, merchant, retire, team, upload }
import ./setups { charges, intents, shared_item, Who }
import ./views { every_page, SmallPage }

with scenarios

test "a question waits for the team's answer, and only its merchant sees either" {
  with_server(() => {
    (ann, bo, id) = (merchant("ann"), merchant("bo"), shared_item())
    thread = "/merchants/ann/threads/{id}"
    expect ann.post(thread, `{"text":" "}`).status() == 400
    expect ann.post(thread, `{"text":"Do refunds change?"}`).status() == 201
    expect team().get("/unanswered").text_at("items.0.merchant") == "ann"

    expect team().post(thread, `{"text":"No."}`).status() == 201
    expect team().get("/unanswered").int_at("items.size") == 0
    expect ann.get("/merchants/ann/threads").text_at("items.0.last_from") == "team"
    expect ann.get(thread).text_at("items.0.from") == "merchant"
    expect ann.get(thread).text_at("items.1.text") == "No."

    expect bo.get("/merchants/bo/threads/{id}").int_at("items.size") == 0
    for outsider in [bo, collector()] {
      expect outsider.get(thread).status() == 403
      expect outsider.post(thread, `{"text":"Hello"}`).status() == 403
      expect outsider.get("/merchants/ann/threads").status() == 403
      expect outsider.get("/unanswered").status() == 403
    }
  })
}

test "a thread needs an item to start, and outlasts its withdrawal" {
  with_server(() => {
    (ann, cy, id) = (merchant("ann"), merchant("cy"), shared_item())
    question = `{"text":"When?"}`
    expect cy.post("/merchants/cy/threads/{id}", question).status() == 404
    expect cy.get("/merchants/cy/threads/{id}").body == cy.get("/merchants/cy/threads/none").body
    expect ann.post("/merchants/ann/threads/{id}", question).status() == 201

    _ = team().delete("/retirements/{id}")
    expect ann.get("/merchants/ann/feed").int_at("items.size") == 0
    expect team().post("/merchants/ann/threads/{id}", `{"text":"It's off."}`).status() == 201
    expect ann.get("/merchants/ann/threads/{id}").int_at("items.size") == 2
  })
}

test "a merchant can't add to a thread of 1,000 messages, but the team can" {
  set_time_limit(120s)
  with_server(() => {
    (ann, thread) = (merchant("ann"), "/merchants/ann/threads/{shared_item()}")
    for _ in 0..1_000 { expect ann.post(thread, `{"text":"Well?"}`).status() == 201 }
    expect ann.post(thread, `{"text":"Well?"}`).text_at("error") == "thread_full"
    expect team().post(thread, `{"text":"Yes."}`).status() == 201
  })
}

// Until the withdrawal reaches the disk, the item is still found.
test "a thread can't start once its retirement's withdrawal is being saved" {
  with_server(() => {
    (ann, id) = (merchant("ann"), shared_item())
    scenarios.set_disk_fault(:slow(2s))
    statuses = tasks.map_index(2, i => {
      if i == 0 { return team().delete("/retirements/{id}").status() }
      scenarios.wait(1s)
      ann.post("/merchants/ann/threads/{id}", `{"text":"When?"}`).status()
    })

    expect statuses == [204, 404]
    expect ann.get("/merchants/ann/threads").int_at("items.size") == 0
  })
}

// Moves the clock, writes in the merchant's thread, and returns the message's time.
fn write(sender: TestClient, merchant_id: Str, id: Str, after: Duration = 1s) -> Moment {
  scenarios.move_clock(after)
  sent = sender.post("/merchants/{merchant_id}/threads/{id}", `{"text":"Any news?"}`)
  json.decode<Moment>(sent.json_at("sent_at"))
}

data Waiting is Json { merchant: Text, retirement_id: Text, waiting_since: Moment }

fn queue(limit: Int) -> List<Waiting> { every_page<Waiting>(team(), "/unanswered?limit={limit}") }

test "a merchant who asks again keeps their place in the queue" {
  with_server(() => {
    (ann, bob) = (merchant("ann"), merchant("bob"))
    _ = upload("2026-02-10", [("ann", charges), ("bob", charges)])
    id = retire(charges, intents).text_at("id")
    anns = Waiting { merchant: "ann", retirement_id: id, waiting_since: write(ann, "ann", id) }
    bobs = Waiting { merchant: "bob", retirement_id: id, waiting_since: write(bob, "bob", id) }
    _ = write(ann, "ann", id)
    expect queue(limit: 50) == [anns, bobs] and queue(limit: 1) == [anns, bobs]

    kill()
    start([])
    expect queue(limit: 50) == [anns, bobs] and queue(limit: 1) == [anns, bobs]

    _ = write(team(), "ann", id)
    expect queue(limit: 50) == [bobs]
    asked_again = write(ann, "ann", id)
    expect queue(limit: 50) == [bobs, Waiting { ..anns, waiting_since: asked_again }]
  })
}

// Acme asked about a retirement, which the team then withdrew and posted again. The scene is given
// the old id and the new one.
fn with_retirement_posted_again(scene: fn(Str, Str)) {
  with_server(() => {
    _ = upload("2026-03-10", [("acme", charges)])
    old_id = retire(charges, intents).text_at("id")
    _ = write(merchant("acme"), "acme", old_id)
    _ = team().delete("/retirements/{old_id}")
    scene(old_id, retire(charges, intents).text_at("id"))
  })
}

test "a retirement that's posted again has a new thread, and the old one still waits" {
  with_retirement_posted_again((old_id, new_id) => {
    (acme, thread) = (merchant("acme"), "/merchants/acme/threads/{new_id}")
    expect new_id != old_id and acme.get(thread).int_at("items.size") == 0
    scenarios.move_clock(1s)
    expect acme.post(thread, `{"text":"Is it on again?"}`).status() == 201

    expect queue(limit: 50).map(row => row.retirement_id) == [Text(old_id), Text(new_id)]
    for at in 0..2 {
      expect team().get("/unanswered").int_at("items.{at}.message_count") == 1
    }
  })
}

test "guidance and a message may have 4,000 characters, however many bytes those take" {
  longest = "💳".repeat(4_000)
  with_retirement_posted_again((_, id) => {
    acme = merchant("acme")
    _ = write(acme, "acme", id)
    for (text, status) in [(longest, [200, 201]), ("a".repeat(4_001), [400, 400])] {
      corrected = team().patch("/retirements/{id}", json.object().put("guidance", text).finish())
      sent = acme.post("/merchants/acme/threads/{id}", json.object().put("text", text).finish())
      expect corrected.status() == status[0] and sent.status() == status[1]
      expect acme.get("/merchants/acme/feed").text_at("items.0.retirement.guidance") == longest
    }
  })
}

type ItemIndex = Int where 0 <= it < 2

// The clock may stand still between two messages, or be set back.
type Seconds = Int where -1 <= it <= 2

// After each question the team may write in some thread, or the server may crash.
data Turn { who: Who, item: ItemIndex, after: Seconds, then: Event }
type Event = nothing | answer(Who, ItemIndex) | crash

test "the queue goes by each thread's first unanswered message, and then by merchant and item" (
  turns: [Turn; 12],
  limit: SmallPage,
) {
  set_time_limit(5m)
  with_server(() => {
    merchants = Who.all.map(who => merchant(who.name))
    _ = upload("2027-02-10", Who.all.map(who => (who.name, "charges.source")))
    ids = ["charges", "charges.source"].map(name => retire(name, "intents").text_at("id"))

    // When each question that has no answer yet was sent, by merchant and retirement.
    var questions = Map<(Text, Text), List<Moment>>()
    for turn in turns {
      (asker, id) = (turn.who.name, ids[turn.item])
      sent_at = write(merchants[Int(turn.who)], asker, id, after: 1s * turn.after)
      questions.get_or_insert((asker, id), []).push(sent_at)
      match turn.then {
        :nothing => {}
        :answer(who, item) => {
          _ = write(team(), who.name, ids[item])
          _ = questions.swap_remove((who.name, ids[item]))
        }
        :crash => {
          kill()
          start([])
        }
      }

      in_order = questions.map((thread, times) => (times[0], thread)).sorted()
      expect queue(limit) == in_order.map(((waiting_since, thread)) => Waiting {
        merchant: thread.0,
        retirement_id: thread.1,
        waiting_since,
      })
    }
  })
}

fn send_message(sender: TestClient, thread: Str, i: Int) -> Reply {
  body = json.object().put("text", "message {i}").finish()
  sender.with_header("idempotency-key", "key-{i}").post(thread, body)
}

data SavedMessage is Json { from: Text, sent_at: Moment }

test "whatever fails, messages that are sent together are each saved once" {
  set_time_limit(5m)
  with_server(() => {
    (ann, thread) = (merchant("ann"), "/merchants/ann/threads/{shared_item()}")
    senders = [ann, team(), ann]
    replies = simulate(() => tasks.map_index(3, i => send_message(senders[i], thread, i)))
    for i, reply in replies {
      if reply.end is :status(201) { expect ann.get(thread).contains("message {i}") }
    }

    for i, sender in senders { expect send_message(sender, thread, i).status() == 201 }
    expect ann.get(thread).int_at("items.size") == 3
    expect ann.get("/merchants/ann/threads").int_at("items.0.message_count") == 3

    // In whichever order they were saved, Ann waits from her first message after the team's.
    saved = json.decode<List<SavedMessage>>(ann.get(thread).json_at("items"))
    answer = saved.find_where(message => message.from == "team") else panic("it was saved")
    expect queue(limit: 50).map(row => row.waiting_since)
      == saved[answer + 1..].first_items(1).map(message => message.sent_at)
  })
}
