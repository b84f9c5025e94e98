// Private threads between one merchant and the migration team, one for each item.
import error
import format
import json { Json }
import server/http { Created, Reply, Request, Response, SignedIn }
import server/private_rows { Private }
import server/verbs { Verbs }
import ./access { MerchantId, Team, Viewer }
import ./feature { Feature }
import ./paging { Paged, Paging }
import ./state { database, Message, MessageText, Side, State, Thread }
import ./usage

pub fn add_routes(edit router: http.Router<Text>) {
  router.read("GET /merchants/:merchant/threads", list_threads)
  router.read("GET /merchants/:merchant/threads/:id", list_messages)
  router.write("POST /merchants/:merchant/threads/:id", add_message)
  router.read("GET /unanswered", list_unanswered)
}

// This limits what one merchant can store. The team can still answer in a full thread.
const max_messages = 1_000

// A thread starts on an item in the merchant's feed, and then outlasts it, so that withdrawing a
// retirement doesn't cut off a question. Any other id gets 404, whether or not it's a retirement's.
fn subject_of(state: State, viewer: Viewer, id: Str) -> Feature {
  if state.threads.get((viewer.merchant(), id)) is some(thread) {
    return viewer.open(thread).feature
  }

  feature = error.found(state.retirements.get(id)).feature
  if not usage.has_any_use(state, viewer, feature) { fail error.not_found() }
  feature
}

data MessageReply is Json { from: Side, text: Text, sent_at: Moment }

fn reply_of(message: Message) -> MessageReply {
  MessageReply { from: message.from, text: message.text, sent_at: message.sent_at }
}

data NewMessage is Json { text: MessageText }

fn add_message(
  caller: SignedIn<Text>,
  request: Request,
  merchant: MerchantId,
  id: Str,
  new: NewMessage,
) -> Response {
  // This may go through the merchant's whole history, so other writers mustn't wait for it.
  viewer = access.viewer_for(caller, merchant)
  feature = database.read(request, state => subject_of(state, viewer, id))
  database.write(request, caller, (state, tx) => {
    access.permit_writing_to(tx, merchant)
    previous: Thread? = state.threads.get((merchant, id)).map(stored => copy viewer.open(stored))
    earlier = previous?.message_count else 0
    if earlier == 0 and not state.retirements.has(id) { fail error.not_found() }
    if viewer.side is :merchant and earlier >= max_messages {
      fail error.conflict("this thread is full", code: "thread_full")
    }

    message = Message { from: viewer.side, author: tx.user_id, text: new.text, sent_at: tx.now }
    thread = Thread {
      feature,
      message_count: earlier + 1,
      last_from: viewer.side,
      last_sent_at: tx.now,
      first_unanswered_at: if viewer.side is :merchant {
        previous?.waiting_since() else tx.now
      } else {
        none
      },
    }

    state.messages.insert((merchant, id, earlier), Private(merchant, message))
    state.threads.put((merchant, id), Private(merchant, thread))
    Created(reply_of(message)).respond()
  })
}

fn list_messages(
  caller: SignedIn<Text>,
  request: Request,
  merchant: MerchantId,
  id: Str,
  paging: Paging,
) -> Paged<MessageReply> {
  database.read(request, state => {
    viewer = access.viewer_for(caller, merchant)
    _ = subject_of(state, viewer, id)
    oldest_first = state.messages.all().under((merchant, id))
    Paged(
      oldest_first.page<MessageReply>(
        paging.from,
        paging.limit,
        (_, stored) => reply_of(viewer.open(stored)),
      )
    )
  })
}

data ThreadReply is Json {
  merchant: Text,
  retirement_id: Text,
  feature: Feature,
  message_count: Int,
  last_from: Side,
  last_sent_at: Moment,
}

fn summary_of(viewer: Viewer, id: Str, stored: Private<Thread>) -> ThreadReply {
  Thread { feature, message_count, last_from, last_sent_at, .. } = viewer.open(stored)
  ThreadReply {
    merchant: viewer.merchant(),
    retirement_id: id,
    feature,
    message_count,
    last_from,
    last_sent_at,
  }
}

fn list_threads(
  caller: SignedIn<Text>,
  request: Request,
  merchant: MerchantId,
  paging: Paging,
) -> Paged<ThreadReply> {
  database.read(request, state => {
    viewer = access.viewer_for(caller, merchant)
    threads = state.threads.all().under(merchant)
    Paged(
      threads.page<ThreadReply>(
        paging.from,
        paging.limit,
        ((_, id), stored) => summary_of(viewer, id, stored),
      )
    )
  })
}

data Unanswered is Json { thread: format.Flat<ThreadReply>, waiting_since: Moment }

fn list_unanswered(team: Team, request: Request, paging: Paging) -> Paged<Unanswered> {
  database.read(request, state => {
    oldest_first = state.threads.all_by(it => it.unanswered)
    Paged(oldest_first.page<Unanswered>(paging.from, paging.limit, ((merchant, id), stored) => {
      viewer = access.viewer_for(team.caller, merchant)
      waiting_since = viewer.open(stored).waiting_since() else panic("it's in the queue")
      Unanswered { thread: format.Flat(summary_of(viewer, id, stored)), waiting_since }
    }))
  })
}
