// These tests break each rule in `State.rules` on purpose. The routes never do, so nothing else
// would notice if a rule were weakened or removed.
import ./access { Role }
import ./scenes/requests { feature_named }

const today = Date { year: 2027, month: 3, day: 1 }
const yesterday = Date { year: 2027, month: 2, day: 28 }
const tomorrow = Date { year: 2027, month: 3, day: 2 }

fn retirement_of(name: Str, replacement: Str) -> Retirement {
  Retirement {
    feature: feature_named(name),
    retires_on: today,
    replacement: feature_named(replacement),
    guidance: "",
  }
}

fn sample_state() -> State {
  var state = State {}
  state.retirements.put("r1", retirement_of("charges", "intents"))
  state.retirements.put("r8", retirement_of("plans", "prices"))
  state.retirements.put("r9", retirement_of("prices", "rates"))
  for day in [yesterday, today] { state.days.put(day, :partial) }
  add_message(edit state, 0)
  state
}

// Returns whether the rules let this caller make this edit to the sample state.
fn is_allowed(rank: Int, user_id: Str = "someone", make_edit: fn(edit State)) -> Bool {
  before = sample_state()
  var after = copy before, tx = saved_state.fake_tx(user_id, today.start_of_day(), rank)
  make_edit(edit after)
  saved_state.run_rules(before, after, edit tx)
  tx.broken_rule is none
}

test "only the team changes retirements" {
  expect is_allowed(Role.team.rank, state => state.retirements.remove("r1"))
  expect not is_allowed(0, state => state.retirements.remove("r1"))
}

test "a replacement is staying when it's set" {
  rank = Role.team.rank
  expect is_allowed(rank, state => state.retirements.put("r2", retirement_of("intents", "orders")))
  expect not is_allowed(rank, state => {
    state.retirements.put("r2", retirement_of("intents", "charges.amount"))
  })
}

test "a retirement can't be moved to its own replacement, which would make a circle" {
  rank = Role.team.rank
  expect is_allowed(rank, state => state.retirements.put("r1", retirement_of("tokens", "intents")))
  expect not is_allowed(rank, state => {
    state.retirements.put("r1", retirement_of("intents", "intents"))
  })
}

fn rewrite(edit state: State, id: Str) {
  _ = state.retirements.update(id, retirement => { retirement.guidance = "Move soon" })
}

test "guidance is only written for a replacement that's staying" {
  expect is_allowed(Role.team.rank, state => rewrite(edit state, "r9"))
  expect not is_allowed(Role.team.rank, state => rewrite(edit state, "r8"))
}

fn add_use(edit state: State, day: Date, owner: Str = "ann") {
  state.usage.put(("charges", "ann", day), Private(owner, DayUse(1, Map())))
}

test "only the collector changes usage, of days that have begun" {
  rank = Role.collector.rank
  expect is_allowed(rank, state => add_use(edit state, today))
  expect not is_allowed(rank, state => add_use(edit state, tomorrow))
  expect not is_allowed(rank, state => add_use(edit state, today, owner: "bo"))
  expect not is_allowed(Role.team.rank, state => add_use(edit state, today))
}

test "only the collector completes a day, once it has data and is over" {
  rank = Role.collector.rank
  expect is_allowed(rank, state => state.days.put(yesterday, :complete))
  expect not is_allowed(rank, state => state.days.put(today, :complete))
  expect not is_allowed(rank, state => state.days.put(yesterday.with_day(1), :complete))
  expect not is_allowed(Role.team.rank, state => state.days.put(yesterday, :complete))
}

test "only the team changes keys" {
  key = MerchantKey { hash: "00", issued_at: Moment.epoch() }
  expect is_allowed(Role.team.rank, state => state.keys.put(("ann", "k1"), key))
  expect not is_allowed(Role.collector.rank, state => state.keys.put(("ann", "k1"), key))
}

fn add_message(edit state: State, place: Int, text: MessageText = "Why?", owner: Str = "ann") {
  message = Message { from: :merchant, author: "", text, sent_at: Moment.epoch() }
  state.messages.put(("ann", "r1", place), Private(owner, message))
}

fn add_thread(edit state: State, owner: Str = "ann") {
  thread = Thread {
    feature: feature_named("charges"),
    message_count: 1,
    last_from: :merchant,
    last_sent_at: Moment.epoch(),
  }

  state.threads.put(("ann", "r1"), Private(owner, thread))
}

test "a thread that was saved without its first question's time waits from its latest" {
  last_sent_at = today.start_of_day()
  thread = Thread {
    feature: feature_named("charges"),
    message_count: 3,
    last_from: :merchant,
    last_sent_at,
  }

  expect thread.waiting_since() == last_sent_at
  expect Thread { ..thread, last_from: :team }.waiting_since() is none
}

test "only its merchant and the team add to a thread" {
  rank = Role.merchant.rank
  expect is_allowed(rank, "merchant:ann", state => add_thread(edit state))
  expect is_allowed(Role.team.rank, state => add_thread(edit state))
  expect not is_allowed(rank, "merchant:bo", state => add_thread(edit state))
  expect not is_allowed(rank, "merchant:ann", state => add_thread(edit state, owner: "bo"))
}

test "only its merchant and the team add a message, which then stays" {
  rank = Role.merchant.rank
  expect is_allowed(rank, "merchant:ann", state => add_message(edit state, 1))
  expect not is_allowed(rank, "merchant:bo", state => add_message(edit state, 1))
  expect not is_allowed(Role.team.rank, state => add_message(edit state, 1, owner: "bo"))
  expect not is_allowed(Role.team.rank, state => add_message(edit state, 0, text: "Edited"))
  expect not is_allowed(Role.team.rank, state => state.messages.remove(("ann", "r1", 0)))
}
