// These tests break each rule in `State.rules` on purpose. The routes never do, so nothing else
// would notice if a rule were weakened or removed.
import ./scenes { feature_named }

const today = Date { year: 2027, month: 3, day: 1 }

fn retirement_of(name: Str, replacement: Str) -> Retirement {
  Retirement {
    feature: feature_named(name),
    retires_on: today,
    replacement: feature_named(replacement),
    guidance: "",
  }
}

fn sample_state() -> State {
  var state = State {}
  state.retirements.put("r1", retirement_of("charges", "intents"))
  state
}

// Returns whether the rules let this caller make this edit to the sample state.
fn is_allowed(rank: Int, make_edit: fn(edit State)) -> Bool {
  before = sample_state()
  var after = copy before, tx = saved_state.fake_tx("someone", today.start_of_day(), rank)
  make_edit(edit after)
  saved_state.run_rules(before, after, edit tx)
  tx.broken_rule is none
}

test "only the team changes retirements" {
  expect is_allowed(Role.team.rank, state => state.retirements.remove("r1"))
  expect not is_allowed(0, state => state.retirements.remove("r1"))
}

test "a replacement is staying when it's set" {
  rank = Role.team.rank
  expect is_allowed(rank, state => state.retirements.put("r2", retirement_of("intents", "orders")))
  expect not is_allowed(rank, state => {
    state.retirements.put("r2", retirement_of("intents", "charges.amount"))
  })
}
