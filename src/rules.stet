// The rules that `State.rules` lists. Each says whether a change keeps to it.
part of state

fn only_team_retires(before: State, after: State, tx: Tx) -> Bool {
  after.retirements.all_changes(before.retirements, (_, _, _) => access.is_by(tx, :team))
}

fn only_team_issues_keys(before: State, after: State, tx: Tx) -> Bool {
  after.keys.all_changes(before.keys, (_, _, _) => access.is_by(tx, :team))
}

// Giving a retirement another feature counts as setting its replacement.
fn new_replacements_stay(before: State, after: State) -> Bool {
  after.retirements.all_new_values(
    before.retirements,
    retirement => (retirement.feature, retirement.replacement),
    ((_, replacement)) => not replacements.is_retired(after.retirements, replacement),
  )
}

// Without this, a withdrawal could bring back the old replacement, beside words about another. It
// leaves out alternatives, since guidance may be rewritten while it's withheld for one of those.
fn replacements_with_new_guidance_stay(before: State, after: State) -> Bool {
  after.retirements.all_new_values(
    before.retirements,
    retirement => (retirement.guidance, retirement.replacement),
    ((guidance, replacement)) => {
      guidance.is_empty() or not replacements.is_retired(after.retirements, replacement)
    },
  )
}

fn usage_is_sound(before: State, after: State, tx: Tx) -> Bool {
  today = time.date(tx.now)
  after.usage.all_changes(before.usage, ((_, merchant, day), _, row) => {
    access.is_by(tx, :collector) and day <= today and (row is none or row?.owner == merchant)
  })
}

fn days_are_sound(before: State, after: State, tx: Tx) -> Bool {
  today = time.date(tx.now)
  after.days.all_changes(before.days, (day, was, coverage) => {
    access.is_by(tx, :collector) and (coverage != :complete or (was is not none and day < today))
  })
}

fn threads_are_private(before: State, after: State, tx: Tx) -> Bool {
  after.threads.all_changes(before.threads, ((merchant, _), _, row) => {
    access.may_write_to(tx, merchant) and row?.owner == merchant
  })
}

fn messages_are_private(before: State, after: State, tx: Tx) -> Bool {
  after.messages.all_changes(before.messages, ((merchant, _, _), was, row) => {
    access.may_write_to(tx, merchant) and row?.owner == merchant and was is none
  })
}

// A thread joins the queue at the time of its change, and keeps that place while it waits. A rule
// can't open a merchant's row as it runs, so this one has no guard.
spec fn keeps_places_in_queue(before: Threads, after: Threads, now: Moment) -> Bool {
  every key: (Text, Text) {
    if place_in_queue(after, key) is some(since) { since == (place_in_queue(before, key) else now) }
  }
}

spec fn place_in_queue(threads: Threads, key: (Text, Text)) -> Moment? {
  stored = try threads.row(key)
  (try stored.read(private_rows.read_as(stored.owner))).waiting_since()
}
