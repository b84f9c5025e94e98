// The team's report on one retirement: who will be ready by its date, and what holds the rest up.
import backoff
import error
import format
import json { Json }
import time { Date, DayNumber }
import server/http
import server/store
import server/verbs { Verbs }
import ./access { Team }
import ./feed { Progress }
import ./forecast { Outlook, Span }
import ./histories
import ./judge
import ./paging { PageSize }
import ./retirements { TeamNotice }
import ./rhythm { Days, Status }
import ./state { database, Retirement }
import ./usage { Snapshot }

pub fn add_routes(edit router: http.Router<Text>) {
  // A report reads every caller's whole history, in time slices, so uploads go on beside it. Such
  // work may take 40 times `cpu` in all, which lets it use the request's 30 s.
  router.with(http.Options { cpu: 1s }, group => {
    group.read("GET /retirements/:id/readiness", show)
  })
}

data ListSize is http.Query { limit: PageSize = 50 }

data DayToFill is Json { day: Date, merchants: Int }

data Report {
  retirement: TeamNotice,
  latest_complete_day: Date?,
  merchants: Int,
  by_status: Map<Text, Int>,
  by_outlook: Map<Text, Int>,
  earliest_finish: Date?,
  to_contact: List<Progress>,
  days_to_fill: List<DayToFill>,
  days_in_gaps: List<DayToFill>,
}

Report is Json { writes_null = true }

// A report is one read, so it sees one moment. The store ends a long read when it compacts its
// files, and the report then starts again from a new moment. `database.read` would end the whole
// request instead.
fn show(team: Team, id: Str, size: ListSize) -> Report {
  backoff.retry(() => read_report(team, id, size.limit))
}

fn read_report(team: Team, id: Str, limit: PageSize) -> Report {
  store.read_state(database.state(), state => {
    retirement = error.found(state.retirements.get(id))
    notice = retirements.team_notice_of(state.retirements, id, retirement)
    snapshot = Snapshot(state)
    var gaps = Cover {}
    merchants = usage.callers_of(state, team, retirement.feature.call, after: "", limit: none)
    items = items_of(snapshot, team, retirement, merchants, edit gaps)
    report_on(notice, items, gaps, snapshot.complete, limit)
  })
}

// Adds each unfinished item's longest gaps to `gaps`, while its history is at hand.
//
// A proof doesn't know which row a walk with a limit finds, so only tests show that `merchants` has
// each of the call's merchants once.
fn items_of(
  snapshot: Snapshot,
  team: Team,
  retirement: Retirement,
  merchants: [Text],
  edit gaps: Cover,
) -> List<Progress> {
  claim if succeeds {
    result.map(item => item.merchant)
      == merchants.filter(merchant => usage.has_used(snapshot.state, merchant, retirement.feature))
  }

  claim if succeeds {
    every item in result {
      judge.is_judged(item.standing.value, snapshot.state, item.merchant, retirement)
    }
  }

  merchants.filter_map(merchant => {
    viewer = access.viewer_for(team.caller, merchant)
    history = histories.read_one(snapshot, viewer, retirement.feature)
    standing = try judge.standing_of(snapshot, merchant, retirement, history)
    item = Progress { merchant, standing: format.Flat(standing) }
    if item.status() is not :finished {
      gaps.add_gaps(history.days, item.standing.value.assessment.value.longest_gap_days)
    }

    item
  })
}

fn report_on(
  take retirement: TeamNotice,
  items: [Progress],
  gaps: Cover,
  complete: Days,
  limit: PageSize,
) -> Report {
  // The limit cuts no count.
  claim result.merchants == items.size
  claim every status: Status {
    result.by_status.get(status.name) == items.count(item => item.status() == status)
  }

  claim every outlook: Outlook {
    result.by_outlook.get(outlook.name) == items.count(item => item.forecast().outlook == outlook)
  }

  claim every item in items {
    if item.forecast().earliest_finish is some(day) {
      result.earliest_finish is some(latest) and day <= latest
    }
  }

  claim result.earliest_finish is none
    or any item in items { item.forecast().earliest_finish == result.earliest_finish }

  var to_fill = Cover {}
  for span in items.filter_map(item => item.span_to_fill()) { to_fill.add(span) }
  Report {
    retirement,
    latest_complete_day: complete.last().map(day => Date.from_day_number(day)),
    merchants: items.size,
    by_status: Map.of(
      Status.all,
      status => (Text(status.name), items.count(item => item.status() == status)),
    ),
    by_outlook: Map.of(
      Outlook.all,
      outlook => (Text(outlook.name), items.count(item => item.forecast().outlook == outlook)),
    ),
    earliest_finish: items.filter_map(item => item.forecast().earliest_finish).max(),
    to_contact: in_order_of_contact(items).first_items(limit),
    days_to_fill: to_fill.lost_days(complete).first_items(limit),
    days_in_gaps: gaps.lost_days(complete).first_items(limit),
  }
}

// The sort is stable, so ties stay in the order of the team's view.
fn in_order_of_contact(items: [Progress]) -> List<Progress> {
  var unfinished = items.filter(item => item.status() is not :finished)
  unfinished.sort_by(item => (item.status() is :fading, -item.standing.value.recent_count))
  unfinished
}

// How many spans cover each day. There can be millions of spans, so they aren't kept.
type Cover {
  // How many more spans cover the next day than this one.
  changes: Map<DayNumber, Int> = Map(),
}

fn Cover.add(edit self, span: Span) {
  @changes.get_or_insert(span.after, 0) += 1
  @changes.get_or_insert(span.through, 0) -= 1
}

// Adds each gap between these uses that has this many days.
fn Cover.add_gaps(edit self, uses: [DayNumber], length: Int) {
  if length == 0 { return }
  for i in 1..uses.size {
    if uses[i] - uses[i - 1] - 1 == length {
      @add(Span { after: uses[i - 1], through: uses[i] - 1 })
    }
  }
}

// The lost days that are covered, by the most spans first and then oldest first. A span can be
// centuries long, so this goes through the days once, and not once for each merchant.
fn Cover.lost_days(self, complete: Days) -> List<DayToFill> {
  latest = complete.last() else return []
  earliest = @changes.keys().min() else return []
  completed = Set.of(complete)
  var needed = List<DayToFill>(), merchants = 0
  for day in earliest + 1..latest {
    merchants += (@changes.get(day - 1) else 0)
    if merchants > 0 and not completed.has(day) {
      needed.push(DayToFill { day: Date.from_day_number(day), merchants })
    }
  }

  needed.sort_by(entry => -entry.merchants)
  needed
}
