// The team's report on one retirement: who will be ready by its date, and what holds the rest up.
import backoff
import error
import format
import json { Json }
import time { Date, DayNumber }
import server/http
import server/store
import server/verbs { Verbs }
import ./access { Team }
import ./feed { Progress }
import ./forecast { Outlook, Span }
import ./histories
import ./judge { Standing }
import ./notices { TeamNotice }
import ./paging { PageSize }
import ./rhythm { Days, Status }
import ./state { database, Retirement }
import ./usage { Snapshot }

pub fn add_routes(edit router: http.Router<Text>) {
  // A report reads every caller's whole history, in time slices, so uploads go on beside it. Such
  // work may take 40 times `cpu` in all, which lets it use the request's 30 s.
  router.with(http.Options { cpu: 1s }, group => {
    group.read("GET /retirements/:id/readiness", show)
  })
}

data ListSize is http.Query { limit: PageSize = 50 }

data LostDay is Json { day: Date, merchants: Int }

data Report {
  retirement: TeamNotice,
  latest_complete_day: Date?,
  merchants: Int,
  by_status: Map<Text, Int>,
  by_outlook: Map<Text, Int>,
  earliest_finish: Date?,
  to_contact: List<Progress>,
  days_to_fill: List<LostDay>,
  days_in_gaps: List<LostDay>,
}

Report is Json { writes_null = true }

// A report is one read, so it sees one moment. The store ends a long read when it compacts its
// files, and the report then starts again from a new moment. `database.read` would end the whole
// request instead.
fn show(team: Team, id: Str, size: ListSize) -> Report {
  backoff.retry(() => read_report(team, id, size.limit))
}

fn read_report(team: Team, id: Str, limit: PageSize) -> Report {
  store.read_state(database.state(), state => {
    retirement = error.found(state.retirements.get(id))
    notice = notices.for_team(state.retirements, id, retirement)
    snapshot = Snapshot(state)
    merchants = usage.callers_of(state, team, retirement.feature.call, after: "", limit: none)
    report_on(notice, survey_of(snapshot, team, retirement, merchants), snapshot.complete, limit)
  })
}

data Item { merchant: Text, standing: Standing }

// All that a report keeps of the histories, which are too large to keep themselves. `gaps` has the
// longest gaps of each unfinished item.
data Survey { items: List<Item> = [], gaps: Cover = Cover {} }

// A proof doesn't know which row a walk with a limit finds, so only tests show that `merchants` has
// each of the call's merchants once.
fn survey_of(snapshot: Snapshot, team: Team, retirement: Retirement, merchants: [Text]) -> Survey {
  claim if succeeds {
    result.items.map(item => item.merchant)
      == merchants.filter(merchant => usage.has_used(snapshot.state, merchant, retirement.feature))
  }

  claim if succeeds {
    every item in result.items {
      judge.is_judged(item.standing, snapshot.state, item.merchant, retirement)
    }
  }

  var survey = Survey {}
  for merchant in merchants {
    viewer = access.viewer_for(team.caller, merchant)
    history = histories.read_one(snapshot, viewer, retirement.feature)
    standing = judge.standing_of(snapshot, merchant, retirement, history) else continue
    survey.items.push(Item { merchant, standing })
    if standing.status() is not :finished {
      survey.gaps.add_gaps(history.days, standing.assessment().longest_gap_days)
    }
  }

  survey
}

fn report_on(
  take retirement: TeamNotice,
  survey: Survey,
  complete: Days,
  limit: PageSize,
) -> Report {
  // The limit cuts no count.
  claim result.merchants == survey.items.size
  claim every status: Status {
    result.by_status.get(status.name)
      == survey.items.count(item => item.standing.status() == status)
  }

  claim every outlook: Outlook {
    result.by_outlook.get(outlook.name)
      == survey.items.count(item => item.standing.outlook() == outlook)
  }

  claim every item in survey.items {
    if item.standing.forecast().earliest_finish is some(day) {
      result.earliest_finish is some(latest) and day <= latest
    }
  }

  claim result.earliest_finish is none or any item in survey.items {
    item.standing.forecast().earliest_finish == result.earliest_finish
  }

  Survey { items, gaps } = survey
  Report {
    retirement,
    latest_complete_day: complete.last().map(day => Date.from_day_number(day)),
    merchants: items.size,
    by_status: Map.of(
      Status.all,
      status => (Text(status.name), items.count(item => item.standing.status() == status)),
    ),
    by_outlook: Map.of(
      Outlook.all,
      outlook => (Text(outlook.name), items.count(item => item.standing.outlook() == outlook)),
    ),
    earliest_finish: items.filter_map(item => item.standing.forecast().earliest_finish).max(),
    to_contact: first_to_contact(items, limit),
    days_to_fill: spans_to_fill(items).lost_days(complete).first_items(limit),
    days_in_gaps: gaps.lost_days(complete).first_items(limit),
  }
}

// The sort is stable, so ties stay in the order of the team's view.
fn first_to_contact(items: [Item], limit: PageSize) -> List<Progress> {
  var unfinished = items.filter(item => item.standing.status() is not :finished)
  unfinished.sort_by(item => (item.standing.status() is :fading, -item.standing.recent_count))
  unfinished.first_items(limit)
    .map(item => Progress { merchant: item.merchant, standing: format.Flat(item.standing) })
}

fn spans_to_fill(items: [Item]) -> Cover {
  var cover = Cover {}
  for Item { standing, .. } in items {
    last_used = standing.assessment().last_used
    if standing.forecast().span_to_fill(last_used) is some(span) { cover.add(span) }
  }

  cover
}

// How many spans cover each day. There can be millions of spans, so they aren't kept.
type Cover {
  // How many more spans cover the next day than this one.
  changes: Map<DayNumber, Int> = Map(),
}

fn Cover.add(edit self, span: Span) {
  @changes.get_or_insert(span.after, 0) += 1
  @changes.get_or_insert(span.through, 0) -= 1
}

// Adds each gap between these uses that has this many days.
fn Cover.add_gaps(edit self, uses: [DayNumber], length: Int) {
  if length == 0 { return }
  for i in 1..uses.size {
    if uses[i] - uses[i - 1] - 1 == length {
      @add(Span { after: uses[i - 1], through: uses[i] - 1 })
    }
  }
}

// The lost days that are covered, by the most spans first and then oldest first. A span can be
// centuries long, so this goes through the days once, and not once for each merchant.
fn Cover.lost_days(self, complete: Days) -> List<LostDay> {
  latest = complete.last() else return []
  earliest = @changes.keys().min() else return []
  completed = Set.of(complete)
  var lost = List<LostDay>(), merchants = 0
  for day in earliest + 1..latest {
    merchants += (@changes.get(day - 1) else 0)
    if merchants > 0 and not completed.has(day) {
      lost.push(LostDay { day: Date.from_day_number(day), merchants })
    }
  }

  lost.sort_by(entry => -entry.merchants)
  lost
}
