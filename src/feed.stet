// Each merchant's feed of the retirements that their own traffic runs into, and the team's
// view of the same items for one retirement.
import error
import format
import json { Json }
import time { Date }
import server/http { Request, SignedIn }
import server/private_rows { Private }
import server/verbs { Verbs }
import ./access { MerchantId, Team, Viewer }
import ./day_use { DayUse }
import ./feature { Feature }
import ./forecast { Outlook }
import ./histories
import ./judge { Standing }
import ./notices { FeedNotice }
import ./paging { Paged, PageSize }
import ./replacements
import ./rhythm { Status }
import ./state { database, Retirement, State }
import ./usage { Snapshot }

pub fn add_routes(edit router: http.Router<Text>) {
  // These read whole histories, which for years of traffic can take more than a request's usual
  // share of a core.
  router.with(http.Options { slow: :cut }, group => {
    group.read("GET /merchants/:merchant/feed", show_feed)
    group.read("GET /retirements/:id/merchants", show_progress)
  })
}

data Wanted is http.Query {
  status: Status?,
  outlook: Outlook?,
  from: Text = "",
  limit: PageSize = 50,
}

fn Wanted.includes(self, standing: Standing) -> Bool {
  (@status is none or @status == standing.status())
    and (@outlook is none or @outlook == standing.outlook())
}

// An item is judged by its merchant's own traffic, and has any status and outlook that the caller
// asked for.
spec fn is_listed(
  standing: Standing,
  wanted: Wanted,
  state: State,
  merchant: Str,
  retirement: Retirement,
) -> Bool {
  judge.is_judged(standing, state, merchant, retirement)
    and (if wanted.status is some(status) { standing.status() == status })
    and (if wanted.outlook is some(outlook) { standing.outlook() == outlook })
}

// The only reasons to show no item: the merchant has never used the feature, or the caller asked
// for another status or outlook.
spec fn is_left_out(wanted: Wanted, state: State, merchant: Str, retirement: Retirement) -> Bool {
  not usage.has_used(state, merchant, retirement.feature) or any standing: Standing {
    judge.is_judged(standing, state, merchant, retirement)
      and ((wanted.status is some(status) and standing.status() != status)
        or (wanted.outlook is some(outlook) and standing.outlook() != outlook))
  }
}

data Item is Json { retirement: FeedNotice, standing: format.Flat<Standing> }

// A proof doesn't know which rows a page visits, so only tests show that it skips none.
fn show_feed(
  caller: SignedIn<Text>,
  request: Request,
  merchant: MerchantId,
  wanted: Wanted,
) -> Paged<Item> {
  database.read(request, state => {
    viewer = access.viewer_for(caller, merchant)
    var cache = histories.Cache(state)
    soonest_first = state.retirements.all_by(it => it.date)
    Paged(soonest_first.page<Item>(wanted.from, wanted.limit, (id, retirement) => {
      item_for(edit cache, viewer, wanted, id, retirement)
    }))
  })
}

// Returns none if this retirement doesn't belong in the feed.
fn item_for(
  edit cache: histories.Cache,
  viewer: Viewer,
  wanted: Wanted,
  id: Str,
  retirement: Retirement,
) -> Item? {
  spec state = (old cache).snapshot.state
  spec merchant = viewer.merchant()
  claim identical(cache.snapshot, old cache.snapshot)
  claim if result is some(item) {
    item.retirement == notices.for_feed(state.retirements, id, retirement)
      and item.retirement.terms.value.id == id
      and item.retirement.terms.value.feature == retirement.feature
      and replacements.is_staying(state.retirements, item.retirement.terms.value.replacement)
      and is_listed(item.standing.value, wanted, state, merchant, retirement)
  } else {
    is_left_out(wanted, state, merchant, retirement)
  }

  // Guidance is shown just while the replacement and every saved alternative are staying.
  spec is_current = notices.is_guidance_current(state.retirements, retirement)
  claim if result is some(item) {
    item.retirement.guidance == if is_current { retirement.guidance } else { "" }
  }

  // A merchant is never offered an alternative that's itself going away.
  claim if result is some(item) {
    every offered in item.retirement.terms.value.alternatives {
      replacements.is_staying(state.retirements, offered)
    }
  }

  history = cache.history_of(viewer, retirement.feature)
  standing = try judge.standing_of(cache.snapshot, viewer.merchant(), retirement, history)
  if not wanted.includes(standing) { return none }
  notice = notices.for_feed(cache.snapshot.state.retirements, id, retirement)
  Item { retirement: notice, standing: format.Flat(standing) }
}

pub data Progress is Json { merchant: Text, standing: format.Flat<Standing> }

// Each page looks at `limit` of the call's merchants, so that its cost is bounded. It's short if
// some of them don't use the field, or have another status or outlook.
fn show_progress(team: Team, request: Request, id: Str, wanted: Wanted) -> Paged<Progress> {
  database.read(request, state => {
    retirement = error.found(state.retirements.get(id))
    snapshot = Snapshot(state)
    merchants = usage.callers_of(state, team, retirement.feature.call, wanted.from, wanted.limit)
    items = merchants.filter_map(merchant => {
      progress_of(snapshot, access.viewer_for(team.caller, merchant), wanted, retirement)
    })

    Paged { items, next: if merchants.size == wanted.limit { merchants.last() } else { none } }
  })
}

// Returns none if this merchant doesn't belong in the team's view.
fn progress_of(
  snapshot: Snapshot,
  viewer: Viewer,
  wanted: Wanted,
  retirement: Retirement,
) -> Progress? {
  spec merchant = viewer.merchant()
  claim if result is some(progress) {
    progress.merchant == merchant
      and is_listed(progress.standing.value, wanted, snapshot.state, merchant, retirement)
  } else {
    is_left_out(wanted, snapshot.state, merchant, retirement)
  }

  history = histories.read_one(snapshot, viewer, retirement.feature)
  standing = try judge.standing_of(snapshot, viewer.merchant(), retirement, history)
  if not wanted.includes(standing) { return none }
  Progress { merchant: viewer.merchant(), standing: format.Flat(standing) }
}

// Adding, changing or removing another merchant's usage makes no difference to what a feed shows
// for any retirement. Nothing calls this. `fails nothing` rules out a refusal that could give it
// away.
pub fn hides_other_merchants(
  edit state: State,
  viewer: Viewer,
  wanted: Wanted,
  id: Str,
  retirement: Retirement,
  key: (Text, Text, Date),
  row: Private<DayUse>?,
) -> ProofOnly<Bool> fails nothing {
  claim result

  if key.1 == viewer.merchant() { return proof_only(true) }
  var cache = histories.Cache(state)
  before = item_for(edit cache, viewer, wanted, id, retirement)
  spec was = state
  if row is some(stored) { state.usage.put(key, stored) } else { state.usage.remove(key) }
  var new_cache = histories.Cache(state)
  after = item_for(edit new_cache, viewer, wanted, id, retirement)
  proof judge.is_judged_by_own_rows(was, state, viewer.merchant(), retirement)
  proof_only(identical(before, after))
}

// Alternatives make no difference to whether a feed has an item, or to how it's judged. The two
// states may differ in anything about a retirement but its feature and date, so this covers the
// other retirements' alternatives too. Nothing calls this.
pub fn ignores_alternatives(
  one: State,
  other: State,
  viewer: Viewer,
  wanted: Wanted,
  id: Str,
  retirement: Retirement,
  alternatives: List<Feature>,
) -> ProofOnly<Bool> fails nothing {
  proved require identical(one.usage, other.usage) and identical(one.days, other.days)
  proved require every any_id: Text {
    one.retirements.row(any_id)?.feature == other.retirements.row(any_id)?.feature
      and one.retirements.row(any_id)?.retires_on == other.retirements.row(any_id)?.retires_on
  }

  claim result

  var cache = histories.Cache(one), other_cache = histories.Cache(other)
  before = item_for(edit cache, viewer, wanted, id, retirement)
  changed = Retirement { ..retirement, alternatives }
  after = item_for(edit other_cache, viewer, wanted, id, changed)
  prove every day: Date {
    replacements.is_due_on(day, other.retirements, changed)
      == replacements.is_due_on(day, other.retirements, retirement)
  }

  proof judge.is_judged_by_own_rows(one, other, viewer.merchant(), retirement)
  proof_only(identical(before?.standing, after?.standing))
}
