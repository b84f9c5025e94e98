// Each merchant's feed of the retirements that their own traffic runs into, and the team's
// view of the same items for one retirement.
import error
import format
import json { Json }
import time { Date }
import server/http { Request, SignedIn }
import server/private_rows { Private }
import server/verbs { Verbs }
import ./access { MerchantId, Team, Viewer }
import ./feature { Feature }
import ./paging { Paged, PageSize }
import ./replacements
import ./retirements { Notice }
import ./rhythm { Status }
import ./state { database, DayUse, Retirement, State }
import ./usage { Judge, Standing }

pub fn add_routes(edit router: http.Router<Text>) {
  // These read whole histories, which for years of traffic can take more than a request's usual
  // share of a core.
  router.with(http.Options { slow: :cut }, group => {
    group.read("GET /merchants/:merchant/feed", show_feed)
    group.read("GET /retirements/:id/merchants", show_progress)
  })
}

pub data Wanted is http.Query { status: Status?, from: Text = "", limit: PageSize = 50 }

fn Wanted.includes(self, standing: Standing) -> Bool {
  @status is none or @status == standing.assessment.value.status
}

// An item is judged by its merchant's own traffic, and has any status that the caller asked for.
spec fn is_listed(
  standing: Standing,
  wanted: Wanted,
  state: State,
  merchant: Str,
  feature: Feature,
) -> Bool {
  usage.is_judged(standing, state, merchant, feature)
    and if wanted.status is some(status) { standing.assessment.value.status == status }
}

// The only reasons to show no item: the merchant has never used the feature, or the caller asked
// for another status.
spec fn is_left_out(wanted: Wanted, state: State, merchant: Str, feature: Feature) -> Bool {
  not usage.has_used(state, merchant, feature)
    or (wanted.status is some(status) and any standing: Standing {
      usage.is_judged(standing, state, merchant, feature)
        and standing.assessment.value.status != status
    })
}

data Item is Json { retirement: Notice, standing: format.Flat<Standing> }

// A proof doesn't know which rows a page visits, so only tests show that it skips none.
fn show_feed(
  caller: SignedIn<Text>,
  request: Request,
  merchant: MerchantId,
  wanted: Wanted,
) -> Paged<Item> {
  database.read(request, state => {
    viewer = access.viewer_for(caller, merchant)
    var judge = Judge(state)
    soonest_first = state.retirements.all_by(it => it.date)
    Paged(soonest_first.page<Item>(wanted.from, wanted.limit, (id, retirement) => {
      judge.read_ahead(viewer, retirement.feature)
      item_for(judge, viewer, wanted, id, retirement)
    }))
  })
}

// Returns none if this retirement doesn't belong in the feed.
fn item_for(
  judge: Judge,
  viewer: Viewer,
  wanted: Wanted,
  id: Str,
  retirement: Retirement,
) -> Item? {
  spec state = judge.state
  spec merchant = viewer.merchant()
  claim if result is some(item) {
    Notice { ..item.retirement, guidance: retirement.guidance }
        == retirements.notice_of(state.retirements, id, retirement)
      and item.retirement.id == id
      and item.retirement.feature == retirement.feature
      and replacements.is_staying(state.retirements, item.retirement.replacement)
      and is_listed(item.standing.value, wanted, state, merchant, retirement.feature)
  } else {
    is_left_out(wanted, state, merchant, retirement.feature)
  }

  // Guidance is shown just while the replacement that it goes with is staying.
  spec is_current = replacements.is_staying(state.retirements, retirement.replacement)
  claim if result is some(item) {
    item.retirement.guidance == if is_current { retirement.guidance } else { "" }
  }

  standing = try judge.standing(viewer, retirement.feature)
  if not wanted.includes(standing) { return none }
  var notice = retirements.notice_of(judge.state.retirements, id, retirement)
  if notice.is_guidance_withheld { notice.guidance = "" }
  Item { retirement: notice, standing: format.Flat(standing) }
}

data Progress is Json { merchant: Text, standing: format.Flat<Standing> }

// Each page looks at `limit` of the call's merchants, so that its cost is bounded. It's short if
// some of them don't use the field, or have another status.
fn show_progress(team: Team, request: Request, id: Str, wanted: Wanted) -> Paged<Progress> {
  database.read(request, state => {
    feature = error.found(state.retirements.get(id)).feature
    judge = Judge(state)
    merchants = usage.callers_of(state, team, feature.call, wanted.from, wanted.limit)
    items = merchants.filter_map(merchant => {
      progress_of(judge, access.viewer_for(team.caller, merchant), wanted, feature)
    })

    Paged { items, next: if merchants.size == wanted.limit { merchants.last() } else { none } }
  })
}

// Returns none if this merchant doesn't belong in the team's view.
fn progress_of(judge: Judge, viewer: Viewer, wanted: Wanted, feature: Feature) -> Progress? {
  spec merchant = viewer.merchant()
  claim if result is some(progress) {
    progress.merchant == merchant
      and is_listed(progress.standing.value, wanted, judge.state, merchant, feature)
  } else {
    is_left_out(wanted, judge.state, merchant, feature)
  }

  standing = try judge.standing(viewer, feature)
  if not wanted.includes(standing) { return none }
  Progress { merchant: viewer.merchant(), standing: format.Flat(standing) }
}

// Adding, changing or removing another merchant's usage makes no difference to what a feed shows
// for any retirement. Nothing calls this. `fails nothing` rules out a refusal that could give it
// away.
pub fn hides_other_merchants(
  edit state: State,
  viewer: Viewer,
  wanted: Wanted,
  id: Str,
  retirement: Retirement,
  key: (Text, Text, Date),
  row: Private<DayUse>?,
) -> ProofOnly<Bool> fails nothing {
  claim result

  if key.1 == viewer.merchant() { return proof_only(true) }
  before = item_for(Judge(state), viewer, wanted, id, retirement)
  spec was = state
  if row is some(stored) { state.usage.put(key, stored) } else { state.usage.remove(key) }
  after = item_for(Judge(state), viewer, wanted, id, retirement)
  proof usage.is_judged_by_own_rows(was, state, viewer.merchant(), retirement.feature)
  proof_only(identical(before, after))
}
