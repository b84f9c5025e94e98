// Each merchant's feed of the retirements that their own traffic runs into, and the team's
// view of the same items for one retirement.
import error
import format
import json { Json }
import server/http { Request, SignedIn }
import server/verbs { Verbs }
import ./access { MerchantId, Team }
import ./paging { Paged, PageSize }
import ./retirements { Notice }
import ./rhythm { Assessment, Status }
import ./state { database }
import ./usage

pub fn add_routes(edit router: http.Router<Text>) {
  // These read whole histories, which for years of traffic can take more than a request's usual
  // share of a core.
  router.with(http.Options { slow: :cut }, group => {
    group.read("GET /merchants/:merchant/feed", show_feed)
    group.read("GET /retirements/:id/merchants", show_progress)
  })
}

data Wanted is http.Query { status: Status?, from: Text = "", limit: PageSize = 50 }

fn Wanted.includes(self, assessment: Assessment) -> Bool {
  @status is none or @status == assessment.status
}

data Item is Json { retirement: Notice, assessment: format.Flat<Assessment>, last_count: Int }

fn show_feed(
  caller: SignedIn<Text>,
  request: Request,
  merchant: MerchantId,
  wanted: Wanted,
) -> Paged<Item> {
  database.read(request, state => {
    viewer = access.viewer_for(caller, merchant)
    complete = usage.complete_days(state)
    soonest_first = state.retirements.all_by(it => it.date)
    Paged(soonest_first.page<Item>(wanted.from, wanted.limit, (id, retirement) => {
      history = try usage.history(state, viewer, retirement.feature)
      assessment = rhythm.assess(history.days, complete)
      if not wanted.includes(assessment) { return none }
      notice = retirements.notice_of(state.retirements, id, retirement)
      Item {
        retirement: notice,
        assessment: format.Flat(assessment),
        last_count: history.last_count,
      }
    }))
  })
}

data Progress is Json { merchant: Text, assessment: format.Flat<Assessment>, last_count: Int }

// Each page looks at `limit` of the call's merchants, so that its cost is bounded. It's short if
// some of them don't use the field, or have another status.
fn show_progress(team: Team, request: Request, id: Str, wanted: Wanted) -> Paged<Progress> {
  database.read(request, state => {
    feature = error.found(state.retirements.get(id)).feature
    complete = usage.complete_days(state)
    merchants = usage.callers_of(state, team, feature.call, wanted.from, wanted.limit)
    var items = List<Progress>()
    for merchant in merchants {
      history =
        usage.history(state, access.viewer_for(team.caller, merchant), feature) else continue
      assessment = rhythm.assess(history.days, complete)
      if not wanted.includes(assessment) { continue }
      items.push(Progress {
        merchant,
        assessment: format.Flat(assessment),
        last_count: history.last_count,
      })
    }

    Paged { items, next: if merchants.size == wanted.limit { merchants.last() } else { none } }
  })
}
