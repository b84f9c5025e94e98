// The migration team's routes for retirements.
import error
import format
import json { Json }
import time { Date }
import server/http { Created, Reply, Request, Response }
import server/verbs { Verbs }
import ./access { Team }
import ./feature { Feature, VisibleFeature }
import ./paging { Paged, Paging }
import ./replacements
import ./state { database, Guidance, Retirement, Retirements }

pub fn add_routes(edit router: http.Router<Text>) {
  router.write("POST /retirements", create)
  router.read("GET /retirements", list)
  router.read("GET /retirements/:id", show)
  router.write("PATCH /retirements/:id", correct)
  router.write("DELETE /retirements/:id", withdraw)
}

// A retirement as it's shown. Its replacement is the one that's recommended today, and its
// alternatives leave out that one, and any that are being retired. Guidance that goes with anything
// that's being retired is withheld from feeds, and only shown here so that the team can rewrite it.
pub data Notice is Json {
  id: Text,
  feature: Feature,
  retires_on: Date,
  due_on: Date,
  replacement: Feature,
  alternatives: List<Feature>,
  guidance: Text,
  is_guidance_withheld: Bool,
}

pub fn notice_of(retirements: Retirements, id: Str, retirement: Retirement) -> Notice {
  claim replacements.is_staying(retirements, result.replacement)
  claim if replacements.is_staying(retirements, retirement.replacement) {
    result.replacement == retirement.replacement
  }

  claim result.retires_on == retirement.retires_on and result.guidance == retirement.guidance
  claim replacements.is_due_on(result.due_on, retirements, retirement)
  claim result.is_guidance_withheld
    == (retirement.guidance != "" and not replacements.is_current(retirements, retirement))

  claim result.alternatives == retirement.alternatives.filter(alternative => {
    alternative != result.replacement and replacements.is_staying(retirements, alternative)
  })

  Retirement { feature, retires_on, guidance, .. } = retirement
  due_on = replacements.due_on(retirements, retirement)
  replacement = replacements.recommendation(retirements, retirement)
  retired = retired_alternatives(retirements, retirement)
  alternatives =
    retirement.alternatives.filter(offered => offered != replacement and not retired.has(offered))
  is_stale = replacement != retirement.replacement or not retired.is_empty()
  is_guidance_withheld = is_stale and not guidance.is_empty()
  Notice {
    id,
    feature,
    retires_on,
    due_on,
    replacement,
    alternatives,
    guidance,
    is_guidance_withheld,
  }
}

// A retirement as the routes under /retirements show it. The whole saved list isn't part of a
// Notice, so that no feed can have it.
pub data TeamNotice is Json { notice: format.Flat<Notice>, saved_alternatives: List<Feature> }

pub fn team_notice_of(retirements: Retirements, id: Str, retirement: Retirement) -> TeamNotice {
  claim result.notice.value == notice_of(retirements, id, retirement)
  claim result.saved_alternatives == retirement.alternatives

  TeamNotice {
    notice: format.Flat(notice_of(retirements, id, retirement)),
    saved_alternatives: retirement.alternatives,
  }
}

fn retired_alternatives(retirements: Retirements, retirement: Retirement) -> List<Feature> {
  claim result
    == retirement.alternatives.filter(offered => not replacements.is_staying(retirements, offered))

  retirement.alternatives.filter(
    offered => replacements.retirement_of(retirements, offered) is not none
  )
}

// Call this once the retirement is in the table, so that it can't be its own replacement.
fn check_replacement(retirements: Retirements, replacement: Feature) {
  if replacements.retirement_of(retirements, replacement) is not none {
    fail error.conflict("the replacement is itself being retired", code: "replacement_retired")
  }
}

type Alternatives = List<VisibleFeature>
  where it.size <= 5 and Set.of(it).size == it.size, "must have at most 5 features, all different"

data NewRetirement is Json {
  feature: VisibleFeature,
  retires_on: Date,
  replacement: VisibleFeature,
  alternatives: Alternatives = [],
  guidance: Guidance = "",
}

fn create(team: Team, request: Request, new: NewRetirement) -> Response {
  NewRetirement { feature, retires_on, replacement, alternatives, guidance } = new
  retirement = Retirement { feature, retires_on, replacement, guidance, alternatives }
  database.write(request, team.caller, (state, tx) => {
    access.permit(tx, :team)
    id = tx.new_id()
    if state.retirements.has_conflict(id, retirement) {
      fail error.conflict("that feature already has a retirement", code: "already_retired")
    }

    state.retirements.insert(id, retirement)
    check_replacement(state.retirements, retirement.replacement)
    Created(team_notice_of(state.retirements, id, retirement)).respond()
  })
}

fn list(_: Team, request: Request, paging: Paging) -> Paged<TeamNotice> {
  database.read(request, state => {
    soonest_first = state.retirements.all_by(it => it.date)
    Paged(soonest_first.page<TeamNotice>(paging.from, paging.limit, (id, retirement) => {
      team_notice_of(state.retirements, id, retirement)
    }))
  })
}

fn show(_: Team, request: Request, id: Str) -> TeamNotice {
  database.read(request, state => {
    team_notice_of(state.retirements, id, error.found(state.retirements.get(id)))
  })
}

data Correction {
  retires_on: Date?,
  replacement: VisibleFeature?,
  alternatives: Alternatives?,
  guidance: Guidance?,
}

Correction is Json { null_is_none = false }

fn corrected(retirements: Retirements, saved: Retirement, correction: Correction) -> Retirement {
  // Words that were withheld are never let out by a correction that doesn't send them again.
  claim if succeeds and correction.guidance is none and result.guidance != "" {
    replacements.is_current(retirements, saved) or not replacements.is_current(retirements, result)
  }

  // Unless it's sent again, guidance never comes to stand beside another replacement, or outlasts
  // an alternative that's dropped while it's being retired. No other guidance is lost.
  claim if succeeds and correction.guidance is none {
    result.guidance
      == if result.replacement == saved.replacement and every offered in saved.alternatives {
        result.alternatives.has(offered) or replacements.is_staying(retirements, offered)
      } {
        saved.guidance
      } else {
        ""
      }
  }

  // A replacement that's being retired can't be sent again, so any that's sent empties its
  // guidance.
  claim if succeeds and correction.replacement is some(sent) {
    result.replacement == sent and replacements.is_staying(retirements, sent)
  }

  // The saved alternatives are kept, even those that aren't shown, unless a new list is sent.
  claim if succeeds {
    result.alternatives == (correction.alternatives else saved.alternatives)
  }

  // A list that's sent alone is always taken, and changes nothing else but the guidance.
  claim if correction is Correction { retires_on: none, replacement: none, guidance: none, .. } {
    succeeds
      and Retirement { ..result, alternatives: saved.alternatives, guidance: saved.guidance }
        == saved
  }

  // Sending the saved list back changes nothing.
  claim if correction is Correction {
    retires_on: none,
    replacement: none,
    guidance: none,
    alternatives: some(sent),
  } and sent == saved.alternatives {
    succeeds and result == saved
  }

  is_guidance_alone = correction.guidance is not none and correction.replacement is none
  if is_guidance_alone and replacements.retirement_of(retirements, saved.replacement) is not none {
    fail error.conflict(
      "the replacement is itself being retired, so send both replacement and guidance",
      code: "replacement_retired",
    )
  }

  var retirement = saved
  if correction.retires_on is some(date) { retirement.retires_on = date }
  if correction.replacement is some(replacement) {
    check_replacement(retirements, replacement)
    if replacement != saved.replacement { retirement.guidance = "" }
    retirement.replacement = replacement
  }

  if correction.alternatives is some(alternatives) {
    retirement.alternatives = alternatives
    retired = retired_alternatives(retirements, saved)
    if retired.any(offered => not retirement.alternatives.has(offered)) { retirement.guidance = "" }
  }

  if correction.guidance is some(guidance) { retirement.guidance = guidance }
  retirement
}

fn correct(team: Team, request: Request, id: Str, correction: Correction) -> Response {
  database.write(request, team.caller, (state, tx) => {
    access.permit(tx, :team)
    retirement = corrected(state.retirements, error.found(state.retirements.get(id)), correction)
    state.retirements.put(id, retirement)
    http.json_of(200, team_notice_of(state.retirements, id, retirement))
  })
}

fn withdraw(team: Team, request: Request, id: Str) -> Response {
  database.write(request, team.caller, (state, tx) => {
    access.permit(tx, :team)
    if not state.retirements.has(id) { fail error.not_found() }
    state.retirements.remove(id)
    http.empty(204)
  })
}
