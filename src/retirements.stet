// The migration team's routes for retirements.
import error
import json { Json }
import time { Date }
import server/http { Created, Reply, Request, Response }
import server/verbs { Verbs }
import ./access { Team }
import ./feature { Feature, VisibleFeature }
import ./notices { is_guidance_current, TeamNotice }
import ./paging { Paged, Paging }
import ./replacements
import ./state { database, Guidance, Retirement, Retirements }

pub fn add_routes(edit router: http.Router<Text>) {
  router.write("POST /retirements", create)
  router.read("GET /retirements", list)
  router.read("GET /retirements/:id", show)
  router.write("PATCH /retirements/:id", correct)
  router.write("DELETE /retirements/:id", withdraw)
}

// Call this once the retirement is in the table, so that it can't be its own replacement.
fn check_replacement(retirements: Retirements, replacement: Feature) {
  if replacements.is_retired(retirements, replacement) {
    fail error.conflict("the replacement is itself being retired", code: "replacement_retired")
  }
}

type Alternatives = List<VisibleFeature>
  where it.size <= 5 and Set.of(it).size == it.size, "must have at most 5 features, all different"

data NewRetirement is Json {
  feature: VisibleFeature,
  retires_on: Date,
  replacement: VisibleFeature,
  alternatives: Alternatives = [],
  guidance: Guidance = "",
}

fn create(team: Team, request: Request, new: NewRetirement) -> Response {
  NewRetirement { feature, retires_on, replacement, alternatives, guidance } = new
  retirement = Retirement { feature, retires_on, replacement, guidance, alternatives }
  database.write(request, team.caller, (state, tx) => {
    access.permit(tx, :team)
    id = tx.new_id()
    if state.retirements.has_conflict(id, retirement) {
      fail error.conflict("that feature already has a retirement", code: "already_retired")
    }

    state.retirements.insert(id, retirement)
    check_replacement(state.retirements, retirement.replacement)
    Created(notices.for_team(state.retirements, id, retirement)).respond()
  })
}

fn list(_: Team, request: Request, paging: Paging) -> Paged<TeamNotice> {
  database.read(request, state => {
    soonest_first = state.retirements.all_by(it => it.date)
    Paged(soonest_first.page<TeamNotice>(paging.from, paging.limit, (id, retirement) => {
      notices.for_team(state.retirements, id, retirement)
    }))
  })
}

fn show(_: Team, request: Request, id: Str) -> TeamNotice {
  database.read(request, state => {
    notices.for_team(state.retirements, id, error.found(state.retirements.get(id)))
  })
}

data Correction {
  retires_on: Date?,
  replacement: VisibleFeature?,
  alternatives: Alternatives?,
  guidance: Guidance?,
}

Correction is Json { null_is_none = false }

fn corrected(retirements: Retirements, saved: Retirement, correction: Correction) -> Retirement {
  // Words that were withheld are never let out by a correction that doesn't send them again.
  claim if succeeds and correction.guidance is none and result.guidance != "" {
    is_guidance_current(retirements, saved) or not is_guidance_current(retirements, result)
  }

  // Unless it's sent again, guidance never comes to stand beside another replacement, or outlasts
  // an alternative that's dropped while it's being retired. No other guidance is lost.
  claim if succeeds and correction.guidance is none {
    result.guidance
      == if result.replacement == saved.replacement and every offered in saved.alternatives {
        result.alternatives.has(offered) or replacements.is_staying(retirements, offered)
      } {
        saved.guidance
      } else {
        ""
      }
  }

  // A replacement that's being retired can't be sent again, so any that's sent empties its
  // guidance.
  claim if succeeds and correction.replacement is some(sent) {
    result.replacement == sent and replacements.is_staying(retirements, sent)
  }

  // The saved alternatives are kept, even those that aren't shown, unless a new list is sent.
  claim if succeeds {
    result.alternatives == (correction.alternatives else saved.alternatives)
  }

  // A list that's sent alone is always taken, and changes nothing else but the guidance.
  claim if correction is Correction { retires_on: none, replacement: none, guidance: none, .. } {
    succeeds
      and Retirement { ..result, alternatives: saved.alternatives, guidance: saved.guidance }
        == saved
  }

  // Sending the saved list back changes nothing.
  claim if correction is Correction {
    retires_on: none,
    replacement: none,
    guidance: none,
    alternatives: some(sent),
  } and sent == saved.alternatives {
    succeeds and result == saved
  }

  is_guidance_alone = correction.guidance is not none and correction.replacement is none
  if is_guidance_alone and replacements.is_retired(retirements, saved.replacement) {
    fail error.conflict(
      "the replacement is itself being retired, so send both replacement and guidance",
      code: "replacement_retired",
    )
  }

  var retirement = saved
  if correction.retires_on is some(date) { retirement.retires_on = date }
  if correction.replacement is some(replacement) {
    check_replacement(retirements, replacement)
    retirement.replacement = replacement
  }

  if correction.alternatives is some(alternatives) { retirement.alternatives = alternatives }
  retirement.guidance = match correction.guidance {
    some(sent) => sent
    none => if notices.can_keep_guidance(retirements, saved, retirement) {
      saved.guidance
    } else {
      ""
    }
  }

  retirement
}

fn correct(team: Team, request: Request, id: Str, correction: Correction) -> Response {
  database.write(request, team.caller, (state, tx) => {
    access.permit(tx, :team)
    retirement = corrected(state.retirements, error.found(state.retirements.get(id)), correction)
    state.retirements.put(id, retirement)
    http.json_of(200, notices.for_team(state.retirements, id, retirement))
  })
}

fn withdraw(team: Team, request: Request, id: Str) -> Response {
  database.write(request, team.caller, (state, tx) => {
    access.permit(tx, :team)
    if not state.retirements.has(id) { fail error.not_found() }
    state.retirements.remove(id)
    http.empty(204)
  })
}
