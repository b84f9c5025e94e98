// The migration team's routes for retirements.
import error
import json { Json }
import time { Date }
import server/http { Created, Reply, Request, Response }
import server/verbs { Verbs }
import ./access { Team }
import ./feature { Feature }
import ./state { database, Guidance, Retirement }

pub fn add_routes(edit router: http.Router<Text>) { router.write("POST /retirements", create) }

// A retirement as it's shown.
pub data Notice is Json {
  id: Text,
  feature: Feature,
  retires_on: Date,
  replacement: Feature,
  guidance: Text,
}

pub fn notice_of(id: Str, retirement: Retirement) -> Notice {
  Retirement { feature, retires_on, replacement, guidance } = retirement
  Notice { id, feature, retires_on, replacement, guidance }
}

data NewRetirement is Json {
  feature: Feature,
  retires_on: Date,
  replacement: Feature,
  guidance: Guidance = "",
}

fn create(team: Team, request: Request, new: NewRetirement) -> Response {
  NewRetirement { feature, retires_on, replacement, guidance } = new
  retirement = Retirement { feature, retires_on, replacement, guidance }
  database.write(request, team.caller, (state, tx) => {
    id = tx.new_id()
    if state.retirements.has_conflict(id, retirement) {
      fail error.conflict("that feature already has a retirement", code: "already_retired")
    }

    state.retirements.insert(id, retirement)
    Created(notice_of(id, retirement)).respond()
  })
}
