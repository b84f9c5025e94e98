// Who may do what. Every test of a caller's role or identity is here.
import error
import server/auth
import server/config
import server/http { SignedIn }
import server/verbs

// A role's rank is its number for the server library. No role includes another.
pub table Role | rank: Int {
  team         | 2
}

pub type StaffTokens { team: config.Tokens }

pub fn StaffTokens.from_env() -> StaffTokens {
  StaffTokens { team: config.tokens_from_env("TEAM_TOKENS") }
}

pub fn sign_in(tokens: StaffTokens, request: http.SignInRequest) -> auth.SignIn<Text> {
  auth.by_proof(auth.verify_token(request.bearer(), tokens.team), Role.team.rank)
}

// Someone on the migration team.
pub check Team { pub readonly caller: SignedIn<Text> }

pub Team is verbs.Caller<Text> {
  checks = ["team"]
  fn admit(take by: SignedIn<Text>, _given: (), edit _tx: verbs.NoDatabase) -> Team {
    if by.role != Role.team.rank { fail error.forbidden("only the migration team may do this") }
    Team { caller: by }
  }
}
