// Who may do what. Every test of a caller's role or identity is here.
import codec
import error
import settings
import server/auth
import server/config
import server/http { SignedIn }
import server/private_rows { Private, Reader }
import server/saved_state { Tx }
import server/verbs
import ./state { database, Side }

// A role's rank is its number for the server library. A higher rank doesn't bring a lower one's
// rights, so the team can't upload. Only `Staff` depends on their order.
pub table Role | rank: Int {
  merchant     | 0
  collector    | 1
  team         | 2
}

// Claims have their own copy of the ranks, so that a slip in the table can't change both the code
// and what's claimed of it.
spec fn is_merchant_rank(rank: Int) -> Bool { rank == 0 }

spec fn is_team_rank(rank: Int) -> Bool { rank == 2 }

fn is_merchant_id(id: Str) -> Bool {
  1 <= id.size <= 64 and id.bytes.all(c => c.is_letter() or c.is_digit() or c is '_' | '-')
}

// The processor's own id for a merchant.
pub type MerchantId = Text where is_merchant_id(it), "must have 1 to 64 letters, digits, _ or -"

pub type StaffTokens { team: config.Tokens, collectors: config.Tokens }

pub fn StaffTokens.from_env() -> StaffTokens {
  team = config.tokens_from_env("TEAM_TOKENS")
  collectors = config.tokens_from_env("COLLECTOR_TOKENS")
  if team.overlaps(collectors) {
    fail settings.invalid("COLLECTOR_TOKENS", "shares a token with TEAM_TOKENS")
  }

  StaffTokens { team, collectors }
}

// A caller's id begins with their role, so that namesakes in two roles aren't one user.
pub fn Role.caller_id(self, name: Str) -> Text { "{@name}:{name}" }

fn Role.found(self, name: Str) -> auth.LookupResult<Text> { :found(@caller_id(name), @rank) }

pub fn sign_in(tokens: StaffTokens, request: http.SignInRequest) -> auth.SignIn<Text> {
  if auth.verify_token(request.bearer(), tokens.team) is some(proof) {
    return auth.by_proof_lookup(proof, proved => Role.team.found(proved.subject))
  }

  if auth.verify_token(request.bearer(), tokens.collectors) is some(proof) {
    return auth.by_proof_lookup(proof, proved => Role.collector.found(proved.subject))
  }

  auth.by_hash(request.bearer(), hash => {
    ((merchant, _), _) =
      database.state().keys.find(it => it.hash, codec.hex(hash)) else return :unknown
    Role.merchant.found(merchant)
  })
}

// Someone on the migration team.
pub check Team { pub readonly caller: SignedIn<Text> }

pub Team is verbs.Caller<Text> {
  checks = ["team"]
  fn admit(take by: SignedIn<Text>, _given: (), edit _tx: verbs.NoDatabase) -> Team {
    if by.role != Role.team.rank { fail error.forbidden("only the migration team may do this") }
    Team { caller: by }
  }
}

pub check Collector { pub readonly caller: SignedIn<Text> }

pub Collector is verbs.Caller<Text> {
  checks = ["collector"]
  fn admit(take by: SignedIn<Text>, _given: (), edit _tx: verbs.NoDatabase) -> Collector {
    if by.role != Role.collector.rank { fail error.forbidden("only the collector may do this") }
    Collector { caller: by }
  }
}

// The team or the collector, since `HasRole` admits this rank and any above it.
pub type Staff = verbs.HasRole<Text, lowest_staff_rank>

// A type can't read the table of roles, so a claim keeps this in step with it.
const lowest_staff_rank = 1

claim every role: Role {
  (role.rank >= lowest_staff_rank) == (role is :collector | :team)
}

// Leave to read one merchant's rows.
pub check Viewer { reader: Reader, pub readonly side: Side }

// A merchant may see their own rows, and the team may see anyone's.
pub fn viewer_for(caller: SignedIn<Text>, merchant: Str) -> Viewer {
  claim succeeds
    == (is_team_rank(caller.role)
      or (is_merchant_rank(caller.role) and caller.id == "merchant:{merchant}"))
  claim if succeeds { result.reader.owner == merchant }
  claim if succeeds { (result.side is :team) == is_team_rank(caller.role) }

  is_own = caller.role == Role.merchant.rank and caller.id == Role.merchant.caller_id(merchant)
  if not is_own and caller.role != Role.team.rank {
    fail error.forbidden("only that merchant and the migration team may do this")
  }

  Viewer { reader: private_rows.read_as(merchant), side: if is_own { :merchant } else { :team } }
}

pub fn Viewer.merchant(self) -> Str {
  claim result == @reader.owner

  @reader.owner
}

// Rows are found under their merchant's id, so only a bug could pass another's.
pub fn Viewer.open<T: Copy>(self, stored: Private<T>) -> read T {
  claim stored.owner == @reader.owner

  stored.read(@reader) else panic("that's another merchant's row")
}

// Whether this change is made for someone in that role.
pub fn is_by(tx: Tx, role: Role) -> Bool { tx.role == role.rank }

// Only a merchant and the team may write in that merchant's threads.
pub fn may_write_to(tx: Tx, merchant: Str) -> Bool {
  claim result == (is_team_rank(tx.role) or tx.user_id == "merchant:{merchant}")

  is_by(tx, :team) or tx.user_id == Role.merchant.caller_id(merchant)
}

// `State.rules` judges a change by its `tx`, and a proof doesn't know that this is the caller whom
// the route admitted. So each change begins with this, or with `permit_writing_to`.
pub fn permit(tx: Tx, role: Role) {
  claim succeeds == (tx.role == role.rank)

  if not is_by(tx, role) { fail error.forbidden() }
}

pub fn permit_writing_to(tx: Tx, merchant: Str) {
  claim succeeds == may_write_to(tx, merchant)

  if not may_write_to(tx, merchant) { fail error.forbidden() }
}
