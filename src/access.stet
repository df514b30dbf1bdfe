// Who is calling, and which rows they may reach. A statement takes each table from one of these
// functions, so a handler can't forget a check.

import json { Json }
import keys
import sql { Row }
import server/auth
import server/db { Tx }
import server/http { SignedIn, Staff }
import server/row
import server/tables
import server/verbs
import ./page { Page }

// ## Callers

// In order of rank, since the library knows a role by its number. Each may do what those before it
// may.
pub type Role = editor | publisher | admin
pub Role is Json
pub Role is Row

pub type Editor = SignedIn<Text>
pub type Publisher = verbs.HasRole<Text, 1>

expect Int(Role.publisher) == 1

// The first account, which a migration adds.
const admin_id: Str = "1"

data TokenOwner is Row { id: Int, role: Role }

// The admin's token is a setting. Every other is stored, as its hash.
pub fn sign_in(request: http.SignInRequest, admin_token: keys.Key) -> auth.SignIn<Text> {
  proof = auth.verify_key("ADMIN_TOKEN", request.bearer(), admin_token) catch e {
    return auth.key_unavailable(e)
  }

  if proof is not none {
    return auth.by_proof_lookup(proof, _ => :found(copy admin_id, Int(Role.admin)))
  }

  auth.by_hash(request.bearer(), hash => {
    owner = Accounts.whole().find_by_token<TokenOwner>("token_hash", hash) else return :unknown
    :found("{owner.id}", Int(owner.role))
  })
}

// ## Tables

pub type Accounts {}

Accounts is tables.OfMember {
  name = "account"
  member_column = "id"
}

pub type Pages {}
Pages is tables.Shared { name = "page" }

pub type ArrivalCounts {}
ArrivalCounts is tables.Shared { name = "arrival" }

type SiteLock {}
SiteLock is tables.Shared { name = "site_lock" }

pub fn accounts_for_admin(admin: Staff<Text>) -> sql.Writable<Accounts, sql.Everyone> {
  Accounts.whole().for_staff(admin)
}

// Every page, in order of path. It's one statement, so it never sees half of an upload.
pub fn select_site(_: Editor) -> sql.Statement<Page> {
  """
    select page.*, coalesce(arrival.visitors, 0) as arrivals
    from {Pages.rows()} left join {ArrivalCounts.rows()} on arrival.path = page.path
    order by page.path
    """
}

pub fn pages_to_upload(_: Publisher, edit tx: Tx) -> sql.Writable<Pages, sql.Everyone> {
  lock_site(edit tx)
  Pages.rows()
}

pub fn pages_to_remove(_: Editor, edit tx: Tx) -> sql.Writable<Pages, sql.Everyone> {
  lock_site(edit tx)
  Pages.rows()
}

pub fn arrivals_to_upload(_: Publisher, edit tx: Tx) -> sql.Writable<ArrivalCounts, sql.Everyone> {
  lock_site(edit tx)
  ArrivalCounts.rows()
}

// Every function that lets a caller change the site has to call this first. Then what the caller
// reads afterward is still true when it commits.
fn lock_site(edit tx: Tx) {
  _ = row.required(tx.one<Int>("select id from {SiteLock.rows()} for update"))
}
