// Who is calling, and which rows they may reach. A statement takes each table from one of these
// functions, so a handler can't forget a check.

import error
import json { Json }
import keys
import sql { Row }
import server/auth
import server/db { Tx }
import server/http { SignedIn, Staff }
import server/row
import server/tables
import server/verbs
import ./page { Page }

// ## Callers

// In order of rank, since the library knows a role by its number. Each may do what those before it
// may.
pub type Role = editor | publisher | admin
pub Role is Json
pub Role is Row

// Whose token a request came with. There's no hash if it's the ADMIN_TOKEN setting.
pub type Bearer { account_id: Int, token_hash: [u8; 32]? }

pub type Editor = SignedIn<Bearer>
pub type Publisher = verbs.HasRole<Bearer, 1>
pub type Admin = Staff<Bearer>

expect Int(Role.publisher) == 1

// The first account, which a migration adds.
const admin_id = 1

data TokenOwner is Row { id: Int, role: Role }

// The admin's token is a setting. Every other is stored, as its hash.
pub fn sign_in(request: http.SignInRequest, admin_token: keys.Key) -> auth.SignIn<Bearer> {
  proof = auth.verify_key("ADMIN_TOKEN", request.bearer(), admin_token) catch e {
    return auth.key_unavailable(e)
  }

  if proof is not none {
    admin = Bearer { account_id: admin_id, token_hash: none }
    return auth.by_proof_lookup_with_id(proof, _ => :found(admin, Int(Role.admin)), account_name)
  }

  auth.by_hash_with_id(request.bearer(), find_bearer, account_name)
}

fn find_bearer(take hash: [u8; 32]) -> auth.LookupResult<Bearer> {
  owner = Accounts.whole().find_by_token<TokenOwner>("token_hash", hash) else return :unknown
  :found(Bearer { account_id: owner.id, token_hash: hash }, Int(owner.role))
}

fn account_name(bearer: Bearer) -> Text { "{bearer.account_id}" }

// A token can be ended after its request has signed in, so every write has to call this first.
// Ending the token then waits for the write to finish.
fn hold_token(caller: SignedIn<Bearer>, edit tx: Tx) {
  hash = caller.id.token_hash else return
  account = Accounts.writable(caller.owner())
  if tx.one<Int>("select id from {account} where token_hash = {hash} for update") is none {
    fail error.new(401, "That token has been ended.", code: "token_ended")
  }
}

// ## Tables

pub type Accounts {}

Accounts is tables.OfMember {
  name = "account"
  member_column = "id"
}

pub type Pages {}
Pages is tables.Shared { name = "page" }

pub type ArrivalCounts {}
ArrivalCounts is tables.Shared { name = "arrival" }

pub type Marks {}
Marks is tables.Shared { name = "mark" }

pub type DeclinedLinks {}
DeclinedLinks is tables.Shared { name = "declined_link" }

type SiteLock {}
SiteLock is tables.Shared { name = "site_lock" }

pub fn accounts_for_admin(admin: Admin, edit tx: Tx) -> sql.Writable<Accounts, sql.Everyone> {
  hold_token(http.caller_of_staff(admin), edit tx)
  Accounts.whole().for_staff(admin)
}

pub fn accounts_to_list(admin: Admin) -> sql.Rows<Accounts> {
  Accounts.whole().for_staff(admin).read_only()
}

// Every page, in order of path. It's one statement, so it never sees half of an upload.
pub fn select_site(_: Editor) -> sql.Statement<Page> {
  """
    select page.*, coalesce(arrival.visitors, 0) as arrivals,
      coalesce(mark.is_hidden, false) as is_hidden, coalesce(mark.is_final, false) as is_final,
      coalesce(declined.paths, '\{}') as declined
    from {Pages.rows()}
      left join {ArrivalCounts.rows()} on arrival.path = page.path
      left join {Marks.rows()} on mark.path = page.path
      left join (
        select from_path, array_agg(to_path) as paths from {DeclinedLinks.rows()} group by from_path
      ) declined on declined.from_path = page.path
    order by page.path
    """
}

pub fn pages_to_look_up(_: Editor) -> sql.Rows<Pages> { Pages.rows().read_only() }

pub fn pages_to_upload(publisher: Publisher, edit tx: Tx) -> sql.Writable<Pages, sql.Everyone> {
  lock_site(publisher.caller, edit tx)
  Pages.rows()
}

pub fn pages_to_remove(editor: Editor, edit tx: Tx) -> sql.Writable<Pages, sql.Everyone> {
  lock_site(editor, edit tx)
  Pages.rows()
}

pub fn arrivals_to_upload(
  publisher: Publisher,
  edit tx: Tx,
) -> sql.Writable<ArrivalCounts, sql.Everyone> {
  lock_site(publisher.caller, edit tx)
  ArrivalCounts.rows()
}

pub fn marks_to_list(_: Editor) -> sql.Rows<Marks> { Marks.rows().read_only() }

pub fn marks_to_change(editor: Editor, edit tx: Tx) -> sql.Writable<Marks, sql.Everyone> {
  lock_site(editor, edit tx)
  Marks.rows()
}

pub fn declined_links_to_list(_: Editor) -> sql.Rows<DeclinedLinks> {
  DeclinedLinks.rows().read_only()
}

pub fn declined_links_to_change(
  editor: Editor,
  edit tx: Tx,
) -> sql.Writable<DeclinedLinks, sql.Everyone> {
  lock_site(editor, edit tx)
  DeclinedLinks.rows()
}

// Every function that lets a caller change the site has to call this first. Then what the caller
// reads afterward is still true when it commits.
fn lock_site(caller: SignedIn<Bearer>, edit tx: Tx) {
  _ = row.required(tx.one<Int>("select id from {SiteLock.rows()} for update"))

  // This comes second, so that ending a token doesn't wait for writes that are still in line.
  hold_token(caller, edit tx)
}
