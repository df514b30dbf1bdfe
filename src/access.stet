// Who is calling, and which rows they may reach. A statement takes each table from one of these
// functions, so a handler can't forget a check.

import keys
import sql
import server/auth
import server/http { Staff }
import server/tables

// ## Callers

// In order of rank, since the library knows a role by its number.
pub type Role = editor | publisher | admin

const admin_id: Str = "1"

pub fn sign_in(request: http.SignInRequest, admin_token: keys.Key) -> auth.SignIn<Text> {
  proof = auth.verify_key("ADMIN_TOKEN", request.bearer(), admin_token) catch e {
    return auth.key_unavailable(e)
  }

  auth.by_proof_lookup(proof, _ => :found(copy admin_id, Int(Role.admin)))
}

// ## Tables

pub type Pages {}
Pages is tables.Shared { name = "page" }

pub fn pages_to_upload(_: Staff<Text>) -> sql.Writable<Pages, sql.Everyone> { Pages.rows() }
