// Who is calling, and which rows they may reach. A statement can only take a table from one of
// these functions.

import keys
import sql
import server/auth
import server/http { Staff }
import server/tables

// ## Callers

// The library knows a role by its number, and takes the last one as its `Staff`.
pub type Role = representative | operator | auditor | admin

// The admin's token is a setting.
pub fn sign_in(request: http.SignInRequest, admin_token: keys.Key) -> auth.SignIn<Text> {
  proof = auth.verify_key("ADMIN_TOKEN", request.bearer(), admin_token) catch e {
    return auth.key_unavailable(e)
  }

  auth.by_proof_lookup(proof, _ => :found("admin", Int(Role.admin)))
}

// ## Tables

pub type Companies {}
Companies is tables.Shared { name = "company" }

pub fn companies_to_add(_: Staff<Text>) -> sql.Writable<Companies, sql.Everyone> {
  Companies.rows()
}
