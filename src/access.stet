// Who is calling, and which rows they may reach. A statement takes each table from one of these
// functions, so a handler can't forget whose rows it may see.

import json { Json }
import keys
import sql { Row }
import server/auth
import server/http { Staff }
import server/row_ids { Id }
import server/tables

// ## Callers

// In order of rank, since the library knows a role by its number.
pub type Role = clerk | manager | admin
pub Role is Json
pub Role is Row

// Whoever runs the service. They set up the directory, and belong to no hotel or laundry.
pub type Admin = Staff<Text>

// The admin's token is a setting.
pub fn sign_in(request: http.SignInRequest, admin_token: keys.Key) -> auth.SignIn<Text> {
  proof = auth.verify_key("ADMIN_TOKEN", request.bearer(), admin_token) catch e {
    return auth.key_unavailable(e)
  }

  auth.by_proof_lookup(proof, _ => :found("admin", Int(Role.admin)))
}

// ## The directory
// Everyone who's signed in may read it, and only the admin adds to it.

pub type Trade = hotel | laundry
pub Trade is Json
pub Trade is Row

// A hotel or a laundry. Either may own linen.
pub type Organizations {}
pub data Organization is Json, Row { id: Id<Organizations>, name: Text, kind: Trade }

Organizations is tables.Unowned {
  name = "organization"
  Public = Organization
}

pub Organizations is row_ids.Table {
  Key = Int
  fn column() -> row_ids.Column { Organizations.whole().ids_in("id") }
}

pub fn organizations_for_admin(admin: Admin) -> sql.Writable<Organizations, sql.Everyone> {
  Organizations.whole().for_staff(admin)
}
