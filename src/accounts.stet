// The admin adds clerks and managers, and hands out their tokens.
import error
import json { Json }
import server/auth
import server/db { Tx }
import server/http { Created }
import server/row
import server/verbs { Verbs }
import ./access { Account, Admin, Member, Role }
import ./api { Name }
import ./directory

pub fn add_routes(edit router: http.Router<access.Bearer>) {
  router.change("POST /accounts", add_account)
  router.query("GET /me", show_own_account)

  // A token is never stored, so a retry can't be sent the same one. It gets a new one.
  router.change("POST /accounts/:id/token", replace_token, key: :ignored)
  router.change("DELETE /accounts/:id/token", revoke_token)
}

type MemberRole = Role where it != :admin, "must be clerk or manager"
data NewAccount is Json { organization_id: Int, name: Name, role: MemberRole }

fn add_account(admin: Admin, edit tx: Tx, new: NewAccount) -> Created<Account> {
  organization = directory.find_organization(edit tx, new.organization_id)
  Created(row.required(tx.execute_one<Account>("""
    insert into {access.accounts_for_admin(admin)} (organization_id, name, role)
    values ({organization.id}, {new.name}, {new.role}) returning *
    """)))
}

fn show_own_account(member: Member, edit tx: Tx) -> Account {
  error.found(tx.find<Account>(access.own_account(member), member.account_id))
}

// The account's last token stops working.
fn replace_token(admin: Admin, edit tx: Tx, id: Int) -> http.Response {
  token = auth.new_token()
  tx.must_change(
    "update {access.accounts_for_admin(admin)} set token_hash = {token.hash} where id = {id}"
  )
  http.json_with_token(201, "token", token)
}

// The account stays, since the records that it made name it.
fn revoke_token(admin: Admin, edit tx: Tx, id: Int) {
  tx.must_change("update {access.accounts_for_admin(admin)} set token_hash = null where id = {id}")
}
