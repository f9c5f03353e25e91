// The hotels and laundries that use the service.
import error
import json { Json }
import server/db { Tx }
import server/http { Created }
import server/verbs { Verbs }
import ./access { Admin, Organization, Trade }

pub fn add_routes(edit router: http.Router<Text>) {
  router.change("POST /organizations", add_organization)
}

pub type Name = Text
  where it.char_count() <= 100 and not it.is_blank(), "must have 1 to 100 characters"

fn name_taken() -> error.Error { error.conflict("That name is taken.", code: "name_taken") }

data NewOrganization is Json { name: Name, kind: Trade }

fn add_organization(admin: Admin, edit tx: Tx, new: NewOrganization) -> Created<Organization> {
  added = tx.execute_one<Organization>("""
    insert into {access.organizations_for_admin(admin)} (name, kind) values ({new.name}, {new.kind})
    on conflict (name) do nothing returning *
    """)
  Created(added else fail name_taken())
}
