// The hotels and laundries that use the service, their sites, and the types of linen.
import error
import json { Json }
import server/db { Page, Tx }
import server/http { Created }
import server/verbs { Verbs }
import ./access { Admin, ItemType, Member, Organization, Site, Trade, User }
import ./api { Name, Paging }

pub fn add_routes(edit router: http.Router<access.Bearer>) {
  router.change("POST /organizations", add_organization)
  router.read("GET /organizations", list_organizations)
  router.change("POST /sites", add_site)
  router.read("GET /sites", list_sites)
  router.change("POST /item-types", add_item_type)
  router.read("GET /item-types", list_item_types)
}

fn name_taken() -> error.Error { error.conflict("That name is taken.", code: "name_taken") }

// ## Organizations

data NewOrganization is Json { name: Name, kind: Trade }

fn add_organization(admin: Admin, edit tx: Tx, new: NewOrganization) -> Created<Organization> {
  added = tx.execute_one<Organization>("""
    insert into {access.organizations_for_admin(admin)} (name, kind) values ({new.name}, {new.kind})
    on conflict (name) do nothing returning *
    """)
  Created(added else fail name_taken())
}

fn list_organizations(_: User, paging: Paging) -> Page<Organization> {
  db.page<Organization>(access.organizations(), "id", paging.page())
}

pub fn find_organization(edit tx: Tx, id: Int) -> Organization {
  tx.find<Organization>(access.organizations(), id)
    else fail error.not_found("There's no such organization.")
}

pub fn check_organizations(edit tx: Tx, ids: [Int]) {
  known = tx.all<Int>("select id from {access.organizations()} where id = any({ids})")
  if known.size != Set.of(ids).size { fail error.not_found("There's no such organization.") }
}

// ## Sites

data NewSite is Json { organization_id: Int, name: Name }

fn add_site(admin: Admin, edit tx: Tx, new: NewSite) -> Created<Site> {
  organization = find_organization(edit tx, new.organization_id)
  added = tx.execute_one<Site>("""
    insert into {access.sites_for_admin(admin)} (organization_id, name)
    values ({organization.id}, {new.name})
    on conflict (organization_id, name) do nothing returning *
    """)
  Created(added else fail name_taken())
}

fn list_sites(_: User, paging: Paging) -> Page<Site> {
  db.page<Site>(access.sites(), "id", paging.page())
}

pub fn find_site(edit tx: Tx, id: Int) -> Site {
  tx.find<Site>(access.sites(), id) else fail error.not_found("There's no such site.")
}

pub fn find_own_site(member: Member, edit tx: Tx, id: Int) -> Site {
  site = find_site(edit tx, id)
  if site.organization_id != member.organization_id {
    fail error.forbidden("That isn't your site.")
  }

  site
}

// ## Item types

data NewItemType is Json { name: Name }

fn add_item_type(admin: Admin, edit tx: Tx, new: NewItemType) -> Created<ItemType> {
  added = tx.execute_one<ItemType>("""
    insert into {access.item_types_for_admin(admin)} (name) values ({new.name})
    on conflict (name) do nothing returning *
    """)
  Created(added else fail name_taken())
}

fn list_item_types(_: User, paging: Paging) -> Page<ItemType> {
  db.page<ItemType>(access.item_types(), "id", paging.page())
}

pub fn check_item_types(edit tx: Tx, ids: [Int]) {
  known = tx.all<Int>("select id from {access.item_types()} where id = any({ids})")
  if known.size != Set.of(ids).size { fail error.not_found("There's no such item type.") }
}
