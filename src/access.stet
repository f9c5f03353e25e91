// Who is calling, and which rows they may reach. A statement takes each table from one of these
// functions, so a handler can't forget whose rows it may see.

import error
import json { Json }
import keys
import sql { Row }
import server/auth
import server/db { Tx }
import server/http { SignedIn, Staff }
import server/row_ids { Id }
import server/tables
import server/verbs

// ## Callers

// In order of rank, since the library knows a role by its number.
pub type Role = clerk | manager | admin
pub Role is Json
pub Role is Row

// Whose token a request had when its headers arrived. A member's may be revoked before the handler
// runs, so a route takes one of the callers below and never a plain SignedIn.
pub type Bearer = admin | member(token_hash: [u8; 32], account_id: Int)

// Whoever runs the service. They set up the directory, and belong to no hotel or laundry.
pub type Admin = Staff<Bearer>

// The admin, a clerk or a manager.
pub check User {}

pub User is verbs.Caller<Bearer> {
  checks = ["user"]
  fn admit(take by: SignedIn<Bearer>, _given: (), edit tx: Tx) -> User {
    if by.id is not :admin { _ = member_of(by, edit tx) }
    User {}
  }
}

// A clerk or a manager. Only `admit` makes one, so a request can't choose whom it acts for.
pub check Member {
  pub readonly account_id: Int,
  pub readonly organization_id: Int,
  pub readonly role: Role,
}

pub Member is verbs.Caller<Bearer> {
  checks = ["member"]
  fn admit(take by: SignedIn<Bearer>, _given: (), edit tx: Tx) -> Member { member_of(by, edit tx) }
}

// Sends, counts, uses and washes linen, and takes stock.
pub check Clerk { pub readonly member: Member } where member.role == :clerk

pub Clerk is verbs.Caller<Bearer> {
  checks = ["member", "clerk"]
  fn admit(take by: SignedIn<Bearer>, _given: (), edit tx: Tx) -> Clerk {
    member = member_of(by, edit tx)
    if member.role != :clerk { fail error.forbidden("Only a clerk can do that.") }
    Clerk { member }
  }
}

// Puts linen into circulation, writes it off or finds it, reverses entries, decides stocktakes, and
// asks for the balance.
pub check Manager { pub readonly member: Member } where member.role == :manager

pub Manager is verbs.Caller<Bearer> {
  checks = ["member", "manager"]
  fn admit(take by: SignedIn<Bearer>, _given: (), edit tx: Tx) -> Manager {
    member = member_of(by, edit tx)
    if member.role != :manager { fail error.forbidden("Only a manager can do that.") }
    Manager { member }
  }
}

// This checks the token again, in the request's own transaction. A member's write also has to store
// a row that refers to their account, as entries, counts and decisions do. A revocation then either
// waits for that write, or makes it start again and be refused here.
fn member_of(caller: SignedIn<Bearer>, edit tx: Tx) -> Member {
  :member(token_hash, account_id) =
    caller.id else fail error.forbidden("The admin acts for no organization.")
  account = tx.find<Account>(Accounts.rows().where("token_hash = {token_hash}"), account_id)
    else fail error.new(401, "That token has been revoked or replaced.")
  Member {
    account_id: account.id.value,
    organization_id: account.organization_id,
    role: account.role,
  }
}

data TokenOwner is Row { id: Int, role: Role }

// The admin's token is a setting. Every other is stored, as its hash.
pub fn sign_in(request: http.SignInRequest, admin_token: keys.Key) -> auth.SignIn<Bearer> {
  proof = auth.verify_key("ADMIN_TOKEN", request.bearer(), admin_token) catch e {
    return auth.key_unavailable(e)
  }

  if proof is not none {
    return auth.by_proof_lookup_with_id(proof, _ => :found(Bearer.admin, Int(Role.admin)), id_of)
  }

  auth.by_hash_with_id(request.bearer(), hash => {
    owner = Accounts.whole().find_by_token<TokenOwner>("token_hash", hash) else return :unknown
    :found(Bearer.member(hash, owner.id), Int(owner.role))
  }, id_of)
}

// The library keeps idempotency keys under this, so they outlast a change of token.
fn id_of(bearer: Bearer) -> Text {
  match bearer {
    :admin => "admin"
    :member(_, account_id) => "{account_id}"
  }
}

// ## Accounts

pub type Accounts {}
pub data Account is Json, Row { id: Id<Accounts>, organization_id: Int, name: Text, role: Role }

// An account never changes sides or roles. Someone who does gets a new one.
Accounts is tables.Shared {
  name = "account"
  fixed = ["organization_id", "role"]
}

pub Accounts is row_ids.Table {
  Key = Int
  fn column() -> row_ids.Column { Accounts.whole().ids_in("id") }
}

pub fn own_account(member: Member) -> sql.Rows<Accounts> {
  Accounts.rows().where("id = {member.account_id}").read_only()
}

pub fn accounts_for_admin(_: Admin) -> sql.Writable<Accounts, sql.Everyone> { Accounts.rows() }

// ## The directory
// Everyone who's signed in may read it, and only the admin adds to it.

pub type Trade = hotel | laundry
pub Trade is Json
pub Trade is Row

// A hotel or a laundry. Either may own linen.
pub type Organizations {}
pub data Organization is Json, Row { id: Id<Organizations>, name: Text, kind: Trade }

Organizations is tables.Unowned {
  name = "organization"
  Public = Organization
}

pub Organizations is row_ids.Table {
  Key = Int
  fn column() -> row_ids.Column { Organizations.whole().ids_in("id") }
}

pub fn organizations() -> sql.Rows<Organization> { Organizations.readable() }

pub fn organizations_for_admin(admin: Admin) -> sql.Writable<Organizations, sql.Everyone> {
  Organizations.whole().for_staff(admin)
}

// A place where an organization keeps linen, whoever owns that linen.
pub type Sites {}
pub data Site is Json, Row { id: Id<Sites>, organization_id: Int, name: Text }

Sites is tables.Unowned {
  name = "site"
  Public = Site
  fixed = ["organization_id"]
}

pub Sites is row_ids.Table {
  Key = Int
  fn column() -> row_ids.Column { Sites.whole().ids_in("id") }
}

pub fn sites() -> sql.Rows<Site> { Sites.readable() }

pub fn sites_for_admin(admin: Admin) -> sql.Writable<Sites, sql.Everyone> {
  Sites.whole().for_staff(admin)
}

pub type ItemTypes {}
pub data ItemType is Json, Row { id: Id<ItemTypes>, name: Text }

ItemTypes is tables.Unowned {
  name = "item_type"
  Public = ItemType
}

pub ItemTypes is row_ids.Table {
  Key = Int
  fn column() -> row_ids.Column { ItemTypes.whole().ids_in("id") }
}

pub fn item_types() -> sql.Rows<ItemType> { ItemTypes.readable() }

pub fn item_types_for_admin(admin: Admin) -> sql.Writable<ItemTypes, sql.Everyone> {
  ItemTypes.whole().for_staff(admin)
}

// ## Linen
// A member changes what's at their organization's sites, whoever owns it. They also see what their
// organization owns, wherever it is.

// How many pieces of each item type an owner has put into circulation.
pub type Circulations {}
Circulations is tables.Shared { name = "circulation" }

pub fn own_circulation(member: Member) -> sql.Writable<Circulations, sql.Everyone> {
  Circulations.rows().restrict_to("owner_id = {member.organization_id}")
}

pub type Stocks {}

Stocks is tables.Shared {
  name = "stock"
  fixed = ["owner_id", "item_type_id", "site_id", "holder_id"]
}

pub fn held_stock(member: Member) -> sql.Writable<Stocks, sql.Everyone> {
  Stocks.rows().restrict_to("holder_id = {member.organization_id}")
}

pub fn visible_stock(member: Member) -> sql.Rows<Stocks> {
  id = member.organization_id
  Stocks.rows().where_any(["holder_id = {id}", "owner_id = {id}"]).read_only()
}

pub type Movements {}
Movements is tables.Shared { name = "movement" }

pub Movements is row_ids.Table {
  Key = Int
  fn column() -> row_ids.Column { Movements.whole().ids_in("id") }
}

pub fn own_movements(member: Member) -> sql.Writable<Movements, sql.Everyone> {
  Movements.rows().restrict_to("holder_id = {member.organization_id}")
}

pub fn visible_movements(member: Member) -> sql.Rows<Movements> {
  id = member.organization_id
  Movements.rows().where_any(["holder_id = {id}", "owner_id = {id}"]).read_only()
}

// ## Deliveries
// Only its two sides see a delivery. The linen's owner is always one of them.

pub type Deliveries {}

Deliveries is tables.Shared {
  name = "delivery"
  fixed = [
    "owner_id", "item_type_id", "condition", "from_site_id", "to_site_id", "sender_id",
    "receiver_id", "dispatched",
  ]
}

pub Deliveries is row_ids.Table {
  Key = Int
  fn column() -> row_ids.Column { Deliveries.whole().ids_in("id") }
}

pub fn own_deliveries(member: Member) -> sql.Writable<Deliveries, sql.Everyone> {
  id = member.organization_id
  Deliveries.rows().where_any(["sender_id = {id}", "receiver_id = {id}"])
}

// Whichever side's count settles a delivery, stock moves at both of its ends.
pub fn stock_of_both_sides(
  clerk: Clerk,
  sender_id: Int,
  receiver_id: Int,
) -> sql.Writable<Stocks, sql.Everyone> {
  require clerk.member.organization_id == sender_id or clerk.member.organization_id == receiver_id

  Stocks.rows().restrict_to("holder_id in ({sender_id}, {receiver_id})")
}

// Every figure that either side has entered.
pub type Counts {}

Counts is tables.OfParent {
  Parent = Deliveries
  name = "delivery_count"
  parent_column = "delivery_id"
}

pub fn own_counts(member: Member) -> sql.Writable<Counts, sql.Children> {
  Counts.under(own_deliveries(member).as_parents()).writable()
}

// ## Stocktakes
// The site's staff see all of one. Another owner's staff see it only if it names their linen, and
// then only those lines.

pub type Stocktakes {}

Stocktakes is tables.Shared {
  name = "stocktake"
  fixed = ["site_id", "holder_id"]
}

pub Stocktakes is row_ids.Table {
  Key = Int
  fn column() -> row_ids.Column { Stocktakes.whole().ids_in("id") }
}

pub fn own_stocktakes(member: Member) -> sql.Writable<Stocktakes, sql.Everyone> {
  Stocktakes.rows().restrict_to("holder_id = {member.organization_id}")
}

pub fn visible_stocktakes(member: Member) -> sql.Rows<Stocktakes> {
  id = member.organization_id
  owned = Lines.rows().where("owner_id = {id}").read_only()
  Stocktakes.rows()
    .where_any([
      "holder_id = {id}",
      "exists (select 1 from {owned} where stocktake_id = stocktake.id)",
    ])
    .read_only()
}

pub type Lines {}

Lines is tables.Shared {
  name = "stocktake_line"
  fixed = ["stocktake_id", "owner_id", "item_type_id", "site_id", "holder_id"]
}

pub fn own_lines(member: Member) -> sql.Writable<Lines, sql.Everyone> {
  Lines.rows().restrict_to("holder_id = {member.organization_id}")
}

pub fn visible_lines(member: Member) -> sql.Rows<Lines> {
  id = member.organization_id
  Lines.rows().where_any(["holder_id = {id}", "owner_id = {id}"]).read_only()
}

// Where each delivery that could still be corrected stood, as a stocktake was counted.
pub type DeliveryBaselines {}

DeliveryBaselines is tables.OfParent {
  Parent = Stocktakes
  name = "stocktake_delivery"
  parent_column = "stocktake_id"
}

pub fn own_delivery_baselines(member: Member) -> sql.Writable<DeliveryBaselines, sql.Children> {
  DeliveryBaselines.under(own_stocktakes(member).as_parents()).writable()
}
