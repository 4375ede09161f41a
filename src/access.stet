// Who is calling, and which rows they may reach. A statement takes each table from one of these
// functions, and the library adds the owner's condition, so a handler can't forget it.

import json { Json }
import keys
import sql { Row }
import server/auth
import server/db { Tx }
import server/http { SignedIn, Staff }
import server/row
import server/tables
import server/verbs
import ./rules/pour { Person }

// ## Callers
// A handler's first parameter is one of the callers below, or one of the library's.

// Foremen and buyers work for a builder. These are in order of rank, since the library knows a role
// by its number.
pub type Role = foreman | buyer | plant
pub Role is Json
pub Role is Row

// The first migration adds this account, which is the plant's.
const admin_id: Str = "1"

data TokenOwner is Row { id: Int, role: Role }

// The admin's token is a setting. Every other is stored, as its hash.
pub fn sign_in(request: http.SignInRequest, admin_token: keys.Key) -> auth.SignIn<Text> {
  proof = auth.verify_key("ADMIN_TOKEN", request.bearer(), admin_token) catch e {
    return auth.key_unavailable(e)
  }

  if proof is not none {
    return auth.by_proof_lookup(proof, _ => :found(copy admin_id, Int(Role.plant)))
  }

  auth.by_hash(request.bearer(), hash => {
    owner = Accounts.whole().find_by_token<TokenOwner>("token_hash", hash) else return :unknown
    :found("{owner.id}", Int(owner.role))
  })
}

// Anyone who's signed in. The plant's staff have no builder, and reach every builder's rows.
pub check User { builder_id: Int? }

data Employer is Row { builder_id: Int? }

pub User is verbs.Caller<Text> {
  checks = ["account"]
  fn admit(take by: SignedIn<Text>, _given: (), edit tx: Tx) -> User {
    account =
      row.required(tx.one<Employer>("select builder_id from {Accounts.readable(by.owner())}"))
    User { builder_id: account.builder_id }
  }
}

// A user who may place orders and see bills, which a foreman may not.
pub check Buyer { pub user: User }

pub Buyer is verbs.Caller<Text> {
  checks = ["account", "buyer"]
  role = Int(Role.buyer)
  fn admit(take by: SignedIn<Text>, given: (), edit tx: Tx) -> Buyer {
    Buyer { user: User.admit(by, given, edit tx) }
  }
}

// One of the plant's staff, at work on builders' orders.
pub check Dispatcher { pub staff: Staff<Text>, pub user: User }

pub Dispatcher is verbs.Caller<Text> {
  checks = ["plant"]
  fn admit(take by: Staff<Text>, _given: (), edit _tx: Tx) -> Dispatcher {
    Dispatcher { staff: by, user: User { builder_id: none } }
  }
}

// A user who proposes or answers a correction. Here the plant's staff act only for the plant.
pub check Signatory { pub user: User, pub person: Person }

pub Signatory is verbs.Caller<Text> {
  checks = ["account"]
  fn admit(take by: SignedIn<Text>, given: (), edit tx: Tx) -> Signatory {
    name = row.required(tx.one<Text>("select name from {Accounts.readable(by.owner())}"))
    user = User.admit(by, given, edit tx)
    person = Person { name, side: if user.builder_id is none { :plant } else { :builder } }
    Signatory { user, person }
  }
}

// ## Tables

pub type Accounts {}

Accounts is tables.OfMember {
  name = "account"
  member_column = "id"
}

pub fn accounts_for_staff(staff: Staff<Text>) -> sql.Writable<Accounts, sql.Everyone> {
  Accounts.whole().for_staff(staff)
}

pub type Mixes {}

// An order refers to its mix, site and tariff, so what it was placed on is fixed in those tables.
Mixes is tables.Shared {
  name = "mix"
  fixed = ["strength_mpa", "exposure_class", "slump_class", "aggregate_mm", "life_minutes"]
}

pub fn mixes() -> sql.Rows<Mixes> { Mixes.rows().read_only() }
pub fn mixes_for_staff(_: Staff<Text>) -> sql.Writable<Mixes, sql.Everyone> { Mixes.rows() }

pub type Builders {}
Builders is tables.Shared { name = "builder" }

pub fn builders_for_staff(_: Staff<Text>) -> sql.Writable<Builders, sql.Everyone> {
  Builders.rows()
}

pub type Sites {}

Sites is tables.Shared {
  name = "site"
  fixed = ["builder_id", "travel_minutes"]
}

pub fn sites_for_staff(_: Staff<Text>) -> sql.Writable<Sites, sql.Everyone> { Sites.rows() }

pub fn User.sites(self) -> sql.Rows<Sites> {
  builder_id = @builder_id else return Sites.rows().read_only()
  Sites.rows().where("builder_id = {builder_id}").read_only()
}

pub type Tariffs {}

Tariffs is tables.Shared {
  name = "tariff"
  fixed = ["minimum_load", "small_load_fee", "free_minutes", "waiting_per_minute"]
}

pub fn tariffs() -> sql.Rows<Tariffs> { Tariffs.rows().read_only() }
pub fn tariffs_for_staff(_: Staff<Text>) -> sql.Writable<Tariffs, sql.Everyone> { Tariffs.rows() }

pub type Trucks {}
Trucks is tables.Shared { name = "truck" }

pub fn trucks_for_staff(_: Staff<Text>) -> sql.Writable<Trucks, sql.Everyone> { Trucks.rows() }

pub type Drives {}
Drives is tables.Shared { name = "drive" }

pub fn drives_for_staff(_: Staff<Text>) -> sql.Writable<Drives, sql.Everyone> { Drives.rows() }

pub type Orders {}

Orders is tables.Shared {
  name = "pour_order"
  fixed = ["builder_id", "site_id", "mix_id", "tariff_id", "price", "rate"]
}

pub fn User.orders(self) -> sql.Writable<Orders, sql.Everyone> {
  builder_id = @builder_id else return Orders.rows()
  Orders.rows().restrict_to("builder_id = {builder_id}")
}

pub type Tickets {}

Tickets is tables.OfParent {
  Parent = Orders
  name = "ticket"
  parent_column = "order_id"
  may_cross = ["source_order_id, source_number"]
}

pub fn User.tickets(self) -> sql.Writable<Tickets, sql.Children> {
  tables.any_owner_references<Tickets>()  // A diverted load may come from any builder.
  Tickets.under(@orders().as_parents()).writable()
}

pub type Corrections {}

// Only a correction's answer is ever updated.
Corrections is tables.OfParent {
  Parent = Orders
  name = "correction"
  parent_column = "order_id"
  mentions = ["ticket_number"]  // That ticket is of the same order.
  fixed = [
    "ticket_number", "number", "side", "note", "poured", "reason", "arrived_at", "finished_at",
    "was_poured", "was_reason", "was_arrived_at", "was_finished_at", "proposed_by", "proposed_at",
  ]
}

pub fn User.corrections(self) -> sql.Writable<Corrections, sql.Children> {
  Corrections.under(@orders().as_parents()).writable()
}

pub type Invoices {}

Invoices is tables.OfParent {
  Parent = Orders
  name = "invoice"
  parent_column = "order_id"
}

pub fn Buyer.invoices(self) -> sql.Rows<Invoices> {
  Invoices.under(@user.orders().as_parents()).readable()
}

pub fn Dispatcher.invoices(self) -> sql.Writable<Invoices, sql.Children> {
  Invoices.under(@user.orders().as_parents()).writable()
}
