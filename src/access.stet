// Who is calling, and which rows they may reach. Everyone who's signed in reads the whole fleet. To
// write a table, a statement has to get it from a function here that asks for the right role.

import error
import json { Json }
import keys
import sql { Row }
import server/auth
import server/http { SignedIn, Staff }
import server/row_ids { Id }
import server/tables
import server/verbs

// ## Callers

// The library knows a role by its number, and takes the last for staff.
pub type Role = dispatcher | mechanic | manager
pub Role is Json
pub Role is Row

// The first migration adds this account, which is a manager.
const admin_id: Str = "1"

data TokenOwner is Row { id: Int, role: Role }

// The admin's token is a setting. Every other is stored, as its hash.
pub fn sign_in(request: http.SignInRequest, admin_token: keys.Key) -> auth.SignIn<Text> {
  proof = auth.verify_key("ADMIN_TOKEN", request.bearer(), admin_token) catch e {
    return auth.key_unavailable(e)
  }

  if proof is not none {
    return auth.by_proof_lookup(proof, _ => :found(copy admin_id, Int(Role.manager)))
  }

  auth.by_hash(request.bearer(), hash => {
    owner = Accounts.whole().find_by_token<TokenOwner>("token_hash", hash) else return :unknown
    :found("{owner.id}", Int(owner.role))
  })
}

fn require_role(caller: SignedIn<Text>, role: Role) {
  if caller.role != Int(role) and caller.role != Int(Role.manager) { fail error.forbidden() }
}

// A mechanic or a manager.
pub check Mechanic {}

pub Mechanic is verbs.Caller<Text> {
  checks = ["not a dispatcher"]
  fn admit(take by: SignedIn<Text>, _given: (), edit _tx: verbs.NoDatabase) -> Mechanic {
    require_role(by, :mechanic)
    Mechanic {}
  }
}

// A dispatcher or a manager.
pub check Dispatcher {}

pub Dispatcher is verbs.Caller<Text> {
  checks = ["not a mechanic"]
  fn admit(take by: SignedIn<Text>, _given: (), edit _tx: verbs.NoDatabase) -> Dispatcher {
    require_role(by, :dispatcher)
    Dispatcher {}
  }
}

// ## Tables

pub type Accounts {}

Accounts is tables.OfMember {
  name = "account"
  member_column = "id"
}

pub fn accounts_for(manager: Staff<Text>) -> sql.Writable<Accounts, sql.Everyone> {
  Accounts.whole().for_staff(manager)
}

pub type Tires {}
pub type TireId = Id<Tires>
Tires is tables.Shared { name = "tire" }

pub Tires is row_ids.Table {
  Key = Int
  fn column() -> row_ids.Column { Tires.whole().ids_in("id") }
}

pub fn tires() -> sql.Rows<Tires> { Tires.rows().read_only() }
pub fn tires_for(_: Mechanic) -> sql.Writable<Tires, sql.Everyone> { Tires.rows() }

pub type Vehicles {}
pub type VehicleId = Id<Vehicles>
Vehicles is tables.Shared { name = "vehicle" }

pub Vehicles is row_ids.Table {
  Key = Int
  fn column() -> row_ids.Column { Vehicles.whole().ids_in("id") }
}

pub fn vehicles() -> sql.Rows<Vehicles> { Vehicles.rows().read_only() }
pub fn vehicles_for(_: Staff<Text>) -> sql.Writable<Vehicles, sql.Everyone> { Vehicles.rows() }

pub type Positions {}
Positions is tables.Shared { name = "position" }

pub fn positions() -> sql.Rows<Positions> { Positions.rows().read_only() }
pub fn positions_for(_: Staff<Text>) -> sql.Writable<Positions, sql.Everyone> { Positions.rows() }

pub type Fittings {}
pub type FittingId = Id<Fittings>
Fittings is tables.Shared { name = "fitting" }

pub Fittings is row_ids.Table {
  Key = Int
  fn column() -> row_ids.Column { Fittings.whole().ids_in("id") }
}

pub fn fittings() -> sql.Rows<Fittings> { Fittings.rows().read_only() }
pub fn fittings_for(_: Mechanic) -> sql.Writable<Fittings, sql.Everyone> { Fittings.rows() }

pub type Couplings {}
pub type CouplingId = Id<Couplings>
Couplings is tables.Shared { name = "coupling" }

pub Couplings is row_ids.Table {
  Key = Int
  fn column() -> row_ids.Column { Couplings.whole().ids_in("id") }
}

pub fn couplings() -> sql.Rows<Couplings> { Couplings.rows().read_only() }
pub fn couplings_for(_: Dispatcher) -> sql.Writable<Couplings, sql.Everyone> { Couplings.rows() }

pub type Readings {}
pub type ReadingId = Id<Readings>
Readings is tables.Shared { name = "reading" }

pub Readings is row_ids.Table {
  Key = Int
  fn column() -> row_ids.Column { Readings.whole().ids_in("id") }
}

pub fn readings() -> sql.Rows<Readings> { Readings.rows().read_only() }
pub fn readings_for(_: Dispatcher) -> sql.Writable<Readings, sql.Everyone> { Readings.rows() }

pub type Treads {}
pub type TreadId = Id<Treads>
Treads is tables.Shared { name = "tread" }

pub Treads is row_ids.Table {
  Key = Int
  fn column() -> row_ids.Column { Treads.whole().ids_in("id") }
}

pub fn treads() -> sql.Rows<Treads> { Treads.rows().read_only() }
pub fn treads_for(_: Mechanic) -> sql.Writable<Treads, sql.Everyone> { Treads.rows() }

pub type Workshop {}
Workshop is tables.Shared { name = "workshop" }

pub fn workshop() -> sql.Rows<Workshop> { Workshop.rows().read_only() }
pub fn workshop_for(_: Staff<Text>) -> sql.Writable<Workshop, sql.Everyone> { Workshop.rows() }
