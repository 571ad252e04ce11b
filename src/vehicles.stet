// Trucks and trailers, and the positions that they have for tires.
import error
import json { Json }
import sql { Row }
import server/db { Page, Tx }
import server/http { Created, SignedIn, Staff }
import server/owned
import server/row
import server/verbs { Verbs }
import ./access { TireId, VehicleId }
import ./positions { Axle }

pub fn add_routes(edit router: http.Router<Text>) {
  router.change("POST /vehicles", add)
  router.read("GET /vehicles", list)
  router.query("GET /vehicles/:id", show)
  router.change("DELETE /vehicles/:id", remove)
}

pub type Kind = truck | trailer
pub Kind is Json, Row

pub data Vehicle is Json, Row { id: VehicleId, name: Text, kind: Kind }

pub fn find(edit tx: Tx, id: VehicleId) -> Vehicle {
  tx.find<Vehicle>(access.vehicles(), id) else fail error.new(404, "There's no vehicle {id.value}.")
}

pub fn names(edit tx: Tx) -> Map<VehicleId, Text> {
  Map.of(tx.all<Vehicle>("select * from {access.vehicles()}"), each => (each.id, each.name))
}

pub fn require_kind(edit tx: Tx, id: VehicleId, kind: Kind) {
  if find(edit tx, id).kind != kind { fail error.new(404, "Vehicle {id.value} isn't a {kind}.") }
}

// Returns the position's name as it's stored.
pub fn find_position(edit tx: Tx, id: VehicleId, name: Str) -> Text {
  _ = find(edit tx, id)
  tx.one<Text>(
    "select name from {access.positions()} where vehicle_id = {id} and name = {name.upper_ascii()}"
  ) else fail error.new(404, "Vehicle {id.value} has no such position.")
}

type Name = Text where not it.is_blank() and it.char_count() <= 100, "must have 1 to 100 characters"
type Axles = List<Axle> where 1 <= it.size <= 50
type Spares = Int where 0 <= it <= 50

data NewVehicle is Json { name: Name, kind: Kind, axles: Axles, spares: Spares = 0 }
data NewPosition is Row { vehicle_id: VehicleId, name: Text, is_spare: Bool }

fn add(manager: Staff<Text>, edit tx: Tx, new: NewVehicle) -> Created<Vehicle> {
  vehicle = row.required(tx.execute_one<Vehicle>("""
    insert into {access.vehicles_for(manager)} (name, kind) values ({new.name}, {new.kind})
    returning *
    """))

  rows = positions.of_vehicle(new.axles, new.spares).map(position => NewPosition {
    vehicle_id: vehicle.id,
    name: position.name(),
    is_spare: position.is_spare(),
  })

  _ = tx.insert_all(access.positions_for(manager), rows)
  Created(vehicle)
}

fn list(_: SignedIn<Text>, paging: owned.Wanted<500>) -> Page<Vehicle> {
  db.page<Vehicle>(access.vehicles(), "id", paging.page())
}

// With the tire that's in it now.
data ShownPosition is Row { name: Text, is_spare: Bool, tire_id: TireId? }
ShownPosition is Json { writes_null = true }

data Layout is Json { vehicle: Vehicle, positions: List<ShownPosition> }

fn show(_: SignedIn<Text>, edit tx: Tx, id: VehicleId) -> Layout {
  vehicle = find(edit tx, id)
  var rows = tx.all<ShownPosition>("""
    select name, is_spare, tire_id from {access.positions()}
    left join {access.fittings()} on fitting.vehicle_id = position.vehicle_id
      and fitting.position = position.name and removed_at is null
    where position.vehicle_id = {id}
    """)

  rows.sort_by(each => (each.is_spare, positions.named(each.name).number, each.name[..]))
  Layout { vehicle, positions: rows }
}

// This is for a vehicle that was entered wrongly. Foreign keys keep one that has a history.
fn remove(manager: Staff<Text>, edit tx: Tx, id: VehicleId) {
  tx.must_change("delete from {access.vehicles_for(manager)} where id = {id}")
}
