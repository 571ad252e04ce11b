// Which tire was in which position, and when. A tire with no fitting is in the storeroom.
import error
import json { Json }
import sql { Row }
import server/db { Page, Tx }
import server/http { Created, SignedIn }
import server/owned
import server/row
import server/verbs { Verbs }
import ./access { FittingId, Mechanic, TireId, VehicleId }
import ./entry_times
import ./tires
import ./vehicles

pub fn add_routes(edit router: http.Router<Text>) {
  router.change("POST /fittings", add)
  router.read("GET /fittings", list)
  router.change("PATCH /fittings/:id", amend)
  router.change("DELETE /fittings/:id", remove)
}

data Fitting is Row {
  id: FittingId,
  tire_id: TireId,
  vehicle_id: VehicleId,
  position: Text,
  fitted_at: Moment,
  removed_at: Moment?,
}

Fitting is Json { writes_null = true }

data NewFitting is Json {
  tire_id: TireId,
  vehicle_id: VehicleId,
  position: Text,
  fitted_at: Moment?,
  removed_at: Moment?,
}

fn add(mechanic: Mechanic, edit tx: Tx, new: NewFitting) -> Created<Fitting> {
  fitted_at = entry_times.checked("fitted_at", new.fitted_at)
  removed_at = entry_times.checked_end("removed_at", new.removed_at, fitted_at)
  _ = tires.find(edit tx, new.tire_id)
  position = vehicles.find_position(edit tx, new.vehicle_id, new.position)
  Created(row.required(tx.execute_one<Fitting>("""
    insert into {access.fittings_for(mechanic)} (tire_id, vehicle_id, position, fitted_at, removed_at)
    values ({new.tire_id}, {new.vehicle_id}, {position}, {fitted_at}, {removed_at}) returning *
    """)))
}

data Filter is http.Query { tire_id: TireId?, vehicle_id: VehicleId? }

fn list(_: SignedIn<Text>, filter: Filter, paging: owned.Wanted<500>) -> Page<Fitting> {
  var rows = access.fittings()
  if filter.tire_id is some(id) { rows = rows.where("tire_id = {id}") }
  if filter.vehicle_id is some(id) { rows = rows.where("vehicle_id = {id}") }
  db.page<Fitting>(rows, "fitted_at desc, id desc", paging.page())
}

data Times is Json { fitted_at: Moment, removed_at: Moment? }

fn amend(mechanic: Mechanic, edit tx: Tx, id: FittingId, patch: http.Patch<Times>) -> Fitting {
  before = error.found(tx.find<Fitting>(access.fittings(), id))
  times = patch.applied_to(Times { fitted_at: before.fitted_at, removed_at: before.removed_at })
  fitted_at = entry_times.checked("fitted_at", times.fitted_at)
  removed_at = entry_times.checked_end("removed_at", times.removed_at, fitted_at)
  after = Fitting { ..before, fitted_at, removed_at }
  tx.save(access.fittings_for(mechanic), before, after)
  after
}

// This is for a fitting that never happened. To take a tire off, give its fitting an end.
fn remove(mechanic: Mechanic, edit tx: Tx, id: FittingId) {
  tx.must_change("delete from {access.fittings_for(mechanic)} where id = {id}")
}
