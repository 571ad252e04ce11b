// Which tire was in which position, and when. A tire with no fitting is in the storeroom.
import error
import json { Json }
import sql { Row }
import server/db { Page, Tx }
import server/http { Created, SignedIn }
import server/owned
import server/row
import server/verbs { Verbs }
import ./access { FittingId, Mechanic, TireId, VehicleId }
import ./entry_times
import ./tires
import ./vehicles

pub fn add_routes(edit router: http.Router<Text>) {
  router.change("POST /fittings", add)
  router.read("GET /fittings", list)
  router.change("PATCH /fittings/:id", amend)
  router.change("DELETE /fittings/:id", remove)
  router.change("POST /moves", move_tires)
}

data Fitting is Row {
  id: FittingId,
  tire_id: TireId,
  vehicle_id: VehicleId,
  position: Text,
  fitted_at: Moment,
  removed_at: Moment?,
}

Fitting is Json { writes_null = true }

data NewFitting is Json {
  tire_id: TireId,
  vehicle_id: VehicleId,
  position: Text,
  fitted_at: Moment?,
  removed_at: Moment?,
}

fn add(mechanic: Mechanic, edit tx: Tx, new: NewFitting) -> Created<Fitting> {
  Created(insert(mechanic, edit tx, new))
}

fn insert(mechanic: Mechanic, edit tx: Tx, new: NewFitting) -> Fitting {
  fitted_at = entry_times.checked("fitted_at", new.fitted_at)
  removed_at = entry_times.checked_end("removed_at", new.removed_at, fitted_at)
  _ = tires.find(edit tx, new.tire_id)
  position = vehicles.find_position(edit tx, new.vehicle_id, new.position)
  row.required(tx.execute_one<Fitting>("""
    insert into {access.fittings_for(mechanic)} (tire_id, vehicle_id, position, fitted_at, removed_at)
    values ({new.tire_id}, {new.vehicle_id}, {position}, {fitted_at}, {removed_at}) returning *
    """))
}

data Filter is http.Query { tire_id: TireId?, vehicle_id: VehicleId? }

fn list(_: SignedIn<Text>, filter: Filter, paging: owned.Wanted<500>) -> Page<Fitting> {
  var rows = access.fittings()
  if filter.tire_id is some(id) { rows = rows.where("tire_id = {id}") }
  if filter.vehicle_id is some(id) { rows = rows.where("vehicle_id = {id}") }
  db.page<Fitting>(rows, "fitted_at desc, id desc", paging.page())
}

data Times is Json { fitted_at: Moment, removed_at: Moment? }

fn amend(mechanic: Mechanic, edit tx: Tx, id: FittingId, patch: http.Patch<Times>) -> Fitting {
  before = error.found(tx.find<Fitting>(access.fittings(), id))
  times = patch.applied_to(Times { fitted_at: before.fitted_at, removed_at: before.removed_at })
  fitted_at = entry_times.checked("fitted_at", times.fitted_at)
  removed_at = entry_times.checked_end("removed_at", times.removed_at, fitted_at)
  after = Fitting { ..before, fitted_at, removed_at }
  tx.save(access.fittings_for(mechanic), before, after)
  after
}

// This is for a fitting that never happened. To take a tire off, give its fitting an end.
fn remove(mechanic: Mechanic, edit tx: Tx, id: FittingId) {
  tx.must_change("delete from {access.fittings_for(mechanic)} where id = {id}")
}

pub data Destination is Json { vehicle_id: VehicleId, position: Text }

// A tire that goes nowhere goes to the storeroom.
pub data Move is Json { tire_id: TireId, to: Destination? }

type MoveList = List<Move> where 1 <= it.size <= 250
data Moves is Json { at: Moment?, moves: MoveList }
data Moved is Json { ended: List<Fitting>, begun: List<Fitting> }

// A change of tires or a rotation. They all come off before any goes on, so they can trade places.
fn move_tires(mechanic: Mechanic, edit tx: Tx, job: Moves) -> Moved {
  at = entry_times.checked("at", job.at)
  if Set.of(job.moves.map(move => move.tire_id)).size < job.moves.size {
    fail error.bad_request("A tire is listed twice.")
  }

  var moved = Moved { ended: [], begun: [] }
  for move in job.moves {
    if take_off(mechanic, edit tx, move.tire_id, at) is some(ended) { moved.ended.push(ended) }
  }

  for move in job.moves {
    Destination { vehicle_id, position } = move.to else continue
    new = NewFitting {
      tire_id: move.tire_id,
      vehicle_id,
      position,
      fitted_at: at,
      removed_at: none,
    }

    moved.begun.push(insert(mechanic, edit tx, new))
  }

  moved
}

// Returns none if the tire was in the storeroom.
fn take_off(mechanic: Mechanic, edit tx: Tx, tire_id: TireId, at: Moment) -> Fitting? {
  _ = tires.find(edit tx, tire_id)
  latest = try tx.one<Fitting>(
    "select * from {access.fittings()} where tire_id = {tire_id} order by fitted_at desc limit 1"
  )

  if latest.fitted_at >= at or (latest.removed_at is some(end) and end > at) {
    fail error.conflict("Tire {tire_id.value} has been moved since then.", "out_of_order")
  }

  if latest.removed_at is not none { return none }
  ended = Fitting { ..latest, removed_at: at }
  tx.save(access.fittings_for(mechanic), latest, ended)
  ended
}
