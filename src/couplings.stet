// Which truck pulled which trailer, and when.
import error
import json { Json }
import sql { Row }
import server/db { Page, Tx }
import server/http { Created, SignedIn }
import server/owned
import server/row
import server/verbs { Verbs }
import ./access { CouplingId, Dispatcher, VehicleId }
import ./entry_times
import ./vehicles

pub fn add_routes(edit router: http.Router<Text>) {
  router.change("POST /couplings", add)
  router.read("GET /couplings", list)
  router.change("PATCH /couplings/:id", amend)
  router.change("DELETE /couplings/:id", remove)
}

// A trailer's place behind its truck. A second trailer has to say that it's the second, so that an
// uncoupling which was forgotten is noticed, and doesn't put miles on a parked trailer.
type Hitch = Int where 1 <= it <= 9

data Coupling is Row {
  id: CouplingId,
  truck_id: VehicleId,
  trailer_id: VehicleId,
  hitch: Hitch,
  coupled_at: Moment,
  uncoupled_at: Moment?,
}

Coupling is Json { writes_null = true }

data NewCoupling is Json {
  truck_id: VehicleId,
  trailer_id: VehicleId,
  hitch: Hitch = 1,
  coupled_at: Moment?,
  uncoupled_at: Moment?,
}

fn add(dispatcher: Dispatcher, edit tx: Tx, new: NewCoupling) -> Created<Coupling> {
  coupled_at = entry_times.checked("coupled_at", new.coupled_at)
  uncoupled_at = entry_times.checked_end("uncoupled_at", new.uncoupled_at, coupled_at)
  vehicles.require_kind(edit tx, new.truck_id, :truck)
  vehicles.require_kind(edit tx, new.trailer_id, :trailer)
  Created(row.required(tx.execute_one<Coupling>("""
    insert into {access.couplings_for(dispatcher)}
      (truck_id, trailer_id, hitch, coupled_at, uncoupled_at)
    values ({new.truck_id}, {new.trailer_id}, {new.hitch}, {coupled_at}, {uncoupled_at}) returning *
    """)))
}

data Filter is http.Query { truck_id: VehicleId?, trailer_id: VehicleId? }

fn list(_: SignedIn<Text>, filter: Filter, paging: owned.Wanted<500>) -> Page<Coupling> {
  var rows = access.couplings()
  if filter.truck_id is some(id) { rows = rows.where("truck_id = {id}") }
  if filter.trailer_id is some(id) { rows = rows.where("trailer_id = {id}") }
  db.page<Coupling>(rows, "coupled_at desc, id desc", paging.page())
}

data Times is Json { coupled_at: Moment, uncoupled_at: Moment? }

fn amend(
  dispatcher: Dispatcher,
  edit tx: Tx,
  id: CouplingId,
  patch: http.Patch<Times>,
) -> Coupling {
  before = error.found(tx.find<Coupling>(access.couplings(), id))
  times =
    patch.applied_to(Times { coupled_at: before.coupled_at, uncoupled_at: before.uncoupled_at })
  coupled_at = entry_times.checked("coupled_at", times.coupled_at)
  uncoupled_at = entry_times.checked_end("uncoupled_at", times.uncoupled_at, coupled_at)
  after = Coupling { ..before, coupled_at, uncoupled_at }
  tx.save(access.couplings_for(dispatcher), before, after)
  after
}

// This is for a coupling that never happened. To drop a trailer, give its coupling an end.
fn remove(dispatcher: Dispatcher, edit tx: Tx, id: CouplingId) {
  tx.must_change("delete from {access.couplings_for(dispatcher)} where id = {id}")
}
