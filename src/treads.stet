// Measurements of tread depth.
import json { Json }
import sql { Row }
import server/db { Page, Tx }
import server/http { Created, SignedIn }
import server/owned
import server/row
import server/verbs { Verbs }
import ./access { Mechanic, TireId, TreadId }
import ./entry_times
import ./tires
import ./wear { Depth }

pub fn add_routes(edit router: http.Router<Text>) {
  router.change("POST /treads", add)
  router.read("GET /treads", list)
  router.change("DELETE /treads/:id", remove)
}

data Tread is Json, Row { id: TreadId, tire_id: TireId, measured_at: Moment, depth_mm: Depth }
data NewTread is Json { tire_id: TireId, measured_at: Moment?, depth_mm: Depth }

// A depth may be more than the last, since gauges differ and tires are retreaded.
fn add(mechanic: Mechanic, edit tx: Tx, new: NewTread) -> Created<Tread> {
  measured_at = entry_times.checked("measured_at", new.measured_at)
  _ = tires.find(edit tx, new.tire_id)
  Created(row.required(tx.execute_one<Tread>("""
    insert into {access.treads_for(mechanic)} (tire_id, measured_at, depth_mm)
    values ({new.tire_id}, {measured_at}, {new.depth_mm}) returning *
    """)))
}

data Filter is http.Query { tire_id: TireId }

fn list(_: SignedIn<Text>, filter: Filter, paging: owned.Wanted<500>) -> Page<Tread> {
  rows = access.treads().where("tire_id = {filter.tire_id}")
  db.page<Tread>(rows, "measured_at desc, id desc", paging.page())
}

fn remove(mechanic: Mechanic, edit tx: Tx, id: TreadId) {
  tx.must_change("delete from {access.treads_for(mechanic)} where id = {id}")
}
