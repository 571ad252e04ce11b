// Trucks' odometer readings.
import json { Json }
import sql { Row }
import server/db { Page, Tx }
import server/http { Created, SignedIn }
import server/owned
import server/row
import server/verbs { Verbs }
import ./access { Dispatcher, ReadingId, VehicleId }
import ./entry_times
import ./odometer { Miles }
import ./vehicles

pub fn add_routes(edit router: http.Router<Text>) {
  router.change("POST /readings", add)
  router.read("GET /readings", list)
  router.change("DELETE /readings/:id", remove)
}

data Reading is Json, Row { id: ReadingId, truck_id: VehicleId, read_at: Moment, miles: Miles }
data NewReading is Json { truck_id: VehicleId, read_at: Moment?, miles: Miles }

// The database refuses a reading that doesn't fit between its neighbors.
fn add(dispatcher: Dispatcher, edit tx: Tx, new: NewReading) -> Created<Reading> {
  read_at = entry_times.checked("read_at", new.read_at)
  vehicles.require_kind(edit tx, new.truck_id, :truck)
  Created(row.required(tx.execute_one<Reading>("""
    insert into {access.readings_for(dispatcher)} (truck_id, read_at, miles)
    values ({new.truck_id}, {read_at}, {new.miles}) returning *
    """)))
}

data Filter is http.Query { truck_id: VehicleId }

fn list(_: SignedIn<Text>, filter: Filter, paging: owned.Wanted<500>) -> Page<Reading> {
  rows = access.readings().where("truck_id = {filter.truck_id}")
  db.page<Reading>(rows, "read_at desc, id desc", paging.page())
}

fn remove(dispatcher: Dispatcher, edit tx: Tx, id: ReadingId) {
  tx.must_change("delete from {access.readings_for(dispatcher)} where id = {id}")
}
