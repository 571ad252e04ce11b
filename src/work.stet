// The work list: which wheels to change, with which tires, and what to buy.
import json { Json }
import time
import server/db
import server/http { SignedIn }
import server/verbs { Verbs }
import ./access { VehicleId }
import ./forecast { Count, Prediction }
import ./turns
import ./vehicles
import ./wheels { Need, Reason }

pub fn add_routes(edit router: http.Router<Text>) {
  router.with(forecast.route_options(), group => group.read("GET /work", show))
}

data Item is Json {
  vehicle_id: VehicleId,
  vehicle_name: Text,
  reason: Reason,
  tires: List<Prediction>,
}

fn item_for(need: Need, names: Map<VehicleId, Text>) -> Item {
  vehicle_id = need.wheel.hub.vehicle_id
  Item {
    vehicle_id,
    vehicle_name: names.get(vehicle_id) else panic("it was loaded in the same snapshot"),
    reason: need.reason,
    tires: need.wheel.tires.map(tire => forecast.shown(tire)),
  }
}

type Days = Int where 0 <= it <= 365

data Wanted is http.Query {
  days: Days = 30,
  vehicle_id: VehicleId?,
  offset: Size = 0,
  limit: Count = 50,
}

data WorkList is Json { total: Int, items: List<Item> }

fn show(_: SignedIn<Text>, request: http.Request, wanted: Wanted) -> WorkList {
  turns.run(:forecasts, () => {
    (records, names) = db.snapshot(tx => {
      if wanted.vehicle_id is some(id) { _ = vehicles.find(edit tx, id) }
      (forecast.load(edit tx, none), vehicles.names(edit tx))
    })

    request.compute(() => {
      last_day = time.date(records.now + 24h * wanted.days)
      var needs = wheels.needs(records.outlooks(), records.limits, last_day)
      if wanted.vehicle_id is some(id) { needs.retain(need => need.wheel.hub.vehicle_id == id) }
      page = forecast.page(needs, wanted.offset, wanted.limit)
      WorkList { total: needs.size, items: page.map(need => item_for(need, names)) }
    })
  })
}
