// The work list: which wheels to change, with which tires, and what to buy.
import json { Json }
import time
import server/db
import server/http { SignedIn }
import server/verbs { Verbs }
import ./access { VehicleId }
import ./fittings { Move }
import ./forecast { Count, Prediction }
import ./forecast_records
import ./jobs { Job, Purchase, State, Swap }
import ./turns
import ./vehicles
import ./wheels { Reason }

pub fn add_routes(edit router: http.Router<Text>) {
  router.with(forecast.route_options(), group => group.read("GET /work", show))
}

data Item is Json {
  vehicle_id: VehicleId,
  vehicle_name: Text,
  reason: Reason,
  state: State,
  tires: List<Prediction>,
  fit: List<Prediction>,
  moves: List<Move>,
}

fn moves_for(swap: Swap) -> List<Move> {
  place = swap.off.place else panic("it's on a wheel")
  to = fittings.Place { vehicle_id: place.vehicle_id, position: place.position }
  [Move { tire_id: swap.off.tire.id, to: none }, Move { tire_id: swap.on.tire.id, to }]
}

fn item_for(job: Job, names: Map<VehicleId, Text>) -> Item {
  vehicle_id = job.wheel.hub.vehicle_id
  Item {
    vehicle_id,
    vehicle_name: names.get(vehicle_id) else panic("it was loaded in the same snapshot"),
    reason: job.reason,
    state: job.state,
    tires: job.wheel.tires.map(tire => forecast.shown(tire)),
    fit: job.swaps.map(swap => forecast.shown(swap.on)),
    moves: job.swaps.flat_map(swap => moves_for(swap)),
  }
}

type Days = Int where 0 <= it <= 365

data Wanted is http.Query {
  days: Days = 30,
  vehicle_id: VehicleId?,
  offset: Size = 0,
  limit: Count = 50,
}

data WorkList is Json { total: Int, items: List<Item>, to_buy: List<Purchase> }

fn show(_: SignedIn<Text>, request: http.Request, wanted: Wanted) -> WorkList {
  turns.run(:forecasts, () => {
    (records, names) = db.snapshot(tx => {
      if wanted.vehicle_id is some(id) { _ = vehicles.find(edit tx, id) }
      (forecast_records.load(edit tx, none), vehicles.names(edit tx))
    })

    request.compute(() => {
      last_day = time.date(records.now + 24h * wanted.days)
      var planned = jobs.plan(records.outlooks(), records.limits, last_day)
      to_buy = jobs.to_buy(planned)
      if wanted.vehicle_id is some(id) { planned.retain(job => job.wheel.hub.vehicle_id == id) }
      items = forecast.page(planned, wanted.offset, wanted.limit).map(job => item_for(job, names))
      WorkList { total: planned.size, items, to_buy }
    })
  })
}
