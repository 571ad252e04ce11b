// The work list: which wheels to change, with which tires, and what to buy.
import json { Json }
import time
import server/db { Tx }
import server/http { SignedIn }
import server/verbs { Verbs }
import ./access { VehicleId }
import ./fittings { Move }
import ./forecast_records { Records }
import ./jobs { Job, Purchase, State, Swap }
import ./paging { Count }
import ./predictions { Prediction }
import ./turns
import ./vehicles
import ./wheels { Criteria, Reason }

pub fn add_routes(edit router: http.Router<Text>) {
  router.with(turns.forecast_options(), group => group.read("GET /work", show))
}

data Item is Json {
  vehicle_id: VehicleId,
  vehicle_name: Text,
  reason: Reason,
  state: State,
  tires: List<Prediction>,
  fit: List<Prediction>,
  moves: List<Move>,
}

fn moves_for(swap: Swap) -> List<Move> {
  place = swap.off.place else panic("it's on a wheel")
  to = fittings.Destination { vehicle_id: place.vehicle_id, position: place.position }
  [Move { tire_id: swap.off.tire.id, to: none }, Move { tire_id: swap.on.tire.id, to }]
}

fn item_for(job: Job, names: Map<VehicleId, Text>) -> Item {
  vehicle_id = job.wheel.hub.vehicle_id
  Item {
    vehicle_id,
    vehicle_name: names.get(vehicle_id) else panic("it was loaded in the same snapshot"),
    reason: job.reason,
    state: job.state,
    tires: job.wheel.tires.map(tire => predictions.shown(tire)),
    fit: job.swaps.map(swap => predictions.shown(swap.on)),
    moves: job.swaps.flat_map(swap => moves_for(swap)),
  }
}

type Days = Int where 0 <= it <= 365

data Wanted is http.Query {
  days: Days = 30,
  vehicle_id: VehicleId?,
  offset: Size = 0,
  limit: Count = 50,
}

data WorkList is Json { total: Int, items: List<Item>, to_buy: List<Purchase> }

// Jobs compete for the storeroom, so the whole fleet is loaded even if one vehicle is asked about.
fn load(edit tx: Tx, wanted: Wanted) -> (Records, Map<VehicleId, Text>) {
  if wanted.vehicle_id is some(id) { _ = vehicles.find(edit tx, id) }
  (forecast_records.load(edit tx, none), vehicles.names(edit tx))
}

fn show(_: SignedIn<Text>, request: http.Request, wanted: Wanted) -> WorkList {
  turns.run_forecast(
    request,
    tx => load(edit tx, wanted),
    ((records, names)) => {
      last_day = time.date(records.now + 24h * wanted.days)
      var planned = jobs.plan(records.outlooks(), Criteria { limits: records.limits, last_day })
      to_buy = jobs.to_buy(planned)
      if wanted.vehicle_id is some(id) { planned.retain(job => job.wheel.hub.vehicle_id == id) }
      items = paging.page(planned, wanted.offset, wanted.limit).map(job => item_for(job, names))
      WorkList { total: planned.size, items, to_buy }
    },
  )
}
