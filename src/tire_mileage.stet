// The report of how far one tire has gone, by fitting and by truck.
import format { Flat }
import json { Json }
import server/db { Tx }
import server/http { SignedIn }
import server/verbs { Verbs }
import ./access { FittingId, TireId, VehicleId }
import ./distances { Mileage, shown }
import ./fleet_history
import ./mileage { Fleet, Stay }
import ./odometer { Distance }
import ./tire_history
import ./tires
import ./turns

pub fn add_routes(edit router: http.Router<Text>) {
  router.with(turns.miles_options(), group => group.read("GET /tires/:id/mileage", show))
}

data Leg is Json { truck_id: VehicleId, from: Moment, until: Moment, mileage: Flat<Mileage> }

data FittingMileage {
  id: FittingId,
  vehicle_id: VehicleId,
  position: Text,
  is_spare: Bool,
  fitted_at: Moment,
  removed_at: Moment?,
  mileage: Flat<Mileage>,
  legs: List<Leg>,
}

FittingMileage is Json { writes_null = true }

data TireMileage is Json { tire_id: TireId, mileage: Flat<Mileage>, fittings: List<FittingMileage> }

fn legs_of(fleet: Fleet, stay: Stay) -> List<Leg> {
  fleet.hauls(stay).map(haul => Leg {
    truck_id: haul.truck,
    from: haul.period.from,
    until: haul.period.until,
    mileage: shown(fleet.hauled(haul)),
  })
}

fn show(_: SignedIn<Text>, id: TireId) -> TireMileage { turns.run_miles(tx => report(edit tx, id)) }

fn report(edit tx: Tx, id: TireId) -> TireMileage {
  _ = tires.find(edit tx, id)
  now = Clock.now()
  fittings = tire_history.fittings_of(edit tx, [id])
  stays = fittings.map(fitting => fitting.stay(now))
  fleet = fleet_history.load(edit tx, stays.filter_map(stay => stay), now)
  var parts = List<Distance>(), listed = List<FittingMileage>()
  for i, fitting in fittings {
    distance = stays[i].map(stay => fleet.distance(stay)) else Distance {}
    parts.push(distance)
    listed.push(FittingMileage {
      id: fitting.id,
      vehicle_id: fitting.vehicle_id,
      position: fitting.position,
      is_spare: fitting.is_spare,
      fitted_at: fitting.fitted_at,
      removed_at: fitting.removed_at,
      mileage: shown(distance),
      legs: stays[i].map(stay => legs_of(fleet, stay)) else [],
    })
  }

  TireMileage { tire_id: id, mileage: shown(mileage.total(parts)), fittings: listed }
}
