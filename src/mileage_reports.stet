// The routes that say how far things have gone.
import format { Flat }
import json { Json }
import server/db { Tx }
import server/http { SignedIn }
import server/verbs { Verbs }
import ./access { FittingId, TireId, VehicleId }
import ./fleet_history
import ./mileage { Fleet }
import ./odometer { Distance }
import ./tire_history
import ./tires
import ./turns

pub fn add_routes(edit router: http.Router<Text>) {
  router.with(turns.miles_options(), group => group.read("GET /tires/:id/mileage", show))
}

pub data Mileage is Json { miles: Int, is_estimate: Bool, uncounted_seconds: Int }

pub fn shown(distance: Distance) -> Flat<Mileage> {
  claim result.value.miles == distance.miles and result.value.is_estimate == distance.is_estimate

  // Even a moment that's uncounted shows.
  claim (result.value.uncounted_seconds > 0) == (distance.uncounted > 0s)

  Flat(Mileage {
    miles: distance.miles,
    is_estimate: distance.is_estimate,
    uncounted_seconds: distance.uncounted.round_up(1s).seconds(),
  })
}

data Leg is Json { truck_id: VehicleId, from: Moment, until: Moment, mileage: Flat<Mileage> }

data FittingMileage {
  id: FittingId,
  vehicle_id: VehicleId,
  position: Text,
  is_spare: Bool,
  fitted_at: Moment,
  removed_at: Moment?,
  mileage: Flat<Mileage>,
  legs: List<Leg>,
}

FittingMileage is Json { writes_null = true }

data TireMileage is Json { tire_id: TireId, mileage: Flat<Mileage>, fittings: List<FittingMileage> }

fn legs_of(fleet: Fleet, stay: mileage.Stay) -> List<Leg> {
  fleet.hauls(stay).map(haul => Leg {
    truck_id: haul.truck,
    from: haul.period.from,
    until: haul.period.until,
    mileage: shown(fleet.hauled(haul)),
  })
}

fn show(_: SignedIn<Text>, id: TireId) -> TireMileage {
  turns.run_miles(tx => tire_mileage(edit tx, id))
}

fn tire_mileage(edit tx: Tx, id: TireId) -> TireMileage {
  _ = tires.find(edit tx, id)
  now = Clock.now()
  fittings = tire_history.fittings_of(edit tx, [id])
  stays = fittings.filter_map(fitting => fitting.stay(now))
  fleet = fleet_history.load(edit tx, stays, now)
  TireMileage {
    tire_id: id,
    mileage: shown(mileage.total(stays.map(stay => fleet.distance(stay)))),
    fittings: fittings.map(fitting => FittingMileage {
      id: fitting.id,
      vehicle_id: fitting.vehicle_id,
      position: fitting.position,
      is_spare: fitting.is_spare,
      fitted_at: fitting.fitted_at,
      removed_at: fitting.removed_at,
      mileage: shown(fitting.stay(now).map(stay => fleet.distance(stay)) else Distance {}),
      legs: fitting.stay(now).map(stay => legs_of(fleet, stay)) else [],
    }),
  }
}
