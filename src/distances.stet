// A distance as the reports of mileage and of intervals show it.
import format { Flat }
import json { Json }
import ./odometer { Distance }

pub data Mileage is Json { miles: Int, is_estimate: Bool, uncounted_seconds: Int }

pub fn shown(distance: Distance) -> Flat<Mileage> {
  claim result.value.miles == distance.miles and result.value.is_estimate == distance.is_estimate

  // Even a moment that's uncounted shows.
  claim (result.value.uncounted_seconds > 0) == (distance.uncounted > 0s)

  Flat(Mileage {
    miles: distance.miles,
    is_estimate: distance.is_estimate,
    uncounted_seconds: distance.uncounted.round_up(1s).seconds(),
  })
}
