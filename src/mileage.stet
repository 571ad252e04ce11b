// Joins fittings, couplings and odometers, to find how far a tire has gone.
import ./access { VehicleId }
import ./odometer { Distance, Odometer }
import ./period { Period }
import ./vehicles { Kind }

// A tire's stay in one position.
pub data Stay { vehicle: VehicleId, kind: Kind, is_spare: Bool, period: Period }

// A time during which something went wherever this truck did.
pub data Haul { truck: VehicleId, period: Period }

// It may be just the part of the records that some stays need, and is then only right about those.
// A trailer that isn't listed is taken to be parked, and all of an unlisted truck's time is
// uncounted.
pub data Fleet {
  couplings: Map<VehicleId, Couplings> = Map(),  // by trailer
  odometers: Map<VehicleId, Odometer> = Map(),   // by truck
}

spec fn is_hauled(hauls: [Haul], truck: VehicleId, moment: Moment) -> Bool {
  any haul in hauls {
    haul.truck == truck and haul.period.from <= moment < haul.period.until
  }
}

// Each ends before the next begins, so no moment is counted twice.
spec fn are_apart(hauls: [Haul]) -> Bool {
  every later in 0..hauls.size {
    every earlier in 0..later { hauls[earlier].period.until <= hauls[later].period.from }
  }
}

// One trailer's couplings.
pub type Couplings { hauls: List<Haul> = [] }
  claim are_apart(@hauls)

pub fn Couplings.new() -> Couplings { Couplings {} }

// Returns false, and adds nothing, if the last coupling hadn't ended when this one began.
pub fn Couplings.add(edit self, haul: Haul) -> Bool {
  claim result == (old @hauls).all(each => each.period.until <= haul.period.from)
  claim @hauls == if result { old @hauls + [haul] } else { old @hauls }

  if @hauls.last() is some(last) and haul.period.from < last.period.until { return false }
  @hauls.push(haul)
  true
}

// The parts that fall within a period.
fn Couplings.within(self, during: Period) -> List<Haul> {
  claim are_apart(result)
  claim every truck: VehicleId {
    every moment: Moment {
      is_hauled(result, truck, moment)
        == (during.from <= moment < during.until and is_hauled(@hauls, truck, moment))
    }
  }

  first = @hauls.partition_point(haul => haul.period.until <= during.from)
  end = @hauls.partition_point(haul => haul.period.from < during.until)
  @hauls[first..end].map(haul => Haul {
    ..haul,
    period: haul.period.overlap(during) else panic("the searches leave only those that overlap"),
  })
}

// When the tire was on the road, and with which trucks.
pub fn Fleet.hauls(self, stay: Stay) -> List<Haul> {
  claim are_apart(result)
  claim every truck: VehicleId {
    every moment: Moment {
      is_hauled(result, truck, moment)
        == (not stay.is_spare
          and stay.period.from <= moment < stay.period.until
          and match stay.kind {
            :truck => truck == stay.vehicle
            :trailer =>
              @couplings.get(stay.vehicle) is some(pulls) and is_hauled(pulls.hauls, truck, moment)
          })
    }
  }

  if stay.is_spare { return [] }
  match stay.kind {
    :truck => [Haul { truck: stay.vehicle, period: stay.period }]
    :trailer => (@couplings.get(stay.vehicle) else return []).within(stay.period)
  }
}

// The start of the earliest coupling that's listed. Returns none for a truck, or a trailer with
// none.
pub fn Fleet.first_coupled(self, vehicle: VehicleId) -> Moment? {
  (try @couplings.get(vehicle)).hauls.first()?.period.from
}

// The end of the last part of a stay that was on the road, and within its truck's readings.
pub fn Fleet.last_counted(self, stay: Stay) -> Moment? {
  for haul in reverse @hauls(stay) {
    if @odometers.get(haul.truck)?.span()?.overlap(haul.period) is some(part) { return part.until }
  }

  none
}

pub fn Fleet.hauled(self, haul: Haul) -> Distance {
  claim result.miles >= 0

  // It goes by that truck's own odometer. If that isn't listed, all of the time is uncounted.
  claim if @odometers.get(haul.truck) is some(own) {
    result == own.distance(haul.period)
  } else {
    result == Distance { uncounted: haul.period.until - haul.period.from }
  }

  gauge = @odometers.get(haul.truck) else return Distance { uncounted: haul.period.length() }
  gauge.distance(haul.period)
}

pub fn total(parts: [Distance]) -> Distance {
  claim result.miles == parts.sum(part => part.miles)
  claim result.is_estimate == parts.any(part => part.is_estimate)

  // No part's uncounted time is hidden.
  claim if parts.all(part => part.uncounted >= 0s) {
    every part in parts { part.uncounted <= result.uncounted }
  }

  var counted = 0s, uncounted = 0s
  for part in parts {
    counted += part.counted
    uncounted += part.uncounted
  }

  Distance {
    miles: parts.sum(part => part.miles),
    is_estimate: parts.any(part => part.is_estimate),
    counted,
    uncounted,
  }
}

pub fn Fleet.distance(self, stay: Stay) -> Distance {
  claim result.miles >= 0
  claim if stay.is_spare { result.miles == 0 and not result.is_estimate }
  claim result.miles == @hauls(stay).sum(haul => @hauled(haul).miles)
  claim result.is_estimate == @hauls(stay).any(haul => @hauled(haul).is_estimate)
  claim every haul in @hauls(stay) { @hauled(haul).uncounted <= result.uncounted }

  total(@hauls(stay).map(haul => @hauled(haul)))
}
