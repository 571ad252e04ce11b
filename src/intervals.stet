// A truck's miles, divided at each change of trailer or tire.
import error
import format { Flat }
import json { Json }
import sql { Row }
import server/db { Tx }
import server/http { SignedIn }
import server/verbs { Verbs }
import ./access { VehicleId }
import ./distances { Mileage, shown }
import ./fleet_history
import ./odometer { Distance, Odometer }
import ./period { Period }
import ./turns
import ./vehicles

pub fn add_routes(edit router: http.Router<Text>) {
  router.with(turns.miles_options(), group => group.read("GET /vehicles/:id/intervals", show))
}

data Window is http.Query { from: Moment?, until: Moment? }

data Interval is Json {
  from: Moment,
  until: Moment,
  trailer_ids: List<VehicleId>,
  mileage: Flat<Mileage>,
}

data Report is Json { truck_id: VehicleId, mileage: Flat<Mileage>, intervals: List<Interval> }

fn show(_: SignedIn<Text>, id: VehicleId, window: Window) -> Report {
  turns.run_miles(tx => report(edit tx, id, window))
}

fn report(edit tx: Tx, id: VehicleId, window: Window) -> Report {
  vehicles.require_kind(edit tx, id, :truck)
  during = period_of(edit tx, id, window)
    else return Report { truck_id: id, mileage: shown(Distance {}), intervals: [] }

  cuts = [during.from] + changes(edit tx, id, during) + [during.until]
  gauge =
    fleet_history.odometers_around(edit tx, Map.of_pairs([(id, cuts)])).get(id) else Odometer()
  var intervals = gauge.divide(cuts).map(part => Interval {
    from: part.period.from,
    until: part.period.until,
    trailer_ids: [],
    mileage: shown(part.distance),
  })

  for pull in pulls(edit tx, id, during) {
    first = intervals.partition_point(interval => interval.from < pull.coupled_at)
    end = intervals.partition_point(
      interval => interval.from < (pull.uncoupled_at else during.until)
    )
    for index in first..end { intervals[index].trailer_ids.push(pull.trailer_id) }
  }

  Report { truck_id: id, mileage: shown(gauge.distance(during)), intervals }
}

data ReadingSpan is Row { first: Moment?, last: Moment? }

// An end that's left out is the truck's first or last reading.
fn period_of(edit tx: Tx, truck: VehicleId, window: Window) -> Period? {
  if window.from is some(from) and window.until is some(until) and from >= until {
    fail error.bad_request("until must be after from")
  }

  span = try tx.one<ReadingSpan>("""
    select min(read_at) as first, max(read_at) as last from {access.readings()}
    where truck_id = {truck}
    """)

  period.between(try (window.from else span.first), try (window.until else span.last))
}

// In order, the moments inside a period when a trailer or a tire that the truck moves was changed.
fn changes(edit tx: Tx, truck: VehicleId, during: Period) -> List<Moment> {
  tx.all<Moment>("""
    select moment from (
      select unnest(array[coupled_at, uncoupled_at]) as moment from {access.couplings()}
      where truck_id = {truck}
      union
      select unnest(array[fitted_at, removed_at]) from {access.fittings()} where vehicle_id = {truck}
      union
      select moment from {access.couplings()}
      join {access.fittings()} on vehicle_id = trailer_id, unnest(array[fitted_at, removed_at]) moment
      where truck_id = {truck} and moment <@ tstzrange(coupled_at, uncoupled_at)
    ) change where {during.from} < moment and moment < {during.until} order by moment
    """)
}

data Pull is Row { trailer_id: VehicleId, coupled_at: Moment, uncoupled_at: Moment? }

fn pulls(edit tx: Tx, truck: VehicleId, during: Period) -> List<Pull> {
  tx.all<Pull>("""
    select trailer_id, coupled_at, uncoupled_at from {access.couplings()}
    where truck_id = {truck} and coupled_at < {during.until}
      and (uncoupled_at is null or uncoupled_at > {during.from})
    order by hitch
    """)
}
