// Loads what the forecast, the search for partners and the work list are worked out from.
import sql { Row }
import server/db { Tx }
import ./access { VehicleId }
import ./fleet_history
import ./mileage { Fleet, Stay }
import ./outlook { Life, Outlook }
import ./tire_history
import ./tires
import ./vehicles { Kind }
import ./wear { Limits }
import ./workshop

pub data Records { lives: List<Life>, fleet: Fleet, limits: Limits, now: Moment }

// A scrapped tire counts toward its size's rate for this long after its latest measurement.
const scrapped_tires_count_for = 24h * 365

// With a size, it has only the tires of that size.
pub fn load(edit tx: Tx, size: Text?) -> Records {
  claim if succeeds {
    last workshop.limits returned stored and result.limits == stored
  }

  now = Clock.now()
  wanted = tires.in_service_or_measured(edit tx, size, now - scrapped_tires_count_for)
  lives = tire_history.lives_of(edit tx, wanted, now)
  fleet = fleet_history.load(edit tx, stays_needed(edit tx, lives, now), now)
  Records { lives, fleet, limits: workshop.limits(edit tx), now }
}

pub fn Records.outlooks(self) -> List<Outlook> {
  claim every each in result { each.respects(@limits) }

  outlook.predict(@lives, @fleet, @limits, @now)
}

// Every stay whose distance these tires' outlooks can ask for: those that give their wear, and
// those that may give their vehicles' paces.
fn stays_needed(edit tx: Tx, lives: [Life], now: Moment) -> List<Stay> {
  places = lives.filter_map(life => life.recent_stay(now))
  recent = Set.of(places.filter(work => not work.is_spare)).keys()
  last_known = last_known_work(edit tx, recent.map(work => work.vehicle), now)
  lives.flat_map(life => life.measured_stays(now)) + recent + last_known
}

data LastCounted is Row { id: VehicleId, kind: Kind, moment: Moment }

// For each of these vehicles that has one, the 90 days that end at its latest counted moment on the
// road. A trailer's couplings are searched backwards from the fleet's last reading, and `is true`
// has Postgres skip those of unread trucks by a hash. The `unnest` keeps it from compiling the
// statement, which takes longer than running it.
fn last_known_work(edit tx: Tx, vehicle_ids: [VehicleId], now: Moment) -> List<Stay> {
  if vehicle_ids.is_empty() { return [] }
  rows = tx.all<LastCounted>("""
    with span as not materialized (
      select id as truck_id, first_read, last_read from {access.vehicles()}, lateral (
        select min(read_at) as first_read, least(max(read_at), {now}) as last_read
        from {access.readings()} where truck_id = vehicle.id) ends
      where first_read < last_read)
    select id, kind, moment from {access.vehicles()}, lateral (
      select last_read as moment from span where truck_id = vehicle.id
      union all
      (select least(uncoupled_at, last_read) from {access.couplings()} join span using (truck_id)
        where trailer_id = vehicle.id and coupled_at < (select max(last_read) from span)
          and (coupling.truck_id in (select truck_id from span)) is true
          and greatest(coupled_at, first_read) < least(uncoupled_at, last_read)
        order by coupled_at desc limit 1)
    ) counted where id = any(array(select unnest({vehicle_ids}::bigint[])))
    """)

  rows.map(row => Stay {
    vehicle: row.id,
    kind: row.kind,
    is_spare: false,
    period: outlook.pace_window(row.moment),
  })
}
