// Loads the records that mileage is worked out from. No total is stored, so a late entry or a
// correction shows in the next report.
import sql { Row }
import server/db { Tx }
import ./access { FittingId, TireId, VehicleId }
import ./mileage { Couplings, Fleet, Haul, Stay }
import ./odometer { Miles, Odometer, Reading }
import ./outlook { Life, Place }
import ./period
import ./tires { Tire }
import ./vehicles { Kind }
import ./wear { Depth, Measurement }

pub data Fitting is Row {
  id: FittingId,
  tire_id: TireId,
  vehicle_id: VehicleId,
  kind: Kind,
  position: Text,
  is_spare: Bool,
  fitted_at: Moment,
  removed_at: Moment?,
}

// Returns none if the fitting has only just begun.
pub fn Fitting.stay(self, now: Moment) -> Stay? {
  so_far = try period.between(@fitted_at, @removed_at else now)
  Stay { vehicle: @vehicle_id, kind: @kind, is_spare: @is_spare, period: so_far }
}

// Oldest first.
pub fn fittings_of(edit tx: Tx, tire_ids: [TireId]) -> List<Fitting> {
  tx.all<Fitting>("""
    select fitting.*, kind, is_spare from {access.fittings()}
    join {access.vehicles()} on vehicle.id = fitting.vehicle_id
    join {access.positions()} on position.vehicle_id = vehicle.id and position.name = fitting.position
    where tire_id = any({tire_ids}) order by fitted_at
    """)
}

data Tread is Row { tire_id: TireId, measured_at: Moment, depth_mm: Depth }

pub fn lives_of(edit tx: Tx, wanted: [Tire], now: Moment) -> List<Life> {
  var lives = Map.of(wanted, tire => (tire.id, Life { tire }))
  ids = lives.keys()
  for fitting in fittings_of(edit tx, ids) {
    edit life = lives.get(fitting.tire_id) else panic("only these tires were asked for")
    if fitting.stay(now) is some(stay) { life.stays.push(stay) }
    if (fitting.removed_at else fitting.fitted_at) >= now { life.has_future_move = true }
    if fitting.removed_at is none {
      Fitting { vehicle_id, kind, position, is_spare, .. } = fitting
      life.place = Place { vehicle_id, kind, position, is_spare }
      life.fitted_at = fitting.fitted_at
    }
  }

  treads = tx.all<Tread>("""
    select tire_id, measured_at, depth_mm from {access.treads()} where tire_id = any({ids})
    order by tire_id, measured_at
    """)

  for tread in treads {
    edit life = lives.get(tread.tire_id) else panic("only these tires were asked for")
    life.measurements.push(Measurement { at: tread.measured_at, depth: tread.depth_mm })
  }

  lives.values()
}

// Returns enough of the fleet to predict these tires' wear.
pub fn fleet_for_lives(edit tx: Tx, lives: [Life], now: Moment) -> Fleet {
  recent = Set.of(lives.filter_map(life => life.recent_work(now))).keys()
  last_known = last_known_work(edit tx, recent.map(work => work.vehicle), now)
  stays = lives.flat_map(life => life.stays) + recent + last_known
  since = stays.map(stay => stay.period.from).min() else return Fleet {}
  Fleet {
    couplings: couplings_for(edit tx, stays, now),
    odometers: odometers_since(edit tx, access.vehicles(), since),
  }
}

data LastCounted is Row { id: VehicleId, kind: Kind, moment: Moment }

// For each of these vehicles that has one, the 90 days that end at its latest counted moment on the
// road.
fn last_known_work(edit tx: Tx, vehicle_ids: [VehicleId], now: Moment) -> List<Stay> {
  if vehicle_ids.is_empty() { return [] }
  rows = tx.all<LastCounted>("""
    with span as materialized (
      select id as truck_id, first_read, last_read from {access.vehicles()}, lateral (
        select min(read_at) as first_read, least(max(read_at), {now}) as last_read
        from {access.readings()} where truck_id = vehicle.id) ends
      where first_read < last_read
    ), counted as (
      select truck_id as vehicle_id, last_read as until from span
      union all
      select trailer_id, max(least(uncoupled_at, last_read)) from {access.couplings()} join span using (truck_id)
      where trailer_id = any({vehicle_ids}) and greatest(coupled_at, first_read) < least(uncoupled_at, last_read)
      group by trailer_id)
    select id, kind, until as moment from counted join {access.vehicles()} on id = vehicle_id
    where id = any({vehicle_ids})
    """)

  rows.map(row => Stay {
    vehicle: row.id,
    kind: row.kind,
    is_spare: false,
    period: outlook.pace_window(row.moment),
  })
}

// Returns enough of the fleet to find the distances of these stays, and of no others.
pub fn fleet_for(edit tx: Tx, stays: [Stay], now: Moment) -> Fleet {
  var fleet = Fleet { couplings: couplings_for(edit tx, stays, now) }
  var ends = List<(VehicleId, Moment)>()
  for haul in stays.flat_map(stay => fleet.hauls(stay)) {
    ends.push((haul.truck, haul.period.from))
    ends.push((haul.truck, haul.period.until))
  }

  fleet.odometers = odometers_around(edit tx, ends)
  fleet
}

data Coupling is Row {
  truck_id: VehicleId,
  trailer_id: VehicleId,
  coupled_at: Moment,
  uncoupled_at: Moment?,
}

// For each trailer in the stays, its couplings from the last one that began no later than they did.
// That one may have ended long before, but it shows that the trailer isn't new to the records.
fn couplings_for(edit tx: Tx, stays: [Stay], now: Moment) -> Map<VehicleId, Couplings> {
  towed = stays.filter(stay => stay.kind == :trailer)
  if towed.is_empty() { return Map() }
  rows = tx.all<Coupling>("""
    with wanted as (
      select vehicle_id, min(since) as since
      from unnest({towed.map(stay => stay.vehicle)}::bigint[], {towed.map(stay => stay.period.from)}::timestamptz[])
        as stay (vehicle_id, since)
      group by vehicle_id
    ), start as materialized (
      select vehicle_id, coalesce(
        (select max(coupled_at) from {access.couplings()}
          where trailer_id = wanted.vehicle_id and coupled_at <= wanted.since),
        since) as moment
      from wanted)
    select truck_id, trailer_id, coupled_at, uncoupled_at from {access.couplings()}
    join start on start.vehicle_id = trailer_id and coupled_at >= start.moment
    order by trailer_id, coupled_at
    """)

  var couplings = Map<VehicleId, Couplings>()
  for row in rows {
    so_far = period.between(row.coupled_at, row.uncoupled_at else now) else continue
    edit own = couplings.get_or_insert(row.trailer_id, Couplings())
    if not own.add(Haul { truck: row.truck_id, period: so_far }) {
      panic("the database keeps each trailer's couplings apart")
    }
  }

  couplings
}

data TruckReading is Row { truck_id: VehicleId, read_at: Moment, miles: Miles }

// Has just the readings on either side of each truck's moments, since no others bear on them.
pub fn odometers_around(edit tx: Tx, moments: [(VehicleId, Moment)]) -> Map<VehicleId, Odometer> {
  (trucks, times) = (moments.map(pair => pair.0), moments.map(pair => pair.1))
  odometers_of(tx.all<TruckReading>("""
    select distinct near.*
    from unnest({trucks}::bigint[], {times}::timestamptz[]) as wanted (truck, moment), lateral (
      (select truck_id, read_at, miles from {access.readings()}
        where truck_id = wanted.truck and read_at <= wanted.moment order by read_at desc limit 1)
      union all
      (select truck_id, read_at, miles from {access.readings()}
        where truck_id = wanted.truck and read_at > wanted.moment order by read_at limit 1)
    ) near order by truck_id, read_at
    """))
}

// Each truck's readings, from its last one that's no later than `since`. Without `materialized`,
// Postgres looks that one up again for every row.
fn odometers_since(
  edit tx: Tx,
  trucks: sql.Rows<access.Vehicles>,
  since: Moment,
) -> Map<VehicleId, Odometer> {
  odometers_of(tx.all<TruckReading>("""
    with start as materialized (
      select id, coalesce(
        (select max(read_at) from {access.readings()} where truck_id = vehicle.id and read_at <= {since}),
        {since}) as moment
      from {trucks})
    select truck_id, read_at, miles from {access.readings()}
    join start on start.id = truck_id and read_at >= start.moment order by truck_id, read_at
    """))
}

fn odometers_of(rows: [TruckReading]) -> Map<VehicleId, Odometer> {
  var odometers = Map<VehicleId, Odometer>()
  for row in rows {
    edit gauge = odometers.get_or_insert(row.truck_id, Odometer())
    if not gauge.add(Reading { at: row.read_at, miles: row.miles }) {
      panic("the database keeps each truck's readings in order")
    }
  }

  odometers
}
